import random
import ./cuts { after, before }

fn expect_partitions(original: [Int], value: Int) {
  for is_after in [false, true] {
    var readings = copy original
    count = partition(edit readings, Cut { value, is_after })
    least_large = value + Int(is_after)
    expect readings[..count].sorted() == original.filter(x => x < least_large).sorted()
    expect readings[count..].sorted() == original.filter(x => x >= least_large).sorted()
  }
}

test "it agrees with two filters" (seed: u32, size: u16, highest: u8) {
  var rng = random.new(seed)
  readings = List.filled_by(size % 1400, _ => rng.between(0, highest))
  expect_partitions(readings, rng.between(-1, Int(highest) + 1))
}

test "sorted, reversed and equal readings, at sizes around a whole number of blocks" {
  size = each(0, 1, 7, 8, 17, 127, 128, 129, 191, 192, 256, 321, 511, 512, 513, 768, 1025)
  rising = List.filled_by(size, at => at)
  for value in [-1, 0, 63, 64, 255, 256, size / 2, size - 1, size] {
    expect_partitions(rising, value)
    expect_partitions(rising.reversed(), value)
    expect_partitions(List.filled(size, 64), value)
  }
}

test "cuts are ordered by value, and then before ahead of after" {
  expect before(1) < after(1) and after(1) < before(2)
  expect before(-0.0) == before(0.0) and before(0.0) < after(-0.0)
}

import random

fn expect_partitioned(original: [Int], readings: [Int], cut: Cut<Int>, count: Int) {
  least_large = cut.value + Int(cut.is_after)
  expect readings[..count].sorted() == original.filter(x => x < least_large).sorted()
  expect readings[count..].sorted() == original.filter(x => x >= least_large).sorted()
}

test "it agrees with two filters, whatever the jobs and the guess" (seed: u32, highest: u8) {
  var rng = random.new(seed)
  original = List.filled_by(rng.below(1 << rng.below(13)), _ => rng.between(0, highest))
  cut = Cut { value: rng.between(-1, Int(highest) + 1), is_after: rng.chance(0.5) }
  var readings = copy original
  count = partition_in_jobs(edit readings, cut, rng.between(1, 5), rng.between(0, original.size))
  expect_partitioned(original, readings, cut, count)
}

test "a large piece that's scrambled, sorted or reversed" {
  size = min_parallel_size + 5
  stride = each(7919, 1, size - 1)
  original = List.filled_by(size, at => at * stride % size)
  for value in [0, 1, size / 3, size] {
    var readings = copy original
    count = partition(edit readings, cuts.before(value))
    expect_partitioned(original, readings, cuts.before(value), count)
  }
}

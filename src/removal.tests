import random

fn expect_removes(seed: u32, size: Size, highest: Size, most_values: Size) {
  var rng = random.new(seed)
  var readings = List.filled_by(size, _ => rng.between(0, highest))
  values =
    rng.sample(List.filled_by(highest + 3, at => at - 1), 1 + rng.below(most_values)).sorted()
  deletions = values.map(value => (value, Size(1 + rng.below(4))))

  var survivors = copy readings
  for (value, copies) in deletions {
    for _ in 0..copies {
      if survivors.find(value) is some(at) { survivors.remove(at) }
    }
  }

  var wanted = Deletions<Int>.new()
  for (value, copies) in deletions {
    wanted.add(value, 1)
    wanted.add(value, copies - 1)
  }

  var rest = readings.split_off(rng.between(size / 2, size))
  var counted = copy wanted
  expect counted.count_in(readings) + counted.count_in(rest) == size - survivors.size

  readings.truncate(wanted.remove_from(edit readings))
  rest.truncate(wanted.remove_from(edit rest))
  expect (readings + rest).sorted() == survivors.sorted()
}

test "it agrees with removing one copy at a time" (seed: u32, size: u8, highest: u8) {
  expect_removes(seed, size, highest, most_values: 40)
}

test "it agrees when there are too many values to try each one" (seed: u32, size: u8) {
  expect_removes(seed, size, highest: 600, most_values: 3 * most_values_to_try)
}

import random

test "it agrees with removing one copy at a time" (seed: u32, size: u8, highest: u8) {
  var rng = random.new(seed)
  var readings = List.filled_by(size, _ => rng.between(0, highest))
  values = rng.sample(List.filled_by(Int(highest) + 3, at => at - 1), 1 + rng.below(40)).sorted()
  deletions = values.map(value => (value, Size(1 + rng.below(4))))

  var survivors = copy readings
  for (value, copies) in deletions {
    for _ in 0..copies {
      if survivors.find(value) is some(at) { survivors.remove(at) }
    }
  }

  removed = remove(edit readings, deletions)
  expect readings[..readings.size - removed].sorted() == survivors.sorted()
}

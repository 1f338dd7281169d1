import random

// The plain version is a list of each value's block.
test "a directory with hundreds of blocks agrees with a plain list" (seed: u32) {
  var rng = random.new(seed), homes = Directory<Int>.new(), plain = List.filled(300, top)
  for share_of_drops in [0.1, 0.9, 0.3] {
    for _ in 0..150 {
      value = rng.between(1, plain.size - 2)
      block = plain[value]
      first = plain.find(block) else 0
      end = first + plain.count(other => other == block)
      if rng.chance(share_of_drops) {
        homes.drop(cuts.before(value))
        plain[first..end].fill(plain.get(end) else top)
      } else if first < value {
        lower = homes.divide(cuts.before(value))
        expect not plain.has(lower)
        plain[first..value].fill(lower)
      }
    }

    expect homes.is_sound() and homes.find(none).block == plain[0]
    for value, block in plain { expect homes.find(cuts.before(value)).block == block }
  }
}

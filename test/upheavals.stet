// The proofs don't rule out a panic or an endless loop. So this looks for one where indexes are
// likeliest to slip: in arrays that start empty, or are emptied and refilled, among many
// boundaries.
import cracking { Bound, Cracker }
import random { Rng }

const runs = 3000

// The plain version is a count of each reading's live copies.
type Both { cracker: Cracker<Int>, copies: List<Int> }

fn Both.insert(edit self, reading: Int) {
  @cracker.insert(reading)
  @copies[reading] += 1
}

fn Both.delete(edit self, reading: Int) {
  @cracker.delete(reading)
  @copies[reading] -= Int(@copies[reading] > 0)
}

fn Both.delete_every(edit self, reading: Int) {
  while @copies[reading] > 0 { @delete(reading) }
}

fn Both.compare(edit self, least: Int, greatest: Int) {
  var expected = List<Int>()
  for reading in least..=greatest { expected.grow_by(@copies[reading], reading) }
  found = @cracker.query(
    if least == 0 { :unbounded } else { :including(least) },
    if greatest == @copies.size - 1 { :unbounded } else { :including(greatest) },
    answer => answer.sorted(),
  )

  if found != expected { panic("a wrong answer") }
}

fn Both.compare_rank(edit self, least: Int, greatest: Int, edit rng: Rng) {
  var expected = List<Int>()
  for reading in least..=greatest { expected.grow_by(@copies[reading], reading) }
  (low, high): (Bound<Int>, Bound<Int>) = (:including(least), :including(greatest))
  rank = rng.between(0, expected.size)
  is_right = match rng.below(3) {
    0 => @cracker.at_rank(low, high, rank) == expected.get(rank)
    1 => @cracker.least(low, high, rank, found => found.sorted()) == expected[..rank]
    else => @cracker.greatest(low, high, expected.size - rank, found => found.sorted())
      == expected[rank..]
  }

  if not is_right { panic("a wrong answer by rank") }
}

// Each order of magnitude is about as likely as the next.
fn any_size(edit rng: Rng, bits: Int) -> Int { rng.below(1 << rng.between(0, bits)) }

fn Both.upheave(edit self, edit rng: Rng, bits: Int, has_ranks: Bool) {
  top = @copies.size - 1
  least = if rng.chance(0.25) { 0 } else { rng.between(0, top) }
  greatest = if rng.chance(0.25) { top } else { min(least + any_size(edit rng, bits), top) }
  chosen = List.filled_by(any_size(edit rng, bits), _ => rng.between(least, greatest))
  match rng.below(if has_ranks { 13 } else { 9 }) {
    0 => for reading in chosen { @insert(reading) }
    1 => for reading in chosen { @delete(reading) }
    2 => for reading in least..=greatest { @delete_every(reading) }
    3 => for reading in chosen { @compare(reading, reading) }
    4 => for reading in chosen.first_items(500) {
      for _ in 0..any_size(edit rng, 4) { @insert(reading) }
      @compare(reading, reading)
    }
    5 => for reading in chosen.first_items(500) {
      @delete_every(reading)
      @compare(reading, reading)
    }
    6..=8 => @compare(least, greatest)
    else => @compare_rank(least, greatest, edit rng)
  }
}

fn run(seed: u64, bits: Int, has_ranks: Bool, has_counts: Bool) {
  var rng = random.new(seed), copies = List.filled(1 << bits, 0)
  readings = List.filled_by(any_size(edit rng, bits + 2), _ => rng.below(copies.size))
  for reading in readings { copies[reading] += 1 }
  cap = if rng.chance(0.4) { Int.max_value() } else { 2 + any_size(edit rng, bits) }
  var both = Both { cracker: Cracker.new(readings, cap, seed), copies }
  for _ in 0..60 {
    both.upheave(edit rng, bits, has_ranks)
    if has_counts and both.cracker.live_count() != both.copies.sum() { panic("a wrong count") }
    if not both.cracker.is_sound() { panic("the array isn't sound") }
  }

  both.compare(0, both.copies.size - 1)
}

fn main() {
  for seed in 0..runs {
    for (has_ranks, has_counts) in [(false, false), (true, false), (true, true)] {
      run(u64(seed), seed % 14, has_ranks, has_counts)
    }
  }
}

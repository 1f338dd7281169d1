// Checks that creeping queries stay cheap on large arrays, at the least cap that promises it.
import cracking { BoundaryCap, Cracker }
import random
import ./support/asking { Direction }
import ./support/readings { scrambled }

const queries = 1000

// Without random splits, the queries would scan the array about 500 times over.
const most_scans = 50

fn creep(size: Size, width: Int, direction: Direction, seed: u64, cap: BoundaryCap = 16) {
  var cracker = Cracker.new(scrambled(size), cap, seed)
  spacing = min(size / queries, (size - width) / (queries - 1))
  for step in 0..queries {
    low = direction.position(step, queries) * spacing
    if cracker.range(low, low + width, found => found.size) != width { panic("a wrong answer") }
  }

  if cracker.stats().partitioned > most_scans * size { panic("creeping queries cost too much") }
}

// What else is asked after each step. A call by rank that's somewhere new each time is two places.
table Other        | places: Int {
  fixed_range      | 1
  fixed_median     | 1
  scattered_range  | 1
  scattered_median | 2
  scattered_rank   | 2
}

fn Other.ask(self, edit cracker: Cracker<Int>, fixed: Int, scattered: Int) {
  low = if self is :fixed_range | :fixed_median { fixed } else { scattered }
  is_right = match self {
    :fixed_range | :scattered_range =>
      cracker.range(low, low + 10, found => found.sorted()) == List.filled_by(10, at => low + at)
    :fixed_median | :scattered_median =>
      cracker.percentile(:including(low), :excluding(low + 1000), 1, 2) == low + 499
    :scattered_rank => cracker.at_rank(:unbounded, :unbounded, low) == low
  }

  if not is_right { panic("a wrong answer") }
}

// The cap has 8 for the creeping place and 8 for each other, and only the creeping work counts.
fn creep_among(other: Other, count: Int, direction: Direction, seed: u64) {
  (size, cap) = (1_000_000, 8 * (1 + count * other.places))
  var cracker = Cracker.new(scrambled(size), cap, seed)
  var rng = random.new(seed), own_work = 0
  for step in 0..queries {
    (low, before) = (1000 * direction.position(step, queries), cracker.stats().partitioned)
    found = cracker.range(low, low + 1000, answer => answer.sorted())
    if found != List.filled_by(1000, at => low + at) { panic("a wrong answer") }
    own_work += cracker.stats().partitioned - before
    for j in 1..=count { other.ask(edit cracker, 100_000 * j, rng.below(size - 1000)) }
  }

  if own_work >= most_scans * size { panic("creeping among other queries cost too much") }
}

// Splitting the pieces that are searched for deletions mustn't crowd out the random splits.
fn creep_by_rank_with_deletions(cap: BoundaryCap, width: Int, direction: Direction) {
  size = 1_000_000
  var cracker = Cracker.new(scrambled(size), cap)
  var rng = random.new(1)
  for step in 0..queries {
    for _ in 0..10 {
      reading = rng.below(size)
      cracker.delete(reading)
      cracker.insert(reading)
    }

    low = direction.position(step, queries) * ((size - width) / queries)
    found = cracker.least(:including(low), :excluding(low + width), 1, answer => copy answer)
    if found != [low] { panic("a wrong answer") }
  }

  if cracker.stats().partitioned > most_scans * size { panic("creeping by rank cost too much") }
}

fn main() {
  for direction in [Direction.up, Direction.down] {
    for other in Other.all {
      for count in [1, 2, 5, 9] {
        for seed in 0..2 { creep_among(other, count, direction, u64(seed)) }
      }
    }

    for cap in [16, 32, 64, 256] {
      for width in [1000, 500_000] { creep_by_rank_with_deletions(cap, width, direction) }
    }
  }

  for direction in Direction.all {
    for seed in 0..8 {
      creep(1_000_000, if seed < 4 { 10 } else { 1000 }, direction, u64(seed))

      // A wide window's two ends creep in different places.
      places = if direction is :up | :down { 2 } else { 4 }
      creep(1_000_000, 250_007, direction, u64(seed), cap: 8 * places)
    }

    creep(10_000_000, 10_000, direction, 0)
  }

  creep(100_000_000, 100_000, :up, 0)
}

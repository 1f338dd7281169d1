// Checks the answers and the cost of calls by rank, on a million readings and a hundred million.
import cracking { Cracker }
import random
import ./support/asking { median }
import ./support/checks { check }
import ./support/readings { million, scrambled }

fn check_first_median(take readings: List<Int>, expected: Int) -> Cracker<Int> {
  size = readings.size
  var cracker = Cracker.new(readings)
  check(median(edit cracker) == expected, "a wrong median")
  check(cracker.stats().partitioned < 6 * size, "a first median cost too much")
  cracker
}

fn all_different(take readings: List<Int>) {
  var cracker = check_first_median(readings, 49_999_999)
  check(cracker.percentile(:unbounded, :unbounded, 999, 1000) == 99_899_999, "a wrong percentile")
  worst = cracker.greatest(:unbounded, :unbounded, 100, found => found.sorted())
  check(worst == List.filled_by(100, at => 99_999_900 + at), "the wrong greatest readings")
  check(cracker.is_sound(), "the array isn't sound")
}

fn three_values() {
  var cracker = check_first_median(List.filled_by(100 * million, at => at % 3), 1)
  counts = cracker.greatest(:unbounded, :unbounded, 40 * million, found => {
    (found.size, found.count(reading => reading == 2), found.count(reading => reading == 1))
  })

  check(counts == (40 * million, 33_333_333, 6_666_667), "the wrong greatest readings")
}

fn step_through(take readings: List<Int>, is_upward: Bool) -> Cracker<Int> {
  rising = readings.sorted()
  var cracker = Cracker.new(readings)
  for step in 0..1000 {
    part = if is_upward { step + 1 } else { 1000 - step }
    found = cracker.percentile(:unbounded, :unbounded, part, 1000)
    check(found == rising[rising.size / 1000 * part - 1], "a wrong percentile")
  }

  check(cracker.stats().partitioned < 50 * rising.size, "stepping through cost too much")
  cracker
}

fn each_order_and_share_of_ties() {
  for values in [1, 2, 3, 4, 5, 10, 100, 1000, million] {
    rising = List.filled_by(million, at => at * values / million)
    for readings in [rising, rising.reversed(), scrambled(million).map(at => rising[at])] {
      _ = check_first_median(readings, rising[million / 2 - 1])
      for is_upward in [true, false] { _ = step_through(readings, is_upward) }
    }
  }
}

fn change_after_stepping() {
  var cracker = step_through(scrambled(million), is_upward: true)
  for k in 0..1000 {
    cracker.insert(million + k)
    cracker.delete(k)
  }

  check(median(edit cracker) == 500_999, "a wrong median")
}

// The insertions move the rank as far as they can, and it mustn't land in a large piece.
fn ask_again_after_insertions() {
  readings = scrambled(million)
  for seed in 0..200 {
    var cracker = Cracker.new(readings, seed: u64(seed))
    part = [500, 990, 250, 100][seed / 2 % 4]
    _ = cracker.percentile(:unbounded, :unbounded, part, 1000)
    before = cracker.stats().partitioned
    is_above = seed % 2 == 0
    for _ in 0..1000 {
      cracker.insert(if is_above { million } else { -1 })
    }

    found = cracker.percentile(:unbounded, :unbounded, part, 1000)
    check(found == 1001 * part - 1 - if is_above { 0 } else { 1000 }, "a wrong percentile")
    check(cracker.stats().partitioned - before < million / 20, "asking again cost too much")
  }
}

// The two calls take turns on one array, so they merge alike and a busy machine slows both alike.
fn keep_pace_with_queries() {
  size = 10 * million
  var cracker = Cracker.new(scrambled(size)), rng = random.new(1)
  _ = median(edit cracker)
  var by_rank = 0s, by_query = 0s
  for round in 0..2000 {
    for _ in 0..1000 { cracker.insert(rng.below(size)) }
    start = Clock.monotonic()
    if round % 2 == 0 {
      _ = median(edit cracker)
      by_rank += Clock.monotonic() - start
    } else {
      cracker.query(:unbounded, :unbounded, _ => {})
      by_query += Clock.monotonic() - start
    }
  }

  Log.line("after insertions, medians took {by_rank} and queries {by_query}")
  check(by_rank < by_query * 3, "a median after insertions cost much more than a query")
}

// Rule 7 is about queries, and a call by rank counts as one.
fn creep_at_least_cap() {
  for is_upward in [true, false] {
    var cracker = Cracker.new(scrambled(10 * million), max_boundaries: 16)
    for step in 0..1000 {
      low = 10_000 * if is_upward { step } else { 999 - step }
      found = cracker.percentile(:including(low), :excluding(low + 10_000), 1, 2)
      check(found == low + 4999, "a wrong median")
    }

    check(cracker.stats().partitioned < 50 * 10 * million, "creeping medians cost too much")
  }
}

fn main() {
  all_different(scrambled(100 * million))
  all_different(List.filled_by(100 * million, at => at))
  three_values()
  each_order_and_share_of_ties()
  change_after_stepping()
  ask_again_after_insertions()
  keep_pace_with_queries()
  creep_at_least_cap()
}

// Checks that feeds which are asked about after every change, or every batch, take seconds.
//
// The limits are for a program that has four cores to itself, so they're held to exactly if this is
// given the argument `alone`. Otherwise it's taken to be sharing them with the other scripts.
import cracking { Bound, Cracker }
import random
import ./support/asking { median }
import ./support/checks { check }
import ./support/readings { million, scramble, scrambled }

// Several scripts run at once, each on all cores, which slows each about this many times.
const slowdown_when_shared = 5

// Takes the steps, and panics as soon as they've run out of time.
fn finish_in<E>(limit_alone: Duration, name: Str, steps: Int, step: fn(Int) fails E) {
  limit = if Env.args() is ["alone"] { limit_alone } else { limit_alone * slowdown_when_shared }
  start = Clock.monotonic()
  for k in 0..steps {
    step(k)
    if Clock.monotonic() - start > limit {
      Log.line("{name} took over {limit} for {k + 1} steps of {steps}")
      panic("a feed was too slow")
    }
  }

  Log.line("{name} took {Clock.monotonic() - start}")
}

// Checks that a range has each of its values just once.
fn check_full(edit cracker: Cracker<Int>, low: Int, high: Int) {
  found = cracker.range(low, high, answer => answer.sorted())
  check(found == List.filled_by(high - low, at => low + at), "a wrong answer")
}

fn percentile_after_corrections() {
  size = 100 * million
  var cracker = Cracker.new(scrambled(size))
  finish_in(10s, "percentiles after corrections", 500, round => {
    for k in 1000 * round..1000 * (round + 1) {
      cracker.delete(scramble(k, size))
      cracker.insert(scramble(k, size))
    }

    check(cracker.percentile(:unbounded, :unbounded, 99, 100) == 98_999_999, "a wrong percentile")
  })
}

// A second stream repeats the first, and so gives the oldest readings.
fn percentile_of_rolling_window() {
  var newest = random.new(1), oldest = random.new(1)
  var cracker = Cracker.new(List.filled_by(20 * million, _ => newest.float()))
  finish_in(10s, "percentiles of a rolling window", 500, _ => {
    for _ in 0..1000 {
      cracker.delete(oldest.float())
      cracker.insert(newest.float())
    }

    found = cracker.percentile(:unbounded, :unbounded, 99, 100)
    check(found is some(value) and 0.989 < value < 0.991, "a wrong percentile")
  })
}

fn rank_after_each_insertion() {
  var cracker = Cracker.new(scrambled(million))
  finish_in(10s, "medians of a rising feed", 200_000, k => {
    cracker.insert(million + k)
    check(median(edit cracker) == (million + k) / 2, "a wrong median")
  })

  cracker = Cracker.new(scrambled(million))
  finish_in(10s, "the greatest of a rising feed", 200_000, k => {
    cracker.insert(million + k)
    found = cracker.greatest(:unbounded, :unbounded, 10, answer => answer.sorted())
    check(found == List.filled_by(10, at => 999_991 + k + at), "the wrong greatest readings")
  })

  cracker = Cracker.new(scrambled(million))
  finish_in(10s, "medians of a falling feed", 200_000, k => {
    cracker.insert(-1 - k)
    check(median(edit cracker) == (million + k) / 2 - (k + 1), "a wrong median")
  })
}

fn take_from_each_end() {
  size = 10 * million
  var cracker = Cracker.new(scrambled(size))
  finish_in(10s, "taking the least", 100_000, k => {
    check(cracker.least(:unbounded, :unbounded, 1, found => found == [k]), "the wrong least")
    cracker.delete(k)
  })

  cracker = Cracker.new(scrambled(size))
  finish_in(10s, "taking the greatest", 100_000, k => {
    top = size - 1 - k
    check(
      cracker.greatest(:unbounded, :unbounded, 1, found => found == [top]),
      "the wrong greatest",
    )
    cracker.delete(top)
  })
}

fn insert_and_ask(edit cracker: Cracker<Int>, reading: Int) {
  cracker.insert(reading)
  check_full(edit cracker, reading, reading + 1)
}

fn refill() {
  var cracker = Cracker<Int>.new([])
  for k in 0..200_000 { insert_and_ask(edit cracker, k) }
  for k in 0..200_000 { cracker.delete(k) }
  check(cracker.query(:unbounded, :unbounded, found => found.is_empty()), "a wrong answer")
  finish_in(5s, "refilling", 200_000, k => insert_and_ask(edit cracker, k))
}

fn arrive_where_queries_found_nothing() {
  size = 10 * million
  var cracker = Cracker.new(scrambled(size))
  for j in 0..60_000 {
    low = j * 7_654_321 % (2 * size)
    cracker.range(low, low + 1000, _ => {})
  }

  finish_in(2s, "arriving among empty pieces", 50_000, k => insert_and_ask(edit cracker, size + k))
}

// Adds a thousand readings for each of two sensors and asks what's new, and returns how long it
// took.
fn hear_from_sensors(edit cracker: Cracker<(Int, Int)>, round: Int, is_open: Bool) -> Duration {
  start = Clock.monotonic()
  time = 50 * million + 1000 * round
  for sensor in 0..2 {
    new = List.filled_by(1000, at => (sensor, time + at))
    for reading in new { cracker.insert(reading) }
    high: Bound<(Int, Int)> = if is_open and sensor == 1 {
      :unbounded
    } else {
      :excluding((sensor + 1, 0))
    }

    check(cracker.query(:including(new[0]), high, found => found.sorted()) == new, "a wrong answer")
  }

  Clock.monotonic() - start
}

// The two runs take turns, so a busy machine slows both alike.
fn two_sensors() {
  size = 100 * million
  readings = List.filled_by(size, at => (scramble(at, size) % 2, scramble(at, size) / 2))
  var closed = Cracker.new(readings), open = Cracker.new(readings)
  var when_closed = 0s, when_open = 0s
  for first in 0..16_000 by 500 {
    for round in first..first + 500 { when_closed += hear_from_sensors(edit closed, round, false) }
    for round in first..first + 500 { when_open += hear_from_sensors(edit open, round, true) }
  }

  Log.line("two sensors took {when_closed}, against {when_open} with no upper bound")
  check(when_closed <= when_open * 3, "an upper bound slowed a feed from two sensors")
}

fn grow_at_both_ends() {
  var cracker = Cracker.new(scrambled(10 * million))
  finish_in(10s, "growing at both ends", 50_000, round => {
    lows = [-100 * (round + 1), 10 * million + 100 * round]
    for low in lows {
      for reading in low..low + 100 { cracker.insert(reading) }
    }

    for low in lows { check_full(edit cracker, low, low + 100) }
  })
}

fn main() {
  percentile_after_corrections()
  percentile_of_rolling_window()
  rank_after_each_insertion()
  take_from_each_end()
  refill()
  arrive_where_queries_found_nothing()
  grow_at_both_ends()
  two_sensors()
}

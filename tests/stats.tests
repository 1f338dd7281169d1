// Rule 9: asking for the stats or the count changes nothing that a later call finds.
import random
import /cracking { Cracker, Stats }
import /test/support/readings { scramble }
import ./support/crackers { peek, range_list }

test "the stats follow each change, and merge none" {
  var cracker = Cracker<Int>.new([5, 9])
  changes = [(7, true, 1), (7, false, 0), (7, false, 1), (7, true, 1), (5, false, 2)]
  for (reading, is_insert, pending) in changes {
    if is_insert { cracker.insert(reading) } else { cracker.delete(reading) }
    expect cracker.stats().pending == pending and cracker.stats().slots == 2
  }

  expect range_list(edit cracker, 0, 10).sorted() == [7, 9] and cracker.stats().pending == 0
}

test "the stats can be watched after each of 40,000 insertions" {
  set_time_limit(30s)
  var cracker = Cracker<Int>.new([])
  for k in 0..40_000 {
    cracker.insert(scramble(k, 40_000))
    expect cracker.stats() is Stats { pending, slots: 0, boundaries: 0, partitioned: 0, .. }
      and pending == k + 1
  }
}

// The claims take 0.0 and -0.0 for the same, and say nothing of the order within an answer.
test "the stats and the count don't change an answer, even in its order or its bits" (seed: u32) {
  var rng = random.new(seed), watched = Cracker<F64>.new([1.0, -0.0]), other = copy watched
  for _ in 0..100 {
    reading = [-1.0, -0.0, 0.0, 0.0, -0.0, 1.0][rng.below(6)]
    match rng.below(11) {
      0..=3 => {
        watched.insert(reading)
        other.insert(reading)
      }
      4..=6 => {
        watched.delete(reading)
        other.delete(reading)
      }
      7 | 8 => expect watched.stats() == peek(other)
      9 => _ = watched.live_count()
      else => {
        high = reading + F64(rng.between(1, 2))
        expect range_list(edit watched, reading, high).map(found => found.bits())
          == range_list(edit other, reading, high).map(found => found.bits())
      }
    }
  }
}

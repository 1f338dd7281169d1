// Random samples of a piece, which say whether a cut would divide it usefully.
//
// A query that creeps along has its bounds at the very edge of a large piece, so it would scan the
// whole piece to shave off a sliver, and so would the next one. A sample sees that coming.
import random { Rng }
import sorted
import ./cuts { Cut }

// A bound that's chosen at random has all nine on one side of it one time in five.
const sample_size = 9

pub type Sample<T: Plain + Ordered> { least: T, median: T, greatest: T }
  where least <= median <= greatest

pub fn draw<T: Plain + Ordered>(readings: [T], edit rng: Rng) -> Sample<T> {
  require not readings.is_empty()
  claim readings.has(result.median)

  var drawn = [readings[0]; sample_size]
  for edit reading in drawn { reading = readings[rng.below(readings.size)] }

  drawn.sort()
  Sample { least: drawn[0], median: drawn[sample_size / 2], greatest: drawn[sample_size - 1] }
}

pub fn Sample.is_mostly_above(self, cut: Cut<T>) -> Bool { not cut.is_above(@median) }

// If the whole sample is on one side of the cut, returns where to split the piece first.
pub fn Sample.cut_toward_bound(self, cut: Cut<T>) -> Cut<T>? {
  claim (result is none) == (cut.is_above(@least) and not cut.is_above(@greatest))

  // The split comes between the cut and every copy of the median. So the cut's piece shrinks,
  // however many readings are equal.
  claim if result is some(split) {
    if split.is_above(@median) { split <= cut } else { cut <= split }
  }

  if not cut.is_above(@least) { return cuts.before(@median) }
  if cut.is_above(@greatest) { return cuts.after(@median) }
  none
}

// The cut just before a reading that's near the middle of their order.
pub fn cut_near_middle<T: Plain + Ordered>(readings: [T], edit rng: Rng) -> Cut<T> {
  require not readings.is_empty()
  claim readings.has(result.value)

  cuts.before(draw(readings, edit rng).median)
}

// Where to split a piece on the way to one of its ranks. That's near the middle, but well clear of
// the rank. Otherwise a few insertions could move the rank across, into a large piece.
pub fn cut_toward_rank<T: Plain + Ordered>(readings: [T], rank: Int, edit rng: Rng) -> Cut<T> {
  require 0 <= rank < readings.size
  claim readings.has(result.value)

  size = readings.size.isqrt()
  drawn = List.filled_by(size, _ => readings[rng.below(readings.size)])
  prove every sampled in drawn {
    any reading in readings { identical(reading, sampled) }
  }

  (expected, margin) = (rank / (readings.size / size), size / 8)
  if rank < readings.size / 2 {
    cuts.before(nth_least(drawn, max(size / 2, expected + margin)))
  } else {
    cuts.after(nth_least(drawn, min(size / 2, expected - margin)))
  }
}

// The reading that a sort would put at a rank. This selects among positions, and moves no reading.
pub fn nth_least<T: Plain + Ordered>(readings: [T], rank: Int) -> T {
  claim any reading in readings { identical(reading, result) }

  var positions = List.filled_by(readings.size, at => at)
  sorted.select_nth(edit positions, rank, (a, b) => readings[a] < readings[b])
  readings[positions[rank]]
}

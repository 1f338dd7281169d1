// An array that sorts itself through use, which is known as database cracking. Each range query
// partitions just the pieces that contain its bounds and remembers where it divided them, so the
// regions that people ask about become quick without an initial sort.
//
//     var readings = Cracker<Int>.new([40, 10, 30, 20])
//     total = readings.range(15, 35, found => found.sum())  // 50

pub module

import ./src/array { Array }
import ./src/cuts { Cut, Range }
import ./src/pieces
import ./src/ranks { Goal, Share }
import ./src/tallies { Step }

// This divides a hundred million readings into pieces of about a thousand, in about 10 MB.
pub const default_max_boundaries = 131_072

// A reading can be any plain value with an order: a number, or a tuple such as (value, row).
pub type Cracker<T: Plain + Ordered> { internal readonly array: Array<T> }

// The most boundaries that a Cracker may remember between queries, which has to be at least 2.
// During a query it may hold up to 128 more. With less than 4, a repeated call by rank may move
// readings.
// The random splits that keep creeping queries cheap need room for 16. That has to include 8 for
// the creeping place, and 8 for every other place that's asked about between two of its steps.
pub type BoundaryCap = pieces.BoundaryCap

// One end of a query's range.
pub type Bound<T: Plain + Ordered> = including(T) | excluding(T) | unbounded

// A reading or a bound is a NaN or holds one. No boundary could put it on either side.
pub data Unordered {}

Unordered is Shown {
  fn text(self) -> Text {
    "a reading or a bound is NaN, which has no place in the order"
  }
}

// A percentile's `whole` isn't from 1 to a billion, or its `part` isn't from 0 to `whole`.
pub data BadShare { part: Int, whole: Int }

BadShare is Shown {
  fn text(self) -> Text {
    "{@part} out of {@whole} isn't a share from 0 to 1, out of at most a billion"
  }
}

// A call asked for fewer than none of the least or greatest readings.
pub data NegativeCount { count: Int }

NegativeCount is Shown {
  fn text(self) -> Text { "the count of readings is {@count}, which is negative" }
}

pub data Stats {
  boundaries: Size,  // How many are remembered now.
  forgotten: Int,    // How many have been dropped, to stay under the cap or as not worth keeping.
  partitioned: Int,  // The total size of all the pieces that have been partitioned.
  random_splits: Int,
  shifts: Int,    // How many times a merge has slid a piece along, to make room or to reclaim it.
  pending: Size,  // How many different values have a change waiting.
  slots: Size,    // The array's length, including the free slots between its pieces.
}

// Takes over the list, and leaves it in the order that it's in.
//
// The seed chooses the random splits. It affects the speed and the order within an answer, but not
// which readings are found. Keep it secret if someone might design queries to be slow.
pub fn Cracker.new(
  take readings: List<T>,
  max_boundaries: BoundaryCap = default_max_boundaries,
  seed: u64 = 0,
) -> Cracker<T> fails Unordered {
  Cracker { array: Array.of(readings, max_boundaries, seed) else fail Unordered {} }
}

// A `query` for the readings that are at least `low` and less than `high`.
pub fn Cracker.range<T: Plain + Ordered, R: Owned, E>(
  edit self,
  low: T,
  high: T,
  use_answer: fn([T]) -> R fails E,
) -> R fails Unordered | E {
  @query(:including(low), :excluding(high), use_answer)
}

// Passes the live readings between the bounds to `use_answer`, and returns its result. They're in
// no particular order, and there are none if the bounds are reversed.
//
// The answer is one slice of the array itself. It's lent and not returned, because a returned slice
// would be editable, and even shuffling it would put readings on the wrong side of a boundary.
pub fn Cracker.query<T: Plain + Ordered, R: Owned, E>(
  edit self,
  low: Bound<T>,
  high: Bound<T>,
  use_answer: fn([T]) -> R fails E,
) -> R fails Unordered | E {
  range = range_of_bounds(low, high)
  if range.is_empty() { return use_answer([]) }
  span = @array.gather(range)
  use_answer(@array.pieces.readings(span))
}

// The reading at a rank, counted from 0, if the live readings between the bounds were in rising
// order. Returns none if there's no such rank.
//
// Like every call by rank, this counts as a query of its range, and merges the changes there.
pub fn Cracker.at_rank(edit self, low: Bound<T>, high: Bound<T>, rank: Int) -> T? fails Unordered {
  @query_by_rank(range_of_bounds(low, high), :rank(rank), found => found.first())
}

// The least reading that has at least `part` out of `whole` of the live readings between the bounds
// at or below it. So 1 out of 2 gives the median. Returns none if the range has no readings.
pub fn Cracker.percentile(edit self, low: Bound<T>, high: Bound<T>, part: Int, whole: Int) -> T?
    fails Unordered | BadShare {
  if not (1 <= whole <= ranks.max_whole and 0 <= part <= whole) { fail BadShare { part, whole } }
  @query_by_rank(range_of_bounds(low, high), :share(Share { part, whole }), found => found.first())
}

// Lends `use_answer` the `count` least of the live readings between the bounds, as `query` does, or
// all of them if there are fewer. They're in no particular order.
pub fn Cracker.least<T: Plain + Ordered, R: Owned, E>(
  edit self,
  low: Bound<T>,
  high: Bound<T>,
  count: Int,
  use_answer: fn([T]) -> R fails E,
) -> R fails Unordered | NegativeCount | E {
  if count < 0 { fail NegativeCount { count } }
  @query_by_rank(range_of_bounds(low, high), :least(count), use_answer)
}

// The same as `least`, for the greatest readings.
pub fn Cracker.greatest<T: Plain + Ordered, R: Owned, E>(
  edit self,
  low: Bound<T>,
  high: Bound<T>,
  count: Int,
  use_answer: fn([T]) -> R fails E,
) -> R fails Unordered | NegativeCount | E {
  if count < 0 { fail NegativeCount { count } }
  @query_by_rank(range_of_bounds(low, high), :greatest(count), use_answer)
}

fn Cracker.query_by_rank<T: Plain + Ordered, R: Owned, E>(
  edit self,
  range: Range<T>,
  goal: Goal,
  use_answer: fn([T]) -> R fails E,
) -> R fails E {
  if range.is_empty() { return use_answer([]) }
  span = @array.gather_by_rank(range, goal)
  use_answer(goal.pick(@array.pieces.readings(span)))
}

// Adds a reading, which waits outside the array until a query's range includes it.
pub fn Cracker.insert(edit self, reading: T) fails Unordered {
  check_ordered(reading)
  @array.record(Step { value: reading, is_insert: true })
}

// Removes one copy of a reading, or does nothing if none is live. The array isn't searched until a
// query's range includes the reading, so this can't say which.
pub fn Cracker.delete(edit self, reading: T) fails Unordered {
  check_ordered(reading)
  @array.record(Step { value: reading, is_insert: false })
}

// How many readings a query of everything would give. This isn't a query: it moves no reading, and
// merges no change into the array.
//
// It takes next to no time, unless there's been a deletion since the last call. Then it reads every
// waiting change and searches each piece that has a deletion waiting. It edits the cracker only to
// keep what it finds for next time.
pub fn Cracker.live_count(edit self) -> Size { @array.count_live() }

// This edits the cracker only to keep its count of the waiting changes, so that the next call has
// just the new ones to count. It moves no reading, and merges no change into the array.
pub fn Cracker.stats(edit self) -> Stats {
  Stats {
    boundaries: @array.pieces.boundary_count(),
    forgotten: @array.pieces.splits - @array.pieces.boundary_count(),
    partitioned: @array.pieces.partitioned,
    random_splits: @array.pieces.random_splits,
    shifts: @array.pieces.shifts,
    pending: @array.count_pending(),
    slots: @array.pieces.slot_count(),
  }
}

// Checks every reading against the boundaries, and that what's set aside or waiting is in order.
// Only a bug in this package could make it false. It reads the whole array, so it's for tests.
pub fn Cracker.is_sound(self) -> Bool { @array.pieces.is_sound() and @array.backlog.is_sound() }

internal fn range_of_bounds<T: Plain + Ordered>(low: Bound<T>, high: Bound<T>) -> Range<T> {
  claim fails == (is_nan(low) or is_nan(high))
  claim if succeeds { identical(result, cuts_between(low, high)) }
  claim if succeeds {
    every reading: T {
      reading != reading or result.has(reading) == is_between(low, reading, high)
    }
  }

  for bound in [low, high] {
    if bound is :including(value) | :excluding(value) { check_ordered(value) }
  }

  Range {
    low: match low {
      :including(value) => cuts.before(value)
      :excluding(value) => cuts.after(value)
      :unbounded => none
    },
    high: match high {
      :including(value) => cuts.after(value)
      :excluding(value) => cuts.before(value)
      :unbounded => none
    },
  }
}

internal spec fn is_between<T: Plain + Ordered>(low: Bound<T>, reading: T, high: Bound<T>) -> Bool {
  (if low is :including(value) { value <= reading })
    and (if low is :excluding(value) { value < reading })
    and (if high is :including(value) { reading <= value })
    and (if high is :excluding(value) { reading < value })
}

internal spec fn cuts_between<T: Plain + Ordered>(low: Bound<T>, high: Bound<T>) -> Range<T> {
  opaque

  require not is_nan(low), not is_nan(high)

  Range {
    low: cut_at(low, is_after: low is :excluding(_)),
    high: cut_at(high, is_after: high is :including(_)),
  }
}

spec fn cut_at<T: Plain + Ordered>(bound: Bound<T>, is_after: Bool) -> Cut<T>? {
  require not is_nan(bound)

  if bound is :including(value) | :excluding(value) { Cut { value, is_after } } else { none }
}

internal spec fn is_nan<T: Plain + Ordered>(bound: Bound<T>) -> Bool {
  bound is :including(value) | :excluding(value) and value != value
}

// Only a NaN differs from itself.
fn check_ordered<T: Plain + Ordered>(value: T) {
  if value != value { fail Unordered {} }
}

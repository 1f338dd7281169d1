// The array together with its waiting changes. Its claim is what the other modules' proofs require,
// so that a program which imports the package has nothing to prove.
import parallel
import ./backlog { Backlog }
import ./counting { copies }
import ./cuts { Range }
import ./directory
import ./parallel_partition
import ./partition as serial
import ./pieces { BoundaryCap, Pieces }
import ./ranks { Goal }
import ./tables { Span }
import ./tallies { Step }

pub type Array<T: Plain + Ordered> {
  pub readonly pieces: Pieces<T>,
  pub readonly backlog: Backlog<T>,
  // How many readings are live. A deletion may or may not remove one, so after that it's unknown.
  known_live_count: Size?,
}
  claim @pieces.is_valid() and not @pieces.needs_forgetting() and @backlog.is_valid()
  claim if @known_live_count is some(count) { @backlog.leaves_live(@pieces, count) }

// How many copies of a value are live, counting the changes that are waiting.
pub spec fn Array.live(self, value: T) -> Int { @backlog.net(value).live(@pieces.copies_of(value)) }

// Whether a query for this range has nothing left to do.
pub spec fn Array.is_settled(self, range: Range<T>) -> Bool {
  @pieces.is_gathered(range) and @backlog.has_none_in(range)
}

// The same, for a call by rank.
pub spec fn Array.is_settled_at(self, range: Range<T>, goal: Goal) -> Bool {
  @is_settled(range) and @pieces.has_reached(range, goal)
}

pub spec fn Array.has_nothing_to_merge(self, range: Range<T>) -> Bool {
  @pieces.is_dense() and @backlog.has_none_in(range)
}

// Whether no reading, boundary or waiting change has moved.
pub spec fn Array.is_as(self, was: Array<T>) -> Bool {
  @pieces.is_as(was.pieces) and identical(@backlog, was.backlog)
}

// Whether a value has the copies in the array, and the changes waiting, that it had.
pub spec fn Array.has_left(self, value: T, was: Array<T>) -> Bool {
  @pieces.copies_of(value) == was.pieces.copies_of(value)
    and @backlog.net(value) == was.backlog.net(value)
}

// Returns none if a reading is NaN.
pub fn Array.of(take readings: List<T>, max_boundaries: BoundaryCap, seed: u64) -> Array<T>? {
  claim (result is none) == any reading in readings { reading != reading }
  claim if result is some(array) {
    array.pieces.cap() == max_boundaries
      and array.pieces.is_untouched(readings)
      and every value: T { array.live(value) == copies(readings, value) }
  }

  if has_unordered(readings) { return none }
  Array {
    known_live_count: readings.size,
    pieces: Pieces.new(readings, max_boundaries, seed),
    backlog: Backlog.new(),
  }
}

pub inline fn Array.record(edit self, step: Step<T>) {
  require step.value == step.value
  claim identical(@pieces, old @pieces)
  claim every value: T {
    before = (old self).live(value)
    @live(value)
      == if value != step.value {
        before
      } else if step.is_insert {
        before + 1
      } else {
        max(before - 1, 0)
      }
  }

  @backlog.record(step)
  @known_live_count = if step.is_insert and @known_live_count is some(count) {
    count + 1
  } else {
    none
  }

  proof if step.is_insert and old @known_live_count is some(count) {
    backlog.one_more_is_live(@backlog, old @backlog, @pieces, count, step.value)
  }
}

// How many different values have a change waiting.
pub fn Array.count_pending(edit self) -> Size {
  claim identical(@pieces, old @pieces)
  claim every value: T { @backlog.net(value) == (old self).backlog.net(value) }

  @backlog.count_values()
}

// How many readings are live, counting the changes that are waiting.
pub fn Array.count_live(edit self) -> Size {
  claim identical(@pieces, old @pieces)
  claim every value: T { @backlog.net(value) == (old self).backlog.net(value) }
  claim @backlog.leaves_live(@pieces, result)

  count = @known_live_count else @backlog.count_live(@pieces)
  @known_live_count = count
  count
}

// Brings the live readings in a range together, in one slice.
pub fn Array.gather(edit self, range: Range<T>) -> Span {
  require not range.is_empty()
  claim @is_settled(range)
    and @pieces.is_span_of(result, range)
    and @pieces.cap() == (old self).pieces.cap()
  claim every value: T { @live(value) == (old self).live(value) }
  claim every value: T {
    if range.has(value) {
      @pieces.copies_of(value) == @live(value)
    } else {
      @has_left(value, old self)
    }
  }

  claim if (old self).is_settled(range) { @is_as(old self) }

  // With no gap to close and no change to merge, only partitioning can move a reading.
  claim if (old self).has_nothing_to_merge(range) {
    @pieces.has_split_only(old @pieces, range.low, range.high)
  }

  // That step is proved to move only the readings in the pieces that contain the range's bounds.
  claim never uses parallel_partition.partition except [pieces.Pieces.split_at_bounds]
  claim never uses serial.partition except [pieces.Pieces.split_at_bounds]

  // Only `split` adds a boundary, and it's proved to keep to rule 4. The others have other tables.
  claim never uses tables.Table.insert except [
    pieces.Pieces.split,
    pieces.put_in_order,
    directory.Directory.divide,
  ]

  var span = @pieces.crack(range)

  // There are two reasons to forget, and each is dealt with as soon as it arises. Only cracking can
  // take the table over its cap. Forgetting now leaves the merge fewer pieces to visit and shift.
  if @pieces.is_over_cap() { span = @pieces.forget_excess(range, none) }
  proof if @pieces.is_dense() { pieces.dense_is_gathered(@pieces, span, range) }
  _ = @backlog.merge_into(edit @pieces, span, range)

  // Only a merge's visits can make thinning due, so that has to come after it.
  if @pieces.needs_thinning() {
    proof pieces.extent_is_gathered(@pieces, span, range)
    span = @pieces.forget_excess(range, none)
    proof pieces.extent_is_gathered(@pieces, span, range)
  }

  proof if @known_live_count is some(count) {
    backlog.same_are_live(@backlog, @pieces, old @backlog, old @pieces, count)
  }

  span
}

// A `gather` that also divides the slice at the goal's rank, as a sort would.
pub fn Array.gather_by_rank(edit self, range: Range<T>, goal: Goal) -> Span {
  require not range.is_empty()
  claim @is_settled(range)
    and @pieces.is_span_of(result, range)
    and @pieces.cap() == (old self).pieces.cap()
  claim every value: T { @live(value) == (old self).live(value) }
  claim every value: T {
    if range.has(value) {
      @pieces.copies_of(value) == @live(value)
    } else {
      @has_left(value, old self)
    }
  }

  claim every value: T {
    copies(@pieces.slice(range), value)
      == if range.has(value) { @pieces.copies_of(value) } else { 0 }
  }

  claim identical(@pieces.readings(result), @pieces.slice(range))
    and goal.is_met(@pieces.slice(range))

  claim if @pieces.cap() >= 4 { @is_settled_at(range, goal) }
  claim if (old self).is_settled_at(range, goal) { @is_as(old self) }
  claim if (old self).has_nothing_to_merge(range) {
    @pieces.has_split_only_for(old @pieces, range, goal)
  }

  // Those steps are proved to move only the readings in the pieces with the bounds, the rank or
  // the deleted values that the merge searched for.
  claim never uses parallel_partition.partition except [
    pieces.Pieces.split_at_bounds,
    pieces.Pieces.halve_searched,
    pieces.Pieces.select,
  ]
  claim never uses serial.partition except [
    pieces.Pieces.split_at_bounds,
    pieces.Pieces.halve_searched,
    pieces.Pieces.select,
  ]

  // Forgetting any earlier could join the rank's piece to neighbors that needn't be partitioned.
  claim before pieces.Pieces<T>.select(_) { pieces.Pieces<T>.forget_excess never called }

  claim never uses tables.Table.insert except [
    pieces.Pieces.split,
    pieces.put_in_order,
    directory.Directory.divide,
  ]

  var span = @pieces.crack(range)
  spec cracked = @pieces
  searches = @backlog.merge_into(edit @pieces, span, range)
  if searches.were_slow() {
    span = @pieces.halve_searched(searches, proof_only(span), range)
  }

  prove if (old self).is_settled(range) { @is_as(old self) and not @pieces.needs_forgetting() } by {
    pieces.same_is_gathered(cracked, old @pieces, range)
  }

  proof if (old self).has_nothing_to_merge(range) {
    pieces.dense_is_gathered(cracked, span, range)
    pieces.same_is_dense(@pieces, cracked)
    pieces.same_has_slots(@pieces, cracked)
  }

  proof pieces.extent_is_gathered(@pieces, span, range)
  proof if @pieces.is_as(old @pieces) { pieces.same_has_reached(@pieces, old @pieces, range, goal) }
  found = @pieces.select(span, proof_only(range), goal)
  spec selected = @pieces
  prove if (old self).is_settled_at(range, goal) {
    @is_as(old self) and not @pieces.needs_forgetting()
  }

  proof pieces.two_boundaries_suffice(selected, found, range, goal)
  proof pieces.reached_is_met(selected, range, goal)

  // Unlike a query, this goes on splitting after its merge. So it forgets just once, at its end,
  // and that deals with both the cap and thinning.
  span = @pieces.forget_excess(range, found)
  proof pieces.extent_is_gathered(@pieces, span, range)
  proof if @pieces.cap() >= 4 { pieces.two_boundaries_suffice(@pieces, found, range, goal) }
  proof pieces.slice_is_kept(@pieces, selected, range)
  prove identical(@pieces.readings(span), @pieces.slice(range))
  proof if @known_live_count is some(count) {
    backlog.same_are_live(@backlog, @pieces, old @backlog, old @pieces, count)
  }

  span
}

fn has_unordered<T: Plain + Ordered>(readings: [T]) -> Bool {
  claim result == any reading in readings { reading != reading }

  readings_per_job = 65_536
  if readings.size <= readings_per_job { return count_unordered(readings) > 0 }
  counts = parallel.filled_by(readings.size.ceil_div(readings_per_job), job => {
    count_unordered(
      readings[job * readings_per_job..min((job + 1) * readings_per_job, readings.size)]
    )
  })

  prove every at in 0..readings.size {
    readings[at] == readings[at] or counts[at / readings_per_job] > 0
  } by {
    start = at / readings_per_job * readings_per_job
    prove identical(
      readings[at],
      readings[start..min(start + readings_per_job, readings.size)][at - start],
    )
  }

  counts.any(count => count > 0)
}

// Counting can be vectorized, and takes no time at all for a type that has no floats.
simd fn count_unordered<T: Plain + Ordered>(readings: [T]) -> Int {
  claim result >= 0 and (result > 0) == any reading in readings { reading != reading }

  var count = 0
  for reading in readings { count += Int(reading != reading) }
  count
}

// Terms and lemmas for the proof that packing keeps each piece's readings.
part of moving

pub spec fn Move.end_of_arrivals(self) -> Int { @first_arrival + @size - @kept }

// Whether the pieces are in order, and both their new slots and their arrivals follow one another.
pub spec fn Plan.is_valid(self) -> Bool {
  count = @moves.size
  (every j in 0..count {
    move = @moves[j]
    0 <= move.start
      and 0 <= move.kept <= move.size
      and 0 <= move.offset
      and move.offset + move.size <= @size
      and 0 <= move.first_arrival
      and move.end_of_arrivals() <= @arrivals.size
  })
    and (every j in 0..count {
      every i in 0..j {
        (lower, upper) = (@moves[i], @moves[j])
        lower.start + lower.kept <= upper.start
          and lower.offset + lower.size <= upper.offset
          and (i + 1 < j
            or lower.offset + lower.size == upper.offset
              and lower.end_of_arrivals() == upper.first_arrival)
      }
    })
    and if count == 0 {
      @size == 0 and @arrivals.size == 0
    } else {
      last = @moves[count - 1]
      @moves[0].offset == 0
        and @moves[0].first_arrival == 0
        and last.offset + last.size == @size
        and last.end_of_arrivals() == @arrivals.size
    }
}

// Whether the kept readings are within this many slots. With none, a plan can only have arrivals.
pub spec fn Plan.fits(self, slots: Int) -> Bool {
  (every j in 0..@moves.size {
    @moves[j].kept == 0 or @moves[j].start + @moves[j].kept <= slots
  }) and (slots > 0 or @size == @arrivals.size)
}

pub spec fn Plan.old_start(self) -> Int { @moves.first()?.start else 0 }

pub spec fn Plan.old_end(self) -> Int {
  last = @moves.last() else return 0
  last.start + last.kept
}

pub spec fn Plan.arrived(self, j: Int, value: T) -> Int {
  move = @moves.get(j) else return 0
  copies_in(@arrivals, move.first_arrival, move.end_of_arrivals(), value)
}

// How many copies of a value a piece is to have.
pub spec fn Plan.planned(self, slots: [T], j: Int, value: T) -> Int {
  move = @moves.get(j) else return 0
  copies_in(slots, move.start, move.start + move.kept, value) + @arrived(j, value)
}

// How many it has, once the plan has been packed from `start` on.
pub spec fn Plan.packed(self, slots: [T], start: Int, j: Int, value: T) -> Int {
  move = @moves.get(j) else return 0
  copies_in(slots, start + move.offset, start + move.offset + move.size, value)
}

pub spec fn Plan.is_carried_out(self, now: [T], was: [T], start: Int) -> Bool {
  every j in 0..@moves.size {
    every value: T { @packed(now, start, j, value) == @planned(was, j, value) }
  }
}

// Whether the plans are in order, and each fills the slots between two of the bounds.
pub spec fn are_ready<T: Plain + Ordered>(plans: [Plan<T>], bounds: [Int], slots: Int) -> Bool {
  plans.size > 0
    and bounds.size == plans.size + 1
    and (every k in 0..plans.size {
      plans[k].moves.size > 0
        and plans[k].is_valid()
        and plans[k].fits(slots)
        and 0 <= bounds[0] <= bounds[k]
        and bounds[k] + plans[k].size == bounds[k + 1] <= bounds[plans.size]
    })
    and every k in 0..plans.size {
      every i in 0..k { plans[i].old_end() <= plans[k].old_start() }
    }
}

// Where a piece's old readings start and end, within `size` slots from `origin` on.
spec fn Move.start_within(self, origin: Int, size: Int) -> Int {
  min(max(@start - origin, 0), size)
}

spec fn Move.end_within(self, origin: Int, size: Int) -> Int {
  min(max(@start + @kept - origin, 0), size)
}

spec fn Move.size_within(self, origin: Int, size: Int) -> Int {
  @end_within(origin, size) - @start_within(origin, size)
}

spec fn Move.copies_within<T: Plain + Ordered>(self, slots: [T], origin: Int, value: T) -> Int {
  copies_in(slots, @start_within(origin, slots.size), @end_within(origin, slots.size), value)
}

// Whether the readings that a piece had in these slots are now at `at`.
spec fn Move.is_at<T: Plain + Ordered>(self, at: Int, now: [T], was: [T], origin: Int) -> Bool {
  every value: T {
    copies_in(now, at, at + @size_within(origin, was.size), value)
      == @copies_within(was, origin, value)
  }
}

// Where they are once it has slid, if it goes down.
spec fn Move.lowered(self, origin: Int, start: Int, size: Int) -> Int {
  if start + @offset < @start { start - origin + @offset } else { @start_within(origin, size) }
}

// Whether the plan has room in the slots, and each kept reading is either there or in the spill.
spec fn Plan.can_pack(self, size: Int, origin: Int, start: Int, spill: Spill<T>) -> Bool {
  @is_valid()
    and 0 <= origin <= start
    and (@size == 0 or start - origin + @size <= size)
    and every j in 0..@moves.size {
      move = @moves[j]
      move.kept
        == move.size_within(origin, size)
          + move.size_within(@old_start(), spill.below.size)
          + move.size_within(@old_end() - spill.above.size, spill.above.size)
    }
}

spec fn Plan.has_packed(
  self,
  j: Int,
  now: [T],
  was: [T],
  origin: Int,
  start: Int,
  spill: Spill<T>,
) -> Bool {
  move = @moves.get(j) else return true
  every value: T {
    @packed(now, start - origin, j, value)
      == move.copies_within(was, origin, value)
        + move.copies_within(spill.below, @old_start(), value)
        + move.copies_within(spill.above, @old_end() - spill.above.size, value)
        + @arrived(j, value)
  }
}

spec fn Plan.is_packed(self, now: [T], was: [T], origin: Int, start: Int, spill: Spill<T>) -> Bool {
  opaque
  now.size == was.size
    and is_kept_outside(now, was, start - origin, start - origin + @size)
    and every j in 0..@moves.size { @has_packed(j, now, was, origin, start, spill) }
}

spec fn Plan.is_spill(self, spill: Spill<T>, slots: [T], low: Int, high: Int) -> Bool {
  (start, end) = (@old_start(), @old_end())
  0 <= start <= end <= slots.size
    and identical(spill.below, slots[start..min(max(low, start), end)])
    and identical(spill.above, slots[min(max(high, start), end)..end])
}

proof fn spill_has_the_rest<T: Plain + Ordered>(
  plan: Plan<T>,
  spill: Spill<T>,
  slots: [T],
  low: Int,
  high: Int,
  j: Int,
) {
  spec move = plan.moves[j]

  require plan.is_valid(),
    plan.is_spill(spill, slots, low, high),
    0 <= low <= high <= slots.size,
    0 <= j < plan.moves.size

  claim every value: T {
    copies_in(slots, move.start, move.start + move.kept, value)
      == move.copies_within(slots[low..high], low, value)
        + move.copies_within(spill.below, plan.old_start(), value)
        + move.copies_within(spill.above, plan.old_end() - spill.above.size, value)
  }

  end = move.start + move.kept
  (first, second) = (min(max(low, move.start), end), min(max(high, move.start), end))
  counting.add_up(slots, move.start, first, end)
  counting.add_up(slots, first, second, end)
}

proof fn part_is_carried_out<T: Plain + Ordered>(
  plan: Plan<T>,
  now: [T],
  was: [T],
  low: Int,
  high: Int,
  start: Int,
  spill: Spill<T>,
) {
  require now.size == was.size, 0 <= low <= start, start + plan.size <= high <= was.size
  require plan.is_valid(), plan.is_spill(spill, was, low, high)
  require plan.is_packed(now[low..high], was[low..high], low, start, spill)
  claim plan.is_carried_out(now, was, start)
  claim every at in low..high {
    start <= at < start + plan.size or identical(now[at], was[at])
  }

  unfold plan.is_packed(now[low..high], was[low..high], low, start, spill)

  prove every j in 0..plan.moves.size {
    every value: T {
      plan.packed(now, start, j, value) == plan.planned(was, j, value)
    }
  } by {
    spill_has_the_rest(plan, spill, was, low, high, j)
  }
}

// Whether a plan's pieces are those of a larger one from number `first` on, `shift` slots along.
spec fn Plan.is_part_of(self, whole: Plan<T>, first: Int, shift: Int) -> Bool {
  0 <= first and first + @moves.size <= whole.moves.size and every j in 0..@moves.size {
    (own, other) = (@moves[j], whole.moves[first + j])
    own.start == other.start
      and own.kept == other.kept
      and own.size == other.size
      and own.offset + shift == other.offset
      and every value: T { @arrived(j, value) == whole.arrived(first + j, value) }
  }
}

spec fn moves_before<T: Plain + Ordered>(plans: [Plan<T>], count: Int) -> Int {
  opaque

  decreases max(count, 0)

  if 0 < count <= plans.size {
    moves_before(plans, count - 1) + plans[count - 1].moves.size
  } else {
    0
  }
}

// What `add_piece` does, given what its closure did to the arrivals.
pub proof fn piece_is_added<T: Plain + Ordered>(now: Plan<T>, was: Plan<T>, start: Int, kept: Int) {
  spec count = was.moves.size
  spec move = now.moves[count]

  require was.is_valid(), 0 <= kept, was.old_end() <= start
  require now.moves.size == count + 1, identical(now.moves[..count], was.moves)
  require now.arrivals.size >= was.arrivals.size,
    identical(now.arrivals[..was.arrivals.size], was.arrivals)
  require move.start == start,
    move.kept == kept,
    move.offset == was.size,
    move.first_arrival == was.arrivals.size
  require move.end_of_arrivals() == now.arrivals.size, now.size == was.size + move.size

  claim now.is_valid()
  claim every j in 0..count {
    every value: T { now.arrived(j, value) == was.arrived(j, value) }
  }
}

// Terms and lemmas for the proofs about merging and gaps.
part of pieces

// Whether a range's span is one slice, and nothing in the range is set aside.
pub spec fn Pieces.is_gathered(self, range: Range<T>) -> Bool {
  @has_bounds(range)
    and is_packed(@pieces(), first_piece(@cuts(), range), last_piece(@cuts(), range) + 1)
    and every value: T { not range.has(value) or @aside(value) == 0 }
}

spec fn first_piece<T: Plain + Ordered>(cuts: [Cut<T>], range: Range<T>) -> Int {
  if range.low is some(cut) { position(cuts, cut) + 1 } else { 0 }
}

spec fn last_piece<T: Plain + Ordered>(cuts: [Cut<T>], range: Range<T>) -> Int {
  if range.high is some(cut) { position(cuts, cut) } else { cuts.size }
}

proof fn span_is_range<T: Plain + Ordered>(array: Pieces<T>, span: Span, range: Range<T>) {
  spec first = array.boundaries.rank(span.first)
  spec last = array.boundaries.rank(span.last)

  require are_rising(array.cuts()), array.is_span_of(span, range)

  claim array.has_bounds(range)
    and first == first_piece(array.cuts(), range)
    and last == last_piece(array.cuts(), range)
  claim every value: T {
    range.has(value) == (first <= owner(array.cuts(), value) <= last)
  }
}

// Whether some pieces have no gaps between them.
spec fn is_packed(pieces: [Piece], first: Int, end: Int) -> Bool {
  every j in max(first, 0)..min(end, pieces.size) {
    every i in max(first, 0)..j { i + 1 < j or pieces[i].end == pieces[j].start }
  }
}

proof fn total_is_within(pieces: [Piece], first: Int, end: Int, slots: Int) {
  require are_apart(pieces, first, end, slots), first < end
  claim 0 <= total_size(pieces, first, end) <= pieces[end - 1].end - pieces[first].start
  claim is_packed(pieces, first, end)
    == (total_size(pieces, first, end) == pieces[end - 1].end - pieces[first].start)
  decreases end

  if first < end - 1 { total_is_within(pieces, first, end - 1, slots) }
}

proof fn packed_pieces_add_up<T: Plain + Ordered>(
  slots: [T],
  cuts: [Cut<T>],
  pieces: [Piece],
  first: Int,
  last: Int,
) {
  require is_laid_out(slots, cuts, pieces, 0, pieces.size), 0 <= first <= last < pieces.size
  require is_packed(pieces, first, last + 1), pieces[last].end <= slots.size
  claim every value: T {
    at = owner(cuts, value)
    copies_in(slots, pieces[first].start, pieces[last].end, value)
      == if first <= at <= last { holds(slots, pieces, at, value) } else { 0 }
  }

  decreases last

  if first < last { packed_pieces_add_up(slots, cuts, pieces, first, last - 1) }
}

spec fn are_sorted<T: Plain + Ordered>(readings: [T]) -> Bool {
  (every i in 0..readings.size { readings[i] == readings[i] }) and every j in 0..readings.size {
    every i in 0..j { readings[i] <= readings[j] }
  }
}

// A stretch that has just the readings in a range has all of their copies.
proof fn stretch_has_range<T: Plain + Ordered>(
  readings: [T],
  start: Int,
  end: Int,
  range: Range<T>,
) {
  require 0 <= start <= end <= readings.size
  require every i in 0..readings.size {
    readings[i] == readings[i] and range.has(readings[i]) == (start <= i < end)
  }

  claim every value: T {
    copies(readings[start..end], value)
      == if range.has(value) { copies(readings, value) } else { 0 }
  }

  claim every value: T { value == value or copies(readings, value) == 0 }
}

proof fn stretch_has_changes<T: Plain + Ordered>(
  changes: [Entry<T, Change>],
  start: Int,
  end: Int,
  range: Range<T>,
) {
  require 0 <= start <= end <= changes.size
  require every i in 0..changes.size { range.has(changes[i].key) == (start <= i < end) }
  claim every value: T {
    net_in(changes[start..end], 0, end - start, value)
      == if range.has(value) { net_in(changes, 0, changes.size, value) } else { Net {} }
  }

  tallies.nets_are_copied(changes[start..end], 0, changes, start, end - start)
  tallies.nets_add_up(changes, 0, start, end)
  tallies.nets_add_up(changes, 0, end, changes.size)
}

// What a merge adds to the pieces: the waiting changes, and the readings that were set aside.
spec data Incoming<T: Plain + Ordered> { cuts: List<Cut<T>>, waiting: Tier<T>, returning: List<T> }

// How many copies of a value a piece should end up with, if it has `held` now.
spec fn Incoming.merged(self, piece: Int, held: Int, value: T) -> Int {
  if owner(@cuts, value) == piece {
    @waiting.net(value).live(held + copies(@returning, value))
  } else {
    held
  }
}

// Whether a plan has a move for each of the pieces from `first` up to `end`.
spec fn is_plan_for<T: Plain + Ordered>(
  plan: Plan<T>,
  pieces: [Piece],
  first: Int,
  end: Int,
  slots: Int,
) -> Bool {
  0 <= first <= end <= pieces.size
    and plan.is_valid()
    and plan.fits(slots)
    and plan.moves.size == end - first
    and plan.old_size == total_size(pieces, first, end)
    and every j in 0..plan.moves.size {
      plan.moves[j].start == pieces[first + j].start
        and plan.moves[j].start + plan.moves[j].kept <= pieces[first + j].end
    }
}

// Whether a plan gives those pieces what they should have, where the slots begin at `origin`.
spec fn plans_merge<T: Plain + Ordered>(
  plan: Plan<T>,
  now: [T],
  was: [T],
  origin: Int,
  pieces: [Piece],
  first: Int,
  incoming: Incoming<T>,
) -> Bool {
  0 <= first <= pieces.size - plan.moves.size and every j in 0..plan.moves.size {
    every value: T {
      (start, end) = (pieces[first + j].start - origin, pieces[first + j].end - origin)
      copies_in(now, start, start + plan.moves[j].kept, value) + plan.arrived(j, value)
        == incoming.merged(first + j, copies_in(was, start, end, value), value)
    }
  }
}

spec fn is_part_planned<T: Plain + Ordered>(
  plan: Plan<T>,
  now: [T],
  was: [T],
  pieces: [Piece],
  first: Int,
  end: Int,
  incoming: Incoming<T>,
) -> Bool {
  opaque
  0 <= first < end <= pieces.size
    and now.size == was.size
    and is_kept_outside(now, was, 0, pieces[end - 1].end - pieces[first].start)
    and is_plan_for(plan, pieces, first, end, pieces[first].start + was.size)
    and plans_merge(plan, now, was, pieces[first].start, pieces, first, incoming)
}

// The number of a part's first piece, or of the one after the last part.
spec fn rank_of_part<T: Plain + Ordered>(
  table: Table<Cut<T>, Piece>,
  parts: [Span],
  k: Int,
) -> Int {
  if 0 <= k < parts.size { return table.rank(parts[k].first) }
  part = parts.last() else return 0
  table.rank(part.last) + 1
}

spec fn ranks_of<T: Plain + Ordered>(table: Table<Cut<T>, Piece>, parts: [Span]) -> [Int] {
  opaque

  claim result.size == parts.size + 1
    and every k in 0..result.size { result[k] == rank_of_part(table, parts, k) }

  range_list(0, parts.size + 1).map(k => rank_of_part(table, parts, k))
}

spec fn are_ranks(ranks: [Int], pieces: Int) -> Bool {
  ranks.size > 1
    and (every k in 0..ranks.size { 0 <= ranks[k] <= pieces })
    and every k in 0..ranks.size {
      every j in 0..k { ranks[j] < ranks[k] }
    }
}

proof fn parts_have_ranks<T: Plain + Ordered>(table: Table<Cut<T>, Piece>, parts: [Span]) {
  spec ranks = ranks_of(table, parts)

  require table.has_parts(parts)

  claim are_ranks(ranks, table.size + 1)
  claim every k in 0..parts.size {
    ranks[k] == table.rank(parts[k].first) and ranks[k + 1] == table.rank(parts[k].last) + 1
  }
}

proof fn parts_are_kept<T: Plain + Ordered>(
  now: Table<Cut<T>, Piece>,
  was: Table<Cut<T>, Piece>,
  parts: [Span],
) {
  require now.has_places_of(was), was.has_parts(parts)
  claim now.has_parts(parts) and ranks_of(now, parts) == ranks_of(was, parts)
}

// The part that has a piece.
spec fn part_of(ranks: [Int], piece: Int) -> Int {
  opaque

  decreases ranks.size
  claim if ranks.size > 1 and ranks[0] <= piece < ranks[ranks.size - 1] {
    0 <= result < ranks.size - 1 and ranks[result] <= piece < ranks[result + 1]
  }

  if ranks.size <= 2 or ranks[ranks.size - 2] <= piece {
    ranks.size - 2
  } else {
    part_of(ranks[..ranks.size - 1], piece)
  }
}

spec fn are_plans_for<T: Plain + Ordered>(
  plans: [Plan<T>],
  ranks: [Int],
  pieces: [Piece],
  slots: Int,
) -> Bool {
  ranks.size == plans.size + 1
    and every k in 0..plans.size { is_plan_for(plans[k], pieces, ranks[k], ranks[k + 1], slots) }
}

// How many copies of a value the plans give a piece.
spec fn planned<T: Plain + Ordered>(
  plans: [Plan<T>],
  ranks: [Int],
  slots: [T],
  piece: Int,
  value: T,
) -> Int {
  opaque
  k = part_of(ranks, piece)
  if 0 <= k < min(plans.size, ranks.size) {
    plans[k].planned(slots, piece - ranks[k], value)
  } else {
    0
  }
}

spec fn planned_size<T: Plain + Ordered>(plans: [Plan<T>]) -> Int { plans.sum(plan => plan.size) }

proof fn part_is_planned_in_whole<T: Plain + Ordered>(
  plan: Plan<T>,
  now: [T],
  was: [T],
  high: Int,
  pieces: [Piece],
  first: Int,
  end: Int,
  incoming: Incoming<T>,
) {
  spec low = pieces[first].start

  require are_apart(pieces, first, end, was.size),
    first < end,
    now.size == was.size,
    low <= high <= was.size
  require high == was.size or pieces[end - 1].end <= high
  require is_part_planned(plan, now[low..high], was[low..high], pieces, first, end, incoming)

  claim is_plan_for(plan, pieces, first, end, was.size)
  claim every at in pieces[end - 1].end..high { identical(now[at], was[at]) }
  claim every piece in first..end {
    every value: T {
      plan.planned(now, piece - first, value)
        == incoming.merged(piece, holds(was, pieces, piece, value), value)
    }
  }
}

// The plans stay good while only slots and pieces above them change.
proof fn plans_are_kept<T: Plain + Ordered>(
  plans: [Plan<T>],
  ranks: [Int],
  slots: [T],
  pieces: [Piece],
  old_slots: [T],
  old_pieces: [Piece],
) {
  spec first = ranks[0]
  spec end = ranks[ranks.size - 1]

  require are_ranks(ranks, old_pieces.size), are_plans_for(plans, ranks, old_pieces, old_slots.size)
  require are_apart(old_pieces, first, end, old_slots.size)
  require pieces.size == old_pieces.size, every i in 0..end { pieces[i] == old_pieces[i] }
  require slots.size >= old_slots.size,
    is_kept_outside(slots, old_slots, old_pieces[end - 1].end, slots.size)

  claim are_plans_for(plans, ranks, pieces, slots.size)
  claim every piece in first..end {
    every value: T {
      planned(plans, ranks, slots, piece, value) == planned(plans, ranks, old_slots, piece, value)
    }
  }

  prove every k in 0..plans.size {
    is_plan_for(plans[k], pieces, ranks[k], ranks[k + 1], slots.size)
  }
}

spec fn are_bounds_of<T: Plain + Ordered>(bounds: [Int], plans: [Plan<T>]) -> Bool {
  0 < bounds.size <= plans.size + 1 and every k in 0..bounds.size {
    every j in 0..k {
      bounds[j] <= bounds[k] and (j + 1 < k or bounds[j] + plans[j].size == bounds[k])
    }
  }
}

proof fn plans_are_ready<T: Plain + Ordered>(
  plans: [Plan<T>],
  ranks: [Int],
  bounds: [Int],
  pieces: [Piece],
  slots: Int,
) {
  require are_ranks(ranks, pieces.size), are_plans_for(plans, ranks, pieces, slots)
  require are_apart(pieces, ranks[0], ranks[plans.size], slots)
  require bounds.size == plans.size + 1, are_bounds_of(bounds, plans), bounds[0] >= 0
  claim moving.are_ready(plans, bounds, slots)
}

// Whether each piece has the slots that its plan gave it.
spec fn is_placed<T: Plain + Ordered>(
  pieces: [Piece],
  plan: Plan<T>,
  first: Int,
  start: Int,
) -> Bool {
  0 <= first <= pieces.size - plan.moves.size and every i in first..first + plan.moves.size {
    pieces[i].start == start + plan.moves[i - first].offset
      and pieces[i].end == pieces[i].start + plan.moves[i - first].size
  }
}

// Whether some pieces fill the slots from `low` up to `high`.
spec fn fill(pieces: [Piece], first: Int, end: Int, low: Int, high: Int) -> Bool {
  are_apart(pieces, first, end, high)
    and first < end
    and is_packed(pieces, first, end)
    and pieces[first].start == low
    and pieces[end - 1].end == high
}

proof fn plan_fills<T: Plain + Ordered>(pieces: [Piece], plan: Plan<T>, first: Int, start: Int) {
  require plan.is_valid(), plan.moves.size > 0, start >= 0, is_placed(pieces, plan, first, start)
  claim fill(pieces, first, first + plan.moves.size, start, start + plan.size)
}

proof fn plans_fill<T: Plain + Ordered>(
  pieces: [Piece],
  plans: [Plan<T>],
  ranks: [Int],
  bounds: [Int],
  count: Int,
) {
  require 0 < count <= plans.size, ranks.size == plans.size + 1, bounds.size == plans.size + 1
  require every k in 0..plans.size {
    fill(pieces, ranks[k], ranks[k + 1], bounds[k], bounds[k + 1])
  }

  claim fill(pieces, ranks[0], ranks[count], bounds[0], bounds[count])
  decreases count

  if count > 1 { plans_fill(pieces, plans, ranks, bounds, count - 1) }
}

// Whether only the pieces from `first` up to `end` have changed, and only in which slots they have.
spec fn Pieces.has_moved_only(self, was: Pieces<T>, first: Int, end: Int) -> Bool {
  @is_accounted_for()
    and identical(@cuts(), was.cuts())
    and @boundaries.has_places_of(was.boundaries)
    and @slots.size >= was.slots.size
    and every i in 0..@pieces().size { first <= i < end or @pieces()[i] == was.pieces()[i] }
}

// Whether those pieces have been packed from `start` up to `limit`, and no other slot has changed.
spec fn Pieces.has_packed(
  self,
  was: Pieces<T>,
  first: Int,
  end: Int,
  start: Int,
  limit: Int,
) -> Bool {
  @has_moved_only(was, first, end)
    and fill(@pieces(), first, end, start, limit)
    and (limit <= @slots.size or limit == start)
    and is_kept_outside(@slots, was.slots, start, limit)
}

// Whether the pieces from `first` on are clear of the slots below `limit`, and have lost nothing.
spec fn Pieces.has_cleared(self, was: Pieces<T>, first: Int, limit: Int) -> Bool {
  @has_moved_only(was, first, @pieces().size)
    and is_laid_out(@slots, @cuts(), @pieces(), first, @pieces().size)
    and (every i in first..@pieces().size { limit <= @pieces()[i].start })
    and @top.end <= max(@slots.size, limit)
    and every value: T {
      if owner(@cuts(), value) < first {
        @aside(value) == was.aside(value)
      } else {
        @copies_of(value) == was.copies_of(value)
      }
    }
}

// Whether the pieces from `first` up to `end` have had their slots below `limit` set aside.
spec fn Pieces.has_set_aside(self, was: Pieces<T>, first: Int, end: Int, limit: Int) -> Bool {
  0 <= first <= end <= @pieces().size
    and @has_moved_only(was, first, end)
    and identical(@slots, was.slots)
    and (every i in first..end {
      was.pieces()[i].start < limit
        and @pieces()[i].start == limit
        and @pieces()[i].end == max(was.pieces()[i].end, limit)
    })
    and (every i in first..end {
      every value: T {
        holds(@slots, @pieces(), i, value) <= holds(@slots, was.pieces(), i, value)
      }
    })
    and every value: T {
      if owner(@cuts(), value) < first {
        @aside(value) == was.aside(value)
      } else {
        @copies_of(value) == was.copies_of(value)
      }
    }
}

proof fn merge_keeps_layout<T: Plain + Ordered>(
  now: Pieces<T>,
  cleared: Pieces<T>,
  was: Pieces<T>,
  first: Int,
  end: Int,
  limit: Int,
) {
  spec pieces = now.pieces()

  require was.is_valid(), 0 <= first < end <= was.pieces().size
  require cleared.has_moved_only(was, end, was.pieces().size)
  require every at in 0..was.pieces()[first].start { identical(cleared.slots[at], was.slots[at]) }
  require is_laid_out(cleared.slots, cleared.cuts(), cleared.pieces(), end, pieces.size)
  require every i in end..cleared.pieces().size { limit <= cleared.pieces()[i].start }
  require cleared.top.end <= max(cleared.slots.size, limit)
  require now.has_packed(cleared, first, end, was.pieces()[first].start, limit)
  require every i in first..end {
    every value: T {
      holds(now.slots, pieces, i, value) == 0 or value == value and owner(was.cuts(), value) == i
    }
  }

  claim now.is_valid()
  claim every value: T {
    owner(was.cuts(), value) >= first or now.held(value) == was.held(value)
  }

  claim every value: T {
    owner(was.cuts(), value) < end or now.held(value) == cleared.held(value)
  }

  start = was.pieces()[first].start
  prove start <= was.slots.size and limit <= now.slots.size
  prove every i in 0..first { pieces[i] == was.pieces()[i] and pieces[i].end <= start }
  prove every i in first..end { start <= pieces[i].start and pieces[i].end <= limit }
  prove every i in end..pieces.size {
    pieces[i] == cleared.pieces()[i] and limit <= pieces[i].start
  }

  prove are_apart(pieces, 0, pieces.size, now.slots.size)
  counting.kept_outside(now.slots, was.slots, start, now.slots.size)
  counting.kept_outside(now.slots, cleared.slots, start, limit)
  prove every i in 0..first {
    every value: T {
      holds(now.slots, pieces, i, value) == holds(was.slots, was.pieces(), i, value)
    }
  }
}

spec fn is_below<T: Plain + Ordered>(boundary: Cut<T>?, value: T) -> Bool {
  boundary is some(cut) and cut.is_above(value)
}

// What `clear_above` can count on, at the start.
spec fn Pieces.can_clear(self, first: Int) -> Bool {
  0 < first
    and @top.end <= @slots.size
    and are_apart(@pieces(), 0, @pieces().size, @slots.size)
    and is_laid_out(@slots, @cuts(), @pieces(), first, @pieces().size)
}

proof fn setting_aside_clears<T: Plain + Ordered>(
  now: Pieces<T>,
  was: Pieces<T>,
  first: Int,
  end: Int,
  limit: Int,
) {
  require was.can_clear(first), now.has_set_aside(was, first, end, limit)
  require end == was.pieces().size or was.pieces()[end].start >= limit
  claim now.has_cleared(was, first, limit)
}

proof fn rest_is_laid_out<T: Plain + Ordered>(
  now: Pieces<T>,
  was: Pieces<T>,
  first: Int,
  end: Int,
  limit: Int,
) {
  require was.can_clear(first), now.has_set_aside(was, first, end, limit)
  claim is_laid_out(now.slots, now.cuts(), now.pieces(), end, now.pieces().size)
}

proof fn one_more_is_set_aside<T: Plain + Ordered>(
  now: Pieces<T>,
  before: Pieces<T>,
  was: Pieces<T>,
  first: Int,
  rank: Int,
  limit: Int,
) {
  require before.has_set_aside(was, first, rank, limit),
    now.has_set_aside(before, rank, rank + 1, limit)
  claim now.has_set_aside(was, first, rank + 1, limit)
}

proof fn sliding_clears<T: Plain + Ordered>(
  now: Pieces<T>,
  before: Pieces<T>,
  was: Pieces<T>,
  first: Int,
  rank: Int,
  limit: Int,
) {
  require was.can_clear(first), before.has_set_aside(was, first, rank, limit)
  require rank < was.pieces().size,
    was.pieces()[rank].start < limit,
    now.has_cleared(before, rank, limit)
  claim now.has_cleared(was, first, limit)

  prove every i in first..rank {
    now.pieces()[i].start == limit
      and now.pieces()[i].end == limit
      and now.pieces()[i] == before.pieces()[i]
  }

  prove are_apart(now.pieces(), first, now.pieces().size, now.slots.size)
}

pub proof fn same_is_gathered<T: Plain + Ordered>(now: Pieces<T>, was: Pieces<T>, range: Range<T>) {
  require now.is_as(was), was.is_gathered(range)
  claim now.is_gathered(range)
}

pub proof fn has_no_nan<T: Plain + Ordered>(array: Pieces<T>) {
  require array.is_valid()
  claim every value: T { value == value or array.copies_of(value) == 0 }
}

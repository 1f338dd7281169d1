// Applying a range's waiting changes to the array.
part of pieces

import parallel
import ./moving { Move, Plan }
import ./tiers { Tier }
import ./removal { Deletions }
import ./search
import ./tallies { Change, Net, net_in }

// A span is shared among the cores in up to this many parts.
const max_parts = 64

// Applies the changes that are waiting in a range, and makes the range's span into one slice.
internal fn Pieces.merge(
  edit self,
  span: Span,
  range: Range<T>,
  edit waiting: Tier<T>,
) -> Searches<T> {
  spec was = old self
  proved require @is_valid() and @is_span_of(span, range) and waiting.is_valid()
  claim @is_valid() and @is_span_of(span, range) and @is_gathered(range)
  claim @room() == was.room()
  claim waiting.is_valid() and waiting.has_none_in(range)
  claim every value: T {
    @copies_of(value)
      == if range.has(value) {
        (old waiting).net(value).live(was.copies_of(value))
      } else {
        was.copies_of(value)
      }
  }

  claim every value: T {
    waiting.net(value) == if range.has(value) { Net {} } else { (old waiting).net(value) }
  }

  claim if was.is_gathered(range) and (old waiting).has_none_in(range) {
    @is_as(was) and identical(waiting, old waiting) and result.is_empty()
  }

  claim if was.is_gathered(range) and (old waiting).has_none_in(range) {
    @needs_thinning() == was.needs_thinning()
  }

  claim if was.is_dense() and (old waiting).has_none_in(range) { identical(@slots, was.slots) }

  proof span_is_range(self, span, range)
  proof total_is_within(@pieces(), 0, @pieces().size, @slots.size)
  waiting.tally_log()
  returning = @recall(range)
  if returning.is_empty() and not waiting.has_any_in(range) and not @has_gap(span) {
    return Searches {}
  }

  searches = @merge_span(span, waiting, returning)
  waiting.remove_range(range)
  @compact_if_due()
  @mark_ends_used(span)
  searches
}

inline fn Pieces.merge_span(
  edit self,
  span: Span,
  waiting: Tier<T>,
  returning: [T],
) -> Searches<T> {
  spec was = old self
  spec first = was.boundaries.rank(span.first)
  spec end = was.boundaries.rank(span.last) + 1
  proved require @is_valid() and @boundaries.has_span(span)
  proved require waiting.is_valid() and waiting.is_tallied() and are_sorted(returning)
  claim @is_valid() and is_packed(@pieces(), first, end)
  claim identical(@cuts(), was.cuts()) and @boundaries.has_places_of(was.boundaries)
  claim every value: T {
    if first <= owner(was.cuts(), value) < end {
      @held(value) == waiting.net(value).live(was.held(value) + copies(returning, value))
        and @aside(value) == was.aside(value)
    } else {
      @copies_of(value) == was.copies_of(value)
    }
  }

  parts = @boundaries.divide(span, max_parts)
  spec ranks = ranks_of(@boundaries, parts)
  proof parts_have_ranks(@boundaries, parts)
  (plans, searches) = @plan(parts, waiting, returning)
  start = @piece(span.first).start
  limit = start + plans.sum(plan => plan.size)
  spec planning = self
  proof counting.kept_outside(@slots, was.slots, start, @pieces()[end - 1].end)
  prove every i in end..@pieces().size {
    every value: T {
      holds(@slots, @pieces(), i, value) == holds(was.slots, was.pieces(), i, value)
    }
  }

  @clear_above(span.last, limit)
  spec cleared = self
  proof parts_are_kept(@boundaries, was.boundaries, parts)
  proof plans_are_kept(plans, ranks, @slots, @pieces(), planning.slots, was.pieces())
  @carry_out(parts, plans, start)
  proof counting.only_numbers(returning)
  prove every i in first..end {
    every value: T {
      holds(@slots, @pieces(), i, value)
        == Incoming { cuts: was.cuts(), waiting, returning }.merged(
          i,
          holds(was.slots, was.pieces(), i, value),
          value,
        )
    }
  }

  proof merge_keeps_layout(self, cleared, was, first, end, limit)
  searches
}

// Makes the deletions, and works out what else has to move.
fn Pieces.plan(
  edit self,
  parts: [Span],
  waiting: Tier<T>,
  returning: [T],
) -> (List<Plan<T>>, Searches<T>) {
  spec was = old @slots
  spec pieces = (old self).pieces()
  spec ranks = ranks_of(old @boundaries, parts)
  spec first = ranks[0]
  spec end = ranks[parts.size]
  spec incoming = Incoming { cuts: (old self).cuts(), waiting, returning }
  proved require @boundaries.has_parts(parts)
    and are_rising(@cuts())
    and are_apart(pieces, first, end, was.size)
  proved require waiting.is_valid() and waiting.is_tallied() and are_sorted(returning)
  claim @slots.size == was.size
    and is_kept_outside(@slots, was, pieces[first].start, pieces[end - 1].end)
  claim are_plans_for(result.0, ranks, pieces, was.size)
  claim every piece in first..end {
    every value: T {
      planned(result.0, ranks, @slots, piece, value)
        == incoming.merged(piece, holds(was, pieces, piece, value), value)
    }
  }

  proof parts_have_ranks(@boundaries, parts)
  var slots = @slots.take()
  spec var highs: List<Int> = [was.size]
  var plans = List<Plan<T>>(), searches = Searches<T> {}
  if parts is [only] {
    plans.push(
      @plan_part(only, edit slots[@piece(only.first).start..], waiting, returning, edit searches)
    )
  } else {
    var bounds = parts.map(part => @piece(part.first).start)
    bounds.push(@piece(parts[parts.size - 1].last).end)
    spec highs = bounds[1..]
    prove every k in 0..parts.size {
      bounds[k] == pieces[ranks[k]].start and pieces[ranks[k + 1] - 1].end <= bounds[k + 1]
    }

    plans = @plan_side_by_side(parts, edit slots, bounds, waiting, returning, edit searches)
  }

  prove every k in 0..parts.size {
    is_plan_for(plans[k], pieces, ranks[k], ranks[k + 1], was.size)
  }

  prove every piece in first..end {
    every value: T {
      planned(plans, ranks, slots, piece, value)
        == incoming.merged(piece, holds(was, pieces, piece, value), value)
    }
  } by {
    k = part_of(ranks, piece)
    part_is_planned_in_whole(
      plans[k],
      slots,
      was,
      highs[k],
      pieces,
      ranks[k],
      ranks[k + 1],
      incoming,
    )
    unfold planned(plans, ranks, slots, piece, value)
  }

  proof part_is_planned_in_whole(
    plans[parts.size - 1],
    slots,
    was,
    highs[parts.size - 1],
    pieces,
    ranks[parts.size - 1],
    end,
    incoming,
  )
  @slots = slots
  (plans, searches)
}

inline fn Pieces.plan_side_by_side(
  self,
  parts: [Span],
  edit slots: [T],
  bounds: [Int],
  waiting: Tier<T>,
  returning: [T],
  edit searches: Searches<T>,
) -> List<Plan<T>> {
  spec was = old slots
  spec pieces = @pieces()
  spec ranks = ranks_of(@boundaries, parts)
  spec incoming = Incoming { cuts: @cuts(), waiting, returning }
  proved require are_rising(@cuts()) and bounds.size == parts.size + 1 and parts.size > 0
  proved require waiting.is_valid() and waiting.is_tallied() and are_sorted(returning)
  proved require every k in 0..parts.size {
    @boundaries.has_span(parts[k])
      and ranks[k] == @boundaries.rank(parts[k].first)
      and ranks[k + 1] == @boundaries.rank(parts[k].last) + 1
      and bounds[k] == pieces[ranks[k]].start
      and are_apart(pieces, ranks[k], ranks[k + 1], bounds[k + 1])
  }

  proved require every k in 0..bounds.size {
    every j in 0..k { bounds[j] <= bounds[k] }
  }

  claim result.size == parts.size and is_kept_outside(slots, was, bounds[0], bounds[parts.size])
  claim every k in 0..parts.size { 0 <= bounds[k] <= bounds[k + 1] <= was.size }
  claim every k in 0..result.size {
    is_part_planned(
      result[k],
      slots[bounds[k]..bounds[k + 1]],
      was[bounds[k]..bounds[k + 1]],
      pieces,
      ranks[k],
      ranks[k + 1],
      incoming,
    )
  }

  outcomes = parallel.map_parts(edit slots, bounds, (number, edit own_slots) => {
    invariant slots.size == was.size and is_kept_outside(slots, was, bounds[0], bounds[number])

    var own_searches = Searches<T> {}
    plan = @plan_part(parts[number], edit own_slots, waiting, returning, edit own_searches)
    (plan, own_searches)
  })

  prove every k in 0..outcomes.size {
    is_part_planned(
      outcomes[k].0,
      slots[bounds[k]..bounds[k + 1]],
      was[bounds[k]..bounds[k + 1]],
      pieces,
      ranks[k],
      ranks[k + 1],
      incoming,
    )
  }

  pool_searches(outcomes, edit searches)
}

// Adds up the parts' searches, and returns their plans.
fn pool_searches<T: Plain + Ordered>(
  take outcomes: List<(Plan<T>, Searches<T>)>,
  edit searches: Searches<T>,
) -> List<Plan<T>> {
  claim result.size == outcomes.size
    and every k in 0..result.size { identical(result[k], outcomes[k].0) }

  var plans = List<Plan<T>>()
  plans.reserve_exact(outcomes.size)
  spec made = outcomes
  for number, (plan, own_searches) in take outcomes {
    invariant plans.size == number and every k in 0..number { identical(plans[k], made[k].0) }

    plans.push(plan)
    searches.append(own_searches)
  }

  plans
}

// `slots` begins with the part's first piece.
fn Pieces.plan_part(
  self,
  part: Span,
  edit slots: [T],
  waiting: Tier<T>,
  returning: [T],
  edit searches: Searches<T>,
) -> Plan<T> {
  spec was = old slots
  spec pieces = @pieces()
  spec first = @boundaries.rank(part.first)
  spec last = @boundaries.rank(part.last)
  spec incoming = Incoming { cuts: @cuts(), waiting, returning }
  proved require @boundaries.has_span(part) and are_rising(@cuts())
  proved require are_apart(pieces, first, last + 1, pieces[first].start + was.size)
  proved require waiting.is_valid() and waiting.is_tallied() and are_sorted(returning)
  claim is_part_planned(result, slots, was, pieces, first, last + 1, incoming)

  range = @range_of(part)
  origin = @piece(part.first).start
  changes = waiting.copy_range(range)
  end_of_returning = search.count_below(returning, reading => range.ends_above(reading))
  var next_returning = search.count_below(returning, reading => range.starts_above(reading))
  var plan = Plan<T>.new(), deletions = Deletions<T>.new(), next_change = 0, count = 1
  @boundaries.each_block(part, entries => { count += entries.size })
  inserts = changes.sum(change => Int(change.value.inserts))
  plan.reserve(count, inserts + end_of_returning - next_returning)

  proof range_has_owned(@cuts(), first, last)
  var at = part.first
  loop {
    spec rank = @boundaries.rank(at)
    spec own = range_of_pieces(@cuts(), rank, rank)

    invariant @boundaries.is_at(at, rank) and first <= rank <= last
    invariant is_plan_for(plan, pieces, first, rank, origin + was.size)
    invariant plans_merge(plan, slots, was, origin, pieces, first, incoming)
    invariant is_kept_outside(slots, was, 0, pieces[rank].start - origin)
    invariant every i in 0..changes.size { is_below(own.low, changes[i].key) == (i < next_change) }
    invariant every i in 0..returning.size {
      is_below(own.low, returning[i]) == (i < next_returning)
    }

    Piece { start, end, .. } = @piece(at)
    boundary = @boundary(at)
    (first_change, first_returning) = (next_change, next_returning)
    proof owners_are_between(@cuts())
    pass_below(changes, edit next_change, boundary, change => change.key)
    pass_below(returning, edit next_returning, boundary, reading => reading)
    own_changes = changes[first_change..next_change]
    own_returning = returning[first_returning..next_returning]
    spec (earlier, before) = (plan, slots)
    proof stretch_has_changes(changes, first_change, next_change, own)
    proof stretch_has_range(returning, first_returning, next_returning, own)
    searches.note_visit()
    if own_changes.is_empty() and own_returning.is_empty() {
      plan.add_piece(start, end, end - start, (edit _) => {})
    } else {
      deletions.set_to(own_changes)
      searches.note_search(deletions, end - start)
      kept = deletions.remove_from(edit slots[start - origin..end - origin])
      proof counting.copied(slots[start - origin..end - origin], 0, slots, start - origin, kept)
      plan.add_piece(
        start,
        end,
        kept,
        (edit arrivals) => arrive(edit arrivals, edit deletions, own_returning, own_changes),
      )
    }

    proof {
      number = rank - first
      moving.piece_is_added(plan, earlier, start, plan.moves[number].kept)
      counting.kept_outside(before, was, 0, start - origin)
      counting.kept_outside(slots, before, start - origin, end - origin)
      prove every value: T {
        copies_in(slots, start - origin, start - origin + plan.moves[number].kept, value)
            + plan.arrived(number, value)
          == incoming.merged(rank, copies_in(was, start - origin, end - origin, value), value)
      }

      prove is_plan_for(plan, pieces, first, rank + 1, origin + was.size)
      prove plans_merge(plan, slots, was, origin, pieces, first, incoming)
      tables.places_are_in_order(@boundaries, at, part.last)
    }

    if at == part.last { return plan }
    at = @boundaries.next(at)
  }
}

// Advances `next` past the sorted items that are below a boundary.
inline fn pass_below<Item: Plain, T: Plain + Ordered>(
  items: [Item],
  edit next: Int,
  boundary: Cut<T>?,
  value_of: fn(Item) -> T,
) {
  proved require 0 <= next <= items.size
  claim old next <= next <= items.size
  claim every i in old next..next { boundary is none or is_below(boundary, value_of(items[i])) }
  claim next == items.size or boundary is not none and not is_below(boundary, value_of(items[next]))

  while next < items.size and (boundary is not some(cut) or cut.is_above(value_of(items[next]))) {
    next += 1
  }
}

// Adds the returning readings that aren't deleted, and then the insertions.
inline fn arrive<T: Plain + Ordered>(
  edit arrivals: List<T>,
  edit deletions: Deletions<T>,
  returning: [T],
  changes: [Entry<T, Change>],
) {
  proved require deletions.is_valid() and tables.are_in_order(changes)
  claim arrivals.size >= old arrivals.size
    and identical(arrivals[..old arrivals.size], old arrivals)
  claim every value: T {
    copies_in(arrivals, old arrivals.size, arrivals.size, value)
      == max(copies(returning, value) - (old deletions).wanted(value), 0)
        + net_in(changes, 0, changes.size, value).inserts
  }

  first = arrivals.size
  arrivals.extend(returning)
  kept = deletions.remove_from(edit arrivals[first..])
  arrivals.truncate(first + kept)
  for number, change in changes {
    invariant every value: T {
      copies_in(arrivals, first, arrivals.size, value)
        == max(copies(returning, value) - (old deletions).wanted(value), 0)
          + net_in(changes, 0, number, value).inserts
    }

    spec before = arrivals
    arrivals.grow_by(change.value.inserts, change.key)
    proof {
      counting.copied(arrivals, first, before, first, before.size - first)
      counting.repeated(arrivals, before.size, arrivals.size, change.key)
    }
  }
}

// Packs the parts' pieces together from `start` on, into slots that no other piece is using.
fn Pieces.carry_out(edit self, parts: [Span], plans: [Plan<T>], start: Int) {
  spec was = old self
  spec ranks = ranks_of(was.boundaries, parts)
  spec first = ranks[0]
  spec end = ranks[parts.size]
  proved require @is_accounted_for() and @boundaries.has_parts(parts) and start >= 0
  proved require are_apart(@pieces(), first, end, @slots.size)
    and are_plans_for(plans, ranks, @pieces(), @slots.size)
  claim @has_packed(was, first, end, start, start + planned_size(plans))
  claim every piece in first..end {
    every value: T {
      holds(@slots, @pieces(), piece, value) == planned(plans, ranks, was.slots, piece, value)
    }
  }

  proof parts_have_ranks(@boundaries, parts)
  var bounds: List<Int> = [start], gained = 0
  for number, plan in plans {
    invariant bounds.size == number + 1 and bounds[0] == start and are_bounds_of(bounds, plans)
    invariant bounds[number] == start + planned_size(plans[..number])
    invariant gained == bounds[number] - start - total_size(was.pieces(), first, ranks[number])

    proof totals_add_up(was.pieces(), first, ranks[number], ranks[number + 1])
    bounds.push(bounds[number] + plan.size)
    gained += plan.size - plan.old_size
  }

  proof plans_are_ready(plans, ranks, bounds, @pieces(), @slots.size)
  @stored += gained
  @note_visits(plans.sum(plan => plan.moves.size))
  @shifts += moving.carry_out(edit @slots, plans, bounds)
  @place(parts, plans, bounds)
  prove every k in 0..plans.size {
    fill(@pieces(), ranks[k], ranks[k + 1], bounds[k], bounds[k + 1])
  } by {
    plan_fills(@pieces(), plans[k], ranks[k], bounds[k])
  }

  proof {
    plans_fill(@pieces(), plans, ranks, bounds, plans.size)
    total_is_within(@pieces(), first, end, bounds[plans.size])
    total_changes(@pieces(), was.pieces(), first, end)
  }

  prove every piece in first..end {
    every value: T {
      holds(@slots, @pieces(), piece, value) == planned(plans, ranks, was.slots, piece, value)
    }
  } by {
    k = part_of(ranks, piece)
    prove is_placed(@pieces(), plans[k], ranks[k], bounds[k])
    prove plans[k].packed(@slots, bounds[k], piece - ranks[k], value)
      == plans[k].planned(was.slots, piece - ranks[k], value)
    unfold planned(plans, ranks, was.slots, piece, value)
  }
}

// Gives each piece the slots that its plan has packed it into.
inline fn Pieces.place(edit self, parts: [Span], plans: [Plan<T>], bounds: [Int]) {
  spec was = old self
  spec ranks = ranks_of(was.boundaries, parts)
  proved require @boundaries.has_parts(parts)
    and plans.size == parts.size
    and bounds.size == parts.size + 1
  proved require every k in 0..plans.size { plans[k].moves.size == ranks[k + 1] - ranks[k] }
  claim identical(@cuts(), was.cuts()) and @boundaries.has_places_of(was.boundaries)
  claim every i in 0..@pieces().size {
    ranks[0] <= i < ranks[parts.size] or @pieces()[i] == was.pieces()[i]
  }

  claim every k in 0..plans.size { is_placed(@pieces(), plans[k], ranks[k], bounds[k]) }

  @boundaries.update_parts(parts, (part, number, piece) => {
    piece.placed(bounds[part], plans[part].moves[number])
  })

  if parts[parts.size - 1].last == @boundaries.end() {
    moves = plans[plans.size - 1].moves[..]
    @top = @top.placed(bounds[plans.size - 1], moves[moves.size - 1])
  }

  prove every i in 0..@boundaries.size {
    identical(@boundaries.entries()[i].key, was.boundaries.entries()[i].key)
  } by {
    prove not (ranks[0] <= i < ranks[parts.size])
      or ranks[part_of(ranks, i)] <= i < ranks[part_of(ranks, i) + 1]
  }
}

fn Piece.placed(self, part_start: Int, move: Move) -> Piece {
  Piece {
    ..@visited(has_lost_reading: move.kept < @size()),
    start: part_start + move.offset,
    end: part_start + move.offset + move.size,
  }
}

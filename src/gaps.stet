// Making room for a change without moving everything above it.
//
// Deletions leave gaps between pieces. Insertions take the slots just above their range, and set
// aside any readings that were there, until a query asks for those. This is known as merge-ripple.
part of pieces

// The array is compacted when it has more than one free slot for this many readings.
const readings_per_free_slot = 4

// Setting a reading aside and bringing it back takes as long as sliding this many.
const cost_of_setting_aside = 512

fn Pieces.free_slots(self) -> Int { @slots.size - @stored }

// What sliding every piece would cost, counted in readings that could be set aside instead.
fn Pieces.cost_of_sliding(self) -> Int { @boundaries.size + @stored / cost_of_setting_aside }

fn Pieces.has_gap(self, span: Span) -> Bool {
  spec first = @boundaries.rank(span.first)
  spec last = @boundaries.rank(span.last)
  proved require @is_valid() and @boundaries.has_span(span)
  claim result == not is_packed(@pieces(), first, last + 1)

  proof total_is_within(@pieces(), 0, @pieces().size, @slots.size)
  if @free_slots() == 0 { return false }
  var at = span.first, end = @piece(at).end
  proof tables.places_are_in_order(@boundaries, at, span.last)
  while at != span.last {
    spec rank = @boundaries.rank(at)

    invariant @boundaries.is_at(at, rank)
      and first <= rank <= last
      and (at == span.last) == (rank == last)
    invariant end == @pieces()[rank].end and is_packed(@pieces(), first, rank + 1)

    at = @boundaries.next(at)
    proof tables.places_are_in_order(@boundaries, at, span.last)
    if @piece(at).start > end { return true }
    end = @piece(at).end
  }

  false
}

// Frees the slots from a piece's end up to `limit`. Gaps and readings are only ever pushed upward,
// so queries clear them out of the way once changes stop, and don't pass them back and forth.
fn Pieces.clear_above(edit self, below: Place, limit: Int) {
  spec was = old self
  spec first = was.boundaries.rank(below) + 1
  proved require @is_accounted_for() and @boundaries.is_at(below, first - 1) and @can_clear(first)
  claim @has_cleared(was, first, limit)
  claim is_kept_outside(@slots, was.slots, was.pieces()[first - 1].end, @slots.size)

  var at = below
  while at != @boundaries.end() {
    spec next = @boundaries.rank(at) + 1

    invariant @boundaries.is_at(at, next - 1) and @has_set_aside(was, first, next, limit)

    at = @boundaries.next(at)
    Piece { start, .. } = @piece(at)
    if start >= limit {
      proof setting_aside_clears(self, was, first, @boundaries.rank(at), limit)
      return
    }

    // Once this has cost as much as sliding all the rest would, that's done instead.
    spec before = self
    spec rank = @boundaries.rank(at)
    if @debt + limit - start > @cost_of_sliding() {
      proof rest_is_laid_out(self, was, first, rank, limit)
      @slide_rest(at, limit)
      proof sliding_clears(self, before, was, first, rank, limit)
      @debt = 0
      return
    }

    @set_aside_below(at, limit)
    proof one_more_is_set_aside(self, before, was, first, rank, limit)
  }
}

// Sets aside the readings that a piece has in the slots below `limit`.
inline fn Pieces.set_aside_below(edit self, at: Place, limit: Int) {
  spec was = old self
  spec rank = was.boundaries.rank(at)
  proved require @is_accounted_for()
    and @boundaries.is_at(at, rank)
    and @pieces()[rank].start < limit
  proved require is_laid_out(@slots, @cuts(), @pieces(), rank, rank + 1)
  claim @has_set_aside(was, rank, rank + 1, limit)

  piece = @piece(at)
  end = min(piece.end, limit)
  proof counting.add_up(@slots, piece.start, end, piece.end)
  for slot in piece.start..end {
    invariant tables.are_in_order(@set_aside.entries())
    invariant every value: T {
      @aside(value) == was.aside(value) + copies_in(@slots, piece.start, slot, value)
    }

    put_in_order(edit @set_aside, @slots[slot])
    proof counting.add_up(@slots, piece.start, slot, slot + 1)
    proof counting.one_slot(@slots, slot)
  }

  @stored -= end - piece.start
  @debt += end - piece.start + 1
  @shifts += 1
  @note_visits(1)
  visited = piece.visited(has_lost_reading: false)
  @set_piece(at, Piece { ..visited, start: limit, end: max(piece.end, limit) })
  proof {
    total_changes(@pieces(), was.pieces(), rank, rank + 1)
    total_grows(@pieces(), rank, rank)
    total_grows(was.pieces(), rank, rank)
  }
}

inline fn put_in_order<T: Plain + Ordered>(edit readings: Table<T, ()>, reading: T) {
  spec was = keys_of((old readings).entries())
  proved require tables.are_in_order(readings.entries()) and reading == reading
  claim tables.are_in_order(readings.entries())
  claim every value: T {
    copies(keys_of(readings.entries()), value) == copies(was, value) + Int(reading == value)
  }

  at = readings.seek(reading)
  readings.insert(at, reading, ())
}

// Packs a piece and all that are above it from `limit` on, with their readings that were set aside.
inline fn Pieces.slide_rest(edit self, at: Place, limit: Int) {
  spec was = old self
  spec first = was.boundaries.rank(at)
  proved require @is_accounted_for()
    and @boundaries.is_at(at, first)
    and limit > @pieces()[first].start
  proved require is_laid_out(@slots, @cuts(), @pieces(), first, @pieces().size)
  claim @has_cleared(was, first, limit)
    and is_kept_outside(@slots, was.slots, was.pieces()[first].start, @slots.size)

  rest = Span { first: at, last: @boundaries.end() }
  proof range_has_owned(@cuts(), first, @boundaries.size)
  returning = @recall(@range_of(rest))
  @repack(rest, returning, limit)
}

// Packs a span's pieces from `start` on, and makes none of the waiting changes.
fn Pieces.repack(edit self, span: Span, returning: [T], start: Int) {
  spec was = old self
  spec first = was.boundaries.rank(span.first)
  spec end = was.boundaries.rank(span.last) + 1
  proved require @is_accounted_for()
    and @boundaries.has_span(span)
    and are_sorted(returning)
    and start >= 0
  proved require is_laid_out(@slots, @cuts(), @pieces(), first, end)
  claim @has_moved_only(was, first, end) and is_laid_out(@slots, @cuts(), @pieces(), first, end)
  claim fill(@pieces(), first, end, start, @pieces()[end - 1].end)
    and @pieces()[end - 1].end <= max(@slots.size, start)
  claim is_kept_outside(@slots, was.slots, min(start, was.pieces()[first].start), @slots.size)
  claim every value: T {
    if first <= owner(@cuts(), value) < end {
      @held(value) == was.held(value) + copies(returning, value)
    }
  }

  parts = @boundaries.divide(span, max_parts)
  proof parts_have_ranks(@boundaries, parts)
  (plans, _) = @plan(parts, Tier.new(), returning)
  @carry_out(parts, plans, start)
  prove every i in first..end {
    every value: T {
      holds(@slots, @pieces(), i, value)
        == holds(was.slots, was.pieces(), i, value)
          + if owner(@cuts(), value) == i { copies(returning, value) } else { 0 }
    }
  }
}

// Takes back the readings in a range that were set aside, in order.
fn Pieces.recall(edit self, range: Range<T>) -> List<T> {
  spec was = old self
  proved require tables.are_in_order(@set_aside.entries())
  claim tables.are_in_order(@set_aside.entries()) and are_sorted(result)
  claim every value: T {
    copies(result, value) == if range.has(value) { was.aside(value) } else { 0 }
  }

  claim every value: T { @aside(value) == was.aside(value) - copies(result, value) }
  claim if every value: T { not range.has(value) or was.aside(value) == 0 } {
    result.size == 0 and identical(@set_aside.entries(), was.set_aside.entries())
  }

  if @set_aside.size == 0 { return [] }
  first = @set_aside.seek_past(reading => range.starts_above(reading))
  end = @set_aside.seek_past(reading => range.ends_above(reading))
  spec (keys, from, to) =
    (keys_of(@set_aside.entries()), @set_aside.rank(first), @set_aside.rank(end))
  returning = @set_aside.remove_range(first, end).map(entry => entry.key)
  proof {
    stretch_has_range(keys, from, to, range)
    prove identical(keys_of(@set_aside.entries()), keys[..from] + keys[to..])
    counting.joined(keys[..from], keys[to..])
    prove from == to or range.has(keys[from]) and was.aside(keys[from]) > 0
  }

  returning
}

// Closes every gap and puts back every reading that's set aside, once there are too many of either.
// A slide only puts back the readings above it, so those of a feed lower down would pile up.
fn Pieces.compact_if_due(edit self) {
  spec was = old self
  proved require @is_valid()
  claim @is_valid() and identical(@cuts(), was.cuts()) and @boundaries.has_places_of(was.boundaries)
  claim @pieces() == was.pieces() or is_packed(@pieces(), 0, @pieces().size)
  claim every value: T {
    @copies_of(value) == was.copies_of(value) and @aside(value) <= was.aside(value)
  }

  // Compacting visits every boundary, so it also waits until there are as many slots to gain.
  is_sparse = @free_slots() > @stored / readings_per_free_slot + @boundaries.size
  if not is_sparse and @set_aside.size <= @cost_of_sliding() { return }
  returning = @recall(Range { low: none, high: none })
  @repack(@whole(), returning, 0)
  @debt = 0
  spec packed = @slots
  proof total_is_within(@pieces(), 0, @pieces().size, @slots.size)
  @slots.truncate(@stored)
  if is_sparse { @slots.shrink_to_fit() }  // This copies the whole array.
  proof counting.kept_outside(@slots, packed, 0, 0)
}

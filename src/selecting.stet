// Finding a reading by its rank. This is quickselect, with each division kept as a boundary.
//
// Once a range has been merged, its pieces are in order and have no gaps. So a rank names a slot,
// and only the piece that has that slot needs dividing.
part of pieces

import ./ranks { Goal }

// A reading is fenced off by a boundary on either side of it and its equals.
const fences = 2

// Gives the goal's slot the reading that a sort would put there. Returns the boundaries around it,
// or none if there's nothing to find. The span has to have been merged.
internal fn Pieces.select(edit self, span: Span, goal: Goal) -> Range<T>? {
  start = @piece(span.first).start
  slot = start + try goal.rank_among(@piece(span.last).end - start)
  @split_at_random_around(slot)
  if not @has_found(slot) { @fence_off(slot) }
  if not @has_found(slot) { panic("the rank's reading has just been fenced off") }
  found = @range_around(slot)
  _ = @use_bounds(found)
  found
}

// Splits the slot's piece at random for as long as it's large, up to a limit.
fn Pieces.split_at_random_around(edit self, slot: Int) {
  for _ in 0..max_random_splits_per_bound {
    Piece { start, end, .. } = @piece(@place_around(slot))
    if end - start <= small_piece_size or @has_found(slot) { return }
    if @boundaries.size - @max_boundaries >= 128 - fences { return }
    var rng = random.stream(@seed, @partitioned)
    var cut = samples.split_toward(@slots[start..end], slot - start, edit rng)

    // A very common value is drawn again once it has a boundary on one side.
    if @range_around(slot).has_bound(cut) { cut.is_after = not cut.is_after }
    @split(@boundaries.seek(cut), cut)
    @random_splits += 1
  }
}

// Picks the reading out of a copy of its piece, so that no other boundary is needed. The piece is
// small, unless its readings were made to fool the samples.
fn Pieces.fence_off(edit self, slot: Int) {
  Piece { start, end, .. } = @piece(@place_around(slot))
  reading = samples.nth_least(copy @slots[start..end], slot - start)
  (below, above) = (cuts.before(reading), cuts.after(reading))
  @split(@boundaries.seek(below), below)
  @split(@boundaries.seek(above), above)
}

// Whether the slot's piece can only hold equal readings.
fn Pieces.has_found(self, slot: Int) -> Bool { @range_around(slot) == cuts.only(@slots[slot]) }

fn Pieces.range_around(self, slot: Int) -> Range<T> {
  at = @place_around(slot)
  @range_of(Span { first: at, last: at })
}

// The piece that has a slot, which is the one that the slot's reading belongs in.
fn Pieces.place_around(self, slot: Int) -> Place { @boundaries.seek(cuts.after(@slots[slot])) }

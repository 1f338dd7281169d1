// Finding a reading by its rank. This is quickselect, with each division kept as a boundary.
//
// Once a range has been merged, its pieces are in order and have no gaps. So a rank names a slot,
// and only the piece that has that slot needs dividing.
part of pieces

import ./ranks { Goal }

// The slot of a goal's rank. For an edge, the slot only has to begin a piece.
type Target { slot: Int, is_edge: Bool }

// Divides the span's readings at the goal's rank, as a sort would. Returns the boundaries around
// that slot, or none if there's nothing to find. The span has to have been merged.
internal fn Pieces.select(
  edit self,
  span: Span,
  range: ProofOnly<Range<T>>,
  goal: Goal,
) -> Range<T>? {
  spec was = old self
  proved require @is_valid() and @room() >= fences
  proved require @is_span_of(span, range) and @extent(range) is not none
  claim @refines(was) and @keeps_extents(was)
  claim @has_split_only_at(was, was.sought(range, goal))
  claim @is_reached_by(result, range, goal)
  claim if was.has_reached(range, goal) { @is_as(was) }

  proof extent_is_gathered(self, span, range)
  start = @piece(span.first).start
  rank = try goal.rank_among(@piece(span.last).end - start)
  target = Target { slot: start + rank, is_edge: goal.is_edge() }
  proof extent_is_filled(self, range, target.slot)
  @split_at_random_around(target)
  if not @has_found(target) { @fence_off(target) }
  if not @has_found(target) { panic("the rank's reading has just been fenced off") }
  found = @range_around(target.slot)
  spec (unused, own) = (self, piece_with(@pieces(), target.slot))
  proof run_is_extent(@cuts(), @pieces(), own, own, found)
  _ = @use_bounds(found)
  proof same_keeps_extents(self, unused)
  found
}

// Splits the target's piece at random for as long as it's large, up to a limit.
fn Pieces.split_at_random_around(edit self, target: Target) {
  spec was = old self
  proved require @is_valid() and @is_filled(target.slot) and @room() >= fences
  claim @subdivides(was) and @has_split_only_at(was, target.slot)
  claim @refines(was) and @keeps_extents(was) and @room() >= fences
  claim if was.is_found(target) { identical(self, was) }

  for _ in 0..max_random_splits_per_bound_or_rank {
    at = @place_around(target.slot)
    Piece { start, end, .. } = @piece(at)
    if end - start <= small_piece_size or @has_found(target) { return }
    if not @has_room_to_split_for_rank() { return }
    var rng = @next_stream()
    @split_at_random(at, samples.cut_toward_rank(@slots[start..end], target.slot - start, edit rng))
  }
}

// Works out the target's reading before it splits, so that no other boundary is needed. The piece
// is small, unless its readings were made to fool the samples.
fn Pieces.fence_off(edit self, target: Target) {
  spec was = old self
  proved require @is_valid() and @is_filled(target.slot) and @room() >= fences
  claim @subdivides(was) and @has_split_only_at(was, target.slot)
  claim @refines(was) and @keeps_extents(was)

  Piece { start, end, .. } = @piece(@place_around(target.slot))
  reading = samples.nth_least(@slots[start..end], target.slot - start)
  (below, above) = (cuts.before(reading), cuts.after(reading))
  proof cut_is_beside(self, target.slot, below)
  proof cut_is_beside(self, target.slot, above)
  @split(@seek(below), below)
  if not @has_found(target) { @split(@seek(above), above) }
}

fn Pieces.has_found(self, target: Target) -> Bool {
  claim if @is_valid() and @is_filled(target.slot) { result == @is_found(target) }

  @range_around(target.slot).has_one_value()
    or target.is_edge and @piece(@place_around(target.slot)).start == target.slot
}

fn Pieces.range_around(self, slot: Int) -> Range<T> {
  spec own = piece_with(@pieces(), slot)
  claim if @is_valid() { not result.is_empty() }
  claim if @is_valid() and @is_filled(slot) {
    identical(result, range_of_pieces(@cuts(), own, own))
  }

  at = @place_around(slot)
  @range_of(Span { first: at, last: at })
}

// The piece that has a slot, which is the one that the slot's reading belongs in.
fn Pieces.place_around(self, slot: Int) -> Place {
  claim if @is_valid() { @boundaries.is_at(result, @boundaries.rank(result)) }
  claim if @is_valid() and @is_filled(slot) {
    @boundaries.rank(result) == piece_with(@pieces(), slot)
  }

  proof if @is_valid() and @is_filled(slot) { slot_is_owned(self, slot) }
  @seek(cuts.after(@slots[slot]))
}

// The place of the first boundary that isn't below a cut.
fn Pieces.seek(self, cut: Cut<T>) -> Place {
  claim if are_rising(@cuts()) { @boundaries.is_at(result, position(@cuts(), cut)) }

  @boundaries.seek(cut)
}

// Dividing the pieces that a call by rank has had to search for deletions.
//
// Such a call's range is often everything, so its bounds and its rank leave most of the array in a
// few huge pieces. Halving one costs about as much as searching it, and halves every later search.
part of pieces

// A piece of up to this size is searched too quickly for a split to pay.
const quick_search_size = 4096

// A merge takes as long to visit a piece as to search this many readings.
const cost_of_visit = 128

// Halving makes about one piece for this many of the cap, and leaves the rest for queries. With
// more, a small table would forget them, and each call would make them again.
const cap_per_halved_piece = 16

// A deleted value from each large piece that was searched. There are none if visiting the pieces
// took longer than the searches, since more pieces would then make the next merge slower.
fn slow_to_search<T: Plain + Ordered>(plans: [Plan<T>]) -> List<T> {
  searched = plans.sum(plan => plan.searches.sum(done => done.size))
  if searched <= cost_of_visit * plans.sum(plan => plan.moves.size) { return [] }
  plans.flat_map(plan => plan.searches.map(done => done.value))
}

// Halves the piece that each value belongs in, and returns the range's span again.
internal fn Pieces.halve_around(
  edit self,
  values: [T],
  span: ProofOnly<Span>,
  range: Range<T>,
) -> Span {
  spec was = old self
  require not range.is_empty()
  proved require @is_valid() and @room() >= fences
  proved require @is_span_of(span, range) and @is_gathered(range)
  claim @refines(was) and @room() >= fences
  claim @is_span_of(result, range) and @is_gathered(range)
  claim @has_split_only_around(was, values)

  proof extent_is_gathered(self, span, range)
  largest = max(quick_search_size, cap_per_halved_piece * (@stored / @max_boundaries))
  for value in values {
    invariant @refines(was) and @keeps_extents(was) and @room() >= fences

    // The rank needs its share of the 128 that the table may be over its cap.
    if @boundaries.size - @max_boundaries >= 128 - fences - max_random_splits_per_bound { break }
    @halve_if_over(largest, value)
  }

  spec halved = self
  found = @use_bounds(range)
  proof same_keeps_extents(self, halved)
  proof extent_is_gathered(self, found, range)
  found
}

fn Pieces.halve_if_over(edit self, largest: Int, value: T) {
  spec was = old self
  proved require @is_valid() and @room() > 0
  claim @refines(was) and @keeps_extents(was) and @room() >= was.room() - 1
  claim @slots.size == was.slots.size and every slot in 0..@slots.size {
    identical(@slots[slot], was.slots[slot]) or was.is_in_piece_for(value, slot)
  }

  at = @seek(cuts.after(value))
  Piece { start, end, .. } = @piece(at)
  own = @range_of(Span { first: at, last: at })
  if end - start <= largest or own.has_one_value() { return }
  var rng = random.stream(@seed, @partitioned)
  var cut = samples.split_in_half(@slots[start..end], edit rng)

  // A very common value is drawn again once it has a boundary before it.
  if own.has_bound(cut) { cut.is_after = true }
  proof cut_shares_piece(self, value, cut)
  @split(@seek(cut), cut)
  @random_splits += 1
}

// Dividing the pieces that a call by rank has had to search for deletions.
//
// Such a call's range is often everything, so its bounds and its rank leave most of the array in a
// few huge pieces. Halving one costs about as much as searching it, and halves every later search.
//
// A merge only reports its `Searches`. A piece is then halved if it was too large to search quickly
// (`note_search`), the searches were most of the merge's work (`were_slow`), and it's still large
// for the cap (`largest_left_whole`).
part of pieces

import ./removal { Deletions }

// A piece of up to this size is searched too quickly for a split to pay.
const quick_search_size = 4096

// A merge takes as long to visit a piece as to search this many readings.
const cost_of_visit = 128

// Halving makes about one piece for this many of the cap, and leaves the rest for queries. With
// more, a small table would forget them, and each call would make them again.
const cap_per_halved_piece = 16

// The large pieces that one merge searched for deletions, and what else it had to do.
pub type Searches<T: Plain + Ordered> {
  deleted: List<T> = [],  // A deleted value from each of those pieces, in rising order.
  total_size: Int = 0,    // How many readings they had.
  visits: Size = 0,       // How many pieces the merge visited, whether or not it searched them.
}

pub spec fn Searches.is_empty(self) -> Bool { @deleted.size == 0 and @total_size == 0 }

inline fn Searches.note_visit(edit self) { @visits += 1 }

inline fn Searches.note_search(edit self, deletions: Deletions<T>, piece_size: Int) {
  if piece_size > quick_search_size and deletions.any_value() is some(value) {
    @deleted.push(value)
    @total_size += piece_size
  }
}

fn Searches.append(edit self, later: Searches<T>) {
  @deleted.extend(later.deleted)
  @total_size += later.total_size
  @visits += later.visits
}

// Whether searching took longer than visiting. If not, more pieces would make the next merge
// slower.
pub fn Searches.were_slow(self) -> Bool { @total_size > cost_of_visit * @visits }

fn Pieces.largest_left_whole(self) -> Int {
  max(quick_search_size, cap_per_halved_piece * (@stored / @max_boundaries))
}

// Halves the pieces that were searched, and returns the range's span again.
internal fn Pieces.halve_searched(
  edit self,
  searches: Searches<T>,
  span: ProofOnly<Span>,
  range: Range<T>,
) -> Span {
  spec was = old self
  require not range.is_empty()
  proved require @is_valid() and @room() >= fences
  proved require @is_span_of(span, range) and @is_gathered(range)
  claim @refines(was) and @room() >= fences
  claim @is_span_of(result, range) and @is_gathered(range)
  claim @has_split_only_around(was, searches.deleted)

  proof extent_is_gathered(self, span, range)
  largest = @largest_left_whole()
  for value in searches.deleted {
    invariant @refines(was) and @keeps_extents(was) and @room() >= fences

    if not @has_room_to_halve() { break }
    @halve_if_over(largest, value)
  }

  spec halved = self
  found = @use_bounds(range)
  proof same_keeps_extents(self, halved)
  proof extent_is_gathered(self, found, range)
  found
}

// Halves the piece that a value belongs in, unless that has room for just the one value.
fn Pieces.halve_if_over(edit self, largest: Int, value: T) {
  spec was = old self
  proved require @is_valid() and @room() > 0
  claim @refines(was) and @keeps_extents(was) and @room() >= was.room() - 1
  claim @slots.size == was.slots.size and every slot in 0..@slots.size {
    identical(@slots[slot], was.slots[slot]) or was.is_in_piece_for(value, slot)
  }

  at = @seek(cuts.after(value))
  Piece { start, end, .. } = @piece(at)
  own = @range_of(Span { first: at, last: at })
  if end - start <= largest or own.has_one_value() { return }
  var rng = @next_stream()
  proof piece_is_for_value(self, value)
  @split_at_random(at, samples.cut_near_middle(@slots[start..end], edit rng))
}

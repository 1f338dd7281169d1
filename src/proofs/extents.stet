// Terms and lemmas about the slots that a merged range fills. A call by rank splits and forgets
// after it has merged, and neither of those may disturb them.
part of pieces

pub spec data Extent { start: Int, end: Int }

// The slots that a range's pieces fill, if its cuts are boundaries and it has no gaps.
pub spec fn Pieces.extent(self, range: Range<T>) -> Extent? { extent_of(@cuts(), @pieces(), range) }

spec fn extent_of<T: Plain + Ordered>(cuts: [Cut<T>], pieces: [Piece], range: Range<T>) -> Extent? {
  opaque
  (first, last) = (first_piece(cuts, range), last_piece(cuts, range))
  if is_run(cuts, pieces, first, last, range) {
    Extent { start: pieces[first].start, end: pieces[last].end }
  } else {
    none
  }
}

// Whether the pieces from `first` to `last` are the range's, and have no gaps between them.
spec fn is_run<T: Plain + Ordered>(
  cuts: [Cut<T>],
  pieces: [Piece],
  first: Int,
  last: Int,
  range: Range<T>,
) -> Bool {
  0 <= first <= last < pieces.size
    and pieces.size == cuts.size + 1
    and range_of_pieces(cuts, first, last) == range
    and is_packed(pieces, first, last + 1)
}

// Whether every range that had an extent still has it.
pub spec fn Pieces.keeps_extents(self, was: Pieces<T>) -> Bool {
  every range: Range<T> {
    was.extent(range) is none or @extent(range) == was.extent(range)
  }
}

// Whether a range that had an extent still has it, with the same reading in each slot.
pub spec fn Pieces.keeps_slice(self, was: Pieces<T>, range: Range<T>) -> Bool {
  is_slice_kept(@slots, @extent(range), was.slots, was.extent(range))
}

// The same, if the table had just these entries.
spec fn Pieces.would_keep_slice(
  self,
  entries: [Entry<Cut<T>, Piece>],
  was: Pieces<T>,
  range: Range<T>,
) -> Bool {
  extent = extent_of(keys_of(entries), pieces_of(entries, @top), range)
  is_slice_kept(@slots, extent, was.slots, was.extent(range))
}

spec fn is_slice_kept<T: Plain>(
  slots: [T],
  extent: Extent?,
  old_slots: [T],
  old_extent: Extent?,
) -> Bool {
  slots.size == old_slots.size
    and if old_extent is some(kept) {
      extent == old_extent and every slot in 0..slots.size {
        not (kept.start <= slot < kept.end) or identical(slots[slot], old_slots[slot])
      }
    }
}

proof fn run_is_extent<T: Plain + Ordered>(
  cuts: [Cut<T>],
  pieces: [Piece],
  first: Int,
  last: Int,
  range: Range<T>,
) {
  require are_rising(cuts), is_run(cuts, pieces, first, last, range)
  claim extent_of(cuts, pieces, range)
    == Extent { start: pieces[first].start, end: pieces[last].end }
}

// A range is gathered just if it has an extent and nothing set aside.
pub proof fn extent_is_gathered<T: Plain + Ordered>(array: Pieces<T>, span: Span, range: Range<T>) {
  require array.is_valid(), array.is_span_of(span, range)
  claim array.is_gathered(range)
    == (array.extent(range) is not none
      and every value: T { not range.has(value) or array.aside(value) == 0 })
  claim if array.extent(range) is some(extent) {
    extent.start == array.pieces()[array.boundaries.rank(span.first)].start
      and extent.end == array.pieces()[array.boundaries.rank(span.last)].end
      and 0 <= extent.start <= extent.end <= array.slots.size
  }
}

pub proof fn same_keeps_extents<T: Plain + Ordered>(now: Pieces<T>, was: Pieces<T>) {
  require now.is_as(was)
  claim every range: Range<T> { now.extent(range) == was.extent(range) }
}

proof fn splitting_keeps_extent<T: Plain + Ordered>(
  cuts: [Cut<T>],
  pieces: [Piece],
  old_cuts: [Cut<T>],
  old_pieces: [Piece],
  k: Int,
  range: Range<T>,
) {
  require are_rising(cuts), has_extra_cut(cuts, old_cuts, k), has_extra_piece(pieces, old_pieces, k)
  require old_pieces[k].start == pieces[k].start, pieces[k + 1].end == old_pieces[k].end
  require pieces[k].end == pieces[k + 1].start
  claim extent_of(old_cuts, old_pieces, range) is none
    or extent_of(cuts, pieces, range) == extent_of(old_cuts, old_pieces, range)

  (first, last) = (first_piece(old_cuts, range), last_piece(old_cuts, range))
  if is_run(old_cuts, old_pieces, first, last, range) {
    run_is_extent(cuts, pieces, first + Int(first > k), last + Int(last >= k), range)
  }
}

proof fn joining_keeps_slice<T: Plain + Ordered>(
  slots: [T],
  cuts: [Cut<T>],
  pieces: [Piece],
  old_slots: [T],
  old_cuts: [Cut<T>],
  old_pieces: [Piece],
  k: Int,
  range: Range<T>,
) {
  spec below = old_pieces[k]
  spec above = old_pieces[k + 1]

  require has_extra_cut(old_cuts, cuts, k), has_extra_piece(old_pieces, pieces, k)
  require are_rising(cuts), are_apart(old_pieces, 0, old_pieces.size, old_slots.size)
  require pieces[k].start == below.start, pieces[k].end == below.end + above.end - above.start
  require slots.size == old_slots.size, is_kept_outside(slots, old_slots, below.end, pieces[k].end)
  require below.end != above.start or identical(slots, old_slots)
  require not range.has_bound(old_cuts[k])

  claim is_slice_kept(
    slots,
    extent_of(cuts, pieces, range),
    old_slots,
    extent_of(old_cuts, old_pieces, range),
  )

  (first, last) = (first_piece(old_cuts, range), last_piece(old_cuts, range))
  if is_run(old_cuts, old_pieces, first, last, range) {
    // A join inside the range has no gap to close, and one outside it only renumbers its pieces.
    run_is_extent(cuts, pieces, first - Int(first > k), last - Int(last > k), range)
  }
}

// Terms and lemmas for the proofs about calls by rank.
part of pieces

// The piece that has a slot, or the number of pieces if the slot is in a gap.
spec fn piece_with(pieces: [Piece], slot: Int) -> Int {
  opaque

  claim 0 <= result <= pieces.size
  claim result == pieces.size or pieces[result].start <= slot < pieces[result].end
  claim result < pieces.size or every piece in pieces { not (piece.start <= slot < piece.end) }

  pieces.find_where(piece => piece.start <= slot < piece.end) else pieces.size
}

spec fn Pieces.is_filled(self, slot: Int) -> Bool { piece_with(@pieces(), slot) < @pieces().size }

spec fn Pieces.shares_piece(self, slot: Int, other: Int) -> Bool {
  @is_filled(slot) and piece_with(@pieces(), slot) == piece_with(@pieces(), other)
}

// Whether each piece is part of one that it had, and there are no new gaps.
pub spec fn Pieces.subdivides(self, was: Pieces<T>) -> Bool {
  (every slot: Int { @is_filled(slot) == was.is_filled(slot) }) and every slot: Int {
    every other: Int {
      was.shares_piece(slot, other) or not @shares_piece(slot, other)
    }
  }
}

// Whether the only readings that have moved were in the piece that had this slot.
spec fn Pieces.has_split_only_at(self, was: Pieces<T>, sought: Int?) -> Bool {
  @slots.size == was.slots.size and every slot in 0..@slots.size {
    identical(@slots[slot], was.slots[slot]) or sought is some(own) and was.shares_piece(own, slot)
  }
}

// The same, or in the pieces around the range's cuts.
pub spec fn Pieces.has_split_only_for(self, was: Pieces<T>, range: Range<T>, goal: Goal) -> Bool {
  @slots.size == was.slots.size and every slot in 0..@slots.size {
    identical(@slots[slot], was.slots[slot])
      or was.is_exposed(range.low, slot)
      or was.is_exposed(range.high, slot)
      or @sought(range, goal) is some(own) and was.shares_piece(own, slot)
  }
}

// Whether the target's piece needs no more dividing.
spec fn Pieces.is_found(self, target: Target) -> Bool {
  own = piece_with(@pieces(), target.slot)
  own < @pieces().size
    and (range_of_pieces(@cuts(), own, own).has_one_value()
      or target.is_edge and @pieces()[own].start == target.slot)
}

// The readings of a range that has an extent.
pub spec fn Pieces.slice(self, range: Range<T>) -> [T] {
  opaque
  if @extent(range) is some(Extent { start, end }) and 0 <= start <= end <= @slots.size {
    @slots[start..end]
  } else {
    []
  }
}

// The slot that a goal seeks, in a range that has an extent.
pub spec fn Pieces.sought(self, range: Range<T>, goal: Goal) -> Int? {
  Extent { start, end } = try @extent(range)
  start + try goal.rank_in(end - start)
}

// Whether a call by rank has nothing left to find.
pub spec fn Pieces.has_reached(self, range: Range<T>, goal: Goal) -> Bool {
  if @sought(range, goal) is some(slot) { @is_found(Target { slot, is_edge: goal.is_edge() }) }
}

// Whether that's so because of the boundaries of `found`, whatever others there are.
pub spec fn Pieces.is_reached_by(self, found: Range<T>?, range: Range<T>, goal: Goal) -> Bool {
  if @sought(range, goal) is some(slot) {
    found is some(own)
      and @extent(own) is some(Extent { start, end })
      and start <= slot < end
      and (own.has_one_value() or goal.is_edge() and start == slot)
  }
}

proof fn slot_is_owned<T: Plain + Ordered>(array: Pieces<T>, slot: Int) {
  spec own = piece_with(array.pieces(), slot)

  require array.is_valid(), array.is_filled(slot)

  claim 0 <= slot < array.slots.size and array.slots[slot] == array.slots[slot]
  claim owner(array.cuts(), array.slots[slot]) == own
  claim position(array.cuts(), Cut { value: array.slots[slot], is_after: true }) == own

  counting.members(array.slots, array.pieces()[own].start, array.pieces()[own].end)
}

proof fn packed_slot_is_filled(pieces: [Piece], first: Int, last: Int, slot: Int) {
  require 0 <= first <= last < pieces.size, is_packed(pieces, first, last + 1)
  require pieces[first].start <= slot < pieces[last].end
  claim piece_with(pieces, slot) < pieces.size
  decreases last

  if slot < pieces[last].start { packed_slot_is_filled(pieces, first, last - 1, slot) }
}

proof fn extent_is_filled<T: Plain + Ordered>(array: Pieces<T>, range: Range<T>, slot: Int) {
  require array.extent(range) is some(extent) and extent.start <= slot < extent.end
  claim array.is_filled(slot)

  (cuts, pieces) = (array.cuts(), array.pieces())
  packed_slot_is_filled(pieces, first_piece(cuts, range), last_piece(cuts, range), slot)
}

// Readings are in order unless they share a piece that can hold different values.
proof fn slots_rise<T: Plain + Ordered>(array: Pieces<T>, low: Int, high: Int) {
  spec own = piece_with(array.pieces(), low)

  require array.is_valid(), array.is_filled(low), array.is_filled(high), low < high

  claim 0 <= low and high < array.slots.size
  claim array.slots[low] <= array.slots[high]
    or own == piece_with(array.pieces(), high)
      and not range_of_pieces(array.cuts(), own, own).has_one_value()

  slot_is_owned(array, low)
  slot_is_owned(array, high)
}

pub proof fn reached_is_met<T: Plain + Ordered>(array: Pieces<T>, range: Range<T>, goal: Goal) {
  require array.is_valid(), array.has_reached(range, goal)
  claim goal.is_met(array.slice(range))

  if array.extent(range) is some(Extent { start, end })
      and array.sought(range, goal) is some(slot) {
    prove every low in start..end {
      every high in low + 1..end {
        if low < slot <= high or low == slot and not goal.is_edge() {
          0 <= low and high < array.slots.size and array.slots[low] <= array.slots[high]
        }
      }
    } by {
      extent_is_filled(array, range, low)
      extent_is_filled(array, range, high)
      slots_rise(array, low, high)
    }
  }
}

pub proof fn slice_is_kept<T: Plain + Ordered>(now: Pieces<T>, was: Pieces<T>, range: Range<T>) {
  require now.keeps_slice(was, range), was.extent(range) is not none
  claim identical(now.slice(range), was.slice(range))
}

pub proof fn same_has_slots<T: Plain + Ordered>(now: Pieces<T>, was: Pieces<T>) {
  require now.is_as(was)
  claim every slot: Int {
    piece_with(now.pieces(), slot) == piece_with(was.pieces(), slot)
  }
}

pub proof fn same_has_reached<T: Plain + Ordered>(
  now: Pieces<T>,
  was: Pieces<T>,
  range: Range<T>,
  goal: Goal,
) {
  require now.is_as(was)
  claim now.has_reached(range, goal) == was.has_reached(range, goal)

  same_keeps_extents(now, was)
}

pub proof fn two_boundaries_suffice<T: Plain + Ordered>(
  array: Pieces<T>,
  found: Range<T>?,
  range: Range<T>,
  goal: Goal,
) {
  require array.is_valid(), array.is_reached_by(found, range, goal)
  claim array.has_reached(range, goal)

  if array.sought(range, goal) is some(slot) and found is some(own) {
    extent_is_filled(array, own, slot)
  }
}

proof fn splitting_keeps_slots(pieces: [Piece], old_pieces: [Piece], k: Int, slots: Int) {
  require has_extra_piece(pieces, old_pieces, k), are_apart(old_pieces, 0, old_pieces.size, slots)
  require old_pieces[k].start == pieces[k].start, pieces[k + 1].end == old_pieces[k].end
  require pieces[k].end == pieces[k + 1].start,
    pieces[k].start <= pieces[k].end <= pieces[k + 1].end
  claim every slot: Int {
    piece_with(old_pieces, slot) == piece_with(pieces, slot) - Int(piece_with(pieces, slot) > k)
  }
}

// A cut beside one of a piece's readings can only divide that piece.
proof fn cut_is_beside<T: Plain + Ordered>(array: Pieces<T>, slot: Int, cut: Cut<T>) {
  spec own = piece_with(array.pieces(), slot)

  require array.is_valid(), array.is_filled(slot)
  require any at in array.pieces()[own].start..min(array.pieces()[own].end, array.slots.size) {
    array.slots[at] == cut.value
  }

  claim every other: Int {
    not array.is_exposed(cut, other) or array.shares_piece(slot, other)
  }

  counting.members(array.slots, array.pieces()[own].start, array.pieces()[own].end)
}

pub proof fn dense_is_gathered<T: Plain + Ordered>(array: Pieces<T>, span: Span, range: Range<T>) {
  require array.is_valid(), array.is_span_of(span, range), array.is_dense()
  claim array.is_gathered(range)

  total_is_within(array.pieces(), 0, array.pieces().size, array.slots.size)
}

pub proof fn same_is_dense<T: Plain + Ordered>(now: Pieces<T>, was: Pieces<T>) {
  require now.is_valid(), was.is_valid(), now.is_as(was), was.is_dense()
  claim now.is_dense()
}

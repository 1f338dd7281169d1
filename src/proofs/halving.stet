// Terms and lemmas for the proof that halving moves only the readings in the pieces that it's
// given.
part of pieces

// Whether a slot is in the piece that a value belongs in, and that piece has room for other values.
spec fn Pieces.is_in_piece_for(self, value: T, slot: Int) -> Bool {
  value == value
    and (@is_exposed(Cut { value, is_after: false }, slot)
      or @is_exposed(Cut { value, is_after: true }, slot))
}

// Whether the only readings that have moved were in the pieces that these values belong in.
pub spec fn Pieces.has_split_only_around(self, was: Pieces<T>, values: [T]) -> Bool {
  @slots.size == was.slots.size and every slot in 0..@slots.size {
    identical(@slots[slot], was.slots[slot])
      or any value in values { was.is_in_piece_for(value, slot) }
  }
}

// A cut beside the value would divide its piece, unless that has room for just the one value.
proof fn piece_is_for_value<T: Plain + Ordered>(array: Pieces<T>, value: T) {
  require value == value

  spec own = position(array.cuts(), Cut { value, is_after: true })
  spec piece = array.pieces()[own]

  require array.is_valid(), not range_of_pieces(array.cuts(), own, own).has_one_value()

  claim every slot in piece.start..piece.end { array.is_in_piece_for(value, slot) }
}

// Ways into the array that only tests need.

// A piece's readings in the order of its slots, and the boundaries on either side of it.
pub data PieceView<T: Plain + Ordered> { range: Range<T>, readings: List<T> }

pub fn views<T: Plain + Ordered>(array: Pieces<T>) -> List<PieceView<T>> {
  var found = List<PieceView<T>>(), at = array.boundaries.start()
  loop {
    Piece { start, end, .. } = array.piece(at)
    range = array.range_of(Span { first: at, last: at })
    found.push(PieceView { range, readings: array.slots[start..end] })
    if range.high is none { break }
    at = array.boundaries.next(at)
  }

  found
}

pub fn set_aside<T: Plain + Ordered>(array: Pieces<T>) -> List<T> {
  array.set_aside.entry_list().map(entry => entry.key)
}

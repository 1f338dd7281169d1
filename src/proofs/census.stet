// Terms and lemmas for the proof that the live readings are counted exactly.
part of pieces

// The readings in the first few pieces, without the gaps between them.
spec fn held_in<T: Plain + Ordered>(slots: [T], pieces: [Piece], count: Int) -> [T] {
  opaque

  decreases max(count, 0)

  if not (0 < count <= pieces.size) { return [] }
  Piece { start, end, .. } = pieces[count - 1]
  held_in(slots, pieces, count - 1)
    + if 0 <= start <= end <= slots.size { slots[start..end] } else { [] }
}

proof fn held_add_up<T: Plain + Ordered>(slots: [T], cuts: [Cut<T>], pieces: [Piece], count: Int) {
  require is_laid_out(slots, cuts, pieces, 0, pieces.size), 0 <= count <= pieces.size
  claim held_in(slots, pieces, count).size == total_size(pieces, 0, count)
  claim every value: T {
    at = owner(cuts, value)
    copies(held_in(slots, pieces, count), value)
      == if at < count { holds(slots, pieces, at, value) } else { 0 }
  }

  decreases count

  if count > 0 { held_add_up(slots, cuts, pieces, count - 1) }
}

spec fn repeats<T: Plain + Ordered>(reading: T, count: Int) -> [T] {
  opaque

  decreases max(count, 0)
  claim result.size == max(count, 0)
    and every at in 0..result.size { identical(result[at], reading) }

  if count <= 0 { [] } else { repeats(reading, count - 1) + [reading] }
}

// The readings that some changes insert.
spec fn inserted<T: Plain + Ordered>(changes: [Entry<T, Change>], count: Int) -> [T] {
  opaque

  decreases max(count, 0)

  if not (0 < count <= changes.size) { return [] }
  inserted(changes, count - 1) + repeats(changes[count - 1].key, changes[count - 1].value.inserts)
}

proof fn inserted_add_up<T: Plain + Ordered>(changes: [Entry<T, Change>], count: Int) {
  require tables.are_in_order(changes), 0 <= count <= changes.size
  claim inserted(changes, count).size == changes[..count].sum(change => Int(change.value.inserts))
  claim every value: T {
    copies(inserted(changes, count), value) == net_in(changes, 0, count, value).inserts
  }

  decreases count

  if count > 0 { inserted_add_up(changes, count - 1) }
}

// How many copies of a value would be live, with all the insertions but only the deletions among
// the first few changes.
spec fn Pieces.live_after(self, changes: [Entry<T, Change>], count: Int, value: T) -> Int {
  max(@copies_of(value) - net_in(changes, 0, count, value).deletes, 0)
    + net_in(changes, 0, changes.size, value).inserts
}

proof fn total_before_deletions<T: Plain + Ordered>(array: Pieces<T>, changes: [Entry<T, Change>]) {
  require array.is_valid(), tables.are_in_order(changes)
  claim counting.is_total<T>(
    array.stored + array.set_aside.size + changes.sum(change => Int(change.value.inserts)),
    value => array.live_after(changes, 0, value),
  )

  held = held_in(array.slots, array.pieces(), array.pieces().size)
  aside = keys_of(array.set_aside.entries())
  added = inserted(changes, changes.size)
  held_add_up(array.slots, array.cuts(), array.pieces(), array.pieces().size)
  inserted_add_up(changes, changes.size)
  counting.joined(held, aside)
  counting.joined(held + aside, added)
}

// How many copies of a value some deletions would take from a piece.
spec fn Pieces.deleted(self, piece: Int, deletions: Deletions<T>, value: T) -> Int {
  if owner(@cuts(), value) == piece { min(@copies_of(value), deletions.wanted(value)) } else { 0 }
}

proof fn piece_is_counted<T: Plain + Ordered>(
  array: Pieces<T>,
  changes: [Entry<T, Change>],
  first: Int,
  end: Int,
  piece: Int,
  deletions: Deletions<T>,
  total: Int,
  deleted: Int,
) {
  require are_rising(array.cuts()),
    0 <= piece <= array.cuts().size,
    0 <= first <= end <= changes.size
  require every i in 0..changes.size {
    (owner(array.cuts(), changes[i].key) == piece) == (first <= i < end)
  }

  require every value: T {
    deletions.wanted(value) == net_in(changes[first..end], 0, end - first, value).deletes
  }

  require counting.is_total<T>(total, value => array.live_after(changes, first, value))
  require counting.is_total<T>(deleted, value => array.deleted(piece, deletions, value))
  claim counting.is_total<T>(total - deleted, value => array.live_after(changes, end, value))

  tallies.nets_add_up(changes, 0, first, end)
  tallies.nets_are_copied(changes[first..end], 0, changes, first, end - first)
  counting.total_shrinks<T>(
    total,
    value => array.live_after(changes, first, value),
    deleted,
    value => array.deleted(piece, deletions, value),
    value => array.live_after(changes, end, value),
  )
}

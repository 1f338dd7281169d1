// What it means for the array to be valid, and lemmas about splitting and joining its pieces.
part of pieces

// Every boundary separates smaller readings from the rest.
pub spec fn Pieces.is_valid(self) -> Bool {
  is_laid_out(@slots, @cuts(), @pieces(), 0, @pieces().size)
    and @top.end <= @slots.size
    and @is_accounted_for()
}

// The same in plain terms: the pieces are in order within the slots, and each boundary has the
// smaller readings in the pieces before it, and all the rest in those after it.
pub spec fn Pieces.has_true_boundaries(self) -> Bool {
  (cuts, pieces) = (@cuts(), @pieces())
  (every j in 0..pieces.size {
    0 <= pieces[j].start <= pieces[j].end <= @slots.size
      and every i in 0..j { pieces[i].end <= pieces[j].start }
  })
    and every boundary in 0..cuts.size {
      every piece in 0..pieces.size {
        every slot in pieces[piece].start..pieces[piece].end {
          cuts[boundary].is_above(@slots[slot]) == (piece <= boundary)
        }
      }
    }
}

pub proof fn boundaries_are_true<T: Plain + Ordered>(array: Pieces<T>) {
  require array.is_valid()
  claim array.has_true_boundaries()

  (cuts, pieces) = (array.cuts(), array.pieces())
  prove every piece in 0..pieces.size {
    every slot in pieces[piece].start..pieces[piece].end { owner(cuts, array.slots[slot]) == piece }
  } by {
    counting.members(array.slots, pieces[piece].start, pieces[piece].end)
  }
}

// The part of being valid that holds even during a merge.
spec fn Pieces.is_accounted_for(self) -> Bool {
  are_rising(@cuts())
    and @stored == total_size(@pieces(), 0, @pieces().size)
    and tables.are_in_order(@set_aside.entries())
}

// How many copies of a value the array has, in its slots or set aside.
pub spec fn Pieces.copies_of(self, value: T) -> Int { @held(value) + @aside(value) }

spec fn Pieces.held(self, value: T) -> Int {
  holds(@slots, @pieces(), owner(@cuts(), value), value)
}

spec fn Pieces.aside(self, value: T) -> Int { copies(keys_of(@set_aside.entries()), value) }

pub spec fn Pieces.cuts(self) -> [Cut<T>] { keys_of(@boundaries.entries()) }

spec fn Pieces.pieces(self) -> [Piece] { pieces_of(@boundaries.entries(), @top) }

pub spec fn Pieces.cap(self) -> Int { @max_boundaries }

// How many more boundaries a query could add, and still keep to rule 4.
pub spec fn Pieces.room(self) -> Int { @max_boundaries + 128 - @boundaries.size }

// Whether these readings are still one piece, in the order that they came in.
pub spec fn Pieces.is_untouched(self, readings: [T]) -> Bool {
  identical(@slots, readings) and @boundaries.size == 0
}

// Whether every slot has a reading, and every reading has a slot.
pub spec fn Pieces.is_dense(self) -> Bool { @stored == @slots.size and @set_aside.size == 0 }

pub spec fn Pieces.has_slots_of(self, was: Pieces<T>) -> Bool { identical(@slots, was.slots) }

// Whether no reading or boundary has moved.
pub spec fn Pieces.is_as(self, was: Pieces<T>) -> Bool {
  identical(@slots, was.slots)
    and identical(@set_aside.entries(), was.set_aside.entries())
    and identical(@cuts(), was.cuts())
    and have_same_slots(@pieces(), was.pieces())
    and @partitioned == was.partitioned
}

// Whether both of the range's cuts are boundaries.
pub spec fn Pieces.has_bounds(self, range: Range<T>) -> Bool {
  (if range.low is some(cut) { @cuts().has(cut) })
    and (if range.high is some(cut) { @cuts().has(cut) })
}

// Whether the span has just the pieces between the range's cuts.
pub spec fn Pieces.is_span_of(self, span: Span, range: Range<T>) -> Bool {
  @boundaries.has_span(span)
    and range_of_pieces(@cuts(), @boundaries.rank(span.first), @boundaries.rank(span.last)) == range
}

// Whether the slot is in a piece that a query would have to split to make this cut.
pub spec fn Pieces.is_exposed(self, cut: Cut<T>?, slot: Int) -> Bool {
  cut is some(inside) and is_around(@cuts(), @pieces(), inside, slot)
}

// Whether the only readings that have moved were in the pieces around these cuts.
pub spec fn Pieces.has_split_only(self, was: Pieces<T>, low: Cut<T>?, high: Cut<T>?) -> Bool {
  @slots.size == was.slots.size and every slot in 0..@slots.size {
    identical(@slots[slot], was.slots[slot])
      or was.is_exposed(low, slot)
      or was.is_exposed(high, slot)
  }
}

// The same, for the piece with this number.
spec fn Pieces.has_split_only_piece(self, was: Pieces<T>, own: Int) -> Bool {
  @slots.size == was.slots.size
    and was.pieces().get(own) is some(piece)
    and is_kept_outside(@slots, was.slots, piece.start, piece.end)
}

// Whether the piece with this number has a reading of this value.
spec fn Pieces.has_in_piece(self, own: Int, value: T) -> Bool {
  @pieces().get(own) is some(piece)
    and any at in max(piece.start, 0)..min(piece.end, @slots.size) { @slots[at] == value }
}

// Whether this has the same readings, in pieces that are each part of one that it had.
spec fn Pieces.refines(self, was: Pieces<T>) -> Bool {
  @is_valid()
    and (every value: T { @copies_of(value) == was.copies_of(value) })
    and every cut: Cut<T> {
      every slot: Int {
        is_around(was.cuts(), was.pieces(), cut, slot)
          or not is_around(@cuts(), @pieces(), cut, slot)
      }
    }
}

spec fn keys_of<K: Plain + Ordered, V: Plain>(entries: [Entry<K, V>]) -> [K] {
  opaque

  claim result.size == entries.size
    and every i in 0..entries.size { identical(result[i], entries[i].key) }

  entries.map(entry => entry.key)
}

spec fn pieces_of<T: Plain + Ordered>(entries: [Entry<Cut<T>, Piece>], top: Piece) -> [Piece] {
  opaque

  claim result.size == entries.size + 1 and result[entries.size] == top
  claim every i in 0..entries.size { result[i] == entries[i].value }

  entries.map(entry => entry.value) + [top]
}

// The values that belong in the pieces from `first` to `last`.
spec fn range_of_pieces<T: Plain + Ordered>(cuts: [Cut<T>], first: Int, last: Int) -> Range<T> {
  Range { low: cuts.get(first - 1), high: cuts.get(last) }
}

spec fn are_rising<T: Plain + Ordered>(cuts: [Cut<T>]) -> Bool {
  opaque
  every j in 0..cuts.size {
    every i in 0..j { cuts[i] < cuts[j] }
  }
}

// The piece that a value belongs in.
spec fn owner<T: Plain + Ordered>(cuts: [Cut<T>], value: T) -> Int {
  opaque

  claim 0 <= result <= cuts.size

  cuts.find_where(cut => cut.is_above(value)) else cuts.size
}

proof fn owners_are_between<T: Plain + Ordered>(cuts: [Cut<T>]) {
  require are_rising(cuts)
  claim every value: T {
    every i in 0..cuts.size { cuts[i].is_above(value) == (owner(cuts, value) <= i) }
  }
}

proof fn range_has_owned<T: Plain + Ordered>(cuts: [Cut<T>], first: Int, last: Int) {
  require are_rising(cuts), 0 <= first <= last <= cuts.size
  claim every value: T {
    range_of_pieces(cuts, first, last).has(value) == (first <= owner(cuts, value) <= last)
  }
}

// How many boundaries are below a cut.
spec fn position<T: Plain + Ordered>(cuts: [Cut<T>], cut: Cut<T>) -> Int {
  opaque

  claim 0 <= result <= cuts.size

  cuts.find_where(other => cut <= other) else cuts.size
}

spec fn is_around<T: Plain + Ordered>(
  cuts: [Cut<T>],
  pieces: [Piece],
  cut: Cut<T>,
  slot: Int,
) -> Bool {
  opaque
  cuts.get(position(cuts, cut)) != cut
    and pieces.get(position(cuts, cut)) is some(piece)
    and piece.start <= slot < piece.end
}

spec fn holds<T: Plain + Ordered>(slots: [T], pieces: [Piece], i: Int, value: T) -> Int {
  if 0 <= i < pieces.size { copies_in(slots, pieces[i].start, pieces[i].end, value) } else { 0 }
}

// Whether some of the pieces are in order. During a merge, an empty one can be past the last slot.
spec fn are_apart(pieces: [Piece], first: Int, end: Int, slots: Int) -> Bool {
  0 <= first <= end <= pieces.size
    and (every i in first..end {
      0 <= pieces[i].start <= pieces[i].end
        and (pieces[i].start == pieces[i].end or pieces[i].end <= slots)
    })
    and every j in first..end {
      every i in first..j { pieces[i].end <= pieces[j].start }
    }
}

// The same, and each has only readings that belong in it.
spec fn is_laid_out<T: Plain + Ordered>(
  slots: [T],
  cuts: [Cut<T>],
  pieces: [Piece],
  first: Int,
  end: Int,
) -> Bool {
  pieces.size == cuts.size + 1
    and are_apart(pieces, first, end, slots.size)
    and every i in first..end {
      every value: T {
        holds(slots, pieces, i, value) == 0 or value == value and owner(cuts, value) == i
      }
    }
}

spec fn have_same_slots(now: [Piece], was: [Piece]) -> Bool {
  now.size == was.size
    and every i in 0..was.size { now[i].start == was[i].start and now[i].end == was[i].end }
}

spec fn total_size(pieces: [Piece], first: Int, end: Int) -> Int {
  opaque

  decreases max(end, 0)
  claim first < end or result == 0

  if not (0 <= first < end <= pieces.size) { return 0 }
  total_size(pieces, first, end - 1) + pieces[end - 1].end - pieces[end - 1].start
}

proof fn total_grows(pieces: [Piece], first: Int, at: Int) {
  require 0 <= first <= at < pieces.size
  claim total_size(pieces, first, at + 1)
    == total_size(pieces, first, at) + pieces[at].end - pieces[at].start
}

proof fn totals_add_up(pieces: [Piece], first: Int, middle: Int, end: Int) {
  require 0 <= first <= middle <= end <= pieces.size
  claim total_size(pieces, first, end)
    == total_size(pieces, first, middle) + total_size(pieces, middle, end)
  decreases end

  if middle < end { totals_add_up(pieces, first, middle, end - 1) }
}

proof fn totals_are_copied(now: [Piece], to: Int, was: [Piece], from: Int, count: Int) {
  require 0 <= count, 0 <= to <= now.size - count, 0 <= from <= was.size - count
  require every i in to..to + count {
    now[i].start == was[i - to + from].start and now[i].end == was[i - to + from].end
  }

  claim total_size(now, to, to + count) == total_size(was, from, from + count)
  decreases count

  if count > 0 { totals_are_copied(now, to, was, from, count - 1) }
}

// Replacing the pieces in `first..end` changes the total by just what theirs does.
proof fn total_changes(now: [Piece], was: [Piece], first: Int, end: Int) {
  spec new_end = end + now.size - was.size

  require 0 <= first <= end <= was.size, first <= new_end
  require every i in 0..first { now[i] == was[i] }
  require every i in new_end..now.size { now[i] == was[i - new_end + end] }

  claim total_size(now, 0, now.size) - total_size(now, first, new_end)
    == total_size(was, 0, was.size) - total_size(was, first, end)

  totals_add_up(now, 0, first, new_end)
  totals_add_up(now, 0, new_end, now.size)
  totals_add_up(was, 0, first, end)
  totals_add_up(was, 0, end, was.size)
  totals_are_copied(now, new_end, was, end, was.size - end)
}

// Whether `fine` is `coarse` with one more cut, at number `k`.
spec fn has_extra_cut<T: Plain + Ordered>(fine: [Cut<T>], coarse: [Cut<T>], k: Int) -> Bool {
  fine.size == coarse.size + 1
    and 0 <= k < fine.size
    and (every i in 0..k { identical(fine[i], coarse[i]) })
    and every i in k + 1..fine.size { identical(fine[i], coarse[i - 1]) }
}

// Whether pieces `k` and `k + 1` of `fine` stand in for piece `k` of `coarse`.
spec fn has_extra_piece(fine: [Piece], coarse: [Piece], k: Int) -> Bool {
  fine.size == coarse.size + 1
    and 0 <= k < coarse.size
    and (every i in 0..k { fine[i] == coarse[i] })
    and every i in k + 2..fine.size { fine[i] == coarse[i - 1] }
}

proof fn owner_moves_up<T: Plain + Ordered>(fine: [Cut<T>], coarse: [Cut<T>], k: Int) {
  require has_extra_cut(fine, coarse, k), are_rising(fine), are_rising(coarse)
  claim every value: T {
    owner(fine, value) == owner(coarse, value) + Int(owner(fine, value) > k)
      and fine[k].is_above(value) == (owner(fine, value) <= k)
  } by {
    owners_are_between(coarse)
  }
}

proof fn partition_divides_copies<T: Plain + Ordered>(
  now: [T],
  was: [T],
  start: Int,
  middle: Int,
  end: Int,
  cut: Cut<T>,
) {
  require 0 <= start <= end <= was.size, now.size == was.size
  require cut.divides(now[start..end], middle - start),
    is_permutation(now[start..end], was[start..end])
  claim every value: T {
    copies_in(now, start, middle, value) + copies_in(now, middle, end, value)
      == copies_in(was, start, end, value)
  }

  claim every value: T {
    value != value
      or if cut.is_above(value) {
        copies_in(now, middle, end, value) == 0
      } else {
        copies_in(now, start, middle, value) == 0
      }
  }
}

proof fn splitting_keeps_layout<T: Plain + Ordered>(
  slots: [T],
  cuts: [Cut<T>],
  pieces: [Piece],
  old_slots: [T],
  old_cuts: [Cut<T>],
  old_pieces: [Piece],
  k: Int,
) {
  require are_rising(old_cuts), is_laid_out(old_slots, old_cuts, old_pieces, 0, old_pieces.size)
  require has_extra_cut(cuts, old_cuts, k), has_extra_piece(pieces, old_pieces, k), are_rising(cuts)
  require pieces[k].start == old_pieces[k].start,
    pieces[k].end == pieces[k + 1].start,
    pieces[k + 1].end == old_pieces[k].end
  require slots.size == old_slots.size, pieces[k + 1].end <= slots.size
  require is_kept_outside(slots, old_slots, pieces[k].start, pieces[k + 1].end)
  require cuts[k].divides(
    slots[pieces[k].start..pieces[k + 1].end],
    pieces[k].end - pieces[k].start,
  )
  require is_permutation(
    slots[pieces[k].start..pieces[k + 1].end],
    old_slots[pieces[k].start..pieces[k + 1].end],
  )
  claim is_laid_out(slots, cuts, pieces, 0, pieces.size)
  claim total_size(pieces, 0, pieces.size) == total_size(old_pieces, 0, old_pieces.size)
  claim every value: T {
    holds(slots, pieces, owner(cuts, value), value)
      == holds(old_slots, old_pieces, owner(old_cuts, value), value)
  }

  owner_moves_up(cuts, old_cuts, k)
  partition_divides_copies(
    slots,
    old_slots,
    pieces[k].start,
    pieces[k].end,
    pieces[k + 1].end,
    cuts[k],
  )
  others_hold_the_same(
    slots,
    pieces,
    old_slots,
    old_pieces,
    k,
    old_pieces[k].start,
    old_pieces[k].end,
  )
  total_changes(pieces, old_pieces, k, k + 1)
}

proof fn others_hold_the_same<T: Plain + Ordered>(
  slots: [T],
  fine: [Piece],
  coarse_slots: [T],
  coarse: [Piece],
  k: Int,
  low: Int,
  high: Int,
) {
  require has_extra_piece(fine, coarse, k),
    slots.size == coarse_slots.size,
    is_kept_outside(slots, coarse_slots, low, high)
  require every i in 0..coarse.size {
    i == k
      or coarse[i].start == coarse[i].end
      or coarse[i].end <= slots.size and (coarse[i].end <= low or high <= coarse[i].start)
  }

  claim every i in 0..fine.size {
    every value: T {
      k <= i <= k + 1
        or holds(slots, fine, i, value) == holds(coarse_slots, coarse, i - Int(i > k), value)
    }
  }
}

proof fn splitting_refines<T: Plain + Ordered>(
  cuts: [Cut<T>],
  pieces: [Piece],
  old_cuts: [Cut<T>],
  old_pieces: [Piece],
  k: Int,
) {
  require are_rising(old_cuts), are_rising(cuts), pieces.size == cuts.size + 1
  require has_extra_cut(cuts, old_cuts, k), has_extra_piece(pieces, old_pieces, k)
  require old_pieces[k].start == pieces[k].start, pieces[k + 1].end == old_pieces[k].end
  require pieces[k].end == pieces[k + 1].start,
    pieces[k].start <= pieces[k].end <= pieces[k + 1].end
  claim every cut: Cut<T> {
    every slot: Int {
      is_around(old_cuts, old_pieces, cut, slot) or not is_around(cuts, pieces, cut, slot)
    }
  } by {
    at = position(old_cuts, cut)
    prove at == 0 or identical(old_cuts[at - 1], cuts[if at - 1 < k { at - 1 } else { at }])
  }
}

proof fn joining_keeps_layout<T: Plain + Ordered>(
  slots: [T],
  cuts: [Cut<T>],
  pieces: [Piece],
  old_slots: [T],
  old_cuts: [Cut<T>],
  old_pieces: [Piece],
  k: Int,
) {
  spec below = old_pieces[k]
  spec above = old_pieces[k + 1]

  require has_extra_cut(old_cuts, cuts, k), has_extra_piece(old_pieces, pieces, k)
  require are_rising(old_cuts), is_laid_out(old_slots, old_cuts, old_pieces, 0, old_pieces.size)
  require pieces[k].start == below.start, pieces[k].end == below.end + above.end - above.start
  require slots.size == old_slots.size,
    above.end <= slots.size,
    is_kept_outside(slots, old_slots, below.end, pieces[k].end)
  require every value: T {
    copies_in(slots, below.end, pieces[k].end, value) == holds(old_slots, old_pieces, k + 1, value)
  }

  claim are_rising(cuts) and is_laid_out(slots, cuts, pieces, 0, pieces.size)
  claim total_size(pieces, 0, pieces.size) == total_size(old_pieces, 0, old_pieces.size)
  claim every value: T {
    holds(slots, pieces, owner(cuts, value), value)
      == holds(old_slots, old_pieces, owner(old_cuts, value), value)
  }

  owner_moves_up(old_cuts, cuts, k)
  prove are_apart(pieces, 0, pieces.size, slots.size)
  others_hold_the_same(old_slots, old_pieces, slots, pieces, k, below.end, pieces[k].end)
  counting.copied(slots, below.start, old_slots, below.start, below.end - below.start)
  total_changes(old_pieces, pieces, k, k + 1)
}

proof fn inserted_cut_rises<T: Plain + Ordered>(cuts: [Cut<T>], old_cuts: [Cut<T>], k: Int) {
  require has_extra_cut(cuts, old_cuts, k), are_rising(old_cuts)
  require k == position(old_cuts, cuts[k]), old_cuts.get(k) != cuts[k]
  claim are_rising(cuts)
}

// A cut beside one of a piece's readings is in that piece, unless it's one of the piece's own.
proof fn random_cut_is_inside<T: Plain + Ordered>(array: Pieces<T>, own: Int, cut: Cut<T>) {
  require array.is_valid(), array.has_in_piece(own, cut.value)
  require not range_of_pieces(array.cuts(), own, own).has_bound(cut)
  claim position(array.cuts(), cut) == own and array.cuts().get(own) != cut

  counting.members(array.slots, array.pieces()[own].start, array.pieces()[own].end)
}

// A cut that isn't a boundary exposes the whole of its piece, which has room for several values.
proof fn piece_is_exposed<T: Plain + Ordered>(array: Pieces<T>, cut: Cut<T>) {
  spec own = position(array.cuts(), cut)
  spec piece = array.pieces()[own]

  require array.is_valid(), array.cuts().get(own) != cut

  claim not range_of_pieces(array.cuts(), own, own).has_one_value()
  claim every slot in piece.start..piece.end { array.is_exposed(cut, slot) }
}

proof fn marked_are_same<Item: Plain>(
  now: [Item],
  flags: [Bool],
  was: [Item],
  old_flags: [Bool],
  count: Int,
) {
  require 0 <= count <= min(min(now.size, was.size), min(flags.size, old_flags.size))
  require every i in 0..count { identical(now[i], was[i]) and flags[i] == old_flags[i] }
  claim identical(tables.marked(now, flags, count), tables.marked(was, old_flags, count))
  decreases count

  if count > 0 { marked_are_same(now, flags, was, old_flags, count - 1) }
}

// Whether the array would be valid, with all the readings that it had, if its table had just these.
spec fn Pieces.could_keep(self, entries: [Entry<Cut<T>, Piece>], was: Pieces<T>) -> Bool {
  (cuts, pieces) = (keys_of(entries), pieces_of(entries, @top))
  are_rising(cuts)
    and is_laid_out(@slots, cuts, pieces, 0, pieces.size)
    and @top.end <= @slots.size
    and total_size(pieces, 0, pieces.size) == was.stored
    and every value: T {
      holds(@slots, pieces, owner(cuts, value), value) == was.held(value)
    }
}

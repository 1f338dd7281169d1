// Gaps are the free slots between one piece's end and the next one's start. They let a change move
// a few readings nearby, and not everything above it.
part of pieces

// The array is compacted when it has more than one free slot for this many readings.
const readings_per_free_slot = 4

fn Pieces.free_slots(self) -> Int { @slots.size - @stored }

// Moves a piece into the gap beside it. Order within a piece doesn't matter, so only the readings
// at its trailing end have to move.
fn Piece.slide<T: Plain>(edit self, edit slots: [T], new_start: Int) {
  new_end = new_start + @size()
  count = min((new_start - @start).abs(), @size())
  if new_start < @start {
    slots.copy_items(@end - count, new_start, count)
  } else if new_start > @start {
    slots.copy_items(@start, new_end - count, count)
  }

  (@start, @end) = (new_start, new_end)
}

// Makes a span into one slice, and leaves its free slots above it. Gaps only ever move up, so once
// changes stop, queries clear them out of the way and don't pass them back and forth.
fn Pieces.close_gaps(edit self, span: Span) {
  if @free_slots() == 0 { return }
  var at = span.first, end = @piece(at).end
  while at != span.last {
    at = @boundaries.next(at)
    end = @slide(at, end)
  }
}

// Makes a piece's gap at least `needed` slots, by taking from the nearest gaps above it. If they
// aren't enough the array grows, and `filler` is what its new slots hold.
fn Pieces.widen_gap_above(edit self, at: Place, needed: Int, filler: T) {
  var far = at, free = @gap_above(at)
  while free < needed and far != @boundaries.end() {
    far = @boundaries.next(far)
    free += @gap_above(far)
  }

  if free < needed {
    @slots.grow_by(needed - free, filler)
    free = needed
  }

  var start = @piece(far).end + @gap_above(far) - (free - needed)
  while far != at {
    start -= @piece(far).size()
    _ = @slide(far, start)
    far = @boundaries.previous(far)
  }
}

fn Pieces.gap_above(self, at: Place) -> Int {
  limit = if at == @boundaries.end() { @slots.size } else { @piece(@boundaries.next(at)).start }
  limit - @piece(at).end
}

// Returns the piece's new end.
fn Pieces.slide(edit self, at: Place, new_start: Int) -> Int {
  var piece = @piece(at)
  piece.slide(edit @slots, new_start)
  @piece(at) = piece
  piece.end
}

// Compacting visits every boundary, so it also waits until there are as many slots to gain.
fn Pieces.compact_if_sparse(edit self) {
  if @free_slots() <= @stored / readings_per_free_slot + @boundaries.size { return }
  @close_gaps(@whole())
  @slots.truncate(@stored)
  @slots.shrink_to_fit()
}

// Gaps are the free slots between one piece's end and the next one's start. They let a change move
// a few readings nearby, and not everything above it.
part of pieces

// The array is compacted when it has more than one free slot for this many readings.
const readings_per_free_slot = 4

// Insertions set aside at most one spare slot for this many readings.
const readings_per_spare_slot = 16

fn Pieces.free_slots(self) -> Int { @slots.size - @stored }

// Moves a piece into the gap beside it. Order within a piece doesn't matter, so only the readings
// at its trailing end have to move.
fn Piece.slide<T: Plain>(edit self, edit slots: [T], new_start: Int) {
  new_end = new_start + @size()
  count = min((new_start - @start).abs(), @size())
  if new_start < @start {
    slots.copy_items(@end - count, new_start, count)
  } else if new_start > @start {
    slots.copy_items(@start, new_end - count, count)
  }

  (@start, @end) = (new_start, new_end)
}

// Makes a span into one slice, and leaves its free slots above it. Since that's always upward,
// queries clear gaps out of the way once changes stop, and don't pass them back and forth.
fn Pieces.close_gaps(edit self, span: Span) {
  if @free_slots() == 0 { return }
  var at = span.first, end = @piece(at).end
  while at != span.last {
    at = @boundaries.next(at)
    if @piece(at).start > end and @demand > 0 { @demand -= 1 }
    end = @slide(at, end)
  }
}

// A run of pieces, with the readings in them and the free slots in the gaps above them.
type Window { last: Place, pieces: Int, readings: Int, free: Int }

// Makes a piece's gap at least `needed` slots, by taking from the gaps above it. If they aren't
// enough the array grows, and `filler` is what its new slots hold. The pieces that this passes get
// spare slots, so that the next insertions needn't look as far.
fn Pieces.widen_gap_above(edit self, at: Place, needed: Int, filler: T) {
  @demand = min(@demand + needed, @stored / readings_per_spare_slot)
  if @gap_above(at) >= needed { return }

  window = @window_with_room(at, needed)
  var spare = @share_of_demand(window.pieces)
  if window.last == @boundaries.end() {
    @slots.grow_by(max(needed + spare - window.free, 0), filler)
  } else {
    spare = min(spare, window.free - needed)
  }

  var far = window.last, packed_start = @piece(at).start + window.readings + needed
  for gaps_below in reverse 1..window.pieces {
    packed_start -= @piece(far).size()
    start = packed_start + spare * gaps_below / window.pieces
    if start > @piece(far).start { _ = @slide(far, start) }
    far = @boundaries.previous(far)
  }
}

// Doubles a window until it has room or reaches the top. As in a packed-memory array, a larger
// window has to be emptier, so that once its slots are spread out each half has some to give.
fn Pieces.window_with_room(self, first: Place, needed: Int) -> Window {
  levels = (@boundaries.size + 1).bit_width()
  var window = Window { last: first, pieces: 0, readings: 0, free: 0 }
  loop {
    window.pieces += 1
    window.readings += @piece(window.last).size()
    window.free += @gap_above(window.last)
    if window.last == @boundaries.end() { return window }
    if window.pieces.is_power_of_two() {
      least_spare = @share_of_demand(window.pieces) * window.pieces.bit_width() / (2 * levels)
      if window.free >= needed + least_spare { return window }
    }

    window.last = @boundaries.next(window.last)
  }
}

fn Pieces.share_of_demand(self, pieces: Int) -> Int { @demand * pieces / (@boundaries.size + 1) }

fn Pieces.gap_above(self, at: Place) -> Int {
  limit = if at == @boundaries.end() { @slots.size } else { @piece(@boundaries.next(at)).start }
  limit - @piece(at).end
}

// Returns the piece's new end.
fn Pieces.slide(edit self, at: Place, new_start: Int) -> Int {
  var piece = @piece(at)
  @shifts += Int(piece.start != new_start)
  piece.slide(edit @slots, new_start)
  @piece(at) = piece
  piece.end
}

// Compacting visits every boundary, so it also waits until there are as many slots to gain.
fn Pieces.compact_if_sparse(edit self) {
  if @free_slots() <= @stored / readings_per_free_slot + @boundaries.size { return }
  @close_gaps(@whole())
  @slots.truncate(@stored)
  @slots.shrink_to_fit()
}

// The array, and the boundaries that divide it into pieces. The pieces are in order, but the
// readings within one aren't.
part forgetting, gaps, merging

import random
import ./cuts { Cut, Range }
import ./parallel_partition { partition }
import ./rows
import ./samples { Sample }
import ./tables { Entry, Place, Span, Table }

// A piece of up to this size is partitioned too quickly for a random split to pay.
const small_piece_size = 1024

// In a busy region, most pieces are within this size.
const most_to_prefetch = 128

// A query's own two bounds have to fit, or repeating it would move readings again.
pub type BoundaryCap = Int where it >= 2

// A piece's readings are in `slots[start..end]`. `last_used` is when the boundary above it was made
// or was last a query's bound. Time is counted in splits, since those are what fill the table.
type Piece { start: Int, end: Int, last_used: Int = 0 }

fn Piece.size(self) -> Int { @end - @start }

// Each boundary is stored with the piece just below it, so a place in the table names a piece. The
// table's end names `top`, the piece that's above every boundary.
pub type Pieces<T: Plain + Ordered> {
  slots: List<T>,
  stored: Size,  // How many slots hold a reading. The others are gaps between pieces.
  // Readings that gave up their slots to insertions, each under its own key.
  set_aside: Table<T, ()>,
  debt: Int = 0,  // The work spent on setting readings aside since they were last all put back.
  boundaries: Table<Cut<T>, Piece>,
  top: Piece,
  max_boundaries: BoundaryCap,
  seed: u64,
  pub readonly splits: Int = 0,
  pub readonly partitioned: Int = 0,  // The total size of the pieces that have been split.
  pub readonly random_splits: Int = 0,
  pub readonly shifts: Int = 0,  // How many times a merge has slid a piece.
}

pub fn Pieces.new(take readings: List<T>, max_boundaries: BoundaryCap, seed: u64) -> Pieces<T> {
  top = Piece { start: 0, end: readings.size }
  Pieces {
    stored: readings.size,
    slots: readings,
    set_aside: Table.new(),
    boundaries: Table.new(),
    top,
    max_boundaries,
    seed,
  }
}

pub fn Pieces.boundary_count(self) -> Size { @boundaries.size }

pub fn Pieces.slot_count(self) -> Size { @slots.size + @set_aside.size }

// The span has to have been merged, so that it has no gaps.
pub fn Pieces.readings(self, span: Span) -> [T] {
  @slots[@piece(span.first).start..@piece(span.last).end]
}

// Makes both of the range's cuts into boundaries, and returns the pieces between them.
pub fn Pieces.crack(edit self, range: Range<T>) -> Span {
  require not range.is_empty()

  var (low, high) = @locate(range)
  if @span_between(low, high) is some(span) { return span }
  if @is_table_full() {
    @make_room_in_table()
    (low, high) = @locate(range)
  }

  // Both cuts are sampled before either is made. Otherwise the second cut of every narrow range
  // would be at the edge of a piece, and look like creeping.
  var is_high_first = false
  if high is some(bound) { _ = @split_at_random_toward(bound) }
  if low is some(bound) and @split_at_random_toward(bound) is some(sample) {
    // If the cuts share a piece, the second one should get its smaller part.
    is_high_first = sample.is_mostly_above(bound.cut)
  }

  if is_high_first and high is some(bound) { @split(@place_of(bound), bound.cut) }
  if low is some(bound) { @split(@place_of(bound), bound.cut) }
  if not is_high_first and high is some(bound) { @split(@place_of(bound), bound.cut) }
  @span_between(low, high) else panic("both cuts have just been made boundaries")
}

// One of a query's cuts, and where it was in the table before the query split anything.
type Located<T: Plain + Ordered> { cut: Cut<T>, found_at: Place }

// Answers push the table out of the cache. So this goes in stages, each of which asks for the
// memory that the next needs for both cuts.
fn Pieces.locate(self, range: Range<T>) -> (Located<T>?, Located<T>?) {
  low_block = range.low.map(cut => @boundaries.seek_block(key => key < cut)) else 0
  high_block = range.high.map(cut => @boundaries.seek_block(key => key < cut)) else 0
  (
    range.low.map(cut => @locate_in(low_block, cut)),
    range.high.map(cut => @locate_in(high_block, cut)),
  )
}

inline fn Pieces.locate_in(self, block: Int, cut: Cut<T>) -> Located<T> {
  found_at = @boundaries.seek_in_block(block, key => key < cut)
  if @boundaries.key(found_at) != cut {
    Piece { start, end, .. } = @piece(found_at)
    rows.prefetch_all(@slots, start, min(end - start, most_to_prefetch))
  }

  Located { cut, found_at }
}

inline fn Pieces.place_of(self, bound: Located<T>) -> Place {
  @boundaries.seek_again(bound.cut, bound.found_at)
}

// Returns none unless both cuts are boundaries already. Finding a boundary counts as using it.
fn Pieces.span_between(edit self, low: Located<T>?, high: Located<T>?) -> Span? {
  var span = @whole()
  if low is some(bound) { span.first = @boundaries.next(try @find_boundary(bound)) }
  if high is some(bound) { span.last = try @find_boundary(bound) }
  span
}

fn Pieces.find_boundary(edit self, bound: Located<T>) -> Place? {
  at = @place_of(bound)
  if @boundaries.key(at) != bound.cut { return none }
  @set_piece(at, Piece { ..@piece(at), last_used: @splits })
  at
}

// Splits the cut's piece at random for as long as it's large and has the cut near its edge. Returns
// a sample of what's left, unless that's small or the cut is a boundary.
fn Pieces.split_at_random_toward(edit self, bound: Located<T>) -> Sample<T>? {
  loop {
    at = @place_of(bound)
    Piece { start, end, .. } = @piece(at)
    if end - start <= small_piece_size or @boundaries.key(at) == bound.cut { return none }
    var rng = random.stream(@seed, @partitioned)  // Each split leads to a new stream.
    sample = samples.draw(@slots[start..end], edit rng)
    if @room_in_table() <= 2 { return sample }  // That's kept for the query's own bounds.
    @split(at, sample.random_split(bound.cut) else return sample)
    @random_splits += 1
  }
}

// Partitions the piece that contains the cut, unless the cut is a boundary already.
fn Pieces.split(edit self, at: Place, cut: Cut<T>) {
  if @boundaries.key(at) == cut { return }
  Piece { start, end, .. } = @piece(at)
  middle = start + partition(edit @slots[start..end], cut)
  @set_piece(at, Piece { ..@piece(at), start: middle })
  @splits += 1
  @boundaries.insert(at, cut, Piece { start, end: middle, last_used: @splits })
  @partitioned += end - start
}

fn Pieces.whole(self) -> Span { Span { first: @boundaries.start(), last: @boundaries.end() } }

fn Pieces.range_of(self, span: Span) -> Range<T> {
  is_lowest = span.first == @boundaries.start()
  low = if is_lowest { none } else { @boundaries.key(@boundaries.previous(span.first)) }
  Range { low, high: @boundaries.key(span.last) }
}

fn Pieces.piece(self, at: Place) -> Piece {
  if at == @boundaries.end() { @top } else { @boundaries.value(at) }
}

fn Pieces.set_piece(edit self, at: Place, piece: Piece) {
  if at == @boundaries.end() { @top = piece } else { @boundaries.set_value(at, piece) }
}

// Whether the boundaries are in order and within their cap, each truly separates smaller readings
// from the rest, and the readings that are set aside are in order too, so that a query will find
// them. This reads the whole array, and is for tests.
pub fn Pieces.is_sound(self) -> Bool {
  if not (@boundaries.is_sound() and @set_aside.is_sound()) { return false }
  if @boundaries.size > @max_boundaries { return false }
  var at = @boundaries.start(), below: Cut<T>? = none, previous_end = 0, count = 0
  loop {
    Piece { start, end, .. } = @piece(at)
    if not (previous_end <= start <= end <= @slots.size) { return false }
    readings = @slots[start..end]
    if below is some(cut) and readings.any(reading => cut.is_above(reading)) { return false }
    count += readings.size
    above = @boundaries.key(at) else return count == @stored
    if below is some(cut) and above <= cut { return false }
    if not readings.all(reading => above.is_above(reading)) { return false }
    (at, below, previous_end) = (@boundaries.next(at), above, end)
  }
}

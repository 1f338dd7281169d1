// The array, and the boundaries that divide it into pieces. The pieces are in order, but the
// readings within one aren't.
part census
part forgetting
part gaps
part halving
part merging
part room
part selecting
part thinning
part proofs/census
part proofs/extents
part proofs/halving
part proofs/merging
part proofs/pieces
part proofs/selecting

import random
import ./counting { copies, copies_in, is_kept_outside }
import ./cuts { Cut, Range }
import ./parallel_partition { partition }
import ./rows
import ./samples { Sample }
import ./tables { Entry, Place, Span, Table }

// A piece of up to this size is partitioned too quickly for a random split to pay.
const small_piece_size = 1024

// In a busy region, most pieces are within this size.
const most_to_prefetch = 128

// A query's own two bounds have to fit, or repeating it would move readings again.
pub type BoundaryCap = Int where it >= 2

// A piece's readings are in `slots[start..end]`. `last_used` is when the boundary above it was made
// or was last a query's bound, and `idle_visits` is kept by thinning.stet. The two share a word, to
// keep the table small.
type Piece { start: Int, end: Int, last_used: u32 = 0, idle_visits: u32 = 0 }

fn Piece.size(self) -> Int { @end - @start }

// Each boundary is stored with the piece just below it, so a place in the table names a piece. The
// table's end names `top`, the piece that's above every boundary.
pub type Pieces<T: Plain + Ordered> {
  slots: List<T>,
  stored: Size,  // How many slots hold a reading. The others are gaps between pieces.
  // Readings that gave up their slots to insertions, each under its own key.
  set_aside: Table<T, ()>,
  debt: Int = 0,  // The work spent on setting readings aside since pieces were last slid instead.
  boundaries: Table<Cut<T>, Piece>,
  top: Piece,
  max_boundaries: BoundaryCap,
  seed: u64,
  pub readonly splits: Int = 0,
  pub readonly partitioned: Int = 0,  // The total size of the pieces that have been split.
  pub readonly random_splits: Int = 0,
  pub readonly shifts: Int = 0,                    // How many times a merge has slid a piece.
  visits_until_thinning: Int = visits_allowed(0),  // This is kept by thinning.stet too.
}
  // Rule 4, during a call. Array's claim holds the table to the cap itself between calls.
  claim @boundaries.size <= @max_boundaries + 128

internal fn Pieces.new(
  take readings: List<T>,
  max_boundaries: BoundaryCap,
  seed: u64,
) -> Pieces<T> {
  proved require every reading in readings { reading == reading }
  claim result.is_valid() and result.cap() == max_boundaries and result.is_untouched(readings)
  claim every value: T { result.copies_of(value) == copies(readings, value) }

  top = Piece { start: 0, end: readings.size }
  array = Pieces {
    stored: readings.size,
    slots: readings,
    set_aside: Table.new(),
    boundaries: Table.new(),
    top,
    max_boundaries,
    seed,
  }

  array
}

pub fn Pieces.boundary_count(self) -> Size {
  claim result == @cuts().size

  @boundaries.size
}

// Time is counted in splits, since those are what fill the table. It goes around every four
// billion, so a boundary that's been unused for that long may be kept a little longer.
fn Pieces.now(self) -> u32 { u32.wrap(@splits) }

pub fn Pieces.slot_count(self) -> Size { @slots.size + @set_aside.size }

// The span has to have been merged, so that it has no gaps.
pub fn Pieces.readings(self, span: Span) -> [T] {
  claim every range: Range<T> {
    if @is_valid() and @is_span_of(span, range) and @is_gathered(range) {
      every value: T {
        copies(result, value) == if range.has(value) { @copies_of(value) } else { 0 }
      }
    }
  } by {
    if @is_valid() and @is_span_of(span, range) and @is_gathered(range) {
      (first, last) = (@boundaries.rank(span.first), @boundaries.rank(span.last))
      span_is_range(self, span, range)
      packed_pieces_add_up(@slots, @cuts(), @pieces(), first, last)
    }
  }

  @slots[@piece(span.first).start..@piece(span.last).end]
}

// Makes both of the range's cuts into boundaries, and returns the pieces between them.
internal fn Pieces.crack(edit self, range: Range<T>) -> Span {
  spec was = old self
  require not range.is_empty()
  proved require @is_valid() and not @is_over_cap()
  claim @is_valid() and @is_span_of(result, range)
  claim every value: T { @copies_of(value) == was.copies_of(value) }
  claim if was.has_bounds(range) { @is_as(was) }
  claim @has_split_only(was, range.low, range.high) and @subdivides(was) and @room() >= fences

  (low, high) = @locate(range)
  if @span_between(low, high) is some(span) { return span }
  @split_at_bounds(low, high)
  @span_between(low, high) else panic("both cuts have just been made boundaries")
}

inline fn Pieces.split_at_bounds(edit self, low: Located<T>?, high: Located<T>?) {
  proved require @is_valid() and not @is_over_cap()
  claim @refines(old self) and @has_split_only(old self, low?.cut, high?.cut)
  claim @subdivides(old self) and @room() >= fences

  // Both cuts are sampled before either is made. Otherwise the second cut of every narrow range
  // would be at the edge of a piece, and look like creeping.
  var is_high_first = false
  if high is some(bound) { _ = @split_at_random_toward(bound) }
  if low is some(bound) and @split_at_random_toward(bound) is some(sample) {
    // If the cuts share a piece, the second one should get its smaller part.
    is_high_first = sample.is_mostly_above(bound.cut)
  }

  (first, second) = if is_high_first { (high, low) } else { (low, high) }
  if first is some(bound) { @split(@place_of(bound), bound.cut) }
  if second is some(bound) { @split(@place_of(bound), bound.cut) }
}

// One of a query's cuts, and where it was in the table before the query split anything.
type Located<T: Plain + Ordered> { cut: Cut<T>, found_at: Place }

// Answers push the table out of the cache. So this goes in stages, each of which asks for the
// memory that the next needs for both cuts.
fn Pieces.locate(self, range: Range<T>) -> (Located<T>?, Located<T>?) {
  claim identical(result.0?.cut, range.low) and identical(result.1?.cut, range.high)

  low_block = range.low.map(cut => @boundaries.seek_block(key => key < cut)) else 0
  high_block = range.high.map(cut => @boundaries.seek_block(key => key < cut)) else 0
  (
    range.low.map(cut => @locate_in(low_block, cut)),
    range.high.map(cut => @locate_in(high_block, cut)),
  )
}

inline fn Pieces.locate_in(self, block: Int, cut: Cut<T>) -> Located<T> {
  found_at = @boundaries.seek_in_block(block, key => key < cut)
  if @boundaries.key(found_at) != cut {
    Piece { start, end, .. } = @piece(found_at)
    rows.prefetch_all(@slots, start, min(end - start, most_to_prefetch))
  }

  Located { cut, found_at }
}

inline fn Pieces.place_of(self, bound: Located<T>) -> Place {
  proved require are_rising(@cuts())
  claim @boundaries.is_at(result, position(@cuts(), bound.cut))

  at = @boundaries.seek_again(bound.cut, bound.found_at)
  at
}

// Counts the range's cuts as used, and returns the pieces between them.
fn Pieces.use_bounds(edit self, range: Range<T>) -> Span {
  proved require @is_valid() and not range.is_empty()
  claim @is_as(old self) and @refines(old self) and @is_span_of(result, range)

  (low, high) = @locate(range)
  @span_between(low, high) else panic("the boundaries that a call uses are never forgotten")
}

// Returns none unless both cuts are boundaries already. Finding a boundary counts as using it.
fn Pieces.span_between(edit self, low: Located<T>?, high: Located<T>?) -> Span? {
  spec range = Range { low: low?.cut, high: high?.cut }
  proved require @is_valid() and not range.is_empty()
  claim @is_as(old self) and @refines(old self) and @subdivides(old self)
  claim if result is some(span) {
    @is_span_of(span, range)
  } else {
    not (old self).has_bounds(range)
  }

  var span = @whole()
  if low is some(bound) { span.first = @boundaries.next(try @find_boundary(bound)) }
  if high is some(bound) { span.last = try @find_boundary(bound) }
  proof unfold are_rising(@cuts())
  span
}

fn Pieces.find_boundary(edit self, bound: Located<T>) -> Place? {
  proved require @is_valid()
  claim @is_as(old self) and @refines(old self) and @boundaries.has_places_of(old @boundaries)
  claim @subdivides(old self)
  claim if result is some(at) {
    @boundaries.is_at(at, @boundaries.rank(at)) and @cuts().get(@boundaries.rank(at)) == bound.cut
  } else {
    not @cuts().has(bound.cut)
  }

  at = @place_of(bound)
  if @boundary(at) != bound.cut { return none }
  @mark_used(at)
  at
}

inline fn Pieces.mark_used(edit self, at: Place) {
  proved require @is_valid()
  claim @is_as(old self) and @refines(old self) and @boundaries.has_places_of(old @boundaries)

  @set_piece(at, Piece { ..@piece(at).no_longer_idle(), last_used: @now() })
}

// Splits the cut's piece at random for as long as it's large and has the cut near its edge, up to
// a limit. If it stops because the cut isn't near the edge, it returns a sample of what's left.
fn Pieces.split_at_random_toward(edit self, bound: Located<T>) -> Sample<T>? {
  proved require @is_valid() and @room() >= max_random_splits_per_bound_or_rank
  claim @refines(old self) and @has_split_only(old self, bound.cut, none)
  claim @subdivides(old self)
  claim @room() >= (old self).room() - max_random_splits_per_bound_or_rank

  for made in 0..max_random_splits_per_bound_or_rank {
    invariant @room() >= (old self).room() - made and @subdivides(old self)

    at = @place_of(bound)
    Piece { start, end, .. } = @piece(at)
    if end - start <= small_piece_size or @boundary(at) == bound.cut { return none }
    var rng = @next_stream()
    sample = samples.draw(@slots[start..end], edit rng)
    cut = sample.cut_toward_bound(bound.cut) else return sample
    proof piece_is_exposed(self, bound.cut)
    @split_at_random(at, cut)
  }

  none
}

// The random numbers for a piece's sample. Each split leads to a new stream.
inline fn Pieces.next_stream(self) -> random.Rng { random.stream(@seed, @partitioned) }

// Makes a random split, for a bound, a rank or halving. The cut was drawn beside one of the piece's
// readings, and the piece must have room for more than that one value.
fn Pieces.split_at_random(edit self, at: Place, drawn: Cut<T>) {
  spec was = old self
  spec own = was.boundaries.rank(at)
  proved require @is_valid() and @boundaries.is_at(at, own) and @room() > 0
  proved require @has_in_piece(own, drawn.value)
    and not range_of_pieces(@cuts(), own, own).has_one_value()
  claim @refines(was) and @keeps_extents(was) and @subdivides(was) and @room() >= was.room() - 1
  claim @has_split_only_piece(was, own)

  // A very common value is drawn again once it has a boundary on one side, so it gets the other.
  var cut = drawn
  if @range_of(Span { first: at, last: at }).has_bound(cut) { cut.is_after = not cut.is_after }
  proof random_cut_is_inside(self, own, cut)
  @split(at, cut)
  @random_splits += 1
}

// Partitions the piece that contains the cut, unless the cut is a boundary already.
fn Pieces.split(edit self, at: Place, cut: Cut<T>) {
  spec was = old self
  spec rank = position(was.cuts(), cut)
  proved require @is_valid() and @boundaries.is_at(at, rank) and @room() > 0
  claim @refines(was) and @has_split_only(was, cut, none) and @room() >= was.room() - 1
  claim @keeps_extents(was) and @subdivides(was)

  // The type's claim is only about the ends of a method, and this covers the time in between.
  claim before tables.Table<Cut<T>, Piece>.insert(table) {
    table.size < (old self).max_boundaries + 128
  }

  if @boundary(at) == cut { return }
  piece = @piece(at)
  Piece { start, end, .. } = piece
  middle = start + partition(edit @slots[start..end], cut)
  @set_piece(at, Piece { ..piece, start: middle })
  @splits += 1
  @boundaries.insert(at, cut, Piece { start, end: middle, last_used: @now() })
  @partitioned += end - start
  proof {
    prove has_extra_cut(@cuts(), was.cuts(), rank) and identical(@cuts()[rank], cut)
    prove has_extra_piece(@pieces(), was.pieces(), rank)
    inserted_cut_rises(@cuts(), was.cuts(), rank)
    splitting_keeps_layout(@slots, @cuts(), @pieces(), was.slots, was.cuts(), was.pieces(), rank)
    splitting_refines(@cuts(), @pieces(), was.cuts(), was.pieces(), rank)
    splitting_keeps_slots(@pieces(), was.pieces(), rank, @slots.size)
    prove every range: Range<T> {
      was.extent(range) is none or @extent(range) == was.extent(range)
    } by {
      splitting_keeps_extent(@cuts(), @pieces(), was.cuts(), was.pieces(), rank, range)
    }
  }
}

fn Pieces.whole(self) -> Span { Span { first: @boundaries.start(), last: @boundaries.end() } }

fn Pieces.range_of(self, span: Span) -> Range<T> {
  claim if @boundaries.has_span(span) {
    identical(
      result,
      range_of_pieces(@cuts(), @boundaries.rank(span.first), @boundaries.rank(span.last)),
    )
  }

  lowest = @boundaries.start()

  low = if span.first == lowest { none } else { @boundary(@boundaries.previous(span.first)) }
  Range { low, high: @boundary(span.last) }
}

// The boundary above a piece, which is none for the top one.
inline fn Pieces.boundary(self, at: Place) -> Cut<T>? {
  claim if @boundaries.has_place(at) { identical(result, @cuts().get(@boundaries.rank(at))) }

  @boundaries.key(at)
}

fn Pieces.piece(self, at: Place) -> Piece {
  claim @pieces().get(@boundaries.rank(at)) == result

  if at == @boundaries.end() { @top } else { @boundaries.value(at) }
}

fn Pieces.set_piece(edit self, at: Place, piece: Piece) {
  spec was = old self
  spec rank = was.boundaries.rank(at)
  claim 0 <= rank < @pieces().size and @pieces() == was.pieces().with_item_at(rank, piece)
  claim identical(@cuts(), was.cuts()) and @boundaries.has_places_of(was.boundaries)

  if at == @boundaries.end() { @top = piece } else { @boundaries.set_value(at, piece) }
}

// Whether the boundaries are in order and within their cap, each truly separates smaller readings
// from the rest, and the readings that are set aside are in order too, so that a query will find
// them. This reads the whole array, and is for tests.
pub fn Pieces.is_sound(self) -> Bool {
  if not (@boundaries.is_sound() and @set_aside.is_sound()) { return false }
  if @boundaries.size > @max_boundaries { return false }
  var at = @boundaries.start(), below: Cut<T>? = none, previous_end = 0, count = 0
  loop {
    Piece { start, end, .. } = @piece(at)
    if not (previous_end <= start <= end <= @slots.size) { return false }
    readings = @slots[start..end]
    if below is some(cut) and readings.any(reading => cut.is_above(reading)) { return false }
    count += readings.size
    above = @boundaries.key(at) else return count == @stored
    if below is some(cut) and above <= cut { return false }
    if not readings.all(reading => above.is_above(reading)) { return false }
    (at, below, previous_end) = (@boundaries.next(at), above, end)
  }
}

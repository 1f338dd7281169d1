// Forgetting the boundaries that cost more than they save, however much room the table has.
//
// A merge visits every piece in its range, and may shift those above it. A feed leaves a trail of
// tiny or empty pieces that nobody asks about again, so each merge would be slower than the last.
//
// Two counters keep track of that, and only this file changes them. A piece's `idle_visits` is how
// many merges have passed over it since a call used its boundary or deleted from it, and says which
// boundaries can go. The table's `visits_until_thinning` counts down, and says when to look.
part of pieces

// The table is looked over each time that merges have visited its pieces this often, on average.
const visits_between_thinnings = 64

// Rebuilding the table takes as long as visiting each of its pieces this many times.
const cost_of_rebuilding = 8

// A joined piece has at most this many times the square root of the number of readings. Searching
// or splitting a larger one would take longer than visiting a whole array of them.
const largest_join_factor = 24

// The piece once a merge has passed over it, or has set some of its readings aside. One that has
// lost a reading to a deletion isn't idle, since its boundaries kept the search for that short.
inline fn Piece.visited(self, has_lost_reading: Bool) -> Piece {
  Piece { ..self, idle_visits: if has_lost_reading { 0 } else { @idle_visits.saturating_add(1) } }
}

inline fn Piece.no_longer_idle(self) -> Piece { Piece { ..self, idle_visits: 0 } }

// A merge counts a visit to each piece, but the call's own bounds aren't idle.
inline fn Pieces.mark_ends_used(edit self, span: Span) {
  proved require @is_valid() and @boundaries.has_span(span)
  claim @is_as(old self) and @refines(old self) and @boundaries.has_places_of(old @boundaries)

  if span.first != @boundaries.start() { @mark_used(@boundaries.previous(span.first)) }
  @mark_used(span.last)
}

// Brings the next thinning nearer, by one for each piece that's `visited`.
inline fn Pieces.note_visits(edit self, visits: Int) { @visits_until_thinning -= visits }

pub fn Pieces.needs_thinning(self) -> Bool { @visits_until_thinning <= 0 }

// Even an empty table gets a few visits, or it would be looked over after every merge.
fn visits_allowed(boundaries: Size) -> Int { visits_between_thinnings * (boundaries + 64) }

// Which pieces are small enough to be joined, given how long they've been idle.
type Leniency { patience: Int, largest_join: Int }

// A large table took many queries to make, so a short run of wide merges mustn't undo it. In one of
// the default size, empty pieces go after 64 visits, and those of a thousand after a few thousand.
fn Pieces.leniency(self) -> Leniency {
  Leniency {
    patience: 64 + @boundaries.size / 32,
    largest_join: largest_join_factor * @stored.isqrt(),
  }
}

fn Pieces.is_idle(self, at: Place, leniency: Leniency) -> Bool {
  (below, above) = (@piece(at), @piece(@boundaries.next(at)))
  size = below.size() + above.size()
  visits = Int(min(below.idle_visits, above.idle_visits))
  size <= leniency.largest_join and size < visits * visits / leniency.patience
}

// Forgets the idle boundaries, unless they've cost less so far than rebuilding the table would.
fn Pieces.thin_out(edit self, in_use: InUse<T>) {
  proved require @is_valid()
  claim @is_valid() and every value: T { @copies_of(value) == (old self).copies_of(value) }
  claim if (old self).is_dense() { identical(@slots, old @slots) }
  claim @keeps_slice(old self, in_use.outer) and @keeps_slice(old self, in_use.inner)
  claim not @needs_thinning() and @boundaries.size <= old @boundaries.size

  leniency = @leniency()
  if @wasted_visits(leniency) > cost_of_rebuilding * @boundaries.size {
    @forget(:idle(leniency), in_use)
  }

  @visits_until_thinning = visits_allowed(@boundaries.size)
}

fn Pieces.wasted_visits(self, leniency: Leniency) -> Int {
  var wasted = 0, at = @boundaries.start()
  while at != @boundaries.end() {
    if @is_idle(at, leniency) { wasted += @piece(at).idle_visits }
    at = @boundaries.next(at)
  }

  wasted
}

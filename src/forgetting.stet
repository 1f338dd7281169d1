// Forgetting boundaries, and keeping their table within its cap.
part of pieces

import sorted

// Forgetting rebuilds the table, so it takes about one boundary in this many at once.
const forgotten_share = 4

// This has room for a range's two bounds, and the two boundaries around a rank.
const min_cap_for_ranks = 4

pub fn Pieces.is_over_cap(self) -> Bool { @boundaries.size > @max_boundaries }

pub fn Pieces.needs_forgetting(self) -> Bool { @is_over_cap() or @needs_thinning() }

// Brings the table back within its cap once a range has been cracked, thins it if that's due, and
// returns the range's span again. Any earlier, this could join a bound's piece to neighbors that
// the query needn't partition.
//
// The range's bounds stay in case the call is repeated, and so do those around what a call by rank
// has found, if they fit.
internal fn Pieces.forget_excess(edit self, range: Range<T>, found: Range<T>?) -> Span {
  require not range.is_empty()
  proved require @is_valid()
  claim @is_valid() and not @needs_forgetting() and @is_span_of(result, range)
  claim every value: T { @copies_of(value) == (old self).copies_of(value) }
  claim if (old self).is_dense() { identical(@slots, old @slots) and @is_dense() }
  claim @keeps_slice(old self, range)
  claim if found is some(kept) and @cap() >= 4 { @keeps_slice(old self, kept) }
  claim if not (old self).needs_forgetting() { @is_as(old self) }

  inner = if @max_boundaries >= min_cap_for_ranks { found else range } else { range }
  in_use = InUse { outer: range, inner }
  while @is_over_cap() { @forget(:least_useful(@usefulness_to_beat(in_use)), in_use) }
  if @needs_thinning() { @thin_out(in_use) }

  spec forgotten = self
  span = @use_bounds(range)
  proof same_keeps_extents(self, forgotten)
  span
}

// The ranges whose bounds mustn't be forgotten.
type InUse<T: Plain + Ordered> { outer: Range<T>, inner: Range<T> }

fn InUse.has(self, cut: Cut<T>?) -> Bool { @outer.has_bound(cut) or @inner.has_bound(cut) }

// Which boundaries to forget.
type Choice = least_useful(Threshold) | idle(Leniency)

// Forgets each boundary that's chosen, by joining the pieces on either side of it.
fn Pieces.forget(edit self, choice: Choice, in_use: InUse<T>) {
  proved require @is_valid()
  claim @is_valid() and every value: T { @copies_of(value) == (old self).copies_of(value) }
  claim if (old self).is_dense() { identical(@slots, old @slots) }
  claim @keeps_slice(old self, in_use.outer) and @keeps_slice(old self, in_use.inner)
  claim @boundaries.size <= old @boundaries.size

  var remaining_choice = choice

  // Each is scored again in its turn, as it's worth more once its neighbor has gone. Otherwise a
  // run of small pieces could become one huge one.
  var is_kept = List<Bool>(), at = @boundaries.start()
  is_kept.reserve_exact(@boundaries.size)
  spec var kept = @boundaries.entries()[..0]
  for number in 0..@boundaries.size {
    invariant @boundaries.size == old @boundaries.size
      and @boundaries.is_at(at, number)
      and is_kept.size == number
    invariant identical(kept, tables.marked(@boundaries.entries(), is_kept, number))
    invariant @could_keep(kept + @boundaries.entries()[number..], old self)
    invariant @would_keep_slice(kept + @boundaries.entries()[number..], old self, in_use.outer)
    invariant @would_keep_slice(kept + @boundaries.entries()[number..], old self, in_use.inner)
    invariant if (old self).is_dense() { identical(@slots, old @slots) }

    spec (was, was_kept) = (self, is_kept)
    spec remaining = kept + @boundaries.entries()[number..]
    is_useful = @spares(at, edit remaining_choice, in_use)
    below = @piece(at)
    at = @boundaries.next(at)
    above = @piece(at)
    prove pieces_of(remaining, @top)[kept.size] == below
      and pieces_of(remaining, @top)[kept.size + 1] == above
    is_kept.push(is_useful)
    if is_useful {
      spec kept = kept + [@boundaries.entries()[number]]
    } else {
      proof total_is_within(pieces_of(remaining, @top), 0, remaining.size + 1, @slots.size)
      moving.slide(edit @slots, above.start, below.end, above.size())
      @set_piece(at, Piece { ..above, start: below.start, end: below.end + above.size() })
      proof {
        rest = kept + @boundaries.entries()[number + 1..]
        prove every i in 0..@boundaries.size {
          identical(@boundaries.entries()[i].key, was.boundaries.entries()[i].key)
        }

        prove every i in 0..@boundaries.size {
          i == number + 1 or @boundaries.entries()[i].value == was.boundaries.entries()[i].value
        } by {
          prove i == number + 1 or @pieces()[i] == was.pieces()[i]
        }

        prove has_extra_cut(keys_of(remaining), keys_of(rest), kept.size)
        prove has_extra_piece(pieces_of(remaining, was.top), pieces_of(rest, @top), kept.size)
        joining_keeps_layout(
          @slots,
          keys_of(rest),
          pieces_of(rest, @top),
          was.slots,
          keys_of(remaining),
          pieces_of(remaining, was.top),
          kept.size,
        )
        joining_keeps_slice(
          @slots,
          keys_of(rest),
          pieces_of(rest, @top),
          was.slots,
          keys_of(remaining),
          pieces_of(remaining, was.top),
          kept.size,
          in_use.outer,
        )
        joining_keeps_slice(
          @slots,
          keys_of(rest),
          pieces_of(rest, @top),
          was.slots,
          keys_of(remaining),
          pieces_of(remaining, was.top),
          kept.size,
          in_use.inner,
        )
      }
    }

    proof marked_are_same(
      @boundaries.entries(),
      is_kept,
      was.boundaries.entries(),
      was_kept,
      number,
    )
  }

  @boundaries.keep_only(is_kept)
}

fn Pieces.spares(self, at: Place, edit choice: Choice, in_use: InUse<T>) -> Bool {
  claim if @boundaries.has_place(at) and @cuts().get(@boundaries.rank(at)) is some(cut) {
    result or not in_use.has(cut)
  }

  if in_use.has(@boundary(at)) { return true }
  match edit choice {
    :least_useful(threshold) => threshold.spares(@usefulness(at, in_use))
    :idle(leniency) => not @is_idle(at, leniency)
  }
}

// The boundaries that may be forgotten: those that score less than this, and only so many of those
// that score the same. Among empty pieces, every one of them does.
type Threshold { score: F64, ties: Size }

fn Threshold.spares(edit self, score: F64) -> Bool {
  if score != @score { return score > @score }
  if @ties == 0 { return true }
  @ties -= 1
  false
}

// About a quarter of the boundaries fall short of this.
fn Pieces.usefulness_to_beat(self, in_use: InUse<T>) -> Threshold {
  var scores = List<F64>(), at = @boundaries.start()
  scores.reserve_exact(@boundaries.size)
  while at != @boundaries.end() {
    scores.push(@usefulness(at, in_use))
    at = @boundaries.next(at)
  }

  rank = scores.size / forgotten_share
  sorted.select_nth(edit scores, rank, (a, b) => a < b)
  Threshold { score: scores[rank], ties: scores[..=rank].count(score => score == scores[rank]) }
}

// Estimates the work that a boundary saves: what it would take to make it again, divided by how
// long it has gone unused.
fn Pieces.usefulness(self, at: Place, in_use: InUse<T>) -> F64 {
  if in_use.has(@boundary(at)) { return F64.infinity() }
  (below, above) = (@piece(at), @piece(@boundaries.next(at)))
  F64(below.size() + above.size()) / F64(Int(@now() -% below.last_used) + 1)
}

// Keeping the boundary table under its cap.
part of pieces

import sorted

// A query needs room for its two bounds, and should have some for random splits.
const room_for_a_query = 4

// Forgetting rebuilds the table, so it takes about one boundary in this many at once.
const forgotten_share = 4

// This runs before a query splits anything, so a query never loses its own bounds.
fn Pieces.make_room_in_table(edit self) {
  proved require @is_valid()
  claim @is_valid()
    and not @is_table_full()
    and every value: T { @count(value) == (old self).count(value) }

  while @is_table_full() { @forget_least_useful() }
}

pub fn Pieces.is_table_full(self) -> Bool {
  @room_in_table() < min(room_for_a_query, @max_boundaries)
}

fn Pieces.room_in_table(self) -> Int { @max_boundaries - @boundaries.size }

// Forgets at least one boundary, by joining the pieces on either side of it.
fn Pieces.forget_least_useful(edit self) {
  proved require @is_valid()
  claim @is_valid() and every value: T { @count(value) == (old self).count(value) }

  threshold = @usefulness_to_beat()

  // Each is scored again in its turn, as it's worth more once its neighbor has gone. Otherwise a
  // run of small pieces could become one huge one.
  var is_kept = List<Bool>(), at = @boundaries.start()
  is_kept.reserve_exact(@boundaries.size)
  spec var kept = @boundaries.entries()[..0]
  for number in 0..@boundaries.size {
    invariant @boundaries.size == old @boundaries.size
      and @boundaries.is_at(at, number)
      and is_kept.size == number
    invariant identical(kept, tables.marked(@boundaries.entries(), is_kept, number))
    invariant @could_keep(kept + @boundaries.entries()[number..], old self)

    spec (was, was_kept) = (self, is_kept)
    spec remaining = kept + @boundaries.entries()[number..]
    below = @piece(at)
    at = @boundaries.next(at)
    above = @piece(at)
    prove pieces_of(remaining, @top)[kept.size] == below
      and pieces_of(remaining, @top)[kept.size + 1] == above
    is_useful = usefulness(below, above, @splits) > threshold
    is_kept.push(is_useful)
    if is_useful {
      spec kept = kept + [@boundaries.entries()[number]]
    } else {
      moving.slide(edit @slots, above.start, below.end, above.size())
      @set_piece(at, Piece { ..above, start: below.start, end: below.end + above.size() })
      proof {
        rest = kept + @boundaries.entries()[number + 1..]
        prove every i in 0..@boundaries.size {
          identical(@boundaries.entries()[i].key, was.boundaries.entries()[i].key)
        } by {
          prove identical(@cuts()[i], was.cuts()[i])
        }

        prove every i in 0..@boundaries.size {
          i == number + 1 or @boundaries.entries()[i].value == was.boundaries.entries()[i].value
        } by {
          prove i == number + 1 or @pieces()[i] == was.pieces()[i]
        }

        prove has_extra_cut(keys_of(remaining), keys_of(rest), kept.size)
        prove has_extra_piece(pieces_of(remaining, was.top), pieces_of(rest, @top), kept.size)
        joining_keeps_layout(
          @slots,
          keys_of(rest),
          pieces_of(rest, @top),
          was.slots,
          keys_of(remaining),
          pieces_of(remaining, was.top),
          kept.size,
        )
      }
    }

    proof marked_are_same(
      @boundaries.entries(),
      is_kept,
      was.boundaries.entries(),
      was_kept,
      number,
    )
  }

  @boundaries.keep_only(is_kept)
}

// About a quarter of the boundaries are no more useful than this.
fn Pieces.usefulness_to_beat(self) -> F64 {
  var scores = List<F64>(), at = @boundaries.start()
  scores.reserve_exact(@boundaries.size)
  while at != @boundaries.end() {
    below = @piece(at)
    at = @boundaries.next(at)
    scores.push(usefulness(below, @piece(at), @splits))
  }

  rank = scores.size / forgotten_share
  sorted.select_nth(edit scores, rank, (a, b) => a < b)
  scores[rank]
}

// Estimates the work that the boundary between two pieces saves: what it would take to make it
// again, divided by how long it has gone unused.
fn usefulness(below: Piece, above: Piece, now: Int) -> F64 {
  F64(below.size() + above.size()) / F64(now - below.last_used + 1)
}

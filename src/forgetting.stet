// Keeping the boundary table under its cap.
part of pieces

import sorted

// A query needs room for its two bounds, and should have some for random splits.
const room_for_a_query = 4

// Forgetting rebuilds the table, so it takes about one boundary in this many at once.
const forgotten_share = 4

// This runs before a query splits anything, so a query never loses its own bounds.
fn Pieces.make_room_in_table(edit self) {
  while @is_table_full() { @forget_least_useful() }
}

fn Pieces.is_table_full(self) -> Bool { @room_in_table() < min(room_for_a_query, @max_boundaries) }

fn Pieces.room_in_table(self) -> Int { @max_boundaries - @boundaries.size }

// Forgets at least one boundary, by joining the pieces on either side of it.
fn Pieces.forget_least_useful(edit self) {
  var scores = List<F64>(), at = @boundaries.start()
  scores.reserve_exact(@boundaries.size)
  while at != @boundaries.end() {
    below = @piece(at)
    at = @boundaries.next(at)
    scores.push(usefulness(below, @piece(at), @splits))
  }

  rank = scores.size / forgotten_share
  sorted.select_nth(edit scores, rank, (a, b) => a < b)

  // Each is scored again in its turn, as it's worth more once its neighbor has gone. Otherwise a
  // run of small pieces could become one huge one.
  at = @boundaries.start()
  is_kept = List.filled_by(scores.size, _ => {
    below = @piece(at)
    at = @boundaries.next(at)
    above = @piece(at)
    if usefulness(below, above, @splits) > scores[rank] { return true }
    moving.slide(edit @slots, above.start, below.end, above.size())
    @set_piece(at, Piece { ..above, start: below.start, end: below.end + above.size() })
    false
  })

  @boundaries.keep_only(is_kept)
}

// Estimates the work that the boundary between two pieces saves: what it would take to make it
// again, divided by how long it has gone unused.
fn usefulness(below: Piece, above: Piece, now: Int) -> F64 {
  F64(below.size() + above.size()) / F64(now - below.last_used + 1)
}

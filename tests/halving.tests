// A call by rank halves the large pieces that it has to search for deletions.
import random
import /cracking { BoundaryCap, Cracker, Stats, default_max_boundaries }
import /src/pieces
import ./support/ranges { is_in_piece }
import ./support/rank_calls { any_rank_call }

// The readings are in order, and a deletion of an absent value is waiting.
fn with_absent_deletion(size: Size, cap: BoundaryCap = default_max_boundaries) -> Cracker<Int> {
  var cracker = Cracker.new(List.filled_by(size, at => at), cap)
  cracker.delete(-5)
  cracker
}

test "a call by rank halves a piece that it searches, but only one of over 4,096 readings" {
  var large = with_absent_deletion(4097), small = with_absent_deletion(4096)
  expect large.at_rank(:unbounded, :unbounded, -1) is none
  expect large.stats()
    is Stats { boundaries: 1, random_splits: 1, partitioned: 4097, pending: 0, .. }
  expect small.at_rank(:unbounded, :unbounded, -1) is none
  expect small.stats() is Stats { boundaries: 0, random_splits: 0, partitioned: 0, pending: 0, .. }
}

test "a query doesn't halve the piece that it searches" {
  var cracker = with_absent_deletion(4097)
  cracker.query(:unbounded, :unbounded, _ => {})
  expect cracker.stats()
    is Stats { boundaries: 0, random_splits: 0, partitioned: 0, pending: 0, .. }
}

test "a cap of 17 has room for halving, and one of 16 doesn't" {
  set_time_limit(60s)
  var roomy = with_absent_deletion(1_000_000, 17), tight = with_absent_deletion(1_000_000, 16)
  expect roomy.at_rank(:unbounded, :unbounded, -1) is none
  expect roomy.stats() is Stats { boundaries: 1, random_splits: 1, partitioned: 1_000_000, .. }
  expect tight.at_rank(:unbounded, :unbounded, -1) is none
  expect tight.stats() is Stats { boundaries: 0, random_splits: 0, partitioned: 0, .. }
}

// Which readings a feed deletes. They're all even, so an odd value is absent.
type Deleting = scattered | oldest | one_spot | absent

// A deletion searches the piece that it belongs in, unless that has room for just the one value.
test "whatever a feed deletes, calls by rank soon leave it short searches" (seed: u32) {
  set_time_limit(120s)
  var rng = random.new(seed)
  (size, values) = (100_000, [3, 100, 100_000][rng.below(3)])
  var cracker = Cracker.new(List.filled_by(size, _ => 2 * rng.below(values)), seed: seed)
  (deleting, spot) = (Deleting.all[rng.below(Deleting.all.size)], rng.below(values))
  (batch, call) = (rng.between(10, 50), any_rank_call(edit rng, 100))
  var deleted = List<Int>()
  for round in 0..30 {
    _ = call.make(edit cracker, :unbounded, :unbounded)
    deleted = List.filled_by(batch, at => match deleting {
      :scattered => 2 * rng.below(values)
      :oldest => 2 * ((round * batch + at) * values / size)
      :one_spot => 2 * spot
      :absent => 2 * rng.below(values) + 1
    })

    for reading in deleted { cracker.delete(reading) }
  }

  searched = pieces.views(cracker.array.pieces).filter(piece => {
    not piece.range.has_one_value() and deleted.any(value => is_in_piece(value, piece.range))
  })

  expect searched.sum(piece => piece.readings.size) <= searched.size * size / 16
  expect cracker.is_sound()
}

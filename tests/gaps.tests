// A merge makes room and reclaims it without moving much, and loses no reading that it sets aside.
import random
import /cracking { Bound, Cracker, Stats }
import /src/pieces
import /test/support/readings { shuffled }
import ./support/crackers { cost_of, cracker_with_zeros_set_aside, query_list, range_list }

test "an insertion makes room from its neighbor, whose readings come back exactly as they were" {
  var cracker = cracker_with_zeros_set_aside()
  expect cracker.stats() is Stats { shifts: 1, pending: 0, slots: 6, .. }
  reciprocals = range_list(edit cracker, 0.0, 0.5).map(zero => 1.0 / zero)
  expect reciprocals.sorted() == [-F64.infinity(), F64.infinity()]
}

test "a reading that was set aside can be deleted, but only once" {
  var cracker = cracker_with_zeros_set_aside()
  deletes = each(1, 2, 3)
  for _ in 0..deletes { cracker.delete(0.0) }
  cracker.insert(0.0)
  expect range_list(edit cracker, 0.0, 1.0).size == if deletes == 1 { 2 } else { 1 }
}

// Taking each slot from the top of the array would shift about 250,000 pieces or more.
test "a stream of insertions doesn't keep shifting every piece above them" {
  var cracker = Cracker.new(shuffled(10_000)), rng = random.new(1)
  for low in 0..10_000 by 20 { _ = cost_of(edit cracker, low, low + 20) }
  pieces_in_use = each(1, 500)
  for _ in 0..1000 {
    low = 20 * rng.below(pieces_in_use)
    cracker.insert(low)
    expect cost_of(edit cracker, low, low + 20) == 0
  }

  expect cracker.stats().shifts < 50_000
  expect cracker.stats().slots <= 11_000 + 11_000 / 8
}

// Each reading that's set aside makes it slower to set aside the next. So however long a feed has
// run, there should be about as few as the table's cap, or a small share of the array.
test "feeds in any number of places don't pile up readings that are set aside" (seed: u32) {
  var rng = random.new(seed)
  (places, cap) = (rng.between(1, 5), rng.between(16, 200))
  readings = List.filled_by(rng.below(20_000), _ => (rng.below(places), rng.below(1000)))
  batches = List.filled_by(places, _ => rng.between(1, 20) * [1, -1][rng.below(2)])
  is_top_open = rng.chance(0.25)
  var cracker = Cracker.new(readings, cap, seed)
  for round in 0..100 {
    for place, batch in batches {
      first = if batch > 0 { 1000 + round * batch } else { (round + 1) * batch }
      new = List.filled_by(batch.abs(), at => (place, first + at))
      for reading in new { cracker.insert(reading) }
      is_open = is_top_open and place == places - 1 and batch > 0
      high: Bound<(Int, Int)> = if is_open { :unbounded } else { :including(new[new.size - 1]) }
      expect query_list(edit cracker, :including(new[0]), high).sorted() == new
      expect pieces.set_aside(cracker.array.pieces).size <= cap + cracker.stats().slots / 100
    }
  }
}

test "a window that slides along reuses the slots that it leaves behind" {
  var cracker = Cracker.new(shuffled(200), max_boundaries: 16)
  for oldest in 0..3000 {
    cracker.delete(oldest)
    cracker.insert(oldest + 200)
    expect range_list(edit cracker, oldest, oldest + 2) == [oldest + 1]
    expect range_list(edit cracker, oldest + 200, oldest + 201) == [oldest + 200]
    expect cracker.stats().slots <= 200 + 200 / 4 + 16
  }
}

test "deleting most of the readings gives their slots back" {
  var cracker = Cracker.new(shuffled(1000))
  for reading in 0..900 { cracker.delete(reading) }
  expect range_list(edit cracker, 0, 950).size == 50
  expect cracker.stats().slots == 100
}

// Rule 3: repeating a call straight away moves nothing. The generated runs repeat every call too.
import /cracking { Bound, Cracker, Stats }
import /test/support/readings { scrambled, shuffled }
import ./support/crackers { TooMany, query_list, range_list, share_of_all }

test "a query whose closure fails has done its work, so a repeat moves nothing" {
  var cracker = Cracker<Int>.new([3, 1, 2])
  for reading in [2, 9] { cracker.insert(reading) }
  expect cracker.range(1, 3, found => if found.size > 1 { fail TooMany {} }) fails TooMany {}
  before = cracker.stats()
  expect before is Stats { boundaries: 2, pending: 1, .. }
  expect range_list(edit cracker, 1, 3).sorted() == [1, 2, 2] and cracker.stats() == before
}

test "a repeated call by rank moves nothing at a cap of 4, and is still right at less" {
  set_time_limit(60s)
  cap = each(4, 3, 2)
  var cracker = Cracker.new(scrambled(1_000_000), cap)
  (low, high): (Bound<Int>, Bound<Int>) = (:including(1000), :excluding(901_000))
  expect cracker.percentile(low, high, 1, 2) == 450_999
  var before = cracker.stats()
  expect cracker.percentile(low, high, 1, 2) == 450_999
  expect before.boundaries <= cap and cracker.stats().boundaries <= cap
  expect cap < 4 or cracker.stats() == before

  first = cracker.greatest(low, high, 10, found => copy found)
  before = cracker.stats()
  second = cracker.greatest(low, high, 10, found => copy found)
  expect first.sorted() == List.filled_by(10, at => 900_990 + at)
    and second.sorted() == first.sorted()
  expect before.boundaries <= cap and cracker.stats().boundaries <= cap
  expect cap < 4 or second == first and cracker.stats() == before
}

test "the boundaries around a rank are kept even if the table has only one other" {
  var cracker = Cracker.new(shuffled(100), max_boundaries: 4)
  _ = query_list(edit cracker, :unbounded, :excluding(each(5, 30, 95)))
  expect cracker.at_rank(:including(10), :excluding(90), 40) == 50
  before = copy cracker
  expect cracker.at_rank(:including(10), :excluding(90), 40) == 50
  expect cracker == before
}

test "a median after deletions keeps to a cap of 4, and a repeat moves nothing" {
  set_time_limit(60s)
  var cracker = Cracker.new(scrambled(1_000_000), 4)
  for j in 0..1000 { cracker.delete(1000 * j) }
  expect share_of_all(edit cracker, 1, 2) == 499_999 and cracker.stats().boundaries <= 4
  before = copy cracker
  expect share_of_all(edit cracker, 1, 2) == 499_999 and cracker == before
  expect cracker.live_count() == 999_000
}

// Rule 11: the count is exactly the number of live readings.
import /cracking { Bound, Cracker, Unordered }
import /test/support/readings { scrambled }
import ./support/crackers {
  cracker_with_zeros_set_aside, nan, query_list, range_list, share_of_all,
}
import ./support/plans { Action, expect_every_plan_agrees }

test "the count starts at 0 if there are no readings" {
  var cracker = Cracker<Int>.new([])
  expect cracker.live_count() == 0
  cracker.insert(7)
  expect cracker.live_count() == 1
}

test "the count has every copy, whether it's waiting or merged" {
  var cracker = Cracker<Int>.new([40, 10, 30, 20, 20])
  expect cracker.live_count() == 5
  for reading in [20, 25, 25] { cracker.insert(reading) }
  expect cracker.live_count() == 8 and cracker.live_count() == 8
  expect range_list(edit cracker, 20, 30).sorted() == [20, 20, 20, 25, 25]
  expect cracker.live_count() == 8
}

test "the count follows deletions that a query has merged" {
  var cracker = Cracker<Int>.new([5, 5, 9, 100])
  for reading in [5, 9] { cracker.delete(reading) }
  expect query_list(edit cracker, :unbounded, :unbounded).sorted() == [5, 100]
  expect cracker.live_count() == 2
  cracker.insert(9)
  expect cracker.live_count() == 3
}

test "a deletion that's waiting counts only if a copy was live, and goes on waiting" {
  var cracker = Cracker<Int>.new([5, 5, 9, 100])
  _ = query_list(edit cracker, :unbounded, each(Bound.unbounded, :including(5), :excluding(5)))
  before = copy cracker.array.pieces
  for (reading, count) in [(7, 4), (5, 3), (5, 2), (5, 2), (9, 1), (200, 1)] {
    cracker.delete(reading)
    expect cracker.live_count() == count
  }

  cracker.insert(7)
  expect cracker.live_count() == 2
  expect cracker.array.pieces == before and cracker.stats().pending == 4
  expect query_list(edit cracker, :unbounded, :unbounded).sorted() == [7, 100]
}

test "the count is right however many changes, queries and stats come between two of them" {
  expect_every_plan_agrees(Action.all, steps: 5)
}

test "the count has the readings that are set aside, unless they're deleted" {
  var cracker = cracker_with_zeros_set_aside()
  expect cracker.live_count() == 6
  for count in [5, 4, 4] {
    cracker.delete(0.0)
    expect cracker.live_count() == count
  }
}

test "the count has both zeros and infinity, but not a change that was refused" {
  var cracker = Cracker<F64>.new([0.0, -0.0, 1.5, F64.infinity()])
  expect cracker.live_count() == 4
  expect cracker.insert(nan) fails Unordered {}
  expect cracker.delete(nan) fails Unordered {}
  expect cracker.live_count() == 4
}

test "pairs are counted too" {
  var cracker = Cracker<(Int, Int)>.new([(1, 50), (2, 7), (2, 7)])
  cracker.insert((2, 7))
  expect cracker.live_count() == 4
}

test "the count is right at a cap of 2, among queries and calls by rank" {
  set_time_limit(60s)
  var cracker = Cracker.new(scrambled(1_000_000), 2)
  for reading in 0..1000 { cracker.delete(reading) }
  if each(false, true) { expect cracker.live_count() == 999_000 }
  expect range_list(edit cracker, 0, 1000).is_empty() and cracker.live_count() == 999_000
  expect share_of_all(edit cracker, 1, 2) == 500_499 and cracker.live_count() == 999_000
}

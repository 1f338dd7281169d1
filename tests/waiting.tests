// Rule 6: changes wait until a call's range includes them.
import /cracking { Cracker }
import ./support/crackers { greatest_of_all, query_list, range_list }

test "a deletion removes one copy, and waits for a query that includes it" {
  var cracker = Cracker<Int>.new([5, 1, 5, 9, 5])
  for reading in [5, 7, 9, 9] { cracker.delete(reading) }
  expect range_list(edit cracker, 0, 5) == [1] and cracker.stats().pending == 3
  expect query_list(edit cracker, :excluding(5), :excluding(9)) == []
    and cracker.stats().pending == 2
  expect range_list(edit cracker, 0, 10).sorted() == [1, 5, 5] and cracker.stats().pending == 0
}

test "an insertion stays out of the array until a query includes it" {
  var cracker = Cracker<Int>.new([9, 1])
  for reading in [5, 5, 7] { cracker.insert(reading) }
  expect range_list(edit cracker, 0, 5) == [1] and cracker.stats().slots == 2
  expect range_list(edit cracker, 0, 6).sorted() == [1, 5, 5] and cracker.stats().pending == 1
  expect range_list(edit cracker, 6, 10).sorted() == [7, 9] and cracker.stats().pending == 0
}

test "however many changes are waiting, a query merges only those in its range" {
  set_time_limit(120s)
  count = each(6000, 140_000)
  var cracker = Cracker<Int>.new([])
  for reading in 0..count { cracker.insert(reading) }
  expect range_list(edit cracker, 0, 10).size == 10
  expect cracker.stats().pending == count - 10 and cracker.stats().slots == 10
}

test "readings that come and go between queries leave nothing waiting" {
  var cracker = Cracker<Int>.new([])
  for newest in 0..5000 {
    cracker.insert(newest)
    if newest >= 1000 { cracker.delete(newest - 1000) }
    if newest % 300 == 0 { expect range_list(edit cracker, -2, -1).is_empty() }
  }

  expect cracker.stats().pending == 1000 and cracker.is_sound()
}

test "a percentile merges the changes in its range, and leaves the rest waiting" {
  var cracker = Cracker<Int>.new([5, 5, 9, 100])
  for reading in [7, 5, 5, 5] { cracker.delete(reading) }
  for reading in [5, 8, 200] { cracker.insert(reading) }
  cracker.delete(100)
  expect cracker.percentile(:including(0), :excluding(50), 1, 2) == 8
  expect cracker.stats().pending == 2
  for rank, reading in [5, 8, 9] {
    expect cracker.at_rank(:including(0), :excluding(50), rank) == reading
  }

  expect greatest_of_all(edit cracker, 2) == [9, 200] and cracker.stats().pending == 0
}

test "a rank that gives nothing still merges the changes in its range" {
  var cracker = Cracker<Int>.new([1])
  for reading in [2, 9] { cracker.insert(reading) }
  expect cracker.at_rank(:unbounded, :excluding(5), each(-1, 2)) is none
  expect cracker.stats().pending == 1
}

test "asking for none of the least or greatest still merges the changes in the range" {
  var cracker = Cracker<Int>.new([1])
  for reading in [2, 9] { cracker.insert(reading) }
  expect cracker.least(:unbounded, :excluding(5), 0, found => found.size) == 0
  expect cracker.stats().pending == 1
  expect cracker.greatest(:including(5), :unbounded, 0, found => found.size) == 0
  expect cracker.stats().pending == 0 and cracker.live_count() == 3
}

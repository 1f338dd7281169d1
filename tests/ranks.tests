// Rule 10: a call by rank gives what sorting would.
import /cracking { Cracker }
import /test/support/readings { shuffled }
import ./support/crackers { TooMany, greatest_of_all, least_of_all, share_of_all }

test "a rank counts every copy, and one that's out of reach gives nothing" {
  var cracker = Cracker<Int>.new([40, 10, 30, 20, 20])
  for rank, reading in [10, 20, 20, 30, 40] {
    expect cracker.at_rank(:unbounded, :unbounded, rank) == reading
  }

  expect cracker.at_rank(:unbounded, :unbounded, each(5, -1, Int.max_value(), Int.min_value()))
    is none
  expect cracker.at_rank(:excluding(10), :including(30), 2) == 30
  expect cracker.at_rank(:excluding(10), :including(30), 3) is none
}

test "a rank is found in a large array, whatever its order and its ties" {
  values = each(1, 2, 3, 100, 5000)
  rising = List.filled_by(5000, at => at * values / 5000)
  var cracker = Cracker.new(each(rising, rising.reversed(), shuffled(5000).map(at => rising[at])))
  for rank in [2500, 2499, 0, 4999, 1666, 1667] {
    expect cracker.at_rank(:unbounded, :unbounded, rank) == rising[rank] and cracker.is_sound()
  }
}

test "infinities have ranks like any other reading" {
  infinity = F64.infinity()
  var cracker = Cracker<F64>.new([infinity, 1.5, -infinity, infinity])
  for (part, reading) in [(0, -infinity), (2, 1.5), (3, infinity)] {
    expect share_of_all(edit cracker, part, 4) == reading
  }

  cracker.delete(infinity)
  expect greatest_of_all(edit cracker, 2) == [1.5, infinity]
  expect cracker.at_rank(:excluding(infinity), :unbounded, 0) is none
}

test "a percentile is the least reading with that share at or below it" {
  var cracker = Cracker<Int>.new([40, 10, 30, 20, 20])
  for (part, reading) in [(0, 10), (20, 10), (21, 20), (60, 20), (61, 30), (100, 40)] {
    expect share_of_all(edit cracker, part, 100) == reading
  }

  expect cracker.percentile(:excluding(40), :unbounded, each(0, 1, 2), 2) is none
}

// As floats, 0.07 times 100 is a little over 7.
test "no rounding error moves a percentile" {
  var cracker = Cracker.new(List.filled_by(100, at => F64(at + 1)))
  expect share_of_all(edit cracker, 7, 100) == 7.0
  expect share_of_all(edit cracker, 70_000_000, 1_000_000_000) == 7.0
  expect share_of_all(edit cracker, 70_000_001, 1_000_000_000) == 8.0
}

test "a percentile and the greatest few can be of one sensor's readings" {
  var cracker =
    Cracker<(Int, Int)>.new([(1, 50), (2, 7), (1, 30), (2, 3), (3, 1), (2, 900), (2, 5)])
  expect cracker.percentile(:including((2, 0)), :excluding((3, 0)), 1, 2) == (2, 5)
  expect cracker.greatest(:including((2, 0)), :excluding((3, 0)), 2, found => found.sorted())
    == [(2, 7), (2, 900)]
}

test "the least or greatest few are exactly that many, even if the edge is among equal readings" {
  var cracker = Cracker<Int>.new([40, 10, 30, 20, 20])
  expect greatest_of_all(edit cracker, 3) == [20, 30, 40]
  expect least_of_all(edit cracker, 2) == [10, 20]
  expect greatest_of_all(edit cracker, each(9, Int.max_value())) == [10, 20, 20, 30, 40]
  expect least_of_all(edit cracker, 0) == []
}

test "a failure in the closure for the least or greatest few passes through" {
  var cracker = Cracker<Int>.new([3, 1, 2])
  expect cracker.least(:unbounded, :unbounded, 2, found => if found.size > 1 {
    fail TooMany {}
  }) fails TooMany {}

  expect cracker.greatest(:unbounded, :unbounded, 2, found => if found.size > 1 {
    fail TooMany {}
  }) fails TooMany {}

  expect least_of_all(edit cracker, 2) == [1, 2]
}

// A call that's given a NaN, a bad share or a negative count is refused, and changes nothing.
import /cracking { BadShare, Cracker, NegativeCount, Unordered }
import ./support/crackers { greatest_of_all, least_of_all, nan, range_list, share_of_all }

test "a NaN is refused, and changes nothing" {
  expect "{Unordered {}}".contains("NaN")
  expect Cracker<F64>.new([1.0, nan]) fails Unordered {}
  expect Cracker<(Int, F64)>.new([(1, nan)]) fails Unordered {}

  var cracker = Cracker<F64>.new([2.0, 1.0])
  before = copy cracker
  expect range_list(edit cracker, nan, 1.5) fails Unordered {}
  expect range_list(edit cracker, 1.5, nan) fails Unordered {}
  expect cracker.insert(nan) fails Unordered {}
  expect cracker.delete(nan) fails Unordered {}
  expect cracker == before
}

test "a NaN is found anywhere in a long list" {
  var readings = List.filled(140_000, 1.5)
  readings[each(0, 65_535, 65_536, 139_999)] = nan
  expect Cracker.new(readings) fails Unordered {}
}

test "a call by rank that's refused, or whose range is reversed, changes nothing" {
  var cracker = Cracker.new(List.filled_by(100, at => F64(at + 1)))
  cracker.insert(0.5)
  before = copy cracker
  for (part, whole) in [(3, 2), (-1, 2), (0, 0), (-1, -1), (1, 1_000_000_001)] {
    expect share_of_all(edit cracker, part, whole) fails BadShare { part, whole }
  }

  expect cracker.percentile(:including(60.0), :excluding(40.0), 3, 2) fails BadShare { .. }
  expect cracker.percentile(:including(nan), :unbounded, 1, 2) fails Unordered {}
  expect cracker.at_rank(:including(5.0), :excluding(nan), -1) fails Unordered {}
  expect greatest_of_all(edit cracker, -1) fails NegativeCount { count: -1 }
  expect least_of_all(edit cracker, -1) fails NegativeCount { count: -1 }
  expect cracker.least(:including(nan), :unbounded, 0, _ => {}) fails Unordered {}
  expect cracker.percentile(:including(60.0), :excluding(40.0), 1, 2) is none
  expect cracker.greatest(:including(60.0), :excluding(40.0), 3, found => found.size) == 0
  expect cracker == before and cracker.stats().pending == 1
  expect "{BadShare { part: 3, whole: 2 }}".starts_with("3 out of 2 ")
  expect "{NegativeCount { count: -1 }}".contains("-1")
}

// Rule 1: a query gives exactly the live readings in its range.
import random
import /cracking { Cracker }
import ./support/crackers { TooMany, query_list, range_list }
import ./support/plans { expect_every_plan_agrees }

test "each kind of bound" {
  var cracker = Cracker<Int>.new([3, 1, 2, 4, 2, 3])
  expect range_list(edit cracker, 2, 4).sorted() == [2, 2, 3, 3]
  expect query_list(edit cracker, :excluding(2), :including(4)).sorted() == [3, 3, 4]
  expect query_list(edit cracker, :including(2), :including(2)) == [2, 2]
  expect query_list(edit cracker, :unbounded, :excluding(2)) == [1]
  expect query_list(edit cracker, :excluding(3), :unbounded) == [4]
  expect query_list(edit cracker, :unbounded, :unbounded).size == 6
}

test "an empty or reversed range has no readings, and costs nothing" {
  var cracker = Cracker<Int>.new([3, 1, 2])
  expect range_list(edit cracker, 2, 2).is_empty()
  expect range_list(edit cracker, 3, 1).is_empty()
  expect query_list(edit cracker, :excluding(2), :excluding(2)).is_empty()
  expect cracker.stats().partitioned == 0
}

test "the least and greatest values of a type can be found" {
  (least, greatest) = (Int.min_value(), Int.max_value())
  var cracker = Cracker<Int>.new([greatest, 0, least])
  expect query_list(edit cracker, :including(greatest), :including(greatest)) == [greatest]
  expect range_list(edit cracker, least, greatest).sorted() == [least, 0]
}

test "a tuple carries a row number along with its value" {
  var cracker = Cracker<(F32, u32)>.new([(2.5, 0), (0.5, 1), (2.5, 2), (3.0, 3)])
  expect range_list(edit cracker, (1.0, 0), (3.0, 0)).map(reading => reading.1).sorted() == [0, 2]
}

test "thousands of (float, row) readings can be queried and changed" {
  var rng = random.new(1)
  var live = List.filled_by(3000, row => (F64(rng.between(-40, 40)) / 4.0, row))
  var cracker = Cracker.new(live, max_boundaries: 16)
  for row in 3000..3040 {
    cracker.delete(live.swap_remove(rng.below(live.size)))
    live.push((rng.normal(), row))
    cracker.insert(live[live.size - 1])

    low = 5.0 * rng.normal()
    expected = live.filter(((value, _)) => low <= value < low + 2.0)
    expect range_list(edit cracker, (low, 0), (low + 2.0, 0)).sorted() == expected.sorted()
  }
}

test "floats are compared by value, with both zeros equal" {
  infinity = F64.infinity()
  var cracker = Cracker<F64>.new([infinity, 0.0, -infinity, -0.0, 1.5])
  expect range_list(edit cracker, 0.0, infinity).sorted() == [0.0, 0.0, 1.5]
  expect query_list(edit cracker, :excluding(-0.0), :unbounded).sorted() == [1.5, infinity]
  expect range_list(edit cracker, -infinity, -0.0) == [-infinity]
}

test "deleting an absent -0.0 doesn't turn a later 0.0 into one" {
  var cracker = Cracker<F64>.new([])
  cracker.delete(-0.0)
  cracker.insert(0.0)
  expect range_list(edit cracker, -1.0, 1.0).map(zero => 1.0 / zero) == [F64.infinity()]
}

test "zeros that wait together all come back with the sign of the oldest" {
  (oldest, later) = each((-0.0, 0.0), (0.0, -0.0))
  var cracker = Cracker<F64>.new([])
  for zero in [oldest, later, later] { cracker.insert(zero) }
  expect query_list(edit cracker, :unbounded, :unbounded).map(zero => zero.bits())
    == List.filled(3, oldest.bits())
}

// Equal readings can differ in their bits, which `==` and the claims don't see.
test "a query gives only readings that were put in since their value last ran out" (seed: u32) {
  var rng = random.new(seed), cracker = Cracker<(F64, F64)>.new([])
  var live = 0, given = List<(u64, u64)>()
  for _ in 0..40 {
    (a, b) = ([0.0, -0.0][rng.below(2)], [0.0, -0.0][rng.below(2)])
    match rng.below(7) {
      0 | 1 => {
        cracker.insert((a, b))
        given.push((a.bits(), b.bits()))
        live += 1
      }
      2..=4 => {
        cracker.delete((a, b))
        live -= Int(live > 0)
        if live == 0 { given.clear() }
      }
      5 => expect range_list(edit cracker, (1.0, 0.0), (2.0, 0.0)).is_empty()
      else => {
        found = query_list(edit cracker, :unbounded, :unbounded)
        expect found.size == live and found.all(((x, y)) => given.has((x.bits(), y.bits())))
      }
    }
  }
}

test "changes count in the order they were made, whenever they're merged" {
  expect_every_plan_agrees([:insert, :delete, :query], steps: 6)
}

// Those copies take two tallies, just where the waiting changes are divided into blocks.
test "deletions find all of a value's waiting insertions, even if there are tens of thousands" {
  common = each(255, 499)
  var cracker = Cracker<Int>.new([])
  for reading in 0..1000 {
    for _ in 0..(if reading == common { 70_000 } else { 1 }) { cracker.insert(reading) }
  }

  expect range_list(edit cracker, 2000, 2001).is_empty()
  for _ in 0..66_000 { cracker.delete(common) }
  expect cracker.range(common, common + 1, found => found.size) == 4000
}

// Asking for the stats makes the first changes older. The later ones take two tallies.
test "tens of thousands of changes to one value add to its older ones in the right order" {
  var cracker = Cracker<Int>.new([5, 5])
  cracker.insert(5)
  expect cracker.stats().pending == 1
  for _ in 0..70_000 { cracker.delete(5) }
  for _ in 0..70_000 { cracker.insert(5) }
  var counted = copy cracker
  expect counted.live_count() == 70_000
  expect cracker.range(5, 6, found => found.size) == 70_000
}

test "a copy of a cracker has its own readings and its own waiting changes" {
  var original = Cracker<Int>.new([3, 1, 2])
  original.insert(5)
  original.delete(1)
  var other = copy original
  other.delete(3)
  expect query_list(edit other, :unbounded, :unbounded).sorted() == [2, 5]
  expect original.stats().pending == 2
  expect query_list(edit original, :unbounded, :unbounded).sorted() == [2, 3, 5]
}

test "a failure in the caller's closure passes through, and does no harm" {
  var cracker = Cracker<Int>.new([3, 1, 2])
  expect cracker.range(1, 3, found => if found.size > 1 { fail TooMany {} }) fails TooMany {}
  expect range_list(edit cracker, 1, 3).sorted() == [1, 2]
}

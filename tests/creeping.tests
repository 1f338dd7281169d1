// Rule 7: creeping queries stay cheap. test/creeping.stet checks that on large arrays.
import random
import /cracking { Cracker }
import /test/support/asking { Direction }
import /test/support/readings { shuffled }
import ./support/crackers { range_list }

// Without random splits, each of these would partition the array 250 times over.
test "creeping queries cost about as much as one sort" {
  size = 20_000
  rising = List.filled_by(size, at => at)
  var cracker = Cracker.new(each(shuffled(size), rising, rising.reversed()), each(32, 1000))
  direction = each(Direction.all)
  for step in 0..500 {
    low = 40 * direction.position(step, 500)
    expect range_list(edit cracker, low, low + 40).sorted() == rising[low..low + 40]
  }

  expect cracker.stats().partitioned < 25 * size
}

test "creeping stays cheap at the least cap that promises it, whatever the seed" (seed: u32) {
  size = 20_000
  readings = shuffled(size)
  for direction in Direction.all {
    var cracker = Cracker.new(readings, max_boundaries: 16, seed: seed)
    for step in 0..500 {
      low = 40 * direction.position(step, 500)
      expect cracker.range(low, low + 40, found => found.size) == 40
    }

    expect cracker.stats().partitioned < 50 * size
  }
}

test "queries that creep toward a very common value don't keep scanning its copies" {
  var cracker = Cracker.new(List.filled(10_000, 0))
  side = each(-1, 1)
  for distance in reverse 1..200 {
    expect range_list(edit cracker, side * distance * 2, side * distance * 2 + 1).is_empty()
  }

  expect cracker.stats().partitioned == 10_000
}

test "scattered queries need only occasional random splits" {
  var cracker = Cracker.new(shuffled(100_000)), rng = random.new(1)
  for _ in 0..100 {
    low = rng.below(100_000)
    _ = range_list(edit cracker, low, low + 10)
  }

  expect 0 < cracker.stats().random_splits < 40
}

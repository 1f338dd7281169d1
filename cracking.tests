import random
import ./src/cuts { Range }
import ./src/pieces
import ./test/support/asking { Direction }
import ./test/support/readings { scramble, scrambled, shuffled }
import ./tests/support/crackers {
  TooMany, cost_of, cracker_with_zeros_set_aside, greatest_of_all, least_of_all, nan, peek,
  query_list, range_list, share_of_all,
}
import ./tests/support/ranges { is_in_piece, is_inside }
import ./tests/support/rank_calls { any_rank_call }
import ./tests/support/runs { expect_fair_share_kept }

test "there's no initial sort" {
  readings = shuffled(each(10, 70_000))
  var cracker = Cracker.new(readings)
  expect query_list(edit cracker, :unbounded, :unbounded) == readings
  expect cracker.stats() is Stats { boundaries: 0, partitioned: 0, .. }
}

test "each kind of bound" {
  var cracker = Cracker<Int>.new([3, 1, 2, 4, 2, 3])
  expect range_list(edit cracker, 2, 4).sorted() == [2, 2, 3, 3]
  expect query_list(edit cracker, :excluding(2), :including(4)).sorted() == [3, 3, 4]
  expect query_list(edit cracker, :including(2), :including(2)) == [2, 2]
  expect query_list(edit cracker, :unbounded, :excluding(2)) == [1]
  expect query_list(edit cracker, :excluding(3), :unbounded) == [4]
  expect query_list(edit cracker, :unbounded, :unbounded).size == 6
}

test "an empty or reversed range has no readings, and costs nothing" {
  var cracker = Cracker<Int>.new([3, 1, 2])
  expect range_list(edit cracker, 2, 2).is_empty()
  expect range_list(edit cracker, 3, 1).is_empty()
  expect query_list(edit cracker, :excluding(2), :excluding(2)).is_empty()
  expect cracker.stats().partitioned == 0
}

test "the least and greatest values of a type can be found" {
  (least, greatest) = (Int.min_value(), Int.max_value())
  var cracker = Cracker<Int>.new([greatest, 0, least])
  expect query_list(edit cracker, :including(greatest), :including(greatest)) == [greatest]
  expect range_list(edit cracker, least, greatest).sorted() == [least, 0]
}

test "floats are compared by value, with both zeros equal" {
  infinity = F64.infinity()
  var cracker = Cracker<F64>.new([infinity, 0.0, -infinity, -0.0, 1.5])
  expect range_list(edit cracker, 0.0, infinity).sorted() == [0.0, 0.0, 1.5]
  expect query_list(edit cracker, :excluding(-0.0), :unbounded).sorted() == [1.5, infinity]
  expect range_list(edit cracker, -infinity, -0.0) == [-infinity]
}

test "deleting an absent -0.0 doesn't turn a later 0.0 into one" {
  var cracker = Cracker<F64>.new([])
  cracker.delete(-0.0)
  cracker.insert(0.0)
  expect range_list(edit cracker, -1.0, 1.0).map(zero => 1.0 / zero) == [F64.infinity()]
}

test "a tuple carries a row number along with its value" {
  var cracker = Cracker<(F32, u32)>.new([(2.5, 0), (0.5, 1), (2.5, 2), (3.0, 3)])
  expect range_list(edit cracker, (1.0, 0), (3.0, 0)).map(reading => reading.1).sorted() == [0, 2]
}

test "thousands of (float, row) readings can be queried and changed" {
  var rng = random.new(1)
  var live = List.filled_by(3000, row => (F64(rng.between(-40, 40)) / 4.0, row))
  var cracker = Cracker.new(live, max_boundaries: 16)
  for row in 3000..3040 {
    cracker.delete(live.swap_remove(rng.below(live.size)))
    live.push((rng.normal(), row))
    cracker.insert(live[live.size - 1])

    low = 5.0 * rng.normal()
    expected = live.filter(((value, _)) => low <= value < low + 2.0)
    expect range_list(edit cracker, (low, 0), (low + 2.0, 0)).sorted() == expected.sorted()
  }
}

test "a NaN is refused, and changes nothing" {
  expect "{Unordered {}}".contains("NaN")
  expect Cracker<F64>.new([1.0, nan]) fails Unordered {}
  expect Cracker<(Int, F64)>.new([(1, nan)]) fails Unordered {}

  var cracker = Cracker<F64>.new([2.0, 1.0])
  before = copy cracker
  expect range_list(edit cracker, nan, 1.5) fails Unordered {}
  expect range_list(edit cracker, 1.5, nan) fails Unordered {}
  expect cracker.insert(nan) fails Unordered {}
  expect cracker.delete(nan) fails Unordered {}
  expect cracker == before
}

test "a NaN is found anywhere in a long list" {
  var readings = List.filled(140_000, 1.5)
  readings[each(0, 65_535, 65_536, 139_999)] = nan
  expect Cracker.new(readings) fails Unordered {}
}

test "a failure in the caller's closure passes through, and does no harm" {
  var cracker = Cracker<Int>.new([3, 1, 2])
  expect cracker.range(1, 3, found => if found.size > 1 { fail TooMany {} }) fails TooMany {}
  expect range_list(edit cracker, 1, 3).sorted() == [1, 2]
}

test "a query partitions only the pieces that contain its bounds" {
  var cracker = Cracker.new(shuffled(1000))
  for bound in [100, 300, 600, 650] { _ = query_list(edit cracker, :unbounded, :excluding(bound)) }
  before = query_list(edit cracker, :unbounded, :unbounded)
  partitioned = cracker.stats().partitioned

  expect range_list(edit cracker, 200, 620).size == 420
  expect cracker.stats().partitioned == partitioned + 200 + 50
  after = query_list(edit cracker, :unbounded, :unbounded)
  expect after[..100] == before[..100] and after[650..] == before[650..]
  expect after[300..600] == before[300..600]
}

test "a table at or near its cap doesn't make a query partition any more" {
  var cracker = Cracker.new(shuffled(1000), max_boundaries: each(4, 3, 2))
  _ = cost_of(edit cracker, 400, 410)
  expect cost_of(edit cracker, 400, 405) == 10
}

// Without random splits, each of these would partition the array 250 times over.
test "creeping queries cost about as much as one sort" {
  size = 20_000
  rising = List.filled_by(size, at => at)
  var cracker = Cracker.new(each(shuffled(size), rising, rising.reversed()), each(32, 1000))
  direction = each(Direction.all)
  for step in 0..500 {
    low = 40 * direction.position(step, 500)
    expect range_list(edit cracker, low, low + 40).sorted() == rising[low..low + 40]
  }

  expect cracker.stats().partitioned < 25 * size
}

test "creeping stays cheap at the least cap that promises it, whatever the seed" (seed: u32) {
  size = 20_000
  readings = shuffled(size)
  for direction in Direction.all {
    var cracker = Cracker.new(readings, max_boundaries: 16, seed: seed)
    for step in 0..500 {
      low = 40 * direction.position(step, 500)
      expect cracker.range(low, low + 40, found => found.size) == 40
    }

    expect cracker.stats().partitioned < 50 * size
  }
}

test "queries that creep toward a very common value don't keep scanning its copies" {
  var cracker = Cracker.new(List.filled(10_000, 0))
  side = each(-1, 1)
  for distance in reverse 1..200 {
    expect range_list(edit cracker, side * distance * 2, side * distance * 2 + 1).is_empty()
  }

  expect cracker.stats().partitioned == 10_000
}

test "scattered queries need only occasional random splits" {
  var cracker = Cracker.new(shuffled(100_000)), rng = random.new(1)
  for _ in 0..100 {
    low = rng.below(100_000)
    _ = range_list(edit cracker, low, low + 10)
  }

  expect 0 < cracker.stats().random_splits < 40
}

test "a range that stays in use is remembered, and one that doesn't is forgotten" {
  var cracker = Cracker.new(shuffled(10_000), max_boundaries: 32), rng = random.new(1)
  _ = cost_of(edit cracker, 2000, 2100)
  _ = cost_of(edit cracker, 7000, 7100)
  for _ in 0..300 {
    low = rng.below(10_000)
    _ = cost_of(edit cracker, low, low + 7)
    expect cost_of(edit cracker, 7000, 7100) == 0
    expect cracker.stats().boundaries <= 32
  }

  expect cost_of(edit cracker, 2000, 2100) > 0
  expect cracker.stats().boundaries >= 16 and cracker.stats().forgotten > 500
}

test "an old boundary between large pieces outlasts newer ones between tiny pieces" {
  var cracker = Cracker.new(shuffled(10_000), max_boundaries: 32)
  _ = cost_of(edit cracker, 200, 5000)
  for low in 0..199 { _ = cost_of(edit cracker, low, low + 1) }
  expect cracker.stats().forgotten > 150
  expect cost_of(edit cracker, 200, 5000) == 0
}

test "the query that takes the table over a cap of 400 forgets only part of it" {
  var cracker = Cracker.new(scrambled(1000), max_boundaries: 400)
  for high in 2..=800 by 2 {
    cracker.query(:unbounded, :excluding(high), _ => {})
  }

  expect cracker.stats() is Stats { boundaries: 400, forgotten: 0, .. }
  cracker.query(:unbounded, :excluding(802), _ => {})
  expect 280 <= cracker.stats().boundaries <= 400
}

test "a table whose boundaries are all equally useful doesn't lose them all at once" {
  var cracker = Cracker<Int>.new([], max_boundaries: 400)
  for high in 0..401 {
    cracker.query(:unbounded, :excluding(high), _ => {})
  }

  expect 280 <= cracker.stats().boundaries <= 400
}

test "the table stays within 128 of its cap, even on readings that were made to fool the seed" {
  seed = each(u64(0), 1)
  readings = pieces.hostile_readings(200, seed)
  var cracker = Cracker.new(readings, max_boundaries: 2, seed: seed)
  expect query_list(edit cracker, :including(-1), :unbounded).sorted() == readings.sorted()

  // Nothing is forgotten until the last split, so the table held all of these at once.
  Stats { boundaries, forgotten, random_splits, .. } = cracker.stats()
  expect boundaries <= 2 and boundaries + forgotten <= 2 + 128
  expect random_splits > 50
}

test "a deletion removes one copy, and waits for a query that includes it" {
  var cracker = Cracker<Int>.new([5, 1, 5, 9, 5])
  for reading in [5, 7, 9, 9] { cracker.delete(reading) }
  expect range_list(edit cracker, 0, 5) == [1] and cracker.stats().pending == 3
  expect query_list(edit cracker, :excluding(5), :excluding(9)) == []
    and cracker.stats().pending == 2
  expect range_list(edit cracker, 0, 10).sorted() == [1, 5, 5] and cracker.stats().pending == 0
}

test "an insertion stays out of the array until a query includes it" {
  var cracker = Cracker<Int>.new([9, 1])
  for reading in [5, 5, 7] { cracker.insert(reading) }
  expect range_list(edit cracker, 0, 5) == [1] and cracker.stats().slots == 2
  expect range_list(edit cracker, 0, 6).sorted() == [1, 5, 5] and cracker.stats().pending == 1
  expect range_list(edit cracker, 6, 10).sorted() == [7, 9] and cracker.stats().pending == 0
}

test "readings that come and go between queries leave nothing waiting" {
  var cracker = Cracker<Int>.new([])
  for newest in 0..5000 {
    cracker.insert(newest)
    if newest >= 1000 { cracker.delete(newest - 1000) }
    if newest % 300 == 0 { expect range_list(edit cracker, -2, -1).is_empty() }
  }

  expect cracker.stats().pending == 1000 and cracker.is_sound()
}

test "the stats can be watched after each of 40,000 insertions" {
  set_time_limit(30s)
  var cracker = Cracker<Int>.new([])
  for k in 0..40_000 {
    cracker.insert(scramble(k, 40_000))
    expect cracker.stats() is Stats { pending, slots: 0, boundaries: 0, partitioned: 0, .. }
      and pending == k + 1
  }
}

test "the stats follow each change, and merge none" {
  var cracker = Cracker<Int>.new([5, 9])
  changes = [(7, true, 1), (7, false, 0), (7, false, 1), (7, true, 1), (5, false, 2)]
  for (reading, is_insert, pending) in changes {
    if is_insert { cracker.insert(reading) } else { cracker.delete(reading) }
    expect cracker.stats().pending == pending and cracker.stats().slots == 2
  }

  expect range_list(edit cracker, 0, 10).sorted() == [7, 9] and cracker.stats().pending == 0
}

// The claims take 0.0 and -0.0 for the same, and say nothing of the order within an answer.
test "the stats and the count don't change an answer, even in its order or its bits" (seed: u32) {
  var rng = random.new(seed), watched = Cracker<F64>.new([1.0, -0.0]), other = copy watched
  for _ in 0..100 {
    reading = [-1.0, -0.0, 0.0, 0.0, -0.0, 1.0][rng.below(6)]
    match rng.below(11) {
      0..=3 => {
        watched.insert(reading)
        other.insert(reading)
      }
      4..=6 => {
        watched.delete(reading)
        other.delete(reading)
      }
      7 | 8 => expect watched.stats() == peek(other)
      9 => _ = watched.live_count()
      else => {
        high = reading + F64(rng.between(1, 2))
        expect range_list(edit watched, reading, high).map(found => found.bits())
          == range_list(edit other, reading, high).map(found => found.bits())
      }
    }
  }
}

test "changes count in the order they were made, whenever they're merged" {
  for stored in 0..3 {
    for plan in 0..3.pow(6) {
      var cracker = Cracker.new(List.filled(stored, 5)), live = stored
      for step in 0..6 {
        match plan / 3.pow(step) % 3 {
          0 => {
            cracker.insert(5)
            live += 1
          }
          1 => {
            cracker.delete(5)
            live -= Int(live > 0)
          }
          else => expect range_list(edit cracker, 5, 6).size == live
        }
      }
    }
  }
}

// Equal readings can differ in their bits, which `==` and the claims don't see.
test "a query gives only readings that were put in since their value last ran out" (seed: u32) {
  var rng = random.new(seed), cracker = Cracker<(F64, F64)>.new([])
  var live = 0, given = List<(u64, u64)>()
  for _ in 0..40 {
    (a, b) = ([0.0, -0.0][rng.below(2)], [0.0, -0.0][rng.below(2)])
    match rng.below(7) {
      0 | 1 => {
        cracker.insert((a, b))
        given.push((a.bits(), b.bits()))
        live += 1
      }
      2..=4 => {
        cracker.delete((a, b))
        live -= Int(live > 0)
        if live == 0 { given.clear() }
      }
      5 => expect range_list(edit cracker, (1.0, 0.0), (2.0, 0.0)).is_empty()
      else => {
        found = query_list(edit cracker, :unbounded, :unbounded)
        expect found.size == live and found.all(((x, y)) => given.has((x.bits(), y.bits())))
      }
    }
  }
}

// Those copies take two tallies, just where the waiting changes are divided into blocks.
test "deletions find all of a value's waiting insertions, even if there are tens of thousands" {
  common = each(255, 499)
  var cracker = Cracker<Int>.new([])
  for reading in 0..1000 {
    for _ in 0..(if reading == common { 70_000 } else { 1 }) { cracker.insert(reading) }
  }

  expect range_list(edit cracker, 2000, 2001).is_empty()
  for _ in 0..66_000 { cracker.delete(common) }
  expect cracker.range(common, common + 1, found => found.size) == 4000
}

// Asking for the stats makes the first changes older. The later ones take two tallies.
test "tens of thousands of changes to one value add to its older ones in the right order" {
  var cracker = Cracker<Int>.new([5, 5])
  cracker.insert(5)
  expect cracker.stats().pending == 1
  for _ in 0..70_000 { cracker.delete(5) }
  for _ in 0..70_000 { cracker.insert(5) }
  var counted = copy cracker
  expect counted.live_count() == 70_000
  expect cracker.range(5, 6, found => found.size) == 70_000
}

// Taking each slot from the top of the array would shift about 250,000 pieces or more.
test "a stream of insertions doesn't keep shifting every piece above them" {
  var cracker = Cracker.new(shuffled(10_000)), rng = random.new(1)
  for low in 0..10_000 by 20 { _ = cost_of(edit cracker, low, low + 20) }
  pieces_in_use = each(1, 500)
  for _ in 0..1000 {
    low = 20 * rng.below(pieces_in_use)
    cracker.insert(low)
    expect cost_of(edit cracker, low, low + 20) == 0
  }

  expect cracker.stats().shifts < 50_000
  expect cracker.stats().slots <= 11_000 + 11_000 / 8
}

// Each reading that's set aside makes it slower to set aside the next. So however long a feed has
// run, there should be about as few as the table's cap, or a small share of the array.
test "feeds in any number of places don't pile up readings that are set aside" (seed: u32) {
  var rng = random.new(seed)
  (places, cap) = (rng.between(1, 5), rng.between(16, 200))
  readings = List.filled_by(rng.below(20_000), _ => (rng.below(places), rng.below(1000)))
  batches = List.filled_by(places, _ => rng.between(1, 20) * [1, -1][rng.below(2)])
  is_top_open = rng.chance(0.25)
  var cracker = Cracker.new(readings, cap, seed)
  for round in 0..100 {
    for place, batch in batches {
      first = if batch > 0 { 1000 + round * batch } else { (round + 1) * batch }
      new = List.filled_by(batch.abs(), at => (place, first + at))
      for reading in new { cracker.insert(reading) }
      is_open = is_top_open and place == places - 1 and batch > 0
      high: Bound<(Int, Int)> = if is_open { :unbounded } else { :including(new[new.size - 1]) }
      expect query_list(edit cracker, :including(new[0]), high).sorted() == new
      expect pieces.set_aside(cracker.array.pieces).size <= cap + cracker.stats().slots / 100
    }
  }
}

// What a feed does at each step, to readings that are a run of whole numbers.
type Feed = rise | fall | drop_least | drop_greatest | slide_up | slide_down

// What's asked after each of its steps.
type Habit = median | near_top | least | greatest | newest | up_to_newest | from_newest

// The live readings are the numbers from `low` up to `high`, and `newest` has just come or gone.
data Window { low: Int, high: Int, newest: Int = 0 }

fn Window.step(edit self, edit cracker: Cracker<Int>, feed: Feed) {
  if feed is :drop_least | :slide_up {
    (@newest, @low) = (@low, @low + 1)
    cracker.delete(@newest)
  } else if feed is :drop_greatest | :slide_down {
    (@newest, @high) = (@high - 1, @high - 1)
    cracker.delete(@newest)
  }

  if feed is :rise | :slide_up {
    (@newest, @high) = (@high, @high + 1)
    cracker.insert(@newest)
  } else if feed is :fall | :slide_down {
    (@newest, @low) = (@low - 1, @low - 1)
    cracker.insert(@newest)
  }
}

// Checks the answer, and returns the range that was asked about.
fn Window.ask(self, edit cracker: Cracker<Int>, habit: Habit) -> Range<Int> {
  (first, end): (Int?, Int?) = match habit {
    :median | :near_top | :least | :greatest => (none, none)
    :newest => (@newest, @newest + 1)
    :up_to_newest => (none, @newest + 1)
    :from_newest => (@newest, none)
  }

  low = first.map(value => Bound<Int>.including(value)) else :unbounded
  high = end.map(value => Bound<Int>.excluding(value)) else :unbounded
  match habit {
    :median => expect share_of_all(edit cracker, 1, 2) == @low + (@high - @low - 1) / 2
    :near_top => expect cracker.at_rank(low, high, @high - @low - 50) == @high - 50
    :least => expect least_of_all(edit cracker, 2) == [@low, @low + 1]
    :greatest => expect greatest_of_all(edit cracker, 2) == [@high - 2, @high - 1]
    :newest | :up_to_newest | :from_newest => expect cracker.query(low, high, found => found.size)
      == min(end else @high, @high) - max(first else @low, @low)
  }

  range_of_bounds(low, high)
}

// A merge takes time for each piece in its range, and for each that it shifts. Those mustn't grow
// with the length of the feed, or with the queries that came before it.
test "a feed's merges soon have only a few hundred pieces to deal with" (seed: u32) {
  set_time_limit(120s)
  var rng = random.new(seed), window = Window { low: 0, high: 3000 }
  (feed, habit) = (Feed.all[rng.below(Feed.all.size)], Habit.all[rng.below(Habit.all.size)])
  var cracker = Cracker.new(shuffled(window.high), seed: seed)
  for _ in 0..rng.below(2) * 1000 {
    low = rng.between(-3000, 6000)
    cracker.range(low, low + 1, _ => {})
  }

  for _ in 0..1500 {
    window.step(edit cracker, feed)
    _ = window.ask(edit cracker, habit)
  }

  (steps, shifts) = (500, cracker.stats().shifts)
  var range = Range<Int> { low: none, high: none }
  for _ in 0..steps {
    window.step(edit cracker, feed)
    range = window.ask(edit cracker, habit)
  }

  (views, stats) = (pieces.views(cracker.array.pieces), cracker.stats())
  in_range = views.count(piece => piece.range.high is some(cut) and is_inside(cut, range))
  expect in_range < 400 and stats.shifts - shifts < 400 * steps
  expect stats.boundaries == views.size - 1 and cracker.is_sound()
}

// Has a boundary at every tenth value.
fn finely_divided(size: Size) -> Cracker<Int> {
  var cracker = Cracker.new(shuffled(size))
  for low in 0..size by 20 { _ = cost_of(edit cracker, low, low + 10) }
  cracker
}

test "a feed forgets idle boundaries, but not those in use or those that it never visits" {
  var cracker = finely_divided(10_000)
  for newest in 10_000..12_000 {
    cracker.insert(newest)
    expect cracker.query(:including(5000), :unbounded, found => found.size) == newest - 4999
    expect cost_of(edit cracker, 7000, 7010) == 0
  }

  expect cracker.stats().forgotten > 450
  for low in 0..5000 by 10 { expect cost_of(edit cracker, low, low + 10) == 0 }
}

test "however long a feed runs, it doesn't join idle pieces into a large one" {
  var cracker = finely_divided(40_000)
  for _ in 0..20_000 {
    cracker.insert(40_000)
    cracker.query(:unbounded, :unbounded, _ => {})
  }

  views = pieces.views(cracker.array.pieces)
  expect views.size < 100
  expect views.all(piece => piece.readings.size < 6000 or piece.readings.has(40_000))
}

// A query can't make these again, since they aren't its bounds.
test "a feed doesn't forget the boundaries that keep its searches for deletions short" {
  var cracker = finely_divided(10_000)
  before = cracker.stats()
  for round in 0..300 {
    for reading in round % 10..10_000 by 10 {
      cracker.delete(reading)
      cracker.insert(reading)
    }

    expect cracker.query(:unbounded, :unbounded, found => found.size) == 10_000
  }

  expect cracker.stats().boundaries == before.boundaries
}

test "an insertion makes room from its neighbor, whose readings come back exactly as they were" {
  var cracker = cracker_with_zeros_set_aside()
  expect cracker.stats() is Stats { shifts: 1, pending: 0, slots: 6, .. }
  reciprocals = range_list(edit cracker, 0.0, 0.5).map(zero => 1.0 / zero)
  expect reciprocals.sorted() == [-F64.infinity(), F64.infinity()]
}

test "a reading that was set aside can be deleted, but only once" {
  var cracker = cracker_with_zeros_set_aside()
  deletes = each(1, 2, 3)
  for _ in 0..deletes { cracker.delete(0.0) }
  cracker.insert(0.0)
  expect range_list(edit cracker, 0.0, 1.0).size == if deletes == 1 { 2 } else { 1 }
}

test "a window that slides along reuses the slots that it leaves behind" {
  var cracker = Cracker.new(shuffled(200), max_boundaries: 16)
  for oldest in 0..3000 {
    cracker.delete(oldest)
    cracker.insert(oldest + 200)
    expect range_list(edit cracker, oldest, oldest + 2) == [oldest + 1]
    expect range_list(edit cracker, oldest + 200, oldest + 201) == [oldest + 200]
    expect cracker.stats().slots <= 200 + 200 / 4 + 16
  }
}

test "deleting most of the readings gives their slots back" {
  var cracker = Cracker.new(shuffled(1000))
  for reading in 0..900 { cracker.delete(reading) }
  expect range_list(edit cracker, 0, 950).size == 50
  expect cracker.stats().slots == 100
}

test "a rank counts every copy, and one that's out of reach gives nothing" {
  var cracker = Cracker<Int>.new([40, 10, 30, 20, 20])
  for rank, reading in [10, 20, 20, 30, 40] {
    expect cracker.at_rank(:unbounded, :unbounded, rank) == reading
  }

  expect cracker.at_rank(:unbounded, :unbounded, each(5, -1, Int.max_value(), Int.min_value()))
    is none
  expect cracker.at_rank(:excluding(10), :including(30), 2) == 30
  expect cracker.at_rank(:excluding(10), :including(30), 3) is none
}

test "a rank is found in a large array, whatever its order and its ties" {
  values = each(1, 2, 3, 100, 5000)
  rising = List.filled_by(5000, at => at * values / 5000)
  var cracker = Cracker.new(each(rising, rising.reversed(), shuffled(5000).map(at => rising[at])))
  for rank in [2500, 2499, 0, 4999, 1666, 1667] {
    expect cracker.at_rank(:unbounded, :unbounded, rank) == rising[rank] and cracker.is_sound()
  }
}

test "a rank that gives nothing still merges the changes in its range" {
  var cracker = Cracker<Int>.new([1])
  for reading in [2, 9] { cracker.insert(reading) }
  expect cracker.at_rank(:unbounded, :excluding(5), each(-1, 2)) is none
  expect cracker.stats().pending == 1
}

test "a query can use the boundaries that a rank has left" {
  var cracker = Cracker.new(shuffled(5000))
  expect cracker.at_rank(:unbounded, :unbounded, 1234) == 1234
  before = cracker.stats()
  expect before.partitioned > 5000 and before.random_splits > 0
  expect query_list(edit cracker, :including(1234), :including(1234)) == [1234]
  expect cracker.stats() == before
}

test "a call by rank stays within 128 of the cap too, when its bound has used up the splits" {
  readings = pieces.hostile_readings(200, 0)
  var cracker = Cracker.new(readings, max_boundaries: 2)
  expect cracker.at_rank(:including(-1), :unbounded, 700) == readings.sorted()[700]

  Stats { boundaries, forgotten, random_splits, .. } = cracker.stats()
  expect boundaries <= 2 and boundaries + forgotten <= 2 + 128
  expect random_splits > 50
}

test "a percentile is the least reading with that share at or below it" {
  var cracker = Cracker<Int>.new([40, 10, 30, 20, 20])
  for (part, reading) in [(0, 10), (20, 10), (21, 20), (60, 20), (61, 30), (100, 40)] {
    expect share_of_all(edit cracker, part, 100) == reading
  }

  expect cracker.percentile(:excluding(40), :unbounded, each(0, 1, 2), 2) is none
}

test "a percentile merges the changes in its range, and leaves the rest waiting" {
  var cracker = Cracker<Int>.new([5, 5, 9, 100])
  for reading in [7, 5, 5, 5] { cracker.delete(reading) }
  for reading in [5, 8, 200] { cracker.insert(reading) }
  cracker.delete(100)
  expect cracker.percentile(:including(0), :excluding(50), 1, 2) == 8
  expect cracker.stats().pending == 2
  for rank, reading in [5, 8, 9] {
    expect cracker.at_rank(:including(0), :excluding(50), rank) == reading
  }

  expect greatest_of_all(edit cracker, 2) == [9, 200] and cracker.stats().pending == 0
}

// As floats, 0.07 times 100 is a little over 7.
test "no rounding error moves a percentile" {
  var cracker = Cracker.new(List.filled_by(100, at => F64(at + 1)))
  expect share_of_all(edit cracker, 7, 100) == 7.0
  expect share_of_all(edit cracker, 70_000_000, 1_000_000_000) == 7.0
  expect share_of_all(edit cracker, 70_000_001, 1_000_000_000) == 8.0
}

test "a call by rank that's refused, or whose range is reversed, changes nothing" {
  var cracker = Cracker.new(List.filled_by(100, at => F64(at + 1)))
  cracker.insert(0.5)
  before = copy cracker
  for (part, whole) in [(3, 2), (-1, 2), (0, 0), (-1, -1), (1, 1_000_000_001)] {
    expect share_of_all(edit cracker, part, whole) fails BadShare { part, whole }
  }

  expect cracker.percentile(:including(60.0), :excluding(40.0), 3, 2) fails BadShare { .. }
  expect cracker.percentile(:including(nan), :unbounded, 1, 2) fails Unordered {}
  expect cracker.at_rank(:including(5.0), :excluding(nan), -1) fails Unordered {}
  expect greatest_of_all(edit cracker, -1) fails NegativeCount { count: -1 }
  expect least_of_all(edit cracker, -1) fails NegativeCount { count: -1 }
  expect cracker.least(:including(nan), :unbounded, 0, _ => {}) fails Unordered {}
  expect cracker.percentile(:including(60.0), :excluding(40.0), 1, 2) is none
  expect cracker.greatest(:including(60.0), :excluding(40.0), 3, found => found.size) == 0
  expect cracker == before and cracker.stats().pending == 1
  expect "{BadShare { part: 3, whole: 2 }}".starts_with("3 out of 2 ")
  expect "{NegativeCount { count: -1 }}".contains("-1")
}

test "a percentile and the greatest few can be of one sensor's readings" {
  var cracker =
    Cracker<(Int, Int)>.new([(1, 50), (2, 7), (1, 30), (2, 3), (3, 1), (2, 900), (2, 5)])
  expect cracker.percentile(:including((2, 0)), :excluding((3, 0)), 1, 2) == (2, 5)
  expect cracker.greatest(:including((2, 0)), :excluding((3, 0)), 2, found => found.sorted())
    == [(2, 7), (2, 900)]
}

test "the least or greatest few are exactly that many, even if the edge is among equal readings" {
  var cracker = Cracker<Int>.new([40, 10, 30, 20, 20])
  expect greatest_of_all(edit cracker, 3) == [20, 30, 40]
  expect least_of_all(edit cracker, 2) == [10, 20]
  expect greatest_of_all(edit cracker, each(9, Int.max_value())) == [10, 20, 20, 30, 40]
  expect least_of_all(edit cracker, 0) == []
}

test "the least or greatest few cost nothing if their edge is a boundary or an end" {
  var cracker = Cracker.new(shuffled(5000))
  _ = query_list(edit cracker, :unbounded, :excluding(2000))
  before = cracker.stats()
  for count in [0, 2000, 5000] { expect least_of_all(edit cracker, count).size == count }
  for count in [0, 3000, 5000] { expect greatest_of_all(edit cracker, count).size == count }
  expect cracker.stats() == before
}

test "a failure in the closure for the least or greatest few passes through" {
  var cracker = Cracker<Int>.new([3, 1, 2])
  expect cracker.least(:unbounded, :unbounded, 2, found => if found.size > 1 {
    fail TooMany {}
  }) fails TooMany {}

  expect cracker.greatest(:unbounded, :unbounded, 2, found => if found.size > 1 {
    fail TooMany {}
  }) fails TooMany {}

  expect least_of_all(edit cracker, 2) == [1, 2]
}

test "a repeated call by rank moves nothing at a cap of 4, and is still right at less" {
  set_time_limit(60s)
  cap = each(4, 3, 2)
  var cracker = Cracker.new(scrambled(1_000_000), cap)
  (low, high): (Bound<Int>, Bound<Int>) = (:including(1000), :excluding(901_000))
  expect cracker.percentile(low, high, 1, 2) == 450_999
  var before = cracker.stats()
  expect cracker.percentile(low, high, 1, 2) == 450_999
  expect before.boundaries <= cap and cracker.stats().boundaries <= cap
  expect cap < 4 or cracker.stats() == before

  first = cracker.greatest(low, high, 10, found => copy found)
  before = cracker.stats()
  second = cracker.greatest(low, high, 10, found => copy found)
  expect first.sorted() == List.filled_by(10, at => 900_990 + at)
    and second.sorted() == first.sorted()
  expect before.boundaries <= cap and cracker.stats().boundaries <= cap
  expect cap < 4 or second == first and cracker.stats() == before
}

test "the boundaries around a rank are kept even if the table has only one other" {
  var cracker = Cracker.new(shuffled(100), max_boundaries: 4)
  _ = query_list(edit cracker, :unbounded, :excluding(each(5, 30, 95)))
  expect cracker.at_rank(:including(10), :excluding(90), 40) == 50
  before = copy cracker
  expect cracker.at_rank(:including(10), :excluding(90), 40) == 50
  expect cracker == before
}

// Which readings a feed deletes. They're all even, so an odd value is absent.
type Deleting = scattered | oldest | one_spot | absent

// A deletion searches the piece that it belongs in, unless that has room for just the one value.
test "whatever a feed deletes, calls by rank soon leave it short searches" (seed: u32) {
  set_time_limit(120s)
  var rng = random.new(seed)
  (size, values) = (100_000, [3, 100, 100_000][rng.below(3)])
  var cracker = Cracker.new(List.filled_by(size, _ => 2 * rng.below(values)), seed: seed)
  (deleting, spot) = (Deleting.all[rng.below(Deleting.all.size)], rng.below(values))
  (batch, call) = (rng.between(10, 50), any_rank_call(edit rng, 100))
  var deleted = List<Int>()
  for round in 0..30 {
    _ = call.make(edit cracker, :unbounded, :unbounded)
    deleted = List.filled_by(batch, at => match deleting {
      :scattered => 2 * rng.below(values)
      :oldest => 2 * ((round * batch + at) * values / size)
      :one_spot => 2 * spot
      :absent => 2 * rng.below(values) + 1
    })

    for reading in deleted { cracker.delete(reading) }
  }

  searched = pieces.views(cracker.array.pieces).filter(piece => {
    not piece.range.has_one_value() and deleted.any(value => is_in_piece(value, piece.range))
  })

  expect searched.sum(piece => piece.readings.size) <= searched.size * size / 16
  expect cracker.is_sound()
}

test "a median after deletions keeps to a cap of 4, and a repeat moves nothing" {
  set_time_limit(60s)
  var cracker = Cracker.new(scrambled(1_000_000), 4)
  for j in 0..1000 { cracker.delete(1000 * j) }
  expect share_of_all(edit cracker, 1, 2) == 499_999 and cracker.stats().boundaries <= 4
  before = copy cracker
  expect share_of_all(edit cracker, 1, 2) == 499_999 and cracker == before
  expect cracker.live_count() == 999_000
}

test "the count starts at 0 if there are no readings" {
  var cracker = Cracker<Int>.new([])
  expect cracker.live_count() == 0
  cracker.insert(7)
  expect cracker.live_count() == 1
}

test "the count has every copy, whether it's waiting or merged" {
  var cracker = Cracker<Int>.new([40, 10, 30, 20, 20])
  expect cracker.live_count() == 5
  for reading in [20, 25, 25] { cracker.insert(reading) }
  expect cracker.live_count() == 8 and cracker.live_count() == 8
  expect range_list(edit cracker, 20, 30).sorted() == [20, 20, 20, 25, 25]
  expect cracker.live_count() == 8
}

test "the count follows deletions that a query has merged" {
  var cracker = Cracker<Int>.new([5, 5, 9, 100])
  for reading in [5, 9] { cracker.delete(reading) }
  expect query_list(edit cracker, :unbounded, :unbounded).sorted() == [5, 100]
  expect cracker.live_count() == 2
  cracker.insert(9)
  expect cracker.live_count() == 3
}

test "a deletion that's waiting counts only if a copy was live, and goes on waiting" {
  var cracker = Cracker<Int>.new([5, 5, 9, 100])
  _ = query_list(edit cracker, :unbounded, each(Bound.unbounded, :including(5), :excluding(5)))
  before = copy cracker.array.pieces
  for (reading, count) in [(7, 4), (5, 3), (5, 2), (5, 2), (9, 1), (200, 1)] {
    cracker.delete(reading)
    expect cracker.live_count() == count
  }

  cracker.insert(7)
  expect cracker.live_count() == 2
  expect cracker.array.pieces == before and cracker.stats().pending == 4
  expect query_list(edit cracker, :unbounded, :unbounded).sorted() == [7, 100]
}

test "the count is right however many changes, queries and stats come between two of them" {
  steps = 5
  for stored in 0..3 {
    for plan in 0..5.pow(steps) {
      var cracker = Cracker.new(List.filled(stored, 5)), live = stored
      for step in 0..steps {
        match plan / 5.pow(step) % 5 {
          0 => {
            cracker.insert(5)
            live += 1
          }
          1 => {
            cracker.delete(5)
            live -= Int(live > 0)
          }
          2 => expect range_list(edit cracker, 5, 6).size == live
          3 => _ = cracker.stats()
          else => expect cracker.live_count() == live
        }
      }

      expect cracker.live_count() == live
    }
  }
}

test "the count has the readings that are set aside, unless they're deleted" {
  var cracker = cracker_with_zeros_set_aside()
  expect cracker.live_count() == 6
  for count in [5, 4, 4] {
    cracker.delete(0.0)
    expect cracker.live_count() == count
  }
}

test "the count has both zeros and infinity, but not a change that was refused" {
  var cracker = Cracker<F64>.new([0.0, -0.0, 1.5, F64.infinity()])
  expect cracker.live_count() == 4
  expect cracker.insert(nan) fails Unordered {}
  expect cracker.delete(nan) fails Unordered {}
  expect cracker.live_count() == 4
}

test "pairs are counted too" {
  var cracker = Cracker<(Int, Int)>.new([(1, 50), (2, 7), (2, 7)])
  cracker.insert((2, 7))
  expect cracker.live_count() == 4
}

test "the count is right at a cap of 2, among queries and calls by rank" {
  set_time_limit(60s)
  var cracker = Cracker.new(scrambled(1_000_000), 2)
  for reading in 0..1000 { cracker.delete(reading) }
  if each(false, true) { expect cracker.live_count() == 999_000 }
  expect range_list(edit cracker, 0, 1000).is_empty() and cracker.live_count() == 999_000
  expect share_of_all(edit cracker, 1, 2) == 500_499 and cracker.live_count() == 999_000
}

test "a query over any cap forgets about a quarter, whatever the readings" (seed: u32) {
  var rng = random.new(seed)
  cap = rng.between(2, 1 << rng.between(5, 10))
  values = 1 << rng.below(14)
  readings = List.filled_by(rng.below(1 << rng.below(13)), _ => rng.below(values))
  var cracker = Cracker.new(readings, cap, seed)
  is_sweep = rng.chance(0.5)
  for step in 0..cap {
    before = cracker.stats()
    low = if is_sweep { 2 * step } else { rng.below(8 * cap) }
    cracker.range(low, low + 1, _ => {})
    Stats { boundaries, forgotten, .. } = cracker.stats()
    expect_fair_share_kept(boundaries + forgotten - before.forgotten, boundaries, cap)
  }
}

test "however many changes are waiting, a query merges only those in its range" {
  set_time_limit(120s)
  count = each(6000, 140_000)
  var cracker = Cracker<Int>.new([])
  for reading in 0..count { cracker.insert(reading) }
  expect range_list(edit cracker, 0, 10).size == 10
  expect cracker.stats().pending == count - 10 and cracker.stats().slots == 10
}

test "zeros that wait together all come back with the sign of the oldest" {
  (oldest, later) = each((-0.0, 0.0), (0.0, -0.0))
  var cracker = Cracker<F64>.new([])
  for zero in [oldest, later, later] { cracker.insert(zero) }
  expect query_list(edit cracker, :unbounded, :unbounded).map(zero => zero.bits())
    == List.filled(3, oldest.bits())
}

test "a copy of a cracker has its own readings and its own waiting changes" {
  var original = Cracker<Int>.new([3, 1, 2])
  original.insert(5)
  original.delete(1)
  var other = copy original
  other.delete(3)
  expect query_list(edit other, :unbounded, :unbounded).sorted() == [2, 5]
  expect original.stats().pending == 2
  expect query_list(edit original, :unbounded, :unbounded).sorted() == [2, 3, 5]
}

test "a query whose closure fails has done its work, so a repeat moves nothing" {
  var cracker = Cracker<Int>.new([3, 1, 2])
  for reading in [2, 9] { cracker.insert(reading) }
  expect cracker.range(1, 3, found => if found.size > 1 { fail TooMany {} }) fails TooMany {}
  before = cracker.stats()
  expect before is Stats { boundaries: 2, pending: 1, .. }
  expect range_list(edit cracker, 1, 3).sorted() == [1, 2, 2] and cracker.stats() == before
}

test "asking for none of the least or greatest still merges the changes in the range" {
  var cracker = Cracker<Int>.new([1])
  for reading in [2, 9] { cracker.insert(reading) }
  expect cracker.least(:unbounded, :excluding(5), 0, found => found.size) == 0
  expect cracker.stats().pending == 1
  expect cracker.greatest(:including(5), :unbounded, 0, found => found.size) == 0
  expect cracker.stats().pending == 0 and cracker.live_count() == 3
}

// The readings are in order, and a deletion of an absent value is waiting.
fn with_absent_deletion(size: Size, cap: BoundaryCap = default_max_boundaries) -> Cracker<Int> {
  var cracker = Cracker.new(List.filled_by(size, at => at), cap)
  cracker.delete(-5)
  cracker
}

test "a call by rank halves a piece that it searches, but only one of over 4,096 readings" {
  var large = with_absent_deletion(4097), small = with_absent_deletion(4096)
  expect large.at_rank(:unbounded, :unbounded, -1) is none
  expect large.stats()
    is Stats { boundaries: 1, random_splits: 1, partitioned: 4097, pending: 0, .. }
  expect small.at_rank(:unbounded, :unbounded, -1) is none
  expect small.stats() is Stats { boundaries: 0, random_splits: 0, partitioned: 0, pending: 0, .. }
}

test "a query doesn't halve the piece that it searches" {
  var cracker = with_absent_deletion(4097)
  cracker.query(:unbounded, :unbounded, _ => {})
  expect cracker.stats()
    is Stats { boundaries: 0, random_splits: 0, partitioned: 0, pending: 0, .. }
}

test "a cap of 17 has room for halving, and one of 16 doesn't" {
  set_time_limit(60s)
  var roomy = with_absent_deletion(1_000_000, 17), tight = with_absent_deletion(1_000_000, 16)
  expect roomy.at_rank(:unbounded, :unbounded, -1) is none
  expect roomy.stats() is Stats { boundaries: 1, random_splits: 1, partitioned: 1_000_000, .. }
  expect tight.at_rank(:unbounded, :unbounded, -1) is none
  expect tight.stats() is Stats { boundaries: 0, random_splits: 0, partitioned: 0, .. }
}

test "infinities have ranks like any other reading" {
  infinity = F64.infinity()
  var cracker = Cracker<F64>.new([infinity, 1.5, -infinity, infinity])
  for (part, reading) in [(0, -infinity), (2, 1.5), (3, infinity)] {
    expect share_of_all(edit cracker, part, 4) == reading
  }

  cracker.delete(infinity)
  expect greatest_of_all(edit cracker, 2) == [1.5, infinity]
  expect cracker.at_rank(:excluding(infinity), :unbounded, 0) is none
}

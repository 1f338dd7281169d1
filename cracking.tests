import random
import ./src/cuts { Range }
import ./src/pieces
import ./test/support/readings { scramble, scrambled, shuffled }
import ./tests/support/crackers {
  TooMany, cost_of, cracker_with_zeros_set_aside, greatest_of_all, least_of_all, nan, peek,
  query_list, range_list, share_of_all,
}
import ./tests/support/ranges { is_in_piece, is_inside }
import ./tests/support/rank_calls { any_rank_call }

test "a NaN is refused, and changes nothing" {
  expect "{Unordered {}}".contains("NaN")
  expect Cracker<F64>.new([1.0, nan]) fails Unordered {}
  expect Cracker<(Int, F64)>.new([(1, nan)]) fails Unordered {}

  var cracker = Cracker<F64>.new([2.0, 1.0])
  before = copy cracker
  expect range_list(edit cracker, nan, 1.5) fails Unordered {}
  expect range_list(edit cracker, 1.5, nan) fails Unordered {}
  expect cracker.insert(nan) fails Unordered {}
  expect cracker.delete(nan) fails Unordered {}
  expect cracker == before
}

test "a NaN is found anywhere in a long list" {
  var readings = List.filled(140_000, 1.5)
  readings[each(0, 65_535, 65_536, 139_999)] = nan
  expect Cracker.new(readings) fails Unordered {}
}

test "the stats can be watched after each of 40,000 insertions" {
  set_time_limit(30s)
  var cracker = Cracker<Int>.new([])
  for k in 0..40_000 {
    cracker.insert(scramble(k, 40_000))
    expect cracker.stats() is Stats { pending, slots: 0, boundaries: 0, partitioned: 0, .. }
      and pending == k + 1
  }
}

test "the stats follow each change, and merge none" {
  var cracker = Cracker<Int>.new([5, 9])
  changes = [(7, true, 1), (7, false, 0), (7, false, 1), (7, true, 1), (5, false, 2)]
  for (reading, is_insert, pending) in changes {
    if is_insert { cracker.insert(reading) } else { cracker.delete(reading) }
    expect cracker.stats().pending == pending and cracker.stats().slots == 2
  }

  expect range_list(edit cracker, 0, 10).sorted() == [7, 9] and cracker.stats().pending == 0
}

// The claims take 0.0 and -0.0 for the same, and say nothing of the order within an answer.
test "the stats and the count don't change an answer, even in its order or its bits" (seed: u32) {
  var rng = random.new(seed), watched = Cracker<F64>.new([1.0, -0.0]), other = copy watched
  for _ in 0..100 {
    reading = [-1.0, -0.0, 0.0, 0.0, -0.0, 1.0][rng.below(6)]
    match rng.below(11) {
      0..=3 => {
        watched.insert(reading)
        other.insert(reading)
      }
      4..=6 => {
        watched.delete(reading)
        other.delete(reading)
      }
      7 | 8 => expect watched.stats() == peek(other)
      9 => _ = watched.live_count()
      else => {
        high = reading + F64(rng.between(1, 2))
        expect range_list(edit watched, reading, high).map(found => found.bits())
          == range_list(edit other, reading, high).map(found => found.bits())
      }
    }
  }
}

// Taking each slot from the top of the array would shift about 250,000 pieces or more.
test "a stream of insertions doesn't keep shifting every piece above them" {
  var cracker = Cracker.new(shuffled(10_000)), rng = random.new(1)
  for low in 0..10_000 by 20 { _ = cost_of(edit cracker, low, low + 20) }
  pieces_in_use = each(1, 500)
  for _ in 0..1000 {
    low = 20 * rng.below(pieces_in_use)
    cracker.insert(low)
    expect cost_of(edit cracker, low, low + 20) == 0
  }

  expect cracker.stats().shifts < 50_000
  expect cracker.stats().slots <= 11_000 + 11_000 / 8
}

// Each reading that's set aside makes it slower to set aside the next. So however long a feed has
// run, there should be about as few as the table's cap, or a small share of the array.
test "feeds in any number of places don't pile up readings that are set aside" (seed: u32) {
  var rng = random.new(seed)
  (places, cap) = (rng.between(1, 5), rng.between(16, 200))
  readings = List.filled_by(rng.below(20_000), _ => (rng.below(places), rng.below(1000)))
  batches = List.filled_by(places, _ => rng.between(1, 20) * [1, -1][rng.below(2)])
  is_top_open = rng.chance(0.25)
  var cracker = Cracker.new(readings, cap, seed)
  for round in 0..100 {
    for place, batch in batches {
      first = if batch > 0 { 1000 + round * batch } else { (round + 1) * batch }
      new = List.filled_by(batch.abs(), at => (place, first + at))
      for reading in new { cracker.insert(reading) }
      is_open = is_top_open and place == places - 1 and batch > 0
      high: Bound<(Int, Int)> = if is_open { :unbounded } else { :including(new[new.size - 1]) }
      expect query_list(edit cracker, :including(new[0]), high).sorted() == new
      expect pieces.set_aside(cracker.array.pieces).size <= cap + cracker.stats().slots / 100
    }
  }
}

// What a feed does at each step, to readings that are a run of whole numbers.
type Feed = rise | fall | drop_least | drop_greatest | slide_up | slide_down

// What's asked after each of its steps.
type Habit = median | near_top | least | greatest | newest | up_to_newest | from_newest

// The live readings are the numbers from `low` up to `high`, and `newest` has just come or gone.
data Window { low: Int, high: Int, newest: Int = 0 }

fn Window.step(edit self, edit cracker: Cracker<Int>, feed: Feed) {
  if feed is :drop_least | :slide_up {
    (@newest, @low) = (@low, @low + 1)
    cracker.delete(@newest)
  } else if feed is :drop_greatest | :slide_down {
    (@newest, @high) = (@high - 1, @high - 1)
    cracker.delete(@newest)
  }

  if feed is :rise | :slide_up {
    (@newest, @high) = (@high, @high + 1)
    cracker.insert(@newest)
  } else if feed is :fall | :slide_down {
    (@newest, @low) = (@low - 1, @low - 1)
    cracker.insert(@newest)
  }
}

// Checks the answer, and returns the range that was asked about.
fn Window.ask(self, edit cracker: Cracker<Int>, habit: Habit) -> Range<Int> {
  (first, end): (Int?, Int?) = match habit {
    :median | :near_top | :least | :greatest => (none, none)
    :newest => (@newest, @newest + 1)
    :up_to_newest => (none, @newest + 1)
    :from_newest => (@newest, none)
  }

  low = first.map(value => Bound<Int>.including(value)) else :unbounded
  high = end.map(value => Bound<Int>.excluding(value)) else :unbounded
  match habit {
    :median => expect share_of_all(edit cracker, 1, 2) == @low + (@high - @low - 1) / 2
    :near_top => expect cracker.at_rank(low, high, @high - @low - 50) == @high - 50
    :least => expect least_of_all(edit cracker, 2) == [@low, @low + 1]
    :greatest => expect greatest_of_all(edit cracker, 2) == [@high - 2, @high - 1]
    :newest | :up_to_newest | :from_newest => expect cracker.query(low, high, found => found.size)
      == min(end else @high, @high) - max(first else @low, @low)
  }

  range_of_bounds(low, high)
}

// A merge takes time for each piece in its range, and for each that it shifts. Those mustn't grow
// with the length of the feed, or with the queries that came before it.
test "a feed's merges soon have only a few hundred pieces to deal with" (seed: u32) {
  set_time_limit(120s)
  var rng = random.new(seed), window = Window { low: 0, high: 3000 }
  (feed, habit) = (Feed.all[rng.below(Feed.all.size)], Habit.all[rng.below(Habit.all.size)])
  var cracker = Cracker.new(shuffled(window.high), seed: seed)
  for _ in 0..rng.below(2) * 1000 {
    low = rng.between(-3000, 6000)
    cracker.range(low, low + 1, _ => {})
  }

  for _ in 0..1500 {
    window.step(edit cracker, feed)
    _ = window.ask(edit cracker, habit)
  }

  (steps, shifts) = (500, cracker.stats().shifts)
  var range = Range<Int> { low: none, high: none }
  for _ in 0..steps {
    window.step(edit cracker, feed)
    range = window.ask(edit cracker, habit)
  }

  (views, stats) = (pieces.views(cracker.array.pieces), cracker.stats())
  in_range = views.count(piece => piece.range.high is some(cut) and is_inside(cut, range))
  expect in_range < 400 and stats.shifts - shifts < 400 * steps
  expect stats.boundaries == views.size - 1 and cracker.is_sound()
}

// Has a boundary at every tenth value.
fn finely_divided(size: Size) -> Cracker<Int> {
  var cracker = Cracker.new(shuffled(size))
  for low in 0..size by 20 { _ = cost_of(edit cracker, low, low + 10) }
  cracker
}

test "a feed forgets idle boundaries, but not those in use or those that it never visits" {
  var cracker = finely_divided(10_000)
  for newest in 10_000..12_000 {
    cracker.insert(newest)
    expect cracker.query(:including(5000), :unbounded, found => found.size) == newest - 4999
    expect cost_of(edit cracker, 7000, 7010) == 0
  }

  expect cracker.stats().forgotten > 450
  for low in 0..5000 by 10 { expect cost_of(edit cracker, low, low + 10) == 0 }
}

test "however long a feed runs, it doesn't join idle pieces into a large one" {
  var cracker = finely_divided(40_000)
  for _ in 0..20_000 {
    cracker.insert(40_000)
    cracker.query(:unbounded, :unbounded, _ => {})
  }

  views = pieces.views(cracker.array.pieces)
  expect views.size < 100
  expect views.all(piece => piece.readings.size < 6000 or piece.readings.has(40_000))
}

// A query can't make these again, since they aren't its bounds.
test "a feed doesn't forget the boundaries that keep its searches for deletions short" {
  var cracker = finely_divided(10_000)
  before = cracker.stats()
  for round in 0..300 {
    for reading in round % 10..10_000 by 10 {
      cracker.delete(reading)
      cracker.insert(reading)
    }

    expect cracker.query(:unbounded, :unbounded, found => found.size) == 10_000
  }

  expect cracker.stats().boundaries == before.boundaries
}

test "an insertion makes room from its neighbor, whose readings come back exactly as they were" {
  var cracker = cracker_with_zeros_set_aside()
  expect cracker.stats() is Stats { shifts: 1, pending: 0, slots: 6, .. }
  reciprocals = range_list(edit cracker, 0.0, 0.5).map(zero => 1.0 / zero)
  expect reciprocals.sorted() == [-F64.infinity(), F64.infinity()]
}

test "a reading that was set aside can be deleted, but only once" {
  var cracker = cracker_with_zeros_set_aside()
  deletes = each(1, 2, 3)
  for _ in 0..deletes { cracker.delete(0.0) }
  cracker.insert(0.0)
  expect range_list(edit cracker, 0.0, 1.0).size == if deletes == 1 { 2 } else { 1 }
}

test "a window that slides along reuses the slots that it leaves behind" {
  var cracker = Cracker.new(shuffled(200), max_boundaries: 16)
  for oldest in 0..3000 {
    cracker.delete(oldest)
    cracker.insert(oldest + 200)
    expect range_list(edit cracker, oldest, oldest + 2) == [oldest + 1]
    expect range_list(edit cracker, oldest + 200, oldest + 201) == [oldest + 200]
    expect cracker.stats().slots <= 200 + 200 / 4 + 16
  }
}

test "deleting most of the readings gives their slots back" {
  var cracker = Cracker.new(shuffled(1000))
  for reading in 0..900 { cracker.delete(reading) }
  expect range_list(edit cracker, 0, 950).size == 50
  expect cracker.stats().slots == 100
}

test "a rank counts every copy, and one that's out of reach gives nothing" {
  var cracker = Cracker<Int>.new([40, 10, 30, 20, 20])
  for rank, reading in [10, 20, 20, 30, 40] {
    expect cracker.at_rank(:unbounded, :unbounded, rank) == reading
  }

  expect cracker.at_rank(:unbounded, :unbounded, each(5, -1, Int.max_value(), Int.min_value()))
    is none
  expect cracker.at_rank(:excluding(10), :including(30), 2) == 30
  expect cracker.at_rank(:excluding(10), :including(30), 3) is none
}

test "a rank is found in a large array, whatever its order and its ties" {
  values = each(1, 2, 3, 100, 5000)
  rising = List.filled_by(5000, at => at * values / 5000)
  var cracker = Cracker.new(each(rising, rising.reversed(), shuffled(5000).map(at => rising[at])))
  for rank in [2500, 2499, 0, 4999, 1666, 1667] {
    expect cracker.at_rank(:unbounded, :unbounded, rank) == rising[rank] and cracker.is_sound()
  }
}

test "a percentile is the least reading with that share at or below it" {
  var cracker = Cracker<Int>.new([40, 10, 30, 20, 20])
  for (part, reading) in [(0, 10), (20, 10), (21, 20), (60, 20), (61, 30), (100, 40)] {
    expect share_of_all(edit cracker, part, 100) == reading
  }

  expect cracker.percentile(:excluding(40), :unbounded, each(0, 1, 2), 2) is none
}

// As floats, 0.07 times 100 is a little over 7.
test "no rounding error moves a percentile" {
  var cracker = Cracker.new(List.filled_by(100, at => F64(at + 1)))
  expect share_of_all(edit cracker, 7, 100) == 7.0
  expect share_of_all(edit cracker, 70_000_000, 1_000_000_000) == 7.0
  expect share_of_all(edit cracker, 70_000_001, 1_000_000_000) == 8.0
}

test "a call by rank that's refused, or whose range is reversed, changes nothing" {
  var cracker = Cracker.new(List.filled_by(100, at => F64(at + 1)))
  cracker.insert(0.5)
  before = copy cracker
  for (part, whole) in [(3, 2), (-1, 2), (0, 0), (-1, -1), (1, 1_000_000_001)] {
    expect share_of_all(edit cracker, part, whole) fails BadShare { part, whole }
  }

  expect cracker.percentile(:including(60.0), :excluding(40.0), 3, 2) fails BadShare { .. }
  expect cracker.percentile(:including(nan), :unbounded, 1, 2) fails Unordered {}
  expect cracker.at_rank(:including(5.0), :excluding(nan), -1) fails Unordered {}
  expect greatest_of_all(edit cracker, -1) fails NegativeCount { count: -1 }
  expect least_of_all(edit cracker, -1) fails NegativeCount { count: -1 }
  expect cracker.least(:including(nan), :unbounded, 0, _ => {}) fails Unordered {}
  expect cracker.percentile(:including(60.0), :excluding(40.0), 1, 2) is none
  expect cracker.greatest(:including(60.0), :excluding(40.0), 3, found => found.size) == 0
  expect cracker == before and cracker.stats().pending == 1
  expect "{BadShare { part: 3, whole: 2 }}".starts_with("3 out of 2 ")
  expect "{NegativeCount { count: -1 }}".contains("-1")
}

test "a percentile and the greatest few can be of one sensor's readings" {
  var cracker =
    Cracker<(Int, Int)>.new([(1, 50), (2, 7), (1, 30), (2, 3), (3, 1), (2, 900), (2, 5)])
  expect cracker.percentile(:including((2, 0)), :excluding((3, 0)), 1, 2) == (2, 5)
  expect cracker.greatest(:including((2, 0)), :excluding((3, 0)), 2, found => found.sorted())
    == [(2, 7), (2, 900)]
}

test "the least or greatest few are exactly that many, even if the edge is among equal readings" {
  var cracker = Cracker<Int>.new([40, 10, 30, 20, 20])
  expect greatest_of_all(edit cracker, 3) == [20, 30, 40]
  expect least_of_all(edit cracker, 2) == [10, 20]
  expect greatest_of_all(edit cracker, each(9, Int.max_value())) == [10, 20, 20, 30, 40]
  expect least_of_all(edit cracker, 0) == []
}

test "a failure in the closure for the least or greatest few passes through" {
  var cracker = Cracker<Int>.new([3, 1, 2])
  expect cracker.least(:unbounded, :unbounded, 2, found => if found.size > 1 {
    fail TooMany {}
  }) fails TooMany {}

  expect cracker.greatest(:unbounded, :unbounded, 2, found => if found.size > 1 {
    fail TooMany {}
  }) fails TooMany {}

  expect least_of_all(edit cracker, 2) == [1, 2]
}

// Which readings a feed deletes. They're all even, so an odd value is absent.
type Deleting = scattered | oldest | one_spot | absent

// A deletion searches the piece that it belongs in, unless that has room for just the one value.
test "whatever a feed deletes, calls by rank soon leave it short searches" (seed: u32) {
  set_time_limit(120s)
  var rng = random.new(seed)
  (size, values) = (100_000, [3, 100, 100_000][rng.below(3)])
  var cracker = Cracker.new(List.filled_by(size, _ => 2 * rng.below(values)), seed: seed)
  (deleting, spot) = (Deleting.all[rng.below(Deleting.all.size)], rng.below(values))
  (batch, call) = (rng.between(10, 50), any_rank_call(edit rng, 100))
  var deleted = List<Int>()
  for round in 0..30 {
    _ = call.make(edit cracker, :unbounded, :unbounded)
    deleted = List.filled_by(batch, at => match deleting {
      :scattered => 2 * rng.below(values)
      :oldest => 2 * ((round * batch + at) * values / size)
      :one_spot => 2 * spot
      :absent => 2 * rng.below(values) + 1
    })

    for reading in deleted { cracker.delete(reading) }
  }

  searched = pieces.views(cracker.array.pieces).filter(piece => {
    not piece.range.has_one_value() and deleted.any(value => is_in_piece(value, piece.range))
  })

  expect searched.sum(piece => piece.readings.size) <= searched.size * size / 16
  expect cracker.is_sound()
}

test "the count starts at 0 if there are no readings" {
  var cracker = Cracker<Int>.new([])
  expect cracker.live_count() == 0
  cracker.insert(7)
  expect cracker.live_count() == 1
}

test "the count has every copy, whether it's waiting or merged" {
  var cracker = Cracker<Int>.new([40, 10, 30, 20, 20])
  expect cracker.live_count() == 5
  for reading in [20, 25, 25] { cracker.insert(reading) }
  expect cracker.live_count() == 8 and cracker.live_count() == 8
  expect range_list(edit cracker, 20, 30).sorted() == [20, 20, 20, 25, 25]
  expect cracker.live_count() == 8
}

test "the count follows deletions that a query has merged" {
  var cracker = Cracker<Int>.new([5, 5, 9, 100])
  for reading in [5, 9] { cracker.delete(reading) }
  expect query_list(edit cracker, :unbounded, :unbounded).sorted() == [5, 100]
  expect cracker.live_count() == 2
  cracker.insert(9)
  expect cracker.live_count() == 3
}

test "a deletion that's waiting counts only if a copy was live, and goes on waiting" {
  var cracker = Cracker<Int>.new([5, 5, 9, 100])
  _ = query_list(edit cracker, :unbounded, each(Bound.unbounded, :including(5), :excluding(5)))
  before = copy cracker.array.pieces
  for (reading, count) in [(7, 4), (5, 3), (5, 2), (5, 2), (9, 1), (200, 1)] {
    cracker.delete(reading)
    expect cracker.live_count() == count
  }

  cracker.insert(7)
  expect cracker.live_count() == 2
  expect cracker.array.pieces == before and cracker.stats().pending == 4
  expect query_list(edit cracker, :unbounded, :unbounded).sorted() == [7, 100]
}

test "the count is right however many changes, queries and stats come between two of them" {
  steps = 5
  for stored in 0..3 {
    for plan in 0..5.pow(steps) {
      var cracker = Cracker.new(List.filled(stored, 5)), live = stored
      for step in 0..steps {
        match plan / 5.pow(step) % 5 {
          0 => {
            cracker.insert(5)
            live += 1
          }
          1 => {
            cracker.delete(5)
            live -= Int(live > 0)
          }
          2 => expect range_list(edit cracker, 5, 6).size == live
          3 => _ = cracker.stats()
          else => expect cracker.live_count() == live
        }
      }

      expect cracker.live_count() == live
    }
  }
}

test "the count has the readings that are set aside, unless they're deleted" {
  var cracker = cracker_with_zeros_set_aside()
  expect cracker.live_count() == 6
  for count in [5, 4, 4] {
    cracker.delete(0.0)
    expect cracker.live_count() == count
  }
}

test "the count has both zeros and infinity, but not a change that was refused" {
  var cracker = Cracker<F64>.new([0.0, -0.0, 1.5, F64.infinity()])
  expect cracker.live_count() == 4
  expect cracker.insert(nan) fails Unordered {}
  expect cracker.delete(nan) fails Unordered {}
  expect cracker.live_count() == 4
}

test "pairs are counted too" {
  var cracker = Cracker<(Int, Int)>.new([(1, 50), (2, 7), (2, 7)])
  cracker.insert((2, 7))
  expect cracker.live_count() == 4
}

test "the count is right at a cap of 2, among queries and calls by rank" {
  set_time_limit(60s)
  var cracker = Cracker.new(scrambled(1_000_000), 2)
  for reading in 0..1000 { cracker.delete(reading) }
  if each(false, true) { expect cracker.live_count() == 999_000 }
  expect range_list(edit cracker, 0, 1000).is_empty() and cracker.live_count() == 999_000
  expect share_of_all(edit cracker, 1, 2) == 500_499 and cracker.live_count() == 999_000
}

// The readings are in order, and a deletion of an absent value is waiting.
fn with_absent_deletion(size: Size, cap: BoundaryCap = default_max_boundaries) -> Cracker<Int> {
  var cracker = Cracker.new(List.filled_by(size, at => at), cap)
  cracker.delete(-5)
  cracker
}

test "a call by rank halves a piece that it searches, but only one of over 4,096 readings" {
  var large = with_absent_deletion(4097), small = with_absent_deletion(4096)
  expect large.at_rank(:unbounded, :unbounded, -1) is none
  expect large.stats()
    is Stats { boundaries: 1, random_splits: 1, partitioned: 4097, pending: 0, .. }
  expect small.at_rank(:unbounded, :unbounded, -1) is none
  expect small.stats() is Stats { boundaries: 0, random_splits: 0, partitioned: 0, pending: 0, .. }
}

test "a query doesn't halve the piece that it searches" {
  var cracker = with_absent_deletion(4097)
  cracker.query(:unbounded, :unbounded, _ => {})
  expect cracker.stats()
    is Stats { boundaries: 0, random_splits: 0, partitioned: 0, pending: 0, .. }
}

test "a cap of 17 has room for halving, and one of 16 doesn't" {
  set_time_limit(60s)
  var roomy = with_absent_deletion(1_000_000, 17), tight = with_absent_deletion(1_000_000, 16)
  expect roomy.at_rank(:unbounded, :unbounded, -1) is none
  expect roomy.stats() is Stats { boundaries: 1, random_splits: 1, partitioned: 1_000_000, .. }
  expect tight.at_rank(:unbounded, :unbounded, -1) is none
  expect tight.stats() is Stats { boundaries: 0, random_splits: 0, partitioned: 0, .. }
}

test "infinities have ranks like any other reading" {
  infinity = F64.infinity()
  var cracker = Cracker<F64>.new([infinity, 1.5, -infinity, infinity])
  for (part, reading) in [(0, -infinity), (2, 1.5), (3, infinity)] {
    expect share_of_all(edit cracker, part, 4) == reading
  }

  cracker.delete(infinity)
  expect greatest_of_all(edit cracker, 2) == [1.5, infinity]
  expect cracker.at_rank(:excluding(infinity), :unbounded, 0) is none
}

// Merges forget the boundaries that they keep passing over, and that no call uses.
import random
import /cracking { Bound, Cracker, range_of_bounds }
import /src/cuts { Range }
import /src/pieces
import /test/support/readings { shuffled }
import ./support/crackers { cost_of, greatest_of_all, least_of_all, share_of_all }
import ./support/ranges { is_inside }

// Has a boundary at every tenth value.
fn finely_divided(size: Size) -> Cracker<Int> {
  var cracker = Cracker.new(shuffled(size))
  for low in 0..size by 20 { _ = cost_of(edit cracker, low, low + 10) }
  cracker
}

test "a feed forgets idle boundaries, but not those in use or those that it never visits" {
  var cracker = finely_divided(10_000)
  for newest in 10_000..12_000 {
    cracker.insert(newest)
    expect cracker.query(:including(5000), :unbounded, found => found.size) == newest - 4999
    expect cost_of(edit cracker, 7000, 7010) == 0
  }

  expect cracker.stats().forgotten > 450
  for low in 0..5000 by 10 { expect cost_of(edit cracker, low, low + 10) == 0 }
}

test "however long a feed runs, it doesn't join idle pieces into a large one" {
  var cracker = finely_divided(40_000)
  for _ in 0..20_000 {
    cracker.insert(40_000)
    cracker.query(:unbounded, :unbounded, _ => {})
  }

  views = pieces.views(cracker.array.pieces)
  expect views.size < 100
  expect views.all(piece => piece.readings.size < 6000 or piece.readings.has(40_000))
}

// A query can't make these again, since they aren't its bounds.
test "a feed doesn't forget the boundaries that keep its searches for deletions short" {
  var cracker = finely_divided(10_000)
  before = cracker.stats()
  for round in 0..300 {
    for reading in round % 10..10_000 by 10 {
      cracker.delete(reading)
      cracker.insert(reading)
    }

    expect cracker.query(:unbounded, :unbounded, found => found.size) == 10_000
  }

  expect cracker.stats().boundaries == before.boundaries
}

// What a feed does at each step, to readings that are a run of whole numbers.
type Feed = rise | fall | drop_least | drop_greatest | slide_up | slide_down

// What's asked after each of its steps.
type Habit = median | near_top | least | greatest | newest | up_to_newest | from_newest

// The live readings are the numbers from `low` up to `high`, and `newest` has just come or gone.
data Window { low: Int, high: Int, newest: Int = 0 }

fn Window.step(edit self, edit cracker: Cracker<Int>, feed: Feed) {
  if feed is :drop_least | :slide_up {
    (@newest, @low) = (@low, @low + 1)
    cracker.delete(@newest)
  } else if feed is :drop_greatest | :slide_down {
    (@newest, @high) = (@high - 1, @high - 1)
    cracker.delete(@newest)
  }

  if feed is :rise | :slide_up {
    (@newest, @high) = (@high, @high + 1)
    cracker.insert(@newest)
  } else if feed is :fall | :slide_down {
    (@newest, @low) = (@low - 1, @low - 1)
    cracker.insert(@newest)
  }
}

// Checks the answer, and returns the range that was asked about.
fn Window.ask(self, edit cracker: Cracker<Int>, habit: Habit) -> Range<Int> {
  (first, end): (Int?, Int?) = match habit {
    :median | :near_top | :least | :greatest => (none, none)
    :newest => (@newest, @newest + 1)
    :up_to_newest => (none, @newest + 1)
    :from_newest => (@newest, none)
  }

  low = first.map(value => Bound<Int>.including(value)) else :unbounded
  high = end.map(value => Bound<Int>.excluding(value)) else :unbounded
  match habit {
    :median => expect share_of_all(edit cracker, 1, 2) == @low + (@high - @low - 1) / 2
    :near_top => expect cracker.at_rank(low, high, @high - @low - 50) == @high - 50
    :least => expect least_of_all(edit cracker, 2) == [@low, @low + 1]
    :greatest => expect greatest_of_all(edit cracker, 2) == [@high - 2, @high - 1]
    :newest | :up_to_newest | :from_newest => expect cracker.query(low, high, found => found.size)
      == min(end else @high, @high) - max(first else @low, @low)
  }

  range_of_bounds(low, high)
}

// A merge takes time for each piece in its range, and for each that it shifts. Those mustn't grow
// with the length of the feed, or with the queries that came before it.
test "a feed's merges soon have only a few hundred pieces to deal with" (seed: u32) {
  set_time_limit(120s)
  var rng = random.new(seed), window = Window { low: 0, high: 3000 }
  (feed, habit) = (Feed.all[rng.below(Feed.all.size)], Habit.all[rng.below(Habit.all.size)])
  var cracker = Cracker.new(shuffled(window.high), seed: seed)
  for _ in 0..rng.below(2) * 1000 {
    low = rng.between(-3000, 6000)
    cracker.range(low, low + 1, _ => {})
  }

  for _ in 0..1500 {
    window.step(edit cracker, feed)
    _ = window.ask(edit cracker, habit)
  }

  (steps, shifts) = (500, cracker.stats().shifts)
  var range = Range<Int> { low: none, high: none }
  for _ in 0..steps {
    window.step(edit cracker, feed)
    range = window.ask(edit cracker, habit)
  }

  (views, stats) = (pieces.views(cracker.array.pieces), cracker.stats())
  in_range = views.count(piece => piece.range.high is some(cut) and is_inside(cut, range))
  expect in_range < 400 and stats.shifts - shifts < 400 * steps
  expect stats.boundaries == views.size - 1 and cracker.is_sound()
}

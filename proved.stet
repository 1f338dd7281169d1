// The rules in NOTES.md, as claims about a user's own calls. Nothing imports this file.
import ./cracking { Bound, BoundaryCap, Cracker, cuts_between, is_between, is_nan }
import ./src/backlog
import ./src/counting
import ./src/cuts { Range }
import ./src/pieces
import ./src/ranks { Goal, Share, are_same, is_rising }

// A call of `query` or of `range`.
pub type Query<T: Plain + Ordered> = between(Bound<T>, Bound<T>) | range(T, T)

// What a call of `at_rank`, `percentile`, `least` or `greatest` asks of its range.
pub type Question = at_rank(Int) | percentile(Int, Int) | least(Int) | greatest(Int)

pub data RankCall<T: Plain + Ordered> { low: Bound<T>, high: Bound<T>, question: Question }

// An abandoned call is one whose closure fails.
pub type Call<T: Plain + Ordered> =
  | insert(T)
  | delete(T)
  | ask(Query<T>)
  | abandon(Query<T>)
  | ask_by_rank(RankCall<T>)
  | abandon_by_rank(RankCall<T>)
  | stats
  | live_count

data Abandoned {}

fn abandon<T: Plain>(_found: [T]) { fail Abandoned {} }

spec fn Query.has(self, value: T) -> Bool {
  value == value and match self {
    :between(low, high) => is_between(low, value, high)
    :range(low, high) => low <= value < high
  }
}

spec fn Query.has_nan(self) -> Bool {
  match self {
    :between(low, high) => is_nan(low) or is_nan(high)
    :range(low, high) => low != low or high != high
  }
}

spec fn Query.cuts(self) -> Range<T> {
  require not @has_nan()

  match self {
    :between(low, high) => cuts_between(low, high)
    :range(low, high) => Range { low: cuts.before(low), high: cuts.before(high) }
  }
}

inline fn ask<T: Plain + Ordered, R: Owned, E>(
  edit cracker: Cracker<T>,
  query: Query<T>,
  use_answer: fn([T]) -> R fails E,
) -> R {
  match query {
    :between(low, high) => cracker.query(low, high, use_answer)
    :range(low, high) => cracker.range(low, high, use_answer)
  }
}

spec fn RankCall.query(self) -> Query<T> { :between(@low, @high) }

spec fn RankCall.is_refused(self) -> Bool {
  @query().has_nan() or match @question {
    :at_rank(_) => false
    :percentile(part, whole) => not (1 <= whole <= 1_000_000_000 and 0 <= part <= whole)
    :least(count) | :greatest(count) => count < 0
  }
}

spec fn RankCall.goal(self) -> Goal {
  require not @is_refused()

  match @question {
    :at_rank(rank) => :rank(rank)
    :percentile(part, whole) => :share(Share { part, whole })
    :least(count) => :least(count)
    :greatest(count) => :greatest(count)
  }
}

// For a call that returns one reading or none, `use_answer` is lent a list of just that.
inline fn ask_by_rank<T: Plain + Ordered, R: Owned, E>(
  edit cracker: Cracker<T>,
  call: RankCall<T>,
  use_answer: fn([T]) -> R fails E,
) -> R {
  RankCall { low, high, question } = call
  found = match question {
    :at_rank(rank) => cracker.at_rank(low, high, rank)
    :percentile(part, whole) => cracker.percentile(low, high, part, whole)
    :least(count) => return cracker.least(low, high, count, use_answer)
    :greatest(count) => return cracker.greatest(low, high, count, use_answer)
  }

  if found is some(reading) { use_answer([reading]) } else { use_answer([]) }
}

// The plain version: how many copies of a value are live after the first few calls.
spec fn plain_count<T: Plain + Ordered>(
  readings: [T],
  calls: [Call<T>],
  made: Int,
  value: T,
) -> Int {
  decreases max(made, 0)

  if not (0 < made <= calls.size) { return readings.count(reading => reading == value) }
  before = plain_count(readings, calls, made - 1, value)
  match calls[made - 1] {
    :insert(reading) => before + Int(reading == value)
    :delete(reading) => if reading == value and before > 0 { before - 1 } else { before }
    :ask(_) | :abandon(_) | :ask_by_rank(_) | :abandon_by_rank(_) | :stats | :live_count => before
  }
}

spec fn Call.is_refused(self) -> Bool {
  match self {
    :insert(reading) | :delete(reading) => reading != reading
    :ask(query) | :abandon(query) => query.has_nan()
    :ask_by_rank(call) | :abandon_by_rank(call) => call.is_refused()
    :stats | :live_count => false
  }
}

// Rule 8: there's no initial sort.
fn hand_over<T: Plain + Ordered>(readings: [T], cap: BoundaryCap, seed: u64) -> Cracker<T> {
  claim if succeeds { result.array.pieces.is_untouched(readings) }

  Cracker.new(copy readings, cap, seed)
}

// Rules 2 and 4: after any calls, every boundary is true, and there are no more than the cap.
fn run<T: Plain + Ordered>(
  readings: [T],
  cap: BoundaryCap,
  seed: u64,
  calls: [Call<T>],
) -> Cracker<T> {
  claim fails
    == (readings.any(reading => reading != reading) or calls.any(call => call.is_refused()))
  claim if succeeds { result.array.pieces.has_true_boundaries() }
  claim if succeeds { result.array.pieces.cuts().size <= cap }
  claim if succeeds {
    every value: T {
      value != value or result.array.live(value) == plain_count(readings, calls, calls.size, value)
    }
  }

  var cracker = Cracker.new(copy readings, cap, seed)

  for made, call in calls {
    // Each call keeps the cap that was set, and the Array's own claim keeps the table within it.
    invariant cracker.array.pieces.cap() == cap
    invariant every value: T {
      value != value or cracker.array.live(value) == plain_count(readings, calls, made, value)
    }

    match call {
      :insert(reading) => cracker.insert(reading)
      :delete(reading) => cracker.delete(reading)
      :ask(query) => ask(edit cracker, query, _ => {})
      :abandon(query) => ask(edit cracker, query, abandon) catch Abandoned(_) {}
      :ask_by_rank(asked) => ask_by_rank(edit cracker, asked, _ => {})
      :abandon_by_rank(asked) => ask_by_rank(edit cracker, asked, abandon) catch Abandoned(_) {}
      :stats => _ = cracker.stats()
      :live_count => _ = cracker.live_count()
    }
  }

  proof pieces.boundaries_are_true(cracker.array.pieces)
  cracker
}

// Rule 1: after any calls, a query gives exactly the live readings in its range.
fn answer_after<T: Plain + Ordered>(
  readings: [T],
  cap: BoundaryCap,
  seed: u64,
  calls: [Call<T>],
  query: Query<T>,
) -> List<T> {
  claim if succeeds {
    every reading in result { query.has(reading) }
  }

  claim if succeeds {
    every value: T {
      if query.has(value) {
        result.count(reading => reading == value) == plain_count(readings, calls, calls.size, value)
      }
    }
  }

  var cracker = run(readings, cap, seed, calls)
  answer(edit cracker, query)
}

// Whether this is what you'd get by sorting the live readings that a query includes.
spec fn is_sorted_answer<T: Plain + Ordered>(
  rising: [T],
  query: Query<T>,
  live: fn(T) -> Int,
) -> Bool {
  is_rising(rising) and every value: T {
    counting.copies(rising, value) == if query.has(value) { live(value) } else { 0 }
  }
}

// Whether at least `part` out of `whole` of the readings are at or below a value.
spec fn has_share<T: Plain + Ordered>(readings: [T], value: T, part: Int, whole: Int) -> Bool {
  readings.count(reading => reading <= value) * whole >= part * readings.size
}

// What each call by rank has to give, in terms of its range's readings in rising order.
spec fn Question.is_answered_by<T: Plain + Ordered>(self, answer: [T], rising: [T]) -> Bool {
  match self {
    :at_rank(rank) => answer.get(0) == rising.get(rank)
    :percentile(part, whole) => if answer.get(0) is some(found) {
      rising.has(found) and every reading in rising {
        has_share(rising, reading, part, whole) == (found <= reading)
      }
    } else {
      rising.size == 0
    }
    :least(count) => count >= 0 and are_same(answer, rising[..min(count, rising.size)])
    :greatest(count) => count >= 0 and are_same(answer, rising[max(rising.size - count, 0)..])
  }
}

// Rule 10: after any calls, a call by rank gives what sorting the live readings in its range would.
fn rank_answer_after<T: Plain + Ordered>(
  readings: [T],
  cap: BoundaryCap,
  seed: u64,
  calls: [Call<T>],
  call: RankCall<T>,
  rising: [T],
) -> List<T> {
  claim if succeeds
      and is_sorted_answer(
        rising,
        call.query(),
        value => plain_count(readings, calls, calls.size, value),
      ) {
    call.question.is_answered_by(result, rising)
  }

  var cracker = run(readings, cap, seed, calls)
  found = rank_answer(edit cracker, call)
  proof if is_sorted_answer(
    rising,
    call.query(),
    value => plain_count(readings, calls, calls.size, value),
  ) {
    pick_is_answer(call, call.query().slice_in(cracker), found, rising)
  }

  found
}

proof fn pick_is_answer<T: Plain + Ordered>(
  call: RankCall<T>,
  slice: [T],
  found: [T],
  rising: [T],
) {
  require not call.is_refused(),
    call.goal().is_met(slice),
    identical(found, call.goal().picked(slice))
  require are_same(slice, rising), is_rising(rising)
  claim call.question.is_answered_by(found, rising)

  goal = call.goal()
  ranks.met_is_as_sorted(goal, slice, rising)
  unfold goal.picked(slice)
  unfold goal.rank_in(slice.size)
  if goal is :share(share) { ranks.share_is_reached(share, rising) }
}

// The slice that a query has gathered.
spec fn Query.slice_in(self, cracker: Cracker<T>) -> [T] {
  require not @has_nan()

  if @cuts().is_empty() { [] } else { cracker.array.pieces.slice(@cuts()) }
}

// Rule 6 holds of a call by rank as it does of a query. One that's refused changes nothing.
fn rank_answer<T: Plain + Ordered>(edit cracker: Cracker<T>, call: RankCall<T>) -> List<T> {
  spec was = (old cracker).array
  claim fails == call.is_refused()
  claim if fails { identical(cracker, old cracker) }
  claim if succeeds and not call.is_refused() {
    slice = call.query().slice_in(cracker)
    call.goal().is_met(slice) and identical(result, call.goal().picked(slice)) and every value: T {
      counting.copies(slice, value) == if call.query().has(value) { was.live(value) } else { 0 }
    }
  }

  claim if succeeds {
    every value: T {
      if value == value {
        if call.query().has(value) {
          cracker.array.backlog.net(value).is_zero()
        } else {
          cracker.array.has_left(value, was)
        }
      }
    }
  }

  proof pieces.has_no_nan(was.pieces)
  ask_by_rank(edit cracker, call, found => copy found)
}

// Rule 6: a query leaves the changes outside its range waiting, and merges those within it.
fn answer<T: Plain + Ordered>(edit cracker: Cracker<T>, query: Query<T>) -> List<T> {
  spec was = (old cracker).array
  claim fails == query.has_nan()
  claim if fails { identical(cracker, old cracker) }
  claim if succeeds {
    every value: T {
      counting.copies(result, value) == if query.has(value) { was.live(value) } else { 0 }
    }
  }

  claim if succeeds {
    every value: T {
      if value == value {
        if query.has(value) {
          cracker.array.backlog.net(value).is_zero()
        } else {
          cracker.array.has_left(value, was)
        }
      }
    }
  }

  proof pieces.has_no_nan(was.pieces)
  ask(edit cracker, query, found => copy found)
}

// Rule 6: a change doesn't touch the array. One that's refused doesn't touch anything.
fn change<T: Plain + Ordered>(edit cracker: Cracker<T>, reading: T, is_insert: Bool) {
  claim identical(cracker.array.pieces, (old cracker).array.pieces)
  claim if fails { identical(cracker, old cracker) }

  if is_insert { cracker.insert(reading) } else { cracker.delete(reading) }
}

// Rule 9: asking for the stats doesn't touch the array, and leaves every change waiting.
fn watch<T: Plain + Ordered>(edit cracker: Cracker<T>) {
  spec was = (old cracker).array
  claim identical(cracker.array.pieces, was.pieces)
  claim every value: T { cracker.array.has_left(value, was) }

  _ = cracker.stats()
}

// Rule 11: the count is the size of the answer to a query of everything, which is made on a copy so
// that neither call can help the other. This returns both.
fn count_both_ways<T: Plain + Ordered>(edit cracker: Cracker<T>) -> (Size, Size) {
  claim succeeds and result.0 == result.1

  var other = copy cracker
  everything = answer(edit other, :between(:unbounded, :unbounded))
  proof pieces.has_no_nan(cracker.array.pieces)
  count = cracker.live_count()
  proof backlog.live_are_listed(cracker.array.backlog, cracker.array.pieces, count, everything)
  (count, everything.size)
}

// Rule 9: asking for the count doesn't touch the array, and leaves every change waiting.
fn watch_count<T: Plain + Ordered>(edit cracker: Cracker<T>) {
  spec was = (old cracker).array
  claim identical(cracker.array.pieces, was.pieces)
  claim every value: T { cracker.array.has_left(value, was) }

  _ = cracker.live_count()
}

// Rule 5: with nothing else to do, a query moves only the readings in the pieces around its bounds.
// Either way, it remembers those bounds.
fn crack<T: Plain + Ordered>(edit cracker: Cracker<T>, query: Query<T>) {
  spec was = (old cracker).array
  claim if succeeds and not query.has_nan() {
    range = query.cuts()
    (range.is_empty() or cracker.array.pieces.has_bounds(range))
      and if was.has_nothing_to_merge(range) {
        cracker.array.pieces.has_split_only(was.pieces, range.low, range.high)
      }
  }

  ask(edit cracker, query, _ => {})
}

// Rule 5: the same for a call by rank, which may also move those in the piece that has its rank.
fn crack_by_rank<T: Plain + Ordered>(edit cracker: Cracker<T>, call: RankCall<T>) {
  spec was = (old cracker).array
  claim if succeeds and not call.is_refused() {
    range = call.query().cuts()
    if range.is_empty() {
      identical(cracker, old cracker)
    } else {
      cracker.array.pieces.has_bounds(range)
        and if was.has_nothing_to_merge(range) {
          cracker.array.pieces.has_split_only_for(was.pieces, range, call.goal())
        }
    }
  }

  ask_by_rank(edit cracker, call, _ => {})
}

// Rule 3: repeating a query moves nothing. This returns the cracker as the first one left it.
fn ask_twice<T: Plain + Ordered>(edit cracker: Cracker<T>, query: Query<T>) -> Cracker<T> {
  claim if succeeds { cracker.array.is_as(result.array) }

  ask(edit cracker, query, _ => {})
  between = copy cracker
  ask(edit cracker, query, _ => {})
  between
}

// Rule 3: with a cap of 4 or more, repeating a call by rank moves nothing.
fn ask_twice_by_rank<T: Plain + Ordered>(
  edit cracker: Cracker<T>,
  call: RankCall<T>,
) -> Cracker<T> {
  claim if succeeds and (old cracker).array.pieces.cap() >= 4 { cracker.array.is_as(result.array) }

  ask_by_rank(edit cracker, call, _ => {})
  between = copy cracker
  ask_by_rank(edit cracker, call, _ => {})
  between
}

// A generic function is only proved for the types that it's used with, which are these.

pub data Trial<T: Plain + Ordered> {
  readings: List<T>,
  cap: BoundaryCap,
  seed: u64,
  calls: List<Call<T>>,
  query: Query<T>,
  reading: T,
  is_insert: Bool,
  rank_call: RankCall<T>,
  rising: List<T>,
}

fn Trial.use_each_rule(self) {
  _ = hand_over(@readings, @cap, @seed)
  _ = answer_after(@readings, @cap, @seed, @calls, @query)
  _ = rank_answer_after(@readings, @cap, @seed, @calls, @rank_call, @rising)
  var cracker = run(@readings, @cap, @seed, @calls)
  change(edit cracker, @reading, @is_insert)
  watch(edit cracker)
  watch_count(edit cracker)
  _ = count_both_ways(edit cracker)
  crack(edit cracker, @query)
  crack_by_rank(edit cracker, @rank_call)
  _ = ask_twice(edit cracker, @query)
  _ = ask_twice_by_rank(edit cracker, @rank_call)
}

pub fn with_ints(trial: Trial<Int>) { trial.use_each_rule() }

pub fn with_floats(trial: Trial<F64>) { trial.use_each_rule() }

pub fn with_pairs(trial: Trial<(F64, Int)>) { trial.use_each_rule() }

// The terms that the rules are stated in.
part of proved

spec fn Query.has(self, value: T) -> Bool {
  value == value and match self {
    :between(low, high) => is_between(low, value, high)
    :range(low, high) => low <= value < high
  }
}

spec fn Query.has_nan(self) -> Bool {
  match self {
    :between(low, high) => is_nan(low) or is_nan(high)
    :range(low, high) => low != low or high != high
  }
}

spec fn Query.cuts(self) -> Range<T> {
  require not @has_nan()

  match self {
    :between(low, high) => cuts_between(low, high)
    :range(low, high) => Range { low: cuts.before(low), high: cuts.before(high) }
  }
}

// Whether no change in the query's range is still waiting, and all else is as it was.
spec fn Query.is_all_that_merged(self, now: Cracker<T>, was: Cracker<T>) -> Bool {
  every value: T {
    if value == value {
      if @has(value) {
        now.array.backlog.net(value).is_zero()
      } else {
        now.array.has_left(value, was.array)
      }
    }
  }
}

spec fn RankCall.query(self) -> Query<T> { :between(@low, @high) }

spec fn RankCall.is_refused(self) -> Bool {
  @query().has_nan() or match @question {
    :at_rank(_) => false
    :percentile(part, whole) => not (1 <= whole <= 1_000_000_000 and 0 <= part <= whole)
    :least(count) | :greatest(count) => count < 0
  }
}

spec fn RankCall.goal(self) -> Goal {
  require not @is_refused()

  match @question {
    :at_rank(rank) => :rank(rank)
    :percentile(part, whole) => :share(Share { part, whole })
    :least(count) => :least(count)
    :greatest(count) => :greatest(count)
  }
}

// The plain version: how many copies of a value are live after the first few calls.
spec fn plain_count<T: Plain + Ordered>(
  readings: [T],
  calls: [Call<T>],
  made: Int,
  value: T,
) -> Int {
  decreases max(made, 0)

  if not (0 < made <= calls.size) { return readings.count(reading => reading == value) }
  before = plain_count(readings, calls, made - 1, value)
  match calls[made - 1] {
    :insert(reading) => before + Int(reading == value)
    :delete(reading) => if reading == value and before > 0 { before - 1 } else { before }
    :ask(_) | :abandon(_) | :ask_by_rank(_) | :abandon_by_rank(_) | :stats | :live_count => before
  }
}

spec fn Call.is_refused(self) -> Bool {
  match self {
    :insert(reading) | :delete(reading) => reading != reading
    :ask(query) | :abandon(query) => query.has_nan()
    :ask_by_rank(call) | :abandon_by_rank(call) => call.is_refused()
    :stats | :live_count => false
  }
}

// Whether this is what you'd get by sorting the live readings that a query includes.
spec fn is_sorted_answer<T: Plain + Ordered>(
  rising: [T],
  query: Query<T>,
  live: fn(T) -> Int,
) -> Bool {
  is_rising(rising) and every value: T {
    counting.copies(rising, value) == if query.has(value) { live(value) } else { 0 }
  }
}

// Whether at least `part` out of `whole` of the readings are at or below a value.
spec fn has_share<T: Plain + Ordered>(readings: [T], value: T, part: Int, whole: Int) -> Bool {
  readings.count(reading => reading <= value) * whole >= part * readings.size
}

// What each call by rank has to give, in terms of its range's readings in rising order.
spec fn Question.is_answered_by<T: Plain + Ordered>(self, answer: [T], rising: [T]) -> Bool {
  match self {
    :at_rank(rank) => answer.get(0) == rising.get(rank)
    :percentile(part, whole) => if answer.get(0) is some(found) {
      rising.has(found) and every reading in rising {
        has_share(rising, reading, part, whole) == (found <= reading)
      }
    } else {
      rising.size == 0
    }
    :least(count) => count >= 0 and are_same(answer, rising[..min(count, rising.size)])
    :greatest(count) => count >= 0 and are_same(answer, rising[max(rising.size - count, 0)..])
  }
}

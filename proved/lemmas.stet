// Steps that the rules' proofs share. None of the claims here is a rule of its own.
part of proved

// Makes a cracker and then each call, and has the same live readings as the plain version.
fn make_calls<T: Plain + Ordered>(
  readings: [T],
  cap: BoundaryCap,
  seed: u64,
  calls: [Call<T>],
) -> Cracker<T> {
  claim fails
    == (readings.any(reading => reading != reading) or calls.any(call => call.is_refused()))
  claim if succeeds { result.array.pieces.cap() == cap }
  claim if succeeds {
    every value: T {
      value != value or result.array.live(value) == plain_count(readings, calls, calls.size, value)
    }
  }

  var cracker = Cracker.new(copy readings, cap, seed)

  for made, call in calls {
    // Each call keeps the cap that was set, and the Array's own claim keeps the table within it.
    invariant cracker.array.pieces.cap() == cap
    invariant every value: T {
      value != value or cracker.array.live(value) == plain_count(readings, calls, made, value)
    }

    match call {
      :insert(reading) => cracker.insert(reading)
      :delete(reading) => cracker.delete(reading)
      :ask(query) => ask(edit cracker, query, _ => {})
      :abandon(query) => ask(edit cracker, query, abandon) catch Abandoned(_) {}
      :ask_by_rank(asked) => ask_by_rank(edit cracker, asked, _ => {})
      :abandon_by_rank(asked) => ask_by_rank(edit cracker, asked, abandon) catch Abandoned(_) {}
      :stats => _ = cracker.stats()
      :live_count => _ = cracker.live_count()
    }
  }

  cracker
}

// Makes a query, whose answer has the copies that were live in its range.
fn answer<T: Plain + Ordered>(edit cracker: Cracker<T>, query: Query<T>) -> List<T> {
  spec was = (old cracker).array
  claim fails == query.has_nan()
  claim if succeeds {
    every value: T {
      counting.copies(result, value) == if query.has(value) { was.live(value) } else { 0 }
    }
  }

  proof pieces.has_no_nan(was.pieces)
  ask(edit cracker, query, found => copy found)
}

// Makes a call by rank, whose answer is picked from the copies that were live in its range.
fn rank_answer<T: Plain + Ordered>(edit cracker: Cracker<T>, call: RankCall<T>) -> List<T> {
  spec was = (old cracker).array
  claim fails == call.is_refused()
  claim if succeeds and not call.is_refused() {
    slice = call.query().slice_in(cracker)
    call.goal().is_met(slice) and identical(result, call.goal().picked(slice)) and every value: T {
      counting.copies(slice, value) == if call.query().has(value) { was.live(value) } else { 0 }
    }
  }

  proof pieces.has_no_nan(was.pieces)
  ask_by_rank(edit cracker, call, found => copy found)
}

// The slice that a query has gathered.
spec fn Query.slice_in(self, cracker: Cracker<T>) -> [T] {
  require not @has_nan()

  if @cuts().is_empty() { [] } else { cracker.array.pieces.slice(@cuts()) }
}

proof fn pick_is_answer<T: Plain + Ordered>(
  call: RankCall<T>,
  slice: [T],
  found: [T],
  rising: [T],
) {
  require not call.is_refused(),
    call.goal().is_met(slice),
    identical(found, call.goal().picked(slice))
  require are_same(slice, rising), is_rising(rising)
  claim call.question.is_answered_by(found, rising)

  goal = call.goal()
  ranks.met_is_as_sorted(goal, slice, rising)
  unfold goal.picked(slice)
  unfold goal.rank_in(slice.size)
  if goal is :share(share) { ranks.share_is_reached(share, rising) }
}

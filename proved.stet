// The rules in NOTES.md, in their order, as claims about a user's own calls. Nothing imports this.
//
// A rule that holds "after any calls" starts with `make_calls`, which makes a cracker and then each
// call in a list. One that takes a cracker holds of any cracker at all.
part proved/calls
part proved/lemmas
part proved/terms
part proved/types

import ./cracking { Bound, BoundaryCap, Cracker, cuts_between, is_between, is_nan }
import ./src/backlog
import ./src/counting
import ./src/cuts { Range }
import ./src/pieces
import ./src/ranks { Goal, Share, are_same, is_rising }

// Rule 1: after any calls, a query gives exactly the live readings in its range.
fn query_gives_live_readings<T: Plain + Ordered>(
  readings: [T],
  cap: BoundaryCap,
  seed: u64,
  calls: [Call<T>],
  query: Query<T>,
) -> List<T> {
  claim if succeeds {
    every reading in result { query.has(reading) }
  }

  claim if succeeds {
    every value: T {
      if query.has(value) {
        result.count(reading => reading == value) == plain_count(readings, calls, calls.size, value)
      }
    }
  }

  var cracker = make_calls(readings, cap, seed, calls)
  answer(edit cracker, query)
}

// Rule 2: after any calls, every boundary has the smaller readings before it and the rest after it.
// This follows from the claim on the type `Array`, which each of its methods is proved to keep.
fn boundaries_stay_true<T: Plain + Ordered>(
  readings: [T],
  cap: BoundaryCap,
  seed: u64,
  calls: [Call<T>],
) -> Cracker<T> {
  claim if succeeds { result.array.pieces.has_true_boundaries() }

  cracker = make_calls(readings, cap, seed, calls)
  proof pieces.boundaries_are_true(cracker.array.pieces)
  cracker
}

// Rule 3: repeating a query moves nothing. This returns the cracker as the first one left it.
fn repeated_query_moves_nothing<T: Plain + Ordered>(
  edit cracker: Cracker<T>,
  query: Query<T>,
) -> Cracker<T> {
  claim if succeeds { cracker.array.is_as(result.array) }

  ask(edit cracker, query, _ => {})
  between = copy cracker
  ask(edit cracker, query, _ => {})
  between
}

// Rule 3: with a cap of 4 or more, repeating a call by rank moves nothing.
fn repeated_rank_call_moves_nothing<T: Plain + Ordered>(
  edit cracker: Cracker<T>,
  call: RankCall<T>,
) -> Cracker<T> {
  claim if succeeds and (old cracker).array.pieces.cap() >= 4 { cracker.array.is_as(result.array) }

  ask_by_rank(edit cracker, call, _ => {})
  between = copy cracker
  ask_by_rank(edit cracker, call, _ => {})
  between
}

// Rule 4: after any calls, there are no more boundaries than the cap. The limit during a call is
// claimed on `Pieces` and `Pieces.split`, in src/pieces.stet.
fn table_stays_within_cap<T: Plain + Ordered>(
  readings: [T],
  cap: BoundaryCap,
  seed: u64,
  calls: [Call<T>],
) -> Cracker<T> {
  claim if succeeds { result.array.pieces.cuts().size <= cap }

  make_calls(readings, cap, seed, calls)
}

// Rule 5: with nothing else to do, a query moves only the readings in the pieces around its bounds.
// Either way, it remembers those bounds. Claims on `Array.gather` say which steps may partition.
fn query_partitions_only_its_pieces<T: Plain + Ordered>(edit cracker: Cracker<T>, query: Query<T>) {
  spec was = (old cracker).array
  claim if succeeds and not query.has_nan() {
    range = query.cuts()
    (range.is_empty() or cracker.array.pieces.has_bounds(range))
      and if was.has_nothing_to_merge(range) {
        cracker.array.pieces.has_split_only(was.pieces, range.low, range.high)
      }
  }

  ask(edit cracker, query, _ => {})
}

// Rule 5: the same for a call by rank, which may also move those in the piece that has its rank.
fn rank_call_partitions_only_its_pieces<T: Plain + Ordered>(
  edit cracker: Cracker<T>,
  call: RankCall<T>,
) {
  spec was = (old cracker).array
  claim if succeeds and not call.is_refused() {
    range = call.query().cuts()
    if range.is_empty() {
      identical(cracker, old cracker)
    } else {
      cracker.array.pieces.has_bounds(range)
        and if was.has_nothing_to_merge(range) {
          cracker.array.pieces.has_split_only_for(was.pieces, range, call.goal())
        }
    }
  }

  ask_by_rank(edit cracker, call, _ => {})
}

// Rule 6: a change doesn't touch the array.
fn change_leaves_array_alone<T: Plain + Ordered>(
  edit cracker: Cracker<T>,
  reading: T,
  is_insert: Bool,
) {
  claim identical(cracker.array.pieces, (old cracker).array.pieces)

  if is_insert { cracker.insert(reading) } else { cracker.delete(reading) }
}

// Rule 6: a query merges the changes in its range, and leaves the others waiting.
fn query_merges_only_its_range<T: Plain + Ordered>(edit cracker: Cracker<T>, query: Query<T>) {
  claim if succeeds { query.is_all_that_merged(cracker, old cracker) }

  _ = ask(edit cracker, query, found => copy found)
}

// Rule 6: so does a call by rank.
fn rank_call_merges_only_its_range<T: Plain + Ordered>(
  edit cracker: Cracker<T>,
  call: RankCall<T>,
) {
  claim if succeeds { call.query().is_all_that_merged(cracker, old cracker) }

  _ = ask_by_rank(edit cracker, call, found => copy found)
  spec range = call.query().cuts()

  prove range.is_empty() or cracker.array.backlog.has_none_in(range)
  prove every value: T {
    not range.has(value) or cracker.array.backlog.net(value).is_zero()
  }
}

// Rule 7, that creeping queries stay cheap, is only tested.

// Rule 8: there's no initial sort.
fn handing_over_moves_nothing<T: Plain + Ordered>(
  readings: [T],
  cap: BoundaryCap,
  seed: u64,
) -> Cracker<T> {
  claim if succeeds { result.array.pieces.is_untouched(readings) }

  Cracker.new(copy readings, cap, seed)
}

// Rule 9: asking for the stats doesn't touch the array, and leaves every change waiting.
fn stats_move_nothing<T: Plain + Ordered>(edit cracker: Cracker<T>) {
  spec was = (old cracker).array
  claim identical(cracker.array.pieces, was.pieces)
  claim every value: T { cracker.array.has_left(value, was) }

  _ = cracker.stats()
}

// Rule 9: asking for the count doesn't touch the array, and leaves every change waiting.
fn count_moves_nothing<T: Plain + Ordered>(edit cracker: Cracker<T>) {
  spec was = (old cracker).array
  claim identical(cracker.array.pieces, was.pieces)
  claim every value: T { cracker.array.has_left(value, was) }

  _ = cracker.live_count()
}

// Rule 10: after any calls, a call by rank gives what sorting the live readings in its range would.
fn rank_call_agrees_with_sorting<T: Plain + Ordered>(
  readings: [T],
  cap: BoundaryCap,
  seed: u64,
  calls: [Call<T>],
  call: RankCall<T>,
  rising: [T],
) -> List<T> {
  claim if succeeds
      and is_sorted_answer(
        rising,
        call.query(),
        value => plain_count(readings, calls, calls.size, value),
      ) {
    call.question.is_answered_by(result, rising)
  }

  var cracker = make_calls(readings, cap, seed, calls)
  found = rank_answer(edit cracker, call)
  proof if is_sorted_answer(
    rising,
    call.query(),
    value => plain_count(readings, calls, calls.size, value),
  ) {
    pick_is_answer(call, call.query().slice_in(cracker), found, rising)
  }

  found
}

// Rule 11: the count is the size of the answer to a query of everything, which is made on a copy so
// that neither call can help the other. This returns both.
fn count_agrees_with_query<T: Plain + Ordered>(edit cracker: Cracker<T>) -> (Size, Size) {
  claim succeeds and result.0 == result.1

  var other = copy cracker
  everything = answer(edit other, :between(:unbounded, :unbounded))
  count = cracker.live_count()
  proof backlog.live_are_listed(cracker.array.backlog, cracker.array.pieces, count, everything)
  (count, everything.size)
}

// The rest say which calls are refused, so that code can't meet the rules by refusing everything.

// A cracker or a call is refused for a NaN, a bad share or a negative count, and never otherwise.
fn only_bad_input_is_refused<T: Plain + Ordered>(
  readings: [T],
  cap: BoundaryCap,
  seed: u64,
  calls: [Call<T>],
) {
  claim fails
    == (readings.any(reading => reading != reading) or calls.any(call => call.is_refused()))

  _ = make_calls(readings, cap, seed, calls)
}

fn refused_change_changes_nothing<T: Plain + Ordered>(
  edit cracker: Cracker<T>,
  reading: T,
  is_insert: Bool,
) {
  claim fails == (reading != reading)
  claim if fails { identical(cracker, old cracker) }

  if is_insert { cracker.insert(reading) } else { cracker.delete(reading) }
}

fn refused_query_changes_nothing<T: Plain + Ordered>(edit cracker: Cracker<T>, query: Query<T>) {
  claim fails == query.has_nan()
  claim if fails { identical(cracker, old cracker) }

  _ = ask(edit cracker, query, found => copy found)
}

fn refused_rank_call_changes_nothing<T: Plain + Ordered>(
  edit cracker: Cracker<T>,
  call: RankCall<T>,
) {
  claim fails == call.is_refused()
  claim if fails { identical(cracker, old cracker) }

  _ = ask_by_rank(edit cracker, call, found => copy found)
}

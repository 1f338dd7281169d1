// Takes random steps on a cracker and on the plain version, and checks the rules after each.
import random
import /cracking { Bound, BoundaryCap, Cracker, range_of_bounds }
import /src/cuts { Cut }
import /src/pieces
import ./crackers { peek, query_list }
import ./plain_version { PlainVersion, is_within }
import ./ranges { cuts_of, is_inside, is_wholly_below }
import ./rank_calls { any_rank_call }

// Readings are made from the ranks 0 to `highest`. Up to `burst` changes come before each query.
pub data Run {
  seed: u64,
  size: Size,
  highest: Int,
  cap: BoundaryCap,
  steps: Int,
  burst: Int = 32,
  has_rank_calls: Bool = false,
}

// Takes random steps on both versions. Most ranges are narrow.
pub fn expect_same_as_plain<T: Plain + Ordered>(run: Run, make: fn(Int) -> T) {
  var rng = random.new(run.seed)
  readings = List.filled_by(run.size, _ => make(rng.between(0, run.highest)))
  share_of_inserts = rng.float()
  var cracker = Cracker.new(readings, run.cap, run.seed)
  var plain = PlainVersion { live: readings, merged: readings }
  for _ in 0..run.steps {
    untouched = copy cracker.array.pieces
    for _ in 0..rng.below(run.burst >> rng.below(6)) {
      (reading, is_insert) = (make(rng.between(0, run.highest)), rng.chance(share_of_inserts))
      if is_insert { cracker.insert(reading) } else { cracker.delete(reading) }
      plain.change(reading, is_insert)
    }

    if rng.chance(0.25) { expect cracker.live_count() == plain.live.size }
    stats = if rng.chance(0.25) { cracker.stats() } else { peek(cracker) }
    expect cracker.array.pieces == untouched and stats.pending == plain.waiting_values()
    low = rng.between(-1, run.highest + 1)
    high = low + rng.between(-1, 1 + (run.highest >> rng.below(8)))
    (from, to) = (any_bound(edit rng, make(low)), any_bound(edit rng, make(high)))
    if run.has_rank_calls and rng.chance(0.7) {
      start = if rng.chance(0.3) { :unbounded } else { from }
      end = if rng.chance(0.3) { :unbounded } else { to }
      expect_rank_call(edit cracker, edit plain, start, end, edit rng, run.cap)
    } else {
      expect_query(edit cracker, edit plain, from, to)
    }

    wanted = untouched.boundary_count() + cracker.array.pieces.splits - untouched.splits
    kept = cracker.array.pieces.boundary_count()
    if pieces.was_thinned(untouched, cracker.array.pieces) {
      expect kept <= min(wanted, run.cap)
    } else {
      expect_fair_share_kept(wanted, kept, run.cap)
    }
  }
}

fn any_bound<T: Plain + Ordered>(edit rng: random.Rng, value: T) -> Bound<T> {
  match rng.below(21) {
    0 => :unbounded
    1..=10 => :including(value)
    else => :excluding(value)
  }
}

// Runs a query twice, and checks the rules that hold of every query.
fn expect_query<T: Plain + Ordered>(
  edit cracker: Cracker<T>,
  edit plain: PlainVersion<T>,
  low: Bound<T>,
  high: Bound<T>,
) {
  before = copy cracker
  answer = query_list(edit cracker, low, high)
  expect answer.sorted() == plain.query(low, high).sorted()
  expect_only_pieces_at_cuts_split(before, cracker, cuts_of(range_of_bounds(low, high)))
  expect_same_state(cracker, plain)

  after = copy cracker
  expect query_list(edit cracker, low, high) == answer
  expect cracker == after
}

// Makes a call by rank twice, and checks the rules that hold of every one.
fn expect_rank_call<T: Plain + Ordered>(
  edit cracker: Cracker<T>,
  edit plain: PlainVersion<T>,
  low: Bound<T>,
  high: Bound<T>,
  edit rng: random.Rng,
  cap: BoundaryCap,
) {
  before = copy cracker
  arrivals = plain.to_insert.size + pieces.set_aside(before.array.pieces).size
  deleted = plain.to_delete.filter(value => is_within(low, value, high))
  rising = plain.query(low, high).sorted()
  call = any_rank_call(edit rng, rising.size)
  (answer, expected) = (call.make(edit cracker, low, high), call.answer(rising))
  expect answer.sorted() == expected
  expect_same_state(cracker, plain)

  sought = if call is :greatest(_) { expected.first() } else { expected.last() }
  fences = sought.map(reading => cuts_of(cuts.only(reading))) else []
  expect_only_pieces_at_cuts_split(
    before,
    cracker,
    cuts_of(range_of_bounds(low, high))
      + fences
      + deleted.flat_map(value => cuts_of(cuts.only(value))),
    arrivals,
  )

  var again = copy cracker
  repeated = call.make(edit again, low, high)
  expect repeated.sorted() == expected
  if cap >= 4 { expect repeated == answer and again == cracker }

  // It counts as a query of its range, at any cap.
  again = copy cracker
  expect query_list(edit again, low, high).sorted() == rising
  expect again == cracker
}

// The changes outside a range are still waiting, and no reading there has come or gone.
fn expect_same_state<T: Plain + Ordered>(cracker: Cracker<T>, plain: PlainVersion<T>) {
  expect cracker.is_sound()
  in_array = pieces.views(cracker.array.pieces).flat_map(piece => copy piece.readings)
  expect (in_array + pieces.set_aside(cracker.array.pieces)).sorted() == plain.merged.sorted()
  expect peek(cracker).pending == plain.waiting_values()
  var counted = copy cracker
  expect counted.live_count() == plain.live.size
}

// Rule 5. The cuts are those at the call's bounds, and for a call by rank those around its reading
// and its deletions. A piece may have gained up to `arrivals` readings before it's partitioned.
fn expect_only_pieces_at_cuts_split<T: Plain + Ordered>(
  before: Cracker<T>,
  after: Cracker<T>,
  allowed: [Cut<T>],
  arrivals: Int = 0,
) {
  (was, now) = (before.array.pieces, after.array.pieces)
  (old_pieces, new_pieces) = (pieces.views(was), pieces.views(now))
  holders = old_pieces.filter(piece => allowed.any(cut => is_inside(cut, piece.range)))

  // Any other piece is still whole, though forgetting may have joined it to a neighbor. It's in the
  // same order too, unless it had to be merged or moved.
  readings = new_pieces.flat_map(piece => copy piece.readings)
  is_dense = readings.size == was.slot_count()
  is_unmerged = now.shifts == was.shifts
    and peek(after).pending == peek(before).pending
    and pieces.set_aside(now) == pieces.set_aside(was)
  var at = 0, start = 0
  for piece in old_pieces {
    end = start + piece.readings.size
    if not holders.has(piece) {
      while is_wholly_below(new_pieces[at].range, piece.range) { at += 1 }
      expect new_pieces[at].range.high is not some(cut) or not is_inside(cut, piece.range)
      if is_unmerged and (is_dense or new_pieces[at].range == piece.range) {
        expect readings[start..end] == piece.readings
      }
    }

    start = end
  }

  largest = holders.map(piece => piece.readings.size).max() else 0
  expect now.partitioned - was.partitioned <= (now.splits - was.splits) * (largest + arrivals)
}

// Apart from thinning, boundaries are only forgotten if they wouldn't all fit. Then at least an
// eighth of them go, and about three quarters of the cap's worth stay.
pub fn expect_fair_share_kept(wanted: Int, kept: Int, cap: BoundaryCap) {
  if wanted <= cap {
    expect kept == wanted
  } else {
    expect cap - (cap + 1) / 4 <= kept <= min(cap, wanted - wanted / 8)
  }
}

// Packing a run of pieces together, with their new readings. Order within a piece doesn't matter,
// so to slide one by a few slots takes only a few moves.
part proofs/moving

import parallel
import ./counting { copies_in, is_kept_outside }
import ./rows

// Each slide is a few cache misses, so they're asked for this many pieces ahead.
const prefetch_distance = 4

// The processor sees a longer copy coming by itself.
const most_to_prefetch = 64

// Plans are only carried out side by side if that copies out at most one reading in this many.
const readings_per_spilled = 16

// A piece has `kept` readings at `start`. It's to have `size`, at `offset` within its packed run.
pub data Move { start: Int, kept: Int, offset: Int, size: Int, first_arrival: ProofOnly<Int> }

// `arrivals` has the readings that join each piece, in the order of the pieces.
pub type Plan<T: Plain + Ordered> {
  pub readonly moves: List<Move>,
  pub readonly arrivals: List<T>,
  pub readonly old_size: Int = 0,
  pub readonly size: Int = 0,
}

pub fn Plan.new() -> Plan<T> { Plan { moves: [], arrivals: [] } }

pub fn Plan.reserve(edit self, pieces: Int, arrivals: Int) {
  @moves.reserve_exact(pieces)
  @arrivals.reserve_exact(arrivals)
}

// Adds the next piece, which keeps its first `kept` readings and gains those that `arrive` pushes.
pub inline fn Plan.add_piece(edit self, start: Int, end: Int, kept: Int, arrive: fn(edit List<T>)) {
  earlier = @arrivals.size
  arrive(edit @arrivals)
  size = kept + @arrivals.size - earlier
  @moves.push(Move { start, kept, offset: @size, size, first_arrival: proof_only(earlier) })
  @old_size += end - start
  @size += size
}

// Packs each plan's pieces between two of the bounds, and returns how many had to slide.
internal fn carry_out<T: Plain + Ordered>(
  edit slots: List<T>,
  plans: [Plan<T>],
  bounds: [Int],
) -> Int {
  require bounds.size == plans.size + 1
  proved require are_ready(plans, bounds, slots.size)
  claim slots.size >= old slots.size
    and (slots.size >= bounds[plans.size] or bounds[plans.size] == bounds[0])
  claim is_kept_outside(slots, old slots, bounds[0], bounds[plans.size])
  claim every k in 0..plans.size { plans[k].is_carried_out(slots, old slots, bounds[k]) }

  for number, plan in plans {
    invariant slots.size >= old slots.size and is_kept_outside(slots, old slots, 0, 0)
    invariant slots.size >= bounds[number] or bounds[number] == bounds[0]

    filler = (plan.arrivals.first() else slots.first()) else continue
    slots.grow_to(bounds[number + 1], filler)
  }

  spec grown = slots
  proof counting.kept_outside(grown, old slots, 0, 0)
  prove every k in 0..plans.size {
    every j in 0..plans[k].moves.size {
      every value: T {
        plans[k].planned(grown, j, value) == plans[k].planned(old slots, j, value)
      }
    }
  }

  if plans is [only] { return only.pack_alone(edit slots, bounds[0]) }
  var spilled = 0
  for number, plan in plans { spilled += (plan.moves[0].start - bounds[number]).abs() }
  if spilled > (bounds[plans.size] - bounds[0]) / readings_per_spilled {
    return pack_as_one(edit slots, plans, bounds)
  }

  pack_side_by_side(edit slots, plans, bounds)
}

inline fn pack_side_by_side<T: Plain + Ordered>(
  edit slots: [T],
  plans: [Plan<T>],
  bounds: [Int],
) -> Int {
  proved require are_ready(plans, bounds, slots.size)
  proved require slots.size >= bounds[plans.size] or bounds[plans.size] == bounds[0]
  proved require plans.size > 1
  claim is_kept_outside(slots, old slots, bounds[0], bounds[plans.size])
  claim every k in 0..plans.size { plans[k].is_carried_out(slots, old slots, bounds[k]) }

  // Each core edits only the slots that its plan fills, and the outer two have the rest as well.
  var owned = copy bounds
  (owned[0], owned[plans.size]) = (0, slots.size)
  spills = parallel.filled_by(plans.size, number => {
    plans[number].spill(slots, owned[number], owned[number + 1])
  })

  spec was = old slots
  prove every k in 0..plans.size { plans[k].is_spill(spills[k], was, owned[k], owned[k + 1]) }
  slides = parallel.map_parts(edit slots, owned, (number, edit own_slots) => {
    invariant every k in 0..number {
      owned[k + 1] <= owned[number]
        and plans[k].is_packed(
          slots[owned[k]..owned[k + 1]],
          was[owned[k]..owned[k + 1]],
          owned[k],
          bounds[k],
          spills[k],
        )
    }

    plans[number].pack(edit own_slots, owned[number], bounds[number], spills[number])
  })

  prove every k in 0..plans.size {
    plans[k].is_carried_out(slots, was, bounds[k]) and every at in owned[k]..owned[k + 1] {
      bounds[k] <= at < bounds[k + 1] or identical(slots[at], was[at])
    }
  } by {
    part_is_carried_out(plans[k], slots, was, owned[k], owned[k + 1], bounds[k], spills[k])
  }

  slides.sum()
}

inline fn pack_as_one<T: Plain + Ordered>(edit slots: [T], plans: [Plan<T>], bounds: [Int]) -> Int {
  proved require are_ready(plans, bounds, slots.size)
  proved require slots.size >= bounds[plans.size] or bounds[plans.size] == bounds[0]
  claim is_kept_outside(slots, old slots, bounds[0], bounds[plans.size])
  claim every k in 0..plans.size { plans[k].is_carried_out(slots, old slots, bounds[k]) }

  var whole = Plan<T>.new()
  for number, plan in plans {
    invariant whole.moves.size == moves_before(plans, number)
    invariant every k in 0..number {
      plans[k].is_part_of(whole, moves_before(plans, k), bounds[k] - bounds[0])
    }

    whole.append(plan)
  }

  whole.pack_alone(edit slots, bounds[0])
}

fn Plan.append(edit self, other: Plan<T>) {
  spec was = old self
  proved require @is_valid()
    and other.is_valid()
    and other.moves.size > 0
    and @old_end() <= other.old_start()
  claim @is_valid() and @size == was.size + other.size and @old_end() == other.old_end()
  claim @moves.size == was.moves.size + other.moves.size
  claim every slots: Int {
    if was.fits(slots) and other.fits(slots) { @fits(slots) }
  }

  claim other.is_part_of(self, was.moves.size, was.size)
  claim every j in 0..was.moves.size {
    identical(@moves[j], was.moves[j])
      and every value: T { @arrived(j, value) == was.arrived(j, value) }
  }

  for move in other.moves {
    invariant every j in was.moves.size..@moves.size {
      (own, source) = (@moves[j], other.moves[j - was.moves.size])
      own.start == source.start
        and own.kept == source.kept
        and own.size == source.size
        and own.offset == @size + source.offset
        and own.first_arrival == @arrivals.size + source.first_arrival
    }

    @moves.push(Move {
      ..move,
      offset: @size + move.offset,
      first_arrival: proof_only(@arrivals.size + move.first_arrival),
    })
  }

  @arrivals.extend(other.arrivals)
  @old_size += other.old_size
  @size += other.size
}

inline fn Plan.pack_alone(self, edit slots: [T], start: Int) -> Int {
  proved require @is_valid()
    and @fits(slots.size)
    and 0 <= start
    and (@size == 0 or start + @size <= slots.size)
  claim is_kept_outside(slots, old slots, start, start + @size)
  claim @is_carried_out(slots, old slots, start)

  spill = Spill<T> {}
  slides = @pack(edit slots, 0, start, spill)
  slides
}

// Copies of a plan's old slots that other cores are about to fill: the first few and the last few.
type Spill<T: Plain + Ordered> { below: List<T> = [], above: List<T> = [] }

fn Plan.spill(self, slots: [T], owned_start: Int, owned_end: Int) -> Spill<T> {
  claim @is_spill(result, slots, owned_start, owned_end)

  (start, end) = @old_extent()
  Spill {
    below: slots[start..owned_start.clamp(start, end)],
    above: slots[owned_end.clamp(start, end)..end],
  }
}

fn Plan.old_extent(self) -> (Int, Int) {
  last = @moves[@moves.size - 1]
  (@moves[0].start, last.start + last.kept)
}

// Packs the pieces from `start` on, where `slots` is the part of the array that begins at `origin`.
// Those that slide down go lowest first, and those that slide up go highest first, so that none
// lands on another.
fn Plan.pack(self, edit slots: [T], origin: Int, start: Int, spill: Spill<T>) -> Int {
  proved require @can_pack(slots.size, origin, start, spill)
  claim @is_packed(slots, old slots, origin, start, spill)

  spec was = old slots
  var slides = 0, unplaced = @arrivals.size
  for number, move in @moves {
    invariant is_kept_outside(slots, was, start - origin, start - origin + @size)
    invariant every j in 0..number {
      @moves[j].is_at(@moves[j].lowered(origin, start, was.size), slots, was, origin)
    }

    invariant every j in number..@moves.size {
      @moves[j].is_at(@moves[j].start_within(origin, was.size), slots, was, origin)
    }

    slides += Int(start + move.offset != move.start)
    if start + move.offset >= move.start { continue }
    if @moves.get(number + prefetch_distance) is some(later) {
      count = min(later.start - start - later.offset, later.kept)
      prefetch(slots, later.start - origin + later.kept - count, count)
    }

    (from, size) = move.overlap(origin, slots.size)
    to = start - origin + move.offset
    spec before = slots
    slide(edit slots, from, to, size)
    proof counting.kept_outside(slots, before, to, to + size)
    prove every j in 0..number {
      size == 0
        or @moves[j].size_within(origin, was.size) == 0
        or @moves[j].lowered(origin, start, was.size) + @moves[j].size_within(origin, was.size)
          <= to
    }

    prove every j in number + 1..@moves.size {
      size == 0 or to + size <= @moves[j].start_within(origin, was.size)
    }
  }

  (old_start, old_end) = @old_extent()
  for number in reverse 0..@moves.size {
    invariant is_kept_outside(slots, was, start - origin, start - origin + @size)
    invariant number == 0 or unplaced == @moves[number - 1].end_of_arrivals()
    invariant every j in 0..number {
      @moves[j].is_at(@moves[j].lowered(origin, start, was.size), slots, was, origin)
    }

    invariant every j in number..@moves.size { @has_packed(j, slots, was, origin, start, spill) }

    move = @moves[number]
    is_rising = start + move.offset > move.start
    if not is_rising and move.size == move.kept and move.start + move.kept <= origin + slots.size {
      continue
    }

    if @moves.get(number - prefetch_distance) is some(later) {
      prefetch(slots, later.start - origin, min(start + later.offset - later.start, later.kept))
    }

    (from, size) = move.overlap(origin, slots.size)
    to = start - origin + move.offset
    spec before = slots
    prove move.is_at(move.lowered(origin, start, was.size), slots, was, origin)
    if is_rising { slide(edit slots, from, to, size) }
    prove move.is_at(to, slots, was, origin)
    if size < move.size {
      unplaced -= move.size - move.kept
      var end = to + size
      append(edit slots, to, edit end, spill.below, move.overlap(old_start, spill.below.size))
      append(
        edit slots,
        to,
        edit end,
        spill.above,
        move.overlap(old_end - spill.above.size, spill.above.size),
      )
      append(edit slots, to, edit end, @arrivals, (unplaced, move.size - move.kept))
    }

    prove @has_packed(number, slots, was, origin, start, spill)
    proof counting.kept_outside(slots, before, to, to + move.size)
    prove every j in 0..number {
      @moves[j].size_within(origin, was.size) == 0
        or @moves[j].lowered(origin, start, was.size) + @moves[j].size_within(origin, was.size)
          <= to
    }
  }

  proof unfold @is_packed(slots, was, origin, start, spill)
  slides
}

// Where the piece's old readings begin within `size` slots from `origin` on, and how many are
// there.
inline fn Move.overlap(self, origin: Int, size: Size) -> (Int, Int) {
  from = (@start - origin).clamp(0, size)
  (from, (@start + @kept - origin).clamp(0, size) - from)
}

// Extends the piece in `start..end` with `size` readings of the source, from `from` on.
inline fn append<T: Plain + Ordered>(
  edit slots: [T],
  start: Int,
  edit end: Int,
  source: [T],
  stretch: (Int, Int),
) {
  proved require 0 <= start <= end
  claim end == old end + stretch.1
    and stretch.1 >= 0
    and is_kept_outside(slots, old slots, old end, end)
  claim every value: T {
    copies_in(slots, start, end, value)
      == copies_in(old slots, start, old end, value)
        + copies_in(source, stretch.0, stretch.0 + stretch.1, value)
  }

  (from, size) = stretch
  slots[end..end + size].copy_from(source[from..from + size])
  proof counting.add_up(slots, start, end, end + size)
  end += size
}

inline fn prefetch<T: Plain>(slots: [T], start: Int, count: Int) {
  rows.prefetch_all(slots, start, min(count, most_to_prefetch))
}

// Moves `size` readings to start at `to`, in any order, by moving only those at the trailing end.
internal inline fn slide<T: Plain + Ordered>(edit slots: [T], from: Int, to: Int, size: Int) {
  proved require size == 0 or size > 0 and 0 <= min(from, to) and max(from, to) + size <= slots.size
  claim is_kept_outside(slots, old slots, to, to + size)
  claim every value: T {
    copies_in(slots, to, to + size, value) == copies_in(old slots, from, from + size, value)
  }

  count = min((to - from).abs(), size)
  if count == 0 { return }
  spec staying = size - count
  if to < from {
    slots.copy_items(from + size - count, to, count)
    proof {
      counting.copied(slots, to, old slots, from + staying, count)
      counting.copied(slots, to + count, old slots, from, staying)
      counting.add_up(slots, to, to + count, to + size)
      counting.add_up(old slots, from, from + staying, from + size)
    }
  } else {
    slots.copy_items(from, to + size - count, count)
    proof {
      counting.copied(slots, to + staying, old slots, from, count)
      counting.add_up(slots, to, to + staying, to + size)
    }
  }
}

// Packing a run of pieces together, with their new readings. Order within a piece doesn't matter,
// so to slide one by a few slots takes only a few moves.
import parallel
import ./rows

// Each slide is a few cache misses, so they're asked for this many pieces ahead.
const prefetch_distance = 4

// The processor sees a longer copy coming by itself.
const most_to_prefetch = 64

// Plans are only carried out side by side if that copies out at most one reading in this many.
const readings_per_spilled = 16

// A piece has `kept` readings at `start`. It's to have `size`, at `offset` within its packed run.
pub data Move { start: Int, kept: Int, offset: Int, size: Int }

// `arrivals` has the readings that join each piece, in the order of the pieces.
pub type Plan<T: Plain> {
  pub readonly moves: List<Move>,
  pub readonly arrivals: List<T>,
  pub readonly old_size: Int = 0,
  pub readonly size: Int = 0,
}

pub fn Plan.new() -> Plan<T> { Plan { moves: [], arrivals: [] } }

pub fn Plan.reserve(edit self, pieces: Int, arrivals: Int) {
  @moves.reserve_exact(pieces)
  @arrivals.reserve_exact(arrivals)
}

// Adds the next piece, which keeps its first `kept` readings and gains those that `arrive` pushes.
pub inline fn Plan.add_piece(edit self, start: Int, end: Int, kept: Int, arrive: fn(edit List<T>)) {
  earlier = @arrivals.size
  arrive(edit @arrivals)
  size = kept + @arrivals.size - earlier
  @moves.push(Move { start, kept, offset: @size, size })
  @old_size += end - start
  @size += size
}

// Packs each plan's pieces between two of the bounds, and returns how many had to slide.
pub fn carry_out<T: Plain>(edit slots: List<T>, plans: [Plan<T>], bounds: [Int]) -> Int {
  require bounds.size == plans.size + 1

  for number, plan in plans {
    filler = (plan.arrivals.first() else slots.first()) else continue
    slots.grow_to(bounds[number + 1], filler)
  }

  if plans is [only] { return only.pack(edit slots, 0, bounds[0], Spill<T> {}) }

  // Each core edits only the slots that its plan fills, and the outer two have the rest as well.
  var owned = copy bounds, spilled = 0
  (owned[0], owned[plans.size]) = (0, slots.size)
  for number, plan in plans { spilled += (plan.moves[0].start - bounds[number]).abs() }
  if spilled > (bounds[plans.size] - bounds[0]) / readings_per_spilled {
    return joined(plans).pack(edit slots, 0, bounds[0], Spill<T> {})
  }

  spills = parallel.filled_by(plans.size, number => {
    plans[number].spill(slots, owned[number], owned[number + 1])
  })

  parallel
    .map_parts(edit slots, owned, (number, edit own_slots) => {
      plans[number].pack(edit own_slots, owned[number], bounds[number], spills[number])
    })
    .sum()
}

fn joined<T: Plain>(plans: [Plan<T>]) -> Plan<T> {
  var whole = Plan<T>.new()
  for plan in plans {
    for move in plan.moves {
      whole.moves.push(Move { ..move, offset: whole.size + move.offset })
    }

    whole.arrivals.extend(plan.arrivals)
    whole.old_size += plan.old_size
    whole.size += plan.size
  }

  whole
}

// Copies of a plan's old slots that other cores are about to fill: the first few and the last few.
type Spill<T: Plain> { below: List<T> = [], above: List<T> = [] }

fn Plan.spill(self, slots: [T], owned_start: Int, owned_end: Int) -> Spill<T> {
  (start, end) = @old_extent()
  Spill {
    below: slots[start..owned_start.clamp(start, end)],
    above: slots[owned_end.clamp(start, end)..end],
  }
}

fn Plan.old_extent(self) -> (Int, Int) {
  last = @moves[@moves.size - 1]
  (@moves[0].start, last.start + last.kept)
}

// Packs the pieces from `start` on, where `slots` is the part of the array that begins at `origin`.
// Those that slide down go lowest first, and those that slide up go highest first, so that none
// lands on another.
fn Plan.pack(self, edit slots: [T], origin: Int, start: Int, spill: Spill<T>) -> Int {
  var slides = 0, unplaced = @arrivals.size
  for number, move in @moves {
    slides += Int(start + move.offset != move.start)
    if start + move.offset >= move.start { continue }
    if @moves.get(number + prefetch_distance) is some(later) {
      count = min(later.start - start - later.offset, later.kept)
      prefetch(slots, later.start - origin + later.kept - count, count)
    }

    (from, size) = move.overlap(origin, slots.size)
    slide(edit slots, from, start - origin + move.offset, size)
  }

  (old_start, old_end) = @old_extent()
  for number in reverse 0..@moves.size {
    move = @moves[number]
    is_rising = start + move.offset > move.start
    if not is_rising and move.size == move.kept and move.start + move.kept <= origin + slots.size {
      continue
    }

    if @moves.get(number - prefetch_distance) is some(later) {
      prefetch(slots, later.start - origin, min(start + later.offset - later.start, later.kept))
    }

    (from, size) = move.overlap(origin, slots.size)
    to = start - origin + move.offset
    if is_rising { slide(edit slots, from, to, size) }
    if size == move.size { continue }

    unplaced -= move.size - move.kept
    var end = to + size
    append(edit slots, edit end, move.readings_in(spill.below, old_start))
    append(edit slots, edit end, move.readings_in(spill.above, old_end - spill.above.size))
    append(edit slots, edit end, @arrivals[unplaced..][..move.size - move.kept])
  }

  slides
}

// Where the piece's old readings begin within `size` slots from `origin` on, and how many are
// there.
inline fn Move.overlap(self, origin: Int, size: Size) -> (Int, Int) {
  from = (@start - origin).clamp(0, size)
  (from, (@start + @kept - origin).clamp(0, size) - from)
}

fn Move.readings_in<T: Plain>(self, slots: [T], origin: Int) -> [T] {
  (from, size) = @overlap(origin, slots.size)
  slots[from..from + size]
}

inline fn append<T: Plain>(edit slots: [T], edit end: Int, readings: [T]) {
  slots[end..end + readings.size].copy_from(readings)
  end += readings.size
}

inline fn prefetch<T: Plain>(slots: [T], start: Int, count: Int) {
  rows.prefetch_all(slots, start, min(count, most_to_prefetch))
}

// Moves `size` readings to start at `to`, in any order, by moving only those at the trailing end.
pub inline fn slide<T: Plain>(edit slots: [T], from: Int, to: Int, size: Int) {
  count = min((to - from).abs(), size)
  if count == 0 { return }
  if to < from {
    slots.copy_items(from + size - count, to, count)
  } else {
    slots.copy_items(from, to + size - count, count)
  }
}

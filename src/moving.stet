// Packing a run of pieces together, with their new readings. Order within a piece doesn't matter,
// so to slide one by a few slots takes only a few moves.
import ./rows { row_size }

// Each slide is a few cache misses, so they're asked for this many pieces ahead.
const prefetch_distance = 4

// The processor sees a longer copy coming by itself.
const most_to_prefetch = 64

// A piece has `kept` readings at `start`. It's to have `size`, at `offset` within its packed run.
pub data Move { start: Int, kept: Int, offset: Int, size: Int }

// `arrivals` has the readings that join each piece, in the order of the pieces.
pub type Plan<T: Plain> {
  pub readonly moves: List<Move>,
  pub readonly arrivals: List<T>,
  pub readonly old_size: Int = 0,
  pub readonly size: Int = 0,
}

pub fn Plan.new() -> Plan<T> { Plan { moves: [], arrivals: [] } }

// Adds the next piece, which keeps its first `kept` readings and gains those that `arrive` pushes.
pub inline fn Plan.add_piece(edit self, start: Int, end: Int, kept: Int, arrive: fn(edit List<T>)) {
  earlier = @arrivals.size
  arrive(edit @arrivals)
  size = kept + @arrivals.size - earlier
  @moves.push(Move { start, kept, offset: @size, size })
  @old_size += end - start
  @size += size
}

// Packs the pieces from `start` on, and returns how many had to slide. Those that slide down go
// lowest first, and those that slide up go highest first, so none lands on another.
pub fn Plan.carry_out(self, edit slots: [T], start: Int) -> Int {
  var slides = 0, unplaced = @arrivals.size
  for number, move in @moves {
    if @moves.get(number + prefetch_distance) is some(later) {
      count = min(later.start - start - later.offset, later.kept)
      prefetch(slots, later.start + later.kept - count, count)
    }

    to = start + move.offset
    if to < move.start { slide(edit slots, move.start, to, move.kept) }
    slides += Int(to != move.start)
  }

  for number in reverse 0..@moves.size {
    if @moves.get(number - prefetch_distance) is some(later) {
      prefetch(slots, later.start, min(start + later.offset - later.start, later.kept))
    }

    move = @moves[number]
    to = start + move.offset
    if to > move.start { slide(edit slots, move.start, to, move.kept) }
    arriving = move.size - move.kept
    if arriving == 0 { continue }
    unplaced -= arriving
    slots[to + move.kept..][..arriving].copy_from(@arrivals[unplaced..][..arriving])
  }

  slides
}

inline fn prefetch<T: Plain>(slots: [T], start: Int, count: Int) {
  for at in 0..min(count, most_to_prefetch) by row_size { rows.prefetch(slots, start + at) }
}

// Moves `size` readings to start at `to`, in any order, by moving only those at the trailing end.
pub inline fn slide<T: Plain>(edit slots: [T], from: Int, to: Int, size: Int) {
  count = min((to - from).abs(), size)
  if count == 0 { return }
  if to < from {
    slots.copy_items(from + size - count, to, count)
  } else {
    slots.copy_items(from, to + size - count, count)
  }
}

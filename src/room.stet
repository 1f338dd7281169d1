// The room that the table has above its cap during a call, and how the call's steps share it.
//
// A call starts within the cap, and its steps then add boundaries in this order:
// 1. Each of its two bounds adds some random splits and then itself, which leaves room for the
//    fences.
// 2. Halving stops while there's still room for all of the rank's random splits, and the fences.
// 3. The rank's random splits stop while there's still room for the fences.
// 4. The fences go on either side of the rank's reading.
// A query takes only the first step. Either kind of call forgets the excess before it returns.
part of pieces

// Rule 4's claims spell this number out for themselves, so that a slip here can't change them too.
const room_above_cap = 128

// A rank's reading is fenced off by a boundary on either side of it and its equals.
const fences = 2

// This is 62, the most that lets both bounds fit without asking how much room is left. A split
// about halves its piece, so only readings that are made to fool the samples could use so many.
const max_random_splits_per_bound_or_rank = (room_above_cap - fences) / 2 - 1

fn Pieces.has_room_to_halve(self) -> Bool {
  @has_room_beyond(max_random_splits_per_bound_or_rank + fences)
}

fn Pieces.has_room_to_split_for_rank(self) -> Bool { @has_room_beyond(fences) }

// Whether another boundary would still leave this many for the later steps. The cap may be the
// largest Int, so nothing is added to it.
fn Pieces.has_room_beyond(self, reserved: Size) -> Bool {
  claim result == (@room() > reserved)

  @boundaries.size - @max_boundaries < room_above_cap - reserved
}

// Readings for the tests and the scripts to work on.
import random

pub const million = 1_000_000

// As `k` goes from 0 to `size - 1`, this gives each of those numbers once, in a jumbled order. That
// takes no memory, so it suits long feeds. It needs a size that shares no factor with the stride,
// as is true of any that's made of just twos and fives.
pub fn scramble(k: Int, size: Size) -> Int {
  stride = 61_803_399
  k * stride % size
}

// The numbers from 0 to `size - 1`, in the order that `scramble` gives. This is quick at any size.
pub fn scrambled(size: Size) -> List<Int> { List.filled_by(size, k => scramble(k, size)) }

// The same numbers in a random order, which has no pattern but is slower to make.
pub fn shuffled(size: Size) -> List<Int> {
  var readings = List.filled_by(size, at => at), rng = random.new(7)
  rng.shuffle(edit readings)
  readings
}

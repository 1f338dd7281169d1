// The inner loop of every query: partitioning one piece in place.
import masks
import ./cuts { Cut }

// A block has one reading for each bit of a mask.
const block_size = 64

// How many readings ahead to ask for memory. It saves about a third of the time on a large piece.
const prefetch_distance = 512

// Moves the readings that are below the cut to the front, and returns how many there are.
pub simd fn partition<T: Plain + Ordered>(edit readings: [T], cut: Cut<T>) -> Int {
  tested claim every at, reading in readings { cut.is_above(reading) == (at < result) }
  tested claim readings.sorted() == (old readings).sorted()

  value = cut.value
  if cut.is_after {
    by_blocks(edit readings, reading => reading <= value)
  } else {
    by_blocks(edit readings, reading => reading < value)
  }
}

// Works inward from both ends. Vector compares mark the readings of a block that are on the wrong
// side, and only those are swapped, so that no branch depends on a single reading.
inline fn by_blocks<T: Plain>(edit readings: [T], is_small: fn(T) -> Bool) -> Int {
  var left = 0, right = readings.size
  var large_on_left: u64 = 0, small_on_right: u64 = 0
  while right - left >= 2 * block_size {
    right_block = right - block_size
    if large_on_left == 0 {
      prefetch_block(readings, left + prefetch_distance)
      large_on_left = ~mask_of(readings[left..left + block_size], is_small)
    }

    if small_on_right == 0 {
      prefetch_block(readings, right_block - prefetch_distance)
      small_on_right = mask_of(readings[right_block..right], is_small)
    }

    while large_on_left != 0 and small_on_right != 0 {
      large = left + large_on_left.trailing_zeros()
      small = right_block + small_on_right.trailing_zeros()
      readings.swap(large, small)
      large_on_left = masks.clear_first_set_bit(large_on_left)
      small_on_right = masks.clear_first_set_bit(small_on_right)
    }

    if large_on_left == 0 { left += block_size }
    if small_on_right == 0 { right -= block_size }
  }

  left + one_by_one(edit readings[left..right], is_small)
}

inline fn mask_of<T: Plain>(block: [T], is_small: fn(T) -> Bool) -> u64 {
  require block.size == block_size

  masks.bitmask_x64(lane => is_small(block[lane]))
}

inline fn prefetch_block<T: Plain>(readings: [T], start: Int) {
  // A cache line holds eight 64-bit readings.
  for offset in 0..block_size by 8 { readings.prefetch(start + offset) }
}

// Lomuto's partition without a branch, for what's too short to make two blocks.
inline fn one_by_one<T: Plain>(edit readings: [T], is_small: fn(T) -> Bool) -> Int {
  var small_count = 0
  for at in 0..readings.size {
    step = Int(is_small(readings[at]))
    readings.swap(at, small_count)
    small_count += step
  }

  small_count
}

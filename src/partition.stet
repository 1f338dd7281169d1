// The inner loop of every query: partitioning one piece in place.
//
// As in BlockQuicksort, it works inward from both ends. Vector compares list the readings of a
// block that are on the wrong side, and only those are swapped, so no branch depends on a single
// reading.
part proofs/partition

import ./cuts { Cut }
import ./lists
import ./rows { row_size }

// An offset within a block fits in a byte.
const block_size = 256

// How many readings ahead to ask for memory.
const prefetch_distance = 2 * block_size

// Moves the readings that are below the cut to the front, and returns how many there are.
pub fn partition<T: Plain + Ordered>(edit readings: [T], cut: Cut<T>) -> Int {
  claim cut.divides(readings, result)
  claim is_permutation(readings, old readings)

  prefetch_ends(readings[..readings.size / 2], readings[readings.size / 2..])

  // The current blocks are `left..left_end` and from `right` on. What's between them is unread.
  var left = 0, left_end = 0, right = readings.size
  var large = Strays {}, small = Strays {}
  spec var end_of_right = readings.size
  while left_end < right {
    invariant is_permutation(readings, old readings)
    invariant 0 <= left <= left_end <= right <= end_of_right <= readings.size
    invariant large.count == 0 or small.count == 0
    invariant every at in 0..left { cut.is_above(readings[at]) }
    invariant every at in end_of_right..readings.size { not cut.is_above(readings[at]) }
    invariant large.are_in(readings, left, left_end, cut, :left)
    invariant small.are_in(readings, right, end_of_right, cut, :right)

    if large.count == 0 {
      unread = right - left_end
      left = left_end
      left_end += min(block_size, if small.count == 0 { unread / 16 * row_size } else { unread })
      large.find(readings, left, left_end, cut, :left)
    }

    if small.count == 0 {
      right_end = right
      spec end_of_right = right
      right = max(right - block_size, left_end)
      small.find(readings, right, right_end, cut, :right)
    }

    spec was = readings
    swap_strays(edit readings[left..right], edit large, edit readings[right..], edit small)
    prove is_permutation(readings, was) by {
      prove identical(readings[left..], readings[left..right] + readings[right..])
      prove identical(was[left..], was[left..right] + was[right..])
      lists.reordered_within(readings, was, left, readings.size)
    }
  }

  // The blocks have met, and only one can have strays left. They go to its inner end.
  for rank in 0..large.count {
    invariant is_permutation(readings, old readings)
    invariant every at in right - rank..right { not cut.is_above(readings[at]) }
    invariant every at in end_of_right..readings.size { not cut.is_above(readings[at]) }
    invariant every at in 0..left { cut.is_above(readings[at]) }
    invariant lists(
      large.offsets,
      large.first,
      large.count - rank,
      readings,
      left,
      right - rank,
      reading => is_stray(reading, cut, :left),
    )

    readings.swap(left + large.offsets[large.first + large.count - 1 - rank], right - 1 - rank)
  }

  for rank in 0..small.count {
    spec middle = right - large.count + rank

    invariant every at in middle..readings.size {
      cut.is_above(readings[at])
        == is_listed(small.offsets, small.first + rank, small.first + small.count, at - right)
    }

    prove large.count == 0 and small.offsets[small.first + rank] >= rank

    readings.swap(right + small.offsets[small.first + rank], right + rank)
  }

  right - large.count + small.count
}

// Partitions two slices as if they were nearly one, so that the small readings end up mostly in
// `left` and the others mostly in `right`. Each is exactly partitioned in itself, and this returns
// how many small readings each has.
pub fn partition_pair<T: Plain + Ordered>(
  edit left: [T],
  edit right: [T],
  cut: Cut<T>,
) -> (Int, Int) {
  claim cut.divides(left, result.0) and cut.divides(right, result.1)
  claim is_permutation(left + right, old left + old right)

  prefetch_ends(left, right)
  var settled = 0, unsettled = right.size
  var large = Strays {}, small = Strays {}
  while settled + block_size <= left.size and unsettled >= block_size {
    invariant is_permutation(left + right, old left + old right)
    invariant every at in 0..settled { cut.is_above(left[at]) }
    invariant every at in unsettled..right.size { not cut.is_above(right[at]) }
    invariant large.count == 0 or large.are_in(left, settled, settled + block_size, cut, :left)
    invariant small.count == 0
      or small.are_in(right, unsettled - block_size, unsettled, cut, :right)

    right_block = unsettled - block_size
    if large.count == 0 { large.find(left, settled, settled + block_size, cut, :left) }
    if small.count == 0 { small.find(right, right_block, unsettled, cut, :right) }
    swap_strays(edit left[settled..], edit large, edit right[right_block..], edit small)
    if large.count == 0 { settled += block_size }
    if small.count == 0 { unsettled = right_block }
  }

  (settled + partition(edit left[settled..], cut), partition(edit right[..unsettled], cut))
}

// Asks for the first blocks to be read. Each block then asks for a later one.
inline fn prefetch_ends<T: Plain>(left: [T], right: [T]) {
  rows.prefetch_all(left, 0, min(left.size, prefetch_distance))
  for at in 0..min(right.size, prefetch_distance) by row_size {
    rows.prefetch(right, right.size - row_size - at)
  }
}

type Side = left | right

// The readings of a block that belong on the other side. Those that haven't been swapped yet are at
// `offsets[first..first + count]`, which ascend.
type Strays { offsets: [u8; block_size] = [0; block_size], first: Int = 0, count: Int = 0 }

// Swaps pairs of strays until one block has none left. Each slice begins with its block.
inline fn swap_strays<T: Plain>(
  edit left: [T],
  edit large: Strays,
  edit right: [T],
  edit small: Strays,
) {
  spec swaps = min(old large.count, old small.count)
  proved require ascend(large.offsets, large.first, large.first + large.count)
  proved require ascend(small.offsets, small.first, small.first + small.count)
  claim large
    == Strays { ..old large, first: old large.first + swaps, count: old large.count - swaps }
  claim small
    == Strays { ..old small, first: old small.first + swaps, count: old small.count - swaps }
  claim have_swapped(left, right, old left, old right, old large, old small, swaps)

  count = min(large.count, small.count)
  on_left = large.offsets[large.first..][..count]
  on_right = small.offsets[small.first..][..count]
  if left.size >= block_size and right.size >= block_size {
    // Here no offset can be out of range, so this copy of the loop has no guards.
    for pair in 0..count {
      invariant have_swapped(left, right, old left, old right, large, small, pair)

      swap(edit left[on_left[pair]], edit right[on_right[pair]])
    }
  } else {
    for pair in 0..count { swap(edit left[on_left[pair]], edit right[on_right[pair]]) }
  }

  (large.first, large.count) = (large.first + count, large.count - count)
  (small.first, small.count) = (small.first + count, small.count - count)
}

simd fn Strays.find<T: Plain + Ordered>(
  edit self,
  readings: [T],
  start: Size,
  end: Size,
  cut: Cut<T>,
  side: Side,
) {
  claim @are_in(readings, start, end, cut, side)

  value = cut.value
  @first = 0
  @count = if cut.is_after {
    list_strays(readings, start, end, side, edit @offsets, reading => reading <= value)
  } else {
    list_strays(readings, start, end, side, edit @offsets, reading => reading < value)
  }
}

// For each mask, the positions of its set bits, packed a byte each from the low end.
const set_bits = list_set_bits()

fn list_set_bits() -> [u64; 256] {
  var lists = [u64(0); 256]
  for mask, edit packed in lists {
    for bit in reverse 0..row_size {
      if (mask >> bit) & 1 == 1 { packed = (packed << 8) | u64(bit) }
    }
  }

  lists
}

const one_in_each_byte: u64 = 0x0101_0101_0101_0101

inline fn list_strays<T: Plain>(
  readings: [T],
  start: Size,
  end: Size,
  side: Side,
  edit offsets: [u8; block_size],
  is_small: fn(T) -> Bool,
) -> Int {
  require end - start <= block_size
  claim lists(
    offsets,
    0,
    result,
    readings,
    start,
    end,
    reading => is_small(reading) == (side is :right),
  )

  block = readings[start..end]
  ahead = match side {
    :left => min(start + prefetch_distance, readings.size - block.size)
    :right => max(start - prefetch_distance, 0)
  }

  flip: u8 = if side is :left { 0xff } else { 0 }
  var count = 0
  for row in 0..block.size / row_size {
    invariant count <= row * row_size
    invariant lists(
      offsets,
      0,
      count,
      readings,
      start,
      start + row * row_size,
      reading => is_small(reading) == (side is :right),
    )

    rows.prefetch(readings, ahead + row * row_size)
    strays = flip ^ rows.mask(rows.load(block, row * row_size), is_small)
    prove every lane in 0..row_size {
      has_bit(strays, lane)
        == (is_small(readings[start + row * row_size + lane]) == (side is :right))
    }

    found = set_bits[strays] | (u64(row * row_size) * one_in_each_byte)
    spec before = offsets
    offsets.store_le64(count, found)
    proof word_lists_bits(strays, row, found)
    prove every k in 0..count { offsets[k] == before[k] }
    prove every k in 0..row_size { offsets[count + k] == byte_of(found, k) }
    count += strays.count_ones()
  }

  for at in block.size / row_size * row_size..block.size {
    offsets[count] = u8(at)
    count += Int(is_small(block[at]) == (side is :right))
  }

  count
}

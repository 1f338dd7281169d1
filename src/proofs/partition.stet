// Terms and lemmas for the proof of the serial partition.
part of partition

spec fn is_stray<T: Plain + Ordered>(reading: T, cut: Cut<T>, side: Side) -> Bool {
  cut.is_above(reading) == (side is :right)
}

spec fn is_listed(offsets: [u8; block_size], first: Int, end: Int, at: Int) -> Bool {
  any k in max(first, 0)..min(end, block_size) { offsets[k] == at }
}

spec fn ascend(offsets: [u8; block_size], first: Int, end: Int) -> Bool {
  0 <= first <= end <= block_size and every j in first..end {
    every i in first..j { offsets[i] < offsets[j] }
  }
}

// Whether these are the offsets of just those readings in `start..end` that pass the test.
spec fn lists<T: Plain>(
  offsets: [u8; block_size],
  first: Int,
  count: Int,
  readings: [T],
  start: Int,
  end: Int,
  passes: fn(T) -> Bool,
) -> Bool {
  0 <= start <= end <= readings.size
    and ascend(offsets, first, first + count)
    and (every k in first..first + count {
      start + offsets[k] < end and passes(readings[start + offsets[k]])
    })
    and (every at in start..end {
      if passes(readings[at]) { is_listed(offsets, first, first + count, at - start) }
    })
}

spec fn Strays.are_in<T: Plain + Ordered>(
  self,
  readings: [T],
  start: Int,
  end: Int,
  cut: Cut<T>,
  side: Side,
) -> Bool {
  lists(@offsets, @first, @count, readings, start, end, reading => is_stray(reading, cut, side))
}

// Whether a word's first `count` bytes are the positions of a mask's bits, each plus `base`.
spec fn lists_bits(word: u64, count: Int, mask: u8, base: Int) -> Bool {
  0 <= count <= row_size
    and (every k in 0..count {
      base <= byte_of(word, k) < base + row_size and has_bit(mask, byte_of(word, k) - base)
    })
    and (every j in 0..count {
      every i in 0..j { byte_of(word, i) < byte_of(word, j) }
    })
    and (every bit in 0..row_size {
      if has_bit(mask, bit) {
        any k in 0..count { byte_of(word, k) == base + bit }
      }
    })
}

proof fn table_lists_bits(mask: u8) {
  claim lists_bits(set_bits[mask], mask.count_ones(), mask, 0) by { cases mask }
  claim every k in 0..row_size { byte_of(set_bits[mask], k) < row_size }
}

proof fn word_lists_bits(mask: u8, row: Int, word: u64) {
  require 0 <= row < 32, word == set_bits[mask] | (u64(row * row_size) * one_in_each_byte)
  claim lists_bits(word, mask.count_ones(), mask, row * row_size)

  table_lists_bits(mask)
  prove every k in 0..row_size {
    byte_of(word, k) == row * row_size + byte_of(set_bits[mask], k)
  }
}

// Whether the first `count` strays on each side have changed places, and nothing else has moved.
spec fn have_swapped<T: Plain>(
  left: [T],
  right: [T],
  old_left: [T],
  old_right: [T],
  large: Strays,
  small: Strays,
  count: Int,
) -> Bool {
  is_permutation(left + right, old_left + old_right)
    and has_received(left, old_left, large, old_right, small, count)
    and has_received(right, old_right, small, old_left, large, count)
}

spec fn has_received<T: Plain>(
  now: [T],
  was: [T],
  own: Strays,
  other_side: [T],
  others: Strays,
  count: Int,
) -> Bool {
  now.size == was.size
    and 0 <= own.first
    and own.first + count <= block_size
    and 0 <= others.first
    and others.first + count <= block_size
    and (every k in own.first..own.first + count {
      from = others.offsets[others.first + k - own.first]
      own.offsets[k] < now.size
        and from < other_side.size
        and identical(now[own.offsets[k]], other_side[from])
    })
    and (every at in 0..now.size {
      identical(now[at], was[at]) or is_listed(own.offsets, own.first, own.first + count, at)
    })
}

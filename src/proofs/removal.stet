// Terms and lemmas for the proof that deletions remove just the copies that they should.
part of removal

// How many copies of a value are still to go.
pub spec fn Deletions.wanted(self, value: T) -> Int {
  opaque
  at = @values.find_where(other => other == value) else return 0
  max(@copies.get(at) else 0, 0)
}

pub spec fn Deletions.is_valid(self) -> Bool {
  @copies.size == @values.size
    and @total == @copies.sum()
    and (every i in 0..@values.size { @values[i] == @values[i] and @copies[i] >= 0 })
    and (every j in 0..@values.size {
      every i in 0..j { @values[i] != @values[j] }
    })
    and (@values.size <= most_values_to_try or rise(@values))
}

// Whether this value can be added next.
pub spec fn Deletions.can_add(self, value: T) -> Bool {
  @is_valid() and rise(@values) and value == value and every other in @values { other <= value }
}

spec fn rise<T: Plain + Ordered>(values: [T]) -> Bool {
  every j in 0..values.size {
    every i in 0..j { values[i] < values[j] }
  }
}

proof fn wanted_is_listed<T: Plain + Ordered>(deletions: Deletions<T>) {
  require deletions.is_valid()
  claim every value: T {
    every i in 0..deletions.values.size {
      if deletions.values[i] == value { deletions.wanted(value) == deletions.copies[i] }
    }
  }

  claim every value: T { deletions.wanted(value) == 0 or deletions.values.has(value) }
  claim every value: T { 0 <= deletions.wanted(value) <= deletions.total }
}

// How many of a block's first `size` readings have this value, and have their bit set.
spec fn marked<T: Plain + Ordered>(block: [T], mask: u64, size: Int, value: T) -> Int {
  opaque

  decreases max(size, 0)

  if not (0 < size <= block.size) { return 0 }
  marked(block, mask, size - 1, value)
    + Int(has_bit(mask, size - 1) and is_same(block[size - 1], value))
}

spec fn bit_count(mask: u64, size: Int) -> Int {
  opaque

  decreases max(size, 0)

  if size <= 0 { 0 } else { bit_count(mask, size - 1) + Int(has_bit(mask, size - 1)) }
}

spec fn is_below_bit(mask: u64, size: Int) -> Bool {
  every lane in max(size, 0)..lanes { not has_bit(mask, lane) }
}

// Whether the mask has as many copies of each value as were wanted, and they're counted as gone.
spec fn Deletions.has_marked(self, was: Deletions<T>, block: [T], size: Int, mask: u64) -> Bool {
  @is_valid() and is_below_bit(mask, size) and every value: T {
    marked(block, mask, size, value) == min(copies_in(block, 0, size, value), was.wanted(value))
      and @wanted(value) == was.wanted(value) - marked(block, mask, size, value)
  }
}

proof fn ones_are_counted(mask: u64, size: Int) {
  require 0 <= size <= lanes
  claim mask.count_ones()
    == bit_count(mask, size) + if size < lanes { (mask >> size).count_ones() } else { 0 }
  decreases size

  if size > 0 {
    ones_are_counted(mask, size - 1)
    prove size == lanes or mask >> size == (mask >> (size - 1)) >> 1 by bits
  }
}

proof fn low_ones_are_counted(mask: u64, size: Int) {
  require 0 <= size <= lanes, is_below_bit(mask, size)
  claim mask.count_ones() == bit_count(mask, size)
  decreases lanes - size

  if size < lanes { low_ones_are_counted(mask, size + 1) } else { ones_are_counted(mask, lanes) }
}

proof fn equals_are_counted<T: Plain + Ordered>(block: [T], mask: u64, size: Int, value: T) {
  require 0 <= size <= block.size, value == value
  require every lane in 0..size { has_bit(mask, lane) == (block[lane] == value) }
  claim every other: T {
    other != value or bit_count(mask, size) == copies_in(block, 0, size, other)
  }

  decreases size

  if size > 0 { equals_are_counted(block, mask, size - 1, value) }
}

// Marking more copies of one value adds just those.
proof fn more_are_marked<T: Plain + Ordered>(
  block: [T],
  now: u64,
  was: u64,
  added: u64,
  size: Int,
  value: T,
  other: T,
) {
  require 0 <= size <= block.size, value == value
  require every lane in 0..size {
    has_bit(now, lane) == (has_bit(was, lane) or has_bit(added, lane))
      and (not has_bit(added, lane) or block[lane] == value and not has_bit(was, lane))
  }

  claim marked(block, now, size, other)
    == marked(block, was, size, other) + if other == value { bit_count(added, size) } else { 0 }
  decreases size

  if size > 0 {
    more_are_marked(block, now, was, added, size - 1, value, other)
  }
}

// Only the marked lanes matter.
proof fn same_are_marked<T: Plain + Ordered>(
  block: [T],
  mask: u64,
  size: Int,
  other_block: [T],
  other_mask: u64,
  other_size: Int,
  value: T,
) {
  require 0 <= other_size <= size <= block.size, other_size <= other_block.size
  require every lane in other_size..size { not has_bit(mask, lane) }
  require every lane in 0..other_size {
    has_bit(mask, lane) == has_bit(other_mask, lane) and identical(block[lane], other_block[lane])
  }

  claim marked(block, mask, size, value) == marked(other_block, other_mask, other_size, value)
  decreases size

  if size > 0 {
    same_are_marked(
      block,
      mask,
      size - 1,
      other_block,
      other_mask,
      min(other_size, size - 1),
      value,
    )
  }
}

// Filling a slot with the last reading takes away just the one that was there.
proof fn slot_is_refilled<T: Plain + Ordered>(now: [T], was: [T], start: Int, at: Int, last: Int) {
  require 0 <= start <= at <= last < was.size, identical(now, was.with_item_at(at, was[last]))
  claim every value: T {
    copies_in(now, start, last, value)
      == copies_in(was, start, last + 1, value) - Int(is_same(was[at], value))
  }
}

// Whether the reading is only found in these places, if at all.
spec fn is_among<T: Plain + Ordered>(values: [T], reading: T, first: Int, count: Int) -> Bool {
  every i in 0..values.size { values[i] != reading or first <= i < first + count }
}

spec fn is_untried<T: Plain + Ordered>(values: [T], count: Int, value: T) -> Bool {
  opaque
  any i in 0..min(count, values.size) { values[i] == value }
}

proof fn one_is_tried<T: Plain + Ordered>(values: [T], at: Int) {
  require 0 <= at < values.size, every i in 0..at { values[i] != values[at] }
  claim every value: T {
    is_untried(values, at + 1, value) == (is_untried(values, at, value) or value == values[at])
  }

  claim every value: T { not (is_untried(values, at, value) and value == values[at]) }
}

spec fn lane_of<T: Plain>(a: Row<T>, b: Row<T>, c: Row<T>, d: Row<T>, lane: Int) -> T {
  require 0 <= lane < 32

  if lane < 8 {
    a[lane]
  } else if lane < 16 {
    b[lane - 8]
  } else if lane < 24 {
    c[lane - 16]
  } else {
    d[lane - 24]
  }
}

proof fn bits_are_joined(a: u64, b: u64) {
  claim every lane in 0..lanes {
    has_bit(a | b, lane) == (has_bit(a, lane) or has_bit(b, lane))
  } by bits
}

// The readings among a block's first `size` that have their bit set.
spec fn marked_readings<T: Plain + Ordered>(block: [T], mask: u64, size: Int) -> [T] {
  opaque

  decreases max(size, 0)

  if not (0 < size <= block.size) { return [] }
  earlier = marked_readings(block, mask, size - 1)
  if has_bit(mask, size - 1) { earlier + [block[size - 1]] } else { earlier }
}

proof fn marked_are_counted<T: Plain + Ordered>(block: [T], mask: u64, size: Int) {
  require 0 <= size <= block.size
  claim marked_readings(block, mask, size).size == bit_count(mask, size)
  claim every value: T {
    counting.copies(marked_readings(block, mask, size), value) == marked(block, mask, size, value)
  }

  decreases size

  if size > 0 { marked_are_counted(block, mask, size - 1) }
}

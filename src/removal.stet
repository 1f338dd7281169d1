// The inner loop of deletion: removing many values from one unsorted piece in a single pass.
part proofs/removal

import ./counting { copies_in, is_same }
import ./rows { Row, row_size }
import ./tables { Entry }
import ./tallies { Change, net_in }

// This many readings are looked at together, one for each bit of a mask.
const lanes = 64

// With more values than this, it's quicker to search for each reading than to try every value.
const most_values_to_try = 192

// How many readings ahead to ask for memory.
const prefetch_distance = 256

// Values to remove, and the most copies of each that are still to go.
pub type Deletions<T: Plain + Ordered> { values: List<T>, copies: List<Int>, total: Int }

pub fn Deletions.new() -> Deletions<T> { Deletions { values: [], copies: [], total: 0 } }

pub fn Deletions.any_value(self) -> T? { @values.first() }

// Starts again, with the deletions among these changes.
internal inline fn Deletions.set_to(edit self, changes: [Entry<T, Change>]) {
  proved require tables.are_in_order(changes)
  claim @is_valid() and every value: T {
    @wanted(value) == net_in(changes, 0, changes.size, value).deletes
  }

  @clear()
  for number, change in changes {
    invariant every value: T { @wanted(value) == net_in(changes, 0, number, value).deletes }

    @add(change.key, change.value.deletes)
  }
}

fn Deletions.clear(edit self) {
  claim @is_valid()
    and every value: T { @wanted(value) == 0 and (value != value or @can_add(value)) }

  @values.clear()
  @copies.clear()
  @total = 0
}

// Values have to be added in ascending order, and before anything is removed.
fn Deletions.add(edit self, value: T, copies: Size) {
  proved require @can_add(value)
  claim @is_valid()
    and every later: T { not (value <= later and later == later) or @can_add(later) }
  claim every other: T {
    @wanted(other) == (old self).wanted(other) + if other == value { copies } else { 0 }
  }

  if copies == 0 { return }
  @total += copies
  if @values.last() == value {
    @copies[@copies.size - 1] += copies
  } else {
    @values.push(value)
    @copies.push(copies)
  }
}

// Moves the survivors to the front of the slice, and returns how many there are. The copies that
// weren't found can then be removed from another slice.
internal fn Deletions.remove_from(edit self, edit readings: [T]) -> Int {
  proved require @is_valid()
  claim @is_valid() and 0 <= result <= readings.size
  claim every value: T {
    (found, wanted) = (copies_in(old readings, 0, readings.size, value), (old self).wanted(value))
    copies_in(readings, 0, result, value) == max(found - wanted, 0)
      and @wanted(value) == max(wanted - found, 0)
  }

  if @total == 0 { readings.size } else { @remove_by_blocks(edit readings) }
}

// This goes backward, so a slot is always refilled with a reading that's known to survive.
simd fn Deletions.remove_by_blocks(edit self, edit readings: [T]) -> Int {
  proved require @is_valid()
  claim @is_valid() and 0 <= result <= readings.size
  claim every value: T {
    (found, wanted) = (copies_in(old readings, 0, readings.size, value), (old self).wanted(value))
    copies_in(readings, 0, result, value) == max(found - wanted, 0)
      and @wanted(value) == max(wanted - found, 0)
  }

  var survivors = readings.size, end = readings.size
  while end > 0 and @total > 0 {
    invariant identical(readings[..end], (old readings)[..end])
    invariant every value: T {
      (found, wanted) =
        (copies_in(old readings, end, readings.size, value), (old self).wanted(value))
      copies_in(readings, end, survivors, value) == max(found - wanted, 0)
        and @wanted(value) == max(wanted - found, 0)
    }

    start = max(end - lanes, 0)
    for at in 0..lanes by row_size { rows.prefetch(readings, start + at - prefetch_distance) }
    proof {
      counting.add_up(old readings, start, end, readings.size)
      counting.add_up(readings, start, end, survivors)
      counting.copied(readings, start, readings[start..end], 0, end - start)
    }

    doomed = @mark_copies(readings[start..end])
    remove_marked(edit readings, start, proof_only(end), edit survivors, doomed)
    end = start
  }

  proof {
    counting.add_up(old readings, 0, end, readings.size)
    counting.add_up(readings, 0, end, survivors)
  }

  survivors
}

// How many readings `remove_from` would remove. They're counted as gone, but none is moved.
internal fn Deletions.count_in(edit self, readings: [T]) -> Int {
  proved require @is_valid()
  claim @is_valid()
    and counting.is_total<T>(result, value => (old self).wanted(value) - @wanted(value))
  claim every value: T {
    @wanted(value)
      == max((old self).wanted(value) - copies_in(readings, 0, readings.size, value), 0)
  }

  if @total == 0 { 0 } else { @count_by_blocks(readings) }
}

simd fn Deletions.count_by_blocks(edit self, readings: [T]) -> Int {
  proved require @is_valid()
  claim @is_valid()
    and counting.is_total<T>(result, value => (old self).wanted(value) - @wanted(value))
  claim every value: T {
    @wanted(value)
      == max((old self).wanted(value) - copies_in(readings, 0, readings.size, value), 0)
  }

  var count = 0, start = 0
  spec var gone = readings[..0]
  while start < readings.size and @total > 0 {
    invariant @is_valid() and 0 <= start <= readings.size and gone.size == count
    invariant every value: T {
      @wanted(value) == max((old self).wanted(value) - copies_in(readings, 0, start, value), 0)
        and counting.copies(gone, value) == (old self).wanted(value) - @wanted(value)
    }

    end = min(start + lanes, readings.size)
    rows.prefetch_all(readings, start + prefetch_distance, lanes)
    doomed = @mark_copies(readings[start..end])
    count += doomed.count_ones()
    proof {
      counting.add_up(readings, 0, start, end)
      counting.copied(readings, start, readings[start..end], 0, end - start)
      low_ones_are_counted(doomed, end - start)
      marked_are_counted(readings[start..end], doomed, end - start)
    }

    spec gone = gone + marked_readings(readings[start..end], doomed, end - start)
    start = end
  }

  count
}

// Refills the slots that are marked in the block at `start`, from the end of the survivors.
inline fn remove_marked<T: Plain + Ordered>(
  edit readings: [T],
  start: Int,
  end: ProofOnly<Int>,
  edit survivors: Int,
  mask: u64,
) {
  spec block = (old readings)[start..end]
  proved require 0 <= start <= end <= survivors <= readings.size and end - start <= lanes
  proved require is_below_bit(mask, end - start)
  claim start <= survivors <= old survivors
    and identical(readings[..start], (old readings)[..start])
  claim every value: T {
    copies_in(readings, start, survivors, value)
      == copies_in(old readings, start, old survivors, value)
        - marked(block, mask, block.size, value)
  }

  var doomed = mask
  spec var top = end - start
  while doomed != 0 {
    invariant 0 <= top <= block.size
      and start + top <= survivors <= old survivors
      and is_below_bit(doomed, top)
    invariant identical(readings[..start + top], (old readings)[..start + top])
    invariant every value: T {
      copies_in(readings, start, survivors, value) - marked(block, doomed, top, value)
        == copies_in(old readings, start, old survivors, value)
          - marked(block, mask, block.size, value)
    }

    spec (was, was_doomed) = (readings, doomed)
    lane = take_highest_bit(edit doomed)
    survivors -= 1
    readings[start + lane] = readings[survivors]
    proof slot_is_refilled(readings, was, start, start + lane, survivors)
    prove every value: T {
      marked(block, was_doomed, top, value)
        == marked(block, doomed, lane, value) + Int(is_same(block[lane], value))
    } by {
      same_are_marked(block, was_doomed, top, block, was_doomed, lane + 1, value)
      same_are_marked(block, was_doomed, lane, block, doomed, lane, value)
    }

    spec top = lane
  }
}

inline fn take_highest_bit(edit mask: u64) -> Int {
  proved require mask != 0
  claim 0 <= result < lanes and has_bit(old mask, result)
  claim every lane in 0..lanes {
    has_bit(mask, lane) == (has_bit(old mask, lane) and lane != result)
  } by bits

  claim every lane in 0..lanes { lane < result or not has_bit(mask, lane) } by bits

  highest = mask.bit_width() - 1
  mask ^= 1 << highest
  highest
}

// Returns a mask of the readings that are to go, and counts them as gone.
inline fn Deletions.mark_copies(edit self, block: [T]) -> u64 {
  require 0 < block.size <= lanes
  proved require @is_valid()
  claim @has_marked(old self, block, block.size, result)

  if @values.size > most_values_to_try { return @mark_by_searching(block) }
  if block.size == lanes { return @mark_by_trying(block, lanes) }
  var padded = [block[0]; lanes]
  padded[..block.size].copy_from(block)
  doomed = @mark_by_trying(padded, block.size)
  proof counting.copied(padded, 0, block, 0, block.size)

  doomed
}

// Only the block's first `size` readings count.
inline fn Deletions.mark_by_trying(edit self, block: [T], size: Int) -> u64 {
  require block.size == lanes, 0 < size <= lanes
  proved require @is_valid() and @values.size <= most_values_to_try
  claim @has_marked(old self, block, size, result)

  // An array of rows would stay in memory if the readings are tuples, and these stay in registers.
  a = rows.load(block, 0)
  b = rows.load(block, row_size)
  c = rows.load(block, 2 * row_size)
  d = rows.load(block, 3 * row_size)
  e = rows.load(block, 4 * row_size)
  f = rows.load(block, 5 * row_size)
  g = rows.load(block, 6 * row_size)
  h = rows.load(block, 7 * row_size)
  var doomed: u64 = 0
  spec was = old self
  proof wanted_is_listed(was)
  for at in reverse 0..@values.size {
    invariant @is_valid() and at <= @values.size <= was.values.size
    invariant identical(@values[..at], was.values[..at]) and @copies[..at] == was.copies[..at]
    invariant is_below_bit(doomed, size)
    invariant every lane in 0..size {
      not (has_bit(doomed, lane) and is_untried(was.values, at, block[lane]))
    }

    invariant every other: T {
      marked(block, doomed, size, other)
        == if is_untried(was.values, at, other) {
          0
        } else {
          min(copies_in(block, 0, size, other), was.wanted(other))
        }
    }

    invariant every other: T {
      @wanted(other) == was.wanted(other) - marked(block, doomed, size, other)
    }

    value = @values[at]
    proof one_is_tried(was.values, at)
    if not (has_value(a, b, c, d, value) | has_value(e, f, g, h, value)) {
      proof counting.members(block, 0, size)
      continue
    }

    equal = joined_masks(equal_mask(a, b, c, d, value), equal_mask(e, f, g, h, value), size)
    prove every lane in 0..size { has_bit(equal, lane) == (block[lane] == value) }
    chosen = at_most(equal, @copies[at])
    proof {
      equals_are_counted(block, equal, size, value)
      low_ones_are_counted(equal, size)
      low_ones_are_counted(chosen, size)
      bits_are_joined(doomed, chosen)
    }

    prove every other: T {
      marked(block, doomed | chosen, size, other)
        == marked(block, doomed, size, other) + if other == value { chosen.count_ones() } else { 0 }
    } by {
      more_are_marked(block, doomed | chosen, doomed, chosen, size, value, other)
    }

    doomed |= chosen
    @count_as_gone(at, chosen.count_ones())
    if @copies[at] == 0 { @drop_value(at) }
  }

  doomed
}

inline fn Deletions.count_as_gone(edit self, at: Int, count: Int) {
  proved require @is_valid() and 0 <= at < @copies.size and count <= @copies[at]
  claim @is_valid() and @copies == (old @copies).with_item_at(at, (old @copies)[at] - count)
  claim every value: T {
    @wanted(value) == (old self).wanted(value) - if value == @values[at] { count } else { 0 }
  }

  @total -= count
  @copies[at] -= count
}

// Drops a value that has no copies left to go. That leaves the others out of order.
inline fn Deletions.drop_value(edit self, at: Int) {
  proved require @is_valid() and 0 <= at < @values.size <= most_values_to_try and @copies[at] == 0
  claim @is_valid() and @values.size == old @values.size - 1
  claim identical(@values[..at], (old @values)[..at]) and @copies[..at] == (old @copies)[..at]
  claim every value: T { @wanted(value) == (old self).wanted(value) }

  @values.swap_remove(at)
  @copies.swap_remove(at)
}

// The first `size` bits of two masks of 32, one after the other.
inline fn joined_masks(low: u64, high: u64, size: Int) -> u64 {
  require 0 < size <= lanes
  claim every lane in 0..lanes {
    has_bit(result, lane)
      == (lane < size and if lane < 32 { has_bit(low, lane) } else { has_bit(high, lane - 32) })
  } by bits

  (u64(u32.wrap(low)) | (high <<% 32)) & (u64.max_value() >> (lanes - size))
}

// Clears a mask's lowest bits until it has no more than this many.
inline fn at_most(mask: u64, count: Int) -> u64 {
  proved require count >= 0
  claim result.count_ones() == min(mask.count_ones(), count)
  claim every lane in 0..lanes { has_bit(mask, lane) or not has_bit(result, lane) }

  var rest = mask
  while rest.count_ones() > count {
    invariant rest & mask == rest
      and min(mask.count_ones(), count) <= rest.count_ones() <= mask.count_ones()

    rest &= rest - 1
  }

  rest
}

inline fn has_value<T: Plain + Ordered>(
  a: Row<T>,
  b: Row<T>,
  c: Row<T>,
  d: Row<T>,
  value: T,
) -> Bool {
  claim result or every lane in 0..row_size {
    a[lane] != value and b[lane] != value and c[lane] != value and d[lane] != value
  }

  var bits: u8 = 0
  for lane in 0..row_size {
    is_found = (a[lane] == value) | (b[lane] == value) | (c[lane] == value) | (d[lane] == value)
    bits |= if is_found { u8(1) << lane } else { 0 }
  }

  bits != 0
}

inline fn equal_mask<T: Plain + Ordered>(
  a: Row<T>,
  b: Row<T>,
  c: Row<T>,
  d: Row<T>,
  value: T,
) -> u64 {
  claim every lane in 0..32 {
    has_bit(result, lane) == (lane_of(a, b, c, d, lane) == value)
  }

  u64(rows.mask(a, reading => reading == value))
    | (u64(rows.mask(b, reading => reading == value)) << 8)
    | (u64(rows.mask(c, reading => reading == value)) << 16)
    | (u64(rows.mask(d, reading => reading == value)) << 24)
}

simd fn Deletions.mark_by_searching(edit self, block: [T]) -> u64 {
  require 0 < block.size <= lanes
  proved require @is_valid() and rise(@values)
  claim @has_marked(old self, block, block.size, result)

  var padded = [block[0]; lanes], nearest = [0; lanes], doomed: u64 = 0
  padded[..block.size].copy_from(block)
  find_nearest(@values, padded, edit nearest)
  for lane, reading in block {
    invariant identical(@values, old @values) and @has_marked(old self, block, lane, doomed)

    at = nearest[lane]
    spec was_doomed = doomed
    is_doomed = @values[at] == reading and @copies[at] > 0
    if is_doomed {
      @count_as_gone(at, 1)
      doomed |= 1 << lane
    }

    proof counting.add_up(block, 0, lane, lane + 1)
    proof counting.one_slot(block, lane)
    prove every value: T {
      marked(block, doomed, lane + 1, value)
        == marked(block, was_doomed, lane, value) + Int(is_doomed and reading == value)
    } by {
      same_are_marked(block, doomed, lane, block, was_doomed, lane, value)
    }
  }

  doomed
}

// For each reading, finds the last of the values that's no greater, or else the first. These are
// binary searches without branches, all in step.
inline fn find_nearest<T: Plain + Ordered>(
  values: [T],
  block: [T; lanes],
  edit nearest: [Int; lanes],
) {
  proved require rise(values) and every lane in 0..lanes { nearest[lane] == 0 }
  claim every lane in 0..lanes { is_among(values, block[lane], nearest[lane], 1) }

  var candidates = values.size
  while candidates > 1 {
    half = candidates / 2
    for lane in 0..lanes {
      nearest[lane] += half * Int(values[nearest[lane] + half] <= block[lane])
    }

    candidates -= half
  }
}

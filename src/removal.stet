// The inner loop of deletion: removing many values from one unsorted piece in a single pass.
import ./rows { Row, row_size }

// This many readings are looked at together, one for each bit of a mask.
const lanes = 64

// With more values than this, it's quicker to search for each reading than to try every value.
const most_values_to_try = 192

// How many readings ahead to ask for memory.
const prefetch_distance = 256

// Values to remove, and the most copies of each that are still to go.
pub type Deletions<T: Plain + Ordered> { values: List<T>, copies: List<Int>, total: Int }

pub fn Deletions.new() -> Deletions<T> { Deletions { values: [], copies: [], total: 0 } }

pub fn Deletions.clear(edit self) {
  @values.clear()
  @copies.clear()
  @total = 0
}

// Values have to be added in ascending order, and before anything is removed.
pub fn Deletions.add(edit self, value: T, copies: Size) {
  if copies == 0 { return }
  @total += copies
  if @values.last() == value {
    @copies[@copies.size - 1] += copies
  } else {
    @values.push(value)
    @copies.push(copies)
  }
}

// Moves the survivors to the front of the slice, and returns how many there are. The copies that
// weren't found can then be removed from another slice.
pub fn Deletions.remove_from(edit self, edit readings: [T]) -> Int {
  if @total == 0 { readings.size } else { @remove_by_blocks(edit readings) }
}

// This goes backward, so a slot is always refilled with a reading that's known to survive.
simd fn Deletions.remove_by_blocks(edit self, edit readings: [T]) -> Int {
  var survivors = readings.size, end = readings.size
  while end > 0 and @total > 0 {
    start = max(end - lanes, 0)
    for at in 0..lanes by row_size { rows.prefetch(readings, start + at - prefetch_distance) }
    var doomed = @claim_copies(readings[start..end])
    while doomed != 0 {
      lane = doomed.bit_width() - 1
      doomed ^= 1 << lane
      survivors -= 1
      readings[start + lane] = readings[survivors]
    }

    end = start
  }

  survivors
}

// Returns a mask of the readings that are to go, and counts them as gone.
inline fn Deletions.claim_copies(edit self, block: [T]) -> u64 {
  require 0 < block.size <= lanes

  if @values.size > most_values_to_try { return @claim_by_searching(block) }
  if block.size == lanes { return @claim_by_trying(block, u64.max_value()) }
  var padded = [block[0]; lanes]
  padded[..block.size].copy_from(block)
  @claim_by_trying(padded, (u64(1) << block.size) - 1)
}

inline fn Deletions.claim_by_trying(edit self, block: [T], present: u64) -> u64 {
  require block.size == lanes

  // An array of rows would stay in memory if the readings are tuples, and these stay in registers.
  a = rows.load(block, 0)
  b = rows.load(block, row_size)
  c = rows.load(block, 2 * row_size)
  d = rows.load(block, 3 * row_size)
  e = rows.load(block, 4 * row_size)
  f = rows.load(block, 5 * row_size)
  g = rows.load(block, 6 * row_size)
  h = rows.load(block, 7 * row_size)
  var doomed: u64 = 0
  for at in reverse 0..@values.size {
    value = @values[at]
    if not (has_value(a, b, c, d, value) | has_value(e, f, g, h, value)) { continue }
    var equal = equal_mask(a, b, c, d, value) | (equal_mask(e, f, g, h, value) << 32)
    equal &= present
    while equal.count_ones() > @copies[at] { equal &= equal - 1 }
    doomed |= equal
    @total -= equal.count_ones()
    @copies[at] -= equal.count_ones()
    if @copies[at] == 0 {
      @values.swap_remove(at)
      @copies.swap_remove(at)
    }
  }

  doomed
}

inline fn has_value<T: Plain + Ordered>(
  a: Row<T>,
  b: Row<T>,
  c: Row<T>,
  d: Row<T>,
  value: T,
) -> Bool {
  var bits: u8 = 0
  for lane in 0..row_size {
    is_found = (a[lane] == value) | (b[lane] == value) | (c[lane] == value) | (d[lane] == value)
    bits |= if is_found { u8(1) << lane } else { 0 }
  }

  bits != 0
}

inline fn equal_mask<T: Plain + Ordered>(
  a: Row<T>,
  b: Row<T>,
  c: Row<T>,
  d: Row<T>,
  value: T,
) -> u64 {
  u64(rows.mask(a, reading => reading == value))
    | (u64(rows.mask(b, reading => reading == value)) << 8)
    | (u64(rows.mask(c, reading => reading == value)) << 16)
    | (u64(rows.mask(d, reading => reading == value)) << 24)
}

simd fn Deletions.claim_by_searching(edit self, block: [T]) -> u64 {
  require 0 < block.size <= lanes

  var padded = [block[0]; lanes], nearest = [0; lanes], doomed: u64 = 0
  padded[..block.size].copy_from(block)
  find_nearest(@values, padded, edit nearest)
  for lane, reading in block {
    at = nearest[lane]
    if @values[at] == reading and @copies[at] > 0 {
      @copies[at] -= 1
      @total -= 1
      doomed |= 1 << lane
    }
  }

  doomed
}

// For each reading, finds the last of the values that's no greater, or else the first. These are
// binary searches without branches, all in step.
inline fn find_nearest<T: Plain + Ordered>(
  values: [T],
  block: [T; lanes],
  edit nearest: [Int; lanes],
) {
  var candidates = values.size
  while candidates > 1 {
    half = candidates / 2
    for lane in 0..lanes {
      nearest[lane] += half * Int(values[nearest[lane] + half] <= block[lane])
    }

    candidates -= half
  }
}

// Comparing eight readings at once, whatever their type.
import cpu/simd
import cpu/simd512

// A row has one reading for each bit of a byte.
pub const row_size = 8

pub type Row<T: Plain> = [T; row_size]

// Loads the row that begins at `start`.
pub inline fn load<T: Plain>(readings: [T], start: Size) -> Row<T> {
  require start % row_size == 0, start + row_size <= readings.size
  claim every lane in 0..row_size { identical(result[lane], readings[start + lane]) }

  simd512.enable()
  simd.enable_gathers()
  window = readings[start..start + row_size]
  var row = [window[0]; row_size]

  // This index is just `lane`. Written this way, each field of a tuple is loaded by one gather,
  // which is twice as fast as the lane-by-lane loads that a plain index gets.
  for lane in 0..row_size { row[lane] = window[(start + lane) & (row_size - 1)] }
  row
}

// Has a bit set for each reading that passes the test.
pub inline fn mask<T: Plain>(row: Row<T>, passes: fn(T) -> Bool) -> u8 {
  claim every lane in 0..row_size { has_bit(result, lane) == passes(row[lane]) }

  var bits: u8 = 0
  for lane in 0..row_size {
    bits |= if passes(row[lane]) { u8(1) << lane } else { 0 }
  }

  bits
}

// Asks for a row's memory, which is two cache lines if its readings are pairs.
pub inline fn prefetch<T: Plain>(readings: [T], start: Int) {
  readings.prefetch(start)
  readings.prefetch(start + row_size / 2)
}

pub inline fn prefetch_all<T: Plain>(readings: [T], start: Int, count: Int) {
  for at in start..start + count by row_size { prefetch(readings, at) }
}

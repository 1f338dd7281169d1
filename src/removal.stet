// The inner loop of deletion: removing many values from one unsorted piece in a single pass.

// This many readings are looked up side by side, so that their cache misses overlap.
const lanes = 64

// Each deletion is a value and the most copies of it to remove, and their values are ascending.
// Moves the survivors to the front of the slice, and returns how many readings were removed.
pub simd fn remove<T: Plain + Ordered>(edit readings: [T], deletions: [(T, Size)]) -> Int {
  require not deletions.is_empty()

  values = deletions.map(((value, _)) => value)
  var wanted = deletions.map(((_, copies)) => Int(copies))
  most = wanted.sum()

  // This goes backward, so a slot is always refilled with a reading that's known to survive.
  var removed = 0, end = readings.size
  var block = [values[0]; lanes], nearest = [0; lanes]
  while end > 0 and removed < most {
    start = max(end - lanes, 0)
    block[..end - start].copy_from(readings[start..end])
    find_nearest(values, block, edit nearest)
    for lane in reverse 0..end - start {
      deletion = nearest[lane]
      if values[deletion] == block[lane] and wanted[deletion] > 0 {
        wanted[deletion] -= 1
        removed += 1
        readings[start + lane] = readings[readings.size - removed]
      }
    }

    end = start
  }

  removed
}

// For each reading, finds the last of the values that's no greater, or else the first. These are
// binary searches without branches, all in step.
inline fn find_nearest<T: Plain + Ordered>(
  values: [T],
  block: [T; lanes],
  edit nearest: [Int; lanes],
) {
  nearest.fill(0)
  var candidates = values.size
  while candidates > 1 {
    half = candidates / 2
    for lane in 0..lanes {
      nearest[lane] += half * Int(values[nearest[lane] + half] <= block[lane])
    }

    candidates -= half
  }
}

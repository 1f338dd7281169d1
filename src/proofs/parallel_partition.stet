// Terms and lemmas for the proof of the parallel partition.
part of parallel_partition

spec fn divides_stretch<T: Plain + Ordered>(
  cut: Cut<T>,
  readings: [T],
  start: Int,
  size: Int,
  count: Int,
) -> Bool {
  0 <= start
    and start + size <= readings.size
    and 0 <= count <= size
    and every at in start..start + size { cut.is_above(readings[at]) == (at < start + count) }
}

// How many of the stretches have this slot.
spec fn cover(stretches: [Stretch], at: Int) -> Int {
  stretches.count(stretch => stretch.start <= at < stretch.end)
}

spec fn total_size(stretches: [Stretch]) -> Int {
  stretches.sum(stretch => stretch.end - stretch.start)
}

spec fn Misplaced.surplus(self) -> Int { total_size(@large) - total_size(@small) }

spec fn Misplaced.is_in_bounds(self, size: Int) -> Bool {
  0 <= @middle <= size
    and (every stretch in @large { 0 <= stretch.start < stretch.end <= @middle })
    and (every stretch in @small { @middle <= stretch.start < stretch.end <= size })
}

// Whether a slot is noted once if it has been looked at and is misplaced, and otherwise not at all.
spec fn Misplaced.notes(self, at: Int, is_small: Bool, is_seen: Bool) -> Bool {
  cover(@large, at) == Int(is_seen and at < @middle and not is_small)
    and cover(@small, at) == Int(is_seen and at >= @middle and is_small)
}

spec fn Misplaced.describes<T: Plain + Ordered>(self, readings: [T], cut: Cut<T>) -> Bool {
  @is_in_bounds(readings.size)
    and @surplus() == 0
    and every at in 0..readings.size { @notes(at, cut.is_above(readings[at]), true) }
}

proof fn chunks_reordered<T: Exact>(
  left: [T],
  was_left: [T],
  right: [T],
  was_right: [T],
  left_start: Int,
  left_size: Int,
  right_start: Int,
  right_size: Int,
) {
  spec left_end = left_start + left_size
  spec right_end = right_start + right_size

  require left.size == was_left.size, 0 <= left_start <= left_end <= left.size
  require right.size == was_right.size, 0 <= right_start <= right_end <= right.size
  require identical(left[..left_start], was_left[..left_start]),
    identical(left[left_end..], was_left[left_end..])
  require identical(right[..right_start], was_right[..right_start]),
    identical(right[right_end..], was_right[right_end..])
  require is_permutation(
    left[left_start..left_end] + right[right_start..right_end],
    was_left[left_start..left_end] + was_right[right_start..right_end],
  )

  claim is_permutation(left + right, was_left + was_right)
}

proof fn stretches_swapped<T: Exact>(now: [T], was: [T], low: Int, high: Int, count: Int) {
  require now.size == was.size, 0 <= low <= low + count <= high <= now.size - count
  require every at in 0..now.size {
    identical(
      now[at],
      was[
        if low <= at < low + count {
          at - low + high
        } else if high <= at < high + count {
          at - high + low
        } else {
          at
        }
      ],
    )
  }

  claim is_permutation(now, was)

  (first, between, last) = (was[..low], was[low + count..high], was[high + count..])
  prove identical(now, first + was[high..high + count] + between + was[low..low + count] + last)
}

// Lemmas for the proof that a count of the live readings stays right.
part of backlog

pub proof fn same_are_live<T: Plain + Ordered>(
  now: Backlog<T>,
  array: Pieces<T>,
  was: Backlog<T>,
  old_array: Pieces<T>,
  count: Int,
) {
  require was.leaves_live(old_array, count)
  require every value: T { now.live(array, value) == was.live(old_array, value) }
  claim now.leaves_live(array, count)
}

pub proof fn one_more_is_live<T: Plain + Ordered>(
  now: Backlog<T>,
  was: Backlog<T>,
  array: Pieces<T>,
  count: Int,
  reading: T,
) {
  require was.leaves_live(array, count), reading == reading
  require every value: T {
    now.live(array, value) == was.live(array, value) + Int(value == reading)
  }

  claim now.leaves_live(array, count + 1)

  prove every bag: Bag<T> {
    if bag.has_copies(value => was.live(array, value)) {
      now.leaves_live(array, bag.readings.size + 1)
    }
  } by {
    counting.size_is_total(
      Bag { readings: bag.readings + [reading] },
      value => now.live(array, value),
    )
  }
}

// Any list of the live readings is as long as their count.
pub proof fn live_are_listed<T: Plain + Ordered>(
  waiting: Backlog<T>,
  array: Pieces<T>,
  count: Int,
  readings: [T],
) {
  require waiting.leaves_live(array, count)
  require every value: T {
    counting.copies(readings, value) == waiting.live(array, value)
  }

  claim count == readings.size

  prove every bag: Bag<T> {
    if bag.has_copies(value => waiting.live(array, value)) { bag.readings.size == readings.size }
  } by {
    counting.are_taken_out(bag.readings, readings)
    counting.are_taken_out(readings, bag.readings)
  }
}

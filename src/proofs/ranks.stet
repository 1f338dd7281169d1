// Why readings that are divided at a rank give the same answer as sorted ones.
part of ranks

import ../counting { copies }

// `rank_among`, for any size.
pub spec fn Goal.rank_in(self, size: Int) -> Int? {
  opaque

  claim if result is some(rank) { Int(@is_edge()) <= rank < size }

  rank = match self {
    :rank(given) => given
    :share(Share { part, whole }) => max((size * part).ceil_div(whole), 1) - 1
    :least(count) => count
    :greatest(count) => size - count
  }

  if Int(@is_edge()) <= rank < size { rank } else { none }
}

// Whether the readings are divided as the goal needs.
pub spec fn Goal.is_met<T: Plain + Ordered>(self, readings: [T]) -> Bool {
  opaque
  if @rank_in(readings.size) is some(rank) {
    is_divided_at(readings, rank) and (@is_edge() or is_divided_at(readings, rank + 1))
  }
}

// `pick`, for any size.
pub spec fn Goal.picked<T: Plain>(self, readings: [T]) -> [T] {
  opaque
  match self {
    :rank(_) | :share(_) => if @rank_in(readings.size) is some(rank) {
      readings[rank..rank + 1]
    } else {
      []
    }
    :least(count) => readings[..min(count, readings.size)]
    :greatest(count) => readings[max(readings.size - count, 0)..]
  }
}

// Whether none of the first `count` readings is greater than any of the rest.
pub spec fn is_divided_at<T: Plain + Ordered>(readings: [T], count: Int) -> Bool {
  0 <= count <= readings.size and every low in 0..count {
    every high in count..readings.size { readings[low] <= readings[high] }
  }
}

pub spec fn are_same<T: Plain + Ordered>(these: [T], those: [T]) -> Bool {
  every value: T { copies(these, value) == copies(those, value) }
}

proof fn fewer_copies<T: Plain + Ordered>(these: [T], those: [T]) {
  require every value: T { copies(these, value) <= copies(those, value) }
  claim these.size <= those.size and (these.size < those.size or are_same(these, those))
  decreases these.size

  if these.size > 0 {
    last = these.size - 1
    counting.without(these, last)
    unfold copies(those, these[last])
    if those.find_where(other => counting.is_same(other, these[last])) is some(at) {
      fewer_copies(these.without(last), those.without(at))
    }
  }
}

proof fn cut_in_two<T: Plain + Ordered>(readings: [T], count: Int) {
  require is_divided_at(readings, count)
  claim every value: T {
    copies(readings, value) == copies(readings[..count], value) + copies(readings[count..], value)
  }

  claim every low: T {
    every high: T {
      copies(readings[..count], low) == 0 or copies(readings[count..], high) == 0 or low <= high
    }
  }
}

// Lists of the same readings that are divided at the same place have the same on each side of it.
proof fn sides_are_same<T: Plain + Ordered>(these: [T], those: [T], count: Int) {
  require are_same(these, those), is_divided_at(these, count), is_divided_at(those, count)
  claim are_same(these[..count], those[..count]) and are_same(these[count..], those[count..])

  cut_in_two(these, count)
  cut_in_two(those, count)
  if every value: T {
    copies(these[..count], value) <= copies(those[..count], value)
  } {
    fewer_copies(these[..count], those[..count])
  } else {
    fewer_copies(those[..count], these[..count])
  }
}

pub spec fn is_rising<T: Plain + Ordered>(readings: [T]) -> Bool {
  every high in 0..readings.size {
    every low in 0..high + 1 { readings[low] <= readings[high] }
  }
}

pub proof fn met_is_as_sorted<T: Plain + Ordered>(goal: Goal, readings: [T], rising: [T]) {
  require goal.is_met(readings), are_same(readings, rising), is_rising(rising)
  claim readings.size == rising.size
  claim if goal.rank_in(rising.size) is some(rank) {
    are_same(readings[..rank], rising[..rank])
      and are_same(readings[rank..], rising[rank..])
      and (goal.is_edge() or readings[rank] == rising[rank])
  }

  fewer_copies(readings, rising)
  fewer_copies(rising, readings)
  if goal.rank_in(rising.size) is some(rank) {
    sides_are_same(readings, rising, rank)
    if not goal.is_edge() {
      sides_are_same(readings, rising, rank + 1)
      prove copies(readings[..rank + 1], rising[rank]) == copies(readings[..rank], rising[rank]) + 1
    }
  }
}

proof fn count_passes_rank<T: Plain + Ordered>(rising: [T], rank: Int, value: T) {
  require is_rising(rising), 0 <= rank < rising.size
  claim (rising.count(reading => reading <= value) > rank) == (rising[rank] <= value)

  middle = rank + Int(rising[rank] <= value)
  if rising[rank] <= value {
    prove rising[..middle].count(reading => reading <= value) == middle
  }
}

// A share's rank has the least reading with that share at or below it.
pub proof fn share_is_reached<T: Plain + Ordered>(share: Share, rising: [T]) {
  require is_rising(rising)
  claim if Goal.share(share).rank_in(rising.size) is some(rank) {
    every value in rising {
      (rising.count(reading => reading <= value) * share.whole >= share.part * rising.size)
        == (rising[rank] <= value)
    }
  } else {
    rising.size == 0
  }

  if Goal.share(share).rank_in(rising.size) is some(rank) {
    prove every value in rising {
      count = rising.count(reading => reading <= value)
      count > 0 and (count > rank) == (rising[rank] <= value)
    } by {
      count_passes_rank(rising, rank, value)
    }
  }
}

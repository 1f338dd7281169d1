// Counting the copies of a value, which is how the proofs say that no reading is lost or repeated.

// Equal readings are interchangeable. So are NaNs here, so that a stray one would be counted too.
pub spec fn is_same<T: Plain + Ordered>(a: T, b: T) -> Bool { a == b or (a != a and b != b) }

pub spec fn copies<T: Plain + Ordered>(readings: [T], value: T) -> Int {
  opaque

  claim 0 <= result <= readings.size

  readings.count(reading => is_same(reading, value))
}

// The copies in `start..end`, which has none unless it's within the slots.
pub spec fn copies_in<T: Plain + Ordered>(slots: [T], start: Int, end: Int, value: T) -> Int {
  opaque

  claim 0 <= result <= max(end - start, 0)

  if 0 <= start <= end <= slots.size { copies(slots[start..end], value) } else { 0 }
}

pub proof fn in_slice<T: Plain + Ordered>(slots: [T], start: Int, end: Int) {
  require 0 <= start <= end <= slots.size
  claim every value: T {
    copies_in(slots, start, end, value) == copies(slots[start..end], value)
  }
}

pub proof fn in_whole<T: Plain + Ordered>(slots: [T]) {
  claim every value: T {
    copies_in(slots, 0, slots.size, value) == copies(slots, value)
  }
}

pub proof fn joined<T: Plain + Ordered>(these: [T], those: [T]) {
  claim every value: T {
    copies(these + those, value) == copies(these, value) + copies(those, value)
  }
}

pub proof fn without<T: Plain + Ordered>(readings: [T], at: Int) {
  require 0 <= at < readings.size
  claim every value: T {
    copies(readings, value)
      == copies(readings.without(at), value) + Int(is_same(readings[at], value))
  }
}

pub proof fn add_up<T: Plain + Ordered>(slots: [T], start: Int, middle: Int, end: Int) {
  require start <= middle <= end, start == end or 0 <= start and end <= slots.size
  claim every value: T {
    copies_in(slots, start, end, value)
      == copies_in(slots, start, middle, value) + copies_in(slots, middle, end, value)
  }
}

pub proof fn one_slot<T: Plain + Ordered>(slots: [T], at: Int) {
  require 0 <= at < slots.size
  claim every value: T {
    copies_in(slots, at, at + 1, value) == Int(is_same(slots[at], value))
  }
}

pub proof fn copied<T: Plain + Ordered>(now: [T], to: Int, was: [T], from: Int, size: Int) {
  require size <= 0 or 0 <= to and to + size <= now.size and 0 <= from and from + size <= was.size
  require size <= 0 or identical(now[to..to + size], was[from..from + size])
  claim every value: T {
    copies_in(now, to, to + size, value) == copies_in(was, from, from + size, value)
  }
}

pub proof fn reordered<T: Plain + Ordered>(now: [T], was: [T]) {
  require is_permutation(now, was)
  claim every value: T { copies(now, value) == copies(was, value) }
}

// Whether the slots that both have are the same outside of `low..high`.
pub spec fn is_kept_outside<T: Plain>(now: [T], was: [T], low: Int, high: Int) -> Bool {
  every at in 0..min(now.size, was.size) { low <= at < high or identical(now[at], was[at]) }
}

pub proof fn kept_outside<T: Plain + Ordered>(now: [T], was: [T], low: Int, high: Int) {
  require is_kept_outside(now, was, low, high)
  claim every start: Int {
    every end: Int {
      every value: T {
        if (end <= low or high <= start or high <= low) and end <= min(now.size, was.size) {
          copies_in(now, start, end, value) == copies_in(was, start, end, value)
        }
      }
    }
  }
}

// A value is counted just if some slot has it.
pub proof fn members<T: Plain + Ordered>(slots: [T], start: Int, end: Int) {
  require 0 <= start <= end <= slots.size
  claim every at in start..end { copies_in(slots, start, end, slots[at]) > 0 }

  claim every value: T {
    copies_in(slots, start, end, value) == 0 or any at in start..end { is_same(slots[at], value) }
  }
}

pub proof fn repeated<T: Plain + Ordered>(slots: [T], start: Int, end: Int, reading: T) {
  require 0 <= start <= end <= slots.size, every at in start..end { identical(slots[at], reading) }
  claim every value: T {
    copies_in(slots, start, end, value) == if is_same(reading, value) { end - start } else { 0 }
  }

  decreases end

  if start < end { repeated(slots, start, end - 1, reading) }
}

pub proof fn only_numbers<T: Plain + Ordered>(readings: [T]) {
  require every reading in readings { reading == reading }
  claim every value: T { value == value or copies(readings, value) == 0 }
}

pub proof fn are_equal<T: Plain + Ordered>(readings: [T], value: T) {
  claim value != value or copies(readings, value) == readings.count(reading => reading == value)
}

// A list of any length.
pub spec data Bag<T: Plain + Ordered> { readings: List<T> }

pub spec fn Bag.has_copies(self, copies_of: fn(T) -> Int) -> Bool {
  every value: T { copies(@readings, value) == copies_of(value) }
}

// Whether there are `total` readings in all, if each value has this many copies.
pub spec fn is_total<T: Plain + Ordered>(total: Int, copies_of: fn(T) -> Int) -> Bool {
  any bag: Bag<T> { bag.readings.size == total and bag.has_copies(copies_of) }
}

pub proof fn size_is_total<T: Plain + Ordered>(bag: Bag<T>, copies_of: fn(T) -> Int) {
  require bag.has_copies(copies_of)
  claim is_total(bag.readings.size, copies_of)
}

// Takes out one copy for each of `gone`.
pub spec fn less<T: Plain + Ordered>(readings: [T], gone: [T]) -> [T] {
  opaque

  decreases gone.size

  last = gone.last() else return readings
  rest = less(readings, gone[..gone.size - 1])
  at = rest.find_where(other => is_same(other, last)) else return rest
  rest.without(at)
}

pub proof fn are_taken_out<T: Plain + Ordered>(readings: [T], gone: [T]) {
  require every value: T { copies(gone, value) <= copies(readings, value) }
  claim less(readings, gone).size == readings.size - gone.size
  claim every value: T {
    copies(less(readings, gone), value) == copies(readings, value) - copies(gone, value)
  }

  decreases gone.size

  if gone.last() is some(last) {
    earlier = gone[..gone.size - 1]
    are_taken_out(readings, earlier)
    rest = less(readings, earlier)
    prove copies(rest, last) > 0
  }
}

pub proof fn total_shrinks<T: Plain + Ordered>(
  total: Int,
  before: fn(T) -> Int,
  count: Int,
  gone: fn(T) -> Int,
  after: fn(T) -> Int,
) {
  require is_total(total, before), is_total(count, gone)
  require every value: T {
    0 <= after(value) and after(value) == before(value) - gone(value)
  }

  claim is_total(total - count, after)

  prove every whole: Bag<T> {
    every part: Bag<T> {
      if whole.has_copies(before) and part.has_copies(gone) {
        is_total(whole.readings.size - part.readings.size, after)
      }
    }
  } by {
    are_taken_out(whole.readings, part.readings)
  }
}

pub proof fn totals_add_up<T: Plain + Ordered>(
  total: Int,
  before: fn(T) -> Int,
  count: Int,
  added: fn(T) -> Int,
  after: fn(T) -> Int,
) {
  require is_total(total, before), is_total(count, added)
  require every value: T { after(value) == before(value) + added(value) }
  claim is_total(total + count, after)

  prove every these: Bag<T> {
    every those: Bag<T> {
      if these.has_copies(before) and those.has_copies(added) {
        is_total(these.readings.size + those.readings.size, after)
      }
    }
  } by {
    joined(these.readings, those.readings)
    size_is_total(Bag { readings: these.readings + those.readings }, after)
  }
}

// Terms and lemmas for the proofs that tallies add up to the changes that were made.
part of tallies

// A Change with no limit on its counts.
pub spec data Net { deletes: Int = 0, inserts: Int = 0 }

pub spec fn Net.plus(self, other: Net) -> Net {
  Net { deletes: @deletes + other.deletes, inserts: @inserts + other.inserts }
}

pub spec fn Net.after(self, is_insert: Bool) -> Net {
  if is_insert { return Net { ..self, inserts: @inserts + 1 } }
  if @inserts > 0 {
    Net { ..self, inserts: @inserts - 1 }
  } else {
    Net { ..self, deletes: @deletes + 1 }
  }
}

// The net effect of these changes and then some later ones.
pub spec fn Net.then(self, later: Net) -> Net {
  Net {
    deletes: @deletes + max(later.deletes - @inserts, 0),
    inserts: max(@inserts - later.deletes, 0) + later.inserts,
  }
}

// Just the insertions, or just the deletions.
pub spec fn Net.only(self, is_insert: Bool) -> Net {
  if is_insert { Net { inserts: @inserts } } else { Net { deletes: @deletes } }
}

pub spec fn Net.is_zero(self) -> Bool { @deletes == 0 and @inserts == 0 }

pub spec fn Net.is_natural(self) -> Bool { @deletes >= 0 and @inserts >= 0 }

// How many copies are live, if the array has `stored` of them.
pub spec fn Net.live(self, stored: Int) -> Int { max(stored - @deletes, 0) + @inserts }

pub spec fn Change.net(self) -> Net { Net { deletes: @deletes, inserts: @inserts } }

// What a value's changes in `start..end` add up to.
pub spec fn net_in<T: Plain + Ordered>(
  changes: [Entry<T, Change>],
  start: Int,
  end: Int,
  value: T,
) -> Net {
  opaque

  decreases max(end, 0)
  claim result.is_natural()
  claim result.is_zero()
    or 0 <= start and end <= changes.size and any i in start..end { changes[i].key == value }

  if not (0 <= start < end <= changes.size) { return Net {} }
  earlier = net_in(changes, start, end - 1, value)
  if changes[end - 1].key == value { earlier.plus(changes[end - 1].value.net()) } else { earlier }
}

pub proof fn nets_add_up<T: Plain + Ordered>(
  changes: [Entry<T, Change>],
  start: Int,
  middle: Int,
  end: Int,
) {
  require 0 <= start <= middle <= end <= changes.size
  claim every value: T {
    net_in(changes, start, end, value)
      == net_in(changes, start, middle, value).plus(net_in(changes, middle, end, value))
  }

  decreases end

  if middle < end { nets_add_up(changes, start, middle, end - 1) }
}

pub proof fn net_grows<T: Plain + Ordered>(changes: [Entry<T, Change>], start: Int, at: Int) {
  require 0 <= start <= at < changes.size
  claim every value: T {
    net_in(changes, start, at + 1, value) == net_in(changes, start, at, value)
      .plus(if changes[at].key == value { changes[at].value.net() } else { Net {} })
  }
}

pub proof fn nets_are_copied<T: Plain + Ordered>(
  now: [Entry<T, Change>],
  to: Int,
  was: [Entry<T, Change>],
  from: Int,
  size: Int,
) {
  require 0 <= size, 0 <= to <= now.size - size, 0 <= from <= was.size - size
  require every i in to..to + size { identical(now[i], was[i - to + from]) }
  claim every value: T {
    net_in(now, to, to + size, value) == net_in(was, from, from + size, value)
  }

  decreases size

  if size > 0 { nets_are_copied(now, to, was, from, size - 1) }
}

// Adding a stretch of one list to another adds its changes.
proof fn nets_are_appended<T: Plain + Ordered>(
  now: [Entry<T, Change>],
  was: [Entry<T, Change>],
  source: [Entry<T, Change>],
  start: Int,
  end: Int,
) {
  require 0 <= start <= end <= source.size, identical(now, was + source[start..end])
  claim every value: T {
    net_in(now, 0, now.size, value)
      == net_in(was, 0, was.size, value).plus(net_in(source, start, end, value))
  }

  nets_add_up(now, 0, was.size, now.size)
  nets_are_copied(now, 0, was, 0, was.size)
  nets_are_copied(now, was.size, source, start, end - start)
}

// A value's net change once it has had its steps in `start..end`, in order.
pub spec fn replay<T: Plain + Ordered>(
  steps: [Step<T>],
  start: Int,
  end: Int,
  value: T,
  net: Net,
) -> Net {
  opaque

  decreases max(end, 0)
  claim result.is_natural() or not net.is_natural()
  claim result == net
    or 0 <= start and end <= steps.size and any i in start..end { steps[i].value == value }

  if not (0 <= start < end <= steps.size) { return net }
  earlier = replay(steps, start, end - 1, value, net)
  if steps[end - 1].value == value { earlier.after(steps[end - 1].is_insert) } else { earlier }
}

pub proof fn replay_continues<T: Plain + Ordered>(
  steps: [Step<T>],
  start: Int,
  middle: Int,
  end: Int,
  value: T,
  net: Net,
) {
  require 0 <= start <= middle <= end <= steps.size
  claim replay(steps, start, end, value, net)
    == replay(steps, middle, end, value, replay(steps, start, middle, value, net))
  decreases end

  if middle < end { replay_continues(steps, start, middle, end - 1, value, net) }
}

pub proof fn replay_is_copied<T: Plain + Ordered>(
  now: [Step<T>],
  to: Int,
  was: [Step<T>],
  from: Int,
  size: Int,
  value: T,
  net: Net,
) {
  require 0 <= size, 0 <= to <= now.size - size, 0 <= from <= was.size - size
  require every i in to..to + size { identical(now[i], was[i - to + from]) }
  claim replay(now, to, to + size, value, net) == replay(was, from, from + size, value, net)
  decreases size

  if size > 0 { replay_is_copied(now, to, was, from, size - 1, value, net) }
}

pub spec fn are_by_value<T: Plain + Ordered>(steps: [Step<T>]) -> Bool {
  (every i in 0..steps.size { steps[i].value == steps[i].value }) and every j in 0..steps.size {
    every i in 0..j { steps[i].value <= steps[j].value }
  }
}

// Whether the value is no greater than that of one of the first `count` steps.
spec fn is_reached<T: Plain + Ordered>(steps: [Step<T>], count: Int, value: T) -> Bool {
  0 < count <= steps.size and value <= steps[count - 1].value
}

spec fn Tallies.entry(self, at: Int) -> Entry<T, Change> {
  require 0 <= at < @values.size

  Entry {
    key: @values[at],
    value: Change { deletes: @tallies[at].deletes, inserts: @tallies[at].inserts },
  }
}

spec fn Tallies.first_entries(self, count: Int) -> [Entry<T, Change>] {
  opaque

  require 0 <= count <= @values.size
  decreases count
  claim result.size == count and every at in 0..count { identical(result[at], @entry(at)) }

  if count == 0 { [] } else { @first_entries(count - 1) + [@entry(count - 1)] }
}

spec fn Tallies.list(self) -> [Entry<T, Change>] { @first_entries(@values.size) }

pub spec fn Tallies.net(self, value: T) -> Net {
  opaque

  claim result.is_natural() and (result.is_zero() or @values.has(value))

  net_in(@list(), 0, @values.size, value)
}

pub spec fn Tallies.is_in_order(self) -> Bool {
  (every i in 0..@values.size { @values[i] == @values[i] }) and every j in 0..@values.size {
    every i in 0..j { @values[i] <= @values[j] }
  }
}

pub spec fn Tallies.has_none_in(self, range: Range<T>) -> Bool {
  every value in @values { not range.has(value) }
}

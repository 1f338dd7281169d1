// Tallies of the changes that are waiting, in order of value.
part proofs/tallies

import ./cuts { Cut, Range }
import ./search
import ./tables { Entry }

// The net effect of the waiting changes to one value. First up to `deletes` of its stored copies
// go, and then `inserts` new ones come. So deleting an absent value can't cancel a later insertion.
pub data Change { deletes: Size = 0, inserts: Size = 0 }

pub fn Change.insert(edit self) {
  claim every stored: Size { @net().live(stored) == (old self).net().live(stored) + 1 }

  @inserts += 1
}

pub fn Change.delete(edit self) {
  claim every stored: Size {
    @net().live(stored) == max((old self).net().live(stored) - 1, 0)
  }

  if @inserts > 0 { @inserts -= 1 } else { @deletes += 1 }
}

// Whether the changes have canceled out, or there were none.
pub fn Change.is_empty(self) -> Bool { @deletes == 0 and @inserts == 0 }

// One call of `insert` or `delete`. Its turn is its place in the log.
pub data Step<T: Plain + Ordered> { value: T, is_insert: Bool, turn: u32 = 0 }

// The parallel sort is stable, but isn't proved to be, so the turns settle its ties.
pub fn Step.comes_before(self, other: Step<T>) -> Bool {
  if @value == other.value { @turn < other.turn } else { @value < other.value }
}

// A Change in a quarter of the space. One that doesn't fit is kept as several that add up to it.
type Tally { deletes: u16, inserts: u16 }

// A value is listed once for each of its tallies, and has none if its changes have canceled out.
pub type Tallies<T: Plain + Ordered> { pub readonly values: List<T>, tallies: List<Tally> }
  claim @values.size == @tallies.size

pub fn Tallies.new() -> Tallies<T> { Tallies { values: [], tallies: [] } }

// Tallies some steps, which are sorted by value and then by time. Returns how many more values
// have a change, which is negative if more have canceled out than are new.
internal fn Tallies.apply(edit self, steps: [Step<T>]) -> Int {
  spec was = old self
  proved require @is_in_order() and are_by_value(steps)
  claim @is_in_order()
  claim every value: T {
    @net(value) == replay(steps, 0, steps.size, value, was.net(value))
  }

  claim every value in @values {
    was.values.has(value) or any step in steps { step.value == value }
  }

  var merged = Tallies<T>.new(), added = 0, at = 0, step = 0
  merged.values.reserve_exact(@values.size + steps.size)
  merged.tallies.reserve_exact(@values.size + steps.size)
  while step < steps.size {
    invariant every i in 0..@values.size { is_reached(steps, step, @values[i]) == (i < at) }
    invariant every i in step..steps.size { not is_reached(steps, step, steps[i].value) }
    invariant every value in merged.values {
      is_reached(steps, step, value)
        and (@values.has(value) or any other in steps { other.value == value })
    }

    invariant every value: T {
      merged.net(value) == replay(steps, 0, step, value, net_in(@list(), 0, at, value))
    }

    value = steps[step].value
    skipped = at
    while at < @values.size and @values[at] < value { at += 1 }

    merged.extend(self, skipped, at)
    prove merged.is_in_order() and every other in merged.values { other < value }

    is_new = @values.get(at) != value
    var key = if is_new { value } else { copy @values[at] }
    spec (first, first_step) = (at, step)
    var change = @add_up(edit at, value)
    change.take_steps(steps, edit step, value, edit key)
    merged.push(key, change)
    added += Int(is_new) - Int(change.is_empty())
    proof nets_add_up(@list(), 0, skipped, first)
    proof nets_add_up(@list(), 0, first, at)
    prove every other: T {
      merged.net(other) == replay(steps, 0, step, other, net_in(@list(), 0, at, other))
    } by {
      replay_continues(steps, 0, first_step, step, other, net_in(@list(), 0, at, other))
    }
  }

  merged.extend(self, at, @values.size)
  proof nets_add_up(@list(), 0, at, @values.size)

  self = merged
  added
}

// Adds up the value's tallies from `at` on, and moves past them.
inline fn Tallies.add_up(self, edit at: Int, value: T) -> Change {
  proved require 0 <= at <= @values.size
  claim old at <= at <= @values.size and @values.get(at) != value
  claim every i in old at..at { @values[i] == value }
  claim every other: T {
    other != value or net_in(@list(), old at, at, other) == result.net()
  }

  var change = Change {}
  while @values.get(at) == value {
    change.deletes += @tallies[at].deletes
    change.inserts += @tallies[at].inserts
    at += 1
  }

  change
}

// Tallies the value's steps from `at` on, and moves past them. Equal readings can differ, as 0.0
// and -0.0 do, so `key` is kept as the oldest insertion that's waiting, and stands for them all.
inline fn Change.take_steps<T: Plain + Ordered>(
  edit self,
  steps: [Step<T>],
  edit at: Int,
  value: T,
  edit key: T,
) {
  proved require 0 <= at <= steps.size and key == value
  claim key == value
  claim old at <= at <= steps.size and (at == steps.size or steps[at].value != value)
  claim every i in old at..at { steps[i].value == value }
  claim every other: T {
    other != value or @net() == replay(steps, old at, at, other, (old self).net())
  }

  while at < steps.size and steps[at].value == value {
    if @inserts == 0 { key = steps[at].value }
    if steps[at].is_insert { @insert() } else { @delete() }
    at += 1
  }
}

inline fn Tallies.extend(edit self, source: Tallies<T>, start: Int, end: Int) {
  claim identical(@values, old @values + source.values[start..end])
  claim every value: T {
    @net(value) == (old self).net(value).plus(net_in(source.list(), start, end, value))
  }

  @values.extend(source.values[start..end])
  @tallies.extend(source.tallies[start..end])
  proof nets_are_appended(@list(), (old self).list(), source.list(), start, end)
}

inline fn Tallies.push(edit self, value: T, change: Change) {
  claim (old @values).size <= @values.size and identical(@values[..(old @values).size], old @values)
  claim every i in (old @values).size..@values.size { identical(@values[i], value) }
  claim every other: T {
    @net(other) == (old self).net(other).plus(if value == other { change.net() } else { Net {} })
  }

  var deletes = change.deletes, inserts = change.inserts
  while deletes > 0 or inserts > 0 {
    invariant every other: T {
      @net(other) == (old self).net(other).plus(
        if value == other {
          Net { deletes: change.deletes - deletes, inserts: change.inserts - inserts }
        } else {
          Net {}
        }
      )
    }

    most = Int(u16.max_value())
    tally = Tally { deletes: u16(min(deletes, most)), inserts: u16(min(inserts, most)) }
    spec before = self
    @values.push(value)
    @tallies.push(tally)
    proof nets_are_copied(@list(), 0, before.list(), 0, before.values.size)
    (deletes, inserts) = (deletes - tally.deletes, inserts - tally.inserts)
  }
}

// A cut near the middle that has values on both sides, or none if they're all one value.
pub fn Tallies.middle(self) -> Cut<T>? {
  least = try @values.first()
  if least == @values[@values.size - 1] { return none }
  median = @values[@values.size / 2]
  if median == least { cuts.after(median) } else { cuts.before(median) }
}

// A copy of the tallies in a range.
internal fn Tallies.within(self, range: Range<T>) -> Tallies<T> {
  proved require @is_in_order()
  claim result.is_in_order()
  claim every value in result.values { range.has(value) and @values.has(value) }
  claim every value: T { not range.has(value) or result.net(value) == @net(value) }

  (start, end) = @find(range)
  var part = Tallies<T>.new()
  part.extend(self, start, end)
  proof nets_add_up(@list(), 0, start, end)
  proof nets_add_up(@list(), 0, end, @values.size)
  part
}

internal fn Tallies.has_any_in(self, range: Range<T>) -> Bool {
  proved require @is_in_order()
  claim result == not @has_none_in(range)

  at = search.count_below(@values, value => range.starts_above(value))
  at < @values.size and range.ends_above(@values[at])
}

// A value may be pushed more than once, and then its changes add up.
internal fn Tallies.copy_range(self, range: Range<T>, edit changes: List<Entry<T, Change>>) {
  spec earlier = old changes.size
  proved require @is_in_order()
  claim earlier <= changes.size and identical(changes[..earlier], old changes)
  claim every i in earlier..changes.size {
    range.has(changes[i].key) and @values.has(changes[i].key)
  }

  claim every j in earlier..changes.size {
    every i in earlier..j { changes[i].key <= changes[j].key }
  }

  claim every value: T {
    net_in(changes, 0, changes.size, value) == net_in(old changes, 0, earlier, value)
      .plus(if range.has(value) { @net(value) } else { Net {} })
  }

  (start, end) = @find(range)
  for at in start..end {
    Tally { deletes, inserts } = @tallies[at]
    changes.push(Entry { key: @values[at], value: Change { deletes, inserts } })
  }

  proof nets_are_appended(changes, old changes, @list(), start, end)
  proof nets_add_up(@list(), 0, start, end)
  proof nets_add_up(@list(), 0, end, @values.size)
}

// Returns how many different values were removed.
internal fn Tallies.remove_range(edit self, range: Range<T>) -> Int {
  spec was = old self
  proved require @is_in_order()
  claim @is_in_order() and @has_none_in(range)
  claim every value in @values { was.values.has(value) }
  claim every value: T { range.has(value) or @net(value) == was.net(value) }

  (start, end) = @find(range)
  var removed = end - start
  for at in start + 1..end { removed -= Int(@values[at] == @values[at - 1]) }
  @values.remove_range(start, end)
  @tallies.remove_range(start, end)
  proof {
    nets_add_up(was.list(), 0, start, end)
    nets_add_up(was.list(), 0, end, was.values.size)
    nets_add_up(@list(), 0, start, @values.size)
    nets_are_copied(@list(), 0, was.list(), 0, start)
    nets_are_copied(@list(), start, was.list(), end, was.values.size - end)
  }

  removed
}

// Where the values in a range start and end.
fn Tallies.find(self, range: Range<T>) -> (Int, Int) {
  proved require @is_in_order()
  claim 0 <= result.0 <= result.1 <= @values.size
  claim every at in 0..@values.size { range.has(@values[at]) == (result.0 <= at < result.1) }

  start = search.count_below(@values, value => range.starts_above(value))
  (start, start + search.count_below(@values[start..], value => range.ends_above(value)))
}

// Whether the values are in order, and no tally is kept that does nothing. This is for tests.
pub fn Tallies.is_sound(self) -> Bool {
  @values.is_sorted() and @tallies.all(tally => tally.deletes > 0 or tally.inserts > 0)
}

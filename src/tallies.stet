// Counts of the changes that are waiting, in order of value.
import ./cuts { Range }
import ./search
import ./tables { Entry }

// The net effect of the waiting changes to one value. First up to `deletes` of its stored copies
// go, and then `inserts` new ones come. So deleting an absent value can't cancel a later insertion.
pub data Change { deletes: Size = 0, inserts: Size = 0 }

// How many copies are live, if the array has `stored` of them.
spec fn Change.live(self, stored: Int) -> Int { max(stored - @deletes, 0) + @inserts }

pub fn Change.insert(edit self) {
  claim every stored: Size { @live(stored) == (old self).live(stored) + 1 }

  @inserts += 1
}

pub fn Change.delete(edit self) {
  claim every stored: Size { @live(stored) == max((old self).live(stored) - 1, 0) }

  if @inserts > 0 { @inserts -= 1 } else { @deletes += 1 }
}

// One call of `insert` or `delete`.
pub data Step<T: Plain> { value: T, is_insert: Bool }

// A Change in a quarter of the space. One that doesn't fit is kept as several that add up to it.
type Tally { deletes: u16, inserts: u16 }

// A value is listed once for each of its tallies.
pub type Tallies<T: Plain + Ordered> { pub readonly values: List<T>, tallies: List<Tally> }

pub fn Tallies.new() -> Tallies<T> { Tallies { values: [], tallies: [] } }

// Counts in some steps, which are sorted by value and then by time. Returns how many values are
// new.
pub fn Tallies.apply(edit self, steps: [Step<T>]) -> Int {
  var merged = Tallies<T>.new(), added = 0, at = 0, step = 0
  merged.values.reserve_exact(@values.size + steps.size)
  merged.tallies.reserve_exact(@values.size + steps.size)
  while step < steps.size {
    value = steps[step].value
    skipped = at
    while at < @values.size and @values[at] < value { at += 1 }
    merged.extend(self, skipped, at)

    // Of 0.0 and -0.0, whichever came first stands for both.
    is_new = @values.get(at) != value
    key = if is_new { value } else { @values[at] }
    added += Int(is_new)
    var change = Change {}
    while @values.get(at) == value {
      change.deletes += @tallies[at].deletes
      change.inserts += @tallies[at].inserts
      at += 1
    }

    while step < steps.size and steps[step].value == value {
      if steps[step].is_insert { change.insert() } else { change.delete() }
      step += 1
    }

    merged.push(key, change)
  }

  merged.extend(self, at, @values.size)
  self = merged
  added
}

inline fn Tallies.extend(edit self, source: Tallies<T>, start: Int, end: Int) {
  @values.extend(source.values[start..end])
  @tallies.extend(source.tallies[start..end])
}

inline fn Tallies.push(edit self, value: T, change: Change) {
  var deletes = change.deletes, inserts = change.inserts
  loop {
    most = Int(u16.max_value())
    tally = Tally { deletes: u16(min(deletes, most)), inserts: u16(min(inserts, most)) }
    @values.push(value)
    @tallies.push(tally)
    (deletes, inserts) = (deletes - tally.deletes, inserts - tally.inserts)
    if deletes == 0 and inserts == 0 { return }
  }
}

// Divides these into parts of about the given size, keeping each value's tallies together.
pub fn Tallies.split(self, size: Int, edit parts: List<Tallies<T>>) {
  var start = 0
  while start < @values.size {
    var end = if start + 2 * size > @values.size { @values.size } else { start + size }
    while @values.get(end) == @values[end - 1] { end += 1 }
    parts.push(Tallies { values: @values[start..end], tallies: @tallies[start..end] })
    start = end
  }
}

// A value may be pushed more than once, and then its changes add up.
pub fn Tallies.copy_range(self, range: Range<T>, edit changes: List<Entry<T, Change>>) {
  (start, end) = @find(range)
  for at in start..end {
    Tally { deletes, inserts } = @tallies[at]
    changes.push(Entry { key: @values[at], value: Change { deletes, inserts } })
  }
}

// Returns how many different values were removed.
pub fn Tallies.remove_range(edit self, range: Range<T>) -> Int {
  (start, end) = @find(range)
  var removed = end - start
  for at in start + 1..end { removed -= Int(@values[at] == @values[at - 1]) }
  @values.remove_range(start, end)
  @tallies.remove_range(start, end)
  removed
}

// Where the values in a range start and end.
pub fn Tallies.find(self, range: Range<T>) -> (Int, Int) {
  start = search.count_below(@values, value => range.starts_above(value))
  (start, start + search.count_below(@values[start..], value => range.ends_above(value)))
}

// Changes that are waiting for a query to touch their values.
import ./cuts { Cut, Range }
import ./tables { Entry, Place, Table }

// The net effect of the waiting changes to one value. First up to `deletes` of its stored copies
// go, and then `inserts` new ones come. So deleting an absent value can't cancel a later insertion.
pub data Change { deletes: Size = 0, inserts: Size = 0 }

// How many copies are live, if the array has `stored` of them.
spec fn Change.live(self, stored: Int) -> Int { max(stored - @deletes, 0) + @inserts }

pub fn Change.insert(edit self) {
  claim every stored: Size { @live(stored) == (old self).live(stored) + 1 }

  @inserts += 1
}

pub fn Change.delete(edit self) {
  claim every stored: Size { @live(stored) == max((old self).live(stored) - 1, 0) }

  if @inserts > 0 { @inserts -= 1 } else { @deletes += 1 }
}

pub type Pending<T: Plain + Ordered> { changes: Table<T, Change> }

pub fn Pending.new() -> Pending<T> { Pending { changes: Table.new() } }

// How many different values have a change waiting.
pub fn Pending.size(self) -> Size { @changes.size }

pub fn Pending.record(edit self, value: T, update: fn(edit Change)) {
  at = @changes.seek(value)
  if @changes.key(at) == value { return update(edit @changes.value(at)) }
  var change = Change {}
  update(edit change)
  @changes.insert(at, value, change)
}

// Removes the changes that are in a range, and returns them in order of value.
pub fn Pending.take_range(edit self, range: Range<T>) -> List<Entry<T, Change>> {
  first = if range.low is some(cut) { @first_above(cut) } else { @changes.start() }
  end = if range.high is some(cut) { @first_above(cut) } else { @changes.end() }
  @changes.remove_range(first, end)
}

fn Pending.first_above(self, cut: Cut<T>) -> Place {
  at = @changes.seek(cut.value)
  if cut.is_after and @changes.key(at) == cut.value { @changes.next(at) } else { at }
}

// Counting the live readings without merging anything.
//
// An insertion always adds a reading, but a deletion may be of one that's absent. The only way to
// tell is to search the piece that it would be in.
part of pieces

import ./pending { Pending }
import ./removal { Deletions }

// How many readings the array would have if all of these changes were merged.
internal fn Pieces.count_after(self, waiting: Pending<T>) -> Size {
  proved require @is_valid() and waiting.is_valid() and waiting.is_counted()

  changes = waiting.copy_range(Range { low: none, high: none })
  var count = @stored + @set_aside.size + changes.sum(change => Int(change.value.inserts))
  var deletions = Deletions<T>.new(), next = 0
  while next < changes.size {
    first = next
    at = @boundaries.seek(cuts.after(changes[first].key))
    range = @range_of(Span { first: at, last: at })
    pass_below(changes, edit next, range.high, change => change.key)
    deletions.set_to(changes[first..next])
    Piece { start, end, .. } = @piece(at)
    count -= deletions.count_in(@slots[start..end])
    count -= deletions.count_in(@aside_in(range))
  }

  count
}

// A copy of the readings in a range that have been set aside.
fn Pieces.aside_in(self, range: Range<T>) -> List<T> {
  var found = List<T>(), at = @set_aside.seek_past(reading => range.starts_above(reading))
  while @set_aside.key(at) is some(reading) and range.ends_above(reading) {
    found.push(reading)
    at = @set_aside.next(at)
  }

  found
}

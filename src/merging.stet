// Applying a range's pending changes to the array.
part of pieces

import ./pending { Change }

// Applies the changes, which are in order and all belong in the span, and makes it one slice.
pub fn Pieces.merge(edit self, span: Span, changes: [Entry<T, Change>]) {
  @delete(changes.filter(change => change.value.deletes > 0))
  @close_gaps(span)
  @compact_if_sparse()
}

// Reads only the pieces that have something to delete.
fn Pieces.delete(edit self, deletions: [Entry<T, Change>]) {
  var rest = deletions
  while rest.first() is some(first) {
    at = @boundaries.seek(cuts.after(first.key))
    count = @count_up_to_boundary(at, rest)
    Piece { start, end, .. } = @piece(at)
    removed = remove_from(edit @slots[start..end], rest[..count])
    @piece(at).end -= removed
    @stored -= removed
    rest = rest[count..]
  }
}

// How many of the changes belong in this piece or a lower one.
fn Pieces.count_up_to_boundary(self, at: Place, changes: [Entry<T, Change>]) -> Int {
  cut = @boundaries.key(at) else return changes.size
  changes.partition_point(change => cut.is_above(change.key))
}

// Fills each deleted reading's slot from the end of the slice, and returns how many were deleted.
fn remove_from<T: Plain + Ordered>(edit readings: [T], deletions: [Entry<T, Change>]) -> Int {
  values = deletions.map(deletion => deletion.key)
  var wanted = deletions.map(deletion => deletion.value.deletes), removed = 0
  for at in reverse 0..readings.size {
    reading = readings[at]
    nearest = values.partition_point(value => value < reading)
    if values.get(nearest) == reading and wanted[nearest] > 0 {
      wanted[nearest] -= 1
      removed += 1
      readings[at] = readings[readings.size - removed]
    }
  }

  removed
}

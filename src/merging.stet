// Applying a range's pending changes to the array.
part of pieces

import ./pending { Change }
import ./removal { Deletions }

// Applies the changes, which are in order and all belong in the span, and makes it one slice.
pub fn Pieces.merge(edit self, span: Span, changes: [Entry<T, Change>]) {
  @delete(changes.filter(change => change.value.deletes > 0))
  @close_gaps(span)
  @insert(span, changes.filter(change => change.value.inserts > 0))
  @compact_if_sparse()
}

// Reads only the pieces that have something to delete.
fn Pieces.delete(edit self, deletions: [Entry<T, Change>]) {
  var rest = deletions
  while rest.first() is some(first) {
    at = @boundaries.seek(cuts.after(first.key))
    count = @count_up_to_boundary(at, rest)
    Piece { start, end, .. } = @piece(at)
    var wanted = Deletions<T>.new()
    for change in rest[..count] { wanted.add(change.key, change.value.deletes) }
    removed = end - start - wanted.remove_from(edit @slots[start..end])
    @piece(at).end -= removed
    @stored -= removed
    rest = rest[count..]
  }
}

// Works down from the top of the span, sliding each piece up by the number of insertions below it.
fn Pieces.insert(edit self, span: Span, insertions: [Entry<T, Change>]) {
  if insertions.is_empty() { return }
  var at = span.last, rest = insertions, shift = insertions.sum(change => Int(change.value.inserts))
  @widen_gap_above(at, shift, filler: insertions[0].key)
  loop {
    lower = if at == span.first { 0 } else { @count_up_to_boundary(@boundaries.previous(at), rest) }
    shift -= rest[lower..].sum(change => Int(change.value.inserts))
    _ = @slide(at, @piece(at).start + shift)
    for change in rest[lower..] { @append(at, change.key, change.value.inserts) }
    if lower == 0 { return }
    (at, rest) = (@boundaries.previous(at), rest[..lower])
  }
}

// Adds copies of a reading to a piece, in the gap above it.
fn Pieces.append(edit self, at: Place, reading: T, copies: Size) {
  end = @piece(at).end
  @slots[end..end + copies].fill(reading)
  @piece(at).end += copies
  @stored += copies
}

// How many of the changes belong in this piece or a lower one.
fn Pieces.count_up_to_boundary(self, at: Place, changes: [Entry<T, Change>]) -> Int {
  cut = @boundaries.key(at) else return changes.size
  changes.partition_point(change => cut.is_above(change.key))
}

// Applying a range's pending changes to the array.
part of pieces

import ./moving { Plan }
import ./pending { Change }
import ./removal { Deletions }

// Applies the changes, which are in order and all belong in the span, and makes it one slice.
pub fn Pieces.merge(edit self, span: Span, changes: [Entry<T, Change>]) {
  returning = @recall(@range_of(span))
  if changes.is_empty() and returning.is_empty() and not @has_gap(span) { return }
  plan = @plan(span, changes, returning)
  start = @piece(span.first).start
  @clear_above(span.last, start + plan.size)
  @carry_out(span, plan, start)
  @compact_if_sparse()
}

// Makes the deletions, and works out what else has to move.
fn Pieces.plan(edit self, span: Span, changes: [Entry<T, Change>], returning: [T]) -> Plan<T> {
  var plan = Plan<T>.new(), deletions = Deletions<T>.new()
  var at = span.first, next_change = 0, next_returning = 0
  loop {
    Piece { start, end, .. } = @piece(at)
    boundary = @boundaries.key(at)
    own_changes = take_below(changes, edit next_change, boundary, change => change.key)
    own_returning = take_below(returning, edit next_returning, boundary, reading => reading)

    deletions.clear()
    for change in own_changes { deletions.add(change.key, change.value.deletes) }
    kept = deletions.remove_from(edit @slots[start..end])
    plan.add_piece(start, end, kept, (edit arrivals) => {
      first = arrivals.size
      arrivals.extend(own_returning)
      arrivals.truncate(first + deletions.remove_from(edit arrivals[first..]))
      for change in own_changes { arrivals.grow_by(change.value.inserts, change.key) }
    })

    if at == span.last { return plan }
    at = @boundaries.next(at)
  }
}

// Advances `next` past the sorted items that are below a boundary, and returns them.
inline fn take_below<Item: Plain, T: Plain + Ordered>(
  items: [Item],
  edit next: Int,
  boundary: Cut<T>?,
  value_of: fn(Item) -> T,
) -> [Item] {
  first = next
  while next < items.size and (boundary is not some(cut) or cut.is_above(value_of(items[next]))) {
    next += 1
  }

  items[first..next]
}

// Packs the span's pieces together from `start` on, into slots that no other piece is using.
fn Pieces.carry_out(edit self, span: Span, plan: Plan<T>, start: Int) {
  if (plan.arrivals.first() else @slots.first()) is some(filler) {
    @slots.grow_to(start + plan.size, filler)
  }

  @shifts += plan.carry_out(edit @slots, start)
  @stored += plan.size - plan.old_size
  var at = span.first
  for move in plan.moves {
    edit piece = @piece(at)
    (piece.start, piece.end) = (start + move.offset, start + move.offset + move.size)
    if at != span.last { at = @boundaries.next(at) }
  }
}

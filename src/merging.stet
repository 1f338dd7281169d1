// Applying a range's pending changes to the array.
part of pieces

import parallel
import ./moving { Move, Plan }
import ./pending { Pending }
import ./removal { Deletions }
import ./search

// A span is shared among the cores in up to this many parts.
const max_parts = 64

// Applies the changes that are waiting in a range, and makes the range's span into one slice.
pub fn Pieces.merge(edit self, span: Span, range: Range<T>, edit waiting: Pending<T>) {
  waiting.count_log()
  returning = @recall(range)
  if returning.is_empty() and not waiting.has_counted(range) and not @has_gap(span) { return }
  plans = @plan(span, waiting, returning)
  waiting.remove_range(range)
  start = @piece(span.first).start
  @clear_above(span.last, start + plans.sum(plan => plan.size))
  @carry_out(span, plans, start)
  @compact_if_sparse()
}

// Makes the deletions, and works out what else has to move.
fn Pieces.plan(edit self, span: Span, waiting: Pending<T>, returning: [T]) -> List<Plan<T>> {
  parts = @boundaries.divide(span, max_parts)
  var slots = @slots.take()
  plans: List<Plan<T>> = if parts.size == 1 {
    [@plan_part(span, edit slots[@piece(span.first).start..], waiting, returning)]
  } else {
    var bounds = parts.map(part => @piece(part.first).start)
    bounds.push(@piece(span.last).end)
    parallel.map_parts(edit slots, bounds, (number, edit own_slots) => {
      @plan_part(parts[number], edit own_slots, waiting, returning)
    })
  }

  @slots = slots
  plans
}

// `slots` begins with the part's first piece.
fn Pieces.plan_part(
  self,
  part: Span,
  edit slots: [T],
  waiting: Pending<T>,
  returning: [T],
) -> Plan<T> {
  range = @range_of(part)
  origin = @piece(part.first).start
  changes = waiting.copy_range(range)
  end_of_returning = search.count_below(returning, reading => range.ends_above(reading))
  var next_returning = search.count_below(returning, reading => range.starts_above(reading))
  var plan = Plan<T>.new(), deletions = Deletions<T>.new(), next_change = 0, pieces = 1
  @boundaries.each_block(part, entries => { pieces += entries.size })
  inserts = changes.sum(change => Int(change.value.inserts))
  plan.reserve(pieces, inserts + end_of_returning - next_returning)

  @each_piece(part, (Piece { start, end, .. }, boundary) => {
    own_changes = take_below(changes, edit next_change, boundary, change => change.key)
    own_returning = take_below(returning, edit next_returning, boundary, reading => reading)
    if own_changes.is_empty() and own_returning.is_empty() {
      return plan.add_piece(start, end, end - start, (edit _) => {})
    }

    deletions.clear()
    for change in own_changes { deletions.add(change.key, change.value.deletes) }
    kept = deletions.remove_from(edit slots[start - origin..end - origin])
    plan.add_piece(start, end, kept, (edit arrivals) => {
      first = arrivals.size
      arrivals.extend(own_returning)
      arrivals.truncate(first + deletions.remove_from(edit arrivals[first..]))
      for change in own_changes { arrivals.grow_by(change.value.inserts, change.key) }
    })
  })

  plan
}

// Visits a span's pieces in order, each with the boundary above it.
inline fn Pieces.each_piece(self, span: Span, visit: fn(Piece, Cut<T>?)) {
  @boundaries.each_block(span, entries => {
    for entry in entries { visit(entry.value, entry.key) }
  })

  if span.last == @boundaries.end() { visit(@top, none) }
}

// Advances `next` past the sorted items that are below a boundary, and returns them.
inline fn take_below<Item: Plain, T: Plain + Ordered>(
  items: [Item],
  edit next: Int,
  boundary: Cut<T>?,
  value_of: fn(Item) -> T,
) -> [Item] {
  first = next
  while next < items.size and (boundary is not some(cut) or cut.is_above(value_of(items[next]))) {
    next += 1
  }

  items[first..next]
}

// Packs the span's pieces together from `start` on, into slots that no other piece is using.
fn Pieces.carry_out(edit self, span: Span, plans: [Plan<T>], start: Int) {
  var bounds: List<Int> = [start]
  for number, plan in plans {
    bounds.push(bounds[number] + plan.size)
    @stored += plan.size - plan.old_size
  }

  @shifts += moving.carry_out(edit @slots, plans, bounds)
  @boundaries.update_parts(@boundaries.divide(span, max_parts), (part, number, piece) => {
    piece.placed(bounds[part], plans[part].moves[number])
  })

  if span.last == @boundaries.end() {
    moves = plans[plans.size - 1].moves[..]
    @top = @top.placed(bounds[plans.size - 1], moves[moves.size - 1])
  }
}

fn Piece.placed(self, part_start: Int, move: Move) -> Piece {
  Piece { ..self, start: part_start + move.offset, end: part_start + move.offset + move.size }
}

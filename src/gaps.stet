// Making room for a change without moving everything above it.
//
// Deletions leave gaps between pieces. Insertions take the slots just above their range, and set
// aside any readings that were there, until a query asks for those. This is known as merge-ripple.
part of pieces

// The array is compacted when it has more than one free slot for this many readings.
const readings_per_free_slot = 4

// Setting a reading aside and bringing it back takes as long as sliding this many.
const cost_of_setting_aside = 512

fn Pieces.free_slots(self) -> Int { @slots.size - @stored }

fn Pieces.has_gap(self, span: Span) -> Bool {
  if @free_slots() == 0 { return false }
  var at = span.first, end = @piece(at).end
  while at != span.last {
    at = @boundaries.next(at)
    if @piece(at).start > end { return true }
    end = @piece(at).end
  }

  false
}

// Frees the slots from a piece's end up to `limit`. Gaps and readings are only ever pushed upward,
// so queries clear them out of the way once changes stop, and don't pass them back and forth.
fn Pieces.clear_above(edit self, below: Place, limit: Int) {
  var at = below
  while at != @boundaries.end() {
    at = @boundaries.next(at)
    Piece { start, end, .. } = @piece(at)
    if start >= limit { return }

    // Once this has cost as much as sliding all the rest would, that's done instead.
    if @debt + limit - start > @boundaries.size + @stored / cost_of_setting_aside {
      rest = Span { first: at, last: @boundaries.end() }
      returning = @recall(@range_of(rest))
      @carry_out(rest, @plan(rest, Pending.new(), returning), limit)
      @debt = 0
      return
    }

    for reading in @slots[start..min(end, limit)] {
      @set_aside.insert(@set_aside.seek(reading), reading, ())
    }

    @stored -= min(end, limit) - start
    @debt += min(end, limit) - start + 1
    @shifts += 1
    @set_piece(at, Piece { ..@piece(at), start: limit, end: max(end, limit) })
  }
}

// Takes back the readings in a range that were set aside, in order.
fn Pieces.recall(edit self, range: Range<T>) -> List<T> {
  if @set_aside.size == 0 { return [] }
  first = @set_aside.seek_past(reading => range.starts_above(reading))
  end = @set_aside.seek_past(reading => range.ends_above(reading))
  @set_aside.remove_range(first, end).map(entry => entry.key)
}

// Compacting visits every boundary, so it also waits until there are as many slots to gain.
fn Pieces.compact_if_sparse(edit self) {
  if @free_slots() <= @stored / readings_per_free_slot + @boundaries.size { return }
  @carry_out(@whole(), @plan(@whole(), Pending.new(), []), 0)
  @slots.truncate(@stored)
  @slots.shrink_to_fit()
}

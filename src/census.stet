// Counting the live readings without merging anything.
//
// An insertion always adds a reading, but a deletion may be of one that's absent. The only way to
// tell is to search the piece that it would be in.
part of pieces

import ./tiers { Tier }
import ./removal { Deletions }

// How many readings the array would have if all of these changes were merged.
internal fn Pieces.live_count_after(self, waiting: Tier<T>) -> Size {
  proved require @is_valid() and waiting.is_valid() and waiting.is_tallied()
  claim counting.is_total<T>(result, value => waiting.net(value).live(@copies_of(value)))

  changes = waiting.copy_range(Range { low: none, high: none })
  var count = @stored + @set_aside.size + changes.sum(change => Int(change.value.inserts))
  var deletions = Deletions<T>.new(), next = 0
  proof total_before_deletions(self, changes)
  while next < changes.size {
    invariant every j in next..changes.size {
      every i in 0..next {
        owner(@cuts(), changes[i].key) < owner(@cuts(), changes[j].key)
      }
    }

    // So far, the count has every insertion, and the deletions before `next`.
    invariant counting.is_total<T>(count, value => @live_after(changes, next, value))

    first = next
    at = @boundaries.seek(cuts.after(changes[first].key))
    pass_below(changes, edit next, @boundary(at), change => change.key)
    spec rank = @boundaries.rank(at)
    proof owners_are_between(@cuts())
    prove rank == owner(@cuts(), changes[first].key)
    prove every i in 0..changes.size {
      (owner(@cuts(), changes[i].key) == rank) == (first <= i < next)
    }

    deletions.set_to(changes[first..next])
    spec wanted = deletions
    deleted = @count_deleted(at, edit deletions)
    proof piece_is_counted(self, changes, first, next, rank, wanted, count, deleted)
    count -= deleted
  }

  count
}

// How many of the deletions would find a reading, in a piece or set aside from it.
fn Pieces.count_deleted(self, at: Place, edit deletions: Deletions<T>) -> Int {
  spec rank = @boundaries.rank(at)
  spec was = old deletions
  proved require @is_valid() and @boundaries.is_at(at, rank) and deletions.is_valid()
  claim counting.is_total<T>(result, value => @deleted(rank, was, value))

  Piece { start, end, .. } = @piece(at)
  in_slots = deletions.count_in(@slots[start..end])
  spec left = deletions
  aside = @aside_in(@range_of(Span { first: at, last: at }))
  in_aside = deletions.count_in(aside)
  proof {
    counting.copied(@slots[start..end], 0, @slots, start, end - start)
    counting.totals_add_up<T>(
      in_slots,
      value => was.wanted(value) - left.wanted(value),
      in_aside,
      value => left.wanted(value) - deletions.wanted(value),
      value => @deleted(rank, was, value),
    )
  }

  in_slots + in_aside
}

// A copy of the readings in a range that have been set aside.
fn Pieces.aside_in(self, range: Range<T>) -> List<T> {
  spec keys = keys_of(@set_aside.entries())
  proved require tables.are_in_order(@set_aside.entries())
  claim every value: T {
    copies(result, value) == if range.has(value) { @aside(value) } else { 0 }
  }

  var found = List<T>(), at = @set_aside.seek_past(reading => range.starts_above(reading))
  spec first = @set_aside.rank(at)
  while @set_aside.key(at) is some(reading) and range.ends_above(reading) {
    invariant @set_aside.is_at(at, first + found.size)
      and identical(found, keys[first..first + found.size])
    invariant every i in first..first + found.size { range.has(keys[i]) }

    found.push(reading)
    at = @set_aside.next(at)
  }

  proof stretch_has_range(keys, first, first + found.size, range)
  found
}

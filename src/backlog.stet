// All the changes that are waiting, in two tiers.
//
// Each query has the changes since the last one tallied. Among tens of millions of others, every
// one of those would wait on memory. So they're tallied among the recent ones, which stay in the
// cache, and handed down to the older ones in bulk.
part proofs/backlog

import ./counting { Bag }
import ./cuts { Range }
import ./tiers { Tier }
import ./pieces { Pieces, Searches }
import ./tables { Entry, Span }
import ./tallies { Change, Net, Step, net_in }

// This many values take about 5 MB. Handing them down can rewrite every block of the older tier.
const max_recent_size = 400_000

pub type Backlog<T: Plain + Ordered> { recent: Tier<T>, older: Tier<T> }

pub spec fn Backlog.is_valid(self) -> Bool {
  @recent.is_valid() and @older.is_valid() and @older.is_tallied()
}

// The net effect of all of a value's waiting changes.
pub spec fn Backlog.net(self, value: T) -> Net { @older.net(value).then(@recent.net(value)) }

pub spec fn Backlog.has_none_in(self, range: Range<T>) -> Bool {
  @recent.has_none_in(range) and @older.has_none_in(range)
}

spec fn Backlog.live(self, array: Pieces<T>, value: T) -> Int {
  @net(value).live(array.copies_of(value))
}

// Whether the array would have just this many readings if all the changes were merged.
pub spec fn Backlog.leaves_live(self, array: Pieces<T>, count: Int) -> Bool {
  opaque
  counting.is_total<T>(count, value => @live(array, value))
}

pub fn Backlog.new() -> Backlog<T> {
  claim result.is_valid() and every value: T { result.net(value).is_zero() }

  Backlog { recent: Tier.new(), older: Tier.new() }
}

internal inline fn Backlog.record(edit self, step: Step<T>) {
  proved require @is_valid() and step.value == step.value
  claim @is_valid()
  claim every value: T {
    before = (old self).net(value)
    @net(value) == if value == step.value { before.after(step.is_insert) } else { before }
  }

  @recent.record(step)
}

// How many different values have a change waiting. A value may be in both tiers, and its changes
// there may cancel out, so this brings them together first.
internal fn Backlog.count_values(edit self) -> Size {
  proved require @is_valid()
  claim @is_valid() and every value: T { @net(value) == (old self).net(value) }

  @recent.tally_log()
  @hand_down_all()
  @older.tallied_values
}

// How many readings the array would have if all the changes were merged. None of them is.
internal fn Backlog.count_live(edit self, array: Pieces<T>) -> Size {
  proved require @is_valid() and array.is_valid()
  claim @is_valid() and every value: T { @net(value) == (old self).net(value) }
  claim @leaves_live(array, result)

  @recent.tally_log()
  @hand_down_all()
  array.live_count_after(@older)
}

// Applies the changes that are waiting in a range, and makes the range's span into one slice.
internal fn Backlog.merge_into(
  edit self,
  edit array: Pieces<T>,
  span: Span,
  range: Range<T>,
) -> Searches<T> {
  spec was = old self
  spec old_array = old array
  proved require @is_valid() and array.is_valid() and array.is_span_of(span, range)
  claim array.is_valid() and array.is_span_of(span, range) and array.is_gathered(range)
  claim array.room() == old_array.room()
  claim @is_valid() and @has_none_in(range)
  claim every value: T {
    before = old_array.copies_of(value)
    array.copies_of(value) == if range.has(value) { was.net(value).live(before) } else { before }
  }

  claim every value: T {
    @net(value) == if range.has(value) { Net {} } else { was.net(value) }
  }

  claim if old_array.is_gathered(range) and was.has_none_in(range) {
    array.is_as(old_array) and identical(self, was) and result.is_empty()
  }

  claim if old_array.is_gathered(range) and was.has_none_in(range) {
    array.needs_thinning() == old_array.needs_thinning()
  }

  claim if old_array.is_dense() and was.has_none_in(range) { array.has_slots_of(old_array) }

  // A query that's repeated finds no log, so it hands nothing down.
  if @recent.has_log() {
    @recent.tally_log()
    if @recent.tallied_values > max_recent_size { @hand_down_all() }
  }

  // One tier has to have all of the range's changes, so that they can cancel each other.
  if @older.has_any_in(range) {
    @hand_down(range)
    array.merge(span, range, edit @older)
  } else {
    array.merge(span, range, edit @recent)
  }
}

fn Backlog.hand_down_all(edit self) {
  proved require @is_valid() and @recent.is_tallied()
  claim @is_valid() and @recent.is_tallied()
  claim every value: T {
    @net(value) == (old self).net(value) and @recent.net(value).is_zero()
  }

  everything = Range<T> { low: none, high: none }
  if @older.has_any_in(everything) {
    @hand_down(everything)
  } else {
    swap(edit @recent, edit @older)
  }
}

// Moves the recent changes in a range to the older tier.
fn Backlog.hand_down(edit self, range: Range<T>) {
  proved require @is_valid() and @recent.is_tallied()
  claim @is_valid() and @recent.has_none_in(range)
  claim every value: T { @net(value) == (old self).net(value) }

  changes = @recent.copy_range(range)
  @recent.remove_range(range)

  // A value can have several entries, and none of their deletions may cancel their insertions.
  record_all(edit @older, changes, is_insert: false)
  record_all(edit @older, changes, is_insert: true)
  @older.tally_log()
}

// Records just the changes' insertions, or just their deletions.
fn record_all<T: Plain + Ordered>(
  edit tier: Tier<T>,
  changes: [Entry<T, Change>],
  is_insert: Bool,
) {
  spec was = old tier
  proved require tier.is_valid() and tables.are_in_order(changes)
  claim tier.is_valid()
  claim every value: T {
    tier.net(value) == was.net(value).then(net_in(changes, 0, changes.size, value).only(is_insert))
  }

  for number, Entry { key, value: change } in changes {
    invariant every value: T {
      tier.net(value) == was.net(value).then(net_in(changes, 0, number, value).only(is_insert))
    }

    spec before = tier
    for done in 0..(if is_insert { change.inserts } else { change.deletes }) {
      invariant every value: T {
        count = if value == key { done } else { 0 }
        tier.net(value)
          == before.net(value).then(Net { deletes: count, inserts: count }.only(is_insert))
      }

      tier.record(Step { value: key, is_insert })
    }
  }
}

// This reads every block, and is for tests.
pub fn Backlog.is_sound(self) -> Bool { @recent.is_sound() and @older.is_sound() }

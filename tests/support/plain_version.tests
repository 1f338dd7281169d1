// The plain version of a cracker, which is a list that's scanned for each query.
import /cracking { Bound }

// `merged` is what the array itself should hold. The changes that should still be waiting are just
// those that could make a difference to it: the insertions that haven't been deleted again, and the
// other deletions.
pub data PlainVersion<T: Plain + Ordered> {
  live: List<T>,
  merged: List<T>,
  to_insert: List<T> = [],
  to_delete: List<T> = [],
}

pub fn PlainVersion.change(edit self, reading: T, is_insert: Bool) {
  if is_insert {
    @live.push(reading)
    @to_insert.push(reading)
    return
  }

  if @live.find(reading) is some(at) { @live.swap_remove(at) }
  at = @to_insert.find(reading) else return @to_delete.push(reading)
  @to_insert.swap_remove(at)
}

pub fn PlainVersion.query(edit self, low: Bound<T>, high: Bound<T>) -> List<T> {
  answer = @live.filter(reading => is_within(low, reading, high))
  @merged = @merged.filter(reading => not is_within(low, reading, high)) + answer
  @to_insert.retain(value => not is_within(low, value, high))
  @to_delete.retain(value => not is_within(low, value, high))
  answer
}

pub fn PlainVersion.waiting_values(self) -> Size {
  var values = (@to_insert + @to_delete).sorted()
  values.dedup()
  values.size
}

pub fn is_within<T: Plain + Ordered>(low: Bound<T>, reading: T, high: Bound<T>) -> Bool {
  is_high_enough = match low {
    :including(value) => reading >= value
    :excluding(value) => reading > value
    :unbounded => true
  }

  is_low_enough = match high {
    :including(value) => reading <= value
    :excluding(value) => reading < value
    :unbounded => true
  }

  is_high_enough and is_low_enough
}

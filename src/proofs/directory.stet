// Terms for the proof that each value belongs in just one block.
part of directory

pub spec fn Directory.is_valid(self) -> Bool {
  opaque

  entries = @listed.entries()
  @size > 0
    and tables.are_in_order(entries)
    and (every j in 0..entries.size {
      top < entries[j].value < @size and every i in 0..j { entries[i].value != entries[j].value }
    })
    and every j in 0..@spare.size {
      top < @spare[j] < @size
        and (every i in 0..j { @spare[i] != @spare[j] })
        and every entry in entries { entry.value != @spare[j] }
    }
}

// The block that a value belongs in.
pub spec fn Directory.home(self, value: T) -> Int {
  opaque

  claim not @is_valid() or 0 <= result < @size

  block_at(@listed.entries(), rank_for(@listed.entries(), value))
}

// The block for the values just above a cut.
pub spec fn Directory.block_above(self, low: Cut<T>?) -> Int {
  opaque
  block_at(@listed.entries(), rank_above(@listed.entries(), low))
}

pub spec fn is_below<T: Plain + Ordered>(low: Cut<T>?, value: T) -> Bool {
  low is some(cut) and cut.is_above(value)
}

spec fn block_at<T: Plain + Ordered>(entries: [Entry<Cut<T>, Int>], rank: Int) -> Int {
  if 0 <= rank < entries.size { entries[rank].value } else { top }
}

spec fn rank_for<T: Plain + Ordered>(entries: [Entry<Cut<T>, Int>], value: T) -> Int {
  opaque

  claim 0 <= result <= entries.size
  claim result == entries.size or entries[result].key.is_above(value)
  claim every i in 0..result { not entries[i].key.is_above(value) }

  entries.find_where(entry => entry.key.is_above(value)) else entries.size
}

spec fn rank_above<T: Plain + Ordered>(entries: [Entry<Cut<T>, Int>], low: Cut<T>?) -> Int {
  opaque

  claim 0 <= result <= entries.size
  claim result == entries.size or is_past(entries[result].key, low)
  claim every i in 0..result { not is_past(entries[i].key, low) }

  entries.find_where(entry => is_past(entry.key, low)) else entries.size
}

spec fn is_past<T: Plain + Ordered>(cut: Cut<T>, low: Cut<T>?) -> Bool {
  if low is some(other) { other < cut } else { true }
}

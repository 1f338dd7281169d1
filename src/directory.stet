// Which block of waiting changes each value belongs in.
//
// A block keeps its number for as long as it's listed here, so adding or dropping one doesn't move
// the others.
part proofs/directory

import ./cuts { Cut, Range }
import ./tables { Entry, Place, Table }

// The block for the values above every cut, which is always there.
const top = 0

// Each other block is listed under the cut above its values.
pub type Directory<T: Plain + Ordered> {
  listed: Table<Cut<T>, Int>,
  spare: List<Int>,         // The numbers of blocks that have been dropped, to be used again.
  pub readonly size: Size,  // Every block's number is less than this.
}

// A block's number, and the cut above its values, which is none for the top one.
pub data Listing<T: Plain + Ordered> { block: Int, high: Cut<T>? }

pub fn Directory.new() -> Directory<T> {
  claim result.is_valid() and result.size == 1

  Directory { listed: Table.new(), spare: [], size: 1 }
}

// Finds the block for the values just above a cut, or for the least of all.
internal fn Directory.find(self, low: Cut<T>?) -> Listing<T> {
  proved require @is_valid()
  claim result.block == @block_above(low) and 0 <= result.block < @size
  claim if low is some(cut) and result.high is some(high) { cut < high }
  claim every value: T {
    is_below(low, value)
      or (@home(value) == result.block) == (result.high is none or is_below(result.high, value))
  }

  at = @place_above(low)
  high = @listed.key(at) else return Listing { block: top, high: none }
  Listing { block: @listed.value(at), high }
}

// Gives the values below a cut, in the block that it falls in, a block of their own.
internal fn Directory.divide(edit self, cut: Cut<T>) -> Int {
  spec was = old self
  proved require @is_valid()
  claim @is_valid() and result >= 0 and @size == max(was.size, result + 1)
  claim result != was.block_above(cut) and every value: T { was.home(value) != result }
  claim every value: T {
    @home(value)
      == if cut.is_above(value) and was.home(value) == was.block_above(cut) {
        result
      } else {
        was.home(value)
      }
  }

  at = @place_above(cut)
  block = @spare.pop() else @size
  @size = max(@size, block + 1)
  @listed.insert(at, cut, block)
  block
}

// Drops the block that `find` gives, and leaves its values to the next. The top one stays.
internal fn Directory.drop(edit self, low: Cut<T>?) {
  spec was = old self
  proved require @is_valid()
  claim @is_valid() and @size == was.size
  claim every value: T {
    was.home(value) == was.block_above(low) or @home(value) == was.home(value)
  }

  at = @place_above(low)
  if at == @listed.end() { return }
  @spare.push(@listed.value(at))
  _ = @listed.remove_range(at, @listed.next(at))
}

inline fn Directory.place_above(self, low: Cut<T>?) -> Place {
  proved require @is_valid()
  claim @listed.is_at(result, rank_above(@listed.entries(), low))

  cut = low else return @listed.start()
  @listed.seek_past(key => key <= cut)
}

// The blocks in order, each with the range of values that belong in it. This is for tests.
pub fn Directory.ranges(self) -> List<(Int, Range<T>)> {
  var found = List<(Int, Range<T>)>(), low: Cut<T>? = none
  for Entry { key, value } in @listed.entry_list() {
    found.push((value, Range { low, high: key }))
    low = key
  }

  found.push((top, Range { low, high: none }))
  found
}

// Whether the cuts are in order, and each number is either listed or spare, just once.
pub fn Directory.is_sound(self) -> Bool {
  numbers = @ranges().map(((block, _)) => block) + @spare
  @listed.is_sound() and numbers.sorted() == List.filled_by(@size, block => block)
}

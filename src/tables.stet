// A sorted table, which holds both the boundaries and the readings that are set aside.
//
// sorted.SortedMap won't do here: its keys can't be floats, and it can't step from an entry to a
// neighbor and edit that without another search.
import parallel
import ./search

// A block of this size is split in two, so that an insertion only ever shifts a few entries.
const max_block_size = 32

// A table that's rebuilt leaves some room in each block.
const rebuilt_block_size = 22

// Fewer blocks than this aren't worth handing to another core.
const min_blocks_per_part = 6

pub data Entry<K: Plain + Ordered, V: Plain> { key: K, value: V }

// Where an entry is, or the end of the table. It's stale once an entry is added or removed.
pub type Place { block: Int, index: Int }

Place is Ordered

// The places from `first` to `last`, including both. They may be the table's end.
pub data Span { first: Place, last: Place }

// No block is empty. `last_keys` has each block's last key, so that a search reads only one block.
pub type Table<K: Plain + Ordered, V: Plain> {
  blocks: List<List<Entry<K, V>>>,
  last_keys: List<K>,
  pub readonly size: Size,
}

pub fn Table.new() -> Table<K, V> { Table { blocks: [], last_keys: [], size: 0 } }

pub fn Table.start(self) -> Place { Place { block: 0, index: 0 } }

// The place after the last entry.
pub fn Table.end(self) -> Place { Place { block: @blocks.size, index: 0 } }

pub fn Table.next(self, at: Place) -> Place {
  if at.index + 1 < @blocks[at.block].size { return Place { ..at, index: at.index + 1 } }
  Place { block: at.block + 1, index: 0 }
}

pub fn Table.previous(self, at: Place) -> Place {
  if at.index > 0 { return Place { ..at, index: at.index - 1 } }
  Place { block: at.block - 1, index: @blocks[at.block - 1].size - 1 }
}

// Returns the place of the first key that's at least `key`, or else the end.
pub fn Table.seek(self, key: K) -> Place { @seek_past(other => other < key) }

// The keys that are below come first, and this returns the place after them.
pub inline fn Table.seek_past(self, is_below: fn(K) -> Bool) -> Place {
  @seek_in_block(@seek_block(is_below), is_below)
}

// The first half of `seek_past`, which asks for the memory that the second half reads.
pub inline fn Table.seek_block(self, is_below: fn(K) -> Bool) -> Int {
  block = search.count_below(@last_keys, is_below)
  if @blocks.get(block) is some(entries) {
    for index in 0..entries.size by 2 { entries.prefetch(index) }
  }

  block
}

pub inline fn Table.seek_in_block(self, block: Int, is_below: fn(K) -> Bool) -> Place {
  entries = @blocks.get(block) else return @end()
  Place { block, index: search.count_below(entries, entry => is_below(entry.key)) }
}

// A quicker `seek`, given what it returned for this key before a few insertions. Those only move
// entries to later places.
pub fn Table.seek_again(self, key: K, stale: Place) -> Place {
  var block = stale.block, index = stale.index
  if block > 0 and key <= @last_keys[block - 1] { return @seek(key) }  // It was at the end.
  while block < @blocks.size and @last_keys[block] < key { (block, index) = (block + 1, 0) }
  entries = @blocks.get(block) else return @end()
  while entries[index].key < key { index += 1 }
  Place { block, index }
}

// Returns none at the end.
pub fn Table.key(self, at: Place) -> K? {
  if at == @end() { none } else { @blocks[at.block][at.index].key }
}

pub fn Table.value(self, at: Place) -> edit V { @blocks[at.block][at.index].value }

// Adds a key at the place that `seek` gave for it.
pub fn Table.insert(edit self, at: Place, key: K, value: V) {
  if at == @end() { return @push(Entry { key, value }) }
  @blocks[at.block].insert(at.index, Entry { key, value })
  @size += 1
  @split_if_large(at.block)
}

fn Table.push(edit self, entry: Entry<K, V>) {
  if @blocks.is_empty() {
    @blocks.push([])
    @last_keys.push(entry.key)
  }

  block = @blocks.size - 1
  @blocks[block].push(entry)
  @last_keys[block] = entry.key
  @size += 1
  @split_if_large(block)
}

fn Table.split_if_large(edit self, block: Int) {
  if @blocks[block].size < max_block_size { return }
  half = max_block_size / 2
  upper_half = @blocks[block].split_off(half)
  @blocks.insert(block + 1, upper_half)
  @last_keys.insert(block, @blocks[block][half - 1].key)
}

// Removes the entries from `first` up to but not including `end`, and returns them in order.
pub fn Table.remove_range(edit self, first: Place, end: Place) -> List<Entry<K, V>> {
  require first <= end

  var removed = List<Entry<K, V>>()
  if first == end { return removed }
  for block in first.block..=@previous(end).block {
    edit entries = @blocks[block]
    low = if block == first.block { first.index } else { 0 }
    high = if block == end.block { end.index } else { entries.size }
    removed.extend(entries[low..high])
    entries.remove_range(low, high)
    if entries.last() is some(last) { @last_keys[block] = last.key }
  }

  first_emptied = first.block + Int(first.index > 0)
  if first_emptied < end.block {
    @blocks.remove_range(first_emptied, end.block)
    @last_keys.remove_range(first_emptied, end.block)
  }

  @size -= removed.size
  removed
}

// Keeps the entries that are marked, in order. Each old block is freed as the new ones are filled.
pub fn Table.keep_only(edit self, is_kept: [Bool]) {
  require is_kept.size == @size

  var number = 0
  @size = 0
  for entries in take @blocks.take() {
    for entry in entries {
      number += 1
      if not is_kept[number - 1] { continue }
      if @size % rebuilt_block_size == 0 {
        @blocks.push([])
        @blocks[@blocks.size - 1].reserve_exact(max_block_size)
      }

      @blocks[@blocks.size - 1].push(entry)
      @size += 1
    }
  }

  @last_keys = @blocks.map(entries => entries[entries.size - 1].key)
}

// Visits a span's entries in order, a block at a time.
pub inline fn Table.each_block(self, span: Span, visit: fn([Entry<K, V>])) {
  for block in span.first.block..min(span.last.block + 1, @blocks.size) {
    (low, high) = span.indexes_in(block, @blocks[block].size)
    visit(@blocks[block][low..high])
  }
}

fn Span.indexes_in(self, block: Int, block_size: Size) -> (Int, Int) {
  low = if block == @first.block { @first.index } else { 0 }
  (low, if block == @last.block { @last.index + 1 } else { block_size })
}

// Divides a span into about equal parts, no two of which share a block.
pub fn Table.divide(self, span: Span, max_parts: Int) -> List<Span> {
  blocks = span.last.block - span.first.block
  count = (blocks / min_blocks_per_part).clamp(1, max_parts)
  var parts: List<Span> = [span]
  for number in 1..count {
    first = Place { block: span.first.block + blocks * number / count, index: 0 }
    parts[number - 1].last = @previous(first)
    parts.push(Span { first, last: span.last })
  }

  parts
}

// Edits the values in the parts that `divide` made, on all cores. `update` is given the number of
// the part, and the entry's number within it.
pub inline fn Table.edit_parts(edit self, parts: [Span], update: pure fn(Int, Int, edit V)) {
  if parts is [only] {
    return edit_span(
      edit @blocks[only.first.block..],
      only,
      (number, edit value) => update(0, number, edit value),
    )
  }

  var bounds = parts.map(part => part.first.block)
  bounds.push(min(parts[parts.size - 1].last.block + 1, @blocks.size))
  parallel.parts(edit @blocks, bounds, (part, edit blocks) => {
    edit_span(edit blocks, parts[part], (number, edit value) => update(part, number, edit value))
  })
}

// `blocks` begins with the span's first.
inline fn edit_span<K: Plain + Ordered, V: Plain>(
  edit blocks: [List<Entry<K, V>>],
  span: Span,
  update: pure fn(Int, edit V),
) {
  var number = 0
  for block, edit entries in blocks.first_items(span.last.block - span.first.block + 1) {
    (low, high) = span.indexes_in(span.first.block + block, entries.size)
    for edit entry in entries[low..high] {
      update(number, edit entry.value)
      number += 1
    }
  }
}

// Whether the keys are in order, and agree with what's noted about them. This reads every entry,
// and is for tests.
pub fn Table.is_sound(self) -> Bool {
  keys = @entry_list().map(entry => entry.key)
  keys.is_sorted()
    and keys.size == @size
    and @blocks.map(entries => entries.last()?.key) == @last_keys.map(key => some(key))
}

pub fn Table.entry_list(self) -> List<Entry<K, V>> { @blocks.flat_map(entries => copy entries) }

// A sorted table, which holds both the boundaries and the readings that are set aside.
//
// sorted.SortedMap won't do here: its keys can't be floats, and it can't step from an entry to a
// neighbor and edit that without another search.
part proofs/tables

import parallel
import ./lists
import ./search

// A block of this size is split in two, so that an insertion only ever shifts a few entries.
const max_block_size = 32

// A table that's rebuilt leaves some room in each block.
const rebuilt_block_size = 22

// Fewer blocks than this aren't worth handing to another core.
const min_blocks_per_part = 6

pub data Entry<K: Plain + Ordered, V: Plain> { key: K, value: V }

// Where an entry is, or the end of the table. It's stale once an entry is added or removed.
pub type Place { block: Int, index: Int }

Place is Ordered

// The places from `first` to `last`, including both. They may be the table's end.
pub data Span { first: Place, last: Place }

// No block is empty. `last_keys` has each block's last key, so that a search reads only one block.
pub type Table<K: Plain + Ordered, V: Plain> {
  blocks: List<List<Entry<K, V>>>,
  last_keys: List<K>,
  pub readonly size: Size,
}
  claim has_last_keys(@blocks, @last_keys)
  claim @size == @entries().size

pub fn Table.new() -> Table<K, V> {
  claim result.size == 0

  Table { blocks: [], last_keys: [], size: 0 }
}

pub fn Table.start(self) -> Place {
  claim @is_at(result, 0)

  Place { block: 0, index: 0 }
}

// The place after the last entry.
pub fn Table.end(self) -> Place {
  claim @has_place(result) and @rank(result) == @size

  Place { block: @blocks.size, index: 0 }
}

// Whether the place is an entry's, or is the end.
pub fn Table.is_current(self, at: Place) -> Bool {
  claim result == @has_place(at)

  at == @end() or @blocks.get(at.block) is some(entries) and 0 <= at.index < entries.size
}

pub fn Table.next(self, at: Place) -> Place {
  claim if @has_place(at) { @is_at(result, @rank(at) + 1) }

  proof if 0 <= at.block < @blocks.size { block_is_at(@blocks, at.block) }
  proof if 0 < at.block + 1 < @blocks.size { block_is_at(@blocks, at.block + 1) }
  if at.index + 1 < @blocks[at.block].size { return Place { ..at, index: at.index + 1 } }
  Place { block: at.block + 1, index: 0 }
}

pub fn Table.previous(self, at: Place) -> Place {
  claim if @has_place(at) { @is_at(result, @rank(at) - 1) }
  claim if @has_place(at) { result.block == at.block - Int(at.index == 0) }

  proof if 0 <= at.block < @blocks.size { block_is_at(@blocks, at.block) }
  proof if 0 < at.block <= @blocks.size { block_is_at(@blocks, at.block - 1) }
  if at.index > 0 { return Place { ..at, index: at.index - 1 } }
  Place { block: at.block - 1, index: @blocks[at.block - 1].size - 1 }
}

// Returns the place of the first key that's at least `key`, or else the end.
pub fn Table.seek(self, key: K) -> Place {
  claim if are_in_order(@entries()) { @is_place_for(key, result) }

  @seek_past(other => other < key)
}

// The keys that are below come first, and this returns the place after them.
pub inline fn Table.seek_past(self, is_below: fn(K) -> Bool) -> Place {
  claim if search.are_below_first(@entries(), entry => is_below(entry.key)) {
    @is_at(result, @rank(result)) and has_below(@entries(), @rank(result), is_below)
  }

  prove every b in 0..@blocks.size {
    0 < start_of(@blocks, b + 1) <= @size
      and identical(@last_keys[b], @entries()[start_of(@blocks, b + 1) - 1].key)
  }

  prove every c in 0..@blocks.size {
    every b in 0..c {
      not search.are_below_first(@entries(), entry => is_below(entry.key))
        or is_below(@last_keys[b])
        or not is_below(@last_keys[c])
    }
  } by {
    blocks_are_at(@blocks, b + 1, c + 1)
  }

  block = @seek_block(is_below)
  proof flat_of_few(@blocks)
  proof if block < @blocks.size { block_is_at(@blocks, block) }
  @seek_in_block(block, is_below)
}

// The first half of `seek_past`, which asks for the memory that the second half reads.
pub inline fn Table.seek_block(self, is_below: fn(K) -> Bool) -> Int {
  block = search.count_below(@last_keys, is_below)
  if @blocks.get(block) is some(entries) {
    for index in 0..entries.size by 2 { entries.prefetch(index) }
  }

  block
}

pub inline fn Table.seek_in_block(self, block: Int, is_below: fn(K) -> Bool) -> Place {
  entries = @blocks.get(block) else return @end()
  Place { block, index: search.count_below(entries, entry => is_below(entry.key)) }
}

// A `seek` that's quicker if it's given what that returned for this key before a few insertions.
// Those only move entries to later places.
pub fn Table.seek_again(self, key: K, stale: Place) -> Place {
  claim if are_in_order(@entries()) and key == key { @is_place_for(key, result) }

  var block = stale.block, index = stale.index
  if block > 0 and key <= @last_keys[block - 1] { return @seek(key) }  // It was at the end.
  while block < @blocks.size and @last_keys[block] < key {
    invariant block <= @blocks.size
    invariant if are_in_order(@entries()) and key == key {
      block <= 0 or @last_keys[block - 1] < key
    }

    (block, index) = (block + 1, 0)
  }

  proof flat_of_few(@blocks)
  proof if block > 0 { block_is_at(@blocks, block - 1) }
  entries = @blocks.get(block) else return @end()
  proof block_is_at(@blocks, block)
  if index > 0 and key <= entries[index - 1].key { index = 0 }
  while entries[index].key < key {
    invariant if are_in_order(@entries()) and key == key {
      index <= 0 or index <= entries.size and entries[index - 1].key < key
    }

    index += 1
  }

  Place { block, index }
}

// Returns none at the end.
pub fn Table.key(self, at: Place) -> K? {
  claim if @has_place(at) { identical(result, @entries().get(@rank(at))?.key) }

  proof if 0 <= at.block < @blocks.size { block_is_at(@blocks, at.block) }
  if at == @end() { none } else { @blocks[at.block][at.index].key }
}

pub fn Table.value(self, at: Place) -> V {
  claim 0 <= @rank(at) < @size and identical(result, @entries()[@rank(at)].value)

  proof if 0 <= at.block < @blocks.size { block_is_at(@blocks, at.block) }
  @blocks[at.block][at.index].value
}

pub fn Table.set_value(edit self, at: Place, value: V) {
  spec was = (old self).entries()
  spec rank = (old self).rank(at)
  claim @has_places_of(old self) and 0 <= rank < @size
  claim identical(@entries(), was.with_item_at(rank, Entry { key: was[rank].key, value }))

  @blocks[at.block][at.index].value = value
  proof block_is_replaced(@blocks, old @blocks, at.block)
  proof places_are_same(self, old self)
}

// Adds a key at the place that `seek` gave for it.
pub fn Table.insert(edit self, at: Place, key: K, value: V) {
  spec was = (old self).entries()
  spec rank = (old self).rank(at)
  require @is_current(at)
  claim identical(@entries(), was[..rank] + [Entry { key, value }] + was[rank..])

  if at == @end() { return @push(Entry { key, value }) }
  @blocks[at.block].insert(at.index, Entry { key, value })
  proof block_is_replaced(@blocks, old @blocks, at.block)
  @size += 1
  @split_if_large(at.block)
}

fn Table.push(edit self, entry: Entry<K, V>) {
  claim identical(@entries(), (old self).entries() + [entry])

  proof flat_of_few(@blocks)
  if @blocks.is_empty() {
    @blocks.push([])
    @last_keys.push(entry.key)
  }

  block = @blocks.size - 1
  spec was = @blocks
  proof flat_of_few(was)
  proof block_is_at(was, block)
  @blocks[block].push(entry)
  proof block_is_replaced(@blocks, was, block)
  @last_keys[block] = entry.key
  @size += 1
  @split_if_large(block)
}

fn Table.split_if_large(edit self, block: Int) {
  claim identical(@entries(), (old self).entries())

  if @blocks[block].size < max_block_size { return }
  half = max_block_size / 2
  upper_half = @blocks[block].split_off(half)
  @blocks.insert(block + 1, upper_half)
  @last_keys.insert(block, @blocks[block][half - 1].key)
  proof blocks_are_replaced(@blocks, old @blocks, block, block + 1, block + 2)
  proof flat_of_few(@blocks[block..block + 2])
  proof block_is_at(old @blocks, block)
}

// Removes the entries from `first` up to but not including `end`, and returns them in order.
pub fn Table.remove_range(edit self, first: Place, end: Place) -> List<Entry<K, V>> {
  spec was = (old self).entries()
  spec from = (old self).rank(first)
  spec to = (old self).rank(end)
  require first <= end, @is_current(first), @is_current(end)
  claim 0 <= from <= to <= was.size and identical(result, was[from..to])
  claim identical(@entries(), was[..from] + was[to..])

  var removed = List<Entry<K, V>>()
  proof places_are_in_order(self, first, end)
  proof place_is_at(self, first)
  if first == end { return removed }
  last_block = @previous(end).block
  spec blocks = old @blocks
  proof block_is_at(blocks, first.block)
  for block in first.block..last_block + 1 {
    invariant @blocks.size == blocks.size and @last_keys.size == blocks.size and @size == old @size
    invariant identical(removed, was[from..max(from, min(to, start_of(blocks, block)))])
    invariant every b in 0..blocks.size {
      identical(
        @blocks[b],
        if first.block <= b < block { outside(blocks[b], b, first, end) } else { blocks[b] },
      )
    }

    invariant every b in 0..blocks.size {
      @blocks[b].size == 0 or identical(@last_keys[b], @blocks[b][@blocks[b].size - 1].key)
    }

    proof if block > first.block { blocks_are_at(blocks, first.block + 1, block) }
    proof if block < end.block { blocks_are_at(blocks, block + 1, end.block) }
    edit entries = @blocks[block]
    low = if block == first.block { first.index } else { 0 }
    high = if block == end.block { end.index } else { entries.size }
    removed.extend(entries[low..high])
    entries.remove_range(low, high)
    if entries.last() is some(last) { @last_keys[block] = last.key }
  }

  proof block_is_at(blocks, last_block)
  prove identical(removed, was[from..to])
  spec emptied = @blocks
  first_emptied = first.block + Int(first.index > 0)
  if first_emptied < end.block {
    @blocks.remove_range(first_emptied, end.block)
    @last_keys.remove_range(first_emptied, end.block)
  }

  @size -= removed.size
  proof rest_is_left(@blocks, emptied, blocks, first, end)
  removed
}

// Keeps the entries that are marked, in order. Each old block is freed as the new ones are filled.
pub fn Table.keep_only(edit self, is_kept: [Bool]) {
  require is_kept.size == @size
  claim identical(@entries(), marked((old self).entries(), is_kept, is_kept.size))

  var number = 0
  @size = 0
  spec was = old @blocks
  for block, entries in take @blocks.take() {
    invariant number == start_of(was, block) and @size == flat(@blocks).size

    proof block_is_at(was, block)
    for entry in entries {
      invariant identical(flat(@blocks), marked(flat(was), is_kept, number))

      number += 1
      if not is_kept[number - 1] { continue }
      spec before = @blocks
      if @size % rebuilt_block_size == 0 {
        @blocks.push([])
        @blocks[@blocks.size - 1].reserve_exact(max_block_size)
      }

      prove identical(flat(@blocks), flat(before))

      spec ready = @blocks
      @blocks[@blocks.size - 1].push(entry)
      prove identical(flat(@blocks), flat(ready) + [entry]) by {
        block_is_at(ready, ready.size - 1)
        block_is_replaced(@blocks, ready, ready.size - 1)
      }

      @size += 1
    }
  }

  @last_keys = @blocks.map(entries => entries[entries.size - 1].key)
}

// Visits a span's entries in order, a block at a time.
pub inline fn Table.each_block(self, span: Span, visit: fn([Entry<K, V>])) {
  for block in span.first.block..min(span.last.block + 1, @blocks.size) {
    (low, high) = span.indexes_in(block, @blocks[block].size)
    visit(@blocks[block][low..high])
  }
}

fn Span.indexes_in(self, block: Int, block_size: Size) -> (Int, Int) {
  low = if block == @first.block { @first.index } else { 0 }
  (low, if block == @last.block { @last.index + 1 } else { block_size })
}

// Divides a span into about equal parts, no two of which share a block.
pub fn Table.divide(self, span: Span, max_parts: Int) -> List<Span> {
  require max_parts > 0, @is_current(span.first), @is_current(span.last), span.first <= span.last
  claim @has_parts(result)
  claim result[0].first == span.first and result[result.size - 1].last == span.last

  proof place_is_at(self, span.first)
  proof places_are_in_order(self, span.first, span.last)
  blocks = span.last.block - span.first.block
  count = (blocks / min_blocks_per_part).clamp(1, max_parts)
  var parts: List<Span> = [span]
  for number in 1..count {
    invariant parts.size == number and @has_parts(parts)
    invariant parts[number - 1].first.block == span.first.block + blocks * (number - 1) / count

    first = Place { block: span.first.block + blocks * number / count, index: 0 }
    proof places_are_in_order(self, parts[number - 1].first, first)
    proof places_are_in_order(self, first, span.last)
    parts[number - 1].last = @previous(first)
    parts.push(Span { first, last: span.last })
  }

  parts
}

// Replaces the values in the parts that `divide` made, on all cores. `update` is given the number
// of the part, the entry's number within it, and its value.
internal inline fn Table.update_parts(edit self, parts: [Span], update: pure fn(Int, Int, V) -> V) {
  spec was = (old self).entries()
  proved require @has_parts(parts)
  claim @has_places_of(old self)
  claim lists.are_same_outside(
    @entries(),
    was,
    (old self).rank(parts[0].first),
    (old self).rank(parts[parts.size - 1].last) + 1,
  )
  claim every k in 0..parts.size {
    are_updated(
      @entries(),
      was,
      (old self).rank(parts[k].first),
      (old self).rank(parts[k].last) + 1,
      (number, value) => update(k, number, value),
    )
  }

  spec blocks = old @blocks
  prove every k in 0..parts.size {
    0 <= parts[k].first.block <= parts[k].last.block <= blocks.size
  } by {
    places_are_in_order(self, parts[k].first, parts[k].last)
  }

  prove every k in 0..parts.size {
    every j in 0..k { parts[j].last.block < parts[k].first.block }
  }

  if parts is [only] {
    end = min(only.last.block + 1, @blocks.size)
    update_span(
      edit @blocks[only.first.block..end],
      only,
      (number, value) => update(0, number, value),
    )
  } else {
    var bounds = parts.map(part => part.first.block)
    bounds.push(min(parts[parts.size - 1].last.block + 1, @blocks.size))
    prove every k in 0..parts.size {
      bounds[k] == parts[k].first.block and bounds[k + 1] == end_block(parts[k], blocks.size)
    }

    parallel.parts(edit @blocks, bounds, (part, edit own_blocks) => {
      invariant have_same_keys(@blocks, blocks)
      invariant lists.are_same_outside(@blocks, blocks, bounds[0], bounds[part])
      invariant every k in 0..part {
        is_part_updated(@blocks, blocks, parts[k], (number, value) => update(k, number, value))
      }

      spec before = @blocks
      prove every k in 0..part { bounds[k] <= bounds[k + 1] <= bounds[part] }
      update_span(edit own_blocks, parts[part], (number, value) => update(part, number, value))
      prove every k in 0..part {
        identical(@blocks[bounds[k]..bounds[k + 1]], before[bounds[k]..bounds[k + 1]])
      }
    })
  }

  prove have_same_keys(@blocks, blocks)
  prove lists.are_same_outside(
    @blocks,
    blocks,
    parts[0].first.block,
    end_block(parts[parts.size - 1], blocks.size),
  )
  prove every k in 0..parts.size {
    is_part_updated(@blocks, blocks, parts[k], (number, value) => update(k, number, value))
  }

  proof starts_are_same(@blocks, blocks, blocks.size)
  proof flat_of_few(@blocks)
  proof flat_of_few(blocks)
  proof places_are_same(self, old self)
  prove every k in 0..parts.size {
    is_stretch_updated(flat(@blocks), blocks, parts[k], (number, value) => update(k, number, value))
  } by {
    part_is_in_whole(@blocks, blocks, parts[k])
  }

  prove every k in 0..parts.size {
    are_updated(
      @entries(),
      was,
      (old self).rank(parts[k].first),
      (old self).rank(parts[k].last) + 1,
      (number, value) => update(k, number, value),
    )
  } by {
    prove identical(@entries(), flat(@blocks)) and identical(was, flat(blocks))
    prove (old self).rank(parts[k].first)
      == start_of(blocks, parts[k].first.block) + parts[k].first.index
    prove (old self).rank(parts[k].last)
      == start_of(blocks, parts[k].last.block) + parts[k].last.index
    prove parts[k].first.index >= 0
    prove is_stretch_updated(
      flat(@blocks),
      blocks,
      parts[k],
      (number, value) => update(k, number, value),
    )
  }

  proof rest_is_same(
    @blocks,
    blocks,
    parts[0].first.block,
    end_block(parts[parts.size - 1], blocks.size),
  )
}

// `blocks` are just the span's.
inline fn update_span<K: Plain + Ordered, V: Plain>(
  edit blocks: [List<Entry<K, V>>],
  span: Span,
  update: pure fn(Int, V) -> V,
) {
  proved require blocks.size - 1 <= span.last.block - span.first.block <= blocks.size
  proved require span.first.index >= 0 and span.last.index >= 0
  claim have_same_keys(blocks, old blocks)
  claim is_span_updated(blocks, old blocks, span, update)

  var number = 0
  spec was = old blocks
  proof flat_of_few(was)
  for block in 0..blocks.size {
    invariant have_same_keys(blocks, was) and identical(blocks[block..], was[block..])
    invariant number
      == if block == 0 {
        0
      } else {
        min(start_of(was, block), end_of_span(was, span)) - span.first.index
      }

    invariant are_updated_within(
      flat(blocks),
      flat(was),
      0,
      flat(was).size,
      span.first.index,
      span.first.index + number,
      update,
    )

    spec before = blocks
    spec earlier = number
    (low, high) = span.indexes_in(span.first.block + block, blocks[block].size)
    for index, edit entry in blocks[block][low..high] {
      invariant number == earlier + index
        and lists.are_same_outside(blocks, before, block, block + 1)
      invariant blocks[block].size == was[block].size
      invariant every i in 0..was[block].size {
        identical(blocks[block][i].key, was[block][i].key)
          and identical(
            blocks[block][i].value,
            if low <= i < low + index {
              update(earlier + i - low, was[block][i].value)
            } else {
              was[block][i].value
            },
          )
      }

      entry.value = update(number, entry.value)
      number += 1
    }

    proof block_is_replaced(blocks, before, block)
    prove every at in 0..flat(was).size {
      identical(
        flat(blocks)[at],
        if 0 <= at - start_of(before, block) < was[block].size {
          blocks[block][at - start_of(before, block)]
        } else {
          flat(before)[at]
        },
      )
    }

    proof starts_are_same(before, was, block)
    proof block_is_at(was, block)
    prove every at in start_of(was, block)..start_of(was, block + 1) {
      identical(flat(was)[at], was[block][at - start_of(was, block)])
    }

    proof if block + 1 <= span.last.block - span.first.block {
      blocks_are_at(was, block + 1, span.last.block - span.first.block)
    }
  }
}

// Whether the keys are in order, and agree with what's noted about them. This reads every entry,
// and is for tests.
pub fn Table.is_sound(self) -> Bool { are_sound(@blocks, @last_keys, @size) }

fn are_sound<K: Plain + Ordered, V: Plain>(
  blocks: [List<Entry<K, V>>],
  last_keys: [K],
  size: Size,
) -> Bool {
  keys = blocks.flat_map(entries => entries.map(entry => entry.key))
  keys.is_sorted()
    and keys.size == size
    and blocks.map(entries => entries.last()?.key) == last_keys.map(key => some(key))
}

pub fn Table.entry_list(self) -> List<Entry<K, V>> { @blocks.flat_map(entries => copy entries) }

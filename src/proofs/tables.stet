// Terms and lemmas that let other proofs see a table as one list of entries.
part of tables

pub spec fn Table.entries(self) -> [Entry<K, V>] {
  opaque
  flat(@blocks)
}

// Whether the place is an entry's, or is the end.
pub spec fn Table.has_place(self, at: Place) -> Bool {
  opaque
  0 <= at.block <= @blocks.size
    and 0 <= at.index
    and if at.block < @blocks.size { at.index < @blocks[at.block].size } else { at.index == 0 }
}

// How many entries come before a place.
pub spec fn Table.rank(self, at: Place) -> Int {
  opaque
  start_of(@blocks, at.block) + at.index
}

pub spec fn Table.is_at(self, at: Place, rank: Int) -> Bool {
  @has_place(at) and @rank(at) == rank and 0 <= rank <= @size and (at == @end()) == (rank == @size)
}

pub spec fn Table.is_place_for(self, key: K, at: Place) -> Bool {
  @is_at(at, @rank(at)) and has_below(@entries(), @rank(at), other => other < key)
}

pub spec fn Table.has_span(self, span: Span) -> Bool {
  @is_at(span.first, @rank(span.first))
    and @is_at(span.last, @rank(span.last))
    and @rank(span.first) <= @rank(span.last)
}

pub spec fn Table.has_places_of(self, other: Table<K, V>) -> Bool {
  @end() == other.end() and @size == other.size and every at: Place {
    @has_place(at) == other.has_place(at) and @rank(at) == other.rank(at)
  }
}

// Whether each part begins just after the one before it, and in another block.
pub spec fn Table.has_parts(self, parts: [Span]) -> Bool {
  parts.size > 0
    and (every k in 0..parts.size { @has_span(parts[k]) })
    and (every k in 1..parts.size {
      @rank(parts[k - 1].last) + 1 == @rank(parts[k].first)
        and parts[k - 1].last.block + 1 == parts[k].first.block
        and parts[k].first.index == 0
    })
    and every k in 0..parts.size {
      every j in 0..k { @rank(parts[j].last) < @rank(parts[k].first) }
    }
}

pub spec fn are_in_order<K: Plain + Ordered, V: Plain>(entries: [Entry<K, V>]) -> Bool {
  (every i in 0..entries.size { entries[i].key == entries[i].key }) and every j in 0..entries.size {
    every i in 0..j { entries[i].key <= entries[j].key }
  }
}

// Whether just the first `count` keys are below.
pub spec fn has_below<K: Plain + Ordered, V: Plain>(
  entries: [Entry<K, V>],
  count: Int,
  is_below: fn(K) -> Bool,
) -> Bool {
  every i in 0..entries.size { is_below(entries[i].key) == (i < count) }
}

spec fn flat<Item: Plain>(blocks: [List<Item>]) -> [Item] {
  opaque
  blocks.flat_map(block => block)
}

spec fn start_of<Item: Plain>(blocks: [List<Item>], block: Int) -> Int {
  opaque
  flat(blocks[..min(max(block, 0), blocks.size)]).size
}

spec fn has_last_keys<K: Plain + Ordered, V: Plain>(
  blocks: [List<Entry<K, V>>],
  last_keys: [K],
) -> Bool {
  last_keys.size == blocks.size and every b in 0..blocks.size {
    blocks[b].size > 0 and identical(last_keys[b], blocks[b][blocks[b].size - 1].key)
  }
}

proof fn flat_of_few<Item: Plain>(blocks: [List<Item>]) {
  claim if blocks.size == 0 { flat(blocks).size == 0 }
  claim if blocks.size == 1 { identical(flat(blocks), blocks[0]) }
  claim if blocks.size == 2 { identical(flat(blocks), blocks[0] + blocks[1]) }
  claim start_of(blocks, 0) == 0 and start_of(blocks, blocks.size) == flat(blocks).size
}

proof fn blocks_are_at<Item: Plain>(blocks: [List<Item>], first: Int, end: Int) {
  spec whole = flat(blocks)

  require 0 <= first <= end <= blocks.size

  claim identical(whole, flat(blocks[..first]) + flat(blocks[first..end]) + flat(blocks[end..]))
  claim start_of(blocks, first) == flat(blocks[..first]).size
  claim start_of(blocks, end) == start_of(blocks, first) + flat(blocks[first..end]).size
}

proof fn block_is_at<Item: Plain>(blocks: [List<Item>], block: Int) {
  spec start = start_of(blocks, block)

  require 0 <= block < blocks.size

  claim 0 <= start
    and start + blocks[block].size == start_of(blocks, block + 1) <= flat(blocks).size
  claim identical(flat(blocks)[start..start + blocks[block].size], blocks[block])
  claim every i in 0..blocks[block].size { identical(flat(blocks)[start + i], blocks[block][i]) }
}

// Replacing some blocks replaces their stretch of the whole.
proof fn blocks_are_replaced<Item: Plain>(
  now: [List<Item>],
  was: [List<Item>],
  first: Int,
  end: Int,
  new_end: Int,
) {
  require 0 <= first <= end <= was.size, first <= new_end <= now.size
  require identical(now[..first], was[..first]), identical(now[new_end..], was[end..])
  claim 0 <= start_of(was, first) <= start_of(was, end) <= flat(was).size
  claim identical(
    flat(now),
    flat(was)[..start_of(was, first)] + flat(now[first..new_end]) + flat(was)[start_of(was, end)..],
  )

  blocks_are_at(was, first, end)
  blocks_are_at(now, first, new_end)
}

proof fn block_is_replaced<Item: Plain>(now: [List<Item>], was: [List<Item>], block: Int) {
  spec start = start_of(was, block)

  require 0 <= block < was.size, now.size == was.size
  require every b in 0..was.size { b == block or identical(now[b], was[b]) }

  claim 0 <= start and start + was[block].size <= flat(was).size
  claim identical(flat(was)[start..start + was[block].size], was[block])
  claim identical(flat(now), flat(was)[..start] + now[block] + flat(was)[start + was[block].size..])

  blocks_are_replaced(now, was, block, block + 1, block + 1)
}

proof fn starts_are_same<Item: Plain>(now: [List<Item>], was: [List<Item>], block: Int) {
  require now.size == was.size, every b in 0..was.size { now[b].size == was[b].size }
  claim start_of(now, block) == start_of(was, block)
  decreases max(block, 0)

  if 0 < block <= was.size { starts_are_same(now, was, block - 1) }

  if block > was.size { starts_are_same(now, was, was.size) }
}

proof fn places_are_same<K: Plain + Ordered, V: Plain>(now: Table<K, V>, was: Table<K, V>) {
  require now.blocks.size == was.blocks.size, now.size == was.size
  require every b in 0..was.blocks.size { now.blocks[b].size == was.blocks[b].size }
  claim now.has_places_of(was)

  prove every at: Place { now.rank(at) == was.rank(at) } by {
    starts_are_same(now.blocks, was.blocks, at.block)
  }
}

pub proof fn place_is_at<K: Plain + Ordered, V: Plain>(table: Table<K, V>, at: Place) {
  require table.has_place(at)
  claim table.is_at(at, table.rank(at))

  flat_of_few(table.blocks)
  if at.block < table.blocks.size { block_is_at(table.blocks, at.block) }
}

pub proof fn places_are_in_order<K: Plain + Ordered, V: Plain>(
  table: Table<K, V>,
  a: Place,
  b: Place,
) {
  require table.has_place(a), table.has_place(b)
  claim (a == b) == (table.rank(a) == table.rank(b))
  claim (a < b) == (table.rank(a) < table.rank(b))

  if a.block < b.block { block_is_at(table.blocks, a.block) }

  if b.block < a.block { block_is_at(table.blocks, b.block) }
}

// The items that are marked, in order.
pub spec fn marked<Item: Plain>(items: [Item], is_kept: [Bool], count: Int) -> [Item] {
  opaque

  decreases max(count, 0)

  if not (0 < count <= min(items.size, is_kept.size)) { return [] }
  earlier = marked(items, is_kept, count - 1)
  if is_kept[count - 1] { earlier + [items[count - 1]] } else { earlier }
}

// What's left of a block that has entries between two places.
spec fn outside<Item: Plain>(items: [Item], block: Int, first: Place, end: Place) -> [Item] {
  low = if block == first.block { min(max(first.index, 0), items.size) } else { 0 }
  high = if block == end.block { min(max(end.index, 0), items.size) } else { items.size }
  items[..low] + items[high..]
}

proof fn rest_is_left<Item: Plain>(
  now: [List<Item>],
  emptied: [List<Item>],
  was: [List<Item>],
  first: Place,
  end: Place,
) {
  spec first_emptied = first.block + Int(first.index > 0)
  spec end_block = end.block + Int(end.index > 0)
  spec from = start_of(was, first.block) + first.index
  spec to = start_of(was, end.block) + end.index

  require first < end, 0 <= first.block < was.size, 0 <= first.index < was[first.block].size
  require 0 <= end.index, end_block <= was.size, end.index == 0 or end.index < was[end.block].size
  require emptied.size == was.size
  require every b in 0..was.size {
    identical(
      emptied[b],
      if first.block <= b < end_block { outside(was[b], b, first, end) } else { was[b] },
    )
  }

  require identical(
    now,
    if first_emptied < end.block {
      emptied[..first_emptied] + emptied[end.block..]
    } else {
      emptied
    },
  )

  claim 0 <= from <= to <= flat(was).size
    and identical(flat(now), flat(was)[..from] + flat(was)[to..])

  new_end = end_block - (was.size - now.size)
  blocks_are_replaced(now, was, first.block, end_block, new_end)
  flat_of_few(now[first.block..new_end])
  block_is_at(was, first.block)
  if end.index > 0 { block_is_at(was, end.block) }
}

// Whether the entries from `first` up to `end` have had their values updated.
pub spec fn are_updated<K: Plain + Ordered, V: Plain>(
  now: [Entry<K, V>],
  was: [Entry<K, V>],
  first: Int,
  end: Int,
  update: fn(Int, V) -> V,
) -> Bool {
  are_updated_within(now, was, first, end, first, end, update)
}

// The same, and the others from `low` up to `high` are as they were.
spec fn are_updated_within<K: Plain + Ordered, V: Plain>(
  now: [Entry<K, V>],
  was: [Entry<K, V>],
  low: Int,
  high: Int,
  first: Int,
  end: Int,
  update: fn(Int, V) -> V,
) -> Bool {
  now.size == was.size and every at in max(low, 0)..min(high, was.size) {
    identical(now[at].key, was[at].key)
      and identical(
        now[at].value,
        if first <= at < end and at - first <= Int.max_value() {
          update(at - first, was[at].value)
        } else {
          was[at].value
        },
      )
  }
}

spec fn have_same_keys<K: Plain + Ordered, V: Plain>(
  now: [List<Entry<K, V>>],
  was: [List<Entry<K, V>>],
) -> Bool {
  now.size == was.size and every b in 0..was.size {
    now[b].size == was[b].size
      and every i in 0..was[b].size { identical(now[b][i].key, was[b][i].key) }
  }
}

spec fn end_block(span: Span, blocks: Int) -> Int { min(span.last.block + 1, blocks) }

// Where a span ends, counting from the start of its own blocks.
spec fn end_of_span<Item: Plain>(blocks: [List<Item>], span: Span) -> Int {
  start_of(blocks, span.last.block - span.first.block) + span.last.index + 1
}

spec fn is_span_updated<K: Plain + Ordered, V: Plain>(
  now: [List<Entry<K, V>>],
  was: [List<Entry<K, V>>],
  span: Span,
  update: fn(Int, V) -> V,
) -> Bool {
  opaque
  are_updated_within(
    flat(now),
    flat(was),
    0,
    flat(was).size,
    span.first.index,
    end_of_span(was, span),
    update,
  )
}

spec fn is_part_updated<K: Plain + Ordered, V: Plain>(
  now: [List<Entry<K, V>>],
  was: [List<Entry<K, V>>],
  part: Span,
  update: fn(Int, V) -> V,
) -> Bool {
  (first, end) = (part.first.block, end_block(part, was.size))
  0 <= first <= end <= now.size and is_span_updated(now[first..end], was[first..end], part, update)
}

spec fn is_stretch_updated<K: Plain + Ordered, V: Plain>(
  now: [Entry<K, V>],
  was: [List<Entry<K, V>>],
  part: Span,
  update: fn(Int, V) -> V,
) -> Bool {
  (low, high) = (start_of(was, part.first.block), start_of(was, end_block(part, was.size)))
  (first, last) = (low + part.first.index, start_of(was, part.last.block) + part.last.index)
  min(last + 1, flat(was).size) <= high
    and are_updated_within(now, flat(was), low, high, first, last + 1, update)
}

proof fn part_is_in_whole<K: Plain + Ordered, V: Plain>(
  now: [List<Entry<K, V>>],
  was: [List<Entry<K, V>>],
  part: Span,
) {
  spec first = part.first.block
  spec end = end_block(part, was.size)
  spec low = start_of(was, first)
  spec high = start_of(was, end)

  require have_same_keys(now, was), 0 <= first <= part.last.block <= was.size
  require part.last.block == was.size or part.last.index < was[part.last.block].size

  claim 0 <= low <= high <= flat(was).size and flat(now).size == flat(was).size
  claim flat(was[first..end]).size == high - low
  claim low + end_of_span(was[first..end], part)
    == start_of(was, part.last.block) + part.last.index + 1
  claim min(low + end_of_span(was[first..end], part), flat(was).size) <= high
  claim flat(now[first..end]).size == high - low and every at in low..high {
    identical(flat(now)[at], flat(now[first..end])[at - low])
      and identical(flat(was)[at], flat(was[first..end])[at - low])
  }

  blocks_are_at(was, first, end)
  blocks_are_at(now, first, end)
  starts_are_same(now, was, first)
  starts_are_same(now, was, was.size)
  starts_are_same(now, was, end)
}

proof fn rest_is_same<Item: Plain>(now: [List<Item>], was: [List<Item>], first: Int, end: Int) {
  require 0 <= first <= end <= was.size, lists.are_same_outside(now, was, first, end)
  require flat(now).size == flat(was).size
  claim lists.are_same_outside(flat(now), flat(was), start_of(was, first), start_of(was, end))

  blocks_are_replaced(now, was, first, end, end)
}

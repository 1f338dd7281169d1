// Changes that are waiting for a query to touch their values.
//
// A change is first just logged. The log is then sorted and counted all at once, which is far
// quicker than finding a place for each change as it comes.
part proofs/pending

import parallel
import ./cuts { Range }
import ./search
import ./tables { Entry }
import ./tallies { Change, Net, Step, Tallies, net_in, replay, total_in }

// A log of this size still fits in the cache.
const max_log_size = 131_072

// A block is rewritten whenever it changes, so a larger one is split.
const max_block_size = 512

// A shorter log is counted before other cores could help.
const min_parallel_steps = 256

// No block is empty. `last_values` has each block's last value.
pub type Pending<T: Plain + Ordered> {
  log: List<Step<T>>,
  blocks: List<Tallies<T>>,
  last_values: List<T>,
  counted_values: Size,  // How many different values the blocks have.
}

pub fn Pending.new() -> Pending<T> {
  claim result.is_valid() and result.is_counted() and every value: T { result.net(value).is_zero() }

  Pending { log: [], blocks: [], last_values: [], counted_values: 0 }
}

// How many different values have a change waiting.
internal fn Pending.count_values(edit self) -> Size {
  proved require @is_valid()
  claim @is_valid() and every value: T { @net(value) == (old self).net(value) }

  @count_log()
  @counted_values
}

internal inline fn Pending.record(edit self, step: Step<T>) {
  proved require @is_valid() and step.value == step.value
  claim @is_valid()
  claim every value: T {
    @net(value)
      == if value == step.value {
        (old self).net(value).after(step.is_insert)
      } else {
        (old self).net(value)
      }
  }

  @log.push(Step { ..step, turn: u32(@log.size) })
  prove every value: T {
    @net(value)
      == if value == step.value {
        (old self).net(value).after(step.is_insert)
      } else {
        (old self).net(value)
      }
  } by {
    tallies.replay_is_copied(@log, 0, old @log, 0, @log.size - 1, value, @counted(value))
  }

  if @log.size == max_log_size { @count_log() }
}

// The steps in `log[start..end]`, and the block that they belong in.
type Job<T: Plain + Ordered> {
  block: Int,
  tallies: Tallies<T>,
  start: Int,
  end: Int,
  added: Int = 0,
}

// Moves the log into the blocks, which are all that the methods below look at.
internal fn Pending.count_log(edit self) {
  proved require @is_valid()
  claim @is_valid() and @is_counted()
  claim every value: T { @net(value) == (old self).net(value) }
  claim if (old self).is_counted() { identical(self, old self) }

  if @log.is_empty() { return }
  sort(edit @log)
  @reach_up_to(@log[@log.size - 1].value)
  spec was = @blocks
  var jobs = @hand_out_blocks()
  run_all(edit jobs, @log, proof_only(was), proof_only(@last_values))

  do_all_fit = jobs.all(job => 0 < job.tallies.values.size <= max_block_size)
  changed = jobs.map(job => job.block)
  spec done = jobs
  for number, job in take jobs {
    invariant every b in 0..was.size {
      has_job(done, number, b) or has_steps(@blocks[b], was[b], b, @last_values, @log)
    }

    @counted_values += job.added
    @blocks[job.block] = take job.tallies
  }

  proof all_steps_are_counted(@blocks, was, @last_values, @log)
  for block in changed { @note_last_value(block) }
  if not do_all_fit { @resize_blocks() }
  @log.clear()
}

fn sort<T: Plain + Ordered>(edit log: [Step<T>]) {
  proved require is_log(log)
  claim tallies.are_by_value(log)
  claim every value: T {
    every net: Net {
      replay(log, 0, log.size, value, net) == replay(old log, 0, log.size, value, net)
    }
  }

  parallel.sort_with(edit log, (a, b) => a.comes_before(b))
  prove every value: T {
    every net: Net {
      replay(log, 0, log.size, value, net) == replay(old log, 0, log.size, value, net)
    }
  } by {
    sorting_keeps_turns(log, old log, value, net)
  }
}

// What's above every block goes in the last one.
fn Pending.reach_up_to(edit self, greatest: T) {
  proved require are_blocks(@blocks, @last_values) and greatest == greatest
  claim are_blocks(@blocks, @last_values)
    and @blocks.size > 0
    and greatest <= @last_values[@blocks.size - 1]
  claim every value: T { @counted(value) == (old self).counted(value) }

  if @blocks.is_empty() {
    @blocks.push(Tallies.new())
    @last_values.push(greatest)
  }

  edit top = @last_values[@blocks.size - 1]
  if top < greatest { top = greatest }
}

inline fn run_all<T: Plain + Ordered>(
  edit jobs: [Job<T>],
  log: [Step<T>],
  blocks: ProofOnly<List<Tallies<T>>>,
  last_values: ProofOnly<List<T>>,
) {
  proved require are_blocks(blocks, last_values) and tallies.are_by_value(log)
  proved require every job in jobs { job.is_ready(blocks, last_values, log) }
  claim every j in 0..jobs.size {
    jobs[j].block == (old jobs)[j].block and jobs[j].is_done(blocks, last_values, log)
  }

  if log.size < min_parallel_steps {
    for edit job in jobs { job.run(log, blocks, last_values) }
  } else {
    jobs.parallel_each((number, edit job) => {
      invariant every j in 0..number {
        jobs[j].block == (old jobs)[j].block and jobs[j].is_done(blocks, last_values, log)
      }

      job.run(log, blocks, last_values)
    })
  }
}

fn Job.run(
  edit self,
  log: [Step<T>],
  blocks: ProofOnly<List<Tallies<T>>>,
  last_values: ProofOnly<List<T>>,
) {
  proved require are_blocks(blocks, last_values) and tallies.are_by_value(log)
  proved require @is_ready(blocks, last_values, log)
  claim @block == old @block and @is_done(blocks, last_values, log)

  @added = @tallies.apply(log[@start..@end])
  prove every value: T {
    if belongs_in(last_values, @block, value) {
      @tallies.net(value) == replay(log, 0, log.size, value, blocks[@block].net(value))
    }
  } by {
    net = blocks[@block].net(value)
    tallies.replay_is_copied(log[@start..@end], 0, log, @start, @end - @start, value, net)
    tallies.replay_continues(log, 0, @start, @end, value, net)
    tallies.replay_continues(log, 0, @end, log.size, value, net)
  }
}

// Takes out each block that the log has steps for.
fn Pending.hand_out_blocks(edit self) -> List<Job<T>> {
  spec was = old @blocks
  proved require are_blocks(@blocks, @last_values) and tallies.are_by_value(@log)
  claim @blocks.size == was.size
  claim every job in result { job.is_ready(was, @last_values, @log) }
  claim every b in 0..was.size {
    has_job(result, 0, b) or has_steps(@blocks[b], was[b], b, @last_values, @log)
  }

  var jobs = List<Job<T>>(), start = 0
  spec var next_block = 0
  while @log.get(start) is some(first) {
    invariant @blocks.size == was.size and 0 <= start <= @log.size and 0 <= next_block <= was.size
    invariant every i in 0..@log.size {
      (next_block > 0 and @log[i].value <= @last_values[next_block - 1]) == (i < start)
    }

    invariant every b in next_block..was.size { identical(@blocks[b], was[b]) }
    invariant every b in 0..next_block {
      has_job(jobs, 0, b)
        or identical(@blocks[b], was[b])
          and every step in @log { not belongs_in(@last_values, b, step.value) }
    }

    block = search.count_below(@last_values, last => last < first.value)
    var end = start
    while end < @log.size and @log[end].value <= @last_values[block] {
      invariant start <= end <= @log.size
        and every i in start..end { @log[i].value <= @last_values[block] }

      end += 1
    }

    jobs.push(Job { block, tallies: replace(edit @blocks[block], Tallies.new()), start, end })
    start = end
    spec next_block = block + 1
  }

  jobs
}

// Splits the blocks that are too large, and drops those that are empty.
fn Pending.resize_blocks(edit self) {
  spec was = old @blocks
  proved require are_blocks(@blocks, @last_values)
  claim are_blocks(@blocks, @last_values)
  claim every value: T { @counted(value) == (old self).counted(value) }

  for number, block in take @blocks.take() {
    invariant tallies.are_apart(@blocks)
    invariant every done in @blocks {
      every value in done.values { number > 0 and value <= @last_values[number - 1] }
    }

    invariant every value: T { @counted(value) == total_in(was, 0, number, value) }

    spec before = @blocks
    if block.values.size > max_block_size {
      parts = block.split(max_block_size / 2)
      spec added = parts
      @blocks.append(parts)
      proof totals_are_joined(@blocks, before, added)
    } else if not block.values.is_empty() {
      @blocks.push(block)
      proof tallies.totals_are_copied(@blocks, 0, before, 0, before.size)
      proof tallies.total_grows(@blocks, 0, before.size)
    }
  }

  @last_values = @blocks.map(block => block.values[block.values.size - 1])
}

pub fn Pending.has_counted(self, range: Range<T>) -> Bool {
  claim if @is_valid() and @is_counted() { result == not @has_none_in(range) }

  number = search.count_below(@last_values, last => range.starts_above(last))
  block = @blocks.get(number) else return false
  range.ends_above(
    block.values[search.count_below(block.values, value => range.starts_above(value))]
  )
}

// Returns the changes in order of value. Several for one value add up.
internal fn Pending.copy_range(self, range: Range<T>) -> List<Entry<T, Change>> {
  proved require @is_valid() and @is_counted()
  claim are_changes_in(result, range)
  claim every value: T {
    if range.has(value) { net_in(result, 0, result.size, value) == @net(value) }
  }

  (first, end) = @blocks_for(range)
  var changes = List<Entry<T, Change>>()
  changes.reserve_exact(@blocks[first..end].sum(block => block.values.size))
  for block in first..end {
    invariant every change in changes { block > 0 and change.key <= @last_values[block - 1] }
    invariant every value: T {
      if range.has(value) {
        net_in(changes, 0, changes.size, value) == total_in(@blocks, 0, block, value)
      }
    }

    @blocks[block].copy_range(range, edit changes)
  }

  proof tallies.totals_add_up(@blocks, 0, end, @blocks.size)
  changes
}

internal fn Pending.remove_range(edit self, range: Range<T>) {
  spec was = old @blocks
  proved require @is_valid() and @is_counted()
  claim @is_valid() and @has_none_in(range)
  claim every value: T {
    @net(value) == if range.has(value) { Net {} } else { (old self).net(value) }
  }

  (first, end) = @blocks_for(range)
  for block in first..end {
    invariant every b in block..was.size { identical(@blocks[b], was[b]) }
    invariant every b in 0..block { @blocks[b].has_none_in(range) }
    invariant every b in first + 1..min(block, end - 1) { @blocks[b].values.size == 0 }
    invariant every value: T {
      range.has(value) or @counted(value) == (old self).counted(value)
    }

    spec before = @blocks
    @counted_values -= @blocks[block].remove_range(range)
    prove every value: T {
      range.has(value) or @counted(value) == total_in(before, 0, before.size, value)
    } by {
      totals_agree(@blocks, before, was.size, value)
    }

    @note_last_value(block)
  }

  // Only the first and the last can have any values left.
  if first < end {
    @remove_empty_blocks(
      first + Int(not @blocks[first].values.is_empty()),
      end - Int(not @blocks[end - 1].values.is_empty()),
    )
  }
}

inline fn Pending.note_last_value(edit self, block: Int) {
  proved require are_blocks(@blocks, @last_values)
  claim are_blocks(@blocks, @last_values)

  if @blocks[block].values.last() is some(last) { @last_values[block] = last }
}

inline fn Pending.remove_empty_blocks(edit self, first: Int, end: Int) {
  spec was = old @blocks
  proved require are_blocks(@blocks, @last_values) and 0 <= first and end <= @blocks.size
  proved require every b in first..end { @blocks[b].values.size == 0 }
  claim are_blocks(@blocks, @last_values)
  claim identical(@blocks, if first < end { was[..first] + was[end..] } else { was })
  claim every value: T { @counted(value) == (old self).counted(value) }

  if first >= end { return }
  @blocks.remove_range(first, end)
  @last_values.remove_range(first, end)

  proof {
    tallies.totals_add_up(was, 0, first, end)
    tallies.totals_add_up(was, 0, end, was.size)
    tallies.totals_add_up(@blocks, 0, first, @blocks.size)
    tallies.totals_are_copied(@blocks, 0, was, 0, first)
    tallies.totals_are_copied(@blocks, first, was, end, was.size - end)
  }
}

// Where the blocks that may have values in a range start and end.
fn Pending.blocks_for(self, range: Range<T>) -> (Int, Int) {
  proved require are_blocks(@blocks, @last_values)
  claim 0 <= result.0 <= @blocks.size and 0 <= result.1 <= @blocks.size
  claim every b in 0..@blocks.size { result.0 <= b < result.1 or @blocks[b].has_none_in(range) }
  claim every b in result.0 + 1..result.1 - 1 {
    every value in @blocks[b].values { range.has(value) }
  }

  first = search.count_below(@last_values, last => range.starts_above(last))
  (first, min(search.count_below(@last_values, last => range.ends_above(last)) + 1, @blocks.size))
}

// Whether the blocks are in order, with all of a value's tallies in one of them, and agree with
// what's noted about them. This reads every block, and is for tests.
pub fn Pending.is_sound(self) -> Bool {
  if @last_values.size != @blocks.size { return false }
  var different = 0
  for number, block in @blocks {
    if block.values.last() != @last_values[number] or not block.is_sound() { return false }
    if number > 0 and block.values[0] <= @last_values[number - 1] { return false }
    different += 1
    for at in 1..block.values.size { different += Int(block.values[at] != block.values[at - 1]) }
  }

  different == @counted_values
}

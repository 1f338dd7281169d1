// One of the backlog's two tiers of changes, which wait for a query to touch their values.
//
// A change is first just logged. The log is then sorted and tallied all at once, which is far
// quicker than finding a place for each change as it comes.
part proofs/tiers

import parallel
import ./cuts { Cut, Range }
import ./directory { Directory, Listing }
import ./tables { Entry }
import ./tallies { Change, Net, Step, Tallies, net_in, replay }

// A log of this size still fits in the cache.
const max_log_size = 131_072

// A block is rewritten whenever it changes, so a larger one is split.
const max_block_size = 512

// A shorter log is tallied before other cores could help.
const min_parallel_steps = 256

// The blocks are in no order. Any that's empty is the directory's top one, or has been dropped.
pub type Tier<T: Plain + Ordered> {
  log: List<Step<T>>,
  blocks: List<Tallies<T>>,
  directory: Directory<T>,
  pub readonly tallied_values: Size,  // How many different values the blocks have.
}

pub fn Tier.new() -> Tier<T> {
  claim result.is_valid() and result.is_tallied() and every value: T { result.net(value).is_zero() }

  Tier { log: [], blocks: [Tallies.new()], directory: Directory.new(), tallied_values: 0 }
}

// Whether any change hasn't been tallied yet.
pub fn Tier.has_log(self) -> Bool {
  claim result == not @is_tallied()

  not @log.is_empty()
}

internal inline fn Tier.record(edit self, step: Step<T>) {
  proved require @is_valid() and step.value == step.value
  claim @is_valid()
  claim every value: T {
    @net(value)
      == if value == step.value {
        (old self).net(value).after(step.is_insert)
      } else {
        (old self).net(value)
      }
  }

  @log.push(Step { ..step, turn: u32(@log.size) })
  prove every value: T {
    @net(value)
      == if value == step.value {
        (old self).net(value).after(step.is_insert)
      } else {
        (old self).net(value)
      }
  }

  if @log.size == max_log_size { @tally_log() }
}

// The steps in `log[start..end]`, and the block that they belong in.
type Job<T: Plain + Ordered> {
  block: Int,
  tallies: Tallies<T>,
  start: Int,
  end: Int,
  added: Int = 0,
}

// Moves the log into the blocks, which are all that the methods below look at.
internal fn Tier.tally_log(edit self) {
  proved require @is_valid()
  claim @is_valid() and @is_tallied()
  claim every value: T { @net(value) == (old self).net(value) }
  claim if (old self).is_tallied() { identical(self, old self) }

  if @log.is_empty() { return }
  sort(edit @log)
  spec was = @blocks
  var jobs = @hand_out_blocks()
  run_all(edit jobs, @log, proof_only(was), proof_only(@directory))

  var misfits = List<Cut<T>>()
  spec done = jobs
  for number, job in take jobs {
    invariant every b in 0..was.size {
      has_job(done, number, b) or has_steps(@blocks[b], was[b], b, @directory, @log)
    }

    if not (0 < job.tallies.values.size <= max_block_size) {
      misfits.push(cuts.before(@log[job.start].value))
    }

    @tallied_values += job.added
    @blocks[job.block] = take job.tallies
  }

  proof all_steps_are_tallied(@blocks, was, @directory, @log)
  while misfits.pop() is some(low) { @resize_block(low, edit misfits) }
  @log.clear()
}

fn sort<T: Plain + Ordered>(edit log: [Step<T>]) {
  proved require is_log(log)
  claim tallies.are_by_value(log)
  claim every value: T {
    every net: Net {
      replay(log, 0, log.size, value, net) == replay(old log, 0, log.size, value, net)
    }
  }

  parallel.sort_with(edit log, (a, b) => a.comes_before(b))
  prove every value: T {
    every net: Net {
      replay(log, 0, log.size, value, net) == replay(old log, 0, log.size, value, net)
    }
  } by {
    sorting_keeps_turns(log, old log, value, net)
  }
}

inline fn run_all<T: Plain + Ordered>(
  edit jobs: [Job<T>],
  log: [Step<T>],
  blocks: ProofOnly<List<Tallies<T>>>,
  homes: ProofOnly<Directory<T>>,
) {
  proved require are_blocks(blocks, homes) and tallies.are_by_value(log)
  proved require every job in jobs { job.is_ready(blocks, homes, log) }
  claim every j in 0..jobs.size {
    jobs[j].block == (old jobs)[j].block and jobs[j].is_done(blocks, homes, log)
  }

  if log.size < min_parallel_steps {
    for edit job in jobs { job.run(log, blocks, homes) }
  } else {
    jobs.parallel_each((number, edit job) => {
      invariant every j in 0..number {
        jobs[j].block == (old jobs)[j].block and jobs[j].is_done(blocks, homes, log)
      }

      job.run(log, blocks, homes)
    })
  }
}

fn Job.run(
  edit self,
  log: [Step<T>],
  blocks: ProofOnly<List<Tallies<T>>>,
  homes: ProofOnly<Directory<T>>,
) {
  proved require are_blocks(blocks, homes) and tallies.are_by_value(log)
  proved require @is_ready(blocks, homes, log)
  claim @block == old @block and @is_done(blocks, homes, log)

  @added = @tallies.apply(log[@start..@end])
  prove every value: T {
    if homes.home(value) == @block {
      @tallies.net(value) == replay(log, 0, log.size, value, blocks[@block].net(value))
    }
  } by {
    net = blocks[@block].net(value)
    tallies.replay_is_copied(log[@start..@end], 0, log, @start, @end - @start, value, net)
    tallies.replay_continues(log, 0, @start, @end, value, net)
    tallies.replay_continues(log, 0, @end, log.size, value, net)
  }
}

// Takes out each block that the log has steps for.
fn Tier.hand_out_blocks(edit self) -> List<Job<T>> {
  spec was = old @blocks
  proved require are_blocks(@blocks, @directory) and tallies.are_by_value(@log)
  claim @blocks.size == was.size
  claim every job in result { job.is_ready(was, @directory, @log) }
  claim every b in 0..was.size {
    has_job(result, 0, b) or has_steps(@blocks[b], was[b], b, @directory, @log)
  }

  var jobs = List<Job<T>>(), start = 0
  while @log.get(start) is some(first) {
    invariant @blocks.size == was.size and 0 <= start <= @log.size
    invariant every job in jobs { job.is_ready(was, @directory, @log) and job.end <= start }
    invariant every b in 0..was.size { has_job(jobs, 0, b) or identical(@blocks[b], was[b]) }
    invariant every i in 0..@log.size {
      has_job(jobs, 0, @directory.home(@log[i].value)) == (i < start)
    }

    Listing { block, high } = @directory.find(cuts.before(first.value))
    own = Range { low: none, high }
    var end = start
    while end < @log.size and own.ends_above(@log[end].value) {
      invariant start <= end <= @log.size and every i in start..end { own.has(@log[i].value) }

      end += 1
    }

    jobs.push(Job { block, tallies: replace(edit @blocks[block], Tallies.new()), start, end })
    start = end
  }

  jobs
}

// Drops the block above a cut if it's empty, or halves it if it's too large. The halves may be too
// large as well, so they're added to `misfits`.
fn Tier.resize_block(edit self, low: Cut<T>, edit misfits: List<Cut<T>>) {
  proved require are_blocks(@blocks, @directory)
  claim are_blocks(@blocks, @directory)
  claim every value: T { @tallied(value) == (old self).tallied(value) }

  block = @directory.find(low).block
  @drop_if_empty(block, low)
  if @blocks[block].values.size <= max_block_size { return }
  middle = @blocks[block].middle() else return
  misfits.extend([cuts.before(@blocks[block].values[0]), middle])
  @divide_at(middle)
}

fn Tier.drop_if_empty(edit self, block: Int, low: Cut<T>?) {
  proved require are_blocks(@blocks, @directory) and block == @directory.block_above(low)
  claim are_blocks(@blocks, @directory)
  claim every value: T { @tallied(value) == (old self).tallied(value) }

  if not @blocks[block].values.is_empty() { return }
  @directory.drop(low)
  @blocks[block] = Tallies.new()  // This frees its memory.
}

fn Tier.divide_at(edit self, cut: Cut<T>) {
  proved require are_blocks(@blocks, @directory)
  claim are_blocks(@blocks, @directory)
  claim every value: T { @tallied(value) == (old self).tallied(value) }

  upper = @directory.find(cut).block
  lower = @directory.divide(cut)
  @blocks.grow_to(@directory.size, Tallies.new())
  @blocks[lower] = @blocks[upper].within(Range { low: none, high: cut })
  @blocks[upper] = @blocks[upper].within(Range { low: cut, high: none })
}

internal fn Tier.has_any_in(self, range: Range<T>) -> Bool {
  proved require @is_valid() and @is_tallied()
  claim result == not @has_none_in(range)

  var rest = range
  loop {
    invariant every b in 0..@blocks.size {
      every value in @blocks[b].values { range.has(value) == rest.has(value) }
    }

    Listing { block, high } = @directory.find(rest.low)
    if @blocks[block].has_any_in(rest) { return true }
    rest = rest.above(high) else return false
  }
}

// Returns the changes in order of value. Several for one value add up.
internal fn Tier.copy_range(self, range: Range<T>) -> List<Entry<T, Change>> {
  proved require @is_valid() and @is_tallied()
  claim are_changes_in(result, range)
  claim every value: T {
    if range.has(value) { net_in(result, 0, result.size, value) == @net(value) }
  }

  var changes = List<Entry<T, Change>>(), rest = range
  loop {
    invariant every value: T { range.has(value) or not rest.has(value) }
    invariant every change in changes { rest.starts_above(change.key) }
    invariant every value: T {
      if range.has(value) and not rest.has(value) {
        net_in(changes, 0, changes.size, value) == @tallied(value)
      }
    }

    Listing { block, high } = @directory.find(rest.low)
    @blocks[block].copy_range(rest, edit changes)
    rest = rest.above(high) else return changes
  }
}

internal fn Tier.remove_range(edit self, range: Range<T>) {
  proved require @is_valid() and @is_tallied()
  claim @is_valid() and @has_none_in(range)
  claim every value: T {
    @net(value) == if range.has(value) { Net {} } else { (old self).net(value) }
  }

  var rest = range
  loop {
    invariant are_blocks(@blocks, @directory)
    invariant every value: T { range.has(value) or not rest.has(value) }
    invariant every b in 0..@blocks.size {
      every value in @blocks[b].values { range.has(value) == rest.has(value) }
    }

    invariant every value: T {
      range.has(value) or @tallied(value) == (old self).tallied(value)
    }

    Listing { block, high } = @directory.find(rest.low)
    @tallied_values -= @blocks[block].remove_range(rest)
    @drop_if_empty(block, rest.low)
    rest = rest.above(high) else return
  }
}

// Whether each block is in order, has just values that belong in it and is of a proper size, and
// `tallied_values` is right. This reads every block, and is for tests.
pub fn Tier.is_sound(self) -> Bool {
  if not @directory.is_sound() or @directory.size != @blocks.size { return false }
  var different = 0, listed = 0
  for (number, range) in @directory.ranges() {
    block = @blocks[number]
    if not block.is_sound() or block.within(range) != block { return false }
    if block.values.is_empty() and range.high is not none { return false }
    if block.values.size > max_block_size and block.middle() is not none { return false }
    listed += block.values.size
    for at, value in block.values { different += Int(at == 0 or value != block.values[at - 1]) }
  }

  different == @tallied_values and listed == @blocks.sum(block => block.values.size)
}

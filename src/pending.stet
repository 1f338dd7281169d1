// Changes that are waiting for a query to touch their values.
//
// A change is first just logged. The log is then sorted and counted all at once, which is far
// quicker than finding a place for each change as it comes.
import parallel
import ./cuts { Range }
import ./search
import ./tables { Entry }
import ./tallies { Change, Step, Tallies }

// A log of this size still fits in the cache.
const max_log_size = 131_072

// A block is rewritten whenever it changes, so a larger one is split.
const max_block_size = 512

// A shorter log is counted before other cores could help.
const min_parallel_steps = 256

// No block is empty. `last_values` has each block's last value.
pub type Pending<T: Plain + Ordered> {
  log: List<Step<T>>,
  blocks: List<Tallies<T>>,
  last_values: List<T>,
  counted_values: Size,  // How many different values the blocks have.
}

pub fn Pending.new() -> Pending<T> {
  Pending { log: [], blocks: [], last_values: [], counted_values: 0 }
}

// How many different values have a change waiting.
pub fn Pending.size(self) -> Size {
  var logged = @log.map(step => step.value).sorted()
  logged.dedup()
  @counted_values + logged.count(value => not @has_counted(cuts.only(value)))
}

pub inline fn Pending.record(edit self, step: Step<T>) {
  @log.push(step)
  if @log.size == max_log_size { @count_log() }
}

// The steps in `log[start..end]`, and the block that they belong in.
type Job<T: Plain + Ordered> {
  block: Int,
  tallies: Tallies<T>,
  start: Int,
  end: Int,
  added: Int = 0,
}

// Moves the log into the blocks, which are all that the methods below look at.
pub fn Pending.count_log(edit self) {
  if @log.is_empty() { return }
  parallel.sort_with(edit @log, (a, b) => a.value < b.value)
  var jobs = @hand_out_blocks()
  log = @log[..]
  if log.size < min_parallel_steps {
    for edit job in jobs { job.run(log) }
  } else {
    jobs.parallel_each((_, edit job) => job.run(log))
  }

  is_any_large = jobs.any(job => job.tallies.values.size > max_block_size)
  for job in take jobs {
    @counted_values += job.added
    @blocks[job.block] = take job.tallies
  }

  if is_any_large { @split_large_blocks() }
  @log.clear()
}

fn Job.run(edit self, log: [Step<T>]) { @added = @tallies.apply(log[@start..@end]) }

// The log is sorted and isn't empty. What's above every block goes in the last one.
fn Pending.hand_out_blocks(edit self) -> List<Job<T>> {
  greatest = @log[@log.size - 1].value
  if @blocks.is_empty() {
    @blocks.push(Tallies.new())
    @last_values.push(greatest)
  }

  edit top = @last_values[@blocks.size - 1]
  if top < greatest { top = greatest }

  var jobs = List<Job<T>>(), start = 0
  while @log.get(start) is some(first) {
    block = search.count_below(@last_values, last => last < first.value)
    var end = start
    while end < @log.size and @log[end].value <= @last_values[block] { end += 1 }
    jobs.push(Job { block, tallies: replace(edit @blocks[block], Tallies.new()), start, end })
    start = end
  }

  jobs
}

fn Pending.split_large_blocks(edit self) {
  for block in take @blocks.take() {
    if block.values.size > max_block_size {
      @blocks.append(block.split(max_block_size / 2))
    } else {
      @blocks.push(block)
    }
  }

  @last_values = @blocks.map(block => block.values[block.values.size - 1])
}

pub fn Pending.has_counted(self, range: Range<T>) -> Bool {
  block = @blocks.get(search.count_below(@last_values, last => range.starts_above(last)))
    else return false
  range.ends_above(
    block.values[search.count_below(block.values, value => range.starts_above(value))]
  )
}

// Returns the changes in order of value. Several for one value add up.
pub fn Pending.copy_range(self, range: Range<T>) -> List<Entry<T, Change>> {
  (first, end) = @blocks_for(range)
  var changes = List<Entry<T, Change>>()
  changes.reserve_exact(@blocks[first..end].sum(block => block.values.size))
  for block in @blocks[first..end] { block.copy_range(range, edit changes) }
  changes
}

pub fn Pending.remove_range(edit self, range: Range<T>) {
  (first, end) = @blocks_for(range)
  var kept = first
  for block in first..end {
    @counted_values -= @blocks[block].remove_range(range)
    @last_values[kept] = @blocks[block].values.last() else continue
    @blocks.swap(kept, block)
    kept += 1
  }

  @blocks.remove_range(kept, end)
  @last_values.remove_range(kept, end)
}

// Where the blocks that may have values in a range start and end.
fn Pending.blocks_for(self, range: Range<T>) -> (Int, Int) {
  first = search.count_below(@last_values, last => range.starts_above(last))
  (first, min(search.count_below(@last_values, last => range.ends_above(last)) + 1, @blocks.size))
}

// Whether the blocks are in order, with all of a value's tallies in one of them, and agree with
// what's noted about them. This reads every block, and is for tests.
pub fn Pending.is_sound(self) -> Bool {
  if @last_values.size != @blocks.size { return false }
  var different = 0
  for number, block in @blocks {
    if block.values.last() != @last_values[number] or not block.values.is_sorted() { return false }
    if number > 0 and block.values[0] <= @last_values[number - 1] { return false }
    different += 1
    for at in 1..block.values.size { different += Int(block.values[at] != block.values[at - 1]) }
  }

  different == @counted_values
}

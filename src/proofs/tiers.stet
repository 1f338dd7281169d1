// Terms and lemmas for the proof that no waiting change is lost, repeated or reordered.
part of tiers

pub spec fn Tier.is_valid(self) -> Bool {
  opaque
  are_blocks(@blocks, @directory) and is_log(@log)
}

// The net effect of a value's changes that are in the blocks.
pub spec fn Tier.tallied(self, value: T) -> Net { net_at_home(@blocks, @directory, value) }

spec fn net_at_home<T: Plain + Ordered>(
  blocks: [Tallies<T>],
  homes: Directory<T>,
  value: T,
) -> Net {
  block = homes.home(value)
  if 0 <= block < blocks.size { blocks[block].net(value) } else { Net {} }
}

// The net effect of all of a value's waiting changes.
pub spec fn Tier.net(self, value: T) -> Net {
  opaque

  claim result.is_natural() and (value == value or result.is_zero())
  claim not @is_tallied() or result == @tallied(value)

  replay(@log, 0, @log.size, value, @tallied(value))
}

pub spec fn Tier.is_tallied(self) -> Bool { @log.size == 0 }

pub spec fn Tier.has_none_in(self, range: Range<T>) -> Bool {
  @is_tallied() and every block in @blocks { block.has_none_in(range) }
}

spec fn is_log<T: Plain + Ordered>(log: [Step<T>]) -> Bool {
  every i in 0..log.size { log[i].value == log[i].value and log[i].turn == i }
}

spec fn is_block<T: Plain + Ordered>(tallies: Tallies<T>, homes: Directory<T>, block: Int) -> Bool {
  tallies.is_in_order() and every value in tallies.values { homes.home(value) == block }
}

spec fn are_blocks<T: Plain + Ordered>(blocks: [Tallies<T>], homes: Directory<T>) -> Bool {
  homes.is_valid()
    and blocks.size == homes.size
    and every b in 0..blocks.size { is_block(blocks[b], homes, b) }
}

spec fn own_steps<T: Plain + Ordered>(steps: [Step<T>], value: T) -> [Step<T>] {
  steps.filter(step => step.value == value)
}

proof fn only_own_steps_count<T: Plain + Ordered>(
  steps: [Step<T>],
  count: Int,
  value: T,
  net: Net,
) {
  spec own = own_steps(steps[..count], value)

  require 0 <= count <= steps.size

  claim replay(steps, 0, count, value, net) == replay(own, 0, own.size, value, net)

  decreases count

  if count > 0 {
    earlier = own_steps(steps[..count - 1], value)
    only_own_steps_count(steps, count - 1, value, net)
    tallies.replay_is_copied(own, 0, earlier, 0, earlier.size, value, net)
  }
}

// Sorting by value and then by turn leaves each value's steps in the order that they were made.
proof fn sorting_keeps_turns<T: Plain + Ordered>(
  now: [Step<T>],
  was: [Step<T>],
  value: T,
  net: Net,
) {
  require is_log(was), is_permutation(now, was), now.sorted((a, b) => a.comes_before(b))
  claim replay(now, 0, now.size, value, net) == replay(was, 0, was.size, value, net)

  (own, own_before) = (own_steps(now, value), own_steps(was, value))
  permutation_filter(now, was, step => step.value == value)
  prove every j in 0..own_before.size {
    every i in 0..j { own_before[i].turn < own_before[j].turn }
  }

  prove own.sorted((a, b) => a.turn < b.turn)
  only_own_steps_count(now, now.size, value, net)
}

// Whether the job has a block as it was, and just the steps that belong in it.
spec fn Job.is_ready(self, blocks: [Tallies<T>], homes: Directory<T>, log: [Step<T>]) -> Bool {
  0 <= @block < blocks.size
    and identical(@tallies, blocks[@block])
    and 0 <= @start <= @end <= log.size
    and every i in 0..log.size { (homes.home(log[i].value) == @block) == (@start <= i < @end) }
}

// Whether a block has had the log's steps tallied.
spec fn has_steps<T: Plain + Ordered>(
  now: Tallies<T>,
  was: Tallies<T>,
  block: Int,
  homes: Directory<T>,
  log: [Step<T>],
) -> Bool {
  opaque
  is_block(now, homes, block) and every value: T {
    if homes.home(value) == block {
      now.net(value) == replay(log, 0, log.size, value, was.net(value))
    }
  }
}

spec fn has_job<T: Plain + Ordered>(jobs: [Job<T>], first: Int, block: Int) -> Bool {
  any j in max(first, 0)..jobs.size { jobs[j].block == block }
}

spec fn Job.is_done(self, blocks: [Tallies<T>], homes: Directory<T>, log: [Step<T>]) -> Bool {
  0 <= @block < blocks.size and has_steps(@tallies, blocks[@block], @block, homes, log)
}

proof fn all_steps_are_tallied<T: Plain + Ordered>(
  now: [Tallies<T>],
  was: [Tallies<T>],
  homes: Directory<T>,
  log: [Step<T>],
) {
  require are_blocks(was, homes), now.size == was.size
  require every b in 0..was.size { has_steps(now[b], was[b], b, homes, log) }
  claim are_blocks(now, homes)
  claim every value: T {
    net_at_home(now, homes, value)
      == replay(log, 0, log.size, value, net_at_home(was, homes, value))
  }
}

// Whether the changes are in order of value, and all are in the range.
pub spec fn are_changes_in<T: Plain + Ordered>(
  changes: [Entry<T, Change>],
  range: Range<T>,
) -> Bool {
  tables.are_in_order(changes) and every change in changes { range.has(change.key) }
}

pub proof fn none_are_waiting<T: Plain + Ordered>(tier: Tier<T>, range: Range<T>) {
  require tier.has_none_in(range)
  claim every value: T { not range.has(value) or tier.net(value).is_zero() }
}

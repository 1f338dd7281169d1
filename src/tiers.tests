import random

// The plain version has a Change for each value, or none if that would do nothing.
fn record_in_both(edit tier: Tier<Int>, edit plain: [Change?], step: Step<Int>) {
  tier.record(step)
  var change = plain[step.value] else Change {}
  if step.is_insert { change.insert() } else { change.delete() }
  plain[step.value] = if change.deletes + change.inserts > 0 { change } else { none }
}

fn take_from_both(edit tier: Tier<Int>, edit plain: [Change?], low: Int, high: Int) {
  tier.tally_log()
  expect tier.tallied_values == plain.count(change => change is not none)
  expect tier.is_sound()
  range = Range { low: cuts.before(low), high: cuts.before(high) }
  expect tier.has_any_in(range) == plain[low..high].any(change => change is not none)

  changes = tier.copy_range(range)
  expect changes.is_sorted_by(entry => entry.key)
  var found = List<Change?>.filled(high - low, none)
  for Entry { key, value } in changes {
    Change { deletes, inserts } = (found[key - low] else Change {})
    found[key - low] = Change { deletes: deletes + value.deletes, inserts: inserts + value.inserts }
  }

  expect found == plain[low..high]
  tier.remove_range(range)
  expect tier.is_sound()
  plain[low..high].fill(none)
  expect tier.tallied_values == plain.count(change => change is not none)
}

test "changes in several blocks agree with a plain list of counts" (seed: u32) {
  var rng = random.new(seed), tier = Tier<Int>.new(), plain = List<Change?>.filled(2000, none)
  for _ in 0..5 {
    for _ in 0..rng.below(1 << rng.between(7, 11)) {
      step = Step { value: rng.below(plain.size), is_insert: rng.chance(0.5) }
      record_in_both(edit tier, edit plain, step)
    }

    low = rng.below(plain.size)
    take_from_both(edit tier, edit plain, low, rng.between(low + 1, plain.size))
  }
}

test "any stretch of insertions can be canceled, even whole blocks" (seed: u32) {
  var rng = random.new(seed), tier = Tier<Int>.new(), plain = List<Change?>.filled(1200, none)
  for round in 0..3 {
    is_insert = round != 1
    low = if round == 0 { 0 } else { max(rng.between(-600, 1199), 0) }
    high = if round == 0 { 1200 } else { min(rng.between(low, 1800), 1200) }
    for value in low..high {
      record_in_both(edit tier, edit plain, Step { value, is_insert })
    }

    take_from_both(edit tier, edit plain, low, low + 1)
  }

  take_from_both(edit tier, edit plain, 0, plain.size)
}

test "one value can have more changes than the log or a tally holds" {
  var tier = Tier<Int>.new(), plain = List<Change?>.filled(3, none)
  for (is_insert, count) in [(false, 70_000), (true, 140_000), (false, 5)] {
    for value in 0..3 {
      record_in_both(edit tier, edit plain, Step { value, is_insert })
    }

    for _ in 0..count {
      record_in_both(edit tier, edit plain, Step { value: 1, is_insert })
    }
  }

  take_from_both(edit tier, edit plain, 1, 2)
  take_from_both(edit tier, edit plain, 0, 3)
}

test "a value with several tallies stays in one block, wherever a split would fall" {
  half = max_block_size / 2
  common = each(half - 2, half - 1, half, 2 * half - 1, 498, 499, 500)
  var tier = Tier<Int>.new(), plain = List<Change?>.filled(1000, none)
  for value in 0..plain.size {
    for _ in 0..(if value == common { 70_000 } else { 1 }) {
      record_in_both(edit tier, edit plain, Step { value, is_insert: true })
    }
  }

  take_from_both(edit tier, edit plain, 999, 1000)
  take_from_both(edit tier, edit plain, common, common + 1)
}

test "blocks that are emptied are used again" {
  var tier = Tier<Int>.new(), plain = List<Change?>.filled(30_000, none)
  for low in 0..plain.size by 3000 {
    for value in low..low + 3000 {
      record_in_both(edit tier, edit plain, Step { value, is_insert: true })
    }

    take_from_both(edit tier, edit plain, low, low + 3000)
  }

  expect tier.blocks.size <= 3000 / (max_block_size / 2)
}

test "damage to the blocks is noticed" {
  var tier = Tier<Int>.new()
  for value in 0..1000 { tier.record(Step { value, is_insert: true }) }
  tier.tally_log()
  expect tier.is_sound()

  match each(0..4) {
    0 => _ = tier.directory.divide(cuts.before(-1))
    1 => tier.tallied_values += 1
    2 => tier.blocks.swap(0, 1)
    else => {
      _ = tier.blocks[0].apply([Step { value: -1, is_insert: true }])
      tier.tallied_values += 1
    }
  }

  expect not tier.is_sound()
}

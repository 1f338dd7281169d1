// Checks the answers and the stats when tens of millions of changes are waiting. It times two feeds
// on the way there, and test/backlog_pace.stet times the other kinds.
import cracking { Cracker }
import ./support/checks { check }
import ./support/pace { check_pace, run }
import ./support/readings { million, scramble }

fn from_up(edit cracker: Cracker<Int>, least: Int) -> List<Int> {
  cracker.query(:including(least), :unbounded, found => found.sorted())
}

fn insert_and_ask(edit cracker: Cracker<Int>, k: Int) {
  cracker.insert(scramble(k, 32 * million))
  if k % 1000 == 999 { _ = from_up(edit cracker, 31_999_990) }
}

fn insertions() {
  var cracker = Cracker<Int>.new([])
  _ = run(edit cracker, 0, 31 * million, insert_and_ask)
  check_pace(Cracker.new([]), edit cracker, 31 * million, insert_and_ask)
  check(from_up(edit cracker, 31_999_990) == List.filled_by(10, at => 31_999_990 + at))
  check(cracker.is_sound() and cracker.stats().pending == 31_999_990)

  all = cracker.query(:unbounded, :unbounded, found => (found.size, found.sum()))
  check(all == (32 * million, 511_999_984_000_000) and cracker.stats().pending == 0)
}

fn delete_and_ask(edit cracker: Cracker<Int>, k: Int) {
  cracker.delete(2 * scramble(k, 10 * million))
  if k % 1000 == 999 { _ = from_up(edit cracker, 19_999_990) }
}

fn deletions() {
  readings = List.filled_by(20 * million, at => at)
  var cracker = Cracker.new(readings)
  _ = run(edit cracker, 0, 9 * million, delete_and_ask)
  check_pace(Cracker.new(readings), edit cracker, 9 * million, delete_and_ask)
  check(from_up(edit cracker, 19_999_990) == List.filled_by(5, at => 19_999_991 + 2 * at))
  check(cracker.stats().pending == 9_999_995)
  check(cracker.range(0, 10, found => found.sorted()) == [1, 3, 5, 7, 9])
  check(cracker.stats().pending == 9_999_990 and cracker.is_sound())
}

// So many copies take more tallies than a block should hold, but can't be divided.
fn one_common_value() {
  var cracker = Cracker<Int>.new([])
  for k in 0..40 * million {
    cracker.insert(if k % million == 0 { k / million } else { 20 })
    if k % 1000 == 999 { _ = from_up(edit cracker, 100) }
  }

  check(cracker.stats().pending == 40 and cracker.is_sound())
  check(cracker.range(19, 22, found => found.size) == 40 * million - 37)
}

fn main() {
  insertions()
  deletions()
  one_common_value()
}

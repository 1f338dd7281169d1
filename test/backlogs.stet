// Checks that a feed doesn't slow down when tens of millions of its changes are waiting.
import cracking { Cracker, Unordered }

const million = 1_000_000

// This shares no factor with the sizes, so its multiples are every number below one, scrambled.
const stride = 61_803_399

fn check(is_right: Bool) {
  if not is_right { panic("a backlog led to a wrong answer") }
}

// Makes the changes from `first` up to `end`, and returns how long they took.
fn run(
  edit cracker: Cracker<Int>,
  first: Int,
  end: Int,
  change: fn(edit Cracker<Int>, Int) fails Unordered,
) -> Duration {
  start = Clock.monotonic()
  for k in first..end { change(edit cracker, k) }
  Clock.monotonic() - start
}

// Times a million changes to each cracker. They take turns, so a busy machine slows both alike.
fn check_pace(
  take fresh: Cracker<Int>,
  edit behind: Cracker<Int>,
  made: Int,
  change: fn(edit Cracker<Int>, Int) fails Unordered,
) {
  turn = 50_000
  var first_million = 0s, last_million = 0s
  for k in 0..million by turn {
    first_million += run(edit fresh, k, k + turn, change)
    last_million += run(edit behind, made + k, made + k + turn, change)
  }

  Log.line("after {made} changes, a million took {last_million}, against {first_million} at first")
  if last_million > first_million * 4 { panic("a feed slowed down as its changes waited") }
}

fn from_up(edit cracker: Cracker<Int>, least: Int) -> List<Int> {
  cracker.query(:including(least), :unbounded, found => found.sorted())
}

fn insert_and_ask(edit cracker: Cracker<Int>, k: Int) {
  cracker.insert(k * stride % (32 * million))
  if k % 1000 == 999 { _ = from_up(edit cracker, 31_999_990) }
}

fn insertions() {
  var cracker = Cracker<Int>.new([])
  _ = run(edit cracker, 0, 31 * million, insert_and_ask)
  check_pace(Cracker.new([]), edit cracker, 31 * million, insert_and_ask)
  check(from_up(edit cracker, 31_999_990) == List.filled_by(10, at => 31_999_990 + at))
  check(cracker.is_sound() and cracker.stats().pending == 31_999_990)

  all = cracker.query(:unbounded, :unbounded, found => (found.size, found.sum()))
  check(all == (32 * million, 511_999_984_000_000) and cracker.stats().pending == 0)
}

fn delete_and_ask(edit cracker: Cracker<Int>, k: Int) {
  cracker.delete(2 * (k * stride % (10 * million)))
  if k % 1000 == 999 { _ = from_up(edit cracker, 19_999_990) }
}

fn deletions() {
  readings = List.filled_by(20 * million, at => at)
  var cracker = Cracker.new(readings)
  _ = run(edit cracker, 0, 9 * million, delete_and_ask)
  check_pace(Cracker.new(readings), edit cracker, 9 * million, delete_and_ask)
  check(from_up(edit cracker, 19_999_990) == List.filled_by(5, at => 19_999_991 + 2 * at))
  check(cracker.stats().pending == 9_999_995)
  check(cracker.range(0, 10, found => found.sorted()) == [1, 3, 5, 7, 9])
  check(cracker.stats().pending == 9_999_990 and cracker.is_sound())
}

fn main() {
  insertions()
  deletions()
}

// Timing a feed that has a backlog against the same feed without one.
import cracking { Cracker, Unordered }
import ./readings { million }

// Makes the changes from `first` up to `end`, and returns how long they took.
pub fn run(
  edit cracker: Cracker<Int>,
  first: Int,
  end: Int,
  change: fn(edit Cracker<Int>, Int) fails Unordered,
) -> Duration {
  start = Clock.monotonic()
  for k in first..end { change(edit cracker, k) }
  Clock.monotonic() - start
}

// Times a million changes to each cracker. They take turns, so a busy machine slows both alike.
pub fn check_pace(
  take fresh: Cracker<Int>,
  edit behind: Cracker<Int>,
  made: Int,
  change: fn(edit Cracker<Int>, Int) fails Unordered,
) {
  turn = 50_000
  var first_million = 0s, last_million = 0s
  for k in 0..million by turn {
    first_million += run(edit fresh, k, k + turn, change)
    last_million += run(edit behind, made + k, made + k + turn, change)
  }

  Log.line("after {made} changes, a million took {last_million}, against {first_million} at first")
  if last_million > first_million * 4 { panic("a feed slowed down as its changes waited") }
}

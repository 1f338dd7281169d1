// Checks that `live_count()` is exact, and quick enough to call after every insertion, on a hundred
// million readings and whatever changes are waiting.
import cracking { Cracker }
import ./support/checks { check }
import ./support/readings { scramble, scrambled }

const size = 100_000_000
const insertions = 40_000

// Counts after each insertion and each `look`, and returns how many readings are then live.
fn watch<E>(edit cracker: Cracker<Int>, live: Int, look: fn(edit Cracker<Int>) fails E) -> Int {
  start = Clock.monotonic()
  for k in 1..=insertions {
    cracker.insert(k)
    check(cracker.live_count() == live + k)
    look(edit cracker)
    check(cracker.live_count() == live + k)
    if Clock.monotonic() - start >= 1s { panic("counting after each insertion is too slow") }
  }

  live + insertions
}

// Only the first count after a deletion may take any time, and even that one isn't a query.
fn count_after_deletions(edit cracker: Cracker<Int>, live: Int) {
  before = cracker.stats()
  check(cracker.live_count() == live and cracker.stats() == before)
}

fn main() {
  var cracker = Cracker.new(scrambled(size))
  check(cracker.live_count() == size)
  var live = watch(edit cracker, size, (edit _) => {})

  // The second thousand find nothing left to delete.
  for k in 0..2000 { cracker.delete(size - 1 - k % 1000) }
  live -= 1000
  count_after_deletions(edit cracker, live)
  live = watch(edit cracker, live, (edit _) => {})

  // Neither the stats nor a query that merges insertions makes it search again.
  cracker.range(0, 100, _ => {})
  live = watch(edit cracker, live, (edit same) => same.range(0, 100, _ => {}))
  live = watch(edit cracker, live, (edit same) => { _ = same.stats() })

  for k in 0..32_000_000 { cracker.insert(scramble(k, size)) }
  live = watch(edit cracker, live + 32_000_000, (edit _) => {})
  for reading in [-1, size / 2] { cracker.delete(reading) }
  count_after_deletions(edit cracker, live - 1)
  check(cracker.query(:unbounded, :unbounded, found => found.size) == live - 1)
}

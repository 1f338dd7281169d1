// Checks that `stats()` is exact, and quick enough to call after every change, whatever the feed.
import cracking { Cracker }
import ./support/readings { scramble }

const changes = 40_000

// A feed's values are multiples of this.
const spacing = 801

type Feed = scattered | rising | falling | deletions | one_value | window

// Makes a feed's next change, and returns how many values its changes have then left waiting.
fn Feed.change(self, edit cracker: Cracker<Int>, k: Int) -> Int {
  (number, is_insert) = match self {
    :scattered => (scramble(k, changes), true)
    :rising => (k, true)
    :falling => (changes - k, true)
    :deletions => (scramble(k, changes), false)
    :one_value => (0, true)
    :window => if k % 4 < 3 { (k - k / 4, true) } else { (k / 4, false) }
  }

  if is_insert { cracker.insert(number * spacing) } else { cracker.delete(number * spacing) }
  match self {
    :scattered | :rising | :falling | :deletions => k + 1
    :one_value => 1
    :window => k + 1 - 2 * ((k + 1) / 4)
  }
}

// The earlier changes are to the values in between the feed's, and no query has seen them.
fn watch(feed: Feed, earlier: Size) {
  var cracker = Cracker<Int>.new([])
  for k in 0..earlier { cracker.insert(k + 1 + k / (spacing - 1)) }
  _ = cracker.stats()

  start = Clock.monotonic()
  for k in 0..changes {
    waiting = earlier + feed.change(edit cracker, k)
    stats = cracker.stats()
    if (stats.pending, stats.slots, stats.boundaries, stats.partitioned) != (waiting, 0, 0, 0) {
      panic("the stats are wrong")
    }

    if Clock.monotonic() - start >= 1s { panic("watching a feed is too slow") }
  }

  found = cracker.query(:unbounded, :unbounded, answer => answer.size)
  stats = cracker.stats()
  if stats.pending != 0 or stats.slots != found { panic("the stats are wrong after a query") }
}

fn main() {
  for feed in Feed.all {
    for earlier in [0, 100_000, 1_000_000] { watch(feed, earlier) }
  }

  watch(:scattered, 32_000_000)
}

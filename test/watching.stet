// Checks that `stats()` is exact, and quick enough to call after every change, whatever the feed.
import cracking { Cracker }

const changes = 40_000

// This shares no factor with `changes`, so its multiples are every number below that, scrambled.
const stride = 61_803_399

type Feed = scattered | rising | falling | deletions | one_value | window

// Makes a feed's next change, and returns how many values its changes have then left waiting.
fn Feed.change(self, edit cracker: Cracker<Int>, k: Int) -> Int {
  match self {
    :scattered => cracker.insert(k * stride % changes)
    :rising => cracker.insert(k)
    :falling => cracker.insert(changes - k)
    :deletions => cracker.delete(k * stride % changes)
    :one_value => cracker.insert(0)
    :window => if k % 4 < 3 { cracker.insert(k - k / 4) } else { cracker.delete(k / 4) }
  }

  match self {
    :scattered | :rising | :falling | :deletions => k + 1
    :one_value => 1
    :window => k + 1 - 2 * ((k + 1) / 4)
  }
}

// The earlier changes are to other values than the feed's, and no query has seen them.
fn watch(feed: Feed, earlier: Size) {
  var cracker = Cracker<Int>.new([])
  for k in 0..earlier { cracker.insert(-1 - k) }
  _ = cracker.stats()

  start = Clock.monotonic()
  for k in 0..changes {
    waiting = earlier + feed.change(edit cracker, k)
    stats = cracker.stats()
    if (stats.pending, stats.slots, stats.boundaries, stats.partitioned) != (waiting, 0, 0, 0) {
      panic("the stats are wrong")
    }

    if Clock.monotonic() - start >= 1s { panic("watching a feed is too slow") }
  }
}

fn main() {
  for feed in Feed.all {
    for earlier in [0, 100_000, 1_000_000] { watch(feed, earlier) }
  }
}

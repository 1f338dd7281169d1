// Checks queries and changes on the hundred million readings that the spec speaks of.
import cracking { Cracker }
import ./support/checks { check }
import ./support/readings { scrambled }

const size = 100_000_000

fn check_range(edit cracker: Cracker<Int>, low: Int, high: Int, expected: [Int]) {
  check(cracker.range(low, high, found => found.sorted()) == expected)

  before = cracker.stats()
  check(cracker.range(low, high, found => found.size) == expected.size)
  check(cracker.stats() == before)
}

fn query_at_least_cap() {
  var cracker = Cracker.new(scrambled(size), max_boundaries: 2)
  answer = cracker.range(1, size - 1, found => copy found)
  stats = cracker.stats()
  check(answer.size == size - 2 and stats.boundaries == 2)

  // Nothing is forgotten until the last split, so the table held all of these at once.
  check(stats.boundaries + stats.forgotten <= 130)
  check(cracker.range(1, size - 1, found => found == answer) and cracker.stats() == stats)
}

fn creep_and_change() {
  var cracker = Cracker.new(scrambled(size), max_boundaries: 256)
  for low in 0..100_000 by 100 {
    check_range(edit cracker, low, low + 100, List.filled_by(100, at => low + at))
  }

  // A thousand creeping queries have cost a few scans, and not a thousand.
  check(cracker.stats().partitioned < 5 * size and cracker.stats().boundaries <= 256)
  check(cracker.is_sound())

  for low in [5, size / 2, size - 3] {
    cracker.delete(low)
    for _ in 0..2 { cracker.insert(low + 2) }
    check_range(edit cracker, low, low + 3, [low + 1, low + 2, low + 2, low + 2])
    check(cracker.is_sound())
  }

  check(cracker.query(:unbounded, :unbounded, found => found.size) == size + 3)
}

fn main() {
  creep_and_change()
  query_at_least_cap()
}

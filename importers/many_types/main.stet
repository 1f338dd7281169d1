// Compares long runs with a plain list. test/many_types.sh runs this as a user's program, on nine
// kinds of reading. Unlike the tests, that runs the vector code and uses all cores.
import cracking { Bound, Cracker }
import random { Rng }
import /test/support/checks { check }

pub const size = 200_000

// A rank's changes that no query has covered yet. A deletion cancels an insertion that's waiting.
data Waiting { inserts: Int = 0, deletes: Int = 0 }

// Each reading is `make(rank)`, which rises with the rank. The plain version is a list of how many
// copies of each are live.
pub fn compare<T: Plain + Ordered>(ranks: Size, make: fn(Int) -> T) {
  for cap in [2, 300, 5000] {
    var rng = random.new(cap), copies = List.filled(ranks, 0)
    readings = List.filled_by(size, _ => {
      rank = rng.below(ranks)
      copies[rank] += 1
      make(rank)
    })

    var cracker = Cracker.new(readings, cap), waiting = List.filled(ranks, Waiting {})
    for round in 0..40 {
      (first, end) = any_range(edit rng, ranks, rng.below(4))
      share_of_inserts = [0.0, 0.5, 0.5, 1.0][rng.below(4)]
      for _ in 0..(if round == 30 { size } else { rng.below(1 << rng.below(14)) }) {
        rank = rng.between(first, end - 1)
        if rng.chance(share_of_inserts) {
          cracker.insert(make(rank))
          copies[rank] += 1
          waiting[rank].inserts += 1
        } else {
          cracker.delete(make(rank))
          copies[rank] -= Int(copies[rank] > 0)
          edit own = waiting[rank]
          if own.inserts > 0 { own.inserts -= 1 } else { own.deletes += 1 }
        }
      }

      if round % 3 == 0 { check(cracker.live_count() == copies.sum()) }
      for query in reverse 0..=cap / 50 {
        (low, high) = any_range(edit rng, ranks, if query == 0 { rng.below(3) } else { 10 })
        var expected = List<T>()
        for rank in low..high { expected.grow_by(copies[rank], make(rank)) }
        if rng.chance(0.3) {
          check_ranks(edit cracker, make(low), make(high - 1), expected, edit rng)
        }

        check_query(edit cracker, make(low), make(high - 1), expected)
        waiting[low..high].fill(Waiting {})
        if query == cap / 50 {
          check(cracker.stats().pending == waiting.count(own => own != Waiting {}))
        }
      }

      check(cracker.stats().boundaries <= cap and cracker.is_sound())
      if round % 2 == 0 { check(cracker.live_count() == copies.sum()) }
    }
  }
}

// A range that isn't empty, and whose width has been halved this many times.
fn any_range(edit rng: Rng, ranks: Size, halvings: Int) -> (Int, Int) {
  width = max(ranks >> halvings, 1)
  low = rng.between(0, ranks - width)
  (low, low + width)
}

fn check_query<T: Plain + Ordered>(edit cracker: Cracker<T>, least: T, greatest: T, expected: [T]) {
  answer = cracker.query(:including(least), :including(greatest), found => copy found)
  check(answer.sorted() == expected)

  before = cracker.stats()
  check(cracker.query(:including(least), :including(greatest), found => found == answer))
  check(cracker.stats() == before)
}

fn check_ranks<T: Plain + Ordered>(
  edit cracker: Cracker<T>,
  least: T,
  greatest: T,
  expected: [T],
  edit rng: Rng,
) {
  (low, high): (Bound<T>, Bound<T>) = (:including(least), :including(greatest))
  count = rng.between(0, expected.size)
  match rng.below(4) {
    0 => check(cracker.at_rank(low, high, count) == expected.get(count))
    1 => check(cracker.percentile(low, high, 1, 2) == expected.get((expected.size - 1) / 2))
    2 => check(cracker.least(low, high, count, found => found.sorted()) == expected[..count])
    else => check(
      cracker.greatest(low, high, count, found => found.sorted())
        == expected[expected.size - count..]
    )
  }
}

// Run by itself, this compares just integers.
fn main() { compare(size, rank => rank) }

// Short ways to make the calls that many tests make, and what several of them start from.
import /cracking { Bound, Cracker, Stats }

pub const nan = 0.0 / 0.0

// A failure for a caller's closure to fail with.
pub data TooMany {}

pub fn range_list<T: Plain + Ordered>(edit cracker: Cracker<T>, low: T, high: T) -> List<T> {
  cracker.range(low, high, found => copy found)
}

pub fn query_list<T: Plain + Ordered>(
  edit cracker: Cracker<T>,
  low: Bound<T>,
  high: Bound<T>,
) -> List<T> {
  cracker.query(low, high, found => copy found)
}

pub fn share_of_all<T: Plain + Ordered>(edit cracker: Cracker<T>, part: Int, whole: Int) -> T? {
  cracker.percentile(:unbounded, :unbounded, part, whole)
}

pub fn least_of_all<T: Plain + Ordered>(edit cracker: Cracker<T>, count: Int) -> List<T> {
  cracker.least(:unbounded, :unbounded, count, found => found.sorted())
}

pub fn greatest_of_all<T: Plain + Ordered>(edit cracker: Cracker<T>, count: Int) -> List<T> {
  cracker.greatest(:unbounded, :unbounded, count, found => found.sorted())
}

// How many readings a query has to partition.
pub fn cost_of<T: Plain + Ordered>(edit cracker: Cracker<T>, low: T, high: T) -> Int {
  before = cracker.stats().partitioned
  cracker.range(low, high, _ => {})
  cracker.stats().partitioned - before
}

// The stats, without the tallying that `stats()` would otherwise save the next query.
pub fn peek<T: Plain + Ordered>(cracker: Cracker<T>) -> Stats {
  var other = copy cracker
  other.stats()
}

// Has a boundary at each whole number from 0 to 20, and its two zeros have been set aside.
pub fn cracker_with_zeros_set_aside() -> Cracker<F64> {
  var cracker = Cracker<F64>.new([-0.0, 5.5, -1.0, 0.0])
  for bound in 0..=20 {
    _ = query_list(edit cracker, :unbounded, :excluding(F64(bound)))
  }

  for reading in [-2.0, -3.0] { cracker.insert(reading) }
  expect query_list(edit cracker, :unbounded, :excluding(0.0)).sorted() == [-3.0, -2.0, -1.0]
  cracker
}

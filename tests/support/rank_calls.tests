// A call by rank as data, so that a test can draw one at random.
import random
import /cracking { Bound, Cracker }

pub type RankCall = at_rank(Int) | percentile(Int, Int) | least(Int) | greatest(Int)

pub fn any_rank_call(edit rng: random.Rng, size: Size) -> RankCall {
  whole = rng.between(1, [10, 1000, 1_000_000_000][rng.below(3)])
  match rng.below(4) {
    0 => :at_rank(rng.between(-1, size))
    1 => :percentile(rng.between(0, whole), whole)
    2 => :least(rng.between(0, size + 1))
    else => :greatest(rng.between(0, size + 1))
  }
}

pub fn RankCall.make<T: Plain + Ordered>(
  self,
  edit cracker: Cracker<T>,
  low: Bound<T>,
  high: Bound<T>,
) -> List<T> {
  match self {
    :at_rank(rank) => [cracker.at_rank(low, high, rank)].filter_map(found => found)
    :percentile(part, whole) =>
      [cracker.percentile(low, high, part, whole)].filter_map(found => found)
    :least(count) => cracker.least(low, high, count, found => copy found)
    :greatest(count) => cracker.greatest(low, high, count, found => copy found)
  }
}

// The plain answer, out of the range's readings in rising order.
pub fn RankCall.answer<T: Plain + Ordered>(self, rising: [T]) -> List<T> {
  var answer = List<T>()
  for rank, reading in rising {
    is_wanted = match self {
      :at_rank(wanted) => rank == wanted
      :percentile(part, whole) => answer.is_empty() and (rank + 1) * whole >= part * rising.size
      :least(count) => rank < count
      :greatest(count) => rising.size - rank <= count
    }

    if is_wanted { answer.push(reading) }
  }

  answer
}

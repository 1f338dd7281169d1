// What a call by rank seeks, among a range's readings as they would be in rising order.
part proofs/ranks

pub const max_whole = 1_000_000_000

pub data Share { part: Int, whole: Int } where 1 <= whole <= max_whole and 0 <= part <= whole

pub type Count = Int where it >= 0

pub type Goal = rank(Int) | share(Share) | least(Count) | greatest(Count)

// Whether it's enough to divide the readings below the rank from the rest.
pub fn Goal.is_edge(self) -> Bool { self is :least(_) | :greatest(_) }

// The rank that has to be found among this many readings, if there's one.
pub fn Goal.rank_among(self, size: Size) -> Int? {
  claim result == @rank_in(size)

  rank = match self {
    :rank(given) => given
    :share(Share { part, whole }) => max(size.mul_div(part, whole, :ceiling) else never, 1) - 1
    :least(count) => count
    :greatest(count) => size - count
  }

  // An edge at either end has nothing to divide.
  if Int(@is_edge()) <= rank < size { rank } else { none }
}

// The answer, out of readings that have been divided at that rank.
pub fn Goal.pick<T: Plain>(self, readings: [T]) -> [T] {
  claim identical(result, @picked(readings))

  match self {
    :rank(_) | :share(_) => {
      rank = @rank_among(readings.size) else return []
      readings[rank..rank + 1]
    }
    :least(count) => readings.first_items(count)
    :greatest(count) => readings.last_items(count)
  }
}

// What a call by rank seeks, among a range's readings as they would be in rising order.

pub const max_whole = 1_000_000_000

pub data Share { part: Int, whole: Int } where 1 <= whole <= max_whole and 0 <= part <= whole

pub type Goal = rank(Int) | share(Share)

// The rank that has to be found among this many readings, if there's one.
pub fn Goal.rank_among(self, size: Size) -> Int? {
  rank = match self {
    :rank(given) => given
    :share(Share { part, whole }) => max(size.mul_div(part, whole, :ceiling) else never, 1) - 1
  }

  if 0 <= rank < size { rank } else { none }
}

// What a call by rank seeks, among a range's readings as they would be in rising order.

pub type Goal = | rank(Int)

// The rank that has to be found among this many readings, if there's one.
pub fn Goal.rank_among(self, size: Size) -> Int? {
  match self {
    :rank(rank) => if 0 <= rank < size { rank } else { none }
  }
}

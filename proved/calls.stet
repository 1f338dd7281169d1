// A user's calls as data, and the functions that make them through the package's public methods.
part of proved

// A call of `query` or of `range`.
pub type Query<T: Plain + Ordered> = between(Bound<T>, Bound<T>) | range(T, T)

// What a call of `at_rank`, `percentile`, `least` or `greatest` asks of its range.
pub type Question = at_rank(Int) | percentile(Int, Int) | least(Int) | greatest(Int)

pub data RankCall<T: Plain + Ordered> { low: Bound<T>, high: Bound<T>, question: Question }

// An abandoned call is one whose closure fails.
pub type Call<T: Plain + Ordered> =
  | insert(T)
  | delete(T)
  | ask(Query<T>)
  | abandon(Query<T>)
  | ask_by_rank(RankCall<T>)
  | abandon_by_rank(RankCall<T>)
  | stats
  | live_count

data Abandoned {}

fn abandon<T: Plain>(_found: [T]) { fail Abandoned {} }

inline fn ask<T: Plain + Ordered, R: Owned, E>(
  edit cracker: Cracker<T>,
  query: Query<T>,
  use_answer: fn([T]) -> R fails E,
) -> R {
  match query {
    :between(low, high) => cracker.query(low, high, use_answer)
    :range(low, high) => cracker.range(low, high, use_answer)
  }
}

// For a call that returns one reading or none, `use_answer` is lent a list of just that.
inline fn ask_by_rank<T: Plain + Ordered, R: Owned, E>(
  edit cracker: Cracker<T>,
  call: RankCall<T>,
  use_answer: fn([T]) -> R fails E,
) -> R {
  RankCall { low, high, question } = call
  found = match question {
    :at_rank(rank) => cracker.at_rank(low, high, rank)
    :percentile(part, whole) => cracker.percentile(low, high, part, whole)
    :least(count) => return cracker.least(low, high, count, use_answer)
    :greatest(count) => return cracker.greatest(low, high, count, use_answer)
  }

  if found is some(reading) { use_answer([reading]) } else { use_answer([]) }
}

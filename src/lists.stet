// Lemmas about lists, which the proofs of several modules share.

// Reordering a stretch of a list reorders the list.
pub proof fn reordered_within<T: Exact>(now: [T], was: [T], start: Int, end: Int) {
  require now.size == was.size, 0 <= start <= end <= now.size
  require identical(now[..start], was[..start]), identical(now[end..], was[end..])
  require is_permutation(now[start..end], was[start..end])
  claim is_permutation(now, was)
}

// Whether nothing has changed outside of `start..end`.
pub spec fn are_same_outside<T: Exact>(now: [T], was: [T], start: Int, end: Int) -> Bool {
  now.size == was.size
    and every at in 0..was.size { start <= at < end or identical(now[at], was[at]) }
}

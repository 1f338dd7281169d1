// Binary search with no branch that depends on the data.

// The items that are below come first, and this returns how many there are.
pub inline fn count_below<T: Plain>(items: [T], is_below: fn(T) -> Bool) -> Int {
  claim 0 <= result <= items.size
  claim if are_below_first(items, is_below) {
    every i in 0..items.size { is_below(items[i]) == (i < result) }
  }

  if items.is_empty() { return 0 }
  var first = 0, candidates = items.size
  while candidates > 1 {
    invariant if are_below_first(items, is_below) {
      (first == 0 or is_below(items[first]))
        and every i in first + candidates..items.size { not is_below(items[i]) }
    }

    half = candidates >> 1
    first += half & -Int(is_below(items[first + half]))
    candidates -= half
  }

  first + Int(is_below(items[first]))
}

pub spec fn are_below_first<T: Plain>(items: [T], is_below: fn(T) -> Bool) -> Bool {
  every j in 0..items.size {
    every i in 0..j { is_below(items[i]) or not is_below(items[j]) }
  }
}

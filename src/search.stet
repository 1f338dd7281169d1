// Binary search with no branch that depends on the data.

// The items that are below come first, and this returns how many there are.
pub inline fn count_below<T: Plain>(items: [T], is_below: fn(T) -> Bool) -> Int {
  if items.is_empty() { return 0 }
  var first = 0, candidates = items.size
  while candidates > 1 {
    half = candidates >> 1
    first += half & -Int(is_below(items[first + half]))
    candidates -= half
  }

  first + Int(is_below(items[first]))
}

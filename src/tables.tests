import random

fn expect_holds(sorted: Table<Int, Int>, keys: [Int]) {
  expect sorted.size == keys.size and sorted.is_sound()
  var at = sorted.start()
  for key in keys {
    expect sorted.key(at) == key and sorted.value(at) == -key and sorted.seek(key) == at
    expect sorted.previous(sorted.next(at)) == at
    at = sorted.next(at)
  }

  expect at == sorted.end() and sorted.key(at) is none
}

test "a table of several blocks agrees with a sorted list" (seed: u32) {
  var rng = random.new(seed), sorted = Table<Int, Int>.new(), keys = List<Int>()
  for _ in 0..5 {
    for _ in 0..rng.below(400) {
      key = rng.below(2000)
      at = sorted.seek(key)
      if sorted.key(at) != key { sorted.insert(at, key, -key) }
      keys.push(key)
    }

    keys.sort()
    keys.dedup()
    expect_holds(sorted, keys)

    low = rng.between(-200, 2000)
    high = low + rng.below(1 << rng.between(4, 12))
    removed = sorted.remove_range(sorted.seek(low), sorted.seek(high))
    expect removed.map(entry => entry.key) == keys.filter(key => low <= key < high)
    keys.retain(key => key < low or key >= high)
    expect_holds(sorted, keys)

    sorted.keep_only(keys.map(key => key % 5 != low % 5))
    keys.retain(key => key % 5 != low % 5)
    expect_holds(sorted, keys)
  }
}

test "a removal can start or end at the edge of a block" {
  edges = [0, 1, 15, 16, 31, 32, 63, 64, 65, 128, 192, 299, 300]
  for low in edges {
    for high in edges.filter(edge => edge >= low) {
      var sorted = Table<Int, Int>.new()
      keys = List.filled_by(300, key => key)
      for key in keys { sorted.insert(sorted.end(), key, -key) }
      expect sorted.remove_range(sorted.seek(low), sorted.seek(high)).size == high - low
      expect_holds(sorted, keys.filter(key => key < low or key >= high))
    }
  }
}

test "a key is found again from where it was before any number of insertions" (seed: u32) {
  var rng = random.new(seed), sorted = Table<Int, Int>.new()
  for round in 1..6 {
    places = List.filled_by(100 * round, key => sorted.seek(key))
    for _ in 0..rng.below(200) {
      key = rng.below(100 * round)
      at = sorted.seek(key)
      if sorted.key(at) != key { sorted.insert(at, key, -key) }
    }

    for key, stale in places { expect sorted.seek_again(key, stale) == sorted.seek(key) }
  }
}

test "damage to a table is noticed" {
  var sorted = Table<Int, Int>.new()
  for key in 0..100 { sorted.insert(sorted.end(), key, -key) }
  expect sorted.is_sound()

  // A Table's claims rule out most of these, so the damage is done to copies of its parts.
  var blocks = copy sorted.blocks, last_keys = copy sorted.last_keys, size = sorted.size
  match each(0..4) {
    0 => size += 1
    1 => last_keys[1] += 1
    2 => blocks[1][0].key = 0
    else => blocks.push([])
  }

  expect not are_sound(blocks, last_keys, size)
}

test "a key is found even from a place that's past it" {
  var sorted = Table<Int, Int>.new()
  for key in 0..100 { sorted.insert(sorted.end(), key, -key) }
  for key in 0..100 {
    for later in key..=100 {
      expect sorted.seek_again(key, sorted.seek(later)) == sorted.seek(key)
    }
  }
}

// Checks that creeping queries stay cheap on large arrays, at the least cap that promises it.
import cracking { BoundaryCap, Cracker }

const queries = 1000

// Without random splits, the queries would scan the array about 500 times over.
const most_scans = 50

// This shares no factor with the sizes, so its multiples are every number below one, scrambled.
const stride = 61_803_399

type Direction = up | down | inward | outward

fn Direction.position(self, step: Int) -> Int {
  match self {
    :up => step
    :down => queries - 1 - step
    :inward => if step % 2 == 0 { step / 2 } else { queries - 1 - step / 2 }
    :outward => if step % 2 == 0 { queries / 2 + step / 2 } else { queries / 2 - 1 - step / 2 }
  }
}

fn creep(size: Size, width: Int, direction: Direction, seed: u64, cap: BoundaryCap = 16) {
  var cracker = Cracker.new(List.filled_by(size, at => at * stride % size), cap, seed)
  spacing = min(size / queries, (size - width) / (queries - 1))
  for step in 0..queries {
    low = direction.position(step) * spacing
    if cracker.range(low, low + width, found => found.size) != width { panic("a wrong answer") }
  }

  if cracker.stats().partitioned > most_scans * size { panic("creeping queries cost too much") }
}

fn main() {
  for direction in Direction.all {
    for seed in 0..8 {
      creep(1_000_000, if seed < 4 { 10 } else { 1000 }, direction, u64(seed))

      // A wide window's two ends creep in different places.
      places = if direction is :up | :down { 2 } else { 4 }
      creep(1_000_000, 250_007, direction, u64(seed), cap: 8 * places)
    }

    creep(10_000_000, 10_000, direction, 0)
  }

  creep(100_000_000, 100_000, :up, 0)
}

// Rule 4: the table keeps to its cap. These also check which boundaries it forgets, and how many.
import random
import /cracking { Cracker, Stats }
import /src/pieces
import /test/support/readings { scrambled, shuffled }
import ./support/crackers { cost_of, query_list }
import ./support/runs { expect_fair_share_kept }

test "the table stays within 128 of its cap, even on readings that were made to fool the seed" {
  seed = each(u64(0), 1)
  readings = pieces.hostile_readings(200, seed)
  var cracker = Cracker.new(readings, max_boundaries: 2, seed: seed)
  expect query_list(edit cracker, :including(-1), :unbounded).sorted() == readings.sorted()

  // Nothing is forgotten until the last split, so the table held all of these at once.
  Stats { boundaries, forgotten, random_splits, .. } = cracker.stats()
  expect boundaries <= 2 and boundaries + forgotten <= 2 + 128
  expect random_splits > 50
}

test "a call by rank stays within 128 of the cap too, when its bound has used up the splits" {
  readings = pieces.hostile_readings(200, 0)
  var cracker = Cracker.new(readings, max_boundaries: 2)
  expect cracker.at_rank(:including(-1), :unbounded, 700) == readings.sorted()[700]

  Stats { boundaries, forgotten, random_splits, .. } = cracker.stats()
  expect boundaries <= 2 and boundaries + forgotten <= 2 + 128
  expect random_splits > 50
}

test "a range that stays in use is remembered, and one that doesn't is forgotten" {
  var cracker = Cracker.new(shuffled(10_000), max_boundaries: 32), rng = random.new(1)
  _ = cost_of(edit cracker, 2000, 2100)
  _ = cost_of(edit cracker, 7000, 7100)
  for _ in 0..300 {
    low = rng.below(10_000)
    _ = cost_of(edit cracker, low, low + 7)
    expect cost_of(edit cracker, 7000, 7100) == 0
    expect cracker.stats().boundaries <= 32
  }

  expect cost_of(edit cracker, 2000, 2100) > 0
  expect cracker.stats().boundaries >= 16 and cracker.stats().forgotten > 500
}

test "an old boundary between large pieces outlasts newer ones between tiny pieces" {
  var cracker = Cracker.new(shuffled(10_000), max_boundaries: 32)
  _ = cost_of(edit cracker, 200, 5000)
  for low in 0..199 { _ = cost_of(edit cracker, low, low + 1) }
  expect cracker.stats().forgotten > 150
  expect cost_of(edit cracker, 200, 5000) == 0
}

test "the query that takes the table over a cap of 400 forgets only part of it" {
  var cracker = Cracker.new(scrambled(1000), max_boundaries: 400)
  for high in 2..=800 by 2 {
    cracker.query(:unbounded, :excluding(high), _ => {})
  }

  expect cracker.stats() is Stats { boundaries: 400, forgotten: 0, .. }
  cracker.query(:unbounded, :excluding(802), _ => {})
  expect 280 <= cracker.stats().boundaries <= 400
}

test "a table whose boundaries are all equally useful doesn't lose them all at once" {
  var cracker = Cracker<Int>.new([], max_boundaries: 400)
  for high in 0..401 {
    cracker.query(:unbounded, :excluding(high), _ => {})
  }

  expect 280 <= cracker.stats().boundaries <= 400
}

test "a query over any cap forgets about a quarter, whatever the readings" (seed: u32) {
  var rng = random.new(seed)
  cap = rng.between(2, 1 << rng.between(5, 10))
  values = 1 << rng.below(14)
  readings = List.filled_by(rng.below(1 << rng.below(13)), _ => rng.below(values))
  var cracker = Cracker.new(readings, cap, seed)
  is_sweep = rng.chance(0.5)
  for step in 0..cap {
    before = cracker.stats()
    low = if is_sweep { 2 * step } else { rng.below(8 * cap) }
    cracker.range(low, low + 1, _ => {})
    Stats { boundaries, forgotten, .. } = cracker.stats()
    expect_fair_share_kept(boundaries + forgotten - before.forgotten, boundaries, cap)
  }
}

import random

test "each piece ends up in its place, with the readings that it kept and gained" (seed: u32) {
  var rng = random.new(seed), slots = List<Int>(), plans = List<Plan<Int>>()
  var expected = List<List<Int>>(), bounds: List<Int> = [rng.below(4)]
  (most_lost, most_gained) = (rng.below(4), rng.below(4))
  for _ in 0..=rng.below(6) {
    var plan = Plan<Int>.new()

    // Large pieces let plans go side by side, and a plan of tiny ones can be spilled entirely.
    largest = if rng.chance(0.5) { 2 } else { 300 }
    for _ in 0..=rng.below(4) {
      (start, kept) = (slots.size, rng.between(0, largest))
      for _ in 0..kept + rng.between(0, most_lost) { slots.push(slots.size) }
      gained = List.filled_by(rng.between(0, most_gained), _ => -1 - rng.below(1_000_000))
      plan.add_piece(start, slots.size, kept, (edit arrivals) => arrivals.extend(gained))
      expected.push((gained + slots[start..start + kept]).sorted())
    }

    bounds.push(bounds[plans.size] + plan.size)
    plans.push(plan)
  }

  _ = carry_out(edit slots, plans, bounds)
  var start = bounds[0]
  for readings in expected.filter(piece => not piece.is_empty()) {
    expect slots[start..start + readings.size].sorted() == readings
    start += readings.size
  }
}

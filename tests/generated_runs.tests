// Rules 1 to 6, 10 and 11 together, checked against the plain version after every call of a run.
import ./support/runs { Run, expect_same_as_plain }

test "a small array agrees with the plain version" (seed: u32, size: u8, highest: u8, room: u8) {
  expect_same_as_plain(Run { seed, size, highest, cap: 2 + Int(room), steps: 60 }, rank => rank)
}

test "floats and tuples agree too" (seed: u32, size: u8, highest: u8, room: u8) {
  run = Run { seed, size, highest, cap: 2 + Int(room), steps: 20 }

  // Two of the ranks are 0.0 and -0.0.
  expect_same_as_plain(run, rank => if rank == 1 { -0.0 } else { F64(rank / 2 * (rank - 5)) })
  expect_same_as_plain(run, rank => (F64(rank / 4), rank % 4))
}

test "an array large enough for random splits agrees too" (seed: u32, bits: u8, room: u8) {
  run = Run { seed, size: 3000, highest: 1 << (bits % 14), cap: 2 + Int(room), steps: 8 }
  expect_same_as_plain(run, rank => rank)
}

test "calls by rank agree too, among queries" (seed: u32, size: u8, highest: u8, room: u8) {
  cap = 2 + Int(room >> (seed % 8))
  run = Run { seed, size, highest, cap, steps: 20, has_rank_calls: true }
  expect_same_as_plain(run, rank => rank)
  expect_same_as_plain(run, rank => if rank == 1 { -0.0 } else { F64(rank / 2 * (rank - 5)) })
  expect_same_as_plain(run, rank => (F64(rank / 4), rank % 4))
}

test "calls by rank agree in an array large enough for random splits" (
  seed: u32,
  bits: u8,
  room: u8,
) {
  cap = 2 + Int(room >> (seed % 8))
  run = Run { seed, size: 3000, highest: 1 << (bits % 14), cap, steps: 6, has_rank_calls: true }
  expect_same_as_plain(run, rank => rank)
}

test "a long run agrees too, with enough boundaries to fill several blocks of the table" {
  set_time_limit(120s)
  run = Run {
    seed: each(1, 2),
    size: 500,
    highest: 1000,
    cap: 400,
    steps: 800,
    has_rank_calls: each(false, true),
  }

  expect_same_as_plain(run, rank => rank)
}

test "so does an array that's partitioned in parallel, with thousands of changes waiting" {
  set_time_limit(120s)
  run = Run {
    seed: 1,
    size: 30_000,
    highest: 40_000,
    cap: 64,
    steps: 12,
    burst: 8192,
    has_rank_calls: each(false, true),
  }

  expect_same_as_plain(run, rank => rank)
}

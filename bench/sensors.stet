// Times a day in the life of a hundred million sensor readings that follow a bell curve: first
// queries, busy regions, creeping, a live feed and a backlog of changes.
import cracking { Bound, Cracker }
import random { Rng }

// A hundred million readings at this scale round to about 60,000 different integers.
const standard_deviation = 7000.0

// Places in the array are given as the share of the readings that are below them.
const busy_regions = [0.08, 0.31, 0.5, 0.57, 0.93]
const busy_region_width = 0.01
const quiet_region = 0.7
const bands = [(0.05, 0.35), (0.25, 0.75), (0.45, 0.55), (0.4, 0.8), (0.7, 0.9)]

// The bell curve, as a sorted sample of it.
type Curve { values: List<F64> }

fn Curve.new() -> Curve {
  var rng = random.new(3)
  Curve { values: List.filled_by(100_000, _ => standard_deviation * rng.normal()).sorted() }
}

// The value that has this share of the readings below it. Going by every 200th sample smooths out
// their noise.
fn Curve.value_at(self, share: F64) -> F64 {
  step = 200
  position = share * F64(@values.size / step)
  below = position.floor().to_int_clamped(0, @values.size / step - 1)
  (low, high) = (@values[below * step], @values[min((below + 1) * step, @values.size - 1)])
  low + (high - low) * (position - F64(below))
}

// An endless stream of readings. A second one repeats the first, and so gives the oldest.
type Sensor { rng: Rng = random.new(1), row: Int = 0 }

fn Sensor.read<T: Plain>(edit self, count: Size, make: fn(F64, Int) -> T) -> List<T> {
  List.filled_by(count, _ => {
    @row += 1
    make(standard_deviation * @rng.normal(), @row)
  })
}

// `found` and `total` are of all the answers so far, and have to be the same in every build.
type Progress { start: MonotonicTime, lap: MonotonicTime, found: Int = 0, total: F64 = 0.0 }

fn Progress.report(edit self, phase: Str) {
  now = Clock.monotonic()
  elapsed = "{(now - @lap).ms()}".pad_start(6)
  Console.print("{phase.pad_end(16)}{elapsed} ms   found {@found}, sum {(@total / 1e6).round()}e6")
  @lap = now
}

fn run<T: Plain + Ordered>(size: Size, make: fn(F64, Int) -> T, sum: fn([T]) -> F64) {
  curve = Curve.new()
  var newest = Sensor {}, oldest = Sensor {}, rng = random.new(2)
  readings = newest.read(size, make)
  one_reading = 1.0 / F64(size)

  var progress = Progress { start: Clock.monotonic(), lap: Clock.monotonic() }
  var cracker = Cracker.new(readings)
  progress.report("handing over")

  for number in 0..100 {
    width = 0.5 * (2000.0 * one_reading).pow(rng.float())
    low = rng.float() * (1.0 - width)
    (from, to) = match number % 10 {
      3 => (Bound<T>.unbounded, bounds(curve, 0.0, width, make).1)
      7 => (bounds(curve, 1.0 - width, 1.0, make).0, Bound<T>.unbounded)
      else => bounds(curve, low, low + width, make)
    }

    progress.found += cracker.query(from, to, found => found.size)
  }

  progress.report("first queries")

  var recent = [narrow_query(edit rng, one_reading); 16]
  for _ in 0..200_000 {
    slot = rng.below(recent.size)
    if rng.chance(0.9) { recent[slot] = narrow_query(edit rng, one_reading) }
    progress.add_up(edit cracker, bounds(curve, recent[slot].0, recent[slot].1, make), sum)
  }

  progress.report("narrow queries")

  for step in 0..50_000 {
    low = quiet_region + 0.1 * F64(step) / 50_000.0
    progress.add_up(edit cracker, bounds(curve, low, low + 3000.0 * one_reading, make), sum)
  }

  progress.report("creeping")

  for _ in 0..200 {
    for reading in newest.read(1000, make) { cracker.insert(reading) }
    for reading in oldest.read(1000, make) { cracker.delete(reading) }
    for _ in 0..20 {
      (low, high) = narrow_query(edit rng, one_reading)
      progress.add_up(edit cracker, bounds(curve, low, high, make), sum)
    }

    (low, high) = bands[rng.below(bands.size)]
    (from, to) = bounds(curve, low, high, make)
    progress.found += cracker.query(from, to, found => found.size)
  }

  progress.report("live feed")

  for _ in 0..1000 {
    for reading in newest.read(1000, make) { cracker.insert(reading) }
    for reading in oldest.read(1000, make) { cracker.delete(reading) }
  }

  progress.report("backlog")

  for _ in 0..1000 {
    (low, high) = narrow_query(edit rng, one_reading)
    progress.add_up(edit cracker, bounds(curve, low, high, make), sum)
  }

  progress.report("narrow queries")
  progress.found += cracker.query(:unbounded, :unbounded, found => found.size)
  progress.report("everything")
  Console.print("{"in all".pad_end(16)}{"{(progress.lap - progress.start).ms()}".pad_start(6)} ms")
  Console.print("{cracker.stats()}")
}

// Covers 2,000 to 4,000 readings, and four times in five is in a busy region.
fn narrow_query(edit rng: Rng, one_reading: F64) -> (F64, F64) {
  low = if rng.chance(0.8) {
    busy_regions[rng.below(busy_regions.size)] + busy_region_width * rng.float()
  } else {
    rng.float()
  }

  (low, low + F64(rng.between(2000, 4000)) * one_reading)
}

// Where both ends round to one integer, this asks for that integer's few thousand copies.
fn bounds<T: Plain + Ordered>(
  curve: Curve,
  low: F64,
  high: F64,
  make: fn(F64, Int) -> T,
) -> (Bound<T>, Bound<T>) {
  (from, to) = (make(curve.value_at(low), 0), make(curve.value_at(high), 0))
  (:including(from), if from == to { :including(to) } else { :excluding(to) })
}

fn Progress.add_up<T: Plain + Ordered>(
  edit self,
  edit cracker: Cracker<T>,
  range: (Bound<T>, Bound<T>),
  sum: fn([T]) -> F64,
) {
  (count, total) = cracker.query(range.0, range.1, found => (found.size, sum(found)))
  @found += count
  @total += total
}

fn rounded(value: F64) -> Int { value.round().to_int() else panic("a reading is finite") }

fn main() -> u8 {
  args = Env.args()
  size = if args.get(1) is some(given) { given.to_int() } else { 100_000_000 }
  if size is some(count) and count >= 10_000 and args.first() is some(kind) {
    match kind {
      "ints" => run(count, (value, _) => rounded(value), found => F64(found.sum()))
      "floats" => run(count, (value, _) => value, found => found.sum())
      "pairs" => run(count, (value, row) => (value, row), found => found.sum(pair => pair.0))
      else => return usage()
    }

    return 0
  }

  usage()
}

fn usage() -> u8 {
  Log.line("usage: sensors ints|floats|pairs [READINGS], with at least 10000 readings")
  2
}

// Times each kind of workload, on a hundred million readings or on the number that's given.
import cracking { Cracker }
import random { Rng }

// How many values a narrow query covers.
const width = 1000

// The readings start as the numbers below `size`, shuffled. `copies` counts the live copies of
// each, so that answers can be checked at any size.
type Trial { cracker: Cracker<Int>, copies: List<u32>, rng: Rng }

fn Trial.new(readings: [Int]) -> Trial {
  Trial {
    cracker: Cracker.new(copy readings),
    copies: List.filled(readings.size, 1),
    rng: random.new(2),
  }
}

fn Trial.any_value(edit self) -> Int { @rng.below(@copies.size) }

fn Trial.insert(edit self, reading: Int) {
  @cracker.insert(reading)
  @copies[reading] += 1
}

fn Trial.delete(edit self, reading: Int) {
  @cracker.delete(reading)
  if @copies[reading] > 0 { @copies[reading] -= 1 }
}

fn Trial.query(edit self, low: Int, count: Int = width) {
  @cracker.range(low, low + count, _ => {})
}

// Panics unless a query finds exactly the live readings.
fn Trial.verify(edit self, low: Int, high: Int) {
  var found = List<u32>.filled(high - low, 0)
  @cracker.range(low, high, answer => {
    for reading in answer { found[reading - low] += 1 }
  })

  if found != @copies[low..high] { panic("a query's answer is wrong") }
}

fn Trial.time<E>(edit self, name: Str, count: Int, step: fn(edit Trial, Int) fails E) {
  start = Clock.monotonic()
  for number in 0..count { step(edit self, number) }
  report(name, count, Clock.monotonic() - start)

  low = @rng.below(@copies.size - width)
  if count > 1 { @verify(low, low + width) }
}

fn report(name: Str, count: Int, elapsed: Duration) {
  micros = (F64(elapsed.micros()) / F64(count)).to_fixed(2)
  Console.print("{name.pad_end(44)}{count.with_commas().pad_start(10)} x {micros.pad_start(11)} us")
}

fn scattered_queries(edit run: Trial, many: Int) {
  size = run.copies.size
  run.time("first query", 1, (edit trial, _) => trial.query(size / 2))
  for count in [100, many / 100, many, many] {
    run.time("more scattered queries", count, (edit trial, _) => trial.query(trial.any_value()))
  }

  run.time("one query, repeated", many, (edit trial, _) => trial.query(size / 2))
}

fn changes(edit run: Trial, many: Int) {
  size = run.copies.size
  run.time("insert anywhere, and query there", many / 20, (edit trial, _) => {
    reading = trial.any_value()
    trial.insert(reading)
    trial.query(reading - width / 2)
  })

  run.time("insert at one spot, and query there", many / 20, (edit trial, _) => {
    trial.insert(size / 3 + trial.rng.below(width))
    trial.query(size / 3)
  })

  run.time("insert, query there, query half the array", many / 1000, (edit trial, _) => {
    reading = trial.any_value()
    trial.insert(reading)
    trial.query(reading - width / 2)
    trial.query(trial.any_value() / 2, size / 2)
  })

  run.time("delete anywhere, and query there", many / 20, (edit trial, _) => {
    reading = trial.any_value()
    trial.delete(reading)
    trial.query(reading - width / 2)
  })
}

fn bulk_changes(edit run: Trial, many: Int) {
  size = run.copies.size
  run.time("insert, left pending", many, (edit trial, _) => trial.insert(trial.any_value()))
  run.time("delete, left pending", many, (edit trial, _) => trial.delete(trial.any_value()))
  run.time("one query that merges all of those", 1, (edit trial, _) => trial.query(0, size))
  run.verify(0, size)
}

fn Trial.count(edit self) { _ = @cracker.live_count() }

fn counts(edit run: Trial, many: Int) {
  // Counting from scratch is timed below.
  run.count()
  run.time("insert, and count", many, (edit trial, _) => {
    trial.insert(trial.any_value())
    trial.count()
  })

  run.cracker.query(:unbounded, :unbounded, _ => {})
  for deletions in [1, 1000, many] {
    for _ in 0..deletions { run.delete(run.any_value()) }
    run.time(
      "count after {deletions.with_commas()} more deletions",
      1,
      (edit trial, _) => trial.count(),
    )
  }

  if run.cracker.live_count() != run.copies.sum(copies => Int(copies)) {
    panic("the count is wrong")
  }
}

fn Trial.percentile(edit self, part: Int, whole: Int) {
  _ = @cracker.percentile(:unbounded, :unbounded, part, whole)
}

fn ranks(edit run: Trial, many: Int) {
  run.time("first median", 1, (edit trial, _) => trial.percentile(1, 2))
  run.time("one median, repeated", many, (edit trial, _) => trial.percentile(1, 2))
  run.time("the 100 greatest", 1, (edit trial, _) => {
    trial.cracker.greatest(:unbounded, :unbounded, 100, _ => {})
  })

  run.time("1,000 insertions, and the median", 100, (edit trial, _) => {
    for _ in 0..1000 { trial.insert(trial.any_value()) }
    trial.percentile(1, 2)
  })

  run.time("1,000 insertions, and a query of everything", 100, (edit trial, _) => {
    for _ in 0..1000 { trial.insert(trial.any_value()) }
    trial.cracker.query(:unbounded, :unbounded, _ => {})
  })

  run.time("percentiles in order", 1000, (edit trial, step) => trial.percentile(step + 1, 1000))
}

fn main() -> u8 {
  size = match Env.args() {
    [] => 100_000_000
    [given] if given.to_int() is some(count) and count >= 100_000 => count
    else => {
      Log.line("usage: bench [READINGS], with at least 100000 readings")
      return 2
    }
  }

  many = size / 100
  var readings = List.filled_by(size, at => at), rng = random.new(1)
  rng.shuffle(edit readings)

  Console.print("One array, through scattered queries and then changes")
  var run = Trial.new(readings)
  scattered_queries(edit run, many)
  changes(edit run, many)
  bulk_changes(edit run, many)
  counts(edit run, many)

  Console.print("A new array")
  run = Trial.new(readings)
  run.time(
    "creeping from end to end",
    size / width,
    (edit trial, step) => trial.query(step * width),
  )

  Console.print("A new array")
  run = Trial.new(readings)
  bulk_changes(edit run, many)

  Console.print("A new array")
  run = Trial.new(readings)
  ranks(edit run, many)

  Console.print("A new array")
  run = Trial.new(readings)
  counts(edit run, many)

  Console.print("For comparison")
  start = Clock.monotonic()
  readings.sort()
  report("sorting the readings", 1, Clock.monotonic() - start)
  if readings.is_sorted() { 0 } else { 1 }
}

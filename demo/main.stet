// Asks about a million unsorted temperatures, and shows how each question makes the next cheaper.
import cracking { Cracker }
import random

fn ask(edit temperatures: Cracker<F64>, low: F64, high: F64) {
  before = temperatures.stats().partitioned
  count = temperatures.range(low, high, found => found.size)
  work = temperatures.stats().partitioned - before
  Console.print("{low} to {high}: found {count.with_commas()}, partitioned {work.with_commas()}")
}

fn main() {
  var rng = random.new(1)
  var temperatures = Cracker.new(List.filled_by(1_000_000, _ => 50.0 * rng.float() - 10.0))

  ask(edit temperatures, 15.0, 25.0)
  ask(edit temperatures, 20.0, 21.0)
  ask(edit temperatures, 20.5, 20.6)
  ask(edit temperatures, 20.5, 20.6)

  temperatures.insert(20.55)
  temperatures.insert(-3.0)
  Console.print("Inserted 20.55 and -3. Changes waiting: {temperatures.stats().pending}")
  ask(edit temperatures, 20.5, 20.6)
  Console.print("Changes waiting: {temperatures.stats().pending}")
}

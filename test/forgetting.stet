// Checks that a query forgets about a quarter of the boundaries, at caps too large for a test.
import cracking { BoundaryCap, Cracker, default_max_boundaries }
import ./support/readings { scramble }

const values = 4_000_000

fn overflow(cap: BoundaryCap, size: Size) {
  var cracker = Cracker.new(List.filled_by(size, k => scramble(k, values)), cap)
  for k in 0..2 * cap {
    before = cracker.stats().forgotten
    cracker.query(:unbounded, :excluding(scramble(k, values)), _ => {})
    after = cracker.stats()
    forgotten = after.forgotten - before
    wanted = after.boundaries + forgotten
    if wanted > cap and not (wanted / 8 <= forgotten <= wanted / 4 + 1) {
      panic("a query forgot too much or too little")
    }
  }

  if cracker.stats().forgotten == 0 { panic("the table never reached its cap") }
}

fn main() {
  for cap in [5000, default_max_boundaries, 500_000] {
    for size in [values, 1000, 0] { overflow(cap, size) }
  }
}

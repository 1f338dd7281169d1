// The array together with its waiting changes. Its claim is what the other modules' proofs require,
// so that a program which imports the package has nothing to prove.
import parallel
import ./counting { copies }
import ./cuts { Range }
import ./pending { Pending }
import ./pieces { BoundaryCap, Pieces }
import ./tables { Span }
import ./tallies { Step }

pub type Array<T: Plain + Ordered> {
  pub readonly pieces: Pieces<T>,
  pub readonly pending: Pending<T>,
}
  claim @pieces.is_valid() and @pending.is_valid()

// Returns none if a reading is NaN.
pub fn Array.of(take readings: List<T>, max_boundaries: BoundaryCap, seed: u64) -> Array<T>? {
  claim (result is none) == any reading in readings { reading != reading }

  if has_unordered(readings) { return none }
  Array { pieces: Pieces.new(readings, max_boundaries, seed), pending: Pending.new() }
}

pub inline fn Array.record(edit self, step: Step<T>) {
  require step.value == step.value

  @pending.record(step)
}

// Brings the live readings in a range together, in one slice.
pub fn Array.gather(edit self, range: Range<T>) -> Span {
  require not range.is_empty()

  span = @pieces.crack(range)
  @pieces.merge(span, range, edit @pending)
  span
}

fn has_unordered<T: Plain + Ordered>(readings: [T]) -> Bool {
  claim result == any reading in readings { reading != reading }

  readings_per_job = 65_536
  if readings.size <= readings_per_job { return count_unordered(readings) > 0 }
  counts = parallel.filled_by(readings.size.ceil_div(readings_per_job), job => {
    count_unordered(
      readings[job * readings_per_job..min((job + 1) * readings_per_job, readings.size)]
    )
  })

  prove every at in 0..readings.size {
    readings[at] == readings[at] or counts[at / readings_per_job] > 0
  } by {
    start = at / readings_per_job * readings_per_job
    prove identical(
      readings[at],
      readings[start..min(start + readings_per_job, readings.size)][at - start],
    )
  }

  counts.any(count => count > 0)
}

// Counting can be vectorized, and takes no time at all for a type that has no floats.
simd fn count_unordered<T: Plain + Ordered>(readings: [T]) -> Int {
  claim result >= 0 and (result > 0) == any reading in readings { reading != reading }

  var count = 0
  for reading in readings { count += Int(reading != reading) }
  count
}

// Partitioning a large piece on all cores.
//
// If each core partitioned a stretch of its own, half the readings would have to move again. So
// this guesses where the piece will divide, and gives each job a stretch on either side of the
// guess.
part proofs/parallel_partition

import parallel
import ./cuts { Cut }
import ./lists
import ./partition as serial

// A smaller piece is done before other cores have woken up.
const min_parallel_size = 24_576

// The jobs depend only on the piece's size, so a seed gives the same order on any machine.
const min_jobs = 4
const max_jobs = 32
const readings_per_job = 65_536

// Moves the readings that are below the cut to the front, and returns how many there are.
pub fn partition<T: Plain + Ordered>(edit readings: [T], cut: Cut<T>) -> Int {
  claim cut.divides(readings, result)
  claim is_permutation(readings, old readings)

  if readings.size < min_parallel_size { return serial.partition(edit readings, cut) }
  jobs = min((readings.size / readings_per_job + 1).round_up(min_jobs), max_jobs)
  partition_in_jobs(edit readings, cut, jobs, guess_count_below(readings, cut))
}

// Counts short runs of readings at even steps, a few times the square root of the size in all.
fn guess_count_below<T: Plain + Ordered>(readings: [T], cut: Cut<T>) -> Int {
  run_size = 16
  runs = readings.size.isqrt() / 8
  step = readings.size / runs
  for run in 0..runs { readings.prefetch(run * step) }
  var below = 0
  for run in 0..runs {
    for reading in readings[run * step..][..run_size] { below += Int(cut.is_above(reading)) }
  }

  step * below / run_size
}

// A bad guess only costs time.
fn partition_in_jobs<T: Plain + Ordered>(
  edit readings: [T],
  cut: Cut<T>,
  jobs: Int,
  guess: Int,
) -> Int {
  require jobs > 0, 0 <= guess <= readings.size
  claim cut.divides(readings, result)
  claim is_permutation(readings, old readings)

  (left_size, right_size) = (guess / jobs, (readings.size - guess) / jobs)
  (right_start, right_end) = (jobs * left_size, jobs * (left_size + right_size))
  counts = partition_chunks(edit readings, cut, jobs, left_size, right_size)

  small_leftovers = serial.partition(edit readings[right_end..], cut)

  prove divides_stretch(cut, readings, right_end, readings.size - right_end, small_leftovers)
  proof sum_bounds(counts, ((on_left, on_right)) => on_left + on_right, 0, left_size + right_size)
  middle = counts.sum(((on_left, on_right)) => on_left + on_right) + small_leftovers
  var misplaced = Misplaced { middle }
  for job, (on_left, on_right) in counts {
    spec left_done = job * left_size
    spec right_done = right_start + job * right_size

    invariant misplaced.middle == middle and misplaced.is_in_bounds(readings.size)
    invariant every at in 0..readings.size {
      misplaced.notes(
        at,
        cut.is_above(readings[at]),
        at < left_done or right_start <= at < right_done,
      )
    }

    invariant misplaced.surplus()
      == min(left_done, middle)
        + min(right_done, middle)
        - min(right_start, middle)
        - counts[..job].sum(((on_left, on_right)) => on_left + on_right)

    misplaced.add(job * left_size, left_size, on_left)
    misplaced.add(right_start + job * right_size, right_size, on_right)
  }

  misplaced.add(right_end, readings.size - right_end, small_leftovers)
  misplaced.swap(edit readings, proof_only(cut))
  middle
}

// The readings begin with a left chunk for each job, and then a right one for each. This partitions
// each job's two, and returns how many small readings they have.
inline fn partition_chunks<T: Plain + Ordered>(
  edit readings: [T],
  cut: Cut<T>,
  jobs: Int,
  left_size: Int,
  right_size: Int,
) -> List<(Int, Int)> {
  proved require jobs > 0,
    left_size >= 0,
    right_size >= 0,
    jobs * (left_size + right_size) <= readings.size
  claim result.size == jobs and is_permutation(readings, old readings)
  claim every k in 0..jobs {
    divides_stretch(cut, readings, k * left_size, left_size, result[k].0)
  }

  claim every k in 0..jobs {
    divides_stretch(cut, readings, jobs * left_size + k * right_size, right_size, result[k].1)
  }

  right_start = jobs * left_size
  var counts = List.filled(jobs, (0, 0))
  readings.edit_split(right_start, (edit left, edit right) => {
    parallel.each_index(jobs, job => {
      invariant is_permutation(left + right, old readings)

      spec (was_left, was_right) = (left, right)
      counts[job] = serial.partition_pair(
        edit left.chunk(job, left_size),
        edit right.chunk(job, right_size),
        cut,
      )

      proof chunks_reordered(
        left,
        was_left,
        right,
        was_right,
        job * left_size,
        left_size,
        job * right_size,
        right_size,
      )
    })
  })

  counts
}

// The large readings that are before the middle, and the equally many small ones that aren't.
type Misplaced { middle: Int, large: List<Stretch> = [], small: List<Stretch> = [] }

// The slots from `start` up to `end`.
type Stretch { start: Int, end: Int }

// Notes what's misplaced in a stretch that has its small readings first.
fn Misplaced.add(edit self, start: Int, size: Int, small_count: Int) {
  proved require 0 <= start and 0 <= small_count <= size
  claim @middle == old @middle
  claim every end: Int {
    if (old self).is_in_bounds(end) and start + size <= end { @is_in_bounds(end) }
  }

  claim @surplus()
    == (old self).surplus() + min(start + size, @middle) - min(start, @middle) - small_count
  claim every at: Int {
    cover(@large, at)
        == cover(old @large, at) + Int(start + small_count <= at < min(start + size, @middle))
      and cover(@small, at)
        == cover(old @small, at) + Int(max(start, @middle) <= at < start + small_count)
  }

  large = Stretch { start: start + small_count, end: min(start + size, @middle) }
  small = Stretch { start: max(start, @middle), end: start + small_count }
  if large.start < large.end { @large.push(large) }
  if small.start < small.end { @small.push(small) }
}

simd fn Misplaced.swap<T: Plain + Ordered>(edit self, edit readings: [T], cut: ProofOnly<Cut<T>>) {
  proved require @describes(readings, cut)
  claim cut.divides(readings, old @middle)
  claim is_permutation(readings, old readings)

  while @large.pop() is some(low) and @small.pop() is some(high) {
    invariant @middle == old @middle and @describes(readings, cut)

    prove every at in 0..readings.size {
      cover(@large, at) + Int(low.start <= at < low.end)
          == Int(at < @middle and not cut.is_above(readings[at]))
        and cover(@small, at) + Int(high.start <= at < high.end)
          == Int(at >= @middle and cut.is_above(readings[at]))
    }

    prove every at in low.start..low.end {
      not cut.is_above(readings[at]) and cover(@large, at) == 0
    }

    count = min(low.end - low.start, high.end - high.start)
    spec was = readings
    swap_all(
      edit readings[..high.start][low.start..][..count],
      edit readings[high.start..][..count],
    )
    proof stretches_swapped(readings, was, low.start, high.start, count)
    prove every at in 0..readings.size {
      cover(@large, at) + Int(low.start + count <= at < low.end)
          == Int(at < @middle and not cut.is_above(readings[at]))
        and cover(@small, at) + Int(high.start + count <= at < high.end)
          == Int(at >= @middle and cut.is_above(readings[at]))
    }

    if low.start + count < low.end { @large.push(Stretch { ..low, start: low.start + count }) }
    if high.start + count < high.end { @small.push(Stretch { ..high, start: high.start + count }) }
  }
}

inline fn swap_all<T: Plain>(edit these: [T], edit those: [T]) {
  require these.size == those.size
  claim identical(these, old those) and identical(those, old these)

  for at in 0..these.size { swap(edit these[at], edit those[at]) }
}

// Partitioning a large piece on all cores.
//
// If each core partitioned a stretch of its own, half the readings would have to move again. So
// this guesses where the piece will divide, and gives each job a stretch on either side of the
// guess.
import parallel
import ./cuts { Cut }
import ./partition as serial

// A smaller piece is done before other cores have woken up.
const min_parallel_size = 24_576

// The jobs depend only on the piece's size, so a seed gives the same order on any machine.
const min_jobs = 4
const max_jobs = 32
const readings_per_job = 65_536

// Moves the readings that are below the cut to the front, and returns how many there are.
pub fn partition<T: Plain + Ordered>(edit readings: [T], cut: Cut<T>) -> Int {
  if readings.size < min_parallel_size { return serial.partition(edit readings, cut) }
  jobs = min((readings.size / readings_per_job + 1).round_up(min_jobs), max_jobs)
  partition_in_jobs(edit readings, cut, jobs, guess_count_below(readings, cut))
}

// Counts short runs of readings at even steps, a few times the square root of the size in all.
fn guess_count_below<T: Plain + Ordered>(readings: [T], cut: Cut<T>) -> Int {
  run_size = 16
  runs = readings.size.isqrt() / 8
  step = readings.size / runs
  for run in 0..runs { readings.prefetch(run * step) }
  var below = 0
  for run in 0..runs {
    for reading in readings[run * step..][..run_size] { below += Int(cut.is_above(reading)) }
  }

  step * below / run_size
}

// A bad guess only costs time.
fn partition_in_jobs<T: Plain + Ordered>(
  edit readings: [T],
  cut: Cut<T>,
  jobs: Int,
  guess: Int,
) -> Int {
  require jobs > 0, 0 <= guess <= readings.size

  (left_size, right_size) = (guess / jobs, (readings.size - guess) / jobs)
  (right_start, right_end) = (jobs * left_size, jobs * (left_size + right_size))
  var counts = List.filled(jobs, (0, 0))
  readings.edit_split(right_start, (edit left, edit right) => {
    parallel.each_index(jobs, job => {
      counts[job] = serial.partition_pair(
        edit left.chunk(job, left_size),
        edit right.chunk(job, right_size),
        cut,
      )
    })
  })

  small_leftovers = serial.partition(edit readings[right_end..], cut)
  middle = counts.sum(((on_left, on_right)) => on_left + on_right) + small_leftovers
  var misplaced = Misplaced { middle }
  for job, (on_left, on_right) in counts {
    misplaced.add(job * left_size, left_size, on_left)
    misplaced.add(right_start + job * right_size, right_size, on_right)
  }

  misplaced.add(right_end, readings.size - right_end, small_leftovers)
  misplaced.swap(edit readings)
  middle
}

// The large readings that are before the middle, and the equally many small ones that aren't.
type Misplaced { middle: Int, large: List<Stretch> = [], small: List<Stretch> = [] }

// The slots from `start` up to `end`.
type Stretch { start: Int, end: Int }

// Notes what's misplaced in a stretch that has its small readings first.
fn Misplaced.add(edit self, start: Int, size: Int, small_count: Int) {
  large = Stretch { start: start + small_count, end: min(start + size, @middle) }
  small = Stretch { start: max(start, @middle), end: start + small_count }
  if large.start < large.end { @large.push(large) }
  if small.start < small.end { @small.push(small) }
}

simd fn Misplaced.swap<T: Plain>(edit self, edit readings: [T]) {
  while @large.pop() is some(low) and @small.pop() is some(high) {
    count = min(low.end - low.start, high.end - high.start)
    swap_all(
      edit readings[..high.start][low.start..][..count],
      edit readings[high.start..][..count],
    )
    if low.start + count < low.end { @large.push(Stretch { ..low, start: low.start + count }) }
    if high.start + count < high.end { @small.push(Stretch { ..high, start: high.start + count }) }
  }
}

inline fn swap_all<T: Plain>(edit these: [T], edit those: [T]) {
  require these.size == those.size

  for at in 0..these.size { swap(edit these[at], edit those[at]) }
}

// Ways into the array that only tests need.

// A piece's readings in the order of its slots, and the boundaries on either side of it.
pub data PieceView<T: Plain + Ordered> { range: Range<T>, readings: List<T> }

pub fn views<T: Plain + Ordered>(array: Pieces<T>) -> List<PieceView<T>> {
  var found = List<PieceView<T>>(), at = array.boundaries.start()
  loop {
    Piece { start, end, .. } = array.piece(at)
    range = array.range_of(Span { first: at, last: at })
    found.push(PieceView { range, readings: array.slots[start..end] })
    if range.high is none { break }
    at = array.boundaries.next(at)
  }

  found
}

pub fn set_aside<T: Plain + Ordered>(array: Pieces<T>) -> List<T> {
  array.set_aside.entry_list().map(entry => entry.key)
}

// Whether a call has looked the table over for idle boundaries. Only that sets the countdown back.
pub fn was_thinned<T: Plain + Ordered>(before: Pieces<T>, after: Pieces<T>) -> Bool {
  after.visits_until_thinning > before.visits_until_thinning
}

// Readings of 0 or more, on which this many random splits toward a lesser bound each take off only
// the readings that were sampled. Each sample is foreseen, and then made the greatest that are
// left.
pub fn hostile_readings(splits: Int, seed: u64) -> List<Int> {
  sample_size = 9
  var readings = List.filled_by(small_piece_size + splits * sample_size + 1, at => at)
  var trial = Pieces.new(readings, splits, seed)
  for large in reverse readings.size..readings.size + splits {
    var rng = random.stream(seed, trial.partitioned)
    lowest = trial.boundaries.start()
    for _ in 0..sample_size {
      edit sampled = trial.slots[rng.below(trial.piece(lowest).end)]
      if sampled != large { readings[sampled] = large }
      sampled = large
    }

    trial.split(lowest, cuts.before(large))
  }

  readings
}

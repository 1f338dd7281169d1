// Where a cut, a value or a range lies, next to the range of a piece.
import /src/cuts { Cut, Range }

pub fn cuts_of<T: Plain + Ordered>(range: Range<T>) -> List<Cut<T>> {
  [range.low, range.high].filter_map(bound => bound)
}

pub fn is_inside<T: Plain + Ordered>(cut: Cut<T>, range: Range<T>) -> Bool {
  (range.low is not some(low) or low < cut) and (range.high is not some(high) or cut < high)
}

pub fn is_in_piece<T: Plain + Ordered>(value: T, range: Range<T>) -> Bool {
  range.ends_above(value) and not range.starts_above(value)
}

pub fn is_wholly_below<T: Plain + Ordered>(lower: Range<T>, upper: Range<T>) -> Bool {
  lower.high is some(high) and upper.low is some(low) and high <= low
}

// Places in the order of values, where smaller values can be divided from the rest.

// The place just before a value, or just after it. With both, a range can include its upper bound,
// and a value that occurs millions of times can be fenced off in a piece of its own.
pub data Cut<T: Plain + Ordered> { value: T, is_after: Bool }
  where value == value  // A NaN has no place in the order.

Cut is Ordered

pub fn before<T: Plain + Ordered>(value: T) -> Cut<T> { Cut { value, is_after: false } }

pub fn after<T: Plain + Ordered>(value: T) -> Cut<T> { Cut { value, is_after: true } }

// Whether the reading is one of the smaller values that this cut divides from the rest.
pub fn Cut.is_above(self, reading: T) -> Bool {
  claim result == (reading < @value or (reading == @value and @is_after))

  if @is_after { reading <= @value } else { reading < @value }
}

// Whether the first `count` readings are below this cut, and the rest aren't.
pub spec fn Cut.divides(self, readings: [T], count: Int) -> Bool {
  0 <= count <= readings.size
    and every at in 0..readings.size { @is_above(readings[at]) == (at < count) }
}

// The values between two cuts. A missing cut leaves that side open.
pub data Range<T: Plain + Ordered> { low: Cut<T>?, high: Cut<T>? }

pub fn only<T: Plain + Ordered>(value: T) -> Range<T> {
  Range { low: before(value), high: after(value) }
}

pub spec fn Range.has(self, value: T) -> Bool {
  (if @low is some(cut) { not cut.is_above(value) })
    and (if @high is some(cut) { cut.is_above(value) })
}

// Whether the cuts meet or cross, so that no value can be between them.
pub fn Range.is_empty(self) -> Bool {
  claim if result {
    every value: T { not @has(value) }
  }

  @low is some(low) and @high is some(high) and high <= low
}

pub fn Range.has_bound(self, cut: Cut<T>?) -> Bool { cut == @low or cut == @high }

// Whether the cuts are just before and just after one value, given that the range isn't empty.
pub fn Range.has_one_value(self) -> Bool {
  @low is some(low) and @high is some(high) and low.value == high.value
}

pub fn Range.starts_above(self, value: T) -> Bool { @low is some(cut) and cut.is_above(value) }

pub fn Range.ends_above(self, value: T) -> Bool {
  claim @has(value) == (result and not @starts_above(value))

  if @high is some(cut) { cut.is_above(value) } else { true }
}

// What's left of this range above a cut that's past its start. No cut at all leaves nothing.
pub fn Range.above(self, cut: Cut<T>?) -> Range<T>? {
  rest = Range { low: try cut, high: @high }
  if rest.is_empty() { none } else { rest }
}

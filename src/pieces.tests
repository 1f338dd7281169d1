// The package's tests rely on `is_sound`, so it has to notice each kind of damage.
test "a broken boundary is noticed" {
  var cracked = Pieces<Int>.new([9, 5, 1], 8, 0)
  span = cracked.crack(Range { low: cuts.before(5), high: cuts.after(5) })
  expect cracked.slots == [1, 5, 9] and cracked.is_sound()

  match each(0..4) {
    0 => cracked.slots[0] = 5
    1 => cracked.slots[2] = 5
    2 => cracked.set_piece(span.first, Piece { start: 0, end: 2 })
    else => cracked.set_piece(span.first, Piece { start: 1, end: 1 })
  }

  expect not cracked.is_sound()
}

test "a reading that's set aside out of order is noticed" {
  var cracked = Pieces<Int>.new([], 8, 0)
  cracked.set_aside.insert(cracked.set_aside.end(), 5, ())
  expect cracked.is_sound()
  cracked.set_aside.insert(cracked.set_aside.end(), 4, ())
  expect not cracked.is_sound()
}

// The extra boundaries stand for those of two bounds whose readings were made to fool the seed.
test "a rank in a large piece is found even if there's only room for two more boundaries" {
  var cracked = Pieces.new(List.filled_by(5000, at => at * 7 % 5000), 2, 0)
  for value in -128..0 { cracked.split(cracked.boundaries.end(), cuts.before(value)) }
  expect cracked.select(
    cracked.whole(),
    proof_only(Range<Int> { low: none, high: none }),
    :rank(1234),
  ) == cuts.only(1234)
  expect cracked.slots[1234] == 1234 and cracked.boundary_count() == 2 + 128
}

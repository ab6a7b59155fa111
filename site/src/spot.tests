fn marks_between(one: Str, other: Str) -> List<Text> {
  all_spots.filter(spot => spot.is_between(mark(one), mark(other))).map(spot => spot.name())
}

test "a line runs along a row, a column or a diagonal, and leaves out its ends" {
  expect marks_between("a1", "d1") == ["b1", "c1"]
  expect marks_between("c6", "c3") == ["c5", "c4"]
  expect marks_between("f1", "c4") == ["d3", "e2"]
}

test "nothing is between neighbors, or marks that aren't in line" {
  expect marks_between("c3", "c3").is_empty()
  expect marks_between("c3", "d4").is_empty()
  expect marks_between("a1", "c5").is_empty()
}

test "a mark's name reads back" (spot: Spot) { expect Spot.parse(spot.name()) == spot }

expect Spot.parse(each("", "a", "g1", "a0", "a7", "a11", "é")) is none

test "the spotlight is on the four middle marks" {
  lit = all_spots.filter(spot => spot.is_in_spotlight())
  expect lit.map(spot => spot.name()) == ["c4", "d4", "c3", "d3"]
}

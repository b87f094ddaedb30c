// No test could hold a field this large, but a Tally only needs its size.
test "a total is exact up to the largest that a Fractional holds" {
  voter = Voter { weight: 1, size: 1 }
  heavy = Voter { weight: 999_999_999, size: 0 }
  tally = Tally.new([heavy, voter], 1_844_674_408)

  // With neither ballot naming the item, its total is too large, but a good place brings it within
  // reach.
  expect tally.total([]) is none
  expect tally.total([Mark { voter, place: 107_814_785.0 }]) == 922_337_203_685_477_580.5
  expect tally.total([Mark { voter, place: 107_814_785.5 }]) is none
}

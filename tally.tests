// No test could hold a field this large, but a Tally only needs its size.
test "a total is exact up to the largest that a Fractional holds" {
  field_size = 1_844_674_408
  var tally = Tally.new()
  expect tally.add(999_999_999, 0) is not none
  voter = tally.add(1, 1) else panic("the weights are within the limit")

  // With neither ballot naming the item, its total is too large, but a good place brings it within
  // reach.
  expect tally.total([], field_size) is none
  expect tally.total([Mark { voter, place: 107_814_785.0 }], field_size)
    == 922_337_203_685_477_580.5
  expect tally.total([Mark { voter, place: 107_814_785.5 }], field_size) is none
}

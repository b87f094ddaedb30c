test "a total is exact up to the largest that a Fractional holds" {
  large = Mark { weight: 999_999_999, place: 922_337_204.5 }
  expect total([large, Mark { weight: 1, place: 107_814_785.0 }]) == 922_337_203_685_477_580.5
  expect total([large, Mark { weight: 1, place: 107_814_785.5 }]) is none
}

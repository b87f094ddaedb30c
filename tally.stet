// Works out an item's figures from the places that the ballots give it.

import ./places { Fractional }

pub const max_weight = 1_000_000_000

pub type Weight = Int where 1 <= it <= max_weight

// The place that one ballot gives an item.
pub data Mark { weight: Weight, place: Fractional }

// Returns none if the total is too large for a Fractional, whose units are tenths.
pub fn total(marks: [Mark]) -> Fractional? {
  var tenths: i128 = 0
  for mark in marks { tenths += i128(mark.weight) * mark.place.units }
  Fractional.units(try Int.of(tenths))
}

// Works out an item's figures from just the ballots that name it.
//
// Ballots may each name a small part of a large field, so going through every ballot for every item
// would take too long. A Tally counts once for an item that they all leave out, and each ballot
// that does name an item then corrects that count.

import ./places { Fractional }

pub const max_weight = 1_000_000_000

pub type Weight = Int where 1 <= it <= max_weight

// A ballot's weight, and the number of items that it names.
pub data Voter { weight: Weight, size: Size }

// The place that one ballot gives an item that it names.
pub data Mark { voter: Voter, place: Fractional }

// Its places and totals are in tenths, which are a Fractional's units.
pub type Tally { field_size: Size, left_out_total: i128 }

pub fn Tally.new(voters: [Voter], field_size: Size) -> Tally {
  var left_out_total: i128 = 0
  for voter in voters {
    left_out_total += i128(voter.weight) * left_out_place(voter.size, field_size).units
  }

  Tally { field_size, left_out_total }
}

// Returns none if the total is too large for a Fractional.
pub fn Tally.total(self, marks: [Mark]) -> Fractional? {
  var tenths = @left_out_total
  for mark in marks {
    gain = left_out_place(mark.voter.size, @field_size) - mark.place
    tenths -= i128(mark.voter.weight) * gain.units
  }

  Fractional.units(try Int.of(tenths))
}

// The items that a ballot leaves out share the positions after its own, to the end of the field.
pub fn left_out_place(ballot_size: Size, field_size: Size) -> Fractional {
  Fractional.units(5 * (ballot_size + 1 + field_size))
}

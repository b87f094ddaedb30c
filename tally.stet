// Works out an item's figures from just the ballots that name it.
//
// Ballots may each name a small part of a large field, so going through every ballot for every item
// would take too long. A Tally counts once for an item that they all leave out, and each ballot
// that does name an item then corrects that count.

import ./places { Fractional }

pub const max_weight = 1_000_000_000

pub type Weight = Int where 1 <= it <= max_weight

// A ballot's weight, and the number of items that it names.
pub data Voter { weight: Weight, size: Size }

// The place that one ballot gives an item that it names.
pub data Mark { voter: Voter, place: Fractional }

pub type Tally {
  field_size: Size,
  // The weight of all the ballots.
  weight: Int,
  // For each size, the weight of the ballots that name more items. It ends where there are none.
  weight_over: List<Int>,
  // The total of an item that every ballot leaves out, in tenths, which are a Fractional's units.
  left_out_total: i128,
}

pub fn Tally.new(voters: [Voter], field_size: Size) -> Tally {
  var weight = 0, weight_over = List<Int>(), left_out_total: i128 = 0
  for voter in voters {
    weight += voter.weight
    weight_over.grow_to(voter.size, 0)
    for size in 0..voter.size { weight_over[size] += voter.weight }
    left_out_total += i128(voter.weight) * left_out_place(voter.size, field_size).units
  }

  Tally { field_size, weight, weight_over, left_out_total }
}

// Returns none if the total is too large for a Fractional.
pub fn Tally.total(self, marks: [Mark]) -> Fractional? {
  var tenths = @left_out_total
  for mark in marks {
    gain = left_out_place(mark.voter.size, @field_size) - mark.place
    tenths -= i128(mark.voter.weight) * gain.units
  }

  Fractional.units(try Int.of(tenths))
}

// Returns the best place that has the support of more than half of the weight. Support only grows
// toward the end of the field, where it's complete, so this can bisect.
pub fn Tally.majority_place(self, marks: [Mark]) -> Fractional {
  var too_good = 0, good_enough = 10 * @field_size
  while good_enough - too_good > 1 {
    tenths = (too_good + good_enough) / 2
    if 2 * @support(marks, Fractional.units(tenths)) > @weight {
      good_enough = tenths
    } else {
      too_good = tenths
    }
  }

  Fractional.units(good_enough)
}

// Returns the weight of the ballots that put an item at this place or better.
fn Tally.support(self, marks: [Mark], place: Fractional) -> Int {
  // A ballot of up to this size gives such a place even to the items that it leaves out.
  short = place.units / 5 - 1 - @field_size
  var weight = if short < 0 { 0 } else { @weight - (@weight_over.get(short) else 0) }
  for mark in marks {
    if mark.voter.size > short and mark.place <= place { weight += mark.voter.weight }
  }

  weight
}

// The items that a ballot leaves out share the positions after its own, to the end of the field.
pub fn left_out_place(ballot_size: Size, field_size: Size) -> Fractional {
  Fractional.units(5 * (ballot_size + 1 + field_size))
}

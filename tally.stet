// Works out an item's figures from just the ballots that name it.
//
// Ballots may each name a small part of a large field, so going through every ballot for every item
// would take too long. A Tally counts once for an item that they all leave out, and each ballot
// that does name an item then corrects that count.
//
// An Int that stands for a place or a total is in tenths, which are a Fractional's units.

import ./order { largest_size }
import ./places { Fractional }

pub const max_weight = 1_000_000_000

pub type Weight = Int where 1 <= it <= max_weight

// A ballot's weight, and the number of items that it names.
pub data Voter { weight: Weight, size: Size }

// The place that one ballot gives an item that it names.
pub data Mark { voter: Voter, place: Fractional }

pub type Tally {
  pub readonly voters: ProofOnly<List<Voter>>,
  // The weight of all the ballots.
  pub readonly weight: Int,
  // For each size, the weight of the ballots that name more items. It ends where there are none.
  weight_over: List<Int>,
  // The sum of the ballots' sizes, each times its weight.
  weighted_size: i128,
}
  claim @weight == @voters.sum(voter => voter.weight) and 0 <= @weight <= max_weight
  claim every voter in @voters { voter.size <= @weight_over.size }
  claim every size, weight in @weight_over {
    weight == @voters.sum(voter => if voter.size > size { voter.weight } else { 0 })
  }
  claim @weighted_size == @voters.sum(voter => voter.weight * voter.size)
  // No ballot is longer than the largest Size. This shows that sums with it fit in an i128.
  claim 0 <= @weighted_size <= @weight * largest_size

pub fn Tally.new() -> Tally {
  claim result.voters.is_empty()

  Tally { voters: proof_only([]), weight: 0, weight_over: [], weighted_size: 0 }
}

// Counts one more ballot. Returns none if its weight is below 1, or would pass the limit.
pub fn Tally.add(edit self, weight: Int, size: Size) -> Voter? {
  claim never panics
  claim (result is not none) == (1 <= weight <= max_weight - old @weight)
  claim if result is some(voter) {
    voter.weight == weight and voter.size == size and identical(@voters, old @voters + [voter])
  }

  if not 1 <= weight <= max_weight - @weight { return none }
  prove every over in @weight_over { 0 <= over <= @weight }
  voter = Voter { weight, size }
  @voters = proof_only(@voters + [voter])
  @weight += weight
  @weight_over.grow_to(size, 0)
  for smaller in 0..size { @weight_over[smaller] += weight }
  @weighted_size += i128(weight) * size
  voter
}

// No mark moves a total by more than this, since two places differ by less than 2^64 tenths and a
// weight is below 2^30. A total starts below it too, and has at most `max_weight` marks, so it
// can't overflow an i128 on the way.
const max_correction: i128 = 1 << (64 + 30)

// Returns none if the total is too large for a Fractional.
pub fn Tally.total(self, marks: [Mark], field_size: Size) -> Fractional? {
  spec exact = total_for(@voters, marks, field_size)

  claim never panics
  claim if marks.size <= max_weight {
    match result {
      some(total) => total.units == exact
      none => not Int.min_value() <= exact <= Int.max_value()
    }
  }

  // This is every ballot's `left_out_place`, times its weight.
  var tenths = 5 * (@weighted_size + i128(@weight) * (1 + field_size))
  proof left_out_total(@voters, field_size)
  for at, mark in marks {
    invariant tenths == total_for(@voters, marks[..at], field_size)
    invariant -at * max_correction <= tenths <= (at + 1) * max_correction

    gain = i128(left_out_place(mark.voter.size, field_size).units) - mark.place.units
    tenths = try tenths.checked_sub(gain * mark.voter.weight)
  }

  Fractional.units(try Int.of(tenths))
}

// Returns the best place that has the support of more than half of the weight. Support only grows
// toward the end of the field, where it's complete, so this can bisect.
pub fn Tally.majority_place(self, marks: [Mark], field_size: Size) -> Fractional {
  spec is_in_field =
    not @has_majority(marks, field_size, 0) and @has_majority(marks, field_size, 10 * field_size)

  claim never panics
  claim result >= 0
  claim if is_in_field {
    @has_majority(marks, field_size, result.units)
      and not @has_majority(marks, field_size, result.units - 1)
  }

  var too_good = 0, good_enough = 10 * field_size
  while good_enough - too_good > 1 {
    // The answer is always worse than `too_good`, and no worse than `good_enough`.
    invariant if is_in_field {
      @has_majority(marks, field_size, good_enough)
        and not @has_majority(marks, field_size, too_good)
    }

    decreases good_enough - too_good

    tenths = (too_good + good_enough) / 2
    if @support(marks, field_size, tenths) > @weight / 2 {
      good_enough = tenths
    } else {
      too_good = tenths
    }
  }

  Fractional.units(good_enough)
}

// Returns the weight of the ballots that put an item at this place or better.
fn Tally.support(self, marks: [Mark], field_size: Size, tenths: Int) -> i128 {
  require tenths >= 0

  claim never panics
  claim result == support_for(@voters, marks, field_size, tenths)

  // A ballot of up to this size gives such a place even to the items that it leaves out.
  short = tenths / 5 - 1 - field_size
  var weight: i128 = if short < 0 { 0 } else { @weight - (@weight_over.get(short) else 0) }
  prove weight == support_for(@voters, [], field_size, tenths)
  for mark in marks {
    if mark.voter.size > short and mark.place.units <= tenths { weight += mark.voter.weight }
  }

  weight
}

// The items that a ballot leaves out share the positions after its own, to the end of the field.
pub fn left_out_place(ballot_size: Size, field_size: Size) -> Fractional {
  Fractional.units(5 * (ballot_size + 1 + field_size))
}

// The claims above are written in terms of these definitions, which are never compiled.

pub spec fn Voter.last_place(self, field_size: Int) -> Int { 5 * (@size + 1 + field_size) }

pub spec fn total_for(voters: [Voter], marks: [Mark], field_size: Int) -> Int {
  voters.sum(voter => voter.weight * voter.last_place(field_size))
    - marks.sum(mark => mark.voter.weight * (mark.voter.last_place(field_size) - mark.place.units))
}

pub spec fn support_for(voters: [Voter], marks: [Mark], field_size: Int, tenths: Int) -> Int {
  voters.sum(voter => if voter.last_place(field_size) <= tenths { voter.weight } else { 0 })
    + marks.sum(mark => if mark.place.units <= tenths < mark.voter.last_place(field_size) {
      mark.voter.weight
    } else {
      0
    })
}

pub spec fn Tally.has_majority(self, marks: [Mark], field_size: Int, tenths: Int) -> Bool {
  2 * support_for(@voters, marks, field_size, tenths) > @weight
}

proof fn left_out_total(voters: [Voter], field_size: Int) {
  claim total_for(voters, [], field_size)
    == 5 * (
      voters.sum(voter => voter.weight * voter.size)
        + voters.sum(voter => voter.weight) * (1 + field_size)
    )

  if voters.size > 0 { left_out_total(voters[..voters.size - 1], field_size) }
}

// Works out an item's figures from just the ballots that name it.
//
// Ballots may each name a small part of a large field, so going through every ballot for every item
// would take too long. A Tally counts once for an item that they all leave out, and each ballot
// that does name an item then corrects that count.
//
// An Int that stands for a place or a total is in tenths, which are a Fractional's units.

import ./places { Fractional }

pub const max_weight = 1_000_000_000

pub type Weight = Int where 1 <= it <= max_weight

// A ballot's weight, and the number of items that it names.
pub data Voter { weight: Weight, size: Size }

// The place that one ballot gives an item that it names.
pub data Mark { voter: Voter, place: Fractional }

pub type Tally {
  pub readonly voters: ProofOnly<List<Voter>>,
  pub readonly field_size: Size,
  // The weight of all the ballots.
  pub readonly weight: Int,
  // For each size, the weight of the ballots that name more items. It ends where there are none.
  weight_over: List<Int>,
  // The total of an item that every ballot leaves out.
  left_out_total: i128,
}
  claim @weight == weight_of(@voters) and 0 <= @weight <= max_weight
  claim is_weight_over(@weight_over, @voters)
  claim @left_out_total == total_for(@voters, [], @field_size)
    and 0 <= @left_out_total <= @weight * (1 << 60)

pub fn Tally.new(voters: [Voter], field_size: Size) -> Tally {
  proved require weight_of(voters) <= max_weight

  claim never panics
  claim identical(result.voters, voters) and result.field_size == field_size

  var weight = 0, weight_over = List<Int>(), left_out_total: i128 = 0
  for at, voter in voters {
    invariant 0 <= weight == weight_of(voters[..at]) and is_weight_over(weight_over, voters[..at])
    invariant every over in weight_over { 0 <= over <= weight }
    invariant left_out_total == total_for(voters[..at], [], field_size)
      and 0 <= left_out_total <= weight * (1 << 60)

    prove weight + voter.weight <= max_weight
    weight += voter.weight
    weight_over.grow_to(voter.size, 0)
    for size in 0..voter.size { weight_over[size] += voter.weight }
    left_out_total += i128(voter.weight) * left_out_place(voter.size, field_size).units
  }

  Tally { voters: proof_only(voters), field_size, weight, weight_over, left_out_total }
}

// Returns none if the total is too large for a Fractional.
pub fn Tally.total(self, marks: [Mark]) -> Fractional? {
  require marks.size <= @weight

  spec exact = total_for(@voters, marks, @field_size)

  claim never panics
  claim match result {
    some(total) => total.units == exact
    none => not Int.min_value() <= exact <= Int.max_value()
  }

  var tenths = @left_out_total
  for at, mark in marks {
    invariant tenths == total_for(@voters, marks[..at], @field_size)
    invariant -at * (1 << 94) <= tenths <= (at + 1) * (1 << 94)

    gain = i128(left_out_place(mark.voter.size, @field_size).units) - mark.place.units
    tenths -= gain * mark.voter.weight
  }

  Fractional.units(try Int.of(tenths))
}

// Returns the best place that has the support of more than half of the weight. Support only grows
// toward the end of the field, where it's complete, so this can bisect.
pub fn Tally.majority_place(self, marks: [Mark]) -> Fractional {
  require marks.size <= @weight

  spec is_in_field = not @has_majority(marks, 0) and @has_majority(marks, 10 * @field_size)

  claim never panics
  claim terminates
  claim if is_in_field {
    @has_majority(marks, result.units) and not @has_majority(marks, result.units - 1)
  }

  var too_good = 0, good_enough = 10 * @field_size
  while good_enough - too_good > 1 {
    invariant 0 <= too_good <= good_enough <= 10 * @field_size
    invariant if is_in_field {
      @has_majority(marks, good_enough) and not @has_majority(marks, too_good)
    }

    decreases good_enough - too_good

    tenths = (too_good + good_enough) / 2
    if 2 * @support(marks, tenths) > @weight { good_enough = tenths } else { too_good = tenths }
  }

  Fractional.units(good_enough)
}

// Returns the weight of the ballots that put an item at this place or better.
fn Tally.support(self, marks: [Mark], tenths: Int) -> Int {
  require marks.size <= @weight, tenths >= 0

  claim never panics
  claim result == support_for(@voters, marks, @field_size, tenths)
    and 0 <= result <= (marks.size + 1) * max_weight

  // A ballot of up to this size gives such a place even to the items that it leaves out.
  short = tenths / 5 - 1 - @field_size
  var weight = if short < 0 { 0 } else { @weight - (@weight_over.get(short) else 0) }
  prove weight == support_for(@voters, [], @field_size, tenths)
  for at, mark in marks {
    invariant weight == support_for(@voters, marks[..at], @field_size, tenths)
      and 0 <= weight <= (at + 1) * max_weight

    if mark.voter.size > short and mark.place.units <= tenths { weight += mark.voter.weight }
  }

  weight
}

// The items that a ballot leaves out share the positions after its own, to the end of the field.
pub fn left_out_place(ballot_size: Size, field_size: Size) -> Fractional {
  Fractional.units(5 * (ballot_size + 1 + field_size))
}

// The claims above are written in terms of these definitions, which are never compiled.

pub spec fn weight_of(voters: [Voter]) -> Int { voters.sum(voter => voter.weight) }

spec fn is_weight_over(table: [Int], voters: [Voter]) -> Bool {
  (every voter in voters { voter.size <= table.size }) and every size, weight in table {
    weight == voters.sum(voter => if voter.size > size { voter.weight } else { 0 })
  }
}

pub spec fn Voter.last_place(self, field_size: Int) -> Int { 5 * (@size + 1 + field_size) }

pub spec fn total_for(voters: [Voter], marks: [Mark], field_size: Int) -> Int {
  voters.sum(voter => voter.weight * voter.last_place(field_size))
    - marks.sum(mark => mark.voter.weight * (mark.voter.last_place(field_size) - mark.place.units))
}

pub spec fn support_for(voters: [Voter], marks: [Mark], field_size: Int, tenths: Int) -> Int {
  voters.sum(voter => if voter.last_place(field_size) <= tenths { voter.weight } else { 0 })
    + marks.sum(mark => if mark.place.units <= tenths < mark.voter.last_place(field_size) {
      mark.voter.weight
    } else {
      0
    })
}

pub spec fn Tally.has_majority(self, marks: [Mark], tenths: Int) -> Bool {
  2 * support_for(@voters, marks, @field_size, tenths) > @weight
}

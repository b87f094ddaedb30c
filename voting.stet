// Combines several rankings, called ballots, into one.
//
// The field is every item that's on any ballot. Items are met by reading the ballots in order, each
// from its best item down.

pub module

import ./places { Fractional }
import ./ranking { Ranking }
import ./standings { lists_ties_as_in }
import ./tally { max_weight }

part voting/votes, voting/decide, voting/definitions, lemmas/voting

// A ballot counts as many times as its weight.
pub data Ballot<T: Key + Copy + Owned> { ranking: Ranking<T>, weight: Int = 1 }

// `by_total` puts the lower total ahead. `by_majority` puts the lower majority place ahead, and
// uses the total only between equal ones, so one hostile judge can't sink everyone else's winner.
pub type Method = by_total | by_majority

// The rule for the items that a ballot leaves out. `complete` refuses such a ballot, and `last`
// counts them as one tie, behind all that it names.
pub type LeftOut = complete | last

// What explains an item's place in the result.
pub data Figures {
  // The sum of its fractional places, each times its ballot's weight.
  total: Fractional,
  // The best place such that ballots with more than half of all the weight put it there or better.
  majority_place: Fractional,
  // Whether the chair's ballot separated it from at least one item that the method found equal.
  is_decided_by_chair: Bool = false,
}

// The figures record the count, so changing the ranking doesn't alter them.
pub type Outcome<T: Key + Copy + Owned> {
  pub ranking: Ranking<T>,
  figures_by_item: Map<T, Figures>,
}

// Returns none if the item isn't in the field.
pub fn Outcome.figures(self, item: T) -> Figures? { @figures_by_item.get(item) }

// Why ballots weren't combined. The first of these that applies is given. A number is the index of
// the first ballot that's at fault, and the item is the first met of those that it lacks.
pub type CannotCombine<T> =
  | weight_too_low(Int)
  | weights_too_large
  | no_such_chair
  | incomplete_ballot(Int, T)
  | total_too_large

CannotCombine<T: Shown> is Shown {
  fn text(self) -> Text {
    match self {
      :weight_too_low(at) => "the ballot at index {at} has a weight below 1"
      :weights_too_large => "the weights add up to more than {max_weight.with_commas()}"
      :no_such_chair => "the chair's index is no ballot's"
      :incomplete_ballot(at, item) => "the ballot at index {at} lacks {item}"
      :total_too_large => "an item's total is too large to hold exactly"
    }
  }
}

// Ranks the field. Items that the method finds equal are tied, unless `chair` is the index of a
// ballot that separates them. A tie lists its items in the order in which they were first met.
pub fn combine<T: Key + Copy + Owned>(
  ballots: [Ballot<T>],
  method: Method,
  left_out: LeftOut,
  chair: Int? = none,
) -> Outcome<T> fails CannotCombine<T> {
  spec field = field_of(ballots)
  spec are_weights_positive = every ballot in ballots { ballot.weight >= 1 }
  spec is_chair_known = chair is not some(at) or 0 <= at < ballots.size

  claim never panics

  // The refusal is the first that applies, and there's none otherwise.
  claim if not are_weights_positive {
    fails :weight_too_low(at) and ballots.find_where(ballot => ballot.weight < 1) == at
  } else if weight_of(ballots) > 1_000_000_000 {
    fails :weights_too_large
  } else if not is_chair_known {
    fails :no_such_chair
  } else if left_out is :complete and not are_complete(ballots, field) {
    fails :incomplete_ballot(at, item) and is_first_gap(ballots, field, at, item)
  } else if any item in field { total_of(ballots, item) > Int.max_value() } {
    fails :total_too_large
  } else {
    succeeds
  }

  claim if succeeds { result.has_figures_of(ballots) }
  claim if succeeds { result.is_in_order(ballots, method, chair) }
  claim if succeeds { lists_ties_as_in(result.ranking, field) }
  claim if succeeds { result.credits_the_chair(ballots, method, chair) }

  if ballots.find_where(ballot => ballot.weight < 1) is some(at) { fail :weight_too_low(at) }
  votes = read_votes(ballots) else fail :weights_too_large
  if chair is some(at) and not 0 <= at < ballots.size { fail :no_such_chair }
  if left_out is :complete { check_complete(ballots, votes.marks_by_item.keys()) }
  standing_by_item = votes.count(chair) else fail :total_too_large
  outcome = decide(standing_by_item, method)
  proof outcome_follows_standings(outcome, standing_by_item, ballots, method, chair)
  outcome
}

fn check_complete<T: Key + Copy + Owned>(ballots: [Ballot<T>], field: [T]) fails CannotCombine<T> {
  claim never panics
  claim if are_complete(ballots, field) {
    succeeds
  } else {
    fails :incomplete_ballot(at, item) and is_first_gap(ballots, field, at, item)
  }

  for at, ballot in ballots {
    if field.find_where(item => not ballot.ranking.has(item)) is some(index) {
      fail :incomplete_ballot(at, field[index])
    }
  }
}

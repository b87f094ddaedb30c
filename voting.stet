// Combines several rankings, called ballots, into one.
//
// The field is every item that's on any ballot. Items are met by reading the ballots in order, each
// from its best item down.

pub module

must only panic explicitly

import ./places { Fractional }
import ./ranking { Ranking }
import ./standings { Score, Standing, ranked, scores_split_by_chair }
import ./tally { Mark, Tally, Voter, left_out_place, max_weight }

// A ballot counts as many times as its weight.
pub data Ballot<T: Key + Copy + Owned> { ranking: Ranking<T>, weight: Int = 1 }

// `by_total` puts the lower total ahead. `by_majority` puts the lower majority place ahead, and
// uses the total only between equal ones, so one hostile judge can't sink everyone else's winner.
pub type Method = by_total | by_majority

// The rule for the items that a ballot leaves out. `complete` refuses such a ballot, and `last`
// counts them as one tie, behind all that it names.
pub type LeftOut = complete | last

// What explains an item's place in the result.
pub data Figures {
  // The sum of its fractional places, each times its ballot's weight.
  total: Fractional,
  // The best place such that ballots with more than half of all the weight put it there or better.
  majority_place: Fractional,
  // Whether the chair's ballot separated it from at least one item that the method found equal.
  is_decided_by_chair: Bool = false,
}

// The figures record the count, so changing the ranking doesn't alter them.
pub type Outcome<T: Key + Copy + Owned> {
  pub ranking: Ranking<T>,
  figures_by_item: Map<T, Figures>,
}

// Returns none if the item isn't in the field.
pub fn Outcome.figures(self, item: T) -> Figures? { @figures_by_item.get(item) }

// Why ballots weren't combined. The first of these that applies is given. A number is the index of
// the first ballot that's at fault, and the item is the first met of those that it lacks.
pub type CannotCombine<T> =
  | weight_too_low(Int)
  | weights_too_large
  | no_such_chair
  | incomplete_ballot(Int, T)
  | total_too_large

CannotCombine<T: Shown> is Shown {
  fn text(self) -> Text {
    match self {
      :weight_too_low(at) => "the ballot at index {at} has a weight below 1"
      :weights_too_large => "the weights add up to more than {max_weight.with_commas()}"
      :no_such_chair => "the chair's index is no ballot's"
      :incomplete_ballot(at, item) => "the ballot at index {at} lacks {item}"
      :total_too_large => "an item's total is too large to hold exactly"
    }
  }
}

// Ranks the field. Items that the method finds equal are tied, unless `chair` is the index of a
// ballot that separates them. A tie lists its items in the order in which they were first met.
pub fn combine<T: Key + Copy + Owned>(
  ballots: [Ballot<T>],
  method: Method,
  left_out: LeftOut,
  chair: Int? = none,
) -> Outcome<T> fails CannotCombine<T> {
  check_weights(ballots)
  if chair is some(at) and not 0 <= at < ballots.size { fail :no_such_chair }
  field = marks_by_item(ballots)
  if left_out is :complete { check_complete(ballots, field.keys()) }

  count = Tally.new(ballots.map(ballot => ballot.voter()), field.size)
  var figures_by_item = Map<T, Figures>(), standing_by_item = Map<T, Standing>()
  for item, marks in field {
    total = count.total(marks) else fail :total_too_large
    figures = Figures { total, majority_place: count.majority_place(marks) }
    chair_place = if chair is some(at) { ballots[at].place_of(item, field.size) } else { 0 }
    figures_by_item[item] = figures
    standing_by_item[item] = Standing { score: figures.score(method), chair_place }
  }

  split = scores_split_by_chair(standing_by_item.values())
  for _, edit figures in figures_by_item {
    figures.is_decided_by_chair = split.has(figures.score(method))
  }

  Outcome { ranking: ranked(standing_by_item), figures_by_item }
}

fn check_weights<T: Key + Copy + Owned>(ballots: [Ballot<T>]) fails CannotCombine<T> {
  if ballots.find_where(ballot => ballot.weight < 1) is some(at) { fail :weight_too_low(at) }

  var room = max_weight
  for ballot in ballots {
    if ballot.weight > room { fail :weights_too_large }
    room -= ballot.weight
  }
}

fn check_complete<T: Key + Copy + Owned>(ballots: [Ballot<T>], field: [T]) fails CannotCombine<T> {
  for at, ballot in ballots {
    for item in field {
      if not ballot.ranking.has(item) { fail :incomplete_ballot(at, item) }
    }
  }
}

fn Ballot.voter(self) -> Voter {
  require 1 <= @weight <= max_weight

  Voter { weight: @weight, size: @ranking.size() }
}

fn Ballot.place_of(self, item: T, field_size: Size) -> Fractional {
  @ranking.place(item)?.fractional else left_out_place(@ranking.size(), field_size)
}

// Returns the field, in the order in which it's met, with a mark from each ballot that names an
// item.
fn marks_by_item<T: Key + Copy + Owned>(ballots: [Ballot<T>]) -> Map<T, List<Mark>> {
  var field = Map<T, List<Mark>>()
  for ballot in ballots {
    for group in ballot.ranking.groups() {
      mark = Mark { voter: ballot.voter(), place: group.place.fractional }
      for item in group.items { field.get_or_insert(item, []).push(mark) }
    }
  }

  field
}

fn Figures.score(self, method: Method) -> Score {
  match method {
    :by_total => (@total, 0)
    :by_majority => (@majority_place, @total)
  }
}

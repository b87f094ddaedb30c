// Combines several rankings, called ballots, into one.
//
// The field is every item that's on any ballot. Items are met by reading the ballots in order, each
// from its best item down.

pub module

import ./order { groups_join_without_repeats }
import ./places { Fractional }
import ./ranking { Ranking, are_groups }
import ./standings { Score, Standing, lists_ties_as_in, ranked, scores_split_by_chair }
import ./tally { Mark, Tally, Voter, left_out_place, max_weight, support_for, total_for }

part lemmas/voting

// A ballot counts as many times as its weight.
pub data Ballot<T: Key + Copy + Owned> { ranking: Ranking<T>, weight: Int = 1 }

// `by_total` puts the lower total ahead. `by_majority` puts the lower majority place ahead, and
// uses the total only between equal ones, so one hostile judge can't sink everyone else's winner.
pub type Method = by_total | by_majority

// The rule for the items that a ballot leaves out. `complete` refuses such a ballot, and `last`
// counts them as one tie, behind all that it names.
pub type LeftOut = complete | last

// What explains an item's place in the result.
pub data Figures {
  // The sum of its fractional places, each times its ballot's weight.
  total: Fractional,
  // The best place such that ballots with more than half of all the weight put it there or better.
  majority_place: Fractional,
  // Whether the chair's ballot separated it from at least one item that the method found equal.
  is_decided_by_chair: Bool = false,
}

// The figures record the count, so changing the ranking doesn't alter them.
pub type Outcome<T: Key + Copy + Owned> {
  pub ranking: Ranking<T>,
  figures_by_item: Map<T, Figures>,
}

// Returns none if the item isn't in the field.
pub fn Outcome.figures(self, item: T) -> Figures? { @figures_by_item.get(item) }

// Why ballots weren't combined. The first of these that applies is given. A number is the index of
// the first ballot that's at fault, and the item is the first met of those that it lacks.
pub type CannotCombine<T> =
  | weight_too_low(Int)
  | weights_too_large
  | no_such_chair
  | incomplete_ballot(Int, T)
  | total_too_large

CannotCombine<T: Shown> is Shown {
  fn text(self) -> Text {
    match self {
      :weight_too_low(at) => "the ballot at index {at} has a weight below 1"
      :weights_too_large => "the weights add up to more than {max_weight.with_commas()}"
      :no_such_chair => "the chair's index is no ballot's"
      :incomplete_ballot(at, item) => "the ballot at index {at} lacks {item}"
      :total_too_large => "an item's total is too large to hold exactly"
    }
  }
}

// Ranks the field. Items that the method finds equal are tied, unless `chair` is the index of a
// ballot that separates them. A tie lists its items in the order in which they were first met.
pub fn combine<T: Key + Copy + Owned>(
  ballots: [Ballot<T>],
  method: Method,
  left_out: LeftOut,
  chair: Int? = none,
) -> Outcome<T> fails CannotCombine<T> {
  spec field = field_of(ballots)
  spec are_weights_positive = every ballot in ballots { ballot.weight >= 1 }
  spec is_chair_known = chair is not some(at) or 0 <= at < ballots.size

  claim never panics

  // The refusal is the first that applies, and there's none otherwise.
  claim if not are_weights_positive {
    fails :weight_too_low(at) and ballots.find_where(ballot => ballot.weight < 1) == at
  } else if weight_of(ballots) > 1_000_000_000 {
    fails :weights_too_large
  } else if not is_chair_known {
    fails :no_such_chair
  } else if left_out is :complete and not are_complete(ballots, field) {
    fails :incomplete_ballot(at, item) and is_first_gap(ballots, field, at, item)
  } else if any item in field { total_of(ballots, item) > Int.max_value() } {
    fails :total_too_large
  } else {
    succeeds
  }

  claim if succeeds { result.has_figures_of(ballots) }
  claim if succeeds { result.is_in_order(ballots, method, chair) }
  claim if succeeds { lists_ties_as_in(result.ranking, field) }
  claim if succeeds { result.credits_the_chair(ballots, method, chair) }

  if ballots.find_where(ballot => ballot.weight < 1) is some(at) { fail :weight_too_low(at) }
  votes = read_votes(ballots) else fail :weights_too_large
  if chair is some(at) and not 0 <= at < ballots.size { fail :no_such_chair }
  if left_out is :complete { check_complete(ballots, votes.marks_by_item.keys()) }
  counted = votes.count() else fail :total_too_large
  decide(ballots, counted, method, chair)
}

fn check_complete<T: Key + Copy + Owned>(ballots: [Ballot<T>], field: [T]) fails CannotCombine<T> {
  claim never panics
  claim if are_complete(ballots, field) {
    succeeds
  } else {
    fails :incomplete_ballot(at, item) and is_first_gap(ballots, field, at, item)
  }

  for at, ballot in ballots {
    if field.find_where(item => not ballot.ranking.has(item)) is some(index) {
      fail :incomplete_ballot(at, field[index])
    }
  }
}

// What counting needs to know of the ballots.
type Votes<T: Key + Copy + Owned> {
  ballots: ProofOnly<List<Ballot<T>>>,
  tally: Tally,
  // The field, in the order in which it's met, with a mark from each ballot that names an item.
  marks_by_item: Map<T, List<Mark>>,
}
  claim are_voters_of(@tally.voters, @ballots)
  claim identical(@marks_by_item.keys(), field_of(@ballots))
  claim every item, marks in @marks_by_item { are_marks_of(marks, @ballots, item) }

// Returns none if a weight is below 1, or their sum is over the limit.
fn read_votes<T: Key + Copy + Owned>(ballots: [Ballot<T>]) -> Votes<T>? {
  claim never panics
  claim if every ballot in ballots { ballot.weight >= 1 } {
    (result is none) == (weight_of(ballots) > max_weight)
  }

  claim if result is some(votes) { identical(votes.ballots, ballots) }

  var counted = Tally.new(), marks_by_item = Map<T, List<Mark>>()
  for at, ballot in ballots {
    invariant are_voters_of(counted.voters, ballots[..at])
      and counted.weight == weight_of(ballots[..at])
    invariant every item: T {
      are_marks_of(marks_for(marks_by_item, item), ballots[..at], item)
    }

    voter = try counted.add(ballot.weight, ballot.ranking.size())
    add_marks(edit marks_by_item, ballot.ranking, voter)
  }

  Votes { ballots: proof_only(ballots), tally: counted, marks_by_item }
}

fn add_marks<T: Key + Copy + Owned>(
  edit marks_by_item: Map<T, List<Mark>>,
  ranking: Ranking<T>,
  voter: Voter,
) {
  spec earlier = (old marks_by_item).keys()

  claim never panics
  claim identical(
    marks_by_item.keys(),
    earlier + listed(ranking).filter(item => not earlier.has(item)),
  )
  claim every item: T {
    marks_for(marks_by_item, item)
      == marks_for(old marks_by_item, item) + match ranking.place(item) {
        some(place) => [Mark { voter, place: place.fractional }]
        none => []
      }
  }

  items = ranking.to_lists().flat_map(group => group)
  proof lists_each_item_once(ranking)
  prove identical(items, listed(ranking))
  for at, item in items {
    invariant identical(
      marks_by_item.keys(),
      earlier + items[..at].filter(item => not earlier.has(item)),
    )
    invariant every other: T {
      marks_for(marks_by_item, other)
        == marks_for(old marks_by_item, other) + match ranking.place(other) {
          some(place) if items[..at].has(other) => [Mark { voter, place: place.fractional }]
          else => []
        }
    }

    place = ranking.place(item) else panic("a listed item has a place")
    marks_by_item.get_or_insert(item, []).push(Mark { voter, place: place.fractional })
  }
}

// Works out the figures that don't depend on the chair. Returns none if a total is too large.
fn Votes.count(self) -> Map<T, Figures>? {
  claim never panics
  claim match result {
    some(counted) => identical(counted.keys(), field_of(@ballots))
      and every item, figures in counted { figures.are_of(item, @ballots) }
    none => any item in field_of(@ballots) { total_of(@ballots, item) > Int.max_value() }
  }

  field_size = @marks_by_item.size
  var counted = Map<T, Figures>()
  for item, marks in @marks_by_item {
    invariant counted.size + _rest.size() == field_size
      and identical(counted.keys(), field_of(@ballots)[..counted.size])
    invariant every done, its_figures in counted { its_figures.are_of(done, @ballots) }

    proof tally_agrees(@tally, marks, @ballots, item)
    total = try @tally.total(marks, field_size)
    figures = Figures { total, majority_place: @tally.majority_place(marks, field_size) }
    prove field_size == field_of(@ballots).size
    prove @tally.has_majority(marks, field_size, figures.majority_place.units)
    prove not @tally.has_majority(marks, field_size, figures.majority_place.units - 1)
    prove figures.are_of(item, @ballots)
    counted[item] = figures
  }

  counted
}

// Ranks the field by its figures, and records where the chair had a say.
fn decide<T: Key + Copy + Owned>(
  ballots: [Ballot<T>],
  counted: Map<T, Figures>,
  method: Method,
  chair: Int?,
) -> Outcome<T> {
  require chair is not some(at) or 0 <= at < ballots.size

  spec is_counted = identical(counted.keys(), field_of(ballots))
    and every item, figures in counted { figures.are_of(item, ballots) }

  claim never panics
  claim if is_counted { result.has_figures_of(ballots) }
  claim if is_counted { result.is_in_order(ballots, method, chair) }
  claim lists_ties_as_in(result.ranking, counted.keys())
  claim if is_counted { result.credits_the_chair(ballots, method, chair) }

  standing_by_item = standings_of(ballots, counted, method, chair)
  split = scores_split_by_chair(standing_by_item.values())
  prove every _, mine in standing_by_item {
    split.has(mine.score) == is_split(standing_by_item, mine)
  }

  var figures_by_item = Map<T, Figures>()
  for item, figures in counted {
    figures_by_item[item] = Figures {
      ..figures,
      is_decided_by_chair: split.has(figures.score(method)),
    }
  }

  prove every item: T { figures_by_item.has(item) == counted.has(item) }
  prove every item, figures in figures_by_item {
    figures.total == counted[item].total
      and figures.majority_place == counted[item].majority_place
      and figures.is_decided_by_chair == split.has(standing_by_item[item].score)
  }

  outcome = Outcome { ranking: ranked(standing_by_item), figures_by_item }
  proof {
    if is_counted {
      outcome_follows_standings(outcome, standing_by_item, ballots, method, chair)
    }
  }

  outcome
}

fn standings_of<T: Key + Copy + Owned>(
  ballots: [Ballot<T>],
  counted: Map<T, Figures>,
  method: Method,
  chair: Int?,
) -> Map<T, Standing> {
  require chair is not some(at) or 0 <= at < ballots.size

  claim never panics
  claim identical(result.keys(), counted.keys())
  claim every item: T { result.has(item) == counted.has(item) }
  claim every item, standing in result {
    counted.get(item) is some(figures)
      and standing.score == figures.score(method)
      and standing.chair_place.units
        == if chair is some(at) { ballots[at].gives(item, counted.size) } else { 0 }
  }

  var standing_by_item = Map<T, Standing>()
  for item, figures in counted {
    chair_place = if chair is some(at) { ballots[at].place_of(item, counted.size) } else { 0 }
    standing_by_item[item] = Standing { score: figures.score(method), chair_place }
  }

  standing_by_item
}

fn Ballot.place_of(self, item: T, field_size: Size) -> Fractional {
  @ranking.place(item)?.fractional else left_out_place(@ranking.size(), field_size)
}

fn Figures.score(self, method: Method) -> Score {
  match method {
    :by_total => (@total, 0)
    :by_majority => (@majority_place, @total)
  }
}

// The claims above are written in terms of these definitions, which are never compiled. An Int that
// stands for a place or a total is in tenths, which are a Fractional's units.

pub spec fn listed<T: Key + Copy + Owned>(ranking: Ranking<T>) -> [T] {
  ranking.to_lists().flat_map(group => group)
}

// The field, in the order in which it's met.
pub spec fn field_of<T: Key + Copy + Owned>(ballots: [Ballot<T>]) -> [T] {
  last = ballots.last() else return []
  earlier = field_of(ballots[..ballots.size - 1])
  earlier + listed(last.ranking).filter(item => not earlier.has(item))
}

pub spec fn weight_of<T: Key + Copy + Owned>(ballots: [Ballot<T>]) -> Int {
  ballots.sum(ballot => ballot.weight)
}

pub spec fn are_complete<T: Key + Copy + Owned>(ballots: [Ballot<T>], field: [T]) -> Bool {
  every ballot in ballots {
    every item in field { ballot.ranking.has(item) }
  }
}

// Whether this is the first ballot to lack an item, and the item is the first that it lacks.
pub spec fn is_first_gap<T: Key + Copy + Owned>(
  ballots: [Ballot<T>],
  field: [T],
  at: Int,
  item: T,
) -> Bool {
  0 <= at < ballots.size
    and are_complete(ballots[..at], field)
    and field.find_where(other => not ballots[at].ranking.has(other)) is some(index)
    and field[index] == item
}

// An item that's left out has the mean of the positions from just past the ballot to the last.
pub spec fn Ballot.gives(self, item: T, field_size: Int) -> Int {
  match @ranking.place(item) {
    some(place) => place.fractional.units
    none => 5 * ((@ranking.size() + 1) + field_size)
  }
}

pub spec fn total_of<T: Key + Copy + Owned>(ballots: [Ballot<T>], item: T) -> Int {
  total_in(ballots, item, field_of(ballots).size)
}

pub spec fn total_in<T: Key + Copy + Owned>(ballots: [Ballot<T>], item: T, field_size: Int) -> Int {
  ballots.sum(ballot => ballot.weight * ballot.gives(item, field_size))
}

// The weight of the ballots that put the item at this place or better.
pub spec fn support_in<T: Key + Copy + Owned>(
  ballots: [Ballot<T>],
  item: T,
  field_size: Int,
  place: Int,
) -> Int {
  ballots.sum(ballot => if ballot.gives(item, field_size) <= place { ballot.weight } else { 0 })
}

pub spec fn has_majority<T: Key + Copy + Owned>(ballots: [Ballot<T>], item: T, place: Int) -> Bool {
  2 * support_in(ballots, item, field_of(ballots).size, place) > weight_of(ballots)
}

pub spec fn Figures.are_of<T: Key + Copy + Owned>(self, item: T, ballots: [Ballot<T>]) -> Bool {
  @total.units == total_of(ballots, item)
    and has_majority(ballots, item, @majority_place.units)
    and not has_majority(ballots, item, @majority_place.units - 1)
}

// Whether just the field's items are ranked and have figures, and those are right.
pub spec fn Outcome.has_figures_of(self, ballots: [Ballot<T>]) -> Bool {
  every item: T {
    @ranking.has(item) == field_of(ballots).has(item) and match @figures(item) {
      some(figures) => @ranking.has(item) and figures.are_of(item, ballots)
      none => not @ranking.has(item)
    }
  }
}

pub spec fn Ballot.puts_ahead(self, item: T, other: T) -> Bool {
  @ranking.is_ahead(item, other) or (@ranking.has(item) and not @ranking.has(other))
}

pub spec fn chair_puts_ahead<T: Key + Copy + Owned>(
  ballots: [Ballot<T>],
  chair: Int?,
  item: T,
  other: T,
) -> Bool {
  chair is some(at) and ballots.get(at) is some(ballot) and ballot.puts_ahead(item, other)
}

pub spec fn Figures.beat(self, other: Figures, method: Method) -> Bool {
  if method is :by_majority and @majority_place != other.majority_place {
    @majority_place < other.majority_place
  } else {
    @total < other.total
  }
}

pub spec fn Figures.equal(self, other: Figures, method: Method) -> Bool {
  not @beat(other, method) and not other.beat(self, method)
}

// Whether the method says which of any two items is ahead, and the chair does if they're equal.
pub spec fn Outcome.is_in_order(self, ballots: [Ballot<T>], method: Method, chair: Int?) -> Bool {
  every a, mine in @figures_by_item {
    every b, theirs in @figures_by_item {
      @ranking.is_ahead(a, b)
        == if mine.equal(theirs, method) {
          chair_puts_ahead(ballots, chair, a, b)
        } else {
          mine.beat(theirs, method)
        }
    }
  }
}

// Whether the chair is said to have decided just the items that it separates from an equal one.
pub spec fn Outcome.credits_the_chair(
  self,
  ballots: [Ballot<T>],
  method: Method,
  chair: Int?,
) -> Bool {
  every a, mine in @figures_by_item {
    mine.is_decided_by_chair == any b, theirs in @figures_by_item {
      mine.equal(theirs, method)
        and (chair_puts_ahead(ballots, chair, a, b) or chair_puts_ahead(ballots, chair, b, a))
    }
  }
}

// Reads the ballots, and counts what they say of each item.
part of voting

import ../standings { Standing }
import ../tally { Mark, Tally, Voter, left_out_place }

// The ballots, and what counting needs to know of them.
type Votes<T: Key + Copy + Owned> {
  ballots: [Ballot<T>],
  tally: Tally,
  // The field, in the order in which it's met, with a mark from each ballot that names an item.
  marks_by_item: Map<T, List<Mark>>,
}
  claim are_voters_of(@tally.voters, @ballots)
  claim identical(@marks_by_item.keys(), field_of(@ballots))
  claim every item, marks in @marks_by_item { are_marks_of(marks, @ballots, item) }

// Returns none if a weight is below 1, or their sum is over the limit.
fn read_votes<T: Key + Copy + Owned>(ballots: [Ballot<T>]) -> Votes<T>? {
  claim never panics
  claim if every ballot in ballots { ballot.weight >= 1 } {
    (result is none) == (weight_of(ballots) > max_weight)
  }

  claim if result is some(votes) { identical(votes.ballots, ballots) }

  var tally = Tally.new(), marks_by_item = Map<T, List<Mark>>()
  for at, ballot in ballots {
    invariant are_voters_of(tally.voters, ballots[..at])
      and tally.weight == weight_of(ballots[..at])
    invariant every item: T {
      are_marks_of(marks_for(marks_by_item, item), ballots[..at], item)
    }

    voter = try tally.add(ballot.weight, ballot.ranking.size())
    add_marks(edit marks_by_item, ballot.ranking, voter)
  }

  Votes { ballots, tally, marks_by_item }
}

fn add_marks<T: Key + Copy + Owned>(
  edit marks_by_item: Map<T, List<Mark>>,
  ranking: Ranking<T>,
  voter: Voter,
) {
  spec earlier = (old marks_by_item).keys()

  claim never panics
  claim identical(
    marks_by_item.keys(),
    earlier + listed(ranking).filter(item => not earlier.has(item)),
  )
  claim every item: T {
    marks_for(marks_by_item, item)
      == marks_for(old marks_by_item, item) + match ranking.place(item) {
        some(place) => [Mark { voter, place: place.fractional }]
        none => []
      }
  }

  items = ranking.to_lists().flat_map(group => group)
  proof lists_each_item_once(ranking)
  prove identical(items, listed(ranking))
  for at, item in items {
    invariant identical(
      marks_by_item.keys(),
      earlier + items[..at].filter(item => not earlier.has(item)),
    )
    invariant every other: T {
      marks_for(marks_by_item, other)
        == marks_for(old marks_by_item, other) + match ranking.place(other) {
          some(place) if items[..at].has(other) => [Mark { voter, place: place.fractional }]
          else => []
        }
    }

    place = ranking.place(item) else panic("a listed item has a place")
    marks_by_item.get_or_insert(item, []).push(Mark { voter, place: place.fractional })
  }
}

// Works out each item's standing. Returns none if a total is too large.
fn Votes.count(self, chair: Int?) -> Map<T, Standing>? {
  require chair is not some(at) or 0 <= at < @ballots.size

  claim never panics
  claim match result {
    some(standing_by_item) => are_standings_of(standing_by_item, @ballots, chair)
    none => any item in field_of(@ballots) { total_of(@ballots, item) > Int.max_value() }
  }

  field_size = @marks_by_item.size
  var standing_by_item = Map<T, Standing>()
  for item, marks in @marks_by_item {
    invariant standing_by_item.size + _rest.size() == field_size
      and identical(standing_by_item.keys(), field_of(@ballots)[..standing_by_item.size])
    invariant every done, its_standing in standing_by_item {
      is_standing_of(its_standing, done, @ballots, chair)
    }

    proof tally_agrees(@tally, marks, @ballots, item)
    standing = Standing {
      total: try @tally.total(marks, field_size),
      majority_place: @tally.majority_place(marks, field_size),
      chair_place: if chair is some(at) { @ballots[at].place_of(item, field_size) } else { 0 },
    }

    prove field_size == field_of(@ballots).size
    prove @tally.has_majority(marks, field_size, standing.majority_place.units)
    prove not @tally.has_majority(marks, field_size, standing.majority_place.units - 1)
    prove is_standing_of(standing, item, @ballots, chair)
    standing_by_item[item] = standing
  }

  standing_by_item
}

fn Ballot.place_of(self, item: T, field_size: Size) -> Fractional {
  @ranking.place(item)?.fractional else left_out_place(@ranking.size(), field_size)
}

// The claims above are written in terms of these definitions, which are never compiled.

spec fn marks_for<T: Key + Copy + Owned>(marks_by_item: Map<T, List<Mark>>, item: T) -> [Mark] {
  if marks_by_item.get(item) is some(marks) { marks } else { [] }
}

spec fn is_voter_of<T: Key + Copy + Owned>(voter: Voter, ballot: Ballot<T>) -> Bool {
  voter.weight == ballot.weight and voter.size == ballot.ranking.size()
}

spec fn are_voters_of<T: Key + Copy + Owned>(voters: [Voter], ballots: [Ballot<T>]) -> Bool {
  voters.size == ballots.size and every at, voter in voters { is_voter_of(voter, ballots[at]) }
}

// Whether there's one mark for each ballot that names the item, in the same order.
spec fn are_marks_of<T: Key + Copy + Owned>(marks: [Mark], ballots: [Ballot<T>], item: T) -> Bool {
  decreases ballots.size

  ballot = ballots.last() else return marks.is_empty()
  place =
    ballot.ranking.place(item) else return are_marks_of(marks, ballots[..ballots.size - 1], item)
  mark = marks.last() else return false
  is_voter_of(mark.voter, ballot)
    and mark.place == place.fractional
    and are_marks_of(marks[..marks.size - 1], ballots[..ballots.size - 1], item)
}

// Whether just the field's items have standings, in the order in which they're met, and those are
// right.
spec fn are_standings_of<T: Key + Copy + Owned>(
  standing_by_item: Map<T, Standing>,
  ballots: [Ballot<T>],
  chair: Int?,
) -> Bool {
  identical(standing_by_item.keys(), field_of(ballots))
    and every item, standing in standing_by_item { is_standing_of(standing, item, ballots, chair) }
}

spec fn is_standing_of<T: Key + Copy + Owned>(
  standing: Standing,
  item: T,
  ballots: [Ballot<T>],
  chair: Int?,
) -> Bool {
  Figures { total: standing.total, majority_place: standing.majority_place }.are_of(item, ballots)
    and standing.chair_place.units
      == if chair is some(at) and ballots.get(at) is some(ballot) {
        ballot.gives(item, field_of(ballots).size)
      } else {
        0
      }
}

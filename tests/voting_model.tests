// Compares `combine` with a slow model, which follows the words of each rule and goes through every
// ballot for every item. It also tries the rules that must always hold, without the model.
import random
import ranking { Fractional, Ranking }
import ranking/voting { Ballot, Figures, LeftOut, Method, Outcome, combine }

data Election { ballots: List<Ballot<Int>>, method: Method, left_out: LeftOut, chair: Int? }

fn Election.outcome(self) -> Outcome<Int> { combine(@ballots, @method, @left_out, @chair) }

fn Election.field(self) -> List<Int> {
  var met = List<Int>()
  for ballot in @ballots {
    for items in ballot.ranking.to_lists() {
      for item in items { met.push_unique(item) }
    }
  }

  met
}

// Returns the item's place on each ballot, once the items that it leaves out are added as a tie.
fn Election.places(self, item: Int) -> List<Fractional> {
  field = @field()
  @ballots.map(ballot => {
    var lists = ballot.ranking.to_lists()
    missing = field.filter(other => not ballot.ranking.has(other))
    if not missing.is_empty() { lists.push(missing) }
    Ranking<Int>.from_lists(lists).place(item)?.fractional else panic("it's in the field")
  })
}

data Row { item: Int, total: Fractional, majority_place: Fractional, chair_place: Fractional? }

fn Election.row(self, item: Int) -> Row {
  places = @places(item)
  var total: Fractional = 0
  for at, ballot in @ballots { total += places[at] * ballot.weight }

  majority_place = places.sorted().first_where(place => {
    var lead = 0
    for at, ballot in @ballots {
      lead += if places[at] <= place { ballot.weight } else { -ballot.weight }
    }

    lead > 0
  }) else panic("every ballot supports the worst place")

  Row { item, total, majority_place, chair_place: @chair.map(at => places[at]) }
}

fn wins(a: Row, b: Row, method: Method) -> Bool {
  if method is :by_majority and a.majority_place != b.majority_place {
    a.majority_place < b.majority_place
  } else {
    a.total < b.total
  }
}

fn are_equal(a: Row, b: Row, method: Method) -> Bool {
  not wins(a, b, method) and not wins(b, a, method)
}

fn is_ahead(a: Row, b: Row, method: Method) -> Bool {
  if not are_equal(a, b, method) { return wins(a, b, method) }
  a.chair_place is some(mine) and b.chair_place is some(theirs) and mine < theirs
}

fn Election.expect_as_modeled(self) {
  field = @field()
  if @left_out is :complete {
    for at, ballot in @ballots {
      missing = field.first_where(item => not ballot.ranking.has(item)) else continue
      expect @outcome() fails :incomplete_ballot(at, missing)
      return
    }
  }

  outcome = @outcome()
  rows = field.map(item => @row(item))
  var lists = List.filled(rows.size, List<Int>())
  for row in rows {
    lists[rows.count(other => is_ahead(other, row, @method))].push(row.item)
    is_decided_by_chair = rows.any(other => {
      are_equal(row, other, @method) and row.chair_place != other.chair_place
    })

    expect outcome.figures(row.item)
      == Figures { total: row.total, majority_place: row.majority_place, is_decided_by_chair }
  }

  expect outcome.ranking.to_lists() == lists.filter(items => not items.is_empty())
  expect outcome.figures(-1) is none
}

// Every ranking of the items, or of some of them, with each tie in every order.
fn every_ranking(items: [Int]) -> List<Ranking<Int>> {
  var rankings: List<Ranking<Int>> = [Ranking<Int>.new()]
  for item in items {
    for rest in every_ranking(items.filter(other => other != item)) {
      var alone = copy rest
      alone.insert(item, :first)
      rankings.push(alone)
      if rest.groups().first() is some(best) {
        var tied = copy rest
        tied.insert(item, :tied_with(best.items[0]))
        rankings.push(tied)
      }
    }
  }

  rankings
}

test "every pair of ballots on up to three items agrees with the model" {
  rankings = every_ranking([0, 1, 2])
  expect rankings.size == 40
  method = each(Method.all)
  left_out = each(LeftOut.all)
  chair: Int? = each(none, 0, 1)
  weight = each(1, 2)
  for first in rankings {
    for second in rankings {
      ballots = [Ballot { ranking: first }, Ballot { ranking: second, weight }].list()
      Election { ballots, method, left_out, chair }.expect_as_modeled()
    }
  }
}

// Few items and small weights make equal items common. The heaviest weights come near the limit.
fn random_election(edit rng: random.Rng) -> Election {
  left_out = LeftOut.all[rng.below(2)]
  count = 1 + rng.below(7)
  heaviest = [1, 1, 3, 1_000_000_000 / count][rng.below(4)]
  var items = List.filled_by([2, 3, 5, 12][rng.below(4)], item => Int(item))
  var ballots = List<Ballot<Int>>()
  for _ in 0..count {
    rng.shuffle(edit items)
    var ranking = Ranking<Int>.new()
    for at in 0..if left_out is :complete { items.size } else { rng.below(items.size + 1) } {
      is_tied = at > 0 and rng.below(3) == 0
      ranking.insert(items[at], if is_tied { :tied_with(items[at - 1]) } else { :last })
    }

    ballots.push(Ballot { ranking, weight: 1 + rng.below(heaviest) })
  }

  chair = if rng.below(3) == 0 { none } else { some(rng.below(count)) }
  Election { ballots, method: Method.all[rng.below(2)], left_out, chair }
}

test "random ballots agree with the model" (seed: u64) {
  var rng = random.new(seed)
  for _ in 0..5 { random_election(edit rng).expect_as_modeled() }
}

// An item that's left out is behind every one that's named.
fn puts_ahead(ranking: Ranking<Int>, a: Int, b: Int) -> Bool {
  mine = ranking.place(a) else return false
  theirs = ranking.place(b) else return true
  mine.competition < theirs.competition
}

test "the result never goes against all of the ballots" (seed: u64) {
  var rng = random.new(seed)
  election = random_election(edit rng)
  result = election.outcome().ranking
  field = election.field()
  for a in field {
    for b in field {
      if election.ballots.any(ballot => puts_ahead(ballot.ranking, b, a)) { continue }
      expect not puts_ahead(result, b, a)
      expect puts_ahead(result, a, b)
        == election.ballots.any(ballot => puts_ahead(ballot.ranking, a, b))
    }
  }
}

test "totals add up to what they would with whole ballots and no ties" (seed: u64) {
  var rng = random.new(seed)
  election = random_election(edit rng)
  outcome = election.outcome()
  field = election.field()
  var sum: Fractional = 0
  for item in field {
    sum += outcome.figures(item)?.total else panic("it's in the field")
  }

  weight = election.ballots.sum(ballot => ballot.weight)
  expect sum == Fractional(weight * field.size * (field.size + 1) / 2)
}

test "reordering or splitting ballots changes no place and no figure" (seed: u64) {
  var rng = random.new(seed)
  election = random_election(edit rng)

  // Each part is paired with the index of the ballot that it came from.
  var parts = List<(Int, Ballot<Int>)>()
  for at, ballot in election.ballots {
    var rest = ballot.weight
    while rest > 0 {
      weight = 1 + rng.below(rest)
      parts.push((at, Ballot { ..ballot, weight }))
      rest -= weight
    }
  }

  rng.shuffle(edit parts)
  chair = parts.find_where(part => election.chair == part.0)
  before = election.outcome()
  after = Election { ..election, ballots: parts.map(part => part.1), chair }.outcome()
  expect after.ranking.size() == before.ranking.size()
  for item in election.field() {
    expect after.ranking.place(item) == before.ranking.place(item)
    expect after.figures(item) == before.figures(item)
  }
}

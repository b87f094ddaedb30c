// The lemmas behind voting.stet's claims. Keep them out of proofs/, which Stet holds back from a
// program that trusts the package, though that program may need them.
part of voting

import ../order { groups_join_without_repeats }
import ../ranking { are_groups }
import ../tally { support_for, total_for }

pub proof fn lists_each_item_once<T: Key + Copy + Owned>(ranking: Ranking<T>) {
  claim listed(ranking).all_distinct(item => item)
  claim listed(ranking).size == ranking.size()
  claim every item: T { listed(ranking).has(item) == ranking.has(item) }

  prove are_groups(ranking.to_lists())
  prove ranking.size() == ranking.to_lists().sum(group => group.size)

  groups_join_without_repeats(ranking.to_lists())
}

pub proof fn field_is_every_item<T: Key + Copy + Owned>(ballots: [Ballot<T>]) {
  claim field_of(ballots).all_distinct(item => item)
  claim every item: T {
    field_of(ballots).has(item) == any ballot in ballots { ballot.ranking.has(item) }
  }

  if ballots.last() is some(last) {
    field_is_every_item(ballots[..ballots.size - 1])
    lists_each_item_once(last.ranking)
  }
}

pub proof fn places_are_in_the_field<T: Key + Copy + Owned>(
  ballots: [Ballot<T>],
  at: Int,
  item: T,
) {
  require 0 <= at < ballots.size, field_of(ballots).has(item)

  spec size = field_of(ballots).size
  spec ballot = ballots[at]

  claim ballot.ranking.size() <= size
  claim 10 <= ballot.gives(item, size) <= 10 * size
  claim ballot.ranking.has(item) == (ballot.gives(item, size) <= 10 * ballot.ranking.size())

  field_is_every_item(ballots)
  lists_each_item_once(ballot.ranking)
  pigeonhole(listed(ballot.ranking), other => other, field_of(ballots))
}

pub proof fn places_follow_the_ballot<T: Key + Copy + Owned>(ballots: [Ballot<T>], at: Int) {
  require 0 <= at < ballots.size

  spec field = field_of(ballots)
  spec ballot = ballots[at]

  claim every a in field {
    every b in field {
      (ballot.gives(a, field.size) < ballot.gives(b, field.size)) == ballot.puts_ahead(a, b)
    }
  } by {
    places_are_in_the_field(ballots, at, a)
  }
}

proof fn place_is_within<T: Key + Copy + Owned>(ranking: Ranking<T>, item: T) {
  claim if ranking.place(item) is some(place) {
    10 <= place.fractional.units <= 10 * ranking.size()
  }
}

proof fn weights_agree<T: Key + Copy + Owned>(voters: [Voter], ballots: [Ballot<T>]) {
  require are_voters_of(voters, ballots)

  claim voters.sum(voter => voter.weight) == weight_of(ballots)
    and weight_of(ballots) >= ballots.size

  if ballots.size > 0 {
    weights_agree(voters[..voters.size - 1], ballots[..ballots.size - 1])
  }
}

proof fn sums_agree<T: Key + Copy + Owned>(
  voters: [Voter],
  marks: [Mark],
  ballots: [Ballot<T>],
  item: T,
  size: Int,
  place: Int,
) {
  require are_voters_of(voters, ballots), are_marks_of(marks, ballots, item)
  require every ballot in ballots { ballot.ranking.size() <= size }

  decreases ballots.size

  claim marks.size <= ballots.size
  claim total_for(voters, marks, size) == total_in(ballots, item, size)
  claim support_for(voters, marks, size, place) == support_in(ballots, item, size, place)

  if ballots.last() is some(last) {
    place_is_within(last.ranking, item)
    earlier = if last.ranking.has(item) { marks[..marks.size - 1] } else { marks }
    sums_agree(voters[..voters.size - 1], earlier, ballots[..ballots.size - 1], item, size, place)
  }
}

proof fn tally_agrees<T: Key + Copy + Owned>(
  tally: Tally,
  marks: [Mark],
  ballots: [Ballot<T>],
  item: T,
) {
  require are_voters_of(tally.voters, ballots), are_marks_of(marks, ballots, item)
  require field_of(ballots).has(item)

  spec size = field_of(ballots).size

  claim marks.size <= tally.weight
  claim 0 <= total_of(ballots, item) == total_for(tally.voters, marks, size)
  claim every place: Int {
    tally.has_majority(marks, size, place) == has_majority(ballots, item, place)
  }

  claim not has_majority(ballots, item, 0) and has_majority(ballots, item, 10 * size)

  weights_agree(tally.voters, ballots)
  prove every at in 0..ballots.size {
    ballots[at].ranking.size() <= size
      and 10 <= ballots[at].gives(item, size) <= 10 * size
      and ballots[at].weight >= 1
  } by {
    places_are_in_the_field(ballots, at, item)
  }

  sums_agree(tally.voters, marks, ballots, item, size, 0)
  prove every place: Int {
    tally.has_majority(marks, size, place) == has_majority(ballots, item, place)
  } by {
    sums_agree(tally.voters, marks, ballots, item, size, place)
  }

  prove support_in(ballots, item, size, 0) == 0
}

// Comparing two standings is the same as asking the method, and then the chair.
proof fn outcome_follows_standings<T: Key + Copy + Owned>(
  outcome: Outcome<T>,
  standing_by_item: Map<T, Standing>,
  ballots: [Ballot<T>],
  method: Method,
  chair: Int?,
) {
  require chair is not some(at) or 0 <= at < ballots.size
  require are_standings_of(standing_by_item, ballots, chair),
    outcome.follows(standing_by_item, method)

  claim outcome.has_figures_of(ballots)
  claim outcome.is_in_order(ballots, method, chair)
  claim outcome.credits_the_chair(ballots, method, chair)

  prove every a, mine in standing_by_item {
    every b, theirs in standing_by_item {
      (mine.chair_place < theirs.chair_place) == chair_puts_ahead(ballots, chair, a, b)
    }
  } by {
    if chair is some(at) { places_follow_the_ballot(ballots, at) }
  }

  prove every a, mine in outcome.figures_by_item {
    every b, theirs in outcome.figures_by_item {
      mine.equal(theirs, method)
        == (standing_by_item[a].score(method) == standing_by_item[b].score(method))
    }
  }

  prove every a, mine in outcome.figures_by_item {
    every b, theirs in outcome.figures_by_item {
      if mine.equal(theirs, method)
          and (chair_puts_ahead(ballots, chair, a, b) or chair_puts_ahead(ballots, chair, b, a)) {
        mine.is_decided_by_chair
      }
    }
  }

  prove every a, mine in outcome.figures_by_item {
    if mine.is_decided_by_chair {
      any b, theirs in outcome.figures_by_item {
        mine.equal(theirs, method)
          and (chair_puts_ahead(ballots, chair, a, b) or chair_puts_ahead(ballots, chair, b, a))
      }
    }
  } by {
    spec standing = standing_by_item[a]
    prove is_split(standing_by_item, standing, method)
    prove every b, other in standing_by_item {
      if other.score(method) == standing.score(method)
          and other.chair_place != standing.chair_place {
        outcome.figures_by_item.get(b) is some(theirs)
          and mine.equal(theirs, method)
          and (chair_puts_ahead(ballots, chair, a, b) or chair_puts_ahead(ballots, chair, b, a))
      }
    }
  }
}

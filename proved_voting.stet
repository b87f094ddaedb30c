// What must always hold of combining ballots. These follow from the claims of `combine`, but aren't
// worded in terms of how it counts.
part of proved

// If no ballot puts b ahead of a, the result doesn't either. If one puts a ahead, so does the
// result.
pub proof fn the_result_follows_ballots_that_agree<T: Key + Copy + Owned>(
  ballots: [Ballot<T>],
  method: Method,
  left_out: LeftOut,
  chair: Int?,
  a: T,
  b: T,
) {
  require every ballot in ballots { not ballot.puts_ahead(b, a) }

  claim if combine(ballots, method, left_out, chair) returns outcome {
    not outcome.ranking.is_ahead(b, a)
      and if outcome.ranking.has(b) and any ballot in ballots { ballot.puts_ahead(a, b) } {
        outcome.ranking.is_ahead(a, b)
      }
  }

  voting.field_is_every_item(ballots)
  if field_of(ballots).has(a)
      and field_of(ballots).has(b)
      and every ballot in ballots { ballot.weight >= 1 } {
    spec size = field_of(ballots).size
    prove every at in 0..ballots.size {
      ballots[at].gives(a, size) <= ballots[at].gives(b, size)
        and ballots[at].puts_ahead(a, b)
          == (ballots[at].gives(a, size) < ballots[at].gives(b, size))
    } by {
      voting.places_follow_the_ballot(ballots, at)
    }

    better_places_give_a_lower_total(ballots, a, b, size)
    if combine(ballots, method, left_out, chair) returns outcome
        and outcome.figures(a) is some(mine)
        and outcome.figures(b) is some(theirs) {
      better_places_give_more_support(
        ballots,
        a,
        b,
        size,
        mine.majority_place.units - 1,
        theirs.majority_place.units,
      )
      prove mine.majority_place <= theirs.majority_place
      prove mine.total <= theirs.total
    }
  }
}

proof fn better_places_give_a_lower_total<T: Key + Copy + Owned>(
  ballots: [Ballot<T>],
  a: T,
  b: T,
  size: Int,
) {
  require every ballot in ballots {
    ballot.weight >= 1 and ballot.gives(a, size) <= ballot.gives(b, size)
  }

  claim total_in(ballots, a, size) <= total_in(ballots, b, size)
  claim if any ballot in ballots { ballot.gives(a, size) < ballot.gives(b, size) } {
    total_in(ballots, a, size) < total_in(ballots, b, size)
  }

  if ballots.size > 0 {
    better_places_give_a_lower_total(ballots[..ballots.size - 1], a, b, size)
  }
}

proof fn better_places_give_more_support<T: Key + Copy + Owned>(
  ballots: [Ballot<T>],
  a: T,
  b: T,
  size: Int,
  worse: Int,
  better: Int,
) {
  require every ballot in ballots {
    ballot.weight >= 1 and ballot.gives(a, size) <= ballot.gives(b, size)
  }

  claim if better <= worse {
    support_in(ballots, b, size, better) <= support_in(ballots, a, size, worse)
  }
}

// An untied ranking of n items has places that add up to 5n(n + 1) tenths.
pub proof fn totals_keep_their_sum<T: Key + Copy + Owned>(
  ballots: [Ballot<T>],
  method: Method,
  left_out: LeftOut,
  chair: Int?,
) {
  spec field = field_of(ballots)

  claim if combine(ballots, method, left_out, chair) returns outcome {
    field.sum(item => if outcome.figures(item) is some(figures) { figures.total.units } else { 0 })
      == weight_of(ballots) * (5 * field.size * (field.size + 1))
  }

  voting.field_is_every_item(ballots)
  sum_of_totals(ballots, field)
  if combine(ballots, method, left_out, chair) returns outcome {
    sum_same(
      field,
      item => if outcome.figures(item) is some(figures) { figures.total.units } else { 0 },
      item => total_in(ballots, item, field.size),
    )
  }
}

proof fn sum_of_totals<T: Key + Copy + Owned>(ballots: [Ballot<T>], field: [T]) {
  require field.all_distinct(item => item)
  require every ballot in ballots {
    every item: T { not ballot.ranking.has(item) or field.has(item) }
  }

  claim field.sum(item => total_in(ballots, item, field.size))
    == weight_of(ballots) * (5 * field.size * (field.size + 1))

  if ballots.last() is some(last) {
    earlier = ballots[..ballots.size - 1]
    sum_of_totals(earlier, field)
    sum_of_places(last, field)
    sum_scaled(
      field,
      last.weight,
      item => last.gives(item, field.size),
      item => last.weight * last.gives(item, field.size),
    )
    sum_same(
      field,
      item => total_in(ballots, item, field.size),
      item => total_in(earlier, item, field.size) + last.weight * last.gives(item, field.size),
    )
  }
}

proof fn sum_of_places<T: Key + Copy + Owned>(ballot: Ballot<T>, field: [T]) {
  require field.all_distinct(item => item)
  require every item: T { not ballot.ranking.has(item) or field.has(item) }

  claim field.sum(item => ballot.gives(item, field.size)) == 5 * field.size * (field.size + 1)

  spec ranking = ballot.ranking
  spec n = field.size
  spec named = field.filter(item => ranking.has(item))
  spec rest = field.filter(item => not ranking.has(item))
  voting.lists_each_item_once(ranking)
  same_items_are_a_permutation(named, listed(ranking))
  permutation_sum(named, listed(ranking), item => ballot.gives(item, n))
  sum_of_listed(ballot, n)
  filter_sum(field, item => ranking.has(item), item => ballot.gives(item, n))
  prove rest.size == n - ranking.size()
  sum_bounds(
    rest,
    item => ballot.gives(item, n),
    5 * (ranking.size() + 1 + n),
    5 * (ranking.size() + 1 + n),
  )
}

proof fn sum_of_listed<T: Key + Copy + Owned>(ballot: Ballot<T>, n: Int) {
  spec ranking = ballot.ranking

  claim listed(ranking).sum(item => ballot.gives(item, n))
    == 5 * ranking.size() * (ranking.size() + 1)

  fractional_places_keep_their_total(ranking)
  tied_items_share_a_place(ranking)
  the_saved_lists_are_the_groups(ranking)
  sum_by_pieces(listed(ranking), ranking.to_lists(), item => ballot.gives(item, n))
  prove every group in ranking.groups() {
    group.items.sum(item => ballot.gives(item, n))
      == group.items.size * group.place.fractional.units
  } by {
    sum_bounds(
      group.items,
      item => ballot.gives(item, n),
      group.place.fractional.units,
      group.place.fractional.units,
    )
  }

  sum_same(
    ranking.groups(),
    group => group.items.sum(item => ballot.gives(item, n)),
    group => group.items.size * group.place.fractional.units,
  )
}

proof fn same_items_are_a_permutation<T: Equal + Exact>(a: [T], b: [T]) {
  require a.all_distinct(item => item), b.all_distinct(item => item)
  require (every item in a { b.has(item) }), (every item in b { a.has(item) })

  claim is_permutation(a, b)
}

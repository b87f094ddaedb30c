// The lemmas behind rules/voting.stet, in the order of its rules.
part of proved

import ../places { items_in }
import ../voting { chair_puts_ahead, listed, support_in, total_in }

proof fn agreement_gives_better_figures<T: Key + Copy + Owned>(
  outcome: Outcome<T>,
  ballots: [Ballot<T>],
  a: T,
  b: T,
) {
  require outcome.has_figures_of(ballots)
  require every ballot in ballots { ballot.weight >= 1 and not ballot.puts_ahead(b, a) }

  claim if outcome.ranking.has(b) { outcome.ranking.has(a) }
  claim if outcome.figures(a) is some(mine) and outcome.figures(b) is some(theirs) {
    mine.majority_place <= theirs.majority_place
      and mine.total <= theirs.total
      and if any ballot in ballots { ballot.puts_ahead(a, b) } { mine.total < theirs.total }
  }

  voting.field_is_every_item(ballots)
  if outcome.figures(a) is some(mine) and outcome.figures(b) is some(theirs) {
    spec size = field_of(ballots).size
    prove every at in 0..ballots.size {
      ballots[at].gives(a, size) <= ballots[at].gives(b, size)
        and ballots[at].puts_ahead(a, b)
          == (ballots[at].gives(a, size) < ballots[at].gives(b, size))
    } by {
      voting.places_follow_the_ballot(ballots, at)
    }

    better_places_give_a_lower_total(ballots, a, b, size)
    better_places_give_more_support(
      ballots,
      a,
      b,
      size,
      mine.majority_place.units - 1,
      theirs.majority_place.units,
    )
  }
}

proof fn better_places_give_a_lower_total<T: Key + Copy + Owned>(
  ballots: [Ballot<T>],
  a: T,
  b: T,
  size: Int,
) {
  require every ballot in ballots {
    ballot.weight >= 1 and ballot.gives(a, size) <= ballot.gives(b, size)
  }

  claim total_in(ballots, a, size) <= total_in(ballots, b, size)
  claim if any ballot in ballots { ballot.gives(a, size) < ballot.gives(b, size) } {
    total_in(ballots, a, size) < total_in(ballots, b, size)
  }

  if ballots.size > 0 {
    better_places_give_a_lower_total(ballots[..ballots.size - 1], a, b, size)
  }
}

proof fn better_places_give_more_support<T: Key + Copy + Owned>(
  ballots: [Ballot<T>],
  a: T,
  b: T,
  size: Int,
  worse: Int,
  better: Int,
) {
  require every ballot in ballots {
    ballot.weight >= 1 and ballot.gives(a, size) <= ballot.gives(b, size)
  }

  claim if better <= worse {
    support_in(ballots, b, size, better) <= support_in(ballots, a, size, worse)
  }
}

proof fn sum_of_figures<T: Key + Copy + Owned>(outcome: Outcome<T>, ballots: [Ballot<T>]) {
  require outcome.has_figures_of(ballots)

  spec field = field_of(ballots)

  claim field.sum(item => if outcome.figures(item) is some(figures) {
    figures.total.units
  } else {
    0
  }) == weight_of(ballots) * (5 * field.size * (field.size + 1))

  voting.field_is_every_item(ballots)
  sum_of_totals(ballots, field)
  sum_same(
    field,
    item => if outcome.figures(item) is some(figures) { figures.total.units } else { 0 },
    item => total_in(ballots, item, field.size),
  )
}

proof fn sum_of_totals<T: Key + Copy + Owned>(ballots: [Ballot<T>], field: [T]) {
  require field.all_distinct(item => item)
  require every ballot in ballots {
    every item: T { not ballot.ranking.has(item) or field.has(item) }
  }

  claim field.sum(item => total_in(ballots, item, field.size))
    == weight_of(ballots) * (5 * field.size * (field.size + 1))

  if ballots.last() is some(last) {
    earlier = ballots[..ballots.size - 1]
    sum_of_totals(earlier, field)
    sum_of_places(last, field)
    sum_same(
      field,
      item => total_in(ballots, item, field.size),
      item => total_in(earlier, item, field.size) + last.weight * last.gives(item, field.size),
    )
  }
}

proof fn sum_of_places<T: Key + Copy + Owned>(ballot: Ballot<T>, field: [T]) {
  require field.all_distinct(item => item)
  require every item: T { not ballot.ranking.has(item) or field.has(item) }

  claim field.sum(item => ballot.gives(item, field.size)) == 5 * field.size * (field.size + 1)

  spec ranking = ballot.ranking
  spec n = field.size
  spec named = field.filter(item => ranking.has(item))
  spec rest = field.filter(item => not ranking.has(item))
  voting.lists_each_item_once(ranking)
  same_items_are_a_permutation(named, listed(ranking))
  permutation_sum(named, listed(ranking), item => ballot.gives(item, n))
  sum_of_listed(ballot, n)
  filter_sum(field, item => ranking.has(item), item => ballot.gives(item, n))
  prove rest.size == n - ranking.size()
  sum_bounds(
    rest,
    item => ballot.gives(item, n),
    5 * (ranking.size() + 1 + n),
    5 * (ranking.size() + 1 + n),
  )
}

proof fn sum_of_listed<T: Key + Copy + Owned>(ballot: Ballot<T>, n: Int) {
  spec ranking = ballot.ranking

  claim listed(ranking).sum(item => ballot.gives(item, n))
    == 5 * ranking.size() * (ranking.size() + 1)

  fractional_places_keep_their_total(ranking)
  tied_items_share_a_place(ranking)
  the_saved_lists_are_the_groups(ranking)
  sum_by_pieces(listed(ranking), ranking.to_lists(), item => ballot.gives(item, n))
  prove every group in ranking.groups() {
    group.items.sum(item => ballot.gives(item, n))
      == group.items.size * group.place.fractional.units
  } by {
    sum_bounds(
      group.items,
      item => ballot.gives(item, n),
      group.place.fractional.units,
      group.place.fractional.units,
    )
  }
}

proof fn same_items_are_a_permutation<T: Equal + Exact>(a: [T], b: [T]) {
  require a.all_distinct(item => item), b.all_distinct(item => item)
  require (every item in a { b.has(item) }), (every item in b { a.has(item) })

  claim is_permutation(a, b)
}

spec fn have_same_sums<T: Key + Copy + Owned>(ballots: [Ballot<T>], others: [Ballot<T>]) -> Bool {
  size = field_of(ballots).size
  weight_of(ballots) == weight_of(others) and every item: T {
    field_of(ballots).has(item) == field_of(others).has(item)
      and total_in(ballots, item, size) == total_in(others, item, size)
      and every place: Int {
        support_in(ballots, item, size, place) == support_in(others, item, size, place)
      }
  }
}

proof fn reordering_keeps_the_sums<T: Key + Copy + Owned>(
  ballots: [Ballot<T>],
  reordered: [Ballot<T>],
) {
  require is_permutation(ballots, reordered)

  claim have_same_sums(ballots, reordered)

  permutation_has_same_items(ballots, reordered)
  voting.field_is_every_item(ballots)
  voting.field_is_every_item(reordered)
}

proof fn splitting_keeps_the_sums<T: Key + Copy + Owned>(
  ballots: [Ballot<T>],
  split: [Ballot<T>],
  at: Int,
) {
  require splits_one_ballot(ballots, split, at)

  claim have_same_sums(ballots, split)

  spec size = field_of(ballots).size
  prove identical(ballots, ballots[..at] + [ballots[at]] + ballots[at + 1..])
  prove identical(split, ballots[..at] + [split[at], split[at + 1]] + ballots[at + 1..])
  voting.field_is_every_item(ballots)
  voting.field_is_every_item(split)
  prove every item: T { field_of(ballots).has(item) == field_of(split).has(item) }
  prove every item: T { total_in(ballots, item, size) == total_in(split, item, size) }
  prove every item: T {
    every place: Int {
      support_in(ballots, item, size, place) == support_in(split, item, size, place)
    }
  }
}

proof fn same_sums_give_the_same_outcome<T: Key + Copy + Owned>(
  ballots: [Ballot<T>],
  others: [Ballot<T>],
  method: Method,
  left_out: LeftOut,
  chair: Int?,
  other_chair: Int?,
) {
  require have_same_sums(ballots, others), is_same_chair(ballots, chair, others, other_chair)

  claim if combine(ballots, method, left_out, chair) returns one
      and combine(others, method, left_out, other_chair) returns other {
    are_alike(one, other)
  }

  if combine(ballots, method, left_out, chair) returns one
      and combine(others, method, left_out, other_chair) returns other {
    spec size = field_of(ballots).size
    voting.field_is_every_item(ballots)
    voting.field_is_every_item(others)
    same_items_are_a_permutation(field_of(ballots), field_of(others))
    prove every item: T {
      if one.figures(item) is some(mine) and other.figures(item) is some(theirs) {
        mine.total == theirs.total and mine.majority_place == theirs.majority_place
      }
    } by {
      if one.figures(item) is some(mine) and other.figures(item) is some(theirs) {
        better_places_give_more_support(
          ballots,
          item,
          item,
          size,
          mine.majority_place.units - 1,
          theirs.majority_place.units,
        )
        better_places_give_more_support(
          others,
          item,
          item,
          size,
          theirs.majority_place.units - 1,
          mine.majority_place.units,
        )
      }
    }

    same_figures_give_the_same_outcome(one, other, ballots, others, method, chair, other_chair)
  }
}

proof fn same_figures_give_the_same_outcome<T: Key + Copy + Owned>(
  one: Outcome<T>,
  other: Outcome<T>,
  ballots: [Ballot<T>],
  others: [Ballot<T>],
  method: Method,
  chair: Int?,
  other_chair: Int?,
) {
  require is_same_chair(ballots, chair, others, other_chair)
  require one.is_in_order(ballots, method, chair), other.is_in_order(others, method, other_chair)
  require one.credits_the_chair(ballots, method, chair),
    other.credits_the_chair(others, method, other_chair)
  require every item: T {
    one.ranking.has(item) == other.ranking.has(item)
      and (one.figures(item) is not none) == one.ranking.has(item)
      and one.figures(item)?.total == other.figures(item)?.total
      and one.figures(item)?.majority_place == other.figures(item)?.majority_place
  }

  claim are_alike(one, other)

  prove every a: T {
    every b: T {
      chair_puts_ahead(ballots, chair, a, b) == chair_puts_ahead(others, other_chair, a, b)
    }
  }

  prove every item: T { one.figures(item) == other.figures(item) } by {
    if one.figures(item) is some(mine) and other.figures(item) is some(theirs) {
      prove every rival: T {
        (one.figures(rival) is some(figures) and mine.equal(figures, method))
          == (other.figures(rival) is some(figures) and theirs.equal(figures, method))
      }

      prove mine.is_decided_by_chair == any rival: T {
        one.figures(rival) is some(figures)
          and mine.equal(figures, method)
          and (chair_puts_ahead(ballots, chair, item, rival)
            or chair_puts_ahead(ballots, chair, rival, item))
      }

      prove theirs.is_decided_by_chair == any rival: T {
        other.figures(rival) is some(figures)
          and theirs.equal(figures, method)
          and (chair_puts_ahead(others, other_chair, item, rival)
            or chair_puts_ahead(others, other_chair, rival, item))
      }

      prove mine.is_decided_by_chair == theirs.is_decided_by_chair
    }
  }

  prove every a: T {
    every b: T { one.ranking.is_ahead(a, b) == other.ranking.is_ahead(a, b) }
  }

  same_order_gives_the_same_places(one.ranking, other.ranking, one.ranking.to_lists().size)
}

// By induction from the top, the first `count` groups have the same items.
proof fn same_order_gives_the_same_places<T: Key + Copy + Owned>(
  one: Ranking<T>,
  other: Ranking<T>,
  count: Int,
) {
  require 0 <= count <= one.to_lists().size
  require every item: T { one.has(item) == other.has(item) }
  require every a: T {
    every b: T { one.is_ahead(a, b) == other.is_ahead(a, b) }
  }

  decreases count

  claim count <= other.to_lists().size
  claim items_in(one.to_lists()[..count]) == items_in(other.to_lists()[..count])
  claim every item: T {
    if one.place(item) is some(mine)
        and other.place(item) is some(theirs)
        and (mine.dense <= count or theirs.dense <= count) {
      mine == theirs
    }
  }

  if count > 0 {
    same_order_gives_the_same_places(one, other, count - 1)
    spec group = one.to_lists()[count - 1]
    prove one.place(group[0])?.dense == count
    prove other.place(group[0]) is some(place) and place.dense >= count
    prove count <= other.to_lists().size
    spec other_group = other.to_lists()[count - 1]
    prove other.place(other_group[0])?.dense == count
    prove one.place(other_group[0]) is some(place) and place.dense >= count
    prove not one.is_ahead(group[0], other_group[0]) and not one.is_ahead(other_group[0], group[0])
    prove every item in group { other.place(item)?.dense == count and other_group.has(item) }
    prove every item in other_group { one.place(item)?.dense == count and group.has(item) }
    same_items_are_a_permutation(group, other_group)
    prove group.size == other_group.size
  }
}

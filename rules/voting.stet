// What must always hold of combining ballots. These follow from the claims of `combine`, but aren't
// worded in terms of how it counts.
part of proved

// If no ballot puts b ahead of a, the result doesn't either. If one puts a ahead, so does the
// result.
pub proof fn the_result_follows_ballots_that_agree<T: Key + Copy + Owned>(
  ballots: [Ballot<T>],
  method: Method,
  left_out: LeftOut,
  chair: Int?,
  a: T,
  b: T,
) {
  require every ballot in ballots { not ballot.puts_ahead(b, a) }

  claim if combine(ballots, method, left_out, chair) returns outcome {
    not outcome.ranking.is_ahead(b, a)
      and if outcome.ranking.has(b) and any ballot in ballots { ballot.puts_ahead(a, b) } {
        outcome.ranking.is_ahead(a, b)
      }
  }

  if combine(ballots, method, left_out, chair) returns outcome {
    agreement_gives_better_figures(outcome, ballots, a, b)
  }
}

// Totals add up to what they would if every ballot ranked the whole field without ties. An untied
// ranking of n items has places that add up to 5n(n + 1) tenths.
pub proof fn totals_keep_their_sum<T: Key + Copy + Owned>(
  ballots: [Ballot<T>],
  method: Method,
  left_out: LeftOut,
  chair: Int?,
) {
  spec field = field_of(ballots)

  claim if combine(ballots, method, left_out, chair) returns outcome {
    field.sum(item => if outcome.figures(item) is some(figures) { figures.total.units } else { 0 })
      == weight_of(ballots) * (5 * field.size * (field.size + 1))
  }

  if combine(ballots, method, left_out, chair) returns outcome { sum_of_figures(outcome, ballots) }
}

// Reordering the ballots, with the same one as chair, changes no item's place or figures.
pub proof fn reordering_changes_nothing<T: Key + Copy + Owned>(
  ballots: [Ballot<T>],
  reordered: [Ballot<T>],
  method: Method,
  left_out: LeftOut,
  chair: Int?,
  new_chair: Int?,
) {
  require is_permutation(ballots, reordered), is_same_chair(ballots, chair, reordered, new_chair)

  claim if combine(ballots, method, left_out, chair) returns one
      and combine(reordered, method, left_out, new_chair) returns other {
    are_alike(one, other)
  }

  reordering_keeps_the_sums(ballots, reordered)
  same_sums_give_the_same_outcome(ballots, reordered, method, left_out, chair, new_chair)
}

// Nor does splitting a ballot's weight between two copies of it. Splitting among more copies, or
// moving them, is a series of such splits and reorderings.
pub proof fn splitting_changes_nothing<T: Key + Copy + Owned>(
  ballots: [Ballot<T>],
  split: [Ballot<T>],
  at: Int,
  method: Method,
  left_out: LeftOut,
  chair: Int?,
  new_chair: Int?,
) {
  require splits_one_ballot(ballots, split, at), is_same_chair(ballots, chair, split, new_chair)

  claim if combine(ballots, method, left_out, chair) returns one
      and combine(split, method, left_out, new_chair) returns other {
    are_alike(one, other)
  }

  splitting_keeps_the_sums(ballots, split, at)
  same_sums_give_the_same_outcome(ballots, split, method, left_out, chair, new_chair)
}

// Combining never panics. This makes the calls with any arguments, so no `require` can leave a case
// out.
pub fn combine_any_ballots<T: Key + Copy + Owned>(
  ballots: [Ballot<T>],
  method: Method,
  left_out: LeftOut,
  chair: Int?,
  item: T,
) {
  claim never panics

  outcome = combine(ballots, method, left_out, chair) catch _ { return }
  _ = outcome.figures(item)
}

// The rules above are written in terms of these definitions, which are never compiled.

// Whether `split` is `ballots`, with two copies of the one at this index sharing its weight.
spec fn splits_one_ballot<T: Key + Copy + Owned>(
  ballots: [Ballot<T>],
  split: [Ballot<T>],
  at: Int,
) -> Bool {
  0 <= at < ballots.size
    and split.size == ballots.size + 1
    and identical(split[..at], ballots[..at])
    and identical(split[at + 2..], ballots[at + 1..])
    and identical(split[at].ranking, ballots[at].ranking)
    and identical(split[at + 1].ranking, ballots[at].ranking)
    and split[at].weight + split[at + 1].weight == ballots[at].weight
}

spec fn is_same_chair<T: Key + Copy + Owned>(
  ballots: [Ballot<T>],
  chair: Int?,
  others: [Ballot<T>],
  other_chair: Int?,
) -> Bool {
  at = chair else return other_chair is none
  other_chair is some(other_at)
    and ballots.get(at) is some(ballot)
    and others.get(other_at) is some(other)
    and identical(ballot.ranking, other.ranking)
}

spec fn are_alike<T: Key + Copy + Owned>(one: Outcome<T>, other: Outcome<T>) -> Bool {
  every item: T {
    one.figures(item) == other.figures(item)
      and one.ranking.place(item) == other.ranking.place(item)
  }
}

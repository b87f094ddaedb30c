// Turns what was counted into an Outcome.
part of voting

import ../standings { Score, Standing, ranked, scores_split_by_chair }
import ../tally { left_out_place }

// Ranks the field by its figures, and records where the chair had a say.
fn decide<T: Key + Copy + Owned>(
  ballots: [Ballot<T>],
  counted: Map<T, Figures>,
  method: Method,
  chair: Int?,
) -> Outcome<T> {
  require chair is not some(at) or 0 <= at < ballots.size

  spec is_counted = identical(counted.keys(), field_of(ballots))
    and every item, figures in counted { figures.are_of(item, ballots) }

  claim never panics
  claim if is_counted { result.has_figures_of(ballots) }
  claim if is_counted { result.is_in_order(ballots, method, chair) }
  claim lists_ties_as_in(result.ranking, counted.keys())
  claim if is_counted { result.credits_the_chair(ballots, method, chair) }

  standing_by_item = standings_of(ballots, counted, method, chair)
  split = scores_split_by_chair(standing_by_item.values())
  prove every _, mine in standing_by_item {
    split.has(mine.score) == is_split(standing_by_item, mine)
  }

  var figures_by_item = Map<T, Figures>()
  for item, figures in counted {
    figures_by_item[item] = Figures {
      ..figures,
      is_decided_by_chair: split.has(figures.score(method)),
    }
  }

  prove every item: T { figures_by_item.has(item) == counted.has(item) }
  prove every item, figures in figures_by_item {
    figures.total == counted[item].total
      and figures.majority_place == counted[item].majority_place
      and figures.is_decided_by_chair == split.has(standing_by_item[item].score)
  }

  outcome = Outcome { ranking: ranked(standing_by_item), figures_by_item }
  proof {
    if is_counted {
      outcome_follows_standings(outcome, standing_by_item, ballots, method, chair)
    }
  }

  outcome
}

fn standings_of<T: Key + Copy + Owned>(
  ballots: [Ballot<T>],
  counted: Map<T, Figures>,
  method: Method,
  chair: Int?,
) -> Map<T, Standing> {
  require chair is not some(at) or 0 <= at < ballots.size

  claim never panics
  claim identical(result.keys(), counted.keys())
  claim every item: T { result.has(item) == counted.has(item) }
  claim every item, standing in result {
    counted.get(item) is some(figures)
      and standing.score == figures.score(method)
      and standing.chair_place.units
        == if chair is some(at) { ballots[at].gives(item, counted.size) } else { 0 }
  }

  var standing_by_item = Map<T, Standing>()
  for item, figures in counted {
    chair_place = if chair is some(at) { ballots[at].place_of(item, counted.size) } else { 0 }
    standing_by_item[item] = Standing { score: figures.score(method), chair_place }
  }

  standing_by_item
}

fn Ballot.place_of(self, item: T, field_size: Size) -> Fractional {
  @ranking.place(item)?.fractional else left_out_place(@ranking.size(), field_size)
}

fn Figures.score(self, method: Method) -> Score {
  match method {
    :by_total => (@total, 0)
    :by_majority => (@majority_place, @total)
  }
}

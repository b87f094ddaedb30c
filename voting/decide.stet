// Turns the items' standings into an Outcome.
part of voting

import ../standings { ranked, scores_split_by_chair }

// Ranks the field, and records where the chair had a say.
fn decide<T: Key + Copy + Owned>(standing_by_item: Map<T, Standing>, method: Method) -> Outcome<T> {
  claim never panics
  claim result.follows(standing_by_item, method)
  claim lists_ties_as_in(result.ranking, standing_by_item.keys())

  split = scores_split_by_chair(standing_by_item.map((_, standing) => standing.sort_key(method)))
  prove every _, mine in standing_by_item {
    split.has(mine.score(method)) == is_split(standing_by_item, mine, method)
  }

  var figures_by_item = Map<T, Figures>()
  for item, standing in standing_by_item {
    figures_by_item[item] = Figures {
      total: standing.total,
      majority_place: standing.majority_place,
      is_decided_by_chair: split.has(standing.score(method)),
    }
  }

  Outcome { ranking: ranked(standing_by_item, method), figures_by_item }
}

// The claims above are written in terms of these definitions, which are never compiled.

// Whether it has just the items that have standings, with their figures, and in their order.
spec fn Outcome.follows(self, standing_by_item: Map<T, Standing>, method: Method) -> Bool {
  (every item: T {
    @ranking.has(item) == standing_by_item.has(item)
      and @figures_by_item.has(item) == standing_by_item.has(item)
  })
    and (every item, standing in standing_by_item {
      @figures_by_item.get(item) is some(figures)
        and figures.total == standing.total
        and figures.majority_place == standing.majority_place
        and figures.is_decided_by_chair == is_split(standing_by_item, standing, method)
    })
    and every a, mine in standing_by_item {
      every b, theirs in standing_by_item {
        @ranking.is_ahead(a, b) == (mine.sort_key(method) < theirs.sort_key(method))
      }
    }
}

// Whether the chair separates this item from another with the same score.
spec fn is_split<T: Key + Copy + Owned>(
  standing_by_item: Map<T, Standing>,
  mine: Standing,
  method: Method,
) -> Bool {
  any _, theirs in standing_by_item {
    theirs.score(method) == mine.score(method) and theirs.chair_place != mine.chair_place
  }
}

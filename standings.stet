// Puts the items of a field in order, once their figures are known.

import ./places { Fractional }
import ./ranking { Ranking, Spot }

// A lower score is better, and the method finds two items equal if their scores are.
pub type Score = (Fractional, Fractional)

// The chair's place only matters between equal scores. With no chair, it's the same for every item.
pub data Standing { score: Score, chair_place: Fractional }

Standing is Ordered

// Items are tied if their standings are equal. The sort is stable, so a tie keeps the map's order.
pub fn ranked<T: Key + Copy + Owned>(standings: Map<T, Standing>) -> Ranking<T> {
  claim never panics
  claim every item: T { result.has(item) == standings.has(item) }
  claim every a, mine in standings {
    every b, theirs in standings { result.is_ahead(a, b) == (mine < theirs) }
  }

  claim lists_ties_as_in(result, standings.keys())

  entries = standings.entry_list().sorted_by(entry => entry.value)
  var result = Ranking<T>.new()
  prove entries.all_distinct(entry => entry.key)
  prove every j in 0..entries.size {
    every i in 0..j { entries[i].value <= entries[j].value }
  }

  prove every entry in entries { standings.get(entry.key) == entry.value }
  prove every item, _ in standings {
    any entry in entries { entry.key == item }
  }

  prove every j in 0..entries.size {
    every i in 0..j {
      if entries[i].value == entries[j].value {
        appears_before(standings.keys(), entries[i].key, entries[j].key)
      }
    }
  } by {
    tied_items_kept_order(entries, standings.entry_list(), i, j, (a, b) => a.value < b.value)
  }

  for at, entry in entries {
    invariant lists_ties_as_in(result, standings.keys())
    invariant at == 0 or result.place(entries[at - 1].key)?.dense == result.to_lists().size
    invariant every item: T {
      result.has(item) == any i in 0..at { entries[i].key == item }
    }

    invariant every i in 0..at {
      every j in 0..at {
        result.is_ahead(entries[i].key, entries[j].key) == (entries[i].value < entries[j].value)
      }
    }

    is_tied = at > 0 and entries[at - 1].value == entry.value
    spot: Spot<T> = if is_tied { :tied_with(entries[at - 1].key) } else { :last }
    spec before = result.to_lists()
    prove if is_tied {
      before.size > 0 and result.place(entries[at - 1].key)?.dense == before.size
    }

    prove if is_tied {
      every item in before[before.size - 1] { appears_before(standings.keys(), item, entry.key) }
    }

    result.insert(entry.key, spot) catch _ { panic("each item is added once, after its anchor") }
    prove identical(
      result.to_lists(),
      if is_tied {
        before[..before.size - 1] + [before[before.size - 1] + [entry.key]]
      } else {
        before + [[entry.key]]
      },
    )
  }

  result
}

// Returns each score whose items aren't all tied on the chair's ballot.
pub fn scores_split_by_chair(standings: [Standing]) -> Set<Score> {
  claim never panics
  claim every standing in standings {
    result.has(standing.score) == any other in standings {
      other.score == standing.score and other.chair_place != standing.chair_place
    }
  }

  var first_places = Map<Score, Fractional>(), split = Set<Score>()
  for at, standing in standings {
    invariant every score, place in first_places {
      any i in 0..at {
        standings[i].score == score and standings[i].chair_place == place
      }
    }

    invariant every i in 0..at {
      first_places.get(standings[i].score) is some(place)
        and (place == standings[i].chair_place or split.has(standings[i].score))
    }

    invariant every score in split {
      first_places.get(score) is some(place) and any i in 0..at {
        standings[i].score == score and standings[i].chair_place != place
      }
    }

    first_place = first_places.get_or_insert(standing.score, standing.chair_place)
    if standing.chair_place != first_place { split.add(standing.score) }
  }

  split
}

// Whether each tie lists its items in the order that they have in `order`.
pub spec fn lists_ties_as_in<T: Key + Copy + Owned>(ranking: Ranking<T>, order: [T]) -> Bool {
  every items in ranking.to_lists() {
    every j in 0..items.size {
      every i in 0..j { appears_before(order, items[i], items[j]) }
    }
  }
}

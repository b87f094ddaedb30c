// Puts the items of a field in order, once their figures are known.

import ./places { Fractional }
import ./ranking { Ranking, Spot }
import ./voting { Method }

// What the ballots say of one item. With no chair, `chair_place` is the same for every item.
pub data Standing { total: Fractional, majority_place: Fractional, chair_place: Fractional }

// A lower score is better, and the method finds two items equal if their scores are. The second
// part only matters between equal first parts.
pub type Score = (Fractional, Fractional)

pub fn Standing.score(self, method: Method) -> Score {
  match method {
    // This method leaves equal totals equal, so every item gets the same second part.
    :by_total => (@total, 0)
    :by_majority => (@majority_place, @total)
  }
}

// The chair's place only matters between equal scores.
pub data SortKey { score: Score, chair_place: Fractional }

SortKey is Ordered

pub fn Standing.sort_key(self, method: Method) -> SortKey {
  SortKey { score: @score(method), chair_place: @chair_place }
}

// Items are tied if their sort keys are equal. The sort is stable, so a tie keeps the map's order.
pub fn ranked<T: Key + Copy + Owned>(standings: Map<T, Standing>, method: Method) -> Ranking<T> {
  claim never panics
  claim every item: T { result.has(item) == standings.has(item) }
  claim every a, mine in standings {
    every b, theirs in standings {
      result.is_ahead(a, b) == (mine.sort_key(method) < theirs.sort_key(method))
    }
  }

  claim lists_ties_as_in(result, standings.keys())

  keyed =
    standings.map((item, standing) => MapEntry { key: item, value: standing.sort_key(method) })
  spec unsorted = keyed
  entries = keyed.sorted_by(entry => entry.value)
  var result = Ranking<T>.new()
  prove entries.all_distinct(entry => entry.key)
  prove every j in 0..entries.size {
    every i in 0..j { entries[i].value <= entries[j].value }
  }

  prove every entry in entries {
    standings.get(entry.key) is some(standing) and standing.sort_key(method) == entry.value
  }

  prove every item, _ in standings {
    any entry in entries { entry.key == item }
  }

  prove every j in 0..entries.size {
    every i in 0..j {
      if entries[i].value == entries[j].value {
        appears_before(standings.keys(), entries[i].key, entries[j].key)
      }
    }
  } by {
    tied_items_kept_order(entries, unsorted, i, j, (a, b) => a.value < b.value)
  }

  for at, entry in entries {
    invariant lists_ties_as_in(result, standings.keys())
    invariant at == 0 or result.place(entries[at - 1].key)?.dense == result.to_lists().size
    invariant every item: T {
      result.has(item) == any i in 0..at { entries[i].key == item }
    }

    invariant every i in 0..at {
      every j in 0..at {
        result.is_ahead(entries[i].key, entries[j].key) == (entries[i].value < entries[j].value)
      }
    }

    is_tied = at > 0 and entries[at - 1].value == entry.value
    spot: Spot<T> = if is_tied { :tied_with(entries[at - 1].key) } else { :last }
    spec before = result.to_lists()
    prove if is_tied {
      before.size > 0 and result.place(entries[at - 1].key)?.dense == before.size
    }

    prove if is_tied {
      every item in before[before.size - 1] {
        result.has(item) and not result.is_ahead(item, entries[at - 1].key)
      }
    }

    prove if is_tied {
      every i in 0..at {
        if before[before.size - 1].has(entries[i].key) { entries[i].value == entry.value }
      }
    }

    prove if is_tied {
      every item in before[before.size - 1] { appears_before(standings.keys(), item, entry.key) }
    }

    result.insert(entry.key, spot) catch _ { panic("each item is added once, after its anchor") }
    prove identical(
      result.to_lists(),
      if is_tied {
        before[..before.size - 1] + [before[before.size - 1] + [entry.key]]
      } else {
        before + [[entry.key]]
      },
    )
  }

  result
}

// Returns each score whose items aren't all tied on the chair's ballot.
pub fn scores_split_by_chair(keys: [SortKey]) -> Set<Score> {
  claim never panics
  claim every key in keys {
    result.has(key.score) == any other in keys {
      other.score == key.score and other.chair_place != key.chair_place
    }
  }

  var first_places = Map<Score, Fractional>(), split = Set<Score>()
  for at, key in keys {
    invariant every score, place in first_places {
      any i in 0..at { keys[i].score == score and keys[i].chair_place == place }
    }

    invariant every i in 0..at {
      first_places.get(keys[i].score) is some(place)
        and (place == keys[i].chair_place or split.has(keys[i].score))
    }

    invariant every score in split {
      first_places.get(score) is some(place)
        and any i in 0..at { keys[i].score == score and keys[i].chair_place != place }
    }

    first_place = first_places.get_or_insert(key.score, key.chair_place)
    if key.chair_place != first_place { split.add(key.score) }
  }

  split
}

// Whether each tie lists its items in the order that they have in `order`.
pub spec fn lists_ties_as_in<T: Key + Copy + Owned>(ranking: Ranking<T>, order: [T]) -> Bool {
  every items in ranking.to_lists() {
    every j in 0..items.size {
      every i in 0..j { appears_before(order, items[i], items[j]) }
    }
  }
}

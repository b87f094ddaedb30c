// Puts the items of a field in order, once their figures are known.

import ./places { Fractional }
import ./ranking { Ranking, Spot }

// A lower score is better, and the method finds two items equal if their scores are.
pub type Score = (Fractional, Fractional)

// The chair's place only matters between equal scores. With no chair, it's the same for every item.
pub data Standing { score: Score, chair_place: Fractional }

Standing is Ordered

// Items are tied if their standings are equal. The sort is stable, so a tie keeps the map's order.
pub fn ranked<T: Key + Copy + Owned>(standings: Map<T, Standing>) -> Ranking<T> {
  entries = standings.entry_list().sorted_by(entry => entry.value)
  var result = Ranking<T>.new()
  for at, entry in entries {
    is_tied = at > 0 and entries[at - 1].value == entry.value
    spot: Spot<T> = if is_tied { :tied_with(entries[at - 1].key) } else { :last }
    result.insert(entry.key, spot) catch _ { panic("each item is added once, after its anchor") }
  }

  result
}

// Returns each score whose items aren't all tied on the chair's ballot.
pub fn scores_split_by_chair(standings: [Standing]) -> Set<Score> {
  var first_places = Map<Score, Fractional>(), split = Set<Score>()
  for standing in standings {
    first_place = first_places.get_or_insert(standing.score, standing.chair_place)
    if standing.chair_place != first_place { split.add(standing.score) }
  }

  split
}

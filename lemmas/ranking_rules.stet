// The lemma behind rules/ranking.stet.
part of proved

proof fn total_of_means<T>(groups: [Group<T>]) {
  require every at, group in groups {
    group.place.fractional.units == 5 * (2 * items_of(groups[..at]) + group.items.size + 1)
  }

  claim groups.sum(group => group.items.size * group.place.fractional.units)
    == 5 * items_of(groups) * (items_of(groups) + 1)

  if groups.size > 0 { total_of_means(groups[..groups.size - 1]) }
}

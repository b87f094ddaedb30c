// The lemmas behind order.stet's claims. Keep them out of proofs/, which Stet holds back from a
// program that trusts the package, though that program may need them.
part of order

import ../ranking { are_groups }

// An index that agrees with the groups has as many entries as they have items.
proof fn index_counts_items<T: Key + Copy>(positions: Map<T, Int>, groups: [List<T>]) {
  require are_groups(groups)
  require every item: T {
    positions.has(item) == any group in groups { group.has(item) }
  }

  claim positions.size == groups.sum(group => group.size)

  keys_count_items(positions.keys(), groups)
}

// This is apart from the Map, and its items are Exact, since the prover can't tell that an item of
// the joined groups is a value that a Map could hold, if that item is itself a list.
proof fn keys_count_items<T: Equal + Exact>(keys: [T], groups: [List<T>]) {
  require are_groups(groups), keys.all_distinct(key => key)
  require every key in keys {
    any group in groups { group.has(key) }
  }

  require every group in groups {
    every item in group { keys.has(item) }
  }

  claim keys.size == groups.sum(group => group.size)

  spec items = groups.flat_map(group => group)
  groups_join_without_repeats(groups)
  pigeonhole(items, item => item, keys)
  pigeonhole(keys, item => item, items)
}

pub proof fn groups_join_without_repeats<T: Equal + Exact>(groups: [List<T>]) {
  require are_groups(groups)

  spec items = groups.flat_map(group => group)

  claim items.all_distinct(item => item) and items.size == groups.sum(group => group.size)
  claim every item in items {
    any group in groups { group.has(item) }
  }

  if groups.size > 0 { groups_join_without_repeats(groups[..groups.size - 1]) }
}

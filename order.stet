// A sequence of tied groups, with an index that finds any item's group in constant time.

part lemmas/order

// Claims use this constant for 2^56. If they called `Size.largest()`, they'd only hold of calls
// that return, and a command that says `must not panic` couldn't rely on them.
pub const largest_size = Size.largest()

pub type Order<T: Key + Copy + Owned> {
  pub readonly groups: List<List<T>>,
  // The position in `groups` of each item's group.
  pub readonly positions: Map<T, Int>,
}
  // No group is empty.
  claim every items in @groups { items.size > 0 }
  // The index and the groups agree, so no item is in two groups.
  claim every at, items in @groups {
    every item in items { @positions.get(item) == at }
  }
  claim every item, at in @positions { 0 <= at < @groups.size and @groups[at].has(item) }
  claim @positions.size == @groups.sum(items => items.size)
  // No group has an item twice.
  claim every items in @groups {
    every j in 0..items.size {
      every i in 0..j { items[i] != items[j] }
    }
  }

// Where an item can go: alone in a new group at this position, or into the group that's there.
pub data Slot { at: Int, is_tie: Bool }

pub fn Order.new() -> Order<T> {
  claim result.groups.is_empty()

  Order { groups: [], positions: Map() }
}

pub fn Order.has_slot(self, slot: Slot) -> Bool {
  0 <= slot.at and (slot.at < @groups.size or (slot.at == @groups.size and not slot.is_tie))
}

pub fn Order.put(edit self, take item: T, slot: Slot) {
  require not @positions.has(item), @has_slot(slot)

  claim starts_alike(@groups, old @groups, slot.at)
  claim @positions.get(old item) == slot.at
  claim every other: T {
    other == old item
      or @positions.get(other) == match (old @positions).get(other) {
        some(at) => some(if not slot.is_tie and at >= slot.at { at + 1 } else { at })
        none => none
      }
  }

  if slot.is_tie {
    @groups[slot.at].push(item)
  } else {
    // Adding at the end moves no group, which lets a long ranking be built in linear time.
    if slot.at < @groups.size { shift(edit @positions, slot.at, 1) }
    @groups.insert(slot.at, [item])
  }

  @positions[item] = slot.at
}

// Takes an item out, along with its group if it was alone there.
pub fn Order.remove(edit self, item: T) {
  require @positions.has(item)

  claim starts_alike(@groups, old @groups, (old @positions)[item])

  at = @positions[item]
  @positions.swap_remove(item)
  if @groups[at].size > 1 {
    @groups[at].remove(@groups[at].find(item) else panic("an item is in its own group"))
  } else {
    @groups.remove(at)
    if at < @groups.size { shift(edit @positions, at, -1) }
  }
}

// Moves an item to a slot, whose position is counted before the item leaves its group.
pub fn Order.move(edit self, item: T, slot: Slot) {
  require @positions.has(item), @has_slot(slot)

  claim starts_alike(@groups, old @groups, min((old @positions)[item], slot.at))

  origin = @positions[item]
  if slot.is_tie and slot.at == origin { return }

  // If the item is alone, its group goes with it, and the later groups move up.
  at = if @groups[origin].size == 1 and origin < slot.at { slot.at - 1 } else { slot.at }
  @remove(item)
  @put(item, Slot { ..slot, at })
}

// Takes out the groups from position `start` on, and returns them as an order of their own.
pub fn Order.split_off(edit self, start: Int) -> Order<T> {
  require 0 <= start <= @groups.size

  claim identical(@groups, (old @groups)[..start])
  claim identical(result.groups, (old @groups)[start..])

  // These follow from the groups, but `cut` is much quicker to prove with them.
  claim every item, at in @positions { (old @positions).get(item) == at }
  claim every item, at in result.positions { (old @positions).get(item) == at + start }

  var positions = @positions.filter((_, at) => at >= start)
  for _, edit at in positions { at -= start }
  @positions.retain((_, at) => at < start)
  groups = @groups.split_off(start)
  proof index_counts_items(@positions, @groups)
  proof index_counts_items(positions, groups)
  Order { groups, positions }
}

// Adds `step` to each position that's `start` or later. One pass over the whole map is quicker than
// hashing each item that moved.
fn shift<T: Key>(edit positions: Map<T, Int>, start: Int, step: Int) {
  require step is -1 | 1

  // A position fits in a Size, so a step can't overflow it. With this, a user's
  // `claim never panics` can rule that out from this function alone. Keep the function private,
  // since every user's release would have to prove a `proved require` on a `pub` one.
  proved require every _, at in positions { 0 <= at < largest_size }

  claim positions.size == old positions.size
  claim every item: T { positions.has(item) == (old positions).has(item) }
  claim every item, at in old positions {
    positions.get(item) == if at >= start { at + step } else { at }
  }

  for _, edit at in positions {
    if at >= start { at += step }
  }
}

// Whether the first `count` groups are the same in both.
pub spec fn starts_alike<T: Exact>(a: [List<T>], b: [List<T>], count: Int) -> Bool {
  0 <= count <= min(a.size, b.size) and identical(a[..count], b[..count])
}

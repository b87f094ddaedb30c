// A sequence of tied groups, with an index that finds any item's group in constant time.

pub type Order<T: Key + Copy + Owned> {
  pub readonly groups: List<List<T>>,
  // The position in `groups` of each item's group.
  pub readonly positions: Map<T, Int>,
}

// Where an item can go: alone in a new group at this position, or into the group that's there.
pub data Slot { at: Int, is_tie: Bool }

pub fn Order.new() -> Order<T> { Order { groups: [], positions: Map() } }

pub fn Order.put(edit self, take item: T, slot: Slot) {
  require not @positions.has(item)

  if slot.is_tie {
    @groups[slot.at].push(item)
  } else {
    // Adding at the end moves no group, which lets a long ranking be built in linear time.
    if slot.at < @groups.size { shift(edit @positions, slot.at, 1) }
    @groups.insert(slot.at, [item])
  }

  @positions[item] = slot.at
}

// Takes an item out, along with its group if it was alone there.
pub fn Order.remove(edit self, item: T) {
  require @positions.has(item)

  at = @positions[item]
  @positions.swap_remove(item)
  if @groups[at].size > 1 {
    @groups[at].remove(@groups[at].find(item) else panic("an item is in its own group"))
  } else {
    @groups.remove(at)
    if at < @groups.size { shift(edit @positions, at, -1) }
  }
}

// Moves an item to a slot, whose position is counted before the item leaves its group.
pub fn Order.move(edit self, item: T, slot: Slot) {
  require @positions.has(item)

  origin = @positions[item]
  if slot.is_tie and slot.at == origin { return }

  // If the item is alone, its group goes with it, and the later groups move up.
  at = if @groups[origin].size == 1 and origin < slot.at { slot.at - 1 } else { slot.at }
  @remove(item)
  @put(item, Slot { ..slot, at })
}

// Adds `step` to each position that's `start` or later. One pass over the whole map is quicker than
// hashing each item that moved.
fn shift<T: Key>(edit positions: Map<T, Int>, start: Int, step: Int) {
  for _, edit at in positions {
    if at >= start { at += step }
  }
}

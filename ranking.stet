// A hand-arranged ranking in which several items may share a place.
//
// It's an ordered sequence of tied groups, with no scores behind it. Looking up a place takes
// constant time, and a change takes time in proportion to the ranking's size.

pub module

import ./order { Order, Slot }
import ./places { are_places_of, items_in, renumber }

pub type Place = places.Place
pub type Fractional = places.Fractional

pub type Ranking<T: Key + Copy + Owned> {
  order: Order<T>,
  // The place of each group.
  places: List<Place>,
}
  // Places are never out of date.
  claim are_places_of(@places, @order.groups)

// Where to put an item. `before` and `after` go past the named item's whole group, so they never
// split a tie. Every spot but `tied_with` gives the item a place of its own.
pub type Spot<T> = first | last | before(T) | after(T) | tied_with(T)

// Where an item goes when it leaves a tie: just ahead of the others, or just behind them.
pub type Side = ahead | behind

// Items that share a place, in the order in which they joined it. One item alone is a group too.
pub data Group<T> { place: Place, items: List<T> }

// The best items of a ranking, down to a cutoff.
pub data Top<T> {
  // The groups that are wholly inside the cutoff, best first.
  inside: List<Group<T>>,
  // The tie that the cutoff falls within, if there is one. It has more items than `places_left`.
  straddling: Group<T>?,
  // How many of the places that were asked for aren't filled by `inside`.
  places_left: Int,
}

// Why a change was refused. The anchor is the item that a Spot names.
pub type Refusal = already_ranked | not_ranked | anchor_not_ranked

Refusal is Shown {
  fn text(self) -> Text {
    match self {
      :already_ranked => "the item is already in the ranking"
      :not_ranked => "the item isn't in the ranking"
      :anchor_not_ranked => "the item to put it with isn't in the ranking"
    }
  }
}

// Why a list of groups isn't a ranking. The number is the faulty group's index in that list.
pub type InvalidGroups = empty_group(Int) | repeated_item(Int)

InvalidGroups is Shown {
  fn text(self) -> Text {
    match self {
      :empty_group(at) => "the group at index {at} is empty"
      :repeated_item(at) => "the group at index {at} repeats an item"
    }
  }
}

// Why a ranking wasn't cut. `splits_tie` holds the tie that the count falls within, and how many
// places are left for its items.
pub type CannotCut<T> = negative_count | splits_tie(Group<T>, Int)

CannotCut<T> is Shown {
  fn text(self) -> Text {
    match self {
      :negative_count => "the number of items to keep can't be negative"
      :splits_tie(tie, places_left) => "the cut would split the tie at place "
        + "{tie.place.competition}, keeping {places_left} of its {tie.items.size} items"
    }
  }
}

pub fn Ranking.new() -> Ranking<T> {
  claim never panics
  claim every item: T { not result.has(item) }

  Ranking { order: Order.new(), places: [] }
}

// Makes a ranking from the items of each group, best first.
pub fn Ranking.from_lists(lists: [List<T>]) -> Ranking<T> fails InvalidGroups {
  claim never panics
  claim if succeeds { identical(result.to_lists(), lists) }
  claim if fails { not are_groups(lists) }

  // A failure names the first group that's at fault, and what's wrong with it.
  claim if fails :empty_group(at) { is_first_fault(lists, at) and lists[at].is_empty() }
  claim if fails :repeated_item(at) { is_first_fault(lists, at) and not lists[at].is_empty() }

  var order = Order<T>.new()
  for at, items in lists {
    invariant identical(order.groups, lists[..at])

    if items.is_empty() { fail :empty_group(at) }
    for index, item in items {
      invariant identical(
        order.groups,
        if index == 0 { lists[..at] } else { lists[..at] + [items[..index]] },
      )

      if order.positions.has(item) { fail :repeated_item(at) }
      order.put(item, Slot { at, is_tie: index > 0 })
    }
  }

  Ranking<T>.from_order(order)
}

// Returns the items of each group, best first. That's all that `from_lists` needs, so it's the form
// to save.
pub fn Ranking.to_lists(self) -> List<List<T>> { @order.groups }

// The number of items.
pub fn Ranking.size(self) -> Int { @order.positions.size }

pub fn Ranking.has(self, item: T) -> Bool { @order.positions.has(item) }

// Returns the item's place in every style, or none if it isn't ranked.
pub fn Ranking.place(self, item: T) -> Place? { @places[try @order.positions.get(item)] }

// Returns the item and all that are tied with it, or none if it isn't ranked.
pub fn Ranking.group_of(self, item: T) -> Group<T>? { @group_at(try @order.positions.get(item)) }

// Returns every group, best first.
pub fn Ranking.groups(self) -> List<Group<T>> { List.filled_by(@places.size, at => @group_at(at)) }

// Returns the best `count` items. If that would split a tie, the whole tie is set apart as
// `straddling`, for the caller to settle.
pub fn Ranking.top(self, count: Int) -> Top<T> {
  require count >= 0

  claim never panics

  // Those inside are the first groups, whole and with their places, and they fit within the count.
  claim result.inside.size <= @order.groups.size
  claim every at, group in result.inside { identical(group, @group_at(at)) }
  claim 0 <= result.places_left == count - items_in(@order.groups[..result.inside.size])

  // If places are left and there's a next group, it's too large for them, and it's reported.
  claim (result.straddling is not none)
    == (result.places_left > 0 and result.inside.size < @order.groups.size)
  claim if result.straddling is some(tie) {
    identical(tie, @group_at(result.inside.size)) and tie.items.size > result.places_left
  }

  cutoff = @cutoff(count)
  Top {
    inside: List.filled_by(cutoff.groups_inside, at => @group_at(at)),
    straddling: if cutoff.is_within_tie { @group_at(cutoff.groups_inside) } else { none },
    places_left: cutoff.places_left,
  }
}

// Adds an item that isn't ranked yet.
pub fn Ranking.insert(edit self, take item: T, spot: Spot<T>) fails Refusal {
  claim never panics
  claim fails == ((old self).has(old item) or not (old self).has_anchor(spot))
  claim if fails {
    if (old self).has(old item) { fails :already_ranked } else { fails :anchor_not_ranked }
  }

  claim if fails { identical(self, old self) }
  claim if succeeds {
    @has_put(old item, spot, old self) and @keeps_others(old item, old self)
  }

  claim @keeps_ties_in_order(old item, old self)

  if @has(item) { fail :already_ranked }
  slot = @slot_for(spot) else fail :anchor_not_ranked
  @order.put(item, slot)
  renumber(edit @places, @order, slot.at)
}

// Moves one item. Any that it was tied with stay where they are.
pub fn Ranking.move(edit self, item: T, spot: Spot<T>) fails Refusal {
  claim never panics
  claim succeeds == ((old self).has(item) and (old self).has_anchor(spot))
  claim if fails {
    if (old self).has(item) { fails :anchor_not_ranked } else { fails :not_ranked }
  }

  claim if fails { identical(self, old self) }
  claim if succeeds {
    @has_put(item, spot, old self) and @keeps_others(item, old self)
  }

  claim @keeps_ties_in_order(item, old self)

  origin = @order.positions.get(item) else fail :not_ranked
  slot = @slot_for(spot) else fail :anchor_not_ranked
  @order.move(item, slot)
  renumber(edit @places, @order, min(origin, slot.at))
}

// Moves `item` into the group of `anchor`. To tie a new item, insert it `:tied_with(anchor)`.
pub fn Ranking.tie(edit self, item: T, anchor: T) fails Refusal {
  claim never panics
  claim succeeds == ((old self).has(item) and (old self).has(anchor))
  claim if fails {
    if (old self).has(item) { fails :anchor_not_ranked } else { fails :not_ranked }
  }

  claim if fails { identical(self, old self) }
  claim if succeeds {
    @has_put(item, :tied_with(anchor), old self) and @keeps_others(item, old self)
  }

  claim @keeps_ties_in_order(item, old self)

  @move(item, :tied_with(anchor))
}

// Gives an item a place of its own, next to those that it was tied with. If it wasn't tied, it
// stays where it is.
pub fn Ranking.break_tie(edit self, item: T, side: Side) fails Refusal {
  claim never panics
  claim succeeds == (old self).has(item)
  claim if fails { fails :not_ranked }
  claim if fails { identical(self, old self) }
  claim if succeeds {
    @has_put(item, if side is :ahead { :before(item) } else { :after(item) }, old self)
      and @keeps_others(item, old self)
  }

  claim @keeps_ties_in_order(item, old self)

  match side {
    :ahead => @move(item, :before(item))
    :behind => @move(item, :after(item))
  }
}

pub fn Ranking.remove(edit self, item: T) fails Refusal {
  claim never panics
  claim succeeds == (old self).has(item)
  claim if fails { fails :not_ranked }
  claim if fails { identical(self, old self) }
  claim not @has(item) and @keeps_others(item, old self)
  claim @keeps_ties_in_order(item, old self)

  at = @order.positions.get(item) else fail :not_ranked
  @order.remove(item)
  renumber(edit @places, @order, at)
}

// Keeps the best `count` items, and returns the rest as a ranking of their own, the reserves. If
// that would split a tie, the refusal reports the tie, for the caller to settle.
pub fn Ranking.cut(edit self, count: Int) -> Ranking<T> fails CannotCut<T> {
  claim never panics
  claim if count < 0 {
    fails :negative_count
  } else if any group in (old self).groups() { straddles(group, count) } {
    fails :splits_tie(tie, places_left)
      and (old self).groups().has(tie)
      and straddles(tie, count)
      and places_left == count - (tie.place.competition - 1)
  } else {
    succeeds
  }

  claim if fails { identical(self, old self) }
  claim if succeeds { @size() == min(count, (old self).size()) }
  claim if succeeds {
    identical(@to_lists() + result.to_lists(), (old self).to_lists())
  }

  // Nobody is lost, added or in both, and any two that stay together compare as they did.
  claim if succeeds {
    every item: T {
      (@has(item) or result.has(item)) == (old self).has(item)
        and not (@has(item) and result.has(item))
    }
  }

  claim if succeeds { @compares_as(old self) and result.compares_as(old self) }

  // Nobody is made a reserve while someone who was tied with them, or behind them, is kept.
  claim if succeeds {
    every a: T {
      every b: T {
        if @has(a) and result.has(b) { (old self).is_ahead(a, b) }
      }
    }
  }

  if count < 0 { fail :negative_count }

  cutoff = @cutoff(count)
  if cutoff.is_within_tie {
    fail :splits_tie(@group_at(cutoff.groups_inside), cutoff.places_left)
  }

  reserves = @order.split_off(cutoff.groups_inside)
  @places.truncate(cutoff.groups_inside)
  Ranking<T>.from_order(reserves)
}

fn Ranking.from_order(take order: Order<T>) -> Ranking<T> {
  var numbered = List<Place>()
  renumber(edit numbered, order, 0)
  Ranking { order, places: numbered }
}

// Where a count of items ends: after some whole groups, and perhaps within the next one.
data Cutoff { groups_inside: Size, places_left: Int, is_within_tie: Bool }

fn Ranking.cutoff(self, count: Int) -> Cutoff {
  require count >= 0

  var places_left = count
  for at, items in @order.groups {
    invariant 0 <= places_left == count - items_in(@order.groups[..at])

    if items.size > places_left {
      return Cutoff { groups_inside: at, places_left, is_within_tie: places_left > 0 }
    }

    places_left -= items.size
  }

  Cutoff { groups_inside: @order.groups.size, places_left, is_within_tie: false }
}

fn Ranking.group_at(self, at: Int) -> Group<T> {
  require 0 <= at < @places.size

  Group { place: @places[at], items: @order.groups[at] }
}

// Returns none if the spot's anchor isn't ranked.
fn Ranking.slot_for(self, spot: Spot<T>) -> Slot? {
  match spot {
    :first => Slot { at: 0, is_tie: false }
    :last => Slot { at: @order.groups.size, is_tie: false }
    :before(anchor) => Slot { at: try @order.positions.get(anchor), is_tie: false }
    :after(anchor) => Slot { at: (try @order.positions.get(anchor)) + 1, is_tie: false }
    :tied_with(anchor) => Slot { at: try @order.positions.get(anchor), is_tie: true }
  }
}

// The claims above are written in terms of these definitions, which are never compiled.

// Whether no list is empty, and no item is there twice.
pub spec fn are_groups<T: Equal + Exact>(lists: [List<T>]) -> Bool {
  every at, items in lists {
    items.size > 0 and every index, item in items {
      not items[..index].has(item) and every earlier in lists[..at] { not earlier.has(item) }
    }
  }
}

pub spec fn is_first_fault<T: Equal + Exact>(lists: [List<T>], at: Int) -> Bool {
  0 <= at < lists.size and are_groups(lists[..at]) and not are_groups(lists[..at + 1])
}

// Whether both items are ranked, and the first has the better place.
pub spec fn Ranking.is_ahead(self, item: T, other: T) -> Bool {
  @place(item) is some(mine) and @place(other) is some(theirs) and mine.dense < theirs.dense
}

pub spec fn Ranking.has_anchor(self, spot: Spot<T>) -> Bool {
  match spot {
    :first | :last => true
    :before(anchor) | :after(anchor) | :tied_with(anchor) => @has(anchor)
  }
}

// Whether, apart from `item`, the same items are ranked as earlier, and any two compare as they
// did.
pub spec fn Ranking.keeps_others(self, item: T, earlier: Ranking<T>) -> Bool {
  (every other: T { other == item or @has(other) == earlier.has(other) }) and every a: T {
    every b: T {
      a == item or b == item or @is_ahead(a, b) == earlier.is_ahead(a, b)
    }
  }
}

// Whether any two of its items compare as they did earlier.
pub spec fn Ranking.compares_as(self, earlier: Ranking<T>) -> Bool {
  every a: T {
    every b: T {
      if @has(a) and @has(b) { @is_ahead(a, b) == earlier.is_ahead(a, b) }
    }
  }
}

// Whether the group covers both position `count` and the one after it.
pub spec fn straddles<T>(group: Group<T>, count: Int) -> Bool {
  group.place.competition <= count < group.place.competition + group.items.size - 1
}

// Whether every other item's group lists its items as it did earlier, except that `item` is at the
// end of one that it has joined, and is gone from one that it has left.
pub spec fn Ranking.keeps_ties_in_order(self, item: T, earlier: Ranking<T>) -> Bool {
  every other: T {
    other == item or follows_on(@tie_of(other), earlier.tie_of(other), item)
  }
}

pub spec fn follows_on<T: Equal + Exact>(now: [T], earlier: [T], item: T) -> Bool {
  match earlier.find(item) {
    some(at) => identical(now, if now.has(item) { earlier } else { earlier.without(at) })
    none => identical(now, if now.has(item) { earlier + [item] } else { earlier })
  }
}

pub spec fn Ranking.tie_of(self, item: T) -> [T] {
  if @group_of(item) is some(group) { group.items } else { [] }
}

// Whether `item` is now at a spot that was named in the earlier ranking. That settles whether it's
// ahead of each other item, behind it or tied with it.
pub spec fn Ranking.has_put(self, item: T, spot: Spot<T>, earlier: Ranking<T>) -> Bool {
  @has(item) and every other: T {
    other == item or not earlier.has(other) or match spot {
      :first => @is_ahead(item, other)
      :last => @is_ahead(other, item)
      :before(anchor) => if earlier.is_ahead(other, anchor) {
        @is_ahead(other, item)
      } else {
        @is_ahead(item, other)
      }
      :after(anchor) => if earlier.is_ahead(anchor, other) {
        @is_ahead(item, other)
      } else {
        @is_ahead(other, item)
      }
      :tied_with(anchor) => @is_ahead(item, other) == earlier.is_ahead(anchor, other)
        and @is_ahead(other, item) == earlier.is_ahead(other, anchor)
    }
  }
}

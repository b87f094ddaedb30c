// What must always hold of a ranking, stated only in terms of what its public methods return. The
// rules about each change are the claims on its method, in ranking.stet.
part of proved

pub proof fn no_group_is_empty<T: Key + Copy + Owned>(ranking: Ranking<T>) {
  claim every group in ranking.groups() { group.items.size > 0 }
}

pub proof fn tied_items_share_a_place<T: Key + Copy + Owned>(ranking: Ranking<T>) {
  claim every group in ranking.groups() {
    every item in group.items {
      ranking.place(item) == group.place and ranking.group_of(item) == group
    }
  }
}

pub proof fn every_item_is_listed<T: Key + Copy + Owned>(ranking: Ranking<T>, item: T) {
  claim ranking.has(item) == any group in ranking.groups() { group.items.has(item) }
  claim ranking.has(item) == (ranking.place(item) is not none)
  claim ranking.has(item) == (ranking.group_of(item) is not none)
}

pub proof fn no_item_is_listed_twice<T: Key + Copy + Owned>(ranking: Ranking<T>) {
  spec groups = ranking.groups()

  claim every group in groups {
    every item in group.items { group.items.count_of(item) == 1 }
  }

  claim every at, group in groups {
    every item in group.items {
      every earlier in groups[..at] { not earlier.items.has(item) }
    }
  }
}

// A Fractional's units are tenths.
pub proof fn places_are_counted_from_the_top<T: Key + Copy + Owned>(ranking: Ranking<T>) {
  claim every at, group in ranking.groups() {
    group.place.dense == at + 1
      and group.place.competition == items_of(ranking.groups()[..at]) + 1
      and group.place.fractional.units == 5 * (2 * group.place.competition + group.items.size - 1)
  }
}

pub proof fn the_styles_agree_on_who_is_ahead<T: Key + Copy + Owned>(
  ranking: Ranking<T>,
  a: T,
  b: T,
) {
  claim if ranking.place(a) is some(first) and ranking.place(b) is some(second) {
    (first.competition < second.competition) == ranking.is_ahead(a, b)
      and (first.fractional < second.fractional) == ranking.is_ahead(a, b)
  }
}

// An untied ranking's places are 1, 2, … n, which add up to n(n + 1) / 2, or 5n(n + 1) tenths.
pub proof fn fractional_places_keep_their_total<T: Key + Copy + Owned>(ranking: Ranking<T>) {
  claim ranking.groups().sum(group => group.items.size) == ranking.size()
  claim ranking.groups().sum(group => group.items.size * group.place.fractional.units)
    == 5 * ranking.size() * (ranking.size() + 1)

  // Each group's places add up to the positions that it covers, and those follow on one another.
  places_are_counted_from_the_top(ranking)
  total_of_means(ranking.groups())
}

pub proof fn a_cutoff_never_hides_a_tie<T: Key + Copy + Owned>(
  ranking: Ranking<T>,
  count: Int,
  a: T,
  b: T,
) {
  require count >= 0, ranking.has(a), ranking.place(a) == ranking.place(b)

  claim every group in ranking.top(count).inside { group.items.has(a) == group.items.has(b) }
  claim if ranking.top(count).straddling is some(tie) { tie.items.has(a) == tie.items.has(b) }
}

// An item is returned, as inside or as straddling, exactly when fewer than `count` are ahead of it.
pub proof fn a_cutoff_leaves_out_no_contender<T: Key + Copy + Owned>(
  ranking: Ranking<T>,
  count: Int,
  item: T,
) {
  require count >= 0

  claim (ranking.place(item) is some(place) and place.competition <= count)
    == ((any group in ranking.top(count).inside { group.items.has(item) })
      or (ranking.top(count).straddling is some(tie) and tie.items.has(item)))
}

// However their ties were broken, those inside would stay within the cutoff, and some of those that
// straddle it wouldn't.
pub proof fn only_certain_items_are_inside<T: Key + Copy + Owned>(ranking: Ranking<T>, count: Int) {
  require count >= 0

  claim every group in ranking.top(count).inside { last_position(group) <= count }
  claim if ranking.top(count).straddling is some(tie) { last_position(tie) > count }
}

// The claims of `from_lists` speak of `to_lists`, and this ties that to the other methods.
pub proof fn the_saved_lists_are_the_groups<T: Key + Copy + Owned>(ranking: Ranking<T>) {
  claim ranking.to_lists() == ranking.groups().map(group => group.items)
}

// Saving a ranking and restoring it always succeeds, and gives the same groups and places.
pub fn save_and_restore<T: Key + Copy + Owned>(ranking: Ranking<T>) -> Ranking<T> {
  claim succeeds and result.groups() == ranking.groups()

  Ranking<T>.from_lists(ranking.to_lists())
}

pub fn reading_never_panics<T: Key + Copy + Owned>(ranking: Ranking<T>, item: T) {
  claim never panics

  _ = (ranking.size(), ranking.has(item), ranking.place(item))
  _ = (ranking.group_of(item), ranking.groups(), ranking.to_lists())
}

// A method's own `claim never panics` leaves out any call that breaks its `require`. This makes the
// calls with any arguments, so only a negative count can be left out.
pub fn no_argument_causes_a_panic<T: Key + Copy + Owned>(edit ranking: Ranking<T>, call: Call<T>) {
  claim never panics

  match call {
    :new => ranking = Ranking<T>.new()
    :from_lists(lists) => ranking = Ranking<T>.from_lists(lists)
    :top(count) => if count >= 0 { _ = ranking.top(count) }
    :insert(item, spot) => ranking.insert(item, spot)
    :move(item, spot) => ranking.move(item, spot)
    :tie(item, anchor) => ranking.tie(item, anchor)
    :break_tie(item, side) => ranking.break_tie(item, side)
    :remove(item) => ranking.remove(item)
    :cut(count) => _ = ranking.cut(count) catch _ { return }
  }
}

pub type Call<T> =
  | new
  | from_lists(List<List<T>>)
  | top(Int)
  | insert(T, Spot<T>)
  | move(T, Spot<T>)
  | tie(T, T)
  | break_tie(T, Side)
  | remove(T)
  | cut(Int)

// The rules above are written in terms of these definitions, which are never compiled.

spec fn items_of<T>(groups: [Group<T>]) -> Int { groups.sum(group => group.items.size) }

spec fn last_position<T>(group: Group<T>) -> Int { group.place.competition + group.items.size - 1 }

// The package's rules, stated as its users would see them: only in terms of what its public methods
// return. This file is here for its proofs, and users can't import it.
//
// allow(not-assumed): no program can import these rules, so none needs to assume them. Some are
// only about arguments that code could pass, which `stet publish` would otherwise warn of.

// This covers every module that's imported from here, which is the whole package. Keep it out of
// the modules that users load, or each of their releases has to prove those guards again, for its
// own item type, and a page, a package or a library can't.
must only panic explicitly

import ./places { items_in }
import ./ranking { Group, Ranking, Side, Spot }
import ./voting {
  Outcome, chair_puts_ahead, Ballot, LeftOut, Method, combine, field_of, listed, support_in,
  total_in, weight_of,
}

part proved_voting

pub proof fn no_group_is_empty<T: Key + Copy + Owned>(ranking: Ranking<T>) {
  claim every group in ranking.groups() { group.items.size > 0 }
}

pub proof fn tied_items_share_a_place<T: Key + Copy + Owned>(ranking: Ranking<T>) {
  claim every group in ranking.groups() {
    every item in group.items {
      ranking.place(item) == group.place and ranking.group_of(item) == group
    }
  }
}

pub proof fn every_item_is_listed<T: Key + Copy + Owned>(ranking: Ranking<T>, item: T) {
  claim ranking.has(item) == any group in ranking.groups() { group.items.has(item) }
  claim ranking.has(item) == (ranking.place(item) is not none)
  claim ranking.has(item) == (ranking.group_of(item) is not none)
}

pub proof fn no_item_is_listed_twice<T: Key + Copy + Owned>(ranking: Ranking<T>) {
  spec groups = ranking.groups()

  claim every group in groups {
    every item in group.items { group.items.count_of(item) == 1 }
  }

  claim every at, group in groups {
    every item in group.items {
      every earlier in groups[..at] { not earlier.items.has(item) }
    }
  }
}

// A Fractional's units are tenths.
pub proof fn places_are_counted_from_the_top<T: Key + Copy + Owned>(ranking: Ranking<T>) {
  claim every at, group in ranking.groups() {
    group.place.dense == at + 1
      and group.place.competition == items_of(ranking.groups()[..at]) + 1
      and group.place.fractional.units == 5 * (2 * group.place.competition + group.items.size - 1)
  }
}

pub proof fn the_styles_agree_on_who_is_ahead<T: Key + Copy + Owned>(
  ranking: Ranking<T>,
  a: T,
  b: T,
) {
  claim if ranking.place(a) is some(first) and ranking.place(b) is some(second) {
    (first.competition < second.competition) == ranking.is_ahead(a, b)
      and (first.fractional < second.fractional) == ranking.is_ahead(a, b)
  }
}

// An untied ranking's places are 1, 2, … n, which add up to n(n + 1) / 2, or 5n(n + 1) tenths.
pub proof fn fractional_places_keep_their_total<T: Key + Copy + Owned>(ranking: Ranking<T>) {
  claim ranking.groups().sum(group => group.items.size) == ranking.size()
  claim ranking.groups().sum(group => group.items.size * group.place.fractional.units)
    == 5 * ranking.size() * (ranking.size() + 1)

  // Each group's places add up to the positions that it covers, and those follow on one another.
  places_are_counted_from_the_top(ranking)
  total_of_means(ranking.groups())
}

proof fn total_of_means<T>(groups: [Group<T>]) {
  require every at, group in groups {
    group.place.fractional.units == 5 * (2 * items_of(groups[..at]) + group.items.size + 1)
  }

  claim groups.sum(group => group.items.size * group.place.fractional.units)
    == 5 * items_of(groups) * (items_of(groups) + 1)

  if groups.size > 0 { total_of_means(groups[..groups.size - 1]) }
}

spec fn items_of<T>(groups: [Group<T>]) -> Int { groups.sum(group => group.items.size) }

pub proof fn a_cutoff_never_hides_a_tie<T: Key + Copy + Owned>(
  ranking: Ranking<T>,
  count: Int,
  a: T,
  b: T,
) {
  require count >= 0, ranking.has(a), ranking.place(a) == ranking.place(b)

  claim every group in ranking.top(count).inside { group.items.has(a) == group.items.has(b) }
  claim if ranking.top(count).straddling is some(tie) { tie.items.has(a) == tie.items.has(b) }
}

// An item is returned, as inside or as straddling, exactly when fewer than `count` are ahead of it.
pub proof fn a_cutoff_leaves_out_no_contender<T: Key + Copy + Owned>(
  ranking: Ranking<T>,
  count: Int,
  item: T,
) {
  require count >= 0

  claim (ranking.place(item) is some(place) and place.competition <= count)
    == ((any group in ranking.top(count).inside { group.items.has(item) })
      or (ranking.top(count).straddling is some(tie) and tie.items.has(item)))
}

// However their ties were broken, those inside would stay within the cutoff, and some of those that
// straddle it wouldn't.
pub proof fn only_certain_items_are_inside<T: Key + Copy + Owned>(ranking: Ranking<T>, count: Int) {
  require count >= 0

  claim every group in ranking.top(count).inside { last_position(group) <= count }
  claim if ranking.top(count).straddling is some(tie) { last_position(tie) > count }
}

spec fn last_position<T>(group: Group<T>) -> Int { group.place.competition + group.items.size - 1 }

// The claims of `from_lists` speak of `to_lists`, and this ties that to the other methods.
pub proof fn the_saved_lists_are_the_groups<T: Key + Copy + Owned>(ranking: Ranking<T>) {
  claim ranking.to_lists() == ranking.groups().map(group => group.items)
}

// Saving a ranking and restoring it always succeeds, and gives the same groups and places.
pub fn save_and_restore<T: Key + Copy + Owned>(ranking: Ranking<T>) -> Ranking<T> {
  claim succeeds and result.groups() == ranking.groups()

  Ranking<T>.from_lists(ranking.to_lists())
}

pub fn reading_never_panics<T: Key + Copy + Owned>(ranking: Ranking<T>, item: T) {
  claim never panics

  _ = (ranking.size(), ranking.has(item), ranking.place(item))
  _ = (ranking.group_of(item), ranking.groups(), ranking.to_lists())
}

// A method's own `claim never panics` leaves out any call that breaks its `require`. This makes the
// calls with any arguments, so only a negative count can be left out.
pub fn no_argument_causes_a_panic<T: Key + Copy + Owned>(edit ranking: Ranking<T>, call: Call<T>) {
  claim never panics

  match call {
    :new => ranking = Ranking<T>.new()
    :from_lists(lists) => ranking = Ranking<T>.from_lists(lists)
    :top(count) => if count >= 0 { _ = ranking.top(count) }
    :insert(item, spot) => ranking.insert(item, spot)
    :move(item, spot) => ranking.move(item, spot)
    :tie(item, anchor) => ranking.tie(item, anchor)
    :break_tie(item, side) => ranking.break_tie(item, side)
    :remove(item) => ranking.remove(item)
    :cut(count) => _ = ranking.cut(count) catch _ { return }
  }
}

pub type Call<T> =
  | new
  | from_lists(List<List<T>>)
  | top(Int)
  | insert(T, Spot<T>)
  | move(T, Spot<T>)
  | tie(T, T)
  | break_tie(T, Side)
  | remove(T)
  | cut(Int)

// A generic method or rule is only proved for the item types that it's called with. This calls each
// one that has claims, for an Int, a Text and a record. The arguments' values don't matter.
pub fn the_claims_cover_each_kind_of_item(number: Int, text: Text, entry: Entry) {
  make_each_call(number)
  make_each_call(text)
  make_each_call(entry)
}

pub data Entry { name: Text, number: Int }

fn make_each_call<T: Key + Copy + Owned>(item: T) {
  var ranking = Ranking<T>.new()
  combine_any_ballots([Ballot { ranking }], :by_total, :last, none, item)
  no_argument_causes_a_panic(edit ranking, :insert(item, :first))
  reading_never_panics(ranking, item)
  _ = save_and_restore(ranking)

  // Keep these, though `stet prove --prune` removes them. Without its call here, a rule isn't
  // proved for all three item types.
  proof {
    no_group_is_empty(ranking)
    tied_items_share_a_place(ranking)
    every_item_is_listed(ranking, item)
    no_item_is_listed_twice(ranking)
    places_are_counted_from_the_top(ranking)
    the_styles_agree_on_who_is_ahead(ranking, item, item)
    fractional_places_keep_their_total(ranking)
    if ranking.has(item) { a_cutoff_never_hides_a_tie(ranking, 1, item, item) }
    a_cutoff_leaves_out_no_contender(ranking, 1, item)
    only_certain_items_are_inside(ranking, 1)
    the_saved_lists_are_the_groups(ranking)
  }
}

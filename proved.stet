// The package's rules, stated as its users would see them: only in terms of what its public methods
// return. This file is here for its proofs, and users can't import it.
import ./ranking { Group, Ranking }

pub proof fn no_group_is_empty(ranking: Ranking<Int>) {
  claim every group in ranking.groups() { group.items.size > 0 }
}

pub proof fn tied_items_share_a_place(ranking: Ranking<Int>) {
  claim every group in ranking.groups() {
    every item in group.items {
      ranking.place(item) == group.place and ranking.group_of(item) == group
    }
  }
}

pub proof fn every_item_is_listed(ranking: Ranking<Int>, item: Int) {
  claim ranking.has(item) == any group in ranking.groups() { group.items.has(item) }
  claim ranking.has(item) == (ranking.place(item) is not none)
  claim ranking.has(item) == (ranking.group_of(item) is not none)
}

pub proof fn no_item_is_listed_twice(ranking: Ranking<Int>) {
  spec groups = ranking.groups()

  claim every group in groups {
    every item in group.items { group.items.count_of(item) == 1 }
  }

  claim every at, group in groups {
    every item in group.items {
      every earlier in groups[..at] { not earlier.items.has(item) }
    }
  }
}

// A Fractional's units are tenths.
pub proof fn places_are_counted_from_the_top(ranking: Ranking<Int>) {
  claim every at, group in ranking.groups() {
    group.place.dense == at + 1
      and group.place.competition == items_of(ranking.groups()[..at]) + 1
      and group.place.fractional.units == 5 * (2 * group.place.competition + group.items.size - 1)
  }
}

pub proof fn the_styles_agree_on_who_is_ahead(ranking: Ranking<Int>, a: Int, b: Int) {
  claim if ranking.place(a) is some(first) and ranking.place(b) is some(second) {
    (first.competition < second.competition) == ranking.is_ahead(a, b)
      and (first.fractional < second.fractional) == ranking.is_ahead(a, b)
  }
}

// An untied ranking's places are 1, 2, … n, which add up to n(n + 1) / 2, or 5n(n + 1) tenths.
pub proof fn fractional_places_keep_their_total(ranking: Ranking<Int>) {
  claim ranking.groups().sum(group => group.items.size) == ranking.size()
  claim ranking.groups().sum(group => group.items.size * group.place.fractional.units)
    == 5 * ranking.size() * (ranking.size() + 1)

  // Each group's places add up to the positions that it covers, and those follow on one another.
  places_are_counted_from_the_top(ranking)
  total_of_means(ranking.groups())
}

proof fn total_of_means(groups: [Group<Int>]) {
  require every at, group in groups {
    group.place.fractional.units == 5 * (2 * items_of(groups[..at]) + group.items.size + 1)
  }

  claim groups.sum(group => group.items.size * group.place.fractional.units)
    == 5 * items_of(groups) * (items_of(groups) + 1)

  if groups.size > 0 { total_of_means(groups[..groups.size - 1]) }
}

spec fn items_of(groups: [Group<Int>]) -> Int { groups.sum(group => group.items.size) }

pub proof fn a_cutoff_never_hides_a_tie(ranking: Ranking<Int>, count: Int, a: Int, b: Int) {
  require count >= 0, ranking.has(a), ranking.place(a) == ranking.place(b)

  claim every group in ranking.top(count).inside { group.items.has(a) == group.items.has(b) }
  claim if ranking.top(count).straddling is some(tie) { tie.items.has(a) == tie.items.has(b) }
}

// An item is returned, as inside or as straddling, exactly when fewer than `count` are ahead of it.
pub proof fn a_cutoff_leaves_out_no_contender(ranking: Ranking<Int>, count: Int, item: Int) {
  require count >= 0

  claim (ranking.place(item) is some(place) and place.competition <= count)
    == ((any group in ranking.top(count).inside { group.items.has(item) })
      or (ranking.top(count).straddling is some(tie) and tie.items.has(item)))
}

// However their ties were broken, those inside would stay within the cutoff, and some of those that
// straddle it wouldn't.
pub proof fn only_certain_items_are_inside(ranking: Ranking<Int>, count: Int) {
  require count >= 0

  claim every group in ranking.top(count).inside { last_position(group) <= count }
  claim if ranking.top(count).straddling is some(tie) { last_position(tie) > count }
}

spec fn last_position(group: Group<Int>) -> Int { group.place.competition + group.items.size - 1 }

// The claims of `from_lists` speak of `to_lists`, and this ties that to the other methods.
pub proof fn the_saved_lists_are_the_groups(ranking: Ranking<Int>) {
  claim ranking.to_lists() == ranking.groups().map(group => group.items)
}

// Saving a ranking and restoring it always succeeds, and gives the same groups and places.
pub fn save_and_restore(ranking: Ranking<Int>) -> Ranking<Int> {
  claim succeeds and result.groups() == ranking.groups()

  Ranking<Int>.from_lists(ranking.to_lists())
}

pub fn reading_never_panics(ranking: Ranking<Int>, item: Int) {
  claim never panics

  _ = (ranking.size(), ranking.has(item), ranking.place(item))
  _ = (ranking.group_of(item), ranking.groups(), ranking.to_lists())
}

// A generic method is only proved for the item types that it's called with. This makes every call
// that has claims, for a Text and for a record as well as for an Int.
pub fn the_claims_cover_each_kind_of_item(number: Int, text: Text, entry: Entry) {
  make_each_call(number)
  make_each_call(text)
  make_each_call(entry)
}

pub data Entry { name: Text, number: Int }

fn make_each_call<T: Key + Copy + Owned>(item: T) {
  var ranking = Ranking<T>.from_lists(Ranking<T>.new().to_lists())
  ranking.insert(item, :first)
  ranking.move(item, :last)
  ranking.tie(item, item)
  ranking.break_tie(item, :ahead)
  ranking.remove(item)
  _ = ranking.top(1)
}

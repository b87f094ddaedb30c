// Gets the rules in rules/, and the claims on the package's methods, proved for each kind of item.
// This module is only here for its proofs, and users can't import it.
//
// allow(not-assumed): no program can import these rules, so none needs to assume them. Some are
// only about arguments that code could pass, which `stet publish` would otherwise warn of.

// This covers every module that's imported from here, which is the whole package. Keep it out of
// the modules that users load, or each of their releases has to prove those guards again, for its
// own item type, and a page, a package or a library can't.
must only panic explicitly

import ./ranking { Group, Ranking, Side, Spot }
import ./voting { Ballot, LeftOut, Method, Outcome, combine, field_of, weight_of }

part rules/ranking, rules/voting, lemmas/ranking_rules, lemmas/voting_rules

// A generic method or rule is only proved for the item types that it's called with. This calls each
// one that has claims, for an Int, a Text and a record. The arguments' values don't matter.
pub fn the_claims_cover_each_kind_of_item(number: Int, text: Text, entry: Entry) {
  make_each_call(number)
  make_each_call(text)
  make_each_call(entry)
}

pub data Entry { name: Text, number: Int }

fn make_each_call<T: Key + Copy + Owned>(item: T) {
  var ranking = Ranking<T>.new()
  ballots = [Ballot { ranking }]
  combine_any_ballots(ballots, :by_total, :last, none, item)
  no_argument_causes_a_panic(edit ranking, :insert(item, :first))
  reading_never_panics(ranking, item)
  _ = save_and_restore(ranking)

  // Keep these calls. Without its call here, a rule isn't proved for all three item types. No proof
  // needs them, so only this comment stops `stet prove --prune` from deleting them.
  proof {
    no_group_is_empty(ranking)
    tied_items_share_a_place(ranking)
    every_item_is_listed(ranking, item)
    no_item_is_listed_twice(ranking)
    places_are_counted_from_the_top(ranking)
    the_styles_agree_on_who_is_ahead(ranking, item, item)
    fractional_places_keep_their_total(ranking)
    if ranking.has(item) { a_cutoff_never_hides_a_tie(ranking, 1, item, item) }
    a_cutoff_leaves_out_no_contender(ranking, 1, item)
    only_certain_items_are_inside(ranking, 1)
    the_saved_lists_are_the_groups(ranking)

    the_result_follows_ballots_that_agree(ballots[..0], :by_total, :last, none, item, item)
    totals_keep_their_sum(ballots, :by_total, :last, none)
    reordering_changes_nothing(ballots, ballots, :by_total, :last, none, none)
    spec whole = Ballot { ranking: Ranking<T>.new(), weight: 2 }
    spec half = Ballot { ..whole, weight: 1 }
    splitting_changes_nothing([whole], [half, half], 0, :by_total, :last, none, none)
  }
}

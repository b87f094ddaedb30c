import ./layouts { layout_of, ranking_of }

fn ballot(layout: Str, weight: Int = 1) -> Ballot<Text> {
  Ballot { ranking: ranking_of(layout), weight }
}

fn figures_of(outcome: Outcome<Text>, items: Str) -> List<Figures> {
  items.words().map(item => outcome.figures(item) else panic("{item} has figures"))
}

fn totals(outcome: Outcome<Text>, items: Str) -> List<Fractional> {
  figures_of(outcome, items).map(figures => figures.total)
}

fn majority_places(outcome: Outcome<Text>, items: Str) -> List<Fractional> {
  figures_of(outcome, items).map(figures => figures.majority_place)
}

fn decided_by_chair(outcome: Outcome<Text>, items: Str) -> Text {
  items.words().filter(item => figures_of(outcome, item)[0].is_decided_by_chair).join(" ")
}

test "three ballots are combined by their fractional places" {
  ballots = [ballot("A, B=C, D"), ballot("B, A, C, D"), ballot("A=C, B, D")]
  outcome = combine(ballots, each(Method.all), :complete)
  expect layout_of(outcome.ranking) == "A, B, C, D"
  expect totals(outcome, "A B C D") == [4.5, 6.5, 7.0, 12.0]
  expect majority_places(outcome, "A B C D") == [1.5, 2.5, 2.5, 4.0]
  expect decided_by_chair(outcome, "A B C D") == ""
  expect outcome.figures("E") is none
}

test "by majority, a hostile minority can't sink the winner" {
  ballots = [ballot("A, B, C, D, E", 3), ballot("B, C, D, E, A", 2)]
  method = each(Method.all)
  outcome = combine(ballots, method, :complete)
  expect layout_of(outcome.ranking)
    == if method is :by_total { "B, A=C, D, E" } else { "A, B, C, D, E" }
  expect totals(outcome, "A B C D E") == [13.0, 8.0, 13.0, 18.0, 23.0]
  expect majority_places(outcome, "A B C D E") == [1.0, 2.0, 3.0, 4.0, 5.0]
}

test "a combined result can be cut, which leaves its figures alone" {
  ballots = [ballot("A, B, C, D, E", 3), ballot("B, C, D, E, A", 2)]
  var outcome = combine(ballots, :by_total, :complete)
  expect outcome.ranking.cut(2) fails :splits_tie(tie, 1) and tie.items == ["A", "C"]
  reserves = outcome.ranking.cut(4)
  expect layout_of(outcome.ranking) == "B, A=C, D" and reserves.to_lists() == [["E"]]
  expect totals(outcome, "B E") == [8.0, 23.0]
}

test "exactly half of the weight is no majority" {
  ballots = [ballot("A, B, C"), ballot("C, B, A")]
  method = each(Method.all)
  outcome = combine(ballots, method, :complete)
  expect layout_of(outcome.ranking) == if method is :by_total { "A=B=C" } else { "B, A=C" }
  expect majority_places(outcome, "A B C") == [3.0, 2.0, 3.0]
}

test "the result can be asked for its top and changed, and the figures stay as they were counted" {
  var outcome =
    combine([ballot("A, B, C, D, E", 3), ballot("B, C, D, E, A", 2)], :by_total, :complete)
  expect layout_of(outcome.ranking) == "B, A=C, D, E"
  expect totals(outcome, "A B C D E") == [13.0, 8.0, 13.0, 18.0, 23.0]

  top = outcome.ranking.top(2)
  expect top.inside.map(group => group.items) == [["B"]] and top.places_left == 1
  expect top.straddling is some(tie) and tie.items == ["A", "C"]

  outcome.ranking.break_tie("C", :ahead)
  outcome.ranking.remove("B")
  expect layout_of(outcome.ranking) == "C, A, D, E"
  expect totals(outcome, "A B C") == [13.0, 8.0, 13.0]
}

test "a tie lists its items in the order in which they were first met" {
  outcome = combine([ballot("C, A=B, D"), ballot("B=A, C, D")], :by_total, :complete)
  expect layout_of(outcome.ranking) == "C=A=B, D"
  expect totals(outcome, "A B C") == [4.0, 4.0, 4.0]
}

test "equal items go in the chair's order, and stay tied where it ties them" {
  chair = each(0, 1)
  outcome = combine([ballot("C, A=B, D"), ballot("B=A, C, D")], :by_total, :complete, chair)
  expect layout_of(outcome.ranking) == if chair == 0 { "C, A=B, D" } else { "A=B, C, D" }
  expect totals(outcome, "A B C") == [4.0, 4.0, 4.0]
  expect decided_by_chair(outcome, "A B C D") == "A B C"
}

test "the chair only decides between items that the method finds equal" {
  outcome = combine([ballot("A, B, C"), ballot("C, B, A")], :by_majority, :complete, chair: 1)
  expect layout_of(outcome.ranking) == "B, C, A"
  expect decided_by_chair(outcome, "A B C") == "A C"
}

test "the chair has decided an item even if its place number stays the same" {
  outcome = combine([ballot("A, B, C"), ballot("C, B, A")], :by_total, :complete, chair: 1)
  expect layout_of(outcome.ranking) == "C, B, A"
  expect decided_by_chair(outcome, "A B C") == "A B C"
}

test "an item that the chair put behind keeps its figures when it's cut" {
  var outcome = combine([ballot("A, B, C"), ballot("B, A, C")], :by_total, :complete, chair: 1)
  expect layout_of(outcome.ranking) == "B, A, C"
  _ = outcome.ranking.cut(1)
  expect layout_of(outcome.ranking) == "B"
  expect outcome.figures("A")
    == Figures { total: 3.0, majority_place: 2.0, is_decided_by_chair: true }
  expect decided_by_chair(outcome, "A B C") == "A B"
}

test "the items that the chair leaves out are tied behind those that it names" {
  ballots = [ballot("A"), ballot("B"), ballot("C"), ballot("")]
  named = combine(ballots, each(Method.all), :last, chair: 2)
  expect layout_of(named.ranking) == "C, A=B" and decided_by_chair(named, "A B C") == "A B C"
  blank = combine(ballots, each(Method.all), :last, chair: 3)
  expect layout_of(blank.ranking) == "A=B=C" and decided_by_chair(blank, "A B C") == ""
}

test "totals are exact when the weights add up to the limit" {
  outcome = combine([ballot("A, B=C", 999_999_999), ballot("C, B, A")], each(Method.all), :complete)
  expect layout_of(outcome.ranking) == "A, C, B"
  expect totals(outcome, "A B C") == [1_000_000_002.0, 2_499_999_999.5, 2_499_999_998.5]
}

test "under the rule 'last', what a ballot leaves out is one tie behind all that it names" {
  method = each(Method.all)
  outcome = combine([ballot("A, B"), ballot("C"), ballot(""), ballot("D, A")], method, :last)
  expect layout_of(outcome.ranking) == if method is :by_total { "A, D, C, B" } else { "A, D, B, C" }
  expect totals(outcome, "A B C D") == [8.5, 11.0, 10.5, 10.0]
  expect majority_places(outcome, "A B C D") == [2.5, 3.0, 3.5, 3.0]
}

test "weights, ties and left-out items count together" {
  outcome = combine([ballot("A=B, C"), ballot("C, B, A", 2), ballot("B", 3)], :by_majority, :last)
  expect layout_of(outcome.ranking) == "B, C, A"
  expect totals(outcome, "A B C") == [15.0, 8.5, 12.5]
  expect majority_places(outcome, "A B C") == [2.5, 1.5, 2.5]
}

test "a blank chair is refused as incomplete, or else counts and decides nothing" {
  ballots = [ballot(""), ballot("A")]
  expect combine(ballots, :by_total, :complete, chair: 0) fails :incomplete_ballot(0, "A")
  outcome = combine(ballots, :by_total, :last, chair: 0)
  expect layout_of(outcome.ranking) == "A"
  expect outcome.figures("A")
    == Figures { total: 2.0, majority_place: 1.0, is_decided_by_chair: false }
}

test "no ballots, or only blank ones, give an empty ranking" {
  outcome = combine(List.filled(each(0, 2), ballot("")), each(Method.all), each(LeftOut.all))
  expect outcome.ranking.size() == 0 and outcome.figures("A") is none
}

// These ballots are incomplete too, and by default the chair's index is wrong.
fn combine_weighted(a: Int, b: Int, c: Int, chair: Int = 3) -> Outcome<Text> {
  combine([ballot("A", a), ballot("B", b), ballot("C", c)], :by_total, :complete, chair)
}

const largest = Int.max_value()

expect combine_weighted(1, 0, -1) fails :weight_too_low(1)
expect combine_weighted(largest, largest, Int.min_value()) fails :weight_too_low(2)
expect combine_weighted(1_000_000_000, 1, 1) fails :weights_too_large
expect combine_weighted(999_999_999, 1, 1) fails :weights_too_large
expect combine_weighted(largest, largest, largest) fails :weights_too_large
expect combine_weighted(1, 1, 1, each(3, -1, largest, Int.min_value())) fails :no_such_chair
expect combine_weighted(1, 1, 1, 2) fails :incomplete_ballot(0, "B")
expect combine(List<Ballot<Text>>(), each(Method.all), each(LeftOut.all), 0) fails :no_such_chair

fn combine_complete(layouts: [Str]) -> Outcome<Text> {
  combine(layouts.map(layout => ballot(layout)), :by_total, :complete)
}

// The first ballot to lack an item is refused, for the first met of those that it lacks.
expect combine_complete(["A, B", "C", "", "D, A"]) fails :incomplete_ballot(0, "C")
expect combine_complete(["D=C, B, A", "A, B", "A"]) fails :incomplete_ballot(1, "D")
expect combine_complete(["", "B, A"]) fails :incomplete_ballot(0, "B")

fn message(refusal: CannotCombine<Text>) -> Text { "{refusal}" }

expect message(:weight_too_low(1)) == "the ballot at index 1 has a weight below 1"
expect message(:weights_too_large) == "the weights add up to more than 1,000,000,000"
expect message(:no_such_chair) == "the chair's index is no ballot's"
expect message(:incomplete_ballot(0, "C")) == "the ballot at index 0 lacks C"
expect message(:total_too_large) == "an item's total is too large to hold exactly"

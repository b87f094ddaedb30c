import ./layouts { layout_of, layout_of_groups, ranking_of }

test "an empty ranking has no groups and no places" {
  ranking = Ranking<Text>.new()
  expect ranking.size() == 0 and ranking.groups().is_empty()
  expect not ranking.has("A") and ranking.place("A") is none and ranking.group_of("A") is none
}

test "tied items share a place in every style" {
  ranking = ranking_of("A, B=C, D")
  shared_place = Place { competition: 2, dense: 2, fractional: 2.5 }
  expect ranking.size() == 4
  expect ranking.place("A") == Place { competition: 1, dense: 1, fractional: 1.0 }
  expect ranking.place(each("B", "C")) == shared_place
  expect ranking.place("D") == Place { competition: 4, dense: 3, fractional: 4.0 }
  expect ranking.group_of("C") == Group<Text> { place: shared_place, items: ["B", "C"] }
}

fn after_insert(layout: Str, item: Str, spot: Spot<Text>) -> Text {
  var ranking = ranking_of(layout)
  ranking.insert(item, spot)
  layout_of(ranking)
}

expect after_insert("", "X", each(:first, :last)) == "X"
expect after_insert("A, B=C, D", "X", :first) == "X, A, B=C, D"
expect after_insert("A, B=C, D", "X", :last) == "A, B=C, D, X"
expect after_insert("A, B=C, D", "X", :before("C")) == "A, X, B=C, D"
expect after_insert("A, B=C, D", "X", :after("B")) == "A, B=C, X, D"
expect after_insert("A, B=C, D", "X", :tied_with("B")) == "A, B=C=X, D"

test "an insert moves down the places behind it" {
  var ranking = ranking_of("A, B=C, D")
  ranking.insert("X", :after("A"))
  expect ranking.place("C") == Place { competition: 3, dense: 3, fractional: 3.5 }
  ranking.insert("Y", :tied_with("A"))
  expect ranking.place("A") == Place { competition: 1, dense: 1, fractional: 1.5 }
  expect ranking.place("D") == Place { competition: 6, dense: 4, fractional: 6.0 }
}

test "a refused insert changes nothing" {
  var ranking = ranking_of("A, B=C")
  expect ranking.insert("B", :first) fails :already_ranked
  expect ranking.insert(
    "X",
    each(:before("Y"), :after("Y"), :tied_with("X")),
  ) fails :anchor_not_ranked
  expect ranking.groups() == ranking_of("A, B=C").groups()
}

test "if the item is already ranked and its anchor is missing, the refusal is about the item" {
  var ranking = ranking_of("A, B=C, D")
  expect ranking.insert("A", :after("X")) fails :already_ranked
  expect ranking.groups() == ranking_of("A, B=C, D").groups()
}

test "removing an item from a tie leaves the others tied" {
  var ranking = ranking_of("A, B=C=D, E")
  ranking.remove("B")
  expect layout_of(ranking) == "A, C=D, E"
  expect ranking.size() == 4 and ranking.place("B") is none
  expect ranking.place("D") == Place { competition: 2, dense: 2, fractional: 2.5 }
}

test "removing a group's only item closes the gap" {
  var ranking = ranking_of("A, B, C=D")
  ranking.remove("B")
  expect layout_of(ranking) == "A, C=D"
  expect ranking.place("C") == Place { competition: 2, dense: 2, fractional: 2.5 }
}

test "an item can be removed once, and then ranked again" {
  var ranking = ranking_of("A")
  ranking.remove("A")
  expect ranking.remove("A") fails :not_ranked
  expect ranking.groups().is_empty()
  ranking.insert("A", :first)
  expect layout_of(ranking) == "A"
}

test "an item that's removed from a tie and put back is listed last" {
  var ranking = ranking_of("A, B=C=D, E")
  ranking.remove("B")
  ranking.insert("B", :tied_with("D"))
  expect layout_of(ranking) == "A, C=D=B, E"
  expect ranking.place("B") == Place { competition: 2, dense: 2, fractional: 3.0 }
}

fn after_move(layout: Str, item: Str, spot: Spot<Text>) -> Text {
  var ranking = ranking_of(layout)
  ranking.move(item, spot)
  layout_of(ranking)
}

expect after_move("A, B=C, D", "A", :last) == "B=C, D, A"
expect after_move("A, B=C, D", "D", :first) == "D, A, B=C"
expect after_move("A, B=C, D", "A", :after("B")) == "B=C, A, D"
expect after_move("A, B=C, D", "C", :after("D")) == "A, B, D, C"
expect after_move("A, B=C, D", "B", :before("C")) == "A, B, C, D"
expect after_move("A, B=C, D", "A", each(:before("A"), :after("A"), :before("B"))) == "A, B=C, D"
expect after_move("A", "A", each(:first, :last, :tied_with("A"))) == "A"

test "moving a tied item before or after itself takes it out of the tie" {
  var ranking = ranking_of("A, B=C=D, E")
  ranking.move("C", :before("C"))
  expect layout_of(ranking) == "A, C, B=D, E"
  ranking.move("B", :after("B"))
  expect layout_of(ranking) == "A, C, D, B, E"
}

test "tying an item moves it alone into the other's group" {
  var ranking = ranking_of("A, B=C, D")
  ranking.tie("B", "D")
  expect layout_of(ranking) == "A, C, D=B"
  ranking.tie("A", "B")
  expect layout_of(ranking) == "C, D=B=A"
  expect ranking.place("A") == Place { competition: 2, dense: 2, fractional: 3.0 }
}

test "tying items that are already tied changes nothing" {
  var ranking = ranking_of("A=B=C")
  ranking.tie("A", each("A", "B"))
  expect layout_of(ranking) == "A=B=C"
}

test "breaking a tie takes one item out, and the rest stay tied" {
  var ranking = ranking_of("A, B=C=D=E, F")
  ranking.break_tie("D", :ahead)
  ranking.break_tie("B", :behind)
  expect layout_of(ranking) == "A, D, C=E, B, F"
  expect ranking.place("E") == Place { competition: 3, dense: 3, fractional: 3.5 }
}

test "breaking the tie of an item that isn't tied changes nothing" {
  var ranking = ranking_of("A, B, C")
  ranking.break_tie(each("A", "B", "C"), each(Side.all))
  expect ranking.groups() == ranking_of("A, B, C").groups()
}

test "a refused move changes nothing" {
  var ranking = ranking_of("A, B=C")
  expect ranking.move("X", :first) fails :not_ranked
  expect ranking.move("A", :after("X")) fails :anchor_not_ranked
  expect ranking.tie("X", "A") fails :not_ranked
  expect ranking.tie("B", "X") fails :anchor_not_ranked
  expect ranking.break_tie("X", :ahead) fails :not_ranked
  expect ranking.groups() == ranking_of("A, B=C").groups()
}

test "if the item and its anchor are both missing, the refusal is about the item" {
  var ranking = ranking_of(each("", "A, B=C"))
  expect ranking.move("X", each(:before("Y"), :after("X"), :tied_with("Y"))) fails :not_ranked
  expect ranking.tie("X", "Y") fails :not_ranked
}

// Returns those inside, those that straddle the cutoff, and the number of places left.
fn top_of(layout: Str, count: Int) -> (Text, Text?, Int) {
  top = ranking_of(layout).top(count)
  (
    layout_of_groups(top.inside),
    top.straddling.map(group => group.items.join("=")),
    top.places_left,
  )
}

expect top_of("A, B=C=D, E", 0) == ("", none, 0)
expect top_of("A, B=C=D, E", 1) == ("A", none, 0)
expect top_of("A, B=C=D, E", 2) == ("A", "B=C=D", 1)
expect top_of("A, B=C=D, E", 3) == ("A", "B=C=D", 2)
expect top_of("A, B=C=D, E", 4) == ("A, B=C=D", none, 0)
expect top_of("A, B=C=D, E", 10) == ("A, B=C=D, E", none, 5)
expect top_of("A=B", 0) == ("", none, 0)
expect top_of("A=B", 1) == ("", "A=B", 1)
expect top_of("", 10) == ("", none, 10)
expect top_of("A", Int.max_value()) == ("A", none, Int.max_value() - 1)

// Returns the shortlist and the reserves.
fn after_cut(layout: Str, count: Int) -> (Text, Text) {
  var ranking = ranking_of(layout)
  reserves = ranking.cut(count)
  (layout_of(ranking), layout_of(reserves))
}

test "a cut keeps the best items, and the reserves are counted from 1 again" {
  var ranking = ranking_of("A, B, C, D, E")
  reserves = ranking.cut(3)
  expect layout_of(ranking) == "A, B, C" and layout_of(reserves) == "D, E"
  expect ranking.place("D") is none
  expect reserves.place("D") == Place { competition: 1, dense: 1, fractional: 1.0 }
}

test "a cut keeps the ties on each side of it, in their listed order" {
  var ranking = ranking_of("A, C=B, D, F=E, G")
  reserves = ranking.cut(4)
  expect layout_of(ranking) == "A, C=B, D" and layout_of(reserves) == "F=E, G"
  expect ranking.place("B") == Place { competition: 2, dense: 2, fractional: 2.5 }
  expect reserves.place("E") == Place { competition: 1, dense: 1, fractional: 1.5 }
  expect reserves.place("G") == Place { competition: 3, dense: 2, fractional: 3.0 }
}

test "a second cut has reserves of its own, and leaves the first ones alone" {
  var ranking = ranking_of("A, B, C, D, E")
  first = ranking.cut(4)
  second = ranking.cut(2)
  expect layout_of(ranking) == "A, B" and layout_of(first) == "E" and layout_of(second) == "C, D"
  expect second.place("C") == Place { competition: 1, dense: 1, fractional: 1.0 }
}

expect after_cut("A=B, C", 0) == ("", "A=B, C")
expect after_cut("A=B, C", each(3, 4, Int.max_value())) == ("A=B, C", "")
expect after_cut("", each(0, 5)) == ("", "")

test "a cut to a negative count is refused, and changes nothing" {
  layout = each("A, B", "")
  var ranking = ranking_of(layout)
  expect ranking.cut(each(-1, Int.min_value())) fails :negative_count
  expect ranking.groups() == ranking_of(layout).groups()
}

test "a cut within a tie is refused with that tie, and changes nothing" {
  pair = Group<Text> {
    place: Place { competition: 2, dense: 2, fractional: 2.5 },
    items: ["B", "C"],
  }

  trio = Group<Text> {
    place: Place { competition: 2, dense: 2, fractional: 3.0 },
    items: ["D", "B", "C"],
  }

  (layout, count, tie, places_left) =
    each(("A, B=C, D", 2, pair, 1), ("A, D=B=C, E", 2, trio, 1), ("A, D=B=C, E", 3, trio, 2))

  var ranking = ranking_of(layout)
  expect ranking.cut(count) fails :splits_tie(reported, left)
    and reported == tie
    and left == places_left
  expect ranking.groups() == ranking_of(layout).groups()
}

test "a refused cut goes through once the tie is settled" {
  var ranking = ranking_of("A, B=C, D")
  expect ranking.cut(2) fails :splits_tie(_, 1)
  ranking.break_tie("C", :ahead)
  reserves = ranking.cut(2)
  expect layout_of(ranking) == "A, C" and layout_of(reserves) == "B, D"
}

test "changing the shortlist or the reserves doesn't affect the other" {
  var ranking = ranking_of("A, B, C, D")
  var reserves = ranking.cut(2)
  ranking.remove("B")
  ranking.insert("C", :last)
  expect layout_of(ranking) == "A, C" and layout_of(reserves) == "C, D"
  reserves.remove("C")
  expect layout_of(ranking) == "A, C" and layout_of(reserves) == "D"
}

test "a ranking is restored from its lists" {
  original = ranking_of(each("", "A", "A=B", "A, C=B, D=E=F, G"))
  restored = Ranking<Text>.from_lists(original.to_lists())
  expect restored.groups() == original.groups()
  expect restored.size() == original.size() and restored.place("B") == original.place("B")
}

expect ranking_of("A, C=B").to_lists() == [["A"], ["C", "B"]]
expect Ranking<Int>.from_lists([[1], [], [2]]) fails :empty_group(1)
expect Ranking<Int>.from_lists([[1], [2], [3, 1]]) fails :repeated_item(2)
expect Ranking<Int>.from_lists([[1, 1]]) fails :repeated_item(0)
expect Ranking<Int>.from_lists([[1], [], [1], []]) fails :empty_group(1)
expect Ranking<Int>.from_lists([[1], [1], [], [1]]) fails :repeated_item(1)

test "each failure has a message" {
  expect "{Refusal.already_ranked}" == "the item is already in the ranking"
  expect "{Refusal.not_ranked}" == "the item isn't in the ranking"
  expect "{Refusal.anchor_not_ranked}" == "the item to put it with isn't in the ranking"
  expect "{InvalidGroups.empty_group(1)}" == "the group at index 1 is empty"
  expect "{InvalidGroups.repeated_item(2)}" == "the group at index 2 repeats an item"
  expect "{CannotCut<Text>.negative_count}" == "the number of items to keep can't be negative"
  expect "{CannotCut<Text>.splits_tie(ranking_of("A=B, C, D=E=F").groups()[2], 1)}"
    == "the cut would split the tie at place 4, keeping 1 of its 3 items"
}

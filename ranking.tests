// Builds a ranking from text such as "a b=c d", in which b and c are tied.
fn ranked(layout: Str) -> Ranking<Text> {
  var ranking = Ranking<Text>.new()
  for group in layout.words() {
    names = group.split('=').list()
    ranking.insert(names[0], :last)
    for name in names[1..] { ranking.insert(name, :tied_with(names[0])) }
  }

  ranking
}

fn layout_of(groups: [Group<Text>]) -> Text { groups.map(group => group.items.join("=")).join(" ") }

test "an empty ranking has no groups and no places" {
  ranking = Ranking<Text>.new()
  expect ranking.size() == 0 and ranking.groups().is_empty()
  expect not ranking.has("a") and ranking.place("a") is none and ranking.group_of("a") is none
}

test "tied items share a place in every style" {
  ranking = ranked("a b=c d")
  shared_place = Place { competition: 2, dense: 2, fractional: 2.5 }
  expect ranking.size() == 4
  expect ranking.place("a") == Place { competition: 1, dense: 1, fractional: 1.0 }
  expect ranking.place(each("b", "c")) == shared_place
  expect ranking.place("d") == Place { competition: 4, dense: 3, fractional: 4.0 }
  expect ranking.group_of("c") == Group<Text> { place: shared_place, items: ["b", "c"] }
}

fn after_insert(layout: Str, item: Str, spot: Spot<Text>) -> Text {
  var ranking = ranked(layout)
  ranking.insert(item, spot)
  layout_of(ranking.groups())
}

expect after_insert("", "x", each(:first, :last)) == "x"
expect after_insert("a b=c d", "x", :first) == "x a b=c d"
expect after_insert("a b=c d", "x", :last) == "a b=c d x"
expect after_insert("a b=c d", "x", :before("c")) == "a x b=c d"
expect after_insert("a b=c d", "x", :after("b")) == "a b=c x d"
expect after_insert("a b=c d", "x", :tied_with("b")) == "a b=c=x d"

test "an insert moves down the places behind it" {
  var ranking = ranked("a b=c d")
  ranking.insert("x", :after("a"))
  expect ranking.place("c") == Place { competition: 3, dense: 3, fractional: 3.5 }
  ranking.insert("y", :tied_with("a"))
  expect ranking.place("a") == Place { competition: 1, dense: 1, fractional: 1.5 }
  expect ranking.place("d") == Place { competition: 6, dense: 4, fractional: 6.0 }
}

test "a refused insert changes nothing" {
  var ranking = ranked("a b=c")
  expect ranking.insert("b", :first) fails :already_ranked
  expect ranking.insert(
    "x",
    each(:before("y"), :after("y"), :tied_with("x")),
  ) fails :anchor_not_ranked
  expect ranking.groups() == ranked("a b=c").groups()
}

test "removing an item from a tie leaves the others tied" {
  var ranking = ranked("a b=c=d e")
  ranking.remove("b")
  expect layout_of(ranking.groups()) == "a c=d e"
  expect ranking.size() == 4 and ranking.place("b") is none
  expect ranking.place("d") == Place { competition: 2, dense: 2, fractional: 2.5 }
}

test "removing a group's only item closes the gap" {
  var ranking = ranked("a b c=d")
  ranking.remove("b")
  expect layout_of(ranking.groups()) == "a c=d"
  expect ranking.place("c") == Place { competition: 2, dense: 2, fractional: 2.5 }
}

test "an item can be removed once, and then ranked again" {
  var ranking = ranked("a")
  ranking.remove("a")
  expect ranking.remove("a") fails :not_ranked
  expect ranking.groups().is_empty()
  ranking.insert("a", :first)
  expect layout_of(ranking.groups()) == "a"
}

fn after_move(layout: Str, item: Str, spot: Spot<Text>) -> Text {
  var ranking = ranked(layout)
  ranking.move(item, spot)
  layout_of(ranking.groups())
}

expect after_move("a b=c d", "a", :last) == "b=c d a"
expect after_move("a b=c d", "d", :first) == "d a b=c"
expect after_move("a b=c d", "a", :after("b")) == "b=c a d"
expect after_move("a b=c d", "c", :after("d")) == "a b d c"
expect after_move("a b=c d", "b", :before("c")) == "a b c d"
expect after_move("a b=c d", "a", each(:before("a"), :after("a"), :before("b"))) == "a b=c d"
expect after_move("a", "a", each(:first, :last, :tied_with("a"))) == "a"

test "tying an item moves it alone into the other's group" {
  var ranking = ranked("a b=c d")
  ranking.tie("b", "d")
  expect layout_of(ranking.groups()) == "a c d=b"
  ranking.tie("a", "b")
  expect layout_of(ranking.groups()) == "c d=b=a"
  expect ranking.place("a") == Place { competition: 2, dense: 2, fractional: 3.0 }
}

test "tying items that are already tied changes nothing" {
  var ranking = ranked("a=b=c")
  ranking.tie("a", each("a", "b"))
  expect layout_of(ranking.groups()) == "a=b=c"
}

test "breaking a tie takes one item out, and the rest stay tied" {
  var ranking = ranked("a b=c=d=e f")
  ranking.break_tie("d", :ahead)
  ranking.break_tie("b", :behind)
  expect layout_of(ranking.groups()) == "a d c=e b f"
  expect ranking.place("e") == Place { competition: 3, dense: 3, fractional: 3.5 }
}

test "breaking the tie of an item that isn't tied changes nothing" {
  var ranking = ranked("a b c")
  ranking.break_tie(each("a", "b", "c"), each(Side.all))
  expect ranking.groups() == ranked("a b c").groups()
}

test "a refused move changes nothing" {
  var ranking = ranked("a b=c")
  expect ranking.move("x", :first) fails :not_ranked
  expect ranking.move("a", :after("x")) fails :anchor_not_ranked
  expect ranking.tie("x", "a") fails :not_ranked
  expect ranking.tie("b", "x") fails :anchor_not_ranked
  expect ranking.break_tie("x", :ahead) fails :not_ranked
  expect ranking.groups() == ranked("a b=c").groups()
}

test "if the item and its anchor are both missing, the refusal is about the item" {
  var ranking = ranked(each("", "a b=c"))
  expect ranking.move("x", each(:before("y"), :after("x"), :tied_with("y"))) fails :not_ranked
  expect ranking.tie("x", "y") fails :not_ranked
}

// Returns those inside, those that straddle the cutoff, and the number of places left.
fn cut(layout: Str, count: Int) -> (Text, Text?, Int) {
  top = ranked(layout).top(count)
  (layout_of(top.inside), top.straddling.map(group => group.items.join("=")), top.places_left)
}

expect cut("a b=c=d e", 0) == ("", none, 0)
expect cut("a b=c=d e", 1) == ("a", none, 0)
expect cut("a b=c=d e", 2) == ("a", "b=c=d", 1)
expect cut("a b=c=d e", 3) == ("a", "b=c=d", 2)
expect cut("a b=c=d e", 4) == ("a b=c=d", none, 0)
expect cut("a b=c=d e", 10) == ("a b=c=d e", none, 5)
expect cut("a=b", 0) == ("", none, 0)
expect cut("a=b", 1) == ("", "a=b", 1)
expect cut("", 10) == ("", none, 10)
expect cut("a", Int.max_value()) == ("a", none, Int.max_value() - 1)

// Returns the shortlist and the reserves.
fn after_cut(layout: Str, count: Int) -> (Text, Text) {
  var ranking = ranked(layout)
  reserves = ranking.cut(count)
  (layout_of(ranking.groups()), layout_of(reserves.groups()))
}

test "a cut keeps the best items, and the reserves are counted from 1 again" {
  var ranking = ranked("a b c d e")
  reserves = ranking.cut(3)
  expect layout_of(ranking.groups()) == "a b c" and layout_of(reserves.groups()) == "d e"
  expect ranking.place("d") is none
  expect reserves.place("d") == Place { competition: 1, dense: 1, fractional: 1.0 }
}

test "a cut keeps the ties on each side of it, in their listed order" {
  var ranking = ranked("a c=b d f=e g")
  reserves = ranking.cut(4)
  expect layout_of(ranking.groups()) == "a c=b d" and layout_of(reserves.groups()) == "f=e g"
  expect ranking.place("b") == Place { competition: 2, dense: 2, fractional: 2.5 }
  expect reserves.place("e") == Place { competition: 1, dense: 1, fractional: 1.5 }
  expect reserves.place("g") == Place { competition: 3, dense: 2, fractional: 3.0 }
}

expect after_cut("a=b c", 0) == ("", "a=b c")
expect after_cut("a=b c", each(3, 4, Int.max_value())) == ("a=b c", "")
expect after_cut("", each(0, 5)) == ("", "")

test "a cut to a negative count is refused, and changes nothing" {
  layout = each("a b", "")
  var ranking = ranked(layout)
  expect ranking.cut(each(-1, Int.min_value())) fails :negative_count
  expect ranking.groups() == ranked(layout).groups()
}

test "a cut within a tie is refused with that tie, and changes nothing" {
  var ranking = ranked("a d=b=c e")
  (count, places_left) = each((2, 1), (3, 2))
  place = Place { competition: 2, dense: 2, fractional: 3.0 }
  tie = Group<Text> { place, items: ["d", "b", "c"] }
  expect ranking.cut(count) fails :splits_tie(reported, left)
    and reported == tie
    and left == places_left
  expect ranking.groups() == ranked("a d=b=c e").groups()
}

test "a cut between two tied items is refused, with the tie and one place left" {
  var ranking = ranked("a b=c d")
  expect ranking.cut(2) fails :splits_tie(tie, 1) and tie.items == ["b", "c"]
  expect ranking.groups() == ranked("a b=c d").groups()
}

test "a refused cut goes through once the tie is settled" {
  var ranking = ranked("a b=c d")
  expect ranking.cut(2) fails :splits_tie(_, 1)
  ranking.break_tie("c", :ahead)
  reserves = ranking.cut(2)
  expect layout_of(ranking.groups()) == "a c" and layout_of(reserves.groups()) == "b d"
}

test "changing the shortlist or the reserves doesn't affect the other" {
  var ranking = ranked("a b c d")
  var reserves = ranking.cut(2)
  ranking.remove("b")
  ranking.insert("c", :last)
  expect layout_of(ranking.groups()) == "a c" and layout_of(reserves.groups()) == "c d"
  reserves.remove("c")
  expect layout_of(ranking.groups()) == "a c" and layout_of(reserves.groups()) == "d"
}

test "a ranking is restored from its lists" {
  original = ranked(each("", "a", "a=b", "a c=b d=e=f g"))
  restored = Ranking<Text>.from_lists(original.to_lists())
  expect restored.groups() == original.groups()
  expect restored.size() == original.size() and restored.place("b") == original.place("b")
}

expect ranked("a c=b").to_lists() == [["a"], ["c", "b"]]
expect Ranking<Int>.from_lists([[1], [], [2]]) fails :empty_group(1)
expect Ranking<Int>.from_lists([[1], [2], [3, 1]]) fails :repeated_item(2)
expect Ranking<Int>.from_lists([[1, 1]]) fails :repeated_item(0)
expect Ranking<Int>.from_lists([[1], [], [1], []]) fails :empty_group(1)
expect Ranking<Int>.from_lists([[1], [1], [], [1]]) fails :repeated_item(1)

test "each failure has a message" {
  expect "{Refusal.already_ranked}" == "the item is already in the ranking"
  expect "{Refusal.not_ranked}" == "the item isn't in the ranking"
  expect "{Refusal.anchor_not_ranked}" == "the item to put it with isn't in the ranking"
  expect "{InvalidGroups.empty_group(1)}" == "the group at index 1 is empty"
  expect "{InvalidGroups.repeated_item(2)}" == "the group at index 2 repeats an item"
  expect "{CannotCut<Text>.negative_count}" == "the number of items to keep can't be negative"
  expect "{CannotCut<Text>.splits_tie(ranked("a=b c d=e=f").groups()[2], 1)}"
    == "the cut would split the tie at place 4, keeping 1 of its 3 items"
}

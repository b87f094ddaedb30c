// What README.md promises a program that imports the package, besides the rules of a ranking.
import ranking { Place, Ranking }
import sim
import tasks
import unicode
import ranking/voting { Ballot, combine }

test "a negative count panics" {
  sim.allow_panics(1)
  cakes = Ranking<Text>.from_lists(each([], [["Lemon"], ["Carrot", "Ginger"]]))
  count = each(-1, Int.min_value())
  expect tasks.isolated(() => cakes.top(0)) succeeds
  expect tasks.isolated(() => cakes.top(count)) fails tasks.StopReport { reason: :panic, .. }
}

test "what the calls return isn't affected by later changes" {
  lists: List<List<Text>> = [["Lemon"], ["Carrot", "Ginger"], ["Walnut"]]
  untouched = Ranking<Text>.from_lists(lists)
  var cakes = Ranking<Text>.from_lists(lists)
  place = cakes.place("Carrot")
  group = cakes.group_of("Carrot")
  groups = cakes.groups()
  top = cakes.top(2)
  saved = cakes.to_lists()

  match each(0..5) {
    0 => cakes.insert("Plum", :tied_with("Carrot"))
    1 => cakes.move("Ginger", :first)
    2 => cakes.tie("Ginger", "Lemon")
    3 => cakes.break_tie("Ginger", :ahead)
    else => cakes.remove("Ginger")
  }

  expect place == untouched.place("Carrot") and place != cakes.place("Carrot")
  expect group == untouched.group_of("Carrot") and group != cakes.group_of("Carrot")
  expect groups == untouched.groups() and groups != cakes.groups()
  expect top == untouched.top(2) and top != cakes.top(2)
  expect saved == lists and saved != cakes.to_lists()
}

test "a ranking isn't affected by changes to the lists that went in or came out" {
  var given: List<List<Text>> = [["Lemon"], ["Carrot", "Ginger"]]
  cakes = Ranking<Text>.from_lists(given)
  var saved = cakes.to_lists(), groups = cakes.groups()
  given[0].push("Plum")
  saved[1].reverse()
  groups[1].items.clear()

  expect given[0] == ["Lemon", "Plum"] and saved[1] == ["Ginger", "Carrot"]
  expect groups[1].items.is_empty()
  expect cakes.to_lists() == [["Lemon"], ["Carrot", "Ginger"]]
}

data Entry { baker: Text, number: Int }

test "an item may be a record, and two that differ in any field are two items" {
  ann_1 = Entry { baker: "Ann", number: 1 }
  ann_2 = Entry { baker: "Ann", number: 2 }
  bo_1 = Entry { baker: "Bo", number: 1 }
  var entries = Ranking<Entry>.new()
  entries.insert(ann_1, :first)
  entries.insert(ann_2, :before(ann_1))
  entries.insert(bo_1, :tied_with(ann_1))
  expect entries.to_lists() == [[ann_2], [ann_1, bo_1]]
  expect entries.place(bo_1) == Place { competition: 2, dense: 2, fractional: 2.5 }
  expect entries.top(2).straddling == entries.group_of(bo_1)
  expect Ranking<Entry>.from_lists(entries.to_lists()).groups() == entries.groups()

  entries.tie(ann_2, bo_1)
  entries.break_tie(bo_1, :ahead)
  entries.move(ann_2, :first)
  entries.remove(ann_1)
  expect entries.to_lists() == [[ann_2], [bo_1]]
}

test "equal records are one item, however they were made" {
  entry = Entry { baker: "Ann", number: 1 }
  twin = Entry { baker: "A" + "n".repeat(2), number: 1 }
  var entries = Ranking<Entry>.from_lists([[entry]])
  expect entries.insert(twin, :last) fails :already_ranked
  expect Ranking<Entry>.from_lists([[entry], [twin]]) fails :repeated_item(1)
}

test "two spellings of a name are two items" {
  cakes = Ranking<Text>.from_lists([["Lemon", "lemon"], ["Lemon ", ""]])
  expect cakes.size() == 4 and not cakes.has("LEMON")
}

// README.md shows this function.
fn ballot_of(names: [Text]) -> Ballot<Text> {
  Ballot { ranking: Ranking<Text>.from_lists(names.map(name => [unicode.nfc(name)])) }
}

test "two spellings of a name split its votes, unless they're first put in one form" {
  judges: List<List<Text>> = [["Caf\u{e9}", "Lemon"], ["Cafe\u{301}", "Lemon"]]
  as_typed =
    judges.map(names => Ballot { ranking: Ranking<Text>.from_lists(names.map(name => [name])) })

  expect combine(as_typed, :by_majority, :last).ranking.to_lists()
    == [["Lemon"], ["Caf\u{e9}", "Cafe\u{301}"]]

  in_one_form = judges.map(names => ballot_of(names))
  expect combine(in_one_form, :by_majority, :last).ranking.to_lists() == [["Caf\u{e9}"], ["Lemon"]]
}

test "combining leaves the ballots unchanged, and later changes to them don't alter the outcome" {
  var ballots = [
    Ballot { ranking: Ranking<Text>.from_lists([["Lemon"], ["Carrot", "Ginger"]]), weight: 2 },
    Ballot { ranking: Ranking<Text>.from_lists([["Walnut"]]) },
  ]

  outcome = combine(ballots, :by_total, :last)
  expect ballots[0].ranking.to_lists() == [["Lemon"], ["Carrot", "Ginger"]]
  expect ballots[1].ranking.to_lists() == [["Walnut"]]
  expect ballots.map(ballot => ballot.weight) == [2, 1]

  ballots[0].ranking.move("Lemon", :last)
  ballots[1].weight = 10
  expect combine(ballots, :by_total, :last).figures("Lemon")?.total == 36.0
  expect outcome.figures("Lemon")?.total == 5.0
  expect outcome.ranking.to_lists() == [["Lemon"], ["Carrot", "Ginger"], ["Walnut"]]
}

test "a combined ranking can be saved, and used as a ballot" {
  ann = Entry { baker: "Ann", number: 1 }
  bo = Entry { baker: "Bo", number: 2 }
  judge = Ballot { ranking: Ranking<Entry>.from_lists([[bo], [ann]]) }
  heat = combine([judge, judge], :by_majority, :complete).ranking
  expect Ranking<Entry>.from_lists(heat.to_lists()).groups() == judge.ranking.groups()

  other_heat = Ballot { ranking: Ranking<Entry>.from_lists([[ann]]) }
  final = combine([Ballot { ranking: heat }, other_heat], :by_majority, :last)
  expect final.ranking.to_lists() == [[bo, ann]]
}

test "a shortlist and its reserves can be saved, and used as ballots" {
  var cakes = Ranking<Text>.from_lists([["Lemon"], ["Plum"], ["Ginger", "Carrot"], ["Walnut"]])
  reserves = cakes.cut(2)
  part = each(cakes, reserves)
  expect Ranking<Text>.from_lists(part.to_lists()).groups() == part.groups()
  expect combine([Ballot { ranking: part }], :by_total, :complete).ranking.groups() == part.groups()
}

// Its field is private, so it can't be printed.
type Token { number: Int }

test "items that can't be printed can still be combined" {
  named = Ballot { ranking: Ranking<Token>.from_lists([[Token { number: 1 }]]) }
  blank = Ballot { ranking: Ranking<Token>.new() }
  expect combine([named, blank], :by_total, :last).ranking.size() == 1
  expect combine([named, blank], :by_total, :complete) fails :incomplete_ballot(1, Token {
    number: 1,
  })
}

test "items that can't be printed can be cut, and the refusal can still be printed" {
  var tokens = Ranking<Token>.from_lists([[Token { number: 1 }, Token { number: 2 }]])
  expect tokens.cut(1) fails refusal
    and "{refusal}" == "the cut would split the tie at place 1, keeping 1 of its 2 items"
  expect tokens.cut(0).size() == 2
}

// Makes each of the package's calls. The shipping scripts copy this into every kind of caller.
//
// These functions aren't generic, because a release checks a generic caller differently, and can
// pass it where it would refuse an ordinary one.
import ranking { Ranking }
import ranking/voting { Ballot, combine }
import ./items { Item }

// Returns whether the answers are right, given three different items.
pub fn make_every_call(a: Item, b: Item, c: Item) -> Bool {
  var items = arranged(a, b, c) catch _ { return false }
  restored = Ranking<Item>.from_lists(items.to_lists()) catch _ { return false }
  reserves = items.cut(1) catch _ { return false }
  ballots = [Ballot { ranking: restored, weight: 2 }, Ballot { ranking: reserves }]
  outcome = combine(ballots, :by_majority, :last, chair: 0) catch _ { return false }

  items.size() == 1
    and items.has(a)
    and reserves.place(b)?.fractional == 1.5
    and restored.top(2).straddling == restored.group_of(b)
    and outcome.ranking.groups() == restored.groups()
    and outcome.figures(a)?.total == 5.0
}

// Returns a ranking that has a first, and then b tied with c.
fn arranged(a: Item, b: Item, c: Item) -> Ranking<Item> {
  var items = Ranking<Item>.new()
  items.insert(c, :first)
  items.insert(b, :tied_with(c))
  items.break_tie(b, :ahead)
  items.remove(c)
  items.insert(a, :after(b))
  items.insert(c, :last)
  items.move(a, :before(b))
  items.tie(c, b)
  items
}

// Returns whether each kind of failure has a message.
pub fn print_every_failure() -> Bool {
  var tie = Ranking<Text>.from_lists([["A", "B"]]) catch _ { return false }
  var messages = List<Text>()
  tie.remove("C") catch e { messages.push("{e}") }
  _ = tie.cut(1) catch e { messages.push("{e}") }
  _ = Ranking<Text>.from_lists([[]]) catch e { messages.push("{e}") }
  _ = combine([Ballot { ranking: tie, weight: 0 }], :by_total, :last) catch e {
    messages.push("{e}")
  }

  messages.count(message => not message.is_empty()) == 4
}

# ranking
This is a Stet package for a ranking that's arranged by hand, in which several items may share a place. It suits judges, planners and voters who put things in order and declare some of them equal. It keeps every item's place current through each move, finds the best few without hiding a tie, and combines several people's rankings into one.

Add it to your project with `stet add PATH/TO/THIS/FOLDER local/ranking`. A command, a web page, another package or a library for another language can use it, and ships in the usual way.

## Making a ranking
A ranking is a sequence of groups, best first, with no scores behind it. The items in a group are tied. This program ranks four cakes, asks for the best two, and settles the tie that it finds there. To try it, save it as your project's src/main.stet and run `stet run`. Its comments show what it prints.

```stet
import local/ranking { Ranking }

fn main() {
  var cakes = Ranking<Text>.new()
  cakes.insert("Lemon", :first)
  cakes.insert("Carrot", :last)
  cakes.insert("Ginger", :tied_with("Carrot"))
  cakes.insert("Walnut", :after("Carrot"))

  if cakes.place("Ginger") is some(place) {
    Console.print("{place.competition} {place.dense} {place.fractional}")  // 2 2 2.5
  }

  top = cakes.top(2)
  for group in top.inside { Console.print("in: {group.items.join(", ")}") }  // in: Lemon
  if top.straddling is some(tie) {
    // 1 left for Carrot, Ginger
    Console.print("{top.places_left} left for {tie.items.join(", ")}")
  }

  cakes.break_tie("Ginger", :ahead)
  Console.print("{cakes.to_lists()}")  // [["Lemon"], ["Ginger"], ["Carrot"], ["Walnut"]]
}
```

An item can be anything that's a Map's key, such as a Text, an id or a record, but not a float or a Set. Each item is ranked at most once. demo/main.stet is a longer program, which prints a table.

## Places
A `Place` has a field for each style. Here the middle two of four items are tied.

| Field | Places | What it is |
|-|-|-|
| `competition` | 1, 2, 2, 4 | One more than the number of items ahead |
| `dense` | 1, 2, 2, 3 | One more than the number of groups ahead |
| `fractional` | 1.0, 2.5, 2.5, 4.0 | The mean of the positions that the group covers, as an exact Decimal |

## Calls
| Call | What it does |
|-|-|
| `new()`, `from_lists(lists)` | Makes an empty ranking, or one from each group's items. An empty group or a repeated item fails with `InvalidGroups`. |
| `insert(item, spot)` | Adds an item. |
| `move(item, spot)` | Moves one item. Any that it was tied with stay where they are. |
| `tie(item, anchor)` | Moves an item into the anchor's group. |
| `break_tie(item, side)` | Takes an item out of its tie, to just `:ahead` of the rest or just `:behind` them. If it isn't tied, nothing changes. |
| `remove(item)` | Removes an item. |
| `cut(count)` | Keeps the best `count` items, or all if there are fewer, and returns the rest as a ranking of their own, the reserves. |
| `size()`, `has(item)` | Counts the items, or says whether one is ranked. |
| `place(item)`, `group_of(item)` | Returns an item's `Place` or its `Group`, or none if it isn't ranked. |
| `groups()` | Returns every `Group`, best first. Each has a `place`, and its `items` in the order in which they joined it. |
| `top(count)` | Returns the groups wholly `inside` the cutoff, any tie `straddling` it, and the `places_left` unfilled by those inside. A negative count panics. |
| `to_lists()` | Returns each group's items, to save and pass to `from_lists` later. |

A spot is `:first`, `:last`, `:before(anchor)`, `:after(anchor)` or `:tied_with(anchor)`. `:before` and `:after` go past the anchor's whole group, so moving a tied item before or after itself takes it out of its tie. A change that can't be made fails with a `Refusal`: `:already_ranked`, `:not_ranked` or `:anchor_not_ranked`.

`cut` fails with a `CannotCut` instead: `:negative_count`, or `:splits_tie(tie, places_left)` if the count falls within a tie, as in cutting "A, B=C, D" to 2. Break that tie or choose another count, and cut again. A function can't pass on the `CannotCut` of two item types, so if it cuts both, catch one.

`size`, `has` and `place` take constant time, and so does inserting `:last` or into the last group (amortized). Other changes take time in proportion to the ranking's size, up to about 20 ms for a million items, or 150 ms for `cut`. So build a long ranking from the best item down, or with `from_lists`: inserting 100,000 items `:first` takes about 15 seconds. The other calls return copies, which later changes don't affect.

## Combining rankings
The module `voting` combines any number of rankings, called ballots, into one. Each has a `weight`, which is 1 unless you give it. The field is every item that's on any ballot.

```stet
import local/ranking { Ranking }
import local/ranking/voting { Ballot, combine }

fn main() {
  head_judge = Ranking<Text>.from_lists([["Lemon"], ["Carrot"], ["Ginger"]])
  guest = Ranking<Text>.from_lists([["Carrot"], ["Ginger"]])
  ballots = [Ballot { ranking: head_judge, weight: 2 }, Ballot { ranking: guest }]

  outcome = combine(ballots, :by_total, :last, chair: 0)
  Console.print("{outcome.ranking.to_lists()}")  // [["Lemon"], ["Carrot"], ["Ginger"]]

  if outcome.figures("Carrot") is some(figures) {
    // 5.0 2.0 true
    Console.print("{figures.total} {figures.majority_place} {figures.is_decided_by_chair}")
  }
}
```

| Argument | What it does |
|-|-|
| `:by_total` | Puts the lower total ahead. |
| `:by_majority` | Puts the lower majority place ahead, and uses the total only between equal ones. |
| `:complete` | Refuses a ballot that doesn't rank the whole field. |
| `:last` | Counts the items that a ballot leaves out as one tie, behind all that it names. |
| `chair` | Optionally, the index of a ballot. It counts as usual, and items that the method finds equal go in its order. Otherwise they're tied. |

`outcome.ranking` is an ordinary ranking. Its ties list their items in the order in which they were first met, reading the ballots in order, each from the top. `outcome.figures(item)` is none for an item outside the field, and isn't altered by later changes to the result or the ballots.

| Figure | What it is |
|-|-|
| `total` | The sum of the item's fractional places, each times its ballot's weight |
| `majority_place` | The best place such that ballots with more than half of all the weight put the item there or better |
| `is_decided_by_chair` | Whether the chair's ballot separated it from at least one equal item |

`combine` fails with the first `CannotCombine` that applies:
1. `:weight_too_low(index)`, for the first ballot whose weight is below 1.
2. `:weights_too_large`, if they add up to more than 1,000,000,000.
3. `:no_such_chair`.
4. `:incomplete_ballot(index, item)`, for the first ballot that lacks an item under `:complete`, and the first met of those that it lacks.
5. `:total_too_large`, if one doesn't fit in a `Fractional`. That takes a field of over 900 million items.

The message names the missing item, so a `CannotCombine` can only be printed if your items can.

The time depends on how many items the ballots name, and not on how many they leave out. Ten thousand ballots of 100 items, or ten of 100,000, take up to about a second.

### Put names in one form first
Items are the same only if they're equal, and nothing warns of two that look alike. Say that two judges both rank "Café, Lemon", but one's é is a single character and the other's is an e and a combining accent. Those are two items, each left out by one judge, so under `:last` Lemon wins by majority. The package can't know which names mean the same, so put them in one form before you rank them:

```stet
import local/ranking { Ranking }
import local/ranking/voting { Ballot, combine }
import unicode

fn ballot_of(names: [Text]) -> Ballot<Text> {
  Ballot { ranking: Ranking<Text>.from_lists(names.map(name => [unicode.nfc(name)])) }
}

fn main() {
  ballots = [ballot_of(["Caf\u{e9}", "Lemon"]), ballot_of(["Cafe\u{301}", "Lemon"])]
  outcome = combine(ballots, :by_majority, :last)
  Console.print("{outcome.ranking.to_lists()}")  // [["Café"], ["Lemon"]]
}
```

Do the same to any name that you look up. To ignore case and spaces at either end too, use `unicode.name_key` in place of `unicode.nfc`. It returns lower case, so keep the names as they were typed, for showing.

## If your code promises not to panic
Your own function can say `claim never panics`, whichever of these calls it makes, so long as it gives `top` no negative count. Your release then proves the claims of this package that yours relies on, for your item type, which can take a minute the first time. If your item type is recursive, comparing two very deep items could run out of stack, so write `claim never panics except ["deep values"]`.

A command can also say `must not panic` at the top of a file. A page, a package or a library can't, because Stet doesn't prove that of these calls there, so put `claim never panics` on its functions instead. Any caller can say `must only panic explicitly`, which only covers its own code.

## What's proved
Stet proves the rules below for rankings of any size whose items are Ints, Texts, or records of a Text and an Int. Other item types run the same code, but aren't proved here. The proofs assume that Stet's standard library keeps its claims, and that memory doesn't run out.

These hold of every ranking:
- No group is empty, and each ranked item is in exactly one group, once.
- Tied items have the same place. After any change, each place is what you'd get by counting from the top, and the three styles agree on who is ahead.
- Fractional places are exact, and for n items they add up to n(n + 1) / 2.
- `top` returns a tie whole or not at all. The groups `inside` are just those that fit wholly within the count. If the count falls within a tie, that tie is `straddling`.
- A change to one item puts it where it was asked, or removes it, and never alters how any two others compare.
- A tie lists its items in the order in which they joined it. A change to one item adds it at the end of a tie or takes it out, and never reorders the rest.
- A change to one item is refused exactly when the item or its anchor is missing, or a new item is already ranked. The refusal gives the right reason, and nothing changes.
- `from_lists` builds just the groups that you pass, or names the first one that's empty or repeats an item. It always restores what `to_lists` returned.
- No call panics, apart from `top` with a negative count. The `panic` calls that `stet add` reports are never reached, and the guards that it calls unproved never fail.

These hold of a cut:
- The shortlist has `count` items, or all of them if there are fewer, and each was ahead of every reserve. So no tie is split.
- Every item ends up on the shortlist or among the reserves, and never in both. Any two that end up together compare as they did, and each tie keeps its listed order.
- A cut is refused exactly when its count is negative or falls within a tie. The refusal gives that tie and the places left for it, and nothing changes.

These hold of `combine`:
- It gives the first refusal that applies, with the right ballot and item, and otherwise succeeds.
- Every item on a ballot is ranked and has figures, and no other item does. All three figures are worked out as described above. That `figures` hands back `is_decided_by_chair` unaltered is only tested.
- Items go in the method's order, and those that it finds equal go in the chair's order. Any that are still equal are tied, and listed as they were first met.
- If no ballot puts B ahead of A, the result doesn't either. If some ballot also puts A ahead of B, so does the result.
- Totals are exact, and add up to what they would if every ballot ranked the whole field without ties.
- Reordering the ballots while keeping the same chair, or splitting a ballot's weight between two copies of it, changes no item's place or figures.

The exact statements are the claims on each call, and the rules in rules/.

## What's only tested
- `top` panics if its count is negative.
- What the calls return is a copy, which later changes don't affect. After a cut, changing the shortlist or the reserves doesn't affect the other.
- Combining leaves the ballots unchanged, and later changes to them or to the result don't alter the figures.
- Each failure has its message.
- A command, a web page, a package or a library for any of six languages can make every call and still be shipped, and so can the programs on this page. Commands are tried with many types of item.
- Each kind of caller can claim that it never panics, and a command can say `must not panic`.
- This package can be published, and a program can use what was published, whether or not it trusts it.
- Appending an item and looking one up take constant time, on average: neither is over ten times as slow among 50,000 items as among 200.
- The calls give the right answers on a million items, and cutting or combining that many takes under 30 seconds. The other times on this page were only measured.

The tests also compare the package with slow, simple models. They try every change to a ranking of up to five items, every cut of up to six and every pair of ballots on up to three, and then larger ones at random.

To work on the package itself, start with AGENTS.md.

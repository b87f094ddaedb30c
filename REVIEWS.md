# Reviews
The bugs below have since been fixed, and the scripts test/ship_*.sh and slow/ try their callers.

## 2027-01-09, of commit c975cd3
I found one bug, which stops some callers from shipping. I found no wrong answer, lost item or unexpected panic.

### Bug: a program that cuts a ranking of lists can't be released
**Input.** Make a project with `stet new DIR tool`, add this package as `local/ranking`, and run `stet release` with this as src/main.stet:

```stet
import local/ranking { Ranking }

fn main() {
  var teams = Ranking<List<Text>>.new()
  teams.insert(["Ann", "Bo"], :last)
  teams.insert(["Cy", "Di"], :last)
  _ = teams.cut(1)
  Console.print("{teams.size()}")
}
```

**The right answer.** It's released, and prints 1. SPEC.md asks for a package that other programs import, and README.md says that an item can be anything that's a Map's key, which a List is.

**What it did.** The release failed, and built nothing:

```
deps/local.ranking/order.stet:11: not proved: the proof obligation on proofs/order.stet:17 isn't proved. The search reached its limit at proofs/order.stet:17.
  This is for `index_counts_items<List<Text>>`.
release: FAILED: the claim at deps/local.ranking/order.stet:11 isn't proved.
```

- It fails with `--thorough` too, and with `List<Int>` items.
- The caller gets no earlier warning: `stet run` prints 1, and `stet build` and `stet prove --thorough` pass.
- Without the `cut` line, it's released. So is a program that makes the other changes and combines, on `List<Text>` items.
- With `cut`, it's released for Int, Text, u32, `Text?`, `List<u8>`, `[u8; 16]`, a tuple, a distinct Int, a Text with a `where`, two variants and three records, one of which holds just a `List<Text>`.

### For the owner to decide
These gaps are known, and I tried each.
1. **Two spellings of a name can change the winner, with no warning.** Two judges both rank "Café, Lemon", but one's é is U+00E9 and the other's is e and U+0301. Under `:last`, Lemon wins by majority, and by total the result is "Café=Lemon=Café". Under `:complete` it's refused, with "the ballot at index 0 lacks Café", though that ballot seems to have it. NOTES.md gives the rule, but README.md doesn't tell callers to normalize names.
2. **A cut within a tie is refused,** which is the open question in NOTES.md. Combining makes such ties by itself: the ticket's own result, "B, A=C, D, E", can't be cut to 2. The refusal is right about the tie, and nothing changes.
3. **One function can't pass on the refusals of `cut` for two item types.** Cutting a `Ranking<Int>` and a `Ranking<Text>` in one `main` doesn't compile until one refusal is caught. The compiler says what to do, and README.md doesn't mention it.

### What I tried
All of it was done from programs that import the package, which aren't committed.
- **Answers.** 120,000 random calls agreed with a model that I wrote in Python, in every group, place, figure and refusal. They mixed all the changes with `top`, copying, saving and restoring, 3,398 cuts and 1,903 combines, whose results were then changed, cut and used as ballots again.
- **Items.** Those calls used extreme Ints, odd Texts (empty, with a NUL, 5,000 bytes long), Bools, optionals, variants, lists, tuples and Decimals. The compiler refuses floats and Sets.
- **Edges.** The largest and smallest counts, the largest weights, the smallest chair index, an item as its own anchor, and assigning the reserves over the ranking that was cut. Both examples in README.md print what they say. `top(-1)` panics, as the owner has settled.
- **Times.** With a million items, `cut` took at most 0.26 s (on 70-byte Texts, where README.md says about 150 ms), and other changes about 2 ms. Combining a million places took at most 2.1 s, from one ballot of a million to a million ballots of one. Inserting 100,000 items `:first` took 9 s.
- **What's called proved.** I read each rule in README.md against its claims, and found one small gap. In a scratch copy, I made `Outcome.figures` always say that the chair decided nothing. Every claim was still proved, and six tests failed.

## 2027-01-09, of commit fabe366
The review above called the package only from command-line programs, so this one tried the other kinds of caller. I found one new bug, which stops three kinds from shipping. I found no wrong answer, lost item or unexpected panic.

### Bug: a web page or another package that uses a ranking can't be shipped
**Input.** Make a project with `stet new DIR web`, add this package as `local/ranking`, remove the starter's tests, and run `stet release` with this as site/src/app.stet:

```stet
import local/ranking { Ranking }

var cakes = Ranking<Text>.new()

view Page() {
  <button on.click={@cakes.insert("Lemon", :last) catch _ {}}>
    {@cakes.size()}
  </button>
}
```

Or make one with `stet new judging package`, add this package, remove the starter's tests and examples, and run `stet publish DIR 1.0.0` with this as judging.stet:

```stet
pub module

import local/ranking { Ranking }

pub fn count(name: Text) -> Int {
  var cakes = Ranking<Text>.new()
  cakes.insert(name, :last) catch _ { return 0 }
  cakes.size()
}
```

**The right answer.** The page is released, and the package is published. SPEC.md asks for a package that other programs import, and these make only the first calls of README.md's example, on the same item type.

**What it did.** Both failed, and built nothing. The page's errors begin with this one, and so do the package's:

```
deps/local.ranking/ranking.stet:191:3: error: unproved: This call may not satisfy a `require` clause, and `must only panic explicitly` covers it. This is in package `local/ranking`. Its author needs to fix it. Also at 192:3.
```

| Caller | What fails | Ways around it |
|-|-|-|
| A web page | `stet release`, for Text, u32 and record items. | Int items get through. Marking the package `trusted` doesn't help, and nor does `must only panic explicitly` in the page. |
| A package | `stet publish`, for Text, Int and generic items, even if it only calls `new` and `size` (ranking.stet:336). `stet add` of it ends in NOT READY, with exit code 3. | I found none for publishing. A program that adds its folder anyway can be released. |
| A library for another language | `stet release judging.stet --lib LANGUAGE`, with `export fn` for `pub fn` above, for Python, C, JavaScript, wasm, Rust and Go. | Int items get through. So does removing `pub module`, or exporting from a file in hosts/. |

- The lines named depend on the calls. A library that calls `from_lists`, `combine` and `cut` gets eight errors, at order.stet:101 and ranking.stet:112, 131, 191, 192, 320, 336 and 345.
- The caller gets no earlier warning. `stet prove --thorough` passes for all three, and so do `stet build` for the page and the library, and `stet release` for the package.
- The starter's page is released, and a package that imports the starter's package in place of this one is published.

### For the owner to decide
1. **A caller can't always prove that its own function never panics,** though README.md says that no call does. `claim never panics` isn't proved of a function whose whole body is `combine(ballots, :by_total, :last).ranking.size()`, for Text or Int items, so its release fails. The prover can't rule out places.stet:39 or standings.stet:70. The claim is proved of each change by itself, but failed on one function that made several. `must not panic` at the top of a program works instead, but not in a Python library that calls `insert`. I saw no such panic happen.
2. **Publishing this package passes, but prints an error:** "voting.stet:133:3: error: malformed-claim: A type's claim can't use a proofs folder", also at 135. It says that programs which trust the package will have to prove its claims for themselves. One that trusts it was still released, and so was one that added the published archive.

### What I tried
None of the callers is committed.
- **The earlier bug** is still open. The release fails at order.stet:11 for `List<Text>?` items too.
- **Other callers.** A server was released, and so were programs with `must not panic`, with their own claims about `insert`, `cut` and `combine`, and with 14 more item types, such as `()`, Moment, Frozen, Box and a recursive variant. Saving as JSON and restoring worked. A thousand tasks that inserted 700 items into one shared ranking left 700 in it.
- **Other languages.** I combined and then cut 10,000 random sets of ballots from Python, JavaScript and wasm, with odd names and weights up to the limit, and one field of a million whose totals pass 2^53 tenths. All three agreed with my own model in every place and figure, and refused the same inputs.
- **Items that might hash badly.** A million of each of 14 kinds, such as Ints that differ only in their high bits, pairs with one sum and Texts that differ only in the middle, took at most 1.6 s to build, 6 s to combine and 0.6 s to cut. The slowest were nested lists.
- **Repeated changes.** Ten items that were cut from a million are as quick to copy, change and cut again as a new ten. Removing a million items from the end took 0.07 s, and breaking up a tie of 100,000 one item at a time took 4.4 s.

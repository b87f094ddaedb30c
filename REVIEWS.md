# Reviews

## 2027-01-09, of commit c975cd3
I found one bug, which stops some callers from shipping. I found no wrong answer, lost item or unexpected panic.

### Bug: a program that cuts a ranking of lists can't be released
**Input.** Make a project with `stet new DIR tool`, add this package as `local/ranking`, and run `stet release` with this as src/main.stet:

```stet
import local/ranking { Ranking }

fn main() {
  var teams = Ranking<List<Text>>.new()
  teams.insert(["Ann", "Bo"], :last)
  teams.insert(["Cy", "Di"], :last)
  _ = teams.cut(1)
  Console.print("{teams.size()}")
}
```

**The right answer.** It's released, and prints 1. SPEC.md asks for a package that other programs import, and README.md says that an item can be anything that's a Map's key, which a List is.

**What it did.** The release failed, and built nothing:

```
deps/local.ranking/order.stet:11: not proved: the proof obligation on proofs/order.stet:17 isn't proved. The search reached its limit at proofs/order.stet:17.
  This is for `index_counts_items<List<Text>>`.
release: FAILED: the claim at deps/local.ranking/order.stet:11 isn't proved.
```

- It fails with `--thorough` too, and with `List<Int>` items.
- The caller gets no earlier warning: `stet run` prints 1, and `stet build` and `stet prove --thorough` pass.
- Without the `cut` line, it's released. So is a program that makes the other changes and combines, on `List<Text>` items.
- With `cut`, it's released for Int, Text, u32, `Text?`, `List<u8>`, `[u8; 16]`, a tuple, a distinct Int, a Text with a `where`, two variants and three records, one of which holds just a `List<Text>`.

### For the owner to decide
These gaps are known, and I tried each.
1. **Two spellings of a name can change the winner, with no warning.** Two judges both rank "Café, Lemon", but one's é is U+00E9 and the other's is e and U+0301. Under `:last`, Lemon wins by majority, and by total the result is "Café=Lemon=Café". Under `:complete` it's refused, with "the ballot at index 0 lacks Café", though that ballot seems to have it. NOTES.md gives the rule, but README.md doesn't tell callers to normalize names.
2. **A cut within a tie is refused,** which is the open question in NOTES.md. Combining makes such ties by itself: the ticket's own result, "B, A=C, D, E", can't be cut to 2. The refusal is right about the tie, and nothing changes.
3. **One function can't pass on the refusals of `cut` for two item types.** Cutting a `Ranking<Int>` and a `Ranking<Text>` in one `main` doesn't compile until one refusal is caught. The compiler says what to do, and README.md doesn't mention it.

### What I tried
All of it was done from programs that import the package, which aren't committed.
- **Answers.** 120,000 random calls agreed with a model that I wrote in Python, in every group, place, figure and refusal. They mixed all the changes with `top`, copying, saving and restoring, 3,398 cuts and 1,903 combines, whose results were then changed, cut and used as ballots again.
- **Items.** Those calls used extreme Ints, odd Texts (empty, with a NUL, 5,000 bytes long), Bools, optionals, variants, lists, tuples and Decimals. The compiler refuses floats and Sets.
- **Edges.** The largest and smallest counts, the largest weights, the smallest chair index, an item as its own anchor, and assigning the reserves over the ranking that was cut. Both examples in README.md print what they say. `top(-1)` panics, as the owner has settled.
- **Times.** With a million items, `cut` took at most 0.26 s (on 70-byte Texts, where README.md says about 150 ms), and other changes about 2 ms. Combining a million places took at most 2.1 s, from one ballot of a million to a million ballots of one. Inserting 100,000 items `:first` took 9 s.
- **What's called proved.** I read each rule in README.md against its claims, and found one small gap. In a scratch copy, I made `Outcome.figures` always say that the chair decided nothing. Every claim was still proved, and six tests failed.

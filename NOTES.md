# Notes

## Open questions
- **When an item that's already in a tie is tied with another, do its old partners come along?** SPEC.md says "tie it with another", so only that item moves.
- **Does breaking a tie order the whole group?** Here it takes one item out, and the caller says whether that goes ahead or behind. The rest stay tied, since the package has no scores to order them by.
- **Should `top` refuse a negative count, in place of panicking?** It's treated as the caller's mistake, so a program that takes the count from a person has to check it first. A refusal would give every caller of `top` a failure to handle.
- **Do rankings of 100,000 items or more need quick changes?** SPEC.md says "hand-arranged", so lookups take constant time and most changes go through the whole ranking. A tree would make changes quick, but lookups slower.

## Rules that must always hold
1. Tied items have the same place, and an item that's ahead of another has a better place, in every numbering style.
2. No group is ever empty, and every item is in exactly one group.
3. Places are never out of date: after any change, they're what you'd get by counting from the top.
4. A cutoff never separates tied items without reporting the tie.
5. Fractional places are exact, and add up to the same total as an untied ranking of that size.
6. Inserting, moving or removing one item never changes how any two others compare.
7. A change that's refused changes nothing.
8. A tie lists its items in the order in which they joined it.
9. No call panics, apart from `top` with a negative count.

## Other rules
- Items are told apart by `==`, so two spellings of a name are two items.
- If both the item to move and its anchor are missing, the refusal is `:not_ranked`.
- If the item to insert is already ranked and its anchor is missing, the refusal is `:already_ranked`.
- Tying two items that are already tied changes nothing, not even their order within the tie.

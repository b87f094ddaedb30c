# Notes

## Open questions
None.

## Rules that must always hold
1. Tied items have the same place, and an item that's ahead of another has a better place, in every numbering style.
2. No group is ever empty, and every item is in exactly one group.
3. Places are never out of date: after any change, they're what you'd get by counting from the top.
4. A cutoff never separates tied items without reporting the tie.
5. Fractional places are exact, and add up to the same total as an untied ranking of that size.
6. Inserting, moving or removing one item never changes how any two others compare.
7. A change that's refused changes nothing.
8. A tie lists its items in the order in which they joined it.
9. No call panics, apart from `top` with a negative count.
10. If no ballot puts B ahead of A, the combined result doesn't either. If some ballot also puts A ahead of B, so does the result.
11. Totals are exact, and add up to what they would if every ballot ranked the whole field without ties.
12. Reordering the ballots while keeping the same chair, or splitting a ballot's weight among copies of it, changes no item's place or figures.
13. Combining leaves the ballots unchanged, and later changes to them or to the result don't alter the figures.
14. After a cut, every item is either on the shortlist or among the reserves, and never in both.
15. Any two items that a cut leaves in the same ranking compare as they did before.
16. A command, a web page, a package or a library that uses this package as README.md says can be shipped, without trusting or editing it.

## Other rules
- If both the item to move and its anchor are missing, the refusal is `:not_ranked`.
- If the item to insert is already ranked and its anchor is missing, the refusal is `:already_ranked`.
- Tying two items that are already tied changes nothing, not even their order within the tie.
- A total that's too large to hold is refused only if none of the other refusals applies.
- Under "complete", a blank ballot is refused unless every ballot is blank.
- Under "last", the items that the chair's ballot leaves out are one tie there too, so the chair puts them behind any equal item that it names.
- When the chair splits a set of equal items, it has decided every one of them, even one whose place number stays the same.

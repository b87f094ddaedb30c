# Notes

## Open questions
None.

## Rules that must always hold
1. After any change, each place is what you'd get by counting from the top. So tied items have the same place, and an item that's ahead of another has a better place, in every numbering style.
2. No group is ever empty, and every item is in exactly one group. After a cut, that group is either on the shortlist or among the reserves, and never in both.
3. A tie lists its items in the order in which they joined it.
4. A cutoff never separates tied items without reporting the tie.
5. Fractional places, and the totals of combined ballots, are exact. They add up to what they would if nothing were tied and every ballot ranked the whole field.
6. Inserting, moving or removing one item never changes how any two others compare, and a cut never changes how any two that stay together compare.
7. A change that's refused changes nothing.
8. No call panics, apart from `top` with a negative count.
9. If no ballot puts B ahead of A, the combined result doesn't either. If some ballot also puts A ahead of B, so does the result.
10. Reordering the ballots while keeping the same chair, or splitting a ballot's weight among copies of it, changes no item's place or figures.
11. Combining leaves the ballots unchanged, and later changes to them or to the result don't alter the figures.
12. A command, a web page, a package or a library that uses this package as README.md says can be shipped, without trusting or editing it.

## Other rules
- If a change's anchor is missing and its item is at fault too, the refusal is about the item: `:not_ranked` for one to move, and `:already_ranked` for one to insert.
- Tying two items that are already tied changes nothing, not even their order within the tie.
- Under `:last`, the items that the chair's ballot leaves out are one tie there too, so the chair puts them behind any equal item that it names.

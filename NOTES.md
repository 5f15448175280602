# Notes

## Open questions about the spec
- **What becomes solvable when a conflict's style is removed?** We take it to be the conflict: its other styles can then be kept together. The whole table may hold a second conflict, so no report could promise more.
- **How small is "a small set"?** We take it to mean that no style in it is spare. It isn't always the smallest conflict in the table.
- **From which end is a position counted?** From either, since neither is known to be the older. So a grave that can be 2nd of 10 can also be 9th.

## Rules that must always hold
1. Every ordering has each grave once, and keeps each style's graves together.
2. The tree permits every such ordering, and no other.
3. The count is exact, with an ordering and its reversal counted as one. Each number from 1 to the count gives a different ordering.
4. A grave's positions are just those that it has in some ordering.
5. A reported conflict really has no ordering, and has one when any one of its styles is removed.
6. Nothing that's printed says which end is older.
7. A table that can't be understood is refused, with the line at fault. It's never guessed at.

# Notes

## Open questions about the spec
None.

## Rules that must always hold
1. Every ordering has each grave once, and keeps each kept style's graves together. The tree permits every such ordering, and no other.
2. The count is exact, with an ordering and its reversal counted as one. Each number from 1 to the count gives a different ordering.
3. A grave's positions are just those that it has in some ordering.
4. `--from` only chooses the end that each ordering is read from, so that the named grave is in the first half. If that grave is exactly in the middle of any ordering, it's refused. Any other grave that can lie on either side of the middle shows its true positions on both.
5. A reported conflict really has no ordering, and has one when any one of its styles is removed. It's the conflict that becomes solvable, since the whole table may hold another.
6. Nothing that's printed says which end is older.
7. A table that can't be understood, or that has one of the names that README.md reserves, is refused and never guessed at. The refusal names the line where the first faulty row begins, even if the fault is in its quotes. The one exception is a line that isn't UTF-8, which is reported before any other fault.
8. Each name in an answer can be read back exactly, and told from the names beside it and from a group's label.
9. Swapping a name's apostrophe or hyphen for its equal changes only how that name is printed.
10. A style is only set aside by `--without` or `--fit`, and never if `--keep` names it. None that `--fit` sets aside could be put back: each conflicts with the kept styles, and those have an ordering.
11. Every style is either kept or listed as set aside, and the answer is exactly that for the same graves with only the kept styles. The one exception is when the trusted styles conflict. The answer is then that for those alone, and the styles that `--fit` never tried aren't listed or mentioned.
12. Exit code 0 or 1 never hides an answer that was lost to a full disk or a closed output.

## Other rules
### The table
- The separator is the first comma, semicolon or tab that's outside quotes and isn't on a blank line. So a first heading such as `"Grave, no."` needs its quotes, even between semicolons.
- Names are trimmed, and can't hold a control character.
- A reserved name is matched like any other, apart from its case, so `GRAND  Total` is refused. The first heading names no grave or style, and may be a reserved word.
- A grave with no finds still counts. It may go anywhere that doesn't break a style's stretch.
- A second row of headings is any row that begins with the first heading, in any case, or whose second cell is `style` or `styles`.
- In a grid, every row has as many cells as the headings, and no grave or style appears twice. Blank rows, and blank columns with no heading, are skipped.
- In a list, a style's name can't hold a comma or a semicolon, since that may be two styles, and it can't be just dashes, which may mean no finds. A third heading, such as `count`, is refused.
- In a list, a row of one cell that holds a comma or a semicolon, such as `A;bead`, is refused, since it may have the wrong separator. For a grave with such a name and no finds, put the separator after it: `pit;2,`.
- Blank lines count toward a refusal's line number. A table with no graves has no line to name.

### The command line
- A style or a grave is written as it is, without the quotes that an answer may put around it. Whatever follows `--without` or `--keep` is taken for a style, and whatever follows `--from` for a grave, even if it begins with a dash.
- An ordering's number is only limited by how long a command line can be, which on Linux is about 131,000 digits.
- Whether `--from`'s grave can lie in the middle is judged by the kept styles. A table's only grave is in the middle. `--from` is refused if it's given twice, even for the same grave.
- A refusal prints nothing on standard output. Of several faults, the first in this order is refused: the form of the command line, the table, `--from`'s grave, a style of `--without`, a style of `--keep`, a style that's given to both, and `why`'s style. All of those are refused even if the kept styles conflict. If they don't, a grave in the middle comes next, and then an ordering's number that's out of range.

### The answers
- The tree and the orderings' numbers depend on the order of the graves in the table, and not on the order of the styles. Without `--from`, which way round they're printed comes from that order too, and means nothing.
- If `order` prints a conflict, there's no ordering, so what was set aside is listed with its graves.
- A grid's style that was never found counts as a style. `--fit` keeps it, and if `--without` names it, its last column is blank.
- Both numbers in `Set aside 1,511 of 5,000 styles.` have commas, as the graves and styles in the tree's first line do. Positions have none.

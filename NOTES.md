# Notes

## Open questions about the spec
None.

## Rules that must always hold
1. Every ordering has each grave once, and keeps each kept style's graves together.
2. The tree permits every such ordering, and no other.
3. The count is exact, with an ordering and its reversal counted as one. Each number from 1 to the count gives a different ordering.
4. A grave's positions are just those that it has in some ordering. With `--from`, each ordering is read from the end nearer to the named grave. A grave that can lie on either side of the middle then shows its true positions on both, and such a table isn't refused.
5. A reported conflict really has no ordering, and has one when any one of its styles is removed. It's the conflict that becomes solvable, since the whole table may hold another.
6. Nothing that's printed says which end is older.
7. A table that can't be understood is refused, with the line at fault. It's never guessed at.
8. A table with one of the names that README.md reserves is refused at its first faulty line. No other name is taken for one of those.
9. Each name in an answer can be read back exactly, and told from the names beside it and from a group's label.
10. No style that `--fit` sets aside could be put back: each conflicts with the kept styles, and those have an ordering.
11. Every style is either kept or listed as set aside, and the answer is exactly that for the same graves with only the kept styles. The one exception is when the trusted styles conflict. The answer is then that for those alone, and the styles that `--fit` never tried aren't listed or mentioned.
12. A style is only set aside by `--without` or `--fit`, and never if `--keep` names it. Without those two options, an answer says nothing of setting aside.
13. With `--from`, the named grave is always in the first half. One that's exactly in the middle of any ordering is refused.
14. `--from` only chooses the end to count from. It doesn't change which styles are kept, which ordering a number gives, or a conflict.
15. Swapping a name's apostrophe or hyphen for its equal changes only how that name is printed.
16. Exit code 0 or 1 never hides an answer that was lost to a full disk or a closed output.
17. The first faulty row is refused at the line where it begins, even if the fault is in its quotes. The one exception is a line that isn't UTF-8, which is reported before any other fault.

## Other rules
- A conflict is "small" when no style in it is spare. It needn't be the smallest in the table: a ring of 40 styles is reported whole, even if three later styles conflict too.
- Without `--from`, positions are counted from either end. So a grave that can be 2nd of 10 can also be 9th.
- No words are reserved beyond those in README.md, and the user doesn't name the layout. A table that meets one of README.md's limits is read with no warning.
- Names are trimmed, and can't hold a control character.
- A reserved name is matched like any other, apart from its case, so `GRAND  Total` is refused. The first heading names no grave or style, and may be a reserved word.
- A grave with no finds still counts. It may go anywhere that doesn't break a style's stretch.
- A doubtful mark, such as `?` in a grid or `bead?` in a list, is refused, since either reading could change the answer.
- Blank lines count toward a refusal's line number. A table with no graves has no line to name.
- The separator is the first comma, semicolon or tab that's outside quotes and isn't on a blank line. So a first heading such as `"Grave, no."` needs its quotes, even between semicolons.
- A second row of headings, as two joined tables have, is refused. That's any row that begins with the first heading, in any case, or whose second cell is `style` or `styles`.
- In a grid, every row has as many cells as the headings, and no grave or style appears twice. Blank rows, and blank columns with no heading, are skipped.
- In a list, a style's name can't hold a comma or a semicolon, since that may be two styles, and it can't be just dashes, which may mean no finds. A third heading, such as `count`, is refused.
- In a list, a row of one cell that holds a comma or a semicolon, such as `A;bead`, is refused, since it may have the wrong separator. For a grave with such a name and no finds, put the separator after it: `pit;2,`.
- In a list, a row of one cell that holds no separator, such as `A bead`, is a grave with no finds.
- A name such as `B and C` or `1 to 3` isn't quoted, even in a conflict's sentences. Each of the three graves there also begins a line of its own, which shows where its name ends.
- A name that only looks like a group's label, such as one with a no-break space or a soft hyphen inside it, isn't quoted.
- The tree and the orderings' numbers depend on the order of the graves in the table, and not on the order of the styles. Without `--from`, which way round they're printed comes from that order too, and means nothing.
- An ordering's number is only limited by how long a command line can be, which on Linux is about 131,000 digits.
- A style or a grave on the command line is written as it is, without the quotes that an answer may put around it. An answer prints it as the table has it. Whatever follows `--without` or `--keep` is taken for a style, and whatever follows `--from` for a grave, even if it begins with a dash.
- A refusal prints nothing on standard output, so an ordering's number that's out of range gets no list of what was set aside. `why` refuses a style that the table lacks even if the kept styles conflict.
- If `order` prints a conflict, there's no ordering, so what was set aside is listed with its graves.
- A grid's style that was never found counts as a style. `--fit` keeps it, and if `--without` names it, its last column is blank.
- Both numbers in `Set aside 1,511 of 5,000 styles.` have commas, as the graves and styles in the tree's first line do. Positions have none.
- Whether `--from`'s grave can lie in the middle is judged by the kept styles. A table's only grave is in the middle. `--from` is refused if it's given twice, even for the same grave.

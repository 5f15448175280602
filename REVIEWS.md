# Reviews

## 2027-01-09, of d652769 (after `--from`)
**No bug found.**

### What I tried
- About 49,000 random grids of up to 11 graves, with random `--without`, `--fit`, `--keep` and `--from`, against a brute-force model of my own. Counts, orderings, positions, the order of their rows, conflicts, `why`, refusals and what was set aside all agreed.
- Odd text: a byte-order mark, CR LF, bare CR, UTF-16, stray and unclosed quotes, accents, soft hyphens, a name of 3 MB, and names that look like options, paths or the tree's labels.
- A link, a pipe, a folder, closed input, a full disk, a table given twice, and the program's answers as its input.
- Tables of up to 10,000 graves in many shapes, one of 100,000 graves and one of 200,000 styles. None took over 4 s, except for conflicts of thousands of styles (see 6).
- Every example in README.md.

### For the owner to decide
Each of these follows README.md or NOTES.md, but could hurt a user. A `/` separates a table's rows. The list `grave,styles / A,bead / B,bead,pin / C,pin` has 1 ordering, and 2 and 3 start from it.

1. **`positions --from` doesn't always show one half, as its ticket asks.** This is the open question in NOTES.md. From A, `grave,styles / A,a / B,a,b / C,a,b / D,b,c / E,c` gives C `2-3`, where the ticket's rule gives `3-4`. The program's answer is the true one, since C is never 4th, so I'd keep it. It isn't rare: over half of my random answers from one end had a grave on both sides of the middle.
2. **Two slips get past the refusals that are meant for them,** and the count is 2 with no warning.
   - Joined lists, if the first has no final line break. `cat` then makes `grave,styles / A,bead / B,bead,pingrave,styles / C,pin`. The second headings aren't a row, so B loses `pin`, and gains the styles `pingrave` and `styles`. Should `style` and `styles` be refused anywhere in a list?
   - A wrong separator in a padded row. `C;pin` is refused, but `C;pin,` is a grave with no finds. NOTES.md offers that as the way to write such a name, but it's also how a spreadsheet saves a short row.
3. **Other slips in a list give no warning.** The count is 2 if the last row is `C,Pin`, `C pin`, `C,pin？` (a full-width mark), or `C,pi` (a file cut short). Should names that differ only by case get a warning?
4. **The limits in README.md give wrong answers with no warning.**
   - A count in a list can make up a conflict: `grave,styles / A,bead,3 / B,bead,1,pin,1 / C,pin,3` reports one among `bead`, `3` and `pin`.
   - The grid `grave,bead,pin / A,1,0 / B,1,1 / C,0,1` has 1 ordering, but 2 with the row `All,2,2` or `Total:,2,2`. Without its headings, it loses grave A. With graves as columns, it orders the styles. A column headed `pin?` is a style of its own, though a list refuses that name.
   - `grave,type / A,1 / B,1 / C,2` has 3 orderings, and 2 under `grave,style`.
5. **`--fit` can set aside sound styles and keep the faulty one,** as README.md shows for examples/disturbed.csv.
6. **A conflict needn't be small, and a huge one is slow.** A ring of 40 styles is reported whole, though three later styles conflict too. A ring of 10,000 takes 43 s, which no real cemetery is likely to meet.

## 2027-01-09, of c0d3223 (a second look at the same code)
**One small bug found.** No count, tree, ordering or position was wrong for the table as it was read.

### Bug: a conflict that can't be written is lost with no warning
- **Input:** `graves count examples/disturbed.csv > /dev/full`, which stands for a full disk. `why` does the same, and so does a closed standard output (`>&-`).
- **The right answer:** a message that the output couldn't be written, and an exit code other than 0 or 1. README.md gives 1 the meaning that a conflict was printed. An answer that isn't a conflict gets this right: with `--fit`, the same command says "The program couldn't write its standard output." and exits with 101.
- **What it did:** it printed no message and exited with 1, just as when the conflict is saved whole. With room for only 8,192 bytes, a conflict of 76,785 bytes was cut off in the middle of a row, again with no message and exit 1. It's small, since the table is unharmed and does conflict.

### What I tried
- 3,000 tables of 12 to 400 graves, beyond the reach of brute force, each built from a known tree and written as a grid or a list, with each separator. Trees, counts, positions, `--from`, and orderings numbered around 2^32, 2^64 and the count all agreed with that tree.
- Those of up to 130 graves again, with stray and missing finds, against a test for an ordering that uses no tree. About 2,400 conflicts, and `--fit` and `why`, all agreed.
- 60,000 damaged copies of the examples, with odd bytes and characters. None crashed it, and no refusal printed part of an answer.
- Shapes that might be slow: a tree 9,999 groups deep, 10,000 graves whose positions are full of gaps, conflicts of 2,000 styles that aren't plain rings, and 9,000 `--without` options. None took over 10 s.
- About 50 odd command lines, odd file names, a terminal as input, slow and non-blocking pipes, and output that fails partway.

### For the owner to decide
These are beside the six above, and are written the same way. "The list" is the one given there, which has 1 ordering.

7. **A list takes more things for styles or graves, with no warning.**
   - `NA`, which R writes for a blank, and a spreadsheet's `#N/A` are styles, though `n/a` is refused. Padding the list's short rows, as `A,bead,NA` and `C,pin,NA`, makes up a conflict.
   - An unquoted comma splits a name. `grave,styles / A,bead (blue, glass) / B,pin (red, glass) / C,comb` has 2 orderings and not 3, since A and B share the style `glass)`. Curly quotes around the name don't help. Should an unmatched bracket be refused?
   - A last line such as `Source: Smith 1998` is a grave with no finds, and the list's count is 2.
8. **Names that look the same can differ.** The list's count is 2 if B has `warrior's pin` and C has `warrior’s pin`, or if one `pin-1` has a non-breaking hyphen. Text that's pasted from a report can have either.
9. **A grid takes any numbers for finds.**
   - `grave,bead,pin,age / A,x,,30 / B,x,x, / C,,x,45` reports a conflict with the style `age`. README.md's limits don't mention columns of ages or depths.
   - Two rows of headings pass if the styles are numbered. `,beads,pins / grave,1,2 / A,x, / B,x,x / C,,x` gains a grave called `grave`, and has 2 orderings and not 1.
10. **Two refusals are hard to act on.**
    - An unclosed quote is blamed on the next line that has a quote, however far down. `grave,styles / A,bead / B,"bead,pin / C,pin / D,"pin"` names line 5, though the slip is on line 3.
    - A direction mark (U+200E) inside a name, as Hebrew or Arabic text may have, is refused as "a line break or another control character". It can't be seen, and other invisible characters are ignored.
11. **Sorting the rows can change what `--fit` keeps,** by its rule for ties. `grave,styles / A,a,c / B,a,b / C,b,c` sets `b` aside and puts A in the middle. With A's row last, it sets `c` aside and puts A at an end. Nothing says that a tie decided it.

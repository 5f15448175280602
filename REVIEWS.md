# Reviews

## 2027-01-09, of d652769 (after `--from`)
**No bug found.**

### What I tried
- About 49,000 random grids of up to 11 graves, with random `--without`, `--fit`, `--keep` and `--from`, against a brute-force model of my own. Counts, orderings, positions, the order of their rows, conflicts, `why`, refusals and what was set aside all agreed.
- Odd text: a byte-order mark, CR LF, bare CR, UTF-16, stray and unclosed quotes, accents, soft hyphens, a name of 3 MB, and names that look like options, paths or the tree's labels.
- A link, a pipe, a folder, closed input, a full disk, a table given twice, and the program's answers as its input.
- Tables of up to 10,000 graves in many shapes, one of 100,000 graves and one of 200,000 styles. None took over 4 s, except for conflicts of thousands of styles (see 6).
- Every example in README.md.

### For the owner to decide
Each of these follows README.md or NOTES.md, but could hurt a user. A `/` separates a table's rows. The list `grave,styles / A,bead / B,bead,pin / C,pin` has 1 ordering, and 2 and 3 start from it.

1. **`positions --from` doesn't always show one half, as its ticket asks.** This is the open question in NOTES.md. From A, `grave,styles / A,a / B,a,b / C,a,b / D,b,c / E,c` gives C `2-3`, where the ticket's rule gives `3-4`. The program's answer is the true one, since C is never 4th, so I'd keep it. It isn't rare: over half of my random answers from one end had a grave on both sides of the middle.
2. **Two slips get past the refusals that are meant for them,** and the count is 2 with no warning.
   - Joined lists, if the first has no final line break. `cat` then makes `grave,styles / A,bead / B,bead,pingrave,styles / C,pin`. The second headings aren't a row, so B loses `pin`, and gains the styles `pingrave` and `styles`. Should `style` and `styles` be refused anywhere in a list?
   - A wrong separator in a padded row. `C;pin` is refused, but `C;pin,` is a grave with no finds. NOTES.md offers that as the way to write such a name, but it's also how a spreadsheet saves a short row.
3. **Other slips in a list give no warning.** The count is 2 if the last row is `C,Pin`, `C pin`, `C,pin？` (a full-width mark), or `C,pi` (a file cut short). Should names that differ only by case get a warning?
4. **The limits in README.md give wrong answers with no warning.**
   - A count in a list can make up a conflict: `grave,styles / A,bead,3 / B,bead,1,pin,1 / C,pin,3` reports one among `bead`, `3` and `pin`.
   - The grid `grave,bead,pin / A,1,0 / B,1,1 / C,0,1` has 1 ordering, but 2 with the row `All,2,2` or `Total:,2,2`. Without its headings, it loses grave A. With graves as columns, it orders the styles. A column headed `pin?` is a style of its own, though a list refuses that name.
   - `grave,type / A,1 / B,1 / C,2` has 3 orderings, and 2 under `grave,style`.
5. **`--fit` can set aside sound styles and keep the faulty one,** as README.md shows for examples/disturbed.csv.
6. **A conflict needn't be small, and a huge one is slow.** A ring of 40 styles is reported whole, though three later styles conflict too. A ring of 10,000 takes 43 s, which no real cemetery is likely to meet.

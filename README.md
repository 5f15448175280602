# Graves in Order of Fashion

If each style of object came into use, lasted a while and disappeared, then graves can be put in an order that keeps every style in one unbroken stretch. This command counts those orderings, and shows which groups of graves can still be reversed or shuffled. An ordering and its reversal count as one, and it never says which end is older.

Build it with `stet build`, and copy tmp/main to a folder on your PATH as `graves`.

| Command | What it prints |
|-|-|
| `graves tree TABLE` | the groups that may be shuffled or only reversed, and the count |
| `graves count TABLE` | just the count, exactly, however large |
| `graves order TABLE NUMBER` | one ordering, numbered from 1 to the count. Number 1 is the tree as it's printed |
| `graves positions TABLE` | the positions that each grave can have, counted from either end, or [from one](#counting-from-one-end) |
| `graves why TABLE STYLE` | whether that style fits with the kept ones, or else a conflict that shows why not |

If there's no ordering, each of them prints a conflict instead, and exits with 1. A faulty table or command line exits with 2. If any of an answer or a conflict can't be written, as on a full disk, the command says so and exits with 101. A reader that stops early, such as `head`, ends it quietly. Real tables nearly always conflict, so see [Setting styles aside](#setting-styles-aside).

In an answer, a name that holds a comma or begins with a double quote is put in double quotes, and each double quote inside it is doubled. So `"bead, blue", pin` is two styles. A name that's exactly `[may be shuffled]` or `[may only be reversed]` is put in double quotes too, so that it isn't taken for a group.

## The table
TABLE is a UTF-8 file, or `-` for standard input, with cells separated by commas, semicolons or tabs. Its first row has the headings, and every other row begins with a grave's name. It can be:
- **A grid,** such as examples/hillside.csv, with a column for each style. `x`, `yes` or a count above 0 means that the style was found. A blank, `0`, `-` or `no` means that it wasn't.
- **A list,** such as examples/disturbed.csv, whose second heading is `styles` or `style`. Each row names any number of styles, one to a cell, and a grave may have several rows. For a grave with no finds, leave the cell blank.

Names are equal if they differ only by invisible characters, by the kind or number of spaces between words, or by how an accent is encoded. `‘` and `’` equal `'`, and the hyphens U+2010 and U+2011 equal `-`, but other dashes don't. The same goes for a grid's marks, and for names on the command line. A name is printed as it first appears.

A doubtful find, such as `?` or `bead?`, is refused, and so is a second row of headings. So is a style in a list that has different numbers of `(` and `)`, since a separator may have split its name, as in `A,bead (blue, glass)`. So are these reserved names, in any case. The whole name has to match, so `Total 2` and `no rim` are ordinary names.
- `total`, `totals`, `grand total` and `sum`, for any grave or style. Leave totals out, or else change the name.
- `none`, `no`, `n/a` and `0`, for a style in a list. Leave the cell blank if nothing was found.

No other words are reserved, and the layout is told from the headings alone. So mind these limits, which give no warning:
- Any difference in spelling but those above, case included, makes another name. So `12a` and `12A` are two graves.
- Totals under another name, such as `All`, count as a grave or a style.
- The first row is always the headings, and graves are always rows.
- In a list, a count is taken for a style, so `A,bead,3` has the styles `bead` and `3`.
- In a list, `NA` and `#N/A` are styles, so export blanks as blanks.
- In a list, a separator outside round brackets still splits a name, so `A,bead, blue` has the styles `bead` and `blue`.
- In a list, a line such as `Source: Smith 1998` is a grave.
- In a grid, a column of ages or depths is a style, and a second row of numbered headings can pass for a grave.
- Numbered types under any heading but `style` or `styles` are counts of one style. Under `grave,type`, the rows `A,1` and `B,2` both have the style `type`.

## Examples
    $ graves tree examples/hillside.csv
    9 graves, 6 styles, 8 orderings
    An ordering and its reversal count as one. Either end may be the older.

    [may only be reversed]
    ├── G15
    ├── G7
    ├── [may be shuffled]
    │   ├── G18
    │   └── G24
    ├── G3
    ├── [may be shuffled]
    │   ├── [may be shuffled]
    │   │   ├── G12
    │   │   └── G30
    │   └── G31
    └── G21

A group's graves always stay together. Its branches may be shuffled into any order, or else only reversed as a whole, and each group inside it can be rearranged separately.

    $ graves positions examples/hillside.csv
    Positions are counted from either end, since either may be the older.

    grave  positions
    G15    1, 9
    G7     2, 8
    G18    3-4, 6-7
    G24    3-4, 6-7
    G3     5
    G12    2-4, 6-8
    G30    2-4, 6-8
    G31    2, 4, 6, 8
    G21    1, 9

One more find, a shield boss in G7, leaves no ordering:

    $ graves tree examples/disturbed.csv
    No ordering keeps these 3 styles together. Without any one of them, the others fit.

    style        graves
    spearhead    G3, G18, G24
    shield boss  G3, G7, G12, G30, G31
    amber bead   G7, G18, G24

    One of G3, G7 and G18 has to lie between the other two, but none can:
      G3 lacks what links G7 to G18: amber bead
      G7 lacks what links G3 to G18: spearhead
      G18 lacks what links G3 to G7: shield boss

No style in a conflict is spare, but the table may hold other conflicts, and smaller ones. Mend one of the styles or set it aside, and run it again.

## Counting from one end
`order` and `positions` take `--from GRAVE`, which counts from the end that's nearer to that grave. Either end may still be the older. The name is matched as the table's names are, so case matters.

`order` prints the same ordering for each number, turned round if the grave is in its second half. The positions of any styles that are set aside follow it. `positions` prints the positions that each grave has in those orderings, with the rows as in ordering 1:

    $ graves positions examples/hillside.csv --from G15
    Positions are counted from the end nearer to G15. Either end may be the older.

    grave  positions
    G15    1
    G7     2
    G18    3-4
    G24    3-4
    G3     5
    G12    6-8
    G30    6-8
    G31    6, 8
    G21    9

Here each grave keeps one half of its mirrored positions. But **a grave that can lie on either side of the middle shows its positions on both,** as one with no finds often does. The named grave is always in the first half.

It works with the options below, and doesn't change which styles are kept, or a conflict. These are refused, with exit code 2:
- A grave that the table lacks, even if the styles conflict.
- A grave that lies exactly in the middle of any ordering, such as G3 here, since neither end is then nearer.
- `--from` with another command, or given twice.

## Setting styles aside
Every command takes these options, which leave the table as it is.

| Option | What it does |
|-|-|
| `--without STYLE` | sets that style aside |
| `--fit` | takes the remaining styles in turn, keeps each one that has an ordering with all that are kept so far, and sets the others aside |
| `--keep STYLE` | names a style that you trust, which `--fit` starts with as kept |

`--fit` takes first the styles that are in the most graves. In a tie, it takes the one whose first grave is earlier in the table, then compares their second graves, and so on. So sorting the rows can change what `--fit` keeps. No style that it sets aside could be put back. But **it needn't set aside the fewest styles, or the faulty ones,** since one stray find of a common style can push out several sound styles. Here the stray shield boss pushes out two:

    $ graves count examples/disturbed.csv --fit
    16

    Set aside 2 of 6 styles.

    style          reason    graves
    saucer brooch  conflict  G7, G15
    amber bead     conflict  G7, G18, G24

Trusting two other styles sets it aside instead:

    $ graves count examples/disturbed.csv --fit --keep spearhead --keep "amber bead"
    48

    Set aside 1 of 6 styles.

    style        reason    graves
    shield boss  conflict  G3, G7, G12, G30, G31

If the trusted styles conflict, the answer is a conflict of only those. `--fit` then tries no others, and only what `--without` names is set aside.

`--without` and `--keep` may be repeated. Each names one whole style, commas included, which is matched as the table's names are, so case matters. A style that the table lacks, a style that's given to both, and `--keep` without `--fit` are refused, with exit code 2. So is a faulty table, whatever is set aside.

The answer is that for every grave and just the kept styles, and may still be a conflict. With `--without` or `--fit`, it ends with what was set aside. The reason is `named` for `--without`, and `conflict` for `--fit`. After an ordering, the last column says where each style's graves lie in it, which helps to tell an heirloom from a missing find:

    $ graves order examples/disturbed.csv 1 --without "shield boss" | tail -n 4
    Set aside 1 of 6 styles.

    style        reason  positions
    shield boss  named   1, 4, 6-7, 9

`graves why` asks about one style, which may be kept or set aside. If it has an ordering with the kept styles, `why` says so, and exits with 0. If not, it prints the conflict that a table of the kept styles and this one would give, and exits with 1. If the kept styles conflict by themselves, it answers as the other commands do.

    $ graves why examples/disturbed.csv "silver pin" --fit | head -n 1
    silver pin fits with the kept styles.

## How sure it is
The proofs about answers start from the table and the options as they were read, and stop before an answer is put into words. They cover the runs that finish, so it's only tested that the program doesn't crash. What they mean by an ordering is in src/rules.stet, and what a tree permits is at the top of src/groups.stet.

**Proved, for every table.** Here an ordering has each grave once, and keeps each kept style's graves together.
- There's a tree exactly when there's an ordering, so no conflict is missed or made up.
- The tree permits every ordering, and no other order of the graves.
- The count is exact. Each number from 1 to the count gives an ordering, and any other number is refused. Every ordering has just one number, which it shares with its reversal.
- A grave's positions are just those that it has in some ordering. With `--from`, only the orderings that have the named grave in their first half count. That each grave gets one row, and the order of the rows, are only tested.
- `order --from` gives an ordering that has the named grave in its first half. That it's the same ordering as without `--from`, or its reversal, is proved of the step that turns it round, but only tested for the whole command.
- The program tells rightly whether `--from`'s grave is exactly in the middle of some ordering. That it then refuses that grave, and no other in the table, is only tested.
- A conflict names only styles that were handed to the search for one. That those are the kept styles, with the one that `why` asks about, is only tested.
- The styles that are set aside as `named` are just those that `--without` names. Without `--fit`, all the others are kept. With it, the trusted ones, which `--keep` names, always are.
- If the trusted styles have an ordering, `--fit` either keeps or sets aside each style, and those that it keeps have an ordering. If the trusted styles conflict, it keeps only them, and sets nothing aside.
- No style that `--fit` sets aside could be put back. It conflicts with kept styles that are trusted or whose turn came earlier, so it never gives way to a rarer style that you didn't trust.
- `why` only says that a style fits if it has an ordering with the kept ones.

**Proved of the exit code.** It's only 0 or 1 if, after the last printed line, Stet's runtime said that all of the output was written. It's only tested that the runtime notices a full disk or a closed output, and that the command then says so and exits with 101.

**Checked on every run that has a conflict.** The program stops if one of these checks fails. It's proved that the checks let no false conflict through, but only tested that they never stop the program.
- The conflict's styles have no ordering, and have one when any one of them is removed.
- The three lines that say what each grave lacks are true of those styles.

**Only tested.**
- Reading the table. Drawn grids and lists have to read as the cemetery that they describe, even with invisible characters in their cells. Those with a doubt, a reserved name, split brackets, a wrong separator or a second row of headings have to be refused at that line. Those with blank lines, cells of several lines and faulty quotes have to be refused where the first faulty row begins. Damaged ones have to be read as a separate, plain reader reads them, or be refused at the same line.
- The command line, and the printed words, numbers and names, including that they never call an end older. Drawn tables of up to seven graves go through every command, and what's printed is read back and compared with a model that tries every order. Names that are full of commas, quotes, spaces and a tree's labels have to be read back exactly, from columns that line up.
- Matching names. Drawn tables and options go through every command with their apostrophes and hyphens swapped for equal ones, and only the printing of those names may change.
- Finding the styles that the options or `why` name, handing the kept ones to each command in the table's order, and listing what was set aside, with its graves or positions. Drawn tables and options go through every command. A plain model chooses the styles, the answer has to be exactly that for a table of only those, and the list below it is read back.
- Finding the grave that `--from` names, and handing it to each command. Drawn tables, options and graves go through `order` and `positions`, and the answers are compared with the model's orderings, turned round.
- That ordering 1 is the tree as it's printed, and that the order of the styles doesn't change the tree.
- Tables of up to 10,000 graves, which take under a second, or a few seconds if they have as many styles, and a conflict of 5,000 styles, which takes 10 to 15 seconds. `--fit` takes a few seconds on 10,000 graves and 5,000 styles with a tenth of the finds missing.

# Graves in Order of Fashion

This command helps an excavator to put graves in order by the objects that were found in them. If each style of object came into use, lasted a while and disappeared, then the graves have an ordering that keeps every style in one unbroken stretch. The command counts those orderings, and shows which groups of graves can still be reversed or shuffled. An ordering and its reversal count as one, and it never says which end is older.

## A first example
Build the command in this folder, and put it on your PATH as `graves`:

    stet build -o tmp/graves
    export PATH="$PWD/tmp:$PATH"

Each row of this table names a grave, and then the styles that were found in it:

    $ cat examples/hillside_list.csv
    grave,styles
    G3,spearhead,shield boss
    G7,saucer brooch,amber bead
    G12,shield boss,claw beaker,silver pin
    G15,saucer brooch
    G18,amber bead,spearhead
    G21,claw beaker
    G24,amber bead,spearhead
    G30,shield boss,claw beaker,silver pin
    G31,shield boss,claw beaker

`graves tree` shows all of its orderings at once:

    $ graves tree examples/hillside_list.csv
    9 graves, 6 styles, 8 orderings
    An ordering and its reversal count as one. Either end may be the older.

    [may only be reversed]
    ├── G15
    ├── G7
    ├── [may be shuffled]
    │   ├── G18
    │   └── G24
    ├── G3
    ├── [may be shuffled]
    │   ├── [may be shuffled]
    │   │   ├── G12
    │   │   └── G30
    │   └── G31
    └── G21

Read the graves from top to bottom to get one ordering. A group's graves always stay together. Its branches may be shuffled into any order, or else only reversed as a whole, and each group inside it can be rearranged separately. So G18 and G24 lie between G7 and G3, but the finds can't tell which of the two comes first.

## If the styles conflict
Real tables nearly always have a conflict, since one heirloom or one missing find can leave no ordering. examples/disturbed.csv is the table above with one more find, a shield boss in G7. The command then names some styles that can't all be kept together:

    $ graves tree examples/disturbed.csv
    No ordering keeps these 3 styles together. Without any one of them, the others fit.

    style        graves
    spearhead    G3, G18, G24
    shield boss  G3, G7, G12, G30, G31
    amber bead   G7, G18, G24

    One of G3, G7 and G18 has to lie between the other two, but none can:
      G3 lacks what links G7 to G18: amber bead
      G7 lacks what links G3 to G18: spearhead
      G18 lacks what links G3 to G7: shield boss

No style in a conflict is spare, but the table may hold other conflicts, and smaller ones. Check those finds against your records. Then either mend the table or set one of the styles aside with `--without`, and run the command again:

    $ graves count examples/disturbed.csv --without "shield boss"
    48

    Set aside 1 of 6 styles.

    style        reason  graves
    shield boss  named   G3, G7, G12, G30, G31

If there are too many conflicts to go through, `--fit` chooses which styles to set aside. It may blame sound ones, so read [Setting styles aside](#setting-styles-aside) first.

## The commands
| Command | What it prints |
|-|-|
| `graves tree TABLE` | the groups that may be shuffled or only reversed, and the count |
| `graves count TABLE` | just the count, exactly, however large |
| `graves order TABLE NUMBER` | one ordering, numbered from 1 to the count. Number 1 is the tree as it's printed |
| `graves positions TABLE` | the positions that each grave can have, counted from either end, or [from one](#counting-from-one-end) |
| `graves why TABLE STYLE` | whether that style fits with the kept ones, or else a conflict that shows why not |

A grave that can be second from one end can also be second from the other, so `positions` shows both:

    $ graves positions examples/hillside_list.csv
    Positions are counted from either end, since either may be the older.

    grave  positions
    G15    1, 9
    G7     2, 8
    G18    3-4, 6-7
    G24    3-4, 6-7
    G3     5
    G12    2-4, 6-8
    G30    2-4, 6-8
    G31    2, 4, 6, 8
    G21    1, 9

If there's no ordering, each command prints a conflict instead, and exits with 1. If the table or the command line is faulty, it exits with 2. If any of an answer or a conflict can't be written, as on a full disk, it says so and exits with 101. A reader that stops early, such as `head`, ends it quietly.

## Setting styles aside
Every command takes these options, which leave the table as it is.

| Option | What it does |
|-|-|
| `--without STYLE` | sets that style aside |
| `--fit` | takes the remaining styles in turn, keeps each one that has an ordering with all that are kept so far, and sets the others aside |
| `--keep STYLE` | names a style that you trust, which `--fit` starts with as kept |

`--fit` takes first the styles that are in the most graves. In a tie, it takes the one whose first grave is earlier in the table, then compares their second graves, and so on. So sorting the rows can change what `--fit` keeps. No style that it sets aside could be put back. But **it needn't set aside the fewest styles, or the faulty ones,** since one stray find of a common style can push out several sound styles. Here the stray shield boss pushes out two:

    $ graves count examples/disturbed.csv --fit
    16

    Set aside 2 of 6 styles.

    style          reason    graves
    saucer brooch  conflict  G7, G15
    amber bead     conflict  G7, G18, G24

Trusting two other styles sets it aside instead:

    $ graves count examples/disturbed.csv --fit --keep spearhead --keep "amber bead"
    48

    Set aside 1 of 6 styles.

    style        reason    graves
    shield boss  conflict  G3, G7, G12, G30, G31

If the trusted styles conflict, the answer is a conflict of only those. `--fit` then tries no others, and only what `--without` names is set aside.

`--without` and `--keep` may be repeated. Each names one whole style, commas included, which is matched as the table's names are, so case matters. A style that the table lacks, a style that's given to both, and `--keep` without `--fit` are refused, with exit code 2. So is a faulty table, whatever is set aside.

The answer is that for every grave and just the kept styles, and may still be a conflict. With `--without` or `--fit`, it ends with what was set aside. The reason is `named` for `--without`, and `conflict` for `--fit`. After an ordering, the last column says where each style's graves lie in it, which helps to tell an heirloom from a missing find:

    $ graves order examples/disturbed.csv 1 --without "shield boss" | tail -n 4
    Set aside 1 of 6 styles.

    style        reason  positions
    shield boss  named   1, 4, 6-7, 9

`graves why` asks about one style, which may be kept or set aside. If it has an ordering with the kept styles, `why` says so, and exits with 0. If not, it prints the conflict that a table of the kept styles and this one would give, and exits with 1. If the kept styles conflict by themselves, it answers as the other commands do.

    $ graves why examples/disturbed.csv "silver pin" --fit | head -n 1
    silver pin fits with the kept styles.

## Counting from one end
`order` and `positions` take `--from GRAVE`, which counts from the end that's nearer to that grave. Either end may still be the older. The name is matched as the table's names are, so case matters.

`order` prints the same ordering for each number, turned round if the grave is in its second half. The positions of any styles that are set aside follow it. `positions` prints the positions that each grave has in those orderings, with the rows as in ordering 1:

    $ graves positions examples/hillside_list.csv --from G15
    Positions are counted from the end nearer to G15. Either end may be the older.

    grave  positions
    G15    1
    G7     2
    G18    3-4
    G24    3-4
    G3     5
    G12    6-8
    G30    6-8
    G31    6, 8
    G21    9

Here each grave keeps one half of its mirrored positions. But **a grave that can lie on either side of the middle shows its positions on both,** as one with no finds often does. The named grave is always in the first half.

It works with the options above, and doesn't change which styles are kept, or a conflict. These are refused, with exit code 2:
- A grave that the table lacks, even if the styles conflict.
- A grave that lies exactly in the middle of any ordering, such as G3 here, since neither end is then nearer.
- `--from` with another command, or given twice.

## The table
TABLE is a UTF-8 file, or `-` for standard input, with cells separated by commas, semicolons or tabs. Its first row has the headings, and every other row begins with a grave's name. It can be:
- **A grid,** such as examples/hillside.csv, with a column for each style. `x`, `yes` or a count above 0 means that the style was found. A blank, `0`, `-` or `no` means that it wasn't.
- **A list,** such as examples/hillside_list.csv, whose second heading is `styles` or `style`. Each row names any number of styles, one to a cell, and a grave may have several rows. For a grave with no finds, leave the cell blank.

Names are equal if they differ only by invisible characters, by the kind or number of spaces between words, or by how an accent is encoded. `‘` and `’` equal `'`, and the hyphens U+2010 and U+2011 equal `-`, but other dashes don't. The same goes for a grid's marks, and for names on the command line. A name is printed as it first appears.

A doubtful find, such as `?` or `bead?`, is refused, and so is a second row of headings. So is a style in a list that has different numbers of `(` and `)`, since a separator may have split its name, as in `A,bead (blue, glass)`. So are these reserved names, in any case. The whole name has to match, so `Total 2` and `no rim` are ordinary names.
- `total`, `totals`, `grand total` and `sum`, for any grave or style. Leave totals out, or else change the name.
- `none`, `no`, `n/a` and `0`, for a style in a list. Leave the cell blank if nothing was found.

In an answer, a name that holds a comma or begins with a double quote is put in double quotes, and each double quote inside it is doubled. So `"bead, blue", pin` is two styles. A name that's exactly `[may be shuffled]` or `[may only be reversed]` is put in double quotes too, so that it isn't taken for a group. No other name is quoted.

## Limits
Only the names above are reserved, and the layout is told from the headings alone. So mind these limits, which give no warning:
- Any difference in spelling but those above, case included, makes another name. So `12a` and `12A` are two graves.
- Totals under another name, such as `All`, count as a grave or a style.
- The first row is always the headings, and graves are always rows.
- In a list, a count is taken for a style, so `A,bead,3` has the styles `bead` and `3`.
- In a list, `NA` and `#N/A` are styles, so export blanks as blanks.
- In a list, a separator outside round brackets still splits a name, so `A,bead, blue` has the styles `bead` and `blue`.
- In a list, a line with no separator, such as `Source: Smith 1998` or `A bead`, is a grave with no finds.
- In a grid, a column of ages or depths is a style, and a second row of numbered headings can pass for a grave.
- Numbered types under any heading but `style` or `styles` are counts of one style. Under `grave,type`, the rows `A,1` and `B,2` both have the style `type`.

The largest tables that are tested have 10,000 graves. Those take under a second, or a few seconds with thousands of styles, even with `--fit`. A conflict of 5,000 styles takes 10 to 15 seconds.

## How sure it is
The proofs about answers start from the table and the options as they were read, and stop before an answer is put into words. They cover the runs that finish. What they mean by an ordering is in src/rules.stet, and what a tree permits is at the top of src/groups.stet.

**These are proved for every table.**
- There's a tree exactly when the kept styles have an ordering, so no conflict is missed or made up. The tree permits every ordering, and no other order of the graves.
- The count is exact. Each number from 1 to the count gives an ordering, and any other number is refused. Every ordering has just one number, which it shares with its reversal.
- A grave's positions are just those that it has in some ordering. With `--from`, only the orderings that have the named grave in their first half count, and `order` gives one of those.
- The styles that are set aside as `named` are just those that `--without` names. Without `--fit`, all the others are kept. With it, the trusted ones always are, and if they conflict, it keeps no more and sets no more aside.
- Otherwise `--fit` keeps or sets aside each style, and those that it keeps have an ordering. Each one that it sets aside conflicts with kept styles that are trusted or whose turn came earlier, so none could be put back.
- `why` only says that a style fits if it has an ordering with the kept ones.
- The exit code is only 0 or 1 if, after the last printed line, Stet's runtime said that all of the output was written.

**Each conflict is checked before it's printed.** Its styles have no ordering, they have one when any one of them is removed, and the three lines about what each grave lacks are true. It's proved that these checks let no false conflict through, and that a conflict names only styles that were handed to the search. The program stops if a check fails.

**The rest is only tested.**
- Reading a table and matching its names are tested on random tables, both sound and damaged, and against a separate, plain reader.
- The command line and the printed answers are tested on random tables of up to seven graves, by reading each answer back and comparing it with a model that tries every order. That includes finding the graves and styles that you name, handing the right styles to each command and to the search for a conflict, listing what was set aside, giving each grave one row in the right order, and never calling an end older.
- It's only tested that `--from` keeps each ordering's number, and that it refuses just the graves that can be exactly in the middle. The steps that turn an ordering round and that tell whether a grave can be in the middle are proved.
- It's only tested that ordering 1 is the tree as it's printed, and that the order of the styles doesn't change the tree.
- It's only tested that the program doesn't crash or fail its own checks, that it copes with large tables, and that it notices a full disk or a closed output and then exits with 101.

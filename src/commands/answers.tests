// What tree, count, order and positions print with no options, and what the help says.
import server/scenarios { CommandResult, run_command }
import ../main { commands, with_tool }
import ./samples { disturbed, hillside_list }

test "count reads a table from a file or from standard input" with scenarios {
  with_tool(() => {
    expect run_command("count hillside.csv") == CommandResult { stdout: "8\n" }
    expect run_command("count -", input: "grave,bead\nA,x\n") == CommandResult { stdout: "1\n" }
  })
}

test "tree prints the groups and the count" with scenarios {
  stdout = """
    9 graves, 6 styles, 8 orderings
    An ordering and its reversal count as one. Either end may be the older.

    [may only be reversed]
    ├── G15
    ├── G7
    ├── [may be shuffled]
    │   ├── G18
    │   └── G24
    ├── G3
    ├── [may be shuffled]
    │   ├── [may be shuffled]
    │   │   ├── G12
    │   │   └── G30
    │   └── G31
    └── G21

    """
  with_tool(() => {
    expect run_command("tree hillside.csv") == CommandResult { stdout }
    expect run_command("tree -", input: hillside_list) == CommandResult { stdout }
  })
}

test "a lone grave is a tree by itself" with scenarios {
  stdout = """
    1 grave, 1 style, 1 ordering
    An ordering and its reversal count as one. Either end may be the older.

    A

    """
  with_tool(() => {
    expect run_command("tree -", input: "grave,bead\nA,x\n") == CommandResult { stdout }
  })
}

test "order prints an ordering, with each grave's styles" with scenarios {
  stdout = """
    An ordering and its reversal count as one. Either end may be the older.

    position  grave  styles
           1  G15    saucer brooch
           2  G7     saucer brooch, amber bead
           3  G24    amber bead, spearhead
           4  G18    amber bead, spearhead
           5  G3     spearhead, shield boss
           6  G31    shield boss, claw beaker
           7  G12    shield boss, claw beaker, silver pin
           8  G30    shield boss, claw beaker, silver pin
           9  G21    claw beaker

    """
  with_tool(() => {
    expect run_command("order hillside.csv 4") == CommandResult { stdout }
  })
}

test "positions counts from either end" with scenarios {
  stdout = """
    Positions are counted from either end, since either may be the older.

    grave  positions
    G15    1, 9
    G7     2, 8
    G18    3-4, 6-7
    G24    3-4, 6-7
    G3     5
    G12    2-4, 6-8
    G30    2-4, 6-8
    G31    2, 4, 6, 8
    G21    1, 9

    """
  with_tool(() => {
    expect run_command("positions hillside.csv") == CommandResult { stdout }
  })
}

test "every command reports a conflict, and exits with 1" with scenarios {
  stdout = """
    No ordering keeps these 3 styles together. Without any one of them, the others fit.

    style        graves
    spearhead    G3, G18, G24
    shield boss  G3, G7, G12, G30, G31
    amber bead   G7, G18, G24

    One of G3, G7 and G18 has to lie between the other two, but none can:
      G3 lacks what links G7 to G18: amber bead
      G7 lacks what links G3 to G18: spearhead
      G18 lacks what links G3 to G7: shield boss

    """
  with_tool(() => {
    for command in commands {
      expect run_command(command, input: disturbed) == CommandResult { exit_code: 1, stdout }
    }
  })
}

test "the help doesn't say which end is older" with scenarios {
  with_tool(() => {
    help = run_command("--help").stdout.words().list().join(" ")
    expect help.contains("neither end is known to be the older") and help.count("old") == 1
  })
}

test "the help shows why, and each command's help shows the options" with scenarios {
  with_tool(() => {
    expect run_command("--help").stdout.contains("why TABLE STYLE")
    for command in ["", "tree", "count", "order", "positions", "why"] {
      help = run_command("{command} --help").stdout
      options = ["--without STYLE", "--fit", "--keep STYLE", "--from GRAVE"]
      expect options.all(option => help.contains(option))
    }
  })
}

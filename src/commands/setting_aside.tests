// Setting styles aside with --without, --fit and --keep, and asking why.
import server/scenarios { CommandResult, run_command }
import ../main { commands, with_tool }
import ./samples { disturbed, small_conflict, triangle }

// --without

test "a style that's set aside is left out of the answer, and listed below it" with scenarios {
  stdout = """
    48

    Set aside 1 of 6 styles.

    style        reason  graves
    shield boss  named   G3, G7, G12, G30, G31

    """
  with_tool(() => {
    options = "--without 'shield boss'"
    for command in ["count - {options}", "{options} count -", "count {options} - {options}"] {
      expect run_command(command, input: disturbed) == CommandResult { stdout }
    }
  })
}

test "below an ordering, a style that's set aside has its positions" with scenarios {
  stdout = """
    An ordering and its reversal count as one. Either end may be the older.

    position  grave  styles
           1  G3     spearhead
           2  G18    spearhead, amber bead
           3  G24    spearhead, amber bead
           4  G7     saucer brooch, amber bead
           5  G15    saucer brooch
           6  G12    claw beaker, silver pin
           7  G30    claw beaker, silver pin
           8  G21    claw beaker
           9  G31    claw beaker

    Set aside 1 of 6 styles.

    style        reason  positions
    shield boss  named   1, 4, 6-7, 9

    """
  with_tool(() => {
    expect run_command("order - 1 --without 'shield boss'", input: disturbed)
      == CommandResult { stdout }
  })
}

test "a style that's set aside and was never found has no positions" with scenarios {
  input = "\u{feff}grave\tbead\t\tpin\turn\r\nA\tYes\t\t0\t-\r\n\t\t\t\t\r\nB\t2\t\tX\tno\r\n"
    + "C\t\t\t1\t\r\n"
  stdout = """
    An ordering and its reversal count as one. Either end may be the older.

    position  grave  styles
           1  A      bead
           2  B      bead, pin
           3  C      pin

    Set aside 1 of 3 styles.

    style  reason  positions
    urn    named

    """
  with_tool(() => {
    expect run_command("order - 1 --without urn", input: input) == CommandResult { stdout }
  })
}

test "below any command's conflict, a style that's set aside has its graves" with scenarios {
  aside = """

    Set aside 1 of 6 styles.

    style       reason  graves
    silver pin  named   G12, G30

    """
  with_tool(() => {
    stdout = run_command("tree -", input: disturbed).stdout + aside
    for command in commands {
      expect run_command("{command} --without 'silver pin'", input: disturbed)
        == CommandResult { exit_code: 1, stdout }
    }
  })
}

test "every grave stays when a table's only style is set aside" with scenarios {
  stdout = """
    2 graves, 0 styles, 1 ordering
    An ordering and its reversal count as one. Either end may be the older.

    [may be shuffled]
    ├── A
    └── B

    Set aside 1 of 1 style.

    style  reason  graves
    -ware  named   B

    """
  with_tool(() => {
    expect run_command("tree - --without -ware", input: "grave,styles\nA,\nB,-ware\n")
      == CommandResult { stdout }
  })
}

// --fit and --keep

test "--fit sets aside what conflicts with the commoner styles" with scenarios {
  stdout = """
    9 graves, 3 styles, 24 orderings
    An ordering and its reversal count as one. Either end may be the older.

    [may be shuffled]
    ├── [may only be reversed]
    │   ├── [may be shuffled]
    │   │   ├── G18
    │   │   └── G24
    │   ├── G3
    │   ├── G7
    │   ├── [may be shuffled]
    │   │   ├── G12
    │   │   ├── G30
    │   │   └── G31
    │   └── G21
    └── G15

    Set aside 3 of 6 styles.

    style          reason    graves
    saucer brooch  conflict  G7, G15
    amber bead     conflict  G7, G18, G24
    silver pin     named     G12, G30

    """
  with_tool(() => {
    expect run_command("tree - --without 'silver pin' --fit", input: disturbed)
      == CommandResult { stdout }
  })
}

test "--fit breaks a tie by the graves, and not by the columns" with scenarios {
  stdout = """
    Positions are counted from either end, since either may be the older.

    grave           positions
    "Pit 3, north"  1-4
    A               2-3
    C               1-4
    D               1, 4

    Set aside 1 of 4 styles.

    style         reason    graves
    "bead, blue"  conflict  "Pit 3, north", C

    """
  with_tool(() => {
    expect run_command("positions - --fit", input: triangle) == CommandResult { stdout }
  })
}

test "--fit says so if it sets nothing aside" with scenarios {
  with_tool(() => {
    expect run_command("count hillside.csv --fit")
      == CommandResult { stdout: "8\n\nSet aside 0 of 6 styles.\n" }
    expect run_command("count - --fit", input: "grave,styles\nA,\n")
      == CommandResult { stdout: "1\n\nSet aside 0 of 0 styles.\n" }

    no_finds = List.filled_by(22, at => "G{at + 1},\n").join("")
    expect run_command("count - --fit", input: "grave,styles\n{no_finds}")
      == CommandResult { stdout: "562000363888803840000\n\nSet aside 0 of 0 styles.\n" }
  })
}

test "--fit starts with the styles that --keep names" with scenarios {
  stdout = """
    48

    Set aside 1 of 6 styles.

    style        reason    graves
    shield boss  conflict  G3, G7, G12, G30, G31

    """
  command = "count - --fit --keep spearhead --keep 'amber bead'" + each("", " --keep spearhead")
  with_tool(() => {
    expect run_command(command, input: disturbed) == CommandResult { stdout }
  })
}

test "if the trusted styles conflict, just what --without names is set aside" with scenarios {
  stdout = """
    No ordering keeps these 3 styles together. Without any one of them, the others fit.

    style         graves
    "bead, blue"  "Pit 3, north", C
    urn           A, C
    pin           A, "Pit 3, north"

    One of A, "Pit 3, north" and C has to lie between the other two, but none can:
      A lacks what links "Pit 3, north" to C: "bead, blue"
      "Pit 3, north" lacks what links A to C: urn
      C lacks what links A to "Pit 3, north": pin

    Set aside 1 of 4 styles.

    style  reason  graves
    axe    named   D

    """
  options = "--without axe --fit --keep pin --keep 'bead, blue' --keep urn"
  with_tool(() => {
    for command in commands {
      expect run_command("{command} {options}", input: triangle)
        == CommandResult { exit_code: 1, stdout }
    }
  })
}

test "a conflict of trusted styles is printed, even if earlier styles conflict too" with scenarios {
  with_tool(() => {
    trusted = run_command("count -", input: "grave,styles\nA,u,v\nB,v,w\nC,u,w\n").stdout
    input = "grave,styles\nA,a,b,u,v\nB,b,c,v,w\nC,a,c,u,w\n"
    expect run_command("count - --fit --keep w --keep v --keep u", input: input)
      == CommandResult { exit_code: 1, stdout: trusted + "\nSet aside 0 of 6 styles.\n" }
  })
}

// why

test "why prints the conflict that a style has with the kept ones" with scenarios {
  stdout = """
    No ordering keeps these 3 styles together. Without any one of them, the others fit.

    style        graves
    spearhead    G3, G18, G24
    shield boss  G3, G7, G12, G30, G31
    amber bead   G7, G18, G24

    One of G3, G7 and G18 has to lie between the other two, but none can:
      G3 lacks what links G7 to G18: amber bead
      G7 lacks what links G3 to G18: spearhead
      G18 lacks what links G3 to G7: shield boss

    Set aside 2 of 6 styles.

    style          reason    graves
    saucer brooch  conflict  G7, G15
    amber bead     conflict  G7, G18, G24

    """
  with_tool(() => {
    expect run_command("why - 'amber bead' --fit", input: disturbed)
      == CommandResult { exit_code: 1, stdout }
  })
}

test "why says that a style fits, whether it's kept or set aside" with scenarios {
  stdout = """
    silver pin fits with the kept styles.

    Set aside 2 of 6 styles.

    style        reason  graves
    shield boss  named   G3, G7, G12, G30, G31
    silver pin   named   G12, G30

    """
  options = "--without 'silver pin' --without 'shield boss' --without 'silver pin'"
  with_tool(() => {
    expect run_command("why - 'silver pin' {options}", input: disturbed) == CommandResult { stdout }
    expect run_command("why hillside.csv ' silver  pin'")
      == CommandResult { stdout: "silver pin fits with the kept styles.\n" }
    expect run_command("why - '-ware, red'", input: "grave;-ware, red\nA;x\n")
      == CommandResult { stdout: "\"-ware, red\" fits with the kept styles.\n" }
  })
}

// With `a`, the first conflict in this table would be another one.
test "why answers as the other commands do if the kept styles conflict" with scenarios {
  input = "grave,styles\nA,a,b\nB,b,c\nC,a,c\nD,u,v\nE,v,w\nF,u,w\n"
  options = each("", "--without a", "--fit --keep b --keep c --keep u --keep v --keep w")
  with_tool(() => {
    outcome = run_command("why - a {options}", input: input)
    expect outcome.exit_code == 1 and outcome == run_command("tree - {options}", input: input)
  })
}

test "why prints the kept styles' conflict, even if its style has no part in it" with scenarios {
  stdout = """
    No ordering keeps these 3 styles together. Without any one of them, the others fit.

    style  graves
    bead   A, C
    pin    A, B
    axe    B, C

    One of A, B and C has to lie between the other two, but none can:
      A lacks what links B to C: axe
      B lacks what links A to C: bead
      C lacks what links A to B: pin

    """
  with_tool(() => {
    expect run_command("why - urn", input: small_conflict) == CommandResult { exit_code: 1, stdout }
  })
}

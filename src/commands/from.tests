// Counting from the end that's nearer to a grave, with --from.
import server/scenarios { CommandResult, run_command }
import ../main { from_commands, with_tool }
import ./samples { disturbed, hillside_list, ring }

test "--from turns an ordering round if the grave is in its second half" with scenarios {
  stdout = """
    An ordering and its reversal count as one. Either end may be the older.

    position  grave  styles
           1  G21    claw beaker
           2  G30    shield boss, claw beaker, silver pin
           3  G12    shield boss, claw beaker, silver pin
           4  G31    shield boss, claw beaker
           5  G3     spearhead, shield boss
           6  G24    spearhead, amber bead
           7  G18    spearhead, amber bead
           8  G7     saucer brooch, amber bead
           9  G15    saucer brooch

    """
  with_tool(() => {
    expect run_command("order - 3 --from G21", input: hillside_list) == CommandResult { stdout }
    expect run_command("--from G18 order hillside.csv 3") == run_command("order hillside.csv 3")
  })
}

test "with --from, a set-aside style's positions follow the turned ordering" with scenarios {
  stdout = """
    An ordering and its reversal count as one. Either end may be the older.

    position  grave           styles
           1  F               bead
           2  "Pit 3, north"  bead
           3  D               axe, bead
           4  C               pin, axe
           5  B               urn, pin
           6  A               urn

    Set aside 1 of 5 styles.

    style  reason  positions
    comb   named   1, 6

    """
  with_tool(() => {
    expect run_command("order - 1 --without comb --from D", input: ring) == CommandResult { stdout }
    expect run_command("order - 1 --without 'shield boss' --from G31", input: disturbed).stdout
      .ends_with("shield boss  named   1, 3-4, 6, 9\n")
  })
}

test "--from counts positions from the end that's nearer to the grave" with scenarios {
  stdout = """
    Positions are counted from the end nearer to G15. Either end may be the older.

    grave  positions
    G15    1
    G7     2
    G18    3-4
    G24    3-4
    G3     5
    G12    6-8
    G30    6-8
    G31    6, 8
    G21    9

    """
  with_tool(() => {
    expect run_command("positions - --from G15", input: hillside_list) == CommandResult { stdout }
  })
}

test "--from lists the rows of positions from the end that's nearer to the grave" with scenarios {
  stdout = """
    Positions are counted from the end nearer to G12. Either end may be the older.

    grave  positions
    G21    1
    G31    2, 4
    G30    2-4
    G12    2-4
    G3     5
    G24    6-7
    G18    6-7
    G7     8
    G15    9

    """
  with_tool(() => {
    expect run_command("positions - --from G12", input: hillside_list) == CommandResult { stdout }
  })
}

// One half of the mirrored positions would give B just 2, and D just 4.
test "with --from, a grave that can cross the middle has positions on both sides" with scenarios {
  stdout = """
    Positions are counted from the end nearer to A. Either end may be the older.

    grave  positions
    A      1-2
    B      2-3
    C      3-4
    D      1, 4

    """
  with_tool(() => {
    expect run_command("positions - --from A", input: "grave,styles\nA,a\nB,a,b\nC,b\nD,\n")
      == CommandResult { stdout }
  })
}

test "with --from, a group that's shuffled with the grave's own may go before it" with scenarios {
  input = "grave,styles\nA,bead\nB,bead,pin\nC,pin\nD,urn\nE,urn\nF,\n"
  stdout = """
    Positions are counted from the end nearer to A. Either end may be the older.

    grave  positions
    A      1-3
    B      2-4
    C      1, 3-5
    D      1-2, 4-6
    E      1-2, 4-6
    F      1, 4, 6

    """
  with_tool(() => {
    expect run_command("positions - --from A", input: input) == CommandResult { stdout }
  })
}

test "--from leaves a conflict as it is" with scenarios {
  options = each("", "--without 'silver pin'") + each(" --from G15", " --from G3")
  with_tool(() => {
    for command in from_commands {
      outcome = run_command("{command} {options}", input: disturbed)
      expect outcome.exit_code == 1
      expect outcome == run_command("{command} {options.cut_text(" --from").0}", input: disturbed)
    }
  })
}

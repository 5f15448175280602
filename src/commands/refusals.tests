// What's refused with exit code 2, and some near misses that aren't.
import server/scenarios { CommandResult, run_command }
import ../main { check_refusal, commands, from_commands, with_tool }
import ./samples { disturbed, hillside, hillside_list, small_conflict }

// Faulty tables

test "a missing or faulty table exits with 2" with scenarios {
  with_tool(() => {
    expect run_command("count x")
      == CommandResult { exit_code: 2, stderr: "graves: \"x\": no such file or folder\n" }
    expect run_command("count -", input: "")
      == CommandResult { exit_code: 2, stderr: "graves: the table is empty\n" }
    expect run_command("count -", input: "grave,bead\n,x")
      == CommandResult { exit_code: 2, stderr: "graves: line 2: a grave has no name\n" }
  })
}

test "an unclosed quote is refused at its own row, and not at the next quote" with scenarios {
  message = "there's text after a cell's closing quote"
  with_tool(() => {
    check_refusal("grave,styles\nA,bead\nB,\"bead,pin\nC,pin\nD,\"pin\"\n", "line 3: {message}")
    check_refusal("grave,styles\nA,bead\n\nB,\"bead,pin\nC,pin\nD,\"pin\"\n", "line 4: {message}")
  })
}

test "every command refuses a row or a column of totals" with scenarios {
  advice = "looks like a total, so leave totals out, or else change the name"
  with_tool(() => {
    check_refusal(
      "grave,bead,pin,urn,axe\nA,1,0,0,0\nB,1,1,0,0\nC,0,1,1,0\nD,0,0,1,1\nE,0,0,0,1\n"
        + "Total,2,2,2,2\n",
      "line 7: \"Total\" {advice}",
    )
    check_refusal(
      "\nRow Labels;bead;pin;GRAND  Total\nA;1;;1\nB;1;1;2\nC;;1;1\nD;;;0\nSum;2;2;4\n",
      "line 2: \"GRAND  Total\" {advice}",
    )
  })
}

test "every command refuses a list's word for no finds" with scenarios {
  advice = "isn't a style, so leave the cell blank if nothing was found"
  with_tool(() => {
    check_refusal("grave,styles\nA,none\nB,bead\nC,bead\nD,none\n", "line 2: \"none\" {advice}")
    check_refusal(
      "grave,styles\nA,bead\nB,bead,10\nC,N/A\nD,0\ntotals,3\n",
      "line 4: \"N/A\" {advice}",
    )
  })
}

test "blank cells, other numbers and names that aren't reserved are read" with scenarios {
  with_tool(() => {
    expect run_command("count -", input: "grave,styles\nA,\nB,bead\nC,bead\nD,\n")
      == CommandResult { stdout: "6\n" }
    input = "grave,styles\n0,1\nTotal 2,1,no rim\nnone,no rim,10\nSummit,10\n"
    expect run_command("count -", input: input) == CommandResult { stdout: "1\n" }
  })
}

test "every command refuses a list's style that's split inside its brackets" with scenarios {
  advice = "has an unmatched bracket, so a separator may have split the name"
  with_tool(() => {
    check_refusal(
      "grave,styles\nA,bead (blue, glass)\nB,pin (red, glass)\nC,comb\n",
      "line 2: \"bead (blue\" {advice}",
    )
    check_refusal(
      "grave,styles\n1),comb (bone)\nA,bead (blue, glass)\nB,pin (red, glass)\nC,pin?\n",
      "line 3: \"bead (blue\" {advice}",
    )
  })
}

test "a grave's unmatched bracket, and a style's matched or square ones, are read" with scenarios {
  input = "grave,styles\n1),bead (blue (dark))\n2),bead (blue (dark)),pin [red\n3),pin [red\n"
  with_tool(() => {
    expect run_command("count -", input: input) == CommandResult { stdout: "1\n" }
  })
}

// Faulty command lines

test "a number that has no ordering exits with 2" with scenarios {
  with_tool(() => {
    for number in ["0", "9", "1".repeat(6000)] {
      expect run_command("order hillside.csv {number}") == CommandResult {
        exit_code: 2,
        stderr: "graves: the orderings are numbered from 1 to 8\n",
      }
    }

    for number in ["", "-1", "1.5", "first"] {
      outcome = run_command("order hillside.csv {number}")
      expect outcome.exit_code == 2 and outcome.stdout == ""
    }
  })
}

test "a faulty table or number is still refused, whatever is set aside" with scenarios {
  with_tool(() => {
    expect run_command("count - --without pin", input: "grave,bead,pin\nA,x,?\n") == CommandResult {
      exit_code: 2,
      stderr: "graves: line 2: under pin, expected x, a count or a blank, but found \"?\"\n",
    }

    expect run_command("order - 49 --without 'shield boss'", input: disturbed)
      == CommandResult { exit_code: 2, stderr: "graves: the orderings are numbered from 1 to 48\n" }
    expect run_command("order - 3 --fit", input: "grave,styles\nA,bead\nB,bead\nC,\n")
      == CommandResult { exit_code: 2, stderr: "graves: the orderings are numbered from 1 to 2\n" }
  })
}

test "--keep is refused without --fit, or for a style that's also set aside" with scenarios {
  (options, message) = each(
    ("--keep spearhead", "--keep needs --fit (see --help)"),
    (
      "--fit --keep spearhead --keep 'amber  bead ' --without 'amber bead'",
      "\"amber bead\" is given to both --without and --keep",
    ),
  )
  with_tool(() => {
    for command in commands {
      expect run_command("{command} {options}", input: disturbed)
        == CommandResult { exit_code: 2, stderr: "graves: {message}\n" }
    }
  })
}

test "--without and --keep refuse a style that the table lacks" with scenarios {
  name = each("Spearhead", "spear", "spearhead,silver pin", "\"spearhead\"", "G3", "")
  option = each("--without", "--fit --keep")
  with_tool(() => {
    for command in commands {
      expect run_command("{command} {option} '{name}'", input: disturbed)
        == CommandResult { exit_code: 2, stderr: "graves: the table has no style \"{name}\"\n" }
    }
  })
}

test "why refuses a style that the table lacks, even if the kept ones conflict" with scenarios {
  with_tool(() => {
    expect run_command("why - Spearhead {each("", "--fit")}", input: disturbed)
      == CommandResult { exit_code: 2, stderr: "graves: the table has no style \"Spearhead\"\n" }
    expect run_command("why - comb", input: small_conflict)
      == CommandResult { exit_code: 2, stderr: "graves: the table has no style \"comb\"\n" }
  })
}

test "--from is refused with another command, or if it's given twice" with scenarios {
  with_tool(() => {
    for command in ["tree -", "count -", "why - spearhead"] {
      expect run_command("{command} --from G15", input: disturbed) == CommandResult {
        exit_code: 2,
        stderr: "graves: --from only goes with order or positions (see --help)\n",
      }
    }

    for command in from_commands {
      for line in ["{command} --from G15 --from G21", "--from G15 {command} --from G15"] {
        expect run_command(line, input: hillside)
          == CommandResult { exit_code: 2, stderr: "graves: --from was given twice (see --help)\n" }
      }
    }

    expect run_command("count hillside.csv --fit --fit") == run_command("count hillside.csv --fit")
  })
}

test "--from refuses a grave that the table lacks, even if the styles conflict" with scenarios {
  name = each("g15", "G1", "spearhead", "\"G15\"", "--fit", "")
  with_tool(() => {
    for command in from_commands {
      expect run_command("{command} --from '{name}'", input: disturbed)
        == CommandResult { exit_code: 2, stderr: "graves: the table has no grave \"{name}\"\n" }
    }
  })
}

test "--from refuses a grave that's in the middle of any ordering" with scenarios {
  // In the second table, B is only in the middle of ordering 2.
  (input, name) = each(
    (hillside_list.utf8_lossy(), "G3"),
    ("grave,styles\nA,a\nB,a,b\nC,a,b\nD,b,c\nE,c\n", "B"),
    ("grave,styles\nA,\n", "A"),
  )
  stderr = "graves: \"{name}\" can lie exactly in the middle, so neither end is nearer\n"
  with_tool(() => {
    for command in from_commands {
      expect run_command("{command} --from {name}", input: input)
        == CommandResult { exit_code: 2, stderr }
    }
  })
}

// The order of the refusals

test "a faulty table is refused before a name on the command line" with scenarios {
  input = "grave,styles\nA,pin\nB,bead? (blue, glass)\n"
  message = "\"bead? (blue\" is doubtful, so either name the style or leave it out"
  with_tool(() => {
    expect run_command("order - 1 --from Z", input: input)
      == CommandResult { exit_code: 2, stderr: "graves: line 3: {message}\n" }
  })
}

test "of several faults in a command line, the same one is always refused" with scenarios {
  both = "--without 'silver pin' --fit --keep 'silver pin'"
  given_twice = "\"silver pin\" is given to both --without and --keep"
  (command, message) = each(
    ("order missing.csv 9 --keep k", "--keep needs --fit (see --help)"),
    ("order - 9 {both} --keep k --without w --from Z", "the table has no grave \"Z\""),
    ("order - 9 {both} --keep k --without w --without v", "the table has no style \"w\""),
    ("why - y {both} --keep k", "the table has no style \"k\""),
    ("why - y {both}", given_twice),
    ("order - 9 --from G3 {both}", given_twice),
    ("order - 9 --from G3", "\"G3\" can lie exactly in the middle, so neither end is nearer"),
    ("order - 9 --from G7", "the orderings are numbered from 1 to 8"),
  )
  with_tool(() => {
    expect run_command(command, input: hillside)
      == CommandResult { exit_code: 2, stderr: "graves: {message}\n" }
  })
}

test "a conflict is printed before an ordering's number is checked" with scenarios {
  with_tool(() => {
    outcome = run_command("order - 0", input: disturbed)
    expect outcome.exit_code == 1 and outcome == run_command("tree -", input: disturbed)
  })
}

// These tests run the real main on a simulated machine.
import server/scenarios { CommandResult, run_command }

const hillside: [u8] = embed "../examples/hillside.csv"

fn with_tool(scene: fn()) {
  scenarios.run(main, autostart: false, () => {
    scenarios.write_file("hillside.csv", hillside)
    scene()
  })
}

test "count reads a table from a file or from standard input" with scenarios {
  with_tool(() => {
    expect run_command("count hillside.csv") == CommandResult { stdout: "8\n" }
    expect run_command("count -", input: "grave,bead\nA,x\n") == CommandResult { stdout: "1\n" }
  })
}

test "tree prints the groups and the count" with scenarios {
  stdout = """
    9 graves, 6 styles, 8 orderings
    An ordering and its reversal count as one. Either end may be the older.

    [may only be reversed]
    ├── G15
    ├── G7
    ├── [may be shuffled]
    │   ├── G18
    │   └── G24
    ├── G3
    ├── [may be shuffled]
    │   ├── [may be shuffled]
    │   │   ├── G12
    │   │   └── G30
    │   └── G31
    └── G21

    """
  with_tool(() => {
    expect run_command("tree hillside.csv") == CommandResult { stdout }
  })
}

test "a lone grave is a tree by itself" with scenarios {
  stdout = """
    1 grave, 1 style, 1 ordering
    An ordering and its reversal count as one. Either end may be the older.

    A

    """
  with_tool(() => {
    expect run_command("tree -", input: "grave,bead\nA,x\n") == CommandResult { stdout }
  })
}

test "a conflict exits with 1" with scenarios {
  with_tool(() => {
    expect run_command("count -", input: "grave,styles\nA,bead,pin\nB,pin,urn\nC,urn,bead\n")
      == CommandResult { exit_code: 1, stdout: "No ordering keeps every style together.\n" }
  })
}

test "a missing or faulty table exits with 2" with scenarios {
  with_tool(() => {
    expect run_command("count x")
      == CommandResult { exit_code: 2, stderr: "graves: \"x\": no such file or folder\n" }
    expect run_command("count -", input: "")
      == CommandResult { exit_code: 2, stderr: "graves: the table is empty\n" }
    expect run_command("count -", input: "grave,bead\n,x")
      == CommandResult { exit_code: 2, stderr: "graves: line 2: a grave has no name\n" }
  })
}

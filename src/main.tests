// These tests run the real main on a simulated machine.
import server/scenarios { CommandResult, run_command }

fn with_tool(scene: fn()) {
  scenarios.run(main, autostart: false, files: [("two.csv", "grave,bead\nA,x\nB,x\n")], scene)
}

test "a table comes from a file or from standard input" with scenarios {
  with_tool(() => {
    expect run_command("two.csv") == CommandResult { stdout: "2 graves\n" }
    expect run_command("-", input: "grave,bead\nA,x\n") == CommandResult { stdout: "1 grave\n" }
  })
}

test "a missing or faulty table exits with 2" with scenarios {
  with_tool(() => {
    expect run_command("x")
      == CommandResult { exit_code: 2, stderr: "graves: \"x\": no such file or folder\n" }
    expect run_command("-", input: "")
      == CommandResult { exit_code: 2, stderr: "graves: the table is empty\n" }
    expect run_command("-", input: "grave,bead\n,x")
      == CommandResult { exit_code: 2, stderr: "graves: line 2: a grave has no name\n" }
  })
}

// Sets up the tests in commands/, which run the real main on a simulated machine. That folder has a
// file of exact examples for each subject, and drawn_tables.tests has the checks against the model.
import server/scenarios { CommandResult, run_command }
import ./commands/samples { hillside }

// Every command but `why`, which needs a style, and then those that take `--from`.
pub const commands: List<Text> = ["tree -", "count -", "order - 1", "positions -"]
pub const from_commands: List<Text> = ["order - 1", "positions -"]

pub fn with_tool(scene: fn()) {
  scenarios.run(main, autostart: false, () => {
    scenarios.write_file("hillside.csv", hillside)
    scene()
  })
}

// Expects each of `commands` to refuse the table with this message.
pub fn check_refusal(input: Str, message: Str) {
  for command in commands {
    expect run_command(command, input: input)
      == CommandResult { exit_code: 2, stderr: "graves: {message}\n" }
  }
}

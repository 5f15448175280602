// The command line. This is the only module that reads or prints.
import cli
import io
import system
import ./sheet

// Reads a table of graves and the styles found in them.
data Options { file: cli.FileOrDash }

Options is cli.Cli { file as "TABLE" }

const exit_bad_input: u8 = 2

fn refuse(message: Str) -> u8 {
  io.report(exit_bad_input, "graves: {system.unquoted_line(message)}")
}

fn main() -> u8 {
  options = cli.read<Options>("graves") catch e { return cli.report(e) }
  site = sheet.parse(io.reader_or_stdin(options.file.path()).read_all()) catch e {
    return match e {
      io.Error(reason) => refuse("{reason}")
      sheet.BadTable { line: some(line), message } => refuse("line {line}: {message}")
      sheet.BadTable { line: none, message } => refuse(message)
    }
  }

  Console.print("{site.graves.size.with_noun("grave", "graves")}")
  0
}

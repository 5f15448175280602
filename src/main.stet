// The command line. This is the only module that reads or prints.
import big { Nat }
import cli
import io
import system
import ./cemetery { Cemetery, Grave }
import ./conflict
import ./ends { End }
import ./groups
import ./names
import ./numbering
import ./positions
import ./report
import ./rules
import ./selection { Entry, Wishes }
import ./sheet

// Orders excavated graves so that each style keeps to one unbroken stretch.
// An ordering and its reversal count as one, and neither end is known to be the older.
// If there's no ordering, every command prints a set of conflicting styles, and exits with 1.
// TABLE is a CSV file, or - for standard input. Each row begins with a grave. Under the headings
// "grave,styles", the row then names its styles. Otherwise each heading is a style, marked with x.
// With --without or --fit, each answer is for the kept styles, and then lists those set aside.
// --fit needn't set aside the fewest styles, or the faulty ones.
data Options {
  command: Command,
  without: List<cli.AnyText>,  // set this style aside
  fit: Bool,  // set aside each style that conflicts with those kept, trying the commonest first
  keep: List<cli.AnyText>,  // have --fit start with this style as kept
  from: cli.AnyText?,  // have order or positions count from the end that's nearer to this grave
}
  where fit or keep.is_empty(), "--keep needs --fit",
    from is none or command is :order(_, _) | :positions(_),
    "--from only goes with order or positions"

Options is cli.Cli {
  command as "COMMAND", without as "--without STYLE", keep as "--keep STYLE", from as "--from GRAVE"
}

type Command =
  | tree(table: cli.FileOrDash)  // print the groups that may be shuffled or only reversed
  | count(table: cli.FileOrDash)  // print how many orderings there are
  | order(table: cli.FileOrDash, number: Number)  // print an ordering, from 1 to the count
  | positions(table: cli.FileOrDash)  // print the positions that each grave can have
  | why(table: cli.FileOrDash, style: cli.AnyText)  // say whether a style fits with the kept ones

Command is cli.Cli

// This isn't a Nat, since those are only parsed up to 5,000 digits, and a count can have more.
type Number = Text
  where not it.is_empty() and it.bytes.all(byte => byte.is_digit()), "expected only digits"

// Why the command line can't be carried out on this table.
data Refusal { message: Text }

// What kind of answer was printed.
type Answer = conflict | ordering(List<Grave>) | other

const exit_conflict: u8 = 1
const exit_bad_input: u8 = 2
const exit_lost_output: u8 = 101

fn Command.table(self) -> cli.FileOrDash {
  match self {
    :tree(table) | :count(table) | :order(table, _) | :positions(table) | :why(table, _) => table
  }
}

fn print(line: Str) { Console.print(line) }

fn Options.wishes(self, site: Cemetery) -> Wishes {
  without = Set.of(names.find_styles(site, @without.map(name => name.text())))
  trusted = Set.of(names.find_styles(site, @keep.map(name => name.text())))
  if trusted.intersection(without).keys().first() is some(at) {
    fail Refusal { message: "\"{site.styles[at].name}\" is given to both --without and --keep" }
  }

  Wishes { without, trusted, fit: @fit }
}

// Returns the exit code.
fn run(options: Options) -> u8 {
  site = sheet.parse(io.reader_or_stdin(options.command.table().path()).read_all())
  end: End = if options.from is some(name) {
    :nearer_to(names.find_grave(site, name.text()))
  } else {
    :either
  }

  entries = selection.choose(site, options.wishes(site))
  printed = print_answer(options.command, site, entries, end)
  if options.fit or not options.without.is_empty() {
    report.set_aside(site, entries, if printed is :ordering(order) { order } else { none }, print)
  }

  if printed is :conflict { exit_conflict } else { 0 }
}

fn print_answer(command: Command, whole: Cemetery, entries: [Entry], end: End) -> Answer {
  proved require end.is_among(whole.graves.size)

  // This comes first, so that an unknown style is refused even if the kept ones conflict.
  asked = if command is :why(_, name) { names.find_styles(whole, [name.text()])[0] } else { none }
  site = Cemetery { graves: whole.graves, styles: selection.kept(entries) }
  var tree = groups.build(site.graves.size, site.styles) else return print_conflict(site)
  if end is :nearer_to(anchor) and positions.can_be_in_the_middle(anchor, tree) {
    fail Refusal {
      message: "\"{site.graves[anchor]}\" can lie exactly in the middle, so neither end is nearer",
    }
  }

  match command {
    :tree(_) => report.tree(site, tree, print)
    :count(_) => report.count(site, tree, print)
    :order(_, digits) => {
      number = Nat.parse_decimal(digits, system.no_limit) else panic("a Number has only digits")
      var order = numbering.ordering(tree, number) else fail Refusal {
        message: "the orderings are numbered from 1 to {numbering.count(tree)}",
      }

      proof rules.a_reversal_is_an_ordering(order, site.graves.size, site.styles)
      order = ends.read_from(end, order)
      report.ordering(site, order, proof_only(end), print)
      return :ordering(order)
    }
    :positions(_) => {
      tree = ends.written_from(end, tree)
      report.possible_positions(site, tree, end, print)
    }
    :why(_, _) => {
      at = asked else panic("the style was looked up")
      wider = Cemetery { graves: site.graves, styles: selection.kept_with(entries, at) }
      if groups.build(wider.graves.size, wider.styles) is none { return print_conflict(wider) }
      report.fits(site, entries[at].style, print)
    }
  }

  :other
}

fn print_conflict(site: Cemetery) -> Answer {
  proved require not rules.is_solvable(site.graves.size, site.styles)

  report.conflicting_styles(site, conflict.find(site.graves.size, site.styles), print)
  :conflict
}

fn refuse(message: Str) -> u8 {
  io.report(exit_bad_input, "graves: {system.unquoted_line(message)}")
}

// Returns the exit code.
fn run_command_line() -> u8 {
  options = cli.read<Options>("graves", reject_repeats: true) catch e { return cli.report(e) }
  run(options) catch e {
    match e {
      io.Error(reason) => refuse("{reason}")
      sheet.BadTable { line: some(line), message } => refuse("line {line}: {message}")
      sheet.BadTable { line: none, message } => refuse(message)
      names.UnknownName { noun, name } => refuse("the table has no {noun} \"{name}\"")
      Refusal { message } => refuse(message)
    }
  }
}

fn main() -> u8 {
  // Exit code 0 or 1 means that every printed line was written.
  claim if result is 0 | 1 {
    after Console.print returned _ { Stdout.flush returned :done }
  }

  claim if result is 0 | 1 {
    after Console.line returned _ { Stdout.flush returned :done }
  }

  claim never uses Stdout except [Console.print, Console.line, Stdout.flush]

  code = run_command_line()

  // The runtime would only report lost output if the code were 0.
  if Stdout.flush() is :done { return code }
  io.report(exit_lost_output, "The program couldn't write its standard output.")
}

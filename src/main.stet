// The command line. This is the only module that reads or prints.
import big { Nat }
import cli
import io
import system
import ./cemetery { Cemetery, Grave }
import ./conflict
import ./ends { End }
import ./groups { Group }
import ./names
import ./numbering
import ./positions
import ./report
import ./rules
import ./selection { Entry, Wishes }
import ./sheet

// Orders excavated graves so that each style keeps to one unbroken stretch.
// An ordering and its reversal count as one, and neither end is known to be the older.
// If there's no ordering, every command prints a set of conflicting styles, and exits with 1.
// TABLE is a CSV file, or - for standard input. Each row begins with a grave. Under the headings
// "grave,styles", the row then names its styles. Otherwise each heading is a style, marked with x.
// With --without or --fit, each answer is for the kept styles, and then lists those set aside.
// --fit needn't set aside the fewest styles, or the faulty ones.
data Options {
  command: Command,
  without: List<cli.AnyText>,  // set this style aside
  fit: Bool,  // set aside each style that conflicts with those kept, trying the commonest first
  keep: List<cli.AnyText>,  // have --fit start with this style as kept
  from: cli.AnyText?,  // have order or positions count from the end that's nearer to this grave
}
  where fit or keep.is_empty(), "--keep needs --fit",
    from is none or command is :order(_, _) | :positions(_),
    "--from only goes with order or positions"

Options is cli.Cli {
  command as "COMMAND", without as "--without STYLE", keep as "--keep STYLE", from as "--from GRAVE"
}

type Command =
  | tree(table: cli.FileOrDash)  // print the groups that may be shuffled or only reversed
  | count(table: cli.FileOrDash)  // print how many orderings there are
  | order(table: cli.FileOrDash, number: Number)  // print an ordering, from 1 to the count
  | positions(table: cli.FileOrDash)  // print the positions that each grave can have
  | why(table: cli.FileOrDash, style: cli.AnyText)  // say whether a style fits with the kept ones

Command is cli.Cli

// This isn't a Nat, since those are only parsed up to 5,000 digits, and a count can have more.
type Number = Text
  where not it.is_empty() and it.bytes.all(byte => byte.is_digit()), "expected only digits"

// A command whose grave or style has been found in the table.
type Question = tree | count | order(Number, End) | positions(End) | why(style: Size)

// Why the command line can't be carried out on this table.
data Refusal { message: Text }

// What kind of answer was printed.
type Answer = conflict | ordering(List<Grave>) | other

const exit_conflict: u8 = 1
const exit_bad_input: u8 = 2
const exit_lost_output: u8 = 101

fn Command.table(self) -> cli.FileOrDash {
  match self {
    :tree(table) | :count(table) | :order(table, _) | :positions(table) | :why(table, _) => table
  }
}

fn print(line: Str) { Console.print(line) }

// Returns the exit code. It refuses the first fault that it comes to, so keep the steps in order:
// 1. `sheet.parse` refuses a faulty table.
// 2. `look_up` refuses a name. That needs no tree, so it's refused even if the styles conflict.
// 3. Unless they conflict, `print_answer` refuses an anchor in the middle, and then a number.
fn run(options: Options) -> u8 {
  site = sheet.parse(io.reader_or_stdin(options.command.table().path()).read_all())
  (question, wishes) = options.look_up(site)
  entries = selection.choose(site, wishes)
  printed = print_answer(question, site, entries)
  if options.fit or not options.without.is_empty() {
    report.set_aside(site, entries, if printed is :ordering(order) { order } else { none }, print)
  }

  if printed is :conflict { exit_conflict } else { 0 }
}

// Finds each of the command line's names in the table.
fn Options.look_up(self, site: Cemetery) -> (Question, Wishes) {
  end: End = if @from is some(name) {
    :nearer_to(names.find_grave(site, name.text()))
  } else {
    :either
  }

  without = Set.of(names.find_styles(site, @without.map(name => name.text())))
  trusted = Set.of(names.find_styles(site, @keep.map(name => name.text())))
  if trusted.intersection(without).keys().first() is some(at) {
    fail Refusal { message: "\"{site.styles[at].name}\" is given to both --without and --keep" }
  }

  question: Question = match @command {
    :tree(_) => :tree
    :count(_) => :count
    :order(_, number) => :order(number, end)
    :positions(_) => :positions(end)
    :why(_, name) => :why(names.find_styles(site, [name.text()])[0])
  }

  (question, Wishes { without, trusted, fit: @fit })
}

// If the kept styles conflict, that's the answer to every question.
fn print_answer(question: Question, whole: Cemetery, entries: [Entry]) -> Answer {
  proved require if question is :order(_, end) | :positions(end) { end.is_among(whole.graves.size) }

  site = Cemetery { graves: whole.graves, styles: selection.kept(entries) }
  tree = groups.build(site.graves.size, site.styles) else return print_conflict(site)
  match question {
    :tree => report.tree(site, tree, print)
    :count => report.count(site, tree, print)
    :order(number, end) => return print_ordering(site, tree, number, end)
    :positions(end) => print_positions(site, tree, end)
    :why(style) => return print_why(site, entries, style)
  }

  :other
}

fn print_ordering(site: Cemetery, tree: Group, number: Number, end: End) -> Answer {
  proved require tree.is_tree_for(site.graves.size, site.styles), end.is_among(site.graves.size)

  refuse_the_middle(site, tree, end)
  parsed = Nat.parse_decimal(number, system.no_limit) else panic("a Number has only digits")
  numbered = numbering.ordering(tree, parsed)
    else fail Refusal { message: "the orderings are numbered from 1 to {numbering.count(tree)}" }

  proof rules.a_reversal_is_an_ordering(numbered, site.graves.size, site.styles)
  order = ends.read_from(end, numbered)
  report.ordering(site, order, proof_only(end), print)
  :ordering(order)
}

fn print_positions(site: Cemetery, take tree: Group, end: End) {
  proved require tree.is_tree_for(site.graves.size, site.styles), end.is_among(site.graves.size)

  refuse_the_middle(site, tree, end)
  report.possible_positions(site, ends.written_from(end, tree), end, print)
}

fn refuse_the_middle(site: Cemetery, tree: Group, end: End) {
  proved require tree.covers(site.graves.size), end.is_among(site.graves.size)

  if end is :nearer_to(anchor) and positions.can_be_in_the_middle(anchor, tree) {
    fail Refusal {
      message: "\"{site.graves[anchor]}\" can lie exactly in the middle, so neither end is nearer",
    }
  }
}

// `site` has the kept styles, and `style` is an index in `entries`.
fn print_why(site: Cemetery, entries: [Entry], style: Size) -> Answer {
  proved require identical(site.styles, selection.kept(entries))

  wider = Cemetery { graves: site.graves, styles: selection.kept_with(entries, style) }
  if groups.build(wider.graves.size, wider.styles) is none { return print_conflict(wider) }
  report.fits(site, entries[style].style, print)
  :other
}

fn print_conflict(site: Cemetery) -> Answer {
  proved require not rules.is_solvable(site.graves.size, site.styles)

  report.conflicting_styles(site, conflict.find(site.graves.size, site.styles), print)
  :conflict
}

fn refuse(message: Str) -> u8 {
  io.report(exit_bad_input, "graves: {system.unquoted_line(message)}")
}

// Returns the exit code.
fn run_command_line() -> u8 {
  options = cli.read<Options>("graves", reject_repeats: true) catch e { return cli.report(e) }
  run(options) catch e {
    match e {
      io.Error(reason) => refuse("{reason}")
      sheet.BadTable { line: some(line), message } => refuse("line {line}: {message}")
      sheet.BadTable { line: none, message } => refuse(message)
      names.UnknownName { noun, name } => refuse("the table has no {noun} \"{name}\"")
      Refusal { message } => refuse(message)
    }
  }
}

fn main() -> u8 {
  // Exit code 0 or 1 means that every printed line was written.
  claim if result is 0 | 1 {
    after Console.print returned _ { Stdout.flush returned :done }
  }

  // Our own code never calls `Console.line`, but `cli.read` and `cli.report` can. So the last claim
  // has to allow it, and without this one, what they print wouldn't be covered.
  claim if result is 0 | 1 {
    after Console.line returned _ { Stdout.flush returned :done }
  }

  claim never uses Stdout except [Console.print, Console.line, Stdout.flush]

  code = run_command_line()

  // The runtime would only report lost output if the code were 0.
  if Stdout.flush() is :done { return code }
  io.report(exit_lost_output, "The program couldn't write its standard output.")
}

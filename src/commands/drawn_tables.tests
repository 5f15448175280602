// Runs the commands on drawn tables and options, and compares what they print with the model.
import random
import shlex
import server/scenarios { CommandResult, run_command }
import ../cemetery { Cemetery, Grave, Style }
import ../drawn { Table }
import ../main { commands, from_commands, with_tool }
import ../model { GraveCount }
import ../printout
import ../selection { Wishes }

// Returns what a command prints, which has to succeed.
fn answer(command: Str, table: Table) -> Text {
  outcome = run_command(command, input: table.text)
  expect outcome.exit_code == 0 and outcome.stderr == ""
  outcome.stdout
}

// With no options

// Runs every command on a table, and compares what they print with the model's orderings.
fn check_answers(table: Table) {
  site = table.site
  orderings = model.orderings(site.graves.size, site.styles)
  if orderings.is_empty() { return check_conflict(table) }

  expect answer("count -", table) == "{orderings.size}\n"
  expect printout.tree(answer("tree -", table), site, orderings.size)
    == model.valid_orders(site.graves.size, site.styles)
  expect printout.positions(answer("positions -", table), site)
    == model.seen_in(orderings, site.graves.size)

  expect printout.ordering(answer("order - 1", table), site)
    == printout.tree_graves(answer("tree -", table), site)

  // Each number takes a run, so of many orderings this tries the last and some that are spread out.
  var seen = Set<List<Size>>()
  for skipped in 0..orderings.size by 1 + orderings.size / 13 {
    order = printout.ordering(answer("order - {orderings.size - skipped}", table), site)
    ordering = if order <= order.reversed() { order } else { order.reversed() }
    expect orderings.has(ordering) and seen.add(ordering)
  }

  expect run_command("order - {orderings.size + 1}", input: table.text) == CommandResult {
    exit_code: 2,
    stderr: "graves: the orderings are numbered from 1 to {orderings.size}\n",
  }
}

fn check_conflict(table: Table) {
  stdout = run_command("tree -", input: table.text).stdout
  for command in commands {
    expect run_command(command, input: table.text) == CommandResult { exit_code: 1, stdout }
  }

  styles = printout.conflict(stdout, table.site)
  grave_count = table.site.graves.size
  expect model.valid_orders(grave_count, styles).is_empty()
  for at in 0..styles.size {
    expect not model.valid_orders(grave_count, styles[..at] + styles[at + 1..]).is_empty()
  }
}

test "a drawn table gets the model's answers" (seed: u64, grave_count: GraveCount) with scenarios {
  var rng = random.new(seed)
  site = drawn.site(edit rng, grave_count)
  with_tool(() => check_answers(drawn.table_for(edit rng, site)))
}

// Drawn tables seldom have a conflict of more than three styles, or groups as deep as these.
test "Tucker's conflicts, and groups inside groups, get the model's answers" with scenarios {
  styles = each(
    "01 12 23 34 45 56 60",
    "01 12 23 0124 1234",
    "01 12 23 124",
    "01 23 45 135",
    "01 0123 23 034",
    "56 456 3456 23456",
    "01 012 45 56 3456",
    "01 12 2345 3456 45",
  )
  var rng = random.new(1)
  site = drawn.named(edit rng, 7, model.styles_of(styles))
  with_tool(() => check_answers(drawn.table_for(edit rng, site)))
}

test "awkward names are read back exactly from every answer" (seed: u64) with scenarios {
  var rng = random.new(seed)
  (grave_count, styles) = each((1, "0"), (5, "01 12 012 34 2"), (5, "01 12 23 124"))
  site = drawn.awkwardly_named(edit rng, grave_count, model.styles_of(styles))
  with_tool(() => check_answers(drawn.grid(edit rng, site)))
}

// Setting styles aside

// Options for a table, with the styles that the model keeps and sets aside for them.
data Selection { options: Text, kept: List<Size>, aside: List<(Size, Text)> }

fn drawn_selection(edit rng: random.Rng, site: Cemetery) -> Selection {
  var wishes = drawn.wishes(edit rng, site.styles.size)
  if not wishes.without.is_empty() and rng.below(3) == 0 {
    wishes = Wishes { without: wishes.without, fit: false }
  }

  statuses = model.statuses(site.graves.size, site.styles, wishes)
  var aside = List<(Size, Text)>(), options = List<Text>()
  for at, style in site.styles {
    if wishes.without.has(at) { options.push(shlex.join(["--without", style.name])) }
    if wishes.trusted.has(at) { options.push(shlex.join(["--keep", style.name])) }
    if statuses[at] is :named { aside.push((at, "named")) }
    if statuses[at] is :conflict { aside.push((at, "conflict")) }
  }

  if wishes.fit { options.push("--fit") }
  rng.shuffle(edit options)
  Selection { options: options.join(" "), kept: model.kept_in(statuses), aside }
}

fn only(indexes: [Size], site: Cemetery) -> Cemetery {
  Cemetery { graves: site.graves, styles: indexes.sorted().map(at => copy site.styles[at]) }
}

// Runs a command with the options, and expects this answer and then what was set aside.
fn check_selected(
  command: Str,
  table: Table,
  chosen: Selection,
  expected: CommandResult,
  order: [Grave]?,
) {
  outcome = run_command("{command} {chosen.options}", input: table.text)
  expect outcome.exit_code == expected.exit_code and outcome.stderr == ""
  below = outcome.stdout.strip_prefix(expected.stdout) else panic("the answer is {outcome.stdout}")
  expect printout.set_aside(below, table.site, order) == chosen.aside
}

// Compares each command's answer with the one for a table that has only the kept styles.
fn check_selection(edit rng: random.Rng, table: Table) {
  chosen = drawn_selection(edit rng, table.site)
  kept = only(chosen.kept, table.site)
  input = drawn.exact(edit rng, kept)
  count = model.orderings(kept.graves.size, kept.styles).size
  for command in ["tree -", "count -", "positions -"] {
    check_selected(command, table, chosen, run_command(command, input: input), none)
  }

  numbered = "order - {1 + rng.below(max(count, 1))}"
  ordering = run_command(numbered, input: input)
  order = if count > 0 { printout.ordering(ordering.stdout, kept) } else { none }
  check_selected(numbered, table, chosen, ordering, order)

  for at, style in table.site.styles {
    wider = only(chosen.kept.filter(other => other != at) + [at], table.site)
    expected = if count == 0 {
      ordering
    } else if model.orderings(wider.graves.size, wider.styles).is_empty() {
      run_command("count -", input: drawn.exact(edit rng, wider))
    } else {
      is_quoted = printout.needs_quotes(style.name)
      name = if is_quoted { "\"" + style.name.replace("\"", "\"\"") + "\"" } else { style.name }
      CommandResult { stdout: "{name} fits with the kept styles.\n" }
    }

    check_selected(shlex.join(["why", "-", style.name]), table, chosen, expected, none)
  }
}

test "drawn options give the answers for the model's kept styles" (seed: u64) with scenarios {
  var rng = random.new(seed)
  grave_count = 1 + rng.below(6)
  site = drawn.site(edit rng, grave_count)
  with_tool(() => check_selection(edit rng, drawn.table_for(edit rng, site)))
}

test "drawn options work with awkward names and several conflicts" (seed: u64) with scenarios {
  var rng = random.new(seed)
  site = drawn.awkwardly_named(edit rng, 5, model.styles_of("34 12 124 01 23 02 04"))
  with_tool(() => check_selection(edit rng, drawn.grid(edit rng, site)))
}

// Counting from one end

// Counts from a drawn grave, and compares the answers with the model's and with those without it.
// It then adds the option to drawn ones, which have to keep the same styles as they do without it.
fn check_from(edit rng: random.Rng, table: Table) {
  chosen = drawn_selection(edit rng, table.site)
  site = only(chosen.kept, table.site)
  kept = Table { text: drawn.exact(edit rng, site), site }
  orderings = model.orderings(site.graves.size, site.styles)
  anchor = rng.below(site.graves.size)
  from = shlex.join(["--from", site.graves[anchor]])
  numbered = "order - {1 + rng.below(max(orderings.size, 1))}"

  orders = model.read_from(anchor, orderings) else {
    for command in [numbered, "positions -"] {
      outcome = run_command("{command} {from} {chosen.options}", input: table.text)
      expect outcome.exit_code == 2 and outcome.stdout == ""
      expect outcome.stderr.contains("\"{site.graves[anchor]}\" can lie exactly in the middle")
    }

    return
  }

  if orders.is_empty() {
    for command in [numbered, "positions -"] {
      check_selected(
        "{command} {from}",
        table,
        chosen,
        run_command(command, input: kept.text),
        none,
      )
    }

    return
  }

  stdout = answer("{numbered} {from}", kept)
  order = printout.ordering(stdout, site)
  expect model.read_from(anchor, [printout.ordering(answer(numbered, kept), site)]) == [order]
  check_selected("{numbered} {from}", table, chosen, CommandResult { stdout }, order)

  rows = answer("positions - {from}", kept)
  first = printout.ordering(answer("order - 1 {from}", kept), site)
  found = printout.positions_from(anchor, rows, site, first)
  expect found == model.seen_forward_in(orders, site.graves.size)
  check_halves(found, printout.positions(answer("positions -", kept), site), first)
  check_selected("positions - {from}", table, chosen, CommandResult { stdout: rows }, none)
}

// A grave that keeps to its side of the middle has just that half of its mirrored positions.
fn check_halves(found: [List<Int>], mirrored: [List<Int>], first: [Grave]) {
  for at, grave in first {
    is_low = 2 * (at + 1) < first.size + 1
    half = mirrored[grave].filter(position => if is_low {
      2 * position <= first.size + 1
    } else {
      2 * position >= first.size + 1
    })

    if found[grave].all(position => half.has(position)) { expect found[grave] == half }
  }
}

test "a drawn table gets the model's answers from one end" (seed: u64) with scenarios {
  var rng = random.new(seed)
  grave_count = 1 + rng.below(7)
  site = drawn.site(edit rng, grave_count)
  with_tool(() => check_from(edit rng, drawn.table_for(edit rng, site)))
}

test "a table of awkward names gets the model's answers from one end" (seed: u64) with scenarios {
  var rng = random.new(seed)
  site = drawn.awkwardly_named(edit rng, 6, model.styles_of("34 12 124 01 23 02 45"))
  with_tool(() => check_from(edit rng, drawn.grid(edit rng, site)))
}

// Matching names

// Returns a line for each command, with drawn options. Only the names depend on the site's names.
fn drawn_commands(seed: u64, site: Cemetery) -> List<Text> {
  var rng = random.new(seed)
  options = drawn_selection(edit rng, site).options
  from = shlex.join(["--from", site.graves[rng.below(site.graves.size)]])
  lines = commands
    + from_commands.map(command => "{command} {from}")
    + site.styles.map(style => shlex.join(["why", "-", style.name]))
  lines.map(line => "{line} {options}")
}

test "swapping apostrophes or hyphens only changes how names print" (seed: u64) with scenarios {
  var rng = random.new(seed)
  grave_count = 1 + rng.below(6)
  site = drawn.site(edit rng, grave_count)
  table = drawn.table_for(edit rng, site)
  input = drawn.retyped(edit rng, table.text)
  swapped = Cemetery {
    graves: table.site.graves.map(name => drawn.retyped(edit rng, name)),
    styles: table.site.styles.map(style => Style {
      ..style,
      name: drawn.retyped(edit rng, style.name),
    }),
  }

  swapped_commands = drawn_commands(seed, swapped)
  with_tool(() => {
    for at, command in drawn_commands(seed, table.site) {
      outcome = run_command(swapped_commands[at], input: input)
      expect run_command(command, input: table.text) == CommandResult {
        ..outcome,
        stdout: drawn.plainly_typed(outcome.stdout),
        stderr: drawn.plainly_typed(outcome.stderr),
      }
    }
  })
}

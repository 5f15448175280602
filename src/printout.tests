// Reads the program's answers as an excavator would. Every line has to be accounted for.
import unicode
import ./cemetery { Cemetery, Grave, Style }
import ./model

const direction_note = "An ordering and its reversal count as one. Either end may be the older."

// Returns the orders that a printed tree permits.
pub fn tree(text: Str, site: Cemetery, count: Int) -> List<List<Grave>> {
  lines = text.lines()
  graves = site.graves.size.with_noun("grave", "graves")
  styles = site.styles.size.with_noun("style", "styles")
  expect lines[0] == "{graves}, {styles}, {count} ordering{if count == 1 { "" } else { "s" }}"
  expect lines[1] == direction_note and lines[2] == ""
  orders_of(lines[3..].map(line => copy line), site).sorted()
}

// Returns a printed tree's graves, from top to bottom.
pub fn tree_graves(text: Str, site: Cemetery) -> List<Grave> {
  text.lines()[3..].filter_map(line => {
    label = line.cut_text("── ").1 else line
    if is_group(label) { none } else { grave_named(label, site) }
  })
}

fn is_group(label: Str) -> Bool { label is "[may be shuffled]" | "[may only be reversed]" }

// Reads a group's label, and the branches below it.
fn orders_of(lines: [Text], site: Cemetery) -> List<List<Grave>> {
  if lines.size == 1 { return [[grave_named(lines[0], site)]] }

  var branches = List<List<Text>>(), is_last = false
  for line in lines[1..] {
    if not is_last and (line.strip_prefix("├── ") else line.strip_prefix("└── ")) is some(label) {
      is_last = line.starts_with("└── ")
      branches.push([label])
    } else {
      inner = line.strip_prefix(if is_last { "    " } else { "│   " }) else panic("a stray line")
      branches[branches.size - 1].push(inner)
    }
  }

  expect is_last and is_group(lines[0])
  model.joined(branches.map(branch => orders_of(branch, site)), lines[0] == "[may be shuffled]")
}

pub fn ordering(text: Str, site: Cemetery) -> List<Grave> {
  lines = text.lines()
  expect lines[0] == direction_note and lines[1] == ""
  rows = table_rows(lines[2..], ["position", "grave", "styles"])
  List.filled_by(rows.size, at => {
    row = rows[at]
    grave = grave_named(row[1], site)
    found = site.styles.filter(style => style.graves.has(grave)).map(style => copy style.name)
    expect row[0] == "{at + 1}" and names_in(row[2]) == found
    grave
  })
}

// Returns each grave's positions one by one.
pub fn positions(text: Str, site: Cemetery) -> List<List<Int>> {
  lines = text.lines()
  expect lines[0] == "Positions are counted from either end, since either may be the older."
  positions_below(lines, site)
}

// Returns the same for an answer that counts from a grave, having checked the order of its rows.
pub fn positions_from(anchor: Grave, text: Str, site: Cemetery, order: [Grave]) -> List<List<Int>> {
  lines = text.lines()
  name = lines[0].strip_prefix("Positions are counted from the end nearer to ")
      ?.strip_suffix(". Either end may be the older.")
    else panic("the answer begins {lines[0]}")
  expect grave_named(name, site) == anchor
  rows = table_rows(lines[2..], ["grave", "positions"])
  expect rows.map(row => grave_named(row[0], site)) == order
  positions_below(lines, site)
}

fn positions_below(lines: [Str], site: Cemetery) -> List<List<Int>> {
  expect lines[1] == "" and lines.size == 3 + site.graves.size
  var by_grave = List.filled(site.graves.size, List<Int>())
  for row in table_rows(lines[2..], ["grave", "positions"]) {
    [name, spans] = row else panic("a row has two cells")
    by_grave[grave_named(name, site)].extend(positions_in(spans))
  }

  by_grave
}

// Reads runs such as "2, 5-7", which have to rise and to be joined.
fn positions_in(spans: Str) -> List<Int> {
  var found = List<Int>()
  if spans == "" { return found }
  for span in spans.split_text(", ") {
    (first, last) = span.cut('-')
    if found.last() is some(previous) { expect previous + 1 < number(first) }
    if last is some(digits) { expect number(first) < number(digits) }
    for position in number(first)..=number(last else first) { found.push(position) }
  }

  found
}

// Returns the index and the reason of each style that's listed below an answer, having checked its
// graves, or its positions if the answer was an ordering.
pub fn set_aside(text: Str, site: Cemetery, order: [Grave]?) -> List<(Size, Text)> {
  lines = text.lines()
  total = "{site.styles.size} style{if site.styles.size == 1 { "" } else { "s" }}"
  if text == "\nSet aside 0 of {total}.\n" { return [] }

  rows =
    table_rows(lines[3..], ["style", "reason", if order is none { "graves" } else { "positions" }])
  expect not rows.is_empty() and lines[..3] == ["", "Set aside {rows.size} of {total}.", ""]
  rows.map(row => {
    [name, reason, places] = row else panic("a row has three cells")
    style = style_named(name_in(name), site.styles)
    if order is some(graves) {
      expect positions_in(places).map(position => graves[position - 1])
        == graves.filter(grave => style.graves.has(grave))
    } else {
      expect names_in(places) == style.graves.list().map(grave => copy site.graves[grave])
    }

    (site.styles.find(style) else panic("the style is in the table"), reason)
  })
}

// Returns a printed conflict's styles, having checked all that it says about their graves.
pub fn conflict(text: Str, site: Cemetery) -> List<Style> {
  lines = text.lines()
  end = lines.size - 5
  styles = table_rows(lines[2..end], ["style", "graves"]).map(row => {
    [name, graves] = row else panic("a row has two cells")
    style = style_named(name_in(name), site.styles)
    expect names_in(graves) == style.graves.list().map(grave => copy site.graves[grave])
    style
  })

  verdict = "No ordering keeps these {styles.size} styles together."
  expect lines[0] == "{verdict} Without any one of them, the others fit."
  expect lines[1] == "" and lines[end] == ""

  [a, b, c] = lines[end + 2..].map(line => copy line.trim().cut_text(" lacks ").0)
    else panic("there are three chains")
  expect lines[end + 1] == "One of {a}, {b} and {c} has to lie between the other two, but none can:"
  for at, (avoided, from, to) in [(a, b, c), (b, a, c), (c, a, b)] {
    links = lines[end + 2 + at].strip_prefix("  {avoided} lacks what links {from} to {to}: ")
      else panic("a chain links the other two graves")
    chain = names_in(links).map(name => style_named(name, styles))
    expect chain.all(style => not style.graves.has(grave_named(avoided, site)))
    expect chain[0].graves.has(grave_named(from, site))
    expect every link in 1..chain.size { chain[link - 1].graves.has_any(chain[link].graves) }
    expect chain[chain.size - 1].graves.has(grave_named(to, site))
  }

  styles
}

// Returns the rows below the headings. It cuts them where the headings begin on a terminal, so the
// columns have to line up.
fn table_rows(lines: [Str], headings: [Str]) -> List<List<Text>> {
  expect lines[0].words().list() == headings
  starts = headings[1..].map(heading => lines[0].cut_text("  {heading}").0.size + 2)
  lines[1..].map(line => {
    var cells: List<Text> = List.filled(headings.size, ""), column = 0
    for char in line.chars {
      cells[starts.count(start => start <= column)].push_char(char)
      column += unicode.display_width("{char}")
    }

    for at in 1..cells.size {
      expect cells[at] == "" or (cells[at - 1].ends_with("  ") and not cells[at].starts_with(" "))
    }

    cells.map(cell => copy cell.trim())
  })
}

// Reads names that are separated by commas, with no knowledge of the table.
fn names_in(text: Str) -> List<Text> {
  var names = List<Text>(), rest = text
  while rest != "" {
    if not names.is_empty() {
      rest = rest.strip_prefix(", ") else panic("a stray comma or quote")
    }

    (name, after) = first_name(rest)
    names.push(name)
    rest = after
  }

  names
}

pub fn needs_quotes(name: Str) -> Bool { name.has(',') or name.starts_with("\"") or is_group(name) }

// Returns the name that a text begins with, and what follows it.
fn first_name(text: Str) -> (Text, Str) {
  var rest = text.strip_prefix("\"") else {
    end = text.find_or_end(',')
    expect not is_group(text[..end])
    return (text[..end], text[end..])
  }

  var name = ""
  loop {
    (piece, some(after)) = rest.cut('"') else panic("a quote isn't closed")
    name.add(piece)
    rest = after.strip_prefix("\"") else {
      expect needs_quotes(name)  // No other name is put in quotes.
      return (name, after)
    }

    name.push('"')
  }
}

fn name_in(text: Str) -> Text {
  [name] = names_in(text) else panic("{text} doesn't read as one name")
  name
}

fn number(digits: Str) -> Int { digits.to_int() else panic("{digits} isn't a number") }

fn grave_named(printed: Str, site: Cemetery) -> Grave {
  site.graves.find(name_in(printed)) else panic("there's no grave {printed}")
}

fn style_named(name: Str, styles: [Style]) -> Style {
  styles.first_where(style => style.name == name) else panic("there's no style {name}")
}

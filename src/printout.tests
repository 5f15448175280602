// Reads the program's answers as an excavator would. Every line has to be accounted for.
import ./cemetery { Cemetery, Grave, Style }
import ./model

const direction_note = "An ordering and its reversal count as one. Either end may be the older."

// Returns the orders that a printed tree permits.
pub fn tree(text: Str, site: Cemetery, count: Int) -> List<List<Grave>> {
  lines = text.lines()
  graves = site.graves.size.with_noun("grave", "graves")
  styles = site.styles.size.with_noun("style", "styles")
  expect lines[0] == "{graves}, {styles}, {count} ordering{if count == 1 { "" } else { "s" }}"
  expect lines[1] == direction_note and lines[2] == ""
  orders_of(lines[3..].map(line => copy line), site).sorted()
}

// Returns a printed tree's graves, from top to bottom.
pub fn tree_graves(text: Str, site: Cemetery) -> List<Grave> {
  text.lines()[3..].filter_map(line => site.graves.find(copy line.split_text("── ").last() else ""))
}

// Reads a group's label, and the branches below it.
fn orders_of(lines: [Text], site: Cemetery) -> List<List<Grave>> {
  if lines.size == 1 { return [[grave_named(lines[0], site)]] }

  var branches = List<List<Text>>(), is_last = false
  for line in lines[1..] {
    if not is_last and (line.strip_prefix("├── ") else line.strip_prefix("└── ")) is some(label) {
      is_last = line.starts_with("└── ")
      branches.push([label])
    } else {
      inner = line.strip_prefix(if is_last { "    " } else { "│   " }) else panic("a stray line")
      branches[branches.size - 1].push(inner)
    }
  }

  expect is_last and lines[0] is "[may be shuffled]" | "[may only be reversed]"
  model.joined(branches.map(branch => orders_of(branch, site)), lines[0] == "[may be shuffled]")
}

pub fn ordering(text: Str, site: Cemetery) -> List<Grave> {
  lines = text.lines()
  expect lines[0] == direction_note and lines[1] == ""
  expect cells(lines[2]) == ["position", "grave", "styles"]
  List.filled_by(lines.size - 3, at => {
    row = cells(lines[at + 3])
    grave = grave_named(row[1], site)
    found = site.styles.filter(style => style.graves.has(grave)).map(style => copy style.name)
    expect row[0] == "{at + 1}" and row[2..].join("  ") == found.join(", ")
    grave
  })
}

// Returns each grave's positions one by one.
pub fn positions(text: Str, site: Cemetery) -> List<List<Int>> {
  lines = text.lines()
  expect lines[0] == "Positions are counted from either end, since either may be the older."
  expect lines[1] == "" and cells(lines[2]) == ["grave", "positions"]
  expect lines.size == 3 + site.graves.size
  var by_grave = List.filled(site.graves.size, List<Int>())
  for line in lines[3..] {
    [name, spans] = cells(line) else panic("a row has two cells")
    for span in spans.split_text(", ") {
      (first, last) = span.cut('-')
      for position in number(first)..=number(last else first) {
        by_grave[grave_named(name, site)].push(position)
      }
    }
  }

  by_grave
}

// Returns a printed conflict's styles, having checked all that it says about their graves.
pub fn conflict(text: Str, site: Cemetery) -> List<Style> {
  lines = text.lines()
  end = lines.size - 5
  styles = lines[3..end].map(line => {
    [name, graves] = cells(line) else panic("a row has two cells")
    style = style_named(name, site.styles)
    expect graves.split_text(", ").map(grave => grave_named(grave, site)) == style.graves.list()
    style
  })

  verdict = "No ordering keeps these {styles.size} styles together."
  expect lines[0] == "{verdict} Without any one of them, the others fit."
  expect lines[1] == "" and cells(lines[2]) == ["style", "graves"] and lines[end] == ""

  [a, b, c] = lines[end + 2..].map(line => copy line.trim().cut_text(" lacks ").0)
    else panic("there are three chains")
  expect lines[end + 1] == "One of {a}, {b} and {c} has to lie between the other two, but none can:"
  for at, (avoided, from, to) in [(a, b, c), (b, a, c), (c, a, b)] {
    links = lines[end + 2 + at].strip_prefix("  {avoided} lacks what links {from} to {to}: ")
      else panic("a chain links the other two graves")
    chain = links.split_text(", ").map(name => style_named(name, styles))
    expect chain.all(style => not style.graves.has(grave_named(avoided, site)))
    expect chain[0].graves.has(grave_named(from, site))
    expect every link in 1..chain.size { chain[link - 1].graves.has_any(chain[link].graves) }
    expect chain[chain.size - 1].graves.has(grave_named(to, site))
  }

  styles
}

fn cells(line: Str) -> List<Text> {
  line.split_text("  ").map(cell => copy cell.trim()).filter(cell => cell != "")
}

fn number(digits: Str) -> Int { digits.to_int() else panic("{digits} isn't a number") }

fn grave_named(name: Text, site: Cemetery) -> Grave {
  site.graves.find(name) else panic("there's no grave {name}")
}

fn style_named(name: Str, styles: [Style]) -> Style {
  styles.first_where(style => style.name == name) else panic("there's no style {name}")
}

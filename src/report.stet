// Words the answers. Each function passes its lines to `print`, since there may be very many. Its
// callers have to prove that what they give it is right for the cemetery.
import big { Nat }
import unicode
import ./cemetery { Cemetery, Grave, Style }
import ./conflict { Conflict }
import ./ends { End }
import ./groups { Group }
import ./numbering
import ./positions { Span }
import ./rules
import ./selection { Entry }

const direction_note = "An ordering and its reversal count as one. Either end may be the older."
const shuffled_label = "[may be shuffled]"
const reversible_label = "[may only be reversed]"

// Every name in an answer goes through this, so that it can be told from the names beside it, and
// from a group.
fn printed(name: Str) -> Text {
  is_label = name == shuffled_label or name == reversible_label
  if not is_label and not name.has(',') and not name.starts_with("\"") { return name }
  "\"" + name.replace("\"", "\"\"") + "\""
}

fn grave_name(site: Cemetery, grave: Grave) -> Text { printed(site.graves[grave]) }

fn graves_with(site: Cemetery, style: Style) -> Text {
  style.graves.list().map(grave => grave_name(site, grave)).join(", ")
}

pub fn count(site: Cemetery, root: Group, print: fn(Str)) {
  proved require root.is_tree_for(site.graves.size, site.styles)

  print(numbering.count(root).decimal())
}

pub fn tree(site: Cemetery, root: Group, print: fn(Str)) {
  proved require root.is_tree_for(site.graves.size, site.styles)

  graves = site.graves.size.with_noun("grave", "graves")
  styles = site.styles.size.with_noun("style", "styles")
  total = numbering.count(root)
  noun = if total == Nat.from_u64(1) { "ordering" } else { "orderings" }
  print("{graves}, {styles}, {total} {noun}")
  print(direction_note)
  print("")
  print(label(site, root))
  branches(site, root, "", print)
}

fn label(site: Cemetery, group: Group) -> Text {
  match group.kind {
    :grave(grave) => grave_name(site, grave)
    :shuffled => shuffled_label
    :reversible => reversible_label
  }
}

fn branches(site: Cemetery, group: Group, margin: Str, print: fn(Str)) {
  for at, part in group.parts {
    (fork, stem) = if at + 1 < group.parts.size { ("├── ", "│   ") } else { ("└── ", "    ") }
    print("{margin}{fork}{label(site, part)}")
    branches(site, part, margin + stem, print)
  }
}

pub fn ordering(site: Cemetery, order: [Grave], end: ProofOnly<End>, print: fn(Str)) {
  proved require rules.is_ordering(order, site.graves.size, site.styles)
  proved require if end is :nearer_to(anchor) { rules.is_in_first_half(anchor, order) }

  var rows: List<List<Text>> = [["position", "grave", "styles"]]
  for at, grave in order {
    rows.push(["{at + 1}", grave_name(site, grave), site.styles_in(grave).map(printed).join(", ")])
  }

  print(direction_note)
  print("")
  print_table(rows, [:right], print)
}

pub fn possible_positions(site: Cemetery, root: Group, end: End, print: fn(Str)) {
  proved require root.is_tree_for(site.graves.size, site.styles)
  proved require end.is_among(site.graves.size)

  // This pads its own column, since `print_table` would need all of the rows at once. With many
  // graves whose positions are full of gaps, those can take hundreds of megabytes.
  names = site.graves.map(printed)
  widest = names.map(name => unicode.display_width(name)).max() else panic("there are graves")
  width = max(widest, "grave".size)
  print(
    if end is :nearer_to(anchor) {
      "Positions are counted from the end nearer to {names[anchor]}. Either end may be the older."
    } else {
      "Positions are counted from either end, since either may be the older."
    }
  )
  print("")
  print("{unicode.pad_end("grave", width)}  positions")
  positions.each_grave(root, end, (grave, spans) => {
    print("{unicode.pad_end(names[grave], width)}  {spans.map(span_text).join(", ")}")
  })
}

fn span_text(span: Span) -> Text {
  if span.first == span.last { "{span.first}" } else { "{span.first}-{span.last}" }
}

pub fn conflicting_styles(site: Cemetery, found: Conflict, print: fn(Str)) {
  proved require found.is_true(site.graves.size, site.styles)

  Conflict { styles, obstacle } = found
  var rows: List<List<Text>> = [["style", "graves"]]
  for style in styles { rows.push([printed(style.name), graves_with(site, style)]) }

  verdict = "No ordering keeps these {styles.size} styles together."
  print("{verdict} Without any one of them, the others fit.")
  print("")
  print_table(rows, [], print)

  names = obstacle.graves.map(grave => grave_name(site, grave))
  trio = "{names[0]}, {names[1]} and {names[2]}"
  print("")
  print("One of {trio} has to lie between the other two, but none can:")
  for at, chain in obstacle.chains {
    ends = "{grave_name(site, chain.from())} to {grave_name(site, chain.to())}"
    links = chain.links.map(link => printed(styles[link].name)).join(", ")
    print("  {names[at]} lacks what links {ends}: {links}")
  }
}

pub fn fits(site: Cemetery, style: Style, print: fn(Str)) {
  proved require rules.is_solvable(site.graves.size, site.styles + [style])

  print("{printed(style.name)} fits with the kept styles.")
}

// This goes below any of the answers above. `order` is the ordering that was printed, if any.
pub fn set_aside(site: Cemetery, entries: [Entry], order: [Grave]?, print: fn(Str)) {
  var rows = List<List<Text>>()
  for entry in entries {
    reason = entry.status.reason else continue
    places = if order is some(graves) {
      stretches(graves, entry.style).map(span_text).join(", ")
    } else {
      graves_with(site, entry.style)
    }

    rows.push([printed(entry.style.name), reason, places])
  }

  print("")
  print("Set aside {rows.size.with_commas()} of {entries.size.with_noun("style", "styles")}.")
  if rows.is_empty() { return }

  rows.insert(0, ["style", "reason", if order is none { "graves" } else { "positions" }])
  print("")
  print_table(rows, [], print)
}

// Returns where the style's graves lie in the order.
fn stretches(order: [Grave], style: Style) -> List<Span> {
  var spans = List<Span>()
  for at, grave in order {
    if not style.graves.has(grave) { continue }
    if edit spans.last() is some(previous) and previous.last == at {
      previous.last = at + 1
    } else {
      spans.push(Span { first: at + 1, last: at + 1 })
    }
  }

  spans
}

fn print_table(rows: [List<Text>], alignments: [unicode.Align], print: fn(Str)) {
  for line in unicode.format_table(rows, alignments).lines() { print(line) }
}

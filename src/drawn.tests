// Draws tables and options, and writes the tables out in any of the ways that README.md allows.
import random
import ./cemetery { Cemetery, Grave, Style }
import ./model
import ./selection { Wishes }

const grave_names: List<Text> = [
  "G1",
  "12a",
  "12A",
  "T\u{e9} 4",
  "\u{58a8}7",
  "pit;2",
  "\"old\" 3",
  "5,6",
  "x",
  "0",
  "style",
  "Total 2",
  "Summit",
  "none",
  "No",
  "n/a",
  "G-1",
  "G\u{2013}1",
  "3'-b",
  "'4'",
  "1)",
]

const style_names: List<Text> = [
  "bead",
  "Bead",
  "silver pin",
  "\u{e9}p\u{e9}e",
  "\u{58fa}",
  "\"S\" clasp",
  "x",
  "7",
  "urn",
  "comb",
  "no rim",
  "ring",
  "subtotal",
  "grand",
  "00",
  "10",
  "warrior's pin",
  "'Kent' urn",
  "pin-1",
  "pin\u{2013}1",
  "-ware",
  "comb (bone)",
  "pin [red",
]

// A list can't have these styles.
const grid_style_names: List<Text> = ["none", "no", "N/A", "0", "a) urn"]

pub fn one_of(edit rng: random.Rng, choices: [Str]) -> Text { choices[rng.below(choices.size)] }

// Returns a cemetery with these styles, whose names are all drawn.
pub fn named(edit rng: random.Rng, grave_count: Size, styles: [Style]) -> Cemetery {
  var graves = copy grave_names, names = copy style_names
  rng.shuffle(edit graves)
  rng.shuffle(edit names)
  Cemetery {
    graves: graves[..grave_count],
    styles: List.filled_by(styles.size, at => Style { name: names[at], graves: styles[at].graves }),
  }
}

// Returns a cemetery that may or may not have an ordering.
pub fn site(edit rng: random.Rng, grave_count: Size) -> Cemetery {
  var styles = model.solvable_styles(edit rng, grave_count, 1 + rng.below(7))
  for _ in 0..rng.below(4) { styles.push(model.stray_style(edit rng, grave_count)) }
  named(edit rng, grave_count, styles)
}

// Returns the options for a run with `--fit`, which set some styles aside and trust some others.
pub fn wishes(edit rng: random.Rng, style_count: Size) -> Wishes {
  all = model.indexes(style_count)
  without = Set.of(all.filter(_ => rng.below(5) == 0))
  odds = 1 + rng.below(8)
  trusted = Set.of(all.filter(at => not without.has(at) and rng.below(odds) == 0))
  Wishes { without, trusted, fit: true }
}

// The marks and words that an answer puts between names, and some letters of each width.
const name_pieces: List<Text> = ["\"", ",", ", ", " and ", " to ", ": ", "  ", ";", "a", "\u{58a8}"]

// The labels that a tree has in place of names, and some near misses.
const label_pieces: List<Text> = [
  "[may be shuffled]",
  "[may only be reversed]",
  "[May be shuffled]",
  "[may be reversed]",
  "may be shuffled",
]

// Returns a name that's made of those pieces, and adds how it looks to `looks`, where it's new.
fn awkward_name(edit rng: random.Rng, edit looks: Set<Text>) -> Text {
  loop {
    var pieces = List.filled_by(rng.below(4), _ => copy name_pieces[rng.below(name_pieces.size)])
    choices = if rng.below(2) == 0 { label_pieces[..] } else { name_pieces[..] }
    pieces.insert(rng.below(pieces.size + 1), choices[rng.below(choices.size)])
    name = pieces.join("")
    if not name.is_blank() and looks.add(name.words().list().join(" ")) { return name.trim() }
  }
}

// Returns a cemetery with these styles, whose names are hard to tell apart in an answer.
pub fn awkwardly_named(edit rng: random.Rng, grave_count: Size, styles: [Style]) -> Cemetery {
  var looks = Set<Text>()
  Cemetery {
    graves: List.filled_by(grave_count, _ => awkward_name(edit rng, edit looks)),
    styles: styles.map(style => Style { ..style, name: awkward_name(edit rng, edit looks) }),
  }
}

// Each text has characters that are equal in a name, beginning with the one on a keyboard.
pub const equal_marks: List<Text> = ["'\u{2018}\u{2019}", "-\u{2010}\u{2011}"]

// Swaps each apostrophe and hyphen for any of its equals.
pub fn retyped(edit rng: random.Rng, text: Str) -> Text {
  var changed = ""
  for char in text.chars {
    equals = (equal_marks.first_where(marks => marks.contains("{char}"))?.char_list()) else [char]
    changed.push_char(equals[rng.below(equals.size)])
  }

  changed
}

pub fn plainly_typed(text: Str) -> Text {
  var plain: Text = text
  for marks in equal_marks {
    for char in marks.chars { plain = plain.replace("{char}", marks[..1]) }
  }

  plain
}

// A table's text, and the cemetery that it describes.
pub data Table { text: Text, site: Cemetery }

pub fn table_for(edit rng: random.Rng, site: Cemetery) -> Table {
  if rng.below(2) == 0 { grid(edit rng, site) } else { list(edit rng, site) }
}

// Gives some of the styles names that only a grid can have.
pub fn grid(edit rng: random.Rng, take site: Cemetery) -> Table {
  for name in grid_style_names {
    if rng.below(4) == 0 { site.styles[rng.below(site.styles.size)].name = name }
  }

  Table { text: grid_text(edit rng, site), site }
}

fn grid_text(edit rng: random.Rng, site: Cemetery) -> Text {
  headings: List<Text> = [one_of(edit rng, ["grave", "", "no., site", "Total"])]
  var rows: List<List<Text>> = [headings + site.styles.map(style => copy style.name)]
  for grave, name in site.graves {
    var row: List<Text> = [name]
    for style in site.styles {
      row.push(
        if style.graves.has(grave) {
          one_of(edit rng, ["x", "X", "yes", "Yes", "1", "20", "03"])
        } else {
          one_of(edit rng, ["", "0", "00", "-", "no", "NO"])
        }
      )
    }

    rows.push(row)
  }

  if rng.below(3) == 0 {
    column = 1 + rng.below(site.styles.size + 1)
    for edit row in rows { row.insert(column, "") }
  }

  written(edit rng, rows)
}

// A list can't name a style that wasn't found, and has the others in the order that it names them.
pub fn list(edit rng: random.Rng, site: Cemetery) -> Table {
  var first_rows = List<List<Text>>(), later_rows = List<List<Text>>()
  for grave, name in site.graves {
    var first: List<Text> = [name], later: List<Text> = [name]
    for style in site.styles.filter(style => style.graves.has(grave)) {
      place = rng.below(5)
      if place <= 2 { first.push(style.name) }
      if place >= 2 { later.push(style.name) }
      if rng.below(5) == 0 { first.push("") }
    }

    if first.size == 1 and (name.has(',') or name.has(';')) { first.push("") }
    first_rows.push(first)
    if later.size > 1 { later_rows.push(later) }
  }

  rng.shuffle(edit later_rows)
  rows = first_rows + later_rows
  var styles = List<Style>()
  for name in rows.flat_map(row => row[1..]) {
    if site.styles.first_where(style => style.name == name) is some(style) {
      styles.push_unique(style)
    }
  }

  headings: List<Text> = ["grave", one_of(edit rng, ["style", "styles", "Styles"])]
  Table { text: written(edit rng, [headings] + rows), site: Cemetery { ..site, styles } }
}

// Returns a table that reads as exactly this cemetery, even if it has no styles.
pub fn exact(edit rng: random.Rng, site: Cemetery) -> Text {
  if site.styles.is_empty() { list(edit rng, site).text } else { grid_text(edit rng, site) }
}

fn written(edit rng: random.Rng, rows: [List<Text>]) -> Text {
  separator = one_of(edit rng, [",", ";", "\t"])
  ending = one_of(edit rng, ["\n", "\r\n"])
  var lines = List<Text>()
  for row in rows {
    if rng.below(6) == 0 { lines.push(separator.repeat(rng.below(3))) }
    if rng.below(6) == 0 {
      lines.push(one_of(edit rng, [" ", "\t", " \t\t", "\u{a0}\t"]))
    }

    lines.push(row.map(cell => written_cell(edit rng, cell)).join(separator))
  }

  one_of(edit rng, ["", "\u{feff}"]) + lines.join(ending) + one_of(edit rng, ["", ending])
}

fn written_cell(edit rng: random.Rng, cell: Str) -> Text {
  accented = cell.replace("\u{e9}", one_of(edit rng, ["\u{e9}", "e\u{301}"]))
  padded = one_of(edit rng, ["", "", " "]) + accented + one_of(edit rng, ["", "", " ", "\u{a0}"])
  needs_quotes = cell.has(',') or cell.has(';') or cell.has('"')
  if needs_quotes or rng.below(5) == 0 {
    "\"" + padded.replace("\"", "\"\"") + "\""
  } else {
    padded
  }
}

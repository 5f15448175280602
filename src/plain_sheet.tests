// A slow reader of tables, written from README.md and NOTES.md. It shares no code with sheet.stet,
// and doesn't use the csv library.
import bitset { BitSet }
import unicode
import ./cemetery { Cemetery, Style }

// A refusal has the line on which the first faulty row begins, if there is one.
pub type Reading = read(Cemetery) | refused(Size?)

pub fn reading(bytes: [u8]) -> Reading {
  site = cemetery_in(bytes) catch e { return :refused(e.line) }
  :read(site)
}

const dashes = "-\u{2010}\u{2011}\u{2012}\u{2013}\u{2014}\u{2015}\u{2212}"
const totals: List<Text> = ["total", "totals", "grand total", "sum"]
const no_finds: List<Text> = ["none", "no", "n/a", "0"]

data Fault { line: Size? }
data Row { line: Size, cells: List<Text> }

fn cemetery_in(bytes: [u8]) -> Cemetery {
  text = bytes.utf8() else {
    var valid = bytes.size
    while bytes[..valid].utf8() is none { valid -= 1 }
    fail Fault { line: 1 + bytes[..valid].count(byte => byte == '\n') }
  }

  (rows, bad_line) = rows_in(text.trim_prefix("\u{feff}"))
  var site = Draft {}
  if rows.first() is some(headings) {
    if headings.heads_a_list() {
      site.add_list(headings, rows[1..])
    } else {
      site.add_grid(headings, rows[1..])
    }
  }

  if bad_line is not none or site.graves.is_empty() { fail Fault { line: bad_line } }
  Cemetery { graves: site.graves, styles: site.styles }
}

data Draft { graves: List<Text> = [], styles: List<Style> = [] }

fn Draft.add_list(edit self, headings: Row, rows: [Row]) {
  headings.insist(headings.cells[2..].all(cell => cell == ""))
  for row in rows {
    grave = row.name(0)
    row.insist(not row.begins_like(headings) and not row.heads_a_list())
    row.insist(row.cells.size > 1 or grave.chars.all(char => char is not ',' | ';'))
    if @grave_like(grave) is none { @graves.push(grave) }
    for column in 1..row.cells.size {
      if row.cells[column] == "" { continue }
      name = row.name(column)
      row.insist(not name.has(',') and not name.has(';') and not name.has('?'))
      row.insist(seen(name).chars.any(char => not dashes.contains("{char}")))
      row.insist(not is_among(name, no_finds))
      row.insist(name.bytes.count(byte => byte == '(') == name.bytes.count(byte => byte == ')'))
      if not @has_style(name) { @styles.push(Style { name, graves: BitSet.new() }) }
      @mark(grave, name)
    }
  }
}

fn Draft.add_grid(edit self, headings: Row, rows: [Row]) {
  for column in 1..headings.cells.size {
    if headings.cells[column] == "" { continue }
    headings.insist(not @has_style(headings.name(column)))
    @styles.push(Style { name: headings.name(column), graves: BitSet.new() })
  }

  headings.insist(@styles.size > 0)
  for row in rows {
    row.insist(row.cells.size == headings.cells.size and @grave_like(row.name(0)) is none)
    row.insist(not row.begins_like(headings))
    @graves.push(row.name(0))
    for column in 1..row.cells.size {
      mark = seen(row.cells[column]).lower_ascii()
      row.insist(mark == "" or headings.cells[column] != "")
      if mark.trim_chars("0") == "" or mark == "-" or mark == "no" { continue }
      row.insist(mark == "x" or mark == "yes" or mark.chars.all(char => char is '0'..='9'))
      @mark(row.name(0), headings.name(column))
    }
  }
}

fn Draft.has_style(self, name: Str) -> Bool { @styles.any(style => seen(style.name) == seen(name)) }

fn Draft.grave_like(self, name: Str) -> Size? {
  @graves.find_where(grave => seen(grave) == seen(name))
}

fn Draft.mark(edit self, grave: Text, name: Str) {
  at = @grave_like(grave) else panic("the grave has been added")
  for edit style in @styles {
    if seen(style.name) == seen(name) { style.graves.add(at) }
  }
}

fn Row.heads_a_list(self) -> Bool {
  @cells.get(1) is some(second) and seen(second).lower_ascii() is "style" | "styles"
}

fn Row.begins_like(self, other: Row) -> Bool {
  unicode.fold_simple(seen(@cells[0])) == unicode.fold_simple(seen(other.cells[0]))
}

fn Row.insist(self, condition: Bool) {
  if not condition { fail Fault { line: @line } }
}

fn Row.name(self, column: Size) -> Text {
  @insist(@cells[column] != "" and not @cells[column].chars.any(char => char.is_unsafe_to_print()))
  @insist(not is_among(@cells[column], totals))
  unicode.nfc(@cells[column])
}

fn is_among(name: Str, words: [Text]) -> Bool {
  words.any(word => unicode.equals_no_case(seen(name), word))
}

// Leaves out the invisible characters, makes each gap a single space, and has just one kind of
// apostrophe and of hyphen.
fn seen(cell: Str) -> Text {
  var text = ""
  for char in cell.chars {
    if unicode.is_default_ignorable(char) { continue }
    if char is '\u{2018}' | '\u{2019}' {
      text.add("'")
    } else if char is '\u{2010}' | '\u{2011}' {
      text.add("-")
    } else if not char.is_space() {
      text.push_char(char)
    } else if not text.ends_with(" ") {
      text.add(" ")
    }
  }

  unicode.nfc(text)
}

type Scan = at_start | in_plain_cell | in_quotes | after_quote

// Returns the rows that aren't blank, as far as the first that isn't CSV, and the line on which
// that one begins.
fn rows_in(text: Str) -> (List<Row>, Size?) {
  filled = text.lines().filter(line => not seen(line).is_blank()).join("\n")
  outside_quotes = filled.split('"').list().chunks(2).list().flat_map(pair => pair[0].char_list())
  separator = outside_quotes.first_where(char => char is ',' | ';' | '\t') else ','
  var rows = List<Row>(), row = Row { line: 1, cells: [] }, cell = ""
  var scan = Scan.at_start, line: Size = 1
  for char in (text.replace("\r\n", "\n") + "\n").chars {
    if char == '\n' { line += 1 }
    if scan is :in_quotes {
      if char == '"' { scan = :after_quote } else { cell.push_char(char) }
    } else if char == separator or char == '\n' {
      row.cells.push(unicode.trim_where(cell, other => seen("a{other}") is "a" | "a "))
      (cell, scan) = ("", :at_start)
      if char != '\n' { continue }
      if row.cells.any(other => other != "") { rows.push(row) }
      row = Row { line, cells: [] }
    } else if char == '"' and scan is not :in_plain_cell {
      if scan is :after_quote { cell.push('"') }
      scan = :in_quotes
    } else if char is '"' | '\r' or scan is :after_quote {
      return (rows, row.line)
    } else {
      cell.push_char(char)
      scan = :in_plain_cell
    }
  }

  (rows, if scan is :in_quotes { row.line } else { none })
}

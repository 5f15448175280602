// Reads an excavator's table, which is either a grid or a list. README.md describes both.
import bitset { BitSet }
import csv
import unicode
import ./cemetery { Cemetery, Grave, Style }
import ./names { Name, look_of }

// What's wrong with a table. A line is missing if the fault is in the table as a whole.
pub data BadTable { line: Size?, message: Text }

// A row's cells are trimmed, and at least one of them isn't blank.
data Row { line: Size, cells: List<Text> } where cells.size > 0

fn Row.fault(self, message: Str) -> BadTable { BadTable { line: @line, message } }

pub fn parse(bytes: [u8]) -> Cemetery {
  text = bytes.utf8() else {
    at = bytes.split('\n').list().find_where(line => line.utf8() is none)
      else panic("lines of UTF-8 make a text of UTF-8")
    fail BadTable { line: at + 1, message: "the table isn't UTF-8 text" }
  }

  var reader = csv.reader(text, separator_of(text))
  headings = next_row(edit reader) else fail BadTable { line: none, message: "the table is empty" }
  var survey = Survey {}
  if is_list(headings) {
    survey.read_list(headings, edit reader)
  } else {
    survey.read_grid(headings, edit reader)
  }

  if survey.grave_names.is_empty() {
    fail BadTable { line: none, message: "the table has no graves" }
  }

  Cemetery { graves: survey.grave_names, styles: survey.styles.values() }
}

// Returns the first comma, semicolon or tab that isn't in quotes, which is in the headings.
fn separator_of(text: Str) -> csv.Separator {
  var is_quoted = false
  for line in text.split('\n') {
    if line.chars.all(names.is_unseen) { continue }  // A tab on a blank line separates nothing.
    for byte in line.bytes {
      match byte {
        '"' => is_quoted = not is_quoted
        ',' if not is_quoted => return ','
        ';' if not is_quoted => return ';'
        '\t' if not is_quoted => return '\t'
        else => {}
      }
    }
  }

  ','
}

// Skips rows of blank cells, which spreadsheets often export.
fn next_row(edit reader: csv.Reader) -> Row? {
  loop {
    has_row = reader.next() catch e {
      // The row's own line is named, since an unclosed quote only shows up at the next quote.
      fail BadTable { line: reader.line, message: "{e.kind.message()}" }
    }

    if not has_row { return none }
    cells: List<Text> = reader.row.map(cell => copy names.trimmed(cell))
    if cells.any(cell => not cell.is_empty()) { return Row { line: reader.line, cells } }
  }
}

fn Row.name(self, cell: Str, noun: Str) -> Name {
  if cell.is_empty() { fail @fault("a {noun} has no name") }
  if names.has_control_character(cell) {
    fail @fault("a {noun}'s name has a line break or another control character")
  }

  name = Name(cell)
  if name.means_total() {
    fail @fault("\"{name.text}\" looks like a total, so leave totals out, or else change the name")
  }

  name
}

// Refuses a second row of headings, which joined tables have, and which would pass for a grave.
fn Row.grave_name(self, headings: Row) -> Name {
  name = @name(@cells[0], "grave")
  if unicode.equals_no_case(name.look, look_of(headings.cells[0])) or is_list(self) {
    fail @fault("this looks like another row of headings, and a table has just one")
  }

  name
}

// What the rows so far have said, in the order of the table. The maps' keys are the names' looks.
type Survey {
  grave_names: List<Text> = [],
  graves: Map<Text, Grave> = Map(),
  styles: Map<Text, Style> = Map(),
}

fn is_list(headings: Row) -> Bool {
  [_, second, ..] = headings.cells else return false
  look_of(second).lower_ascii() is "style" | "styles"
}

// Reads rows that each name a grave and then any number of styles. A grave may have several rows.
fn Survey.read_list(edit self, headings: Row, edit reader: csv.Reader) {
  // Another column, such as "count", would be misread as styles.
  if headings.cells[2..].first_where(cell => not cell.is_empty()) is some(extra) {
    fail headings.fault("a list of styles can't have another column, such as \"{extra}\"")
  }

  while next_row(edit reader) is some(row) {
    name = row.grave_name(headings)
    if row.cells.size == 1 and name.may_be_several() {
      fail row.fault(
        "\"{name.text}\" is one cell, so use the headings' separator after the grave's name"
      )
    }

    grave = @add_grave(name)
    for cell in row.cells[1..] {
      if not cell.is_empty() { @add_find(grave, row.listed_style(cell)) }
    }
  }
}

// Any text at all in a list would make a new style, so this refuses what may mean something else.
fn Row.listed_style(self, cell: Str) -> Name {
  style = @name(cell, "style")
  if style.may_be_several() {
    fail @fault("\"{style.text}\" may be several styles, so give each its own cell")
  }

  if style.is_doubtful() {
    fail @fault("\"{style.text}\" is doubtful, so either name the style or leave it out")
  }

  if style.means_no_finds() {
    fail @fault("\"{style.text}\" isn't a style, so leave the cell blank if nothing was found")
  }

  if style.has_unmatched_bracket() {
    fail @fault("\"{style.text}\" has an unmatched bracket, so a separator may have split the name")
  }

  style
}

// Reads a table that has a row for each grave and a column for each style.
fn Survey.read_grid(edit self, headings: Row, edit reader: csv.Reader) {
  styles = @add_columns(headings)
  while next_row(edit reader) is some(row) {
    if row.cells.size != headings.cells.size {
      fail row.fault("expected {headings.cells.size} cells, but found {row.cells.size}")
    }

    name = row.grave_name(headings)
    if @graves.has(name.look) { fail row.fault("grave {name.text} already has a row") }
    grave = @add_grave(name)
    for column, cell in row.cells[1..] {
      if cell.is_empty() { continue }
      style = styles[column] else fail row.fault("column {column + 2} has no heading")
      is_found = parse_mark(look_of(cell)) else fail row.fault(
        "under {style.text}, expected x, a count or a blank, but found \"{cell}\""
      )
      if is_found { @add_find(grave, style) }
    }
  }
}

// Returns the style of each column after the first, or none for one with a blank heading.
fn Survey.add_columns(edit self, headings: Row) -> List<Name?> {
  var columns = List<Name?>()
  for heading in headings.cells[1..] {
    if heading.is_empty() {
      columns.push(none)
      continue
    }

    name = headings.name(heading, "style")
    if @styles.has(name.look) {
      fail headings.fault("style {name.text} already has a column")
    }

    @styles[name.look] = without_finds(name)
    columns.push(name)
  }

  if @styles.is_empty() {
    fail headings.fault("expected the styles' names, separated by commas, semicolons or tabs")
  }

  columns
}

// Returns whether a cell says that its style was found, or none if it says something else.
fn parse_mark(cell: Str) -> Bool? {
  if cell.bytes.all(byte => byte.is_digit()) { return cell.bytes.any(byte => byte != '0') }
  match cell.lower_ascii() {
    "x" | "yes" => true
    "-" | "no" => false
    else => none
  }
}

// Returns the grave with this name, and adds it if it's new.
fn Survey.add_grave(edit self, name: Name) -> Grave {
  next = @grave_names.size
  grave = @graves.get_or_insert(name.look, next)
  if grave == next { @grave_names.push(name.text) }
  grave
}

fn Survey.add_find(edit self, grave: Grave, style: Name) {
  @styles.get_or_insert_by(style.look, () => without_finds(style)).graves.add(grave)
}

fn without_finds(name: Name) -> Style { Style { name: name.text, graves: BitSet.new() } }

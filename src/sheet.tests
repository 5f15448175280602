import csv
import random
import unicode
import ./cemetery { Style }
import ./drawn
import ./model { GraveCount }
import ./plain_sheet { Reading }

// Returns what was read, as in "A: bead pin | B: pin", or else what's wrong.
fn summary(bytes: [u8]) -> Text {
  site = parse(bytes) catch e {
    return if e.line is some(line) { "line {line}: {e.message}" } else { e.message }
  }

  List
    .filled_by(site.graves.size, grave => {
      "{site.graves[grave]}: {site.styles_in(grave).join(" ")}"
    })
    .join(" | ")
}

// The counterpart of `plain_sheet.reading`.
fn reading(bytes: [u8]) -> Reading {
  site = parse(bytes) catch e { return :refused(e.line) }
  :read(site)
}

// Writes a row as a spreadsheet does, with quotes only where its own separator needs them.
fn exported(cells: [Text], separator: csv.Separator) -> Text {
  var writer = csv.Writer.for_programs(separator)
  writer.write_row(cells)
  writer.take_text()
}

// Sound tables

test "a grid may use commas, semicolons or tabs, and either line ending" {
  text = "grave,bead,pin\nA,x,x\nB,,x\n".replace(",", each(",", ";", "\t"))
  expect summary(text.replace("\n", each("\n", "\r\n"))) == "A: bead pin | B: pin"
}

test "a grid's cell may be marked with x, yes, no, a dash, a count or a blank" {
  expect summary(",bead\nA,{each("x", "X", "1", "12", "07", "Yes", "9".repeat(30))}") == "A: bead"
  expect summary(",bead\nA,{each("", " ", "0", "00", "-", "No")}") == "A: "
}

test "a spreadsheet's byte-order mark, quotes, spaces and unused cells are allowed" {
  expect summary("\u{feff}\"no., site\";bead, blue;\n;;\n\"A; north\"; x\u{a0};\n")
    == "A; north: bead, blue"
}

test "a tab on a blank line doesn't choose the separator" {
  expect summary("\t\ngrave,bead\nA,x") == "A: bead"
  expect summary("\t\n\tbead\nA\tx") == "A: bead"
}

test "a list names each grave's styles, on one row or on several" {
  headings = each("grave,style", "Tomb,Styles", "grave,styles,,")
  expect summary("{headings}\nA,bead,,pin\nB\nC,pin\nA,urn\nC,pin\n")
    == "A: bead pin urn | B:  | C: pin"
}

test "a drawn table reads as the cemetery that it describes" (seed: u64, grave_count: GraveCount) {
  var rng = random.new(seed)
  site = drawn.site(edit rng, grave_count)
  table = drawn.table_for(edit rng, site)
  expect parse(table.text) == table.site
}

// Matching names

test "names differ by case, but not by how an accent is encoded" {
  expect summary("grave,bead\n1a,x\n1A,") == "1a: bead | 1A: "
  expect summary("grave,bead\n\u{e9},x\ne\u{301},") == "line 3: grave \u{e9} already has a row"
}

test "a character that can't be seen doesn't make a second style or grave" {
  pin = each("silver\u{a0}pin", "silver  pin", "sil\u{ad}ver pin", "silver pin\u{200b}")
  expect summary("grave,styles\nA,silver pin\nB,{pin}\n\u{feff}A,urn")
    == "A: silver pin urn | B: silver pin"
  expect summary("grave,silver pin,{pin}\nA,x,").ends_with("already has a column")
  expect summary("grave,styles\u{200b}\nA,1\nB,2") == "A: 1 | B: 2"
  expect summary("grave,styles\n\u{200b},bead") == "line 2: a grave has no name"
}

test "a name keeps a joiner that its spelling needs" {
  earrings = "\u{6af}\u{648}\u{634}\u{648}\u{627}\u{631}\u{647}\u{200c}\u{647}\u{627}"
  expect summary("grave,styles\nA,{earrings}") == "A: {earrings}"
}

const unseen: List<Text> = ["\u{ad}", "\u{200b}", "\u{200d}", "\u{2060}", "\u{fe0f}", "\u{feff}"]

// Puts invisible characters beside some letters and digits, and varies the spaces.
fn disguised(edit rng: random.Rng, text: Str) -> Text {
  var changed = ""
  for char in text.chars {
    hidden = unseen[rng.below(unseen.size)]
    if char == ' ' {
      changed.add(drawn.one_of(edit rng, [" ", "  ", "\u{a0}", "\u{2009}", " {hidden} "]))
    } else if (unicode.is_letter(char) or char.is_digit()) and rng.below(4) == 0 {
      changed.add(drawn.one_of(edit rng, ["{hidden}{char}", "{char}{hidden}"]))
    } else {
      changed.push_char(char)
    }
  }

  changed
}

fn undisguised(name: Str) -> Text {
  var plain = name.replace("\u{a0}", " ").replace("\u{2009}", " ")
  for hidden in unseen { plain = plain.replace(hidden, "") }
  unicode.nfc(plain.replace("  ", " "))
}

test "what can't be seen doesn't change a table's meaning" (seed: u64, grave_count: GraveCount) {
  var rng = random.new(seed)
  site = drawn.site(edit rng, grave_count)
  table = drawn.table_for(edit rng, site)
  found = parse(disguised(edit rng, table.text))
  expect found.graves.map(undisguised) == table.site.graves
  expect found.styles.map(style => Style { ..style, name: undisguised(style.name) })
    == table.site.styles
}

test "a table with typeset apostrophes and hyphens is read as the plain reader reads it" (
  seed: u64,
  grave_count: GraveCount,
) {
  var rng = random.new(seed)
  site = drawn.site(edit rng, grave_count)
  table = drawn.table_for(edit rng, site)
  text = drawn.retyped(edit rng, table.text)
  expect reading(text) is :read(_) and reading(text) == plain_sheet.reading(text)
}

test "of all the dashes and quotation marks, just the apostrophes and the hyphens are equal" {
  var marks = "'\"`-_\u{b4}\u{2bc}\u{2032}\u{2043}\u{2212}\u{fe63}\u{ff07}\u{ff0d}".char_list()
  for code in 0x2010..0x2020 {
    marks.push(Char.of(u32(code)) else panic("it's punctuation"))
  }

  for one in marks {
    for other in marks {
      are_equal = one == other
        or drawn.equal_marks.any(equals => equals.contains("{one}") and equals.contains("{other}"))
      rows = [one, other].map(mark => exported(["G{mark}1", "pin{mark}1"], ','))
      site = parse("grave,styles\n" + rows.join(""))
      expect site.graves.size == site.styles.size == if are_equal { 1 } else { 2 }
    }
  }
}

// Doubts, dashes and reserved names

test "a doubtful mark in a grid is refused" {
  mark = each("?", "-1", "0.5", "maybe")
  expect summary("grave,bead\nA,x\n\nB,{mark}")
    == "line 4: under bead, expected x, a count or a blank, but found \"{mark}\""
}

test "a doubt or a dash in a list isn't taken for a style" {
  doubt = each("?", "bead?")
  expect summary("grave,styles\nA,bead\nB,{doubt}")
    == "line 3: \"{doubt}\" is doubtful, so either name the style or leave it out"
  expect summary("grave,styles\nA,-\nB,-")
    == "line 2: \"-\" isn't a style, so leave the cell blank if nothing was found"
  expect summary("grave,styles\nA,S-brooch,\u{25cb}") == "A: S-brooch \u{25cb}"
}

test "a doubt or a dash is refused anywhere in a list" (seed: u64, grave_count: GraveCount) {
  var rng = random.new(seed)
  site = drawn.site(edit rng, grave_count)
  style = site.styles[rng.below(site.styles.size)].name
  dash = drawn.one_of(edit rng, ["-", "\u{2013}", "\u{2014}", "\u{2212}"])
  mark = each("?", "{style}?", "?{style}", "{style} (?)", dash, dash + dash)
  odd_grave = rng.below(grave_count)
  var text = exported(["grave", "styles"], ',')
  for grave, name in site.graves {
    var cells: List<Text> = [name, ""] + site.styles_in(grave)
    if grave == odd_grave { cells.insert(1 + rng.below(cells.size), mark) }
    text.add(exported(cells, ','))
  }

  expect reading(text) == :refused(odd_grave + 2)
}

// Writes a word in any case, and with any disguise.
fn respelled(edit rng: random.Rng, word: Str) -> Text {
  var letters = ""
  for char in word.chars {
    letters.push_char(if rng.below(2) == 0 { unicode.upper_char(char) } else { char })
  }

  disguised(edit rng, letters)
}

// Expects a table in which "@" stands for a word to be refused at the first line that has it.
fn check_reserved(edit rng: random.Rng, text: Str, word: Str) {
  // A drawn table may have left the style out, or renamed it.
  at = text.lines().find_where(line => line.has('@')) else return
  expect reading(text.replace("@", respelled(edit rng, word))) == :refused(at + 1)
}

test "a total is refused as any grave or style" (seed: u64, grave_count: GraveCount) {
  var rng = random.new(seed)
  var site = drawn.site(edit rng, grave_count)
  if rng.below(2) == 0 {
    site.graves[rng.below(grave_count)] = "@"
  } else {
    site.styles[rng.below(site.styles.size)].name = "@"
  }

  text = drawn.table_for(edit rng, site).text
  for word in ["total", "totals", "grand total", "sum"] { check_reserved(edit rng, text, word) }
}

test "a word for no finds is refused as any style of a list" (seed: u64, grave_count: GraveCount) {
  var rng = random.new(seed)
  var site = drawn.site(edit rng, grave_count)
  site.styles[rng.below(site.styles.size)].name = "@"
  text = drawn.list(edit rng, site).text
  for word in ["none", "no", "n/a", "0"] { check_reserved(edit rng, text, word) }
}

// Wrong separators, and names that a separator has split

test "a list that could be misread is refused" {
  cell = each("bead; pin", "bead, pin")
  expect summary("grave,styles\nA,\"{cell}\"")
    == "line 2: \"{cell}\" may be several styles, so give each its own cell"
  expect summary("grave,style,count\nA,{each("bead", "12")},3")
    == "line 1: a list of styles can't have another column, such as \"count\""
  expect summary("grave,style\n,bead") == "line 2: a grave has no name"
}

test "a list's row that has the wrong separator isn't taken for a grave's name" {
  expect summary("grave,styles\nA;bead\nB,bead")
    == "line 2: \"A;bead\" is one cell, so use the headings' separator after the grave's name"
  expect summary("grave{each(";", "\t")}styles\nA,bead").starts_with("line 2: ")
  expect summary("grave,styles\npit;2,\npit;3,bead") == "pit;2:  | pit;3: bead"
}

test "a row whose finds have another separator is refused" (seed: u64, grave_count: GraveCount) {
  var rng = random.new(seed)
  site = drawn.site(edit rng, grave_count)
  var separators: List<csv.Separator> = [',', ';', '\t']
  rng.shuffle(edit separators)
  odd_grave = rng.below(grave_count)
  if site.styles_in(odd_grave).is_empty() { return }

  var text = exported(["grave", "styles"], separators[0])
  for grave, name in site.graves {
    var cells: List<Text> = [name] + site.styles_in(grave)
    if cells.size == 1 { cells.push("") }
    text.add(exported(cells, separators[Int(grave == odd_grave)]))
  }

  expect reading(text) == :refused(odd_grave + 2)
}

// Returns a name whose brackets match, and may nest. An "@" stands for a separator inside them.
fn bracketed(edit rng: random.Rng) -> Text {
  inside = if rng.below(3) == 0 { bracketed(edit rng) } else { "blue@ glass" }
  drawn.one_of(edit rng, ["bead ", "pin (iron) ", ""])
    + "("
    + drawn.one_of(edit rng, ["", "red@", "(dark) "])
    + inside
    + drawn.one_of(edit rng, [")", ") urn", "@)"])
}

test "a list's style is refused if its brackets are split" (seed: u64, grave_count: GraveCount) {
  var rng = random.new(seed)
  site = drawn.site(edit rng, grave_count)
  separator = each(",", ";", "\t")
  odd_grave = rng.below(grave_count)
  var text = "grave{separator}styles\n"
  for grave in 0..grave_count {
    var cells = site.styles_in(grave).filter(name => not name.has('"'))
    if grave == odd_grave { cells.insert(rng.below(cells.size + 1), bracketed(edit rng)) }
    text.add("G{grave}{separator}{cells.join(separator)}\n")
  }

  expect reading(text.replace("@", " ")) is :read(_)
  expect reading(text.replace("@", separator)) == :refused(odd_grave + 2)
}

test "unmatched round brackets are only refused in a list's style" {
  marks = ["", "(", ")", "[", "\}", "\u{ff08}"]
  for first in marks {
    for second in marks {
      for third in marks {
        name = "{first}a{second}b{third}"
        balance = [first, second, third].sum(mark => Int(mark == "(") - Int(mark == ")"))
        expect summary("grave,styles\n{name},bead") == "{name}: bead"
        expect summary("grave,{name}\n{name},x") == "{name}: {name}"
        expect (reading("grave,styles\nA,{name}") is :read(_)) == (balance == 0)
      }
    }
  }
}

// A second row of headings

test "a second row of headings isn't taken for a grave" {
  refusal = "line 3: this looks like another row of headings, and a table has just one"
  again = each("grave,styles", "\u{feff}Grave,bead,pin", "tomb,Style")
  expect summary("grave,styles\nA,bead\n{again}\nB,pin") == refusal
  expect summary("grave,1,2\nA,x,\ngrave,{each("1,2", "3,4")}\nB,,x") == refusal
}

// Draws a table whose styles are numbered, so that its headings could pass for a grid's counts.
fn trench(edit rng: random.Rng, grave_count: Size, separator: csv.Separator) -> Text {
  site = drawn.site(edit rng, grave_count)
  numbers = List.filled_by(site.styles.size, at => "{at + 1}")
  is_grid = rng.below(2) == 0
  headings: List<Text> = [drawn.one_of(edit rng, ["grave", "Grave", "\u{feff}grave"])]
  var text = exported(headings + if is_grid { numbers } else { ["styles"] }, separator)
  for grave, name in site.graves {
    var cells: List<Text> = [name]
    for at, style in site.styles {
      cells.push(if style.graves.has(grave) { numbers[at] } else { "" })
    }

    text.add(exported(cells, separator))
  }

  text
}

test "two joined tables are refused where the second begins" (seed: u64, grave_count: GraveCount) {
  var rng = random.new(seed)
  first = trench(edit rng, grave_count, ',')
  second = trench(edit rng, grave_count, each(',', ';', '\t'))
  expect reading(first) is :read(_) and reading(second) is :read(_)
  expect reading(first + second) == :refused(grave_count + 2)
}

// Other faults, and the line that's named

test "a faulty grid is refused" {
  expect summary("") == "the table is empty"
  expect summary("grave,bead\n") == "the table has no graves"
  expect summary([0xff]) == "line 1: the table isn't UTF-8 text"
  expect summary(concat(["grave,bead\nA,x\nT", [0xe9], ",x\n", [0xe9]]))
    == "line 3: the table isn't UTF-8 text"
  expect summary("grave bead\nA x")
    == "line 1: expected the styles' names, separated by commas, semicolons or tabs"
  expect summary("grave,bead,bead\nA,x,") == "line 1: style bead already has a column"
  expect summary("grave,bead,pin\nA,x") == "line 2: expected 3 cells, but found 2"
  expect summary("grave,bead\nA,x,x") == "line 2: expected 2 cells, but found 3"
  expect summary("grave,,pin\nA,x,x") == "line 2: column 2 has no heading"
  expect summary("grave,bead\n,x") == "line 2: a grave has no name"
  expect summary("grave,bead\nA,\"x").starts_with("line 2: ")
  expect summary("grave,bead\n\"A{each("\n", "\t", "\u{1b}")}B\",x")
    == "line 2: a grave's name has a line break or another control character"
}

// Writes a sound cell, which may run over several lines, since its ends are trimmed.
fn spread(edit rng: random.Rng, cell: Str) -> Text {
  drawn.one_of(edit rng, [cell, "\"{cell}\"", "\"{cell}\n\"", "\"{cell}\r\n\n\""])
}

test "the first faulty row is refused at the line where it begins" (seed: u64) {
  var rng = random.new(seed)
  (heading, find) = each(("styles", "pin"), ("pin", "x"))
  slip = each("\"x", "\"x\"\"", "x\"", "\"x\"x", "\"x\n\"x", "x\rx", "x\u{1b}x", "total")
  separator = drawn.one_of(edit rng, [",", ";", "\t"])
  first_faulty = rng.below(4)
  var text = drawn.one_of(edit rng, ["", "\u{feff}"]), line: Size = 0
  for row in 0..4 {
    for _ in 0..rng.below(3) {
      // Without its space, the last of these would close a quote above it, and mend that row.
      text.add(drawn.one_of(edit rng, ["\n", "\r\n", " \n", "{separator}\n", "\" \n\"\n"]))
    }

    if row == first_faulty { line = 1 + text.count("\n") }
    is_faulty = row == first_faulty or (row > first_faulty and rng.below(4) == 0)
    cells: List<Text> = if row == 0 { ["grave", heading] } else { ["G{row}", find] }
    for cell in cells { text.add(spread(edit rng, cell) + separator) }
    text.add(if is_faulty { slip } else { "" })
    text.add(drawn.one_of(edit rng, ["\n", "\r\n"]))
  }

  expect reading(text) == :refused(line)
}

test "a damaged table is read as the plain reader reads it, or refused at the same line" {
  (headings, cell) =
    each(("grave,bead,\"pin\",", "no"), ("grave,styles", "no"), ("grave,styles", "sun"))
  whole = "{headings}\nA,x,2,\r\nB,,{cell},\n".bytes
  for at in 0..whole.size {
    expect reading(whole[..at]) == plain_sheet.reading(whole[..at])
    for byte in 0..256 {
      var bytes = copy whole
      bytes[at] = u8(byte)
      expect reading(bytes) == plain_sheet.reading(bytes)
    }
  }
}

test "a drawn table that's damaged in several places is read as the plain reader reads it" (
  seed: u64,
  grave_count: GraveCount,
) {
  var rng = random.new(seed)
  site = drawn.site(edit rng, grave_count)
  whole = drawn.table_for(edit rng, site).text.bytes
  for _ in 0..20 {
    var bytes = copy whole
    for _ in 0..=rng.below(3) {
      at = rng.below(bytes.size)
      added = drawn.one_of(edit rng, ["", ",", ";", "\t", "\n", "\r", "\"", " ", "x", "0", "?"])
      bytes = bytes[..at] + added.bytes + bytes[at + rng.below(2)..]
    }

    expect reading(bytes) == plain_sheet.reading(bytes)
  }
}

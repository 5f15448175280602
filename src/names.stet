// What a name means, whether it's in a table or on the command line: which names are the same, and
// which may stand for something other than one grave or one style.
import unicode
import ./cemetery { Cemetery, Grave }

// `text` is what's printed. It keeps the invisible characters inside it, which some scripts need to
// join their letters. Every rule goes by `look`.
pub type Name { pub readonly text: Text, pub readonly look: Text }

// The cell has been trimmed.
pub fn Name.new(cell: Str) -> Name { Name { text: unicode.nfc(cell), look: look_of(cell) } }

// Which names are the same

pub fn is_unseen(char: Char) -> Bool { char.is_space() or unicode.is_default_ignorable(char) }

// This is inline for speed, since it runs on every cell.
pub inline fn trimmed(cell: Str) -> Str { unicode.trim_where(cell, is_unseen) }

// No name may have one.
pub fn has_control_character(cell: Str) -> Bool {
  cell.chars.any(char => char.is_unsafe_to_print())
}

// Returns what a person sees of a trimmed cell. Cells are compared by this, since text that's
// pasted from a report often has soft hyphens, no-break spaces, curly apostrophes and the like.
pub fn look_of(cell: Str) -> Text {
  // This is for speed, since it runs on every mark of a grid. ASCII has no accents, typeset marks
  // or invisible characters, so the rest would only change a run of spaces, or a control character
  // such as a tab, which no name may have.
  if cell.is_ascii() and not cell.contains("  ") { return cell }

  var visible = ""
  for char in cell.chars {
    if not unicode.is_default_ignorable(char) { visible.push_char(as_typed(char)) }
  }

  unicode.nfc(unicode.words(visible).join(" "))
}

// Returns the keyboard's apostrophe or hyphen for a typeset one. Other dashes stay as they are.
table as_typed(char: Char) -> Char {
  '\u{2018}' or '\u{2019}' => '\''
  '\u{2010}' or '\u{2011}' => '-'
  else                     => char
}

// Names that may stand for something else

pub fn Name.means_total(self) -> Bool { @is_any_of(["total", "totals", "grand total", "sum"]) }

pub fn Name.means_no_finds(self) -> Bool {
  @look.chars.all(is_dash) or @is_any_of(["none", "no", "n/a", "0"])
}

pub fn Name.is_doubtful(self) -> Bool { @look.has('?') }

// A name can't hold the third separator, a tab, at all.
pub fn Name.may_be_several(self) -> Bool { @look.has(',') or @look.has(';') }

pub fn Name.has_unmatched_bracket(self) -> Bool { @look.count("(") != @look.count(")") }

fn Name.is_any_of(self, words: [Str]) -> Bool {
  words.any(word => unicode.equals_no_case(@look, word))
}

// A look has no typeset hyphens, so this has just the keyboard's, the longer dashes and the minus.
fn is_dash(char: Char) -> Bool { char is '-' | '\u{2012}'..='\u{2015}' | '\u{2212}' }

// Finding the names that are on the command line

pub data UnknownName { noun: Text, name: Text }

pub fn find_grave(site: Cemetery, name: Str) -> Grave { find([name], site.graves, "grave")[0] }

pub fn find_styles(site: Cemetery, wanted: [Text]) -> List<Size> {
  find(wanted, site.styles.map(style => style.name), "style")
}

// Returns the index in `known` of each wanted name, or fails with the first that isn't there. There
// may be thousands of each, so it goes through `known` just once, and only as far as it has to.
fn find(wanted: [Text], known: [Text], noun: Str) -> List<Size> {
  claim if succeeds {
    every at in result { at < known.size }
  }

  looks = wanted.map(look_of_wanted)
  var places = Map<Str, Size?>()
  for look in looks {
    if look is some(text) { places[text] = none }
  }

  var missing = places.size
  for at, name in known {
    invariant every _, place in places {
      if place is some(index) { index < known.size }
    }

    if missing == 0 { break }
    edit place = places.get(look_of(name)) else continue
    place = at
    missing -= 1  // No two of a table's graves, or of its styles, have the same look.
  }

  List.filled_by(wanted.size, at => {
    look = looks[at] else fail UnknownName { noun, name: wanted[at] }
    places[look] else fail UnknownName { noun, name: wanted[at] }
  })
}

// Returns the look of a name from the command line, or none if no table could have that name.
fn look_of_wanted(name: Str) -> Text? {
  cell = trimmed(name)
  if has_control_character(cell) { none } else { look_of(cell) }
}

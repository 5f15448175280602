// Decides which styles an answer is for, and which are set aside.
import ./cemetery { Cemetery, Style }
import ./groups

// What the excavator asked for. Each style is known by its index in the table.
pub data Wishes { without: Set<Size> = Set(), trusted: Set<Size> = Set(), fit: Bool }

pub table Status | reason: Str? {  // Only a style that's set aside has a reason.
  kept           | none
  named          | "named"
  conflict       | "conflict"
  untried        | none  // Any that's left so is in no answer, since the trusted styles conflict.
}

pub data Entry { style: Style, status: Status }

// Returns an entry for each style, in the table's order.
pub fn choose(site: Cemetery, wishes: Wishes) -> List<Entry> {
  var entries = List.filled_by(site.styles.size, at => Entry {
    style: site.styles[at],
    status: wishes.first_status(at),
  })

  if wishes.fit { fit(site.graves.size, edit entries) }
  entries
}

fn Wishes.first_status(self, at: Size) -> Status {
  if @without.has(at) { :named } else if @fit and not @trusted.has(at) { :untried } else { :kept }
}

// Keeps each untried style that has an ordering with all that are kept so far. If those that are
// kept already have none, it tries nothing.
fn fit(grave_count: Size, edit entries: List<Entry>) {
  var tree = groups.build(grave_count, kept(entries)) else return
  for at in turns(entries) {
    if entries[at].status is not :untried { continue }

    // This works on a copy, since a style that doesn't fit uses up the tree.
    if (copy tree).restricted([entries[at].style]) is some(narrower) {
      tree = narrower
      entries[at].status = :kept
    } else {
      entries[at].status = :conflict
    }
  }
}

// Returns the entries' indexes, with the styles that are in the most graves first. In a tie, the
// one with the earlier graves goes first.
fn turns(entries: [Entry]) -> List<Size> {
  graves = entries.map(entry => entry.style.graves.list())
  List<Size>.filled_by(entries.size, at => at).sorted_by(at => (-graves[at].size, graves[at][..]))
}

pub fn kept(entries: [Entry]) -> List<Style> {
  entries.filter_map(entry => if entry.status is :kept { entry.style } else { none })
}

// Returns the kept styles and the one at this index, in the table's order.
pub fn kept_with(take entries: List<Entry>, at: Size) -> List<Style> {
  entries[at].status = :kept
  kept(entries)
}

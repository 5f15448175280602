// Decides which styles an answer is for, and which are set aside.
import ./cemetery { Cemetery, Style }

// What the excavator asked for. Each style is known by its index in the table.
pub data Wishes { without: Set<Size> }

pub table Status | reason: Str? {  // Only a style that's set aside has a reason.
  kept           | none
  named          | "named"
}

pub data Entry { style: Style, status: Status }

// Returns an entry for each style, in the table's order.
pub fn choose(site: Cemetery, wishes: Wishes) -> List<Entry> {
  List.filled_by(site.styles.size, at => Entry {
    style: site.styles[at],
    status: if wishes.without.has(at) { :named } else { :kept },
  })
}

pub fn kept(entries: [Entry]) -> List<Style> {
  entries.filter_map(entry => if entry.status is :kept { entry.style } else { none })
}

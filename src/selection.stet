// Decides which styles an answer is for, and which are set aside.
import ./cemetery { Cemetery, Grave, Style }
import ./groups { Group }
import ./layouts
import ./rules { has_each_grave_once, is_ordering, is_solvable, keeps_together }

part proofs/selection

// What the excavator asked for. Each style is known by its index in the table.
pub data Wishes { without: Set<Size> = Set(), trusted: Set<Size> = Set(), fit: Bool }

pub table Status | reason: Str? {  // Only a style that's set aside has a reason.
  kept           | none
  named          | "named"
  conflict       | "conflict"
  untried        | none  // A style is only left so if the trusted ones conflict.
}

pub data Entry { style: Style, status: Status }

// The trusted styles have an ordering.
spec fn Wishes.can_be_met(self, site: Cemetery) -> Bool {
  any order: List<Grave> {
    has_each_grave_once(order, site.graves.size) and every at, style in site.styles {
      if @trusted.has(at) and not @without.has(at) { keeps_together(order, style) }
    }
  }
}

// The style is in more graves, or else in earlier ones.
spec fn outranks(style: Style, other: Style) -> Bool {
  (own, others) = (style.graves.list(), other.graves.list())
  own.size > others.size or (own.size == others.size and own < others)
}

// The style conflicts with the kept ones, even leaving out those that it outranks and that aren't
// trusted.
spec fn is_pushed_out(
  style: Style,
  entries: [Entry],
  trusted: Set<Size>,
  grave_count: Int,
) -> Bool {
  every order: List<Grave> {
    if has_each_grave_once(order, grave_count) and keeps_together(order, style) {
      any at, rival in entries {
        rival.status is :kept
          and (trusted.has(at) or not outranks(style, rival.style))
          and not keeps_together(order, rival.style)
      }
    }
  }
}

// Returns an entry for each style, in the table's order.
pub fn choose(site: Cemetery, wishes: Wishes) -> List<Entry> {
  claim result.size == site.styles.size
  claim every at, entry in result {
    identical(entry.style, site.styles[at])
      and if wishes.without.has(at) {
        entry.status is :named
      } else if wishes.trusted.has(at) or not wishes.fit {
        entry.status is :kept
      } else if wishes.can_be_met(site) {
        entry.status is :kept | :conflict
      } else {
        entry.status is :untried
      }
  }

  // No style that's set aside for a conflict could be put back.
  claim if wishes.fit and wishes.can_be_met(site) { is_solvable(site.graves.size, kept(result)) }
  claim every entry in result {
    if entry.status is :conflict {
      not is_solvable(site.graves.size, kept(result) + [entry.style])
    }
  }

  // The styles are tried in their turn.
  claim every entry in result {
    if entry.status is :conflict {
      is_pushed_out(entry.style, result, wishes.trusted, site.graves.size)
    }
  }

  var entries = List.filled_by(site.styles.size, at => Entry {
    style: site.styles[at],
    status: wishes.first_status(at),
  })

  if wishes.fit {
    fit(site.graves.size, edit entries, proof_only(wishes.trusted))
  }

  entries
}

fn Wishes.first_status(self, at: Size) -> Status {
  if @without.has(at) { :named } else if @fit and not @trusted.has(at) { :untried } else { :kept }
}

// Keeps each untried style that has an ordering with all that are kept so far. If those that are
// kept already have none, it tries nothing.
fn fit(grave_count: Size, edit entries: List<Entry>, trusted: ProofOnly<Set<Size>>) {
  proved require every at, entry in entries {
    entry.status is not :conflict and (entry.status is not :kept or trusted.has(at))
  }

  claim is_sifted(entries, old entries, trusted, grave_count)
  claim if any order: List<Grave> { suits(order, grave_count, old entries) } {
    (any order: List<Grave> { suits(order, grave_count, entries) })
      and every entry in entries { entry.status is not :untried }
  } else {
    identical(entries, old entries)
  }

  var tree = groups.build(grave_count, kept(entries)) else return
  queue = turns(entries)
  for done, at in queue {
    invariant is_sifted(entries, old entries, trusted, grave_count)
      and stands_for(tree, grave_count, entries)
    invariant every earlier in queue[..done] { entries[earlier].status is not :untried }
    invariant every other, entry in entries {
      entry.status == (old entries)[other].status or queue[..done].has(other)
    }

    if entries[at].status is not :untried { continue }

    // This works on a copy, since a style that doesn't fit uses up the tree.
    if (copy tree).restricted([entries[at].style]) is some(narrower) {
      tree = narrower
      entries[at].status = :kept
    } else {
      entries[at].status = :conflict
    }
  }

  proof {
    layouts.written_lays_out(tree)
    layouts.a_layout_is_an_order(layouts.written(tree), tree)
  }
}

// Returns the entries' indexes, with the styles that are in the most graves first. In a tie, the
// one with the earlier graves goes first.
fn turns(entries: [Entry]) -> List<Size> {
  claim (every at in result { at < entries.size })
    and every at in 0..entries.size { result.has(at) }

  claim every late in 0..result.size {
    every early in 0..late {
      not outranks(entries[result[late]].style, entries[result[early]].style)
    }
  }

  graves = entries.map(entry => entry.style.graves.list())
  List<Size>.filled_by(entries.size, at => at).sorted_by(at => (-graves[at].size, graves[at][..]))
}

pub fn kept(entries: [Entry]) -> List<Style> {
  claim every order: List<Grave> {
    (every style in result { keeps_together(order, style) }) == every entry in entries {
      if entry.status is :kept { keeps_together(order, entry.style) }
    }
  }

  entries.filter_map(entry => if entry.status is :kept { entry.style } else { none })
}

// Returns the kept styles and the one at this index, in the table's order.
pub fn kept_with(take entries: List<Entry>, at: Size) -> List<Style> {
  require at < entries.size
  claim every order: List<Grave> {
    (every style in result { keeps_together(order, style) })
      == every style in kept(entries) + [entries[at].style] { keeps_together(order, style) }
  }

  entries[at].status = :kept
  kept(entries)
}

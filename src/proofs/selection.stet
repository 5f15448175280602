// What stays true as `fit` takes the styles in turn.
part of selection

// The order has each grave once, and keeps each kept style together.
spec fn suits(order: [Grave], grave_count: Int, entries: [Entry]) -> Bool {
  has_each_grave_once(order, grave_count) and every entry in entries {
    if entry.status is :kept { keeps_together(order, entry.style) }
  }
}

// Only untried styles have a new status, and each that's set aside conflicts with the kept ones.
spec fn is_sifted(entries: [Entry], before: [Entry], trusted: Set<Size>, grave_count: Int) -> Bool {
  entries.size == before.size
    and (every at, entry in entries {
      identical(entry.style, before[at].style)
        and if before[at].status is :untried {
          entry.status is not :named
        } else {
          entry.status == before[at].status
        }
    })
    and every entry in entries {
      if entry.status is :conflict { is_pushed_out(entry.style, entries, trusted, grave_count) }
    }
}

spec fn stands_for(tree: Group, grave_count: Int, entries: [Entry]) -> Bool {
  tree.covers(grave_count) and every order: List<Grave> {
    suits(order, grave_count, entries)
      == (has_each_grave_once(order, grave_count) and tree.permits(order))
  }
}

// Finds a set of styles that can't all be kept together, and has none to spare.
import ./cemetery { Style }
import ./groups { Group }

// The styles have to conflict. The result keeps their order.
pub fn find(grave_count: Size, styles: [Style]) -> List<Style> {
  needed(groups.unconstrained(grave_count), styles)
}

// The suspects leave `tree` no ordering. Returns some that do so too, and of which none is spare,
// preferring early ones. This is Junker's QuickXplain, which adds each style about log n times.
fn needed(tree: Group, suspects: [Style]) -> List<Style> {
  require suspects.size > 0

  if suspects.size == 1 { return copy suspects }
  early = suspects[..suspects.size / 2]
  late = suspects[suspects.size / 2..]
  with_early = (copy tree).restricted(early) else return needed(tree, early)
  needed_late = needed(with_early, late)
  with_late = (copy tree).restricted(needed_late) else return needed_late
  needed(with_late, early) + needed_late
}

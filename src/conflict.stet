// Finds a set of styles that can't all be kept together, and has none to spare.
import ./cemetery { Style }
import ./groups { Group }
import ./obstacle { Obstacle }
import ./rules { is_solvable }

pub data Conflict { styles: List<Style>, obstacle: Obstacle }

pub spec fn Conflict.is_true(self, grave_count: Int, all_styles: [Style]) -> Bool {
  (every style in @styles { all_styles.has(style) })
    and not is_solvable(grave_count, @styles)
    and (every at in 0..@styles.size { is_solvable_without(at, grave_count, @styles) })
    and @obstacle.is_true(grave_count, @styles)
}

// The result keeps the styles' order.
pub fn find(grave_count: Size, all_styles: [Style]) -> Conflict {
  proved require not is_solvable(grave_count, all_styles)
  claim result.is_true(grave_count, all_styles)

  tree = groups.unconstrained(grave_count)
  styles = needed(tree, all_styles)
  confirm_needed(tree, 0, styles.size, grave_count, styles)
  found = obstacle.find(grave_count, styles)
  Conflict { styles, obstacle: found }
}

spec fn is_solvable_without(at: Int, grave_count: Int, styles: [Style]) -> Bool {
  0 <= at < styles.size and is_solvable(grave_count, styles[..at] + styles[at + 1..])
}

// The suspects leave `tree` no ordering. Returns some that do so too, and of which none is spare,
// preferring early ones. This is Junker's QuickXplain, which adds each style about log n times.
fn needed(tree: Group, suspects: [Style]) -> List<Style> {
  require suspects.size > 0
  claim every style in result { suspects.has(style) }

  if suspects.size == 1 { return copy suspects }
  early = suspects[..suspects.size / 2]
  late = suspects[suspects.size / 2..]
  with_early = (copy tree).restricted(early) else return needed(tree, early)
  needed_late = needed(with_early, late)
  with_late = (copy tree).restricted(needed_late) else return needed_late
  needed(with_late, early) + needed_late
}

// For each style in `from..to`, finds an ordering of all the other styles, and panics if it can't.
// `tree` keeps together the styles that are outside that range.
fn confirm_needed(tree: Group, from: Size, to: Size, grave_count: Size, styles: [Style]) {
  require from < to <= styles.size
  claim every at in from..to { is_solvable_without(at, grave_count, styles) }

  if to - from == 1 {
    order = tree.graves()
    is_right = rules.check_ordering(order, grave_count, styles[..from])
      and rules.check_ordering(order, grave_count, styles[to..])
    if not is_right { panic("the tree permits a bad order") }
    return
  }

  middle = (from + to) / 2
  with_late = (copy tree).restricted(styles[middle..to]) else panic("a style is spare")
  confirm_needed(with_late, from, middle, grave_count, styles)
  with_early = (copy tree).restricted(styles[from..middle]) else panic("a style is spare")
  confirm_needed(with_early, middle, to, grave_count, styles)
}

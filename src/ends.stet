// Tells an ordering's two ends apart by a grave that's nearer to one of them.
import ./cemetery { Grave }
import ./groups { Group, means_the_same }
import ./rules { is_in_first_half, is_in_the_middle, is_same_ordering }

// The end that an answer counts from. The anchor is the grave that `--from` names.
pub type End = either | nearer_to(anchor: Grave)

// Any anchor is one of the cemetery's graves.
pub spec fn End.is_among(self, grave_count: Int) -> Bool {
  if self is :nearer_to(anchor) { anchor < grave_count }
}

// Returns true if the grave lies beyond the middle of the order.
fn is_in_second_half(grave: Grave, order: [Grave]) -> Bool {
  at = order.find(grave) else panic("an ordering has every grave")
  2 * at >= order.size
}

// Returns the order as it's read from that end.
pub fn read_from(end: End, take order: List<Grave>) -> List<Grave> {
  claim is_same_ordering(result, order)
  claim match end {
    :either => result == order
    :nearer_to(anchor) => is_in_first_half(anchor, result) or is_in_the_middle(anchor, order)
  }

  if end is :nearer_to(anchor) and is_in_second_half(anchor, order) { order.reverse() }
  order
}

// Returns the tree as it's written from that end.
pub fn written_from(end: End, take tree: Group) -> Group {
  claim means_the_same(result, tree)

  if end is :nearer_to(anchor) and is_in_second_half(anchor, tree.graves()) { tree.turn() }
  tree
}

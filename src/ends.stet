// Tells an ordering's two ends apart by a grave that's nearer to one of them.
import ./cemetery { Grave }
import ./groups { Group, means_the_same }
import ./rules { is_in_first_half, is_in_the_middle, is_same_ordering }

// Returns true if the grave lies beyond the middle of the order.
fn is_in_second_half(grave: Grave, order: [Grave]) -> Bool {
  at = order.find(grave) else panic("an ordering has every grave")
  2 * at >= order.size
}

// Returns the order as it's read from the end that's nearer to the grave.
pub fn read_from(grave: Grave, take order: List<Grave>) -> List<Grave> {
  claim is_same_ordering(result, order)
  claim is_in_first_half(grave, result) or is_in_the_middle(grave, order)

  if is_in_second_half(grave, order) { order.reverse() }
  order
}

// Returns the tree as it's written from the end that's nearer to the grave.
pub fn written_from(grave: Grave, take tree: Group) -> Group {
  claim means_the_same(result, tree)

  if is_in_second_half(grave, tree.graves()) { tree.turn() }
  tree
}

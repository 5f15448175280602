import big { Nat }
import random
import ./cemetery { Style }
import ./groups { tree_of }
import ./model { GraveCount, seen_in }
import ./numbering

// Returns each grave's positions one by one, from either end or from the one nearer to a grave.
fn listed(grave_count: Size, styles: [Style], end: End = :either) -> List<List<Int>> {
  tree = tree_of(grave_count, styles)
  var by_grave = List.filled(grave_count, List<Int>())
  each_grave(tree, end, (grave, spans) => by_grave[grave].extend(one_by_one(spans)))
  by_grave
}

fn one_by_one(spans: [Span]) -> List<Int> {
  expect every at in 1..spans.size { spans[at - 1].last + 1 < spans[at].first }
  spans.flat_map(span => List.filled_by(span.last - span.first + 1, at => span.first + at))
}

// Counts from each grave in turn, and compares its positions with those in the turned orderings.
fn check_from_each(grave_count: Size, styles: [Style], orderings: [List<Grave>]) {
  for anchor in 0..grave_count {
    orders = model.read_from(anchor, orderings) else continue
    expect listed(grave_count, styles, :nearer_to(anchor))
      == model.seen_forward_in(orders, grave_count)
  }
}

expect listed(1, [])[0] == [1]
expect listed(5, model.styles_of("01 12 23 34")) == [[1, 5], [2, 4], [3], [2, 4], [1, 5]]

// A grave with no finds can't break into a style's stretch.
expect listed(7, model.styles_of("012 345"))[6] == [1, 4, 7]

test "the positions are the model's" (seed: u64, grave_count: GraveCount) {
  var rng = random.new(seed)
  styles = model.solvable_styles(edit rng, grave_count, rng.below(8))
  expect listed(grave_count, styles) == seen_in(model.orderings(grave_count, styles), grave_count)
}

test "in a larger tree, the positions are those of the numbered orderings" (seed: u64) {
  var rng = random.new(seed)
  loop {
    styles = model.solvable_styles(edit rng, 16, 16)
    tree = tree_of(16, styles)
    if numbering.count(tree).to_u64() is some(count) and count <= 2000 {
      orders = List.filled_by(Size(count), at => {
        numbering.ordering(tree, Nat.from_u64(u64(at + 1))) else panic("it's in range")
      })

      expect listed(16, styles) == seen_in(orders, 16)
      check_from_each(16, styles, orders)
      return
    }
  }
}

test "a lone grave can follow any number of threes and fives" {
  threes = each(0..13)
  fives = each(0..7)
  var styles = List<Style>(), next: Size = 1
  for size in List.filled(threes, 3) + List.filled(fives, 5) {
    styles.push(model.style_of(model.indexes(next + size)[next..]))
    next += size
  }

  var expected = Set<Int>()
  for a in 0..=threes {
    for b in 0..=fives { expected.add(1 + 3 * a + 5 * b) }
  }

  expect listed(next, styles)[0] == expected.keys().sorted()
}

test "a grave can be in the middle if the model has it there" (seed: u64, grave_count: GraveCount) {
  var rng = random.new(seed)
  styles = model.solvable_styles(edit rng, grave_count, rng.below(8))
  tree = tree_of(grave_count, styles)
  orderings = model.orderings(grave_count, styles)
  for grave in 0..grave_count {
    expect can_be_in_the_middle(grave, tree) == (model.read_from(grave, orderings) is none)
  }
}

// Grave 2 is in the middle of ordering 1, and can only come nearer.
expect listed(5, model.styles_of("012 123 34"), :nearer_to(0)) == [[1], [2, 3], [2, 3], [4], [5]]

// With nothing to go on, only the named grave keeps to one half.
expect listed(4, [], :nearer_to(2)) == [[1, 2, 3, 4], [1, 2, 3, 4], [1, 2], [1, 2, 3, 4]]

test "the positions from one end are the model's" (seed: u64, grave_count: GraveCount) {
  var rng = random.new(seed)
  styles = model.solvable_styles(edit rng, grave_count, rng.below(8))
  check_from_each(grave_count, styles, model.orderings(grave_count, styles))
}

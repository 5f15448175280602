import random
import ./model { GraveCount, styles_of }

// Returns the tree for styles that are known not to conflict.
pub fn tree_of(grave_count: Size, styles: [Style]) -> Group {
  build(grave_count, styles) else panic("the styles are solvable")
}

// Shows a shuffled group in parentheses, and a reversible one in square brackets.
fn Group.shape(self) -> Text {
  inside = @parts.map(part => part.shape()).join(" ")
  match @kind {
    :grave(grave) => "{grave}"
    :shuffled => "({inside})"
    :reversible => "[{inside}]"
  }
}

// Lists the orders that the tree permits, by doing all that its groups allow.
fn Group.orders(self) -> List<List<Grave>> {
  if @kind is :grave(grave) { return [[grave]] }
  model.joined(@parts.map(part => part.orders()), @kind is :shuffled).sorted()
}

fn shape_of(grave_count: Size, styles: Str) -> Text {
  build(grave_count, styles_of(styles)).map(tree => tree.shape()) else "conflict"
}

expect shape_of(1, "0") == "0"
expect shape_of(3, "") == "(0 1 2)"
expect shape_of(3, "0 012") == "(0 1 2)"
expect shape_of(4, "13 31") == "(0 (1 3) 2)"
expect shape_of(4, "21 10") == "([0 1 2] 3)"
expect shape_of(6, "0123 2345") == "[(0 1) (2 3) (4 5)]"
expect shape_of(3, "01 12 20") == "conflict"
expect shape_of(6, "01 23 45 135") == "conflict"

// There are 941 trees on five labeled graves (OEIS A136629).
test "adding any style to any tree of five graves keeps just the orders that it should" {
  styles =
    List.filled_by(32, bits => model.style_of(model.indexes(5).filter(at => (bits >> at) & 1 == 1)))
  var waiting: List<Group> = [unconstrained(5)]
  var seen = Set.of([unconstrained(5).shape()])
  while waiting.pop() is some(tree) {
    orders = tree.orders()
    for style in styles {
      expected = orders.filter(order => model.is_unbroken(order, style))
      var next = tree.restricted([style]) else {
        expect expected.is_empty()
        continue
      }

      expect next.orders() == expected
      next.tidy()
      if seen.add(next.shape()) { waiting.push(next) }
    }
  }

  expect seen.size == 941
}

test "the tree permits the model's orders" (seed: u64, grave_count: GraveCount) {
  var rng = random.new(seed)
  var styles = model.solvable_styles(edit rng, grave_count, rng.below(6))
  styles.push(model.stray_style(edit rng, grave_count))
  orders = build(grave_count, styles).map(tree => tree.orders()) else []
  expect orders == model.valid_orders(grave_count, styles)
}

fn Group.is_narrow(self) -> Bool {
  (@kind is :reversible or @parts.size <= 4) and @parts.all(part => part.is_narrow())
}

// Returns a tree that shuffles at most four parts at a time, so that its orders can be listed.
fn narrow_tree(edit rng: random.Rng, grave_count: Size) -> Group {
  loop {
    styles = model.solvable_styles(edit rng, grave_count, 12)
    tree = tree_of(grave_count, styles)
    if tree.is_narrow() { return tree }
  }
}

// These trees are too large for the model, so the one before each step stands in for it.
test "a style is added correctly to a deep tree" (seed: u64) {
  var rng = random.new(seed)
  tree = narrow_tree(edit rng, 11)
  orders = tree.orders()
  for _ in 0..10 {
    // A stretch of a permitted order fits, and with one grave more or less it may not.
    start = rng.below(10)
    var style =
      model.style_of(orders[rng.below(orders.size)][start..start + 2 + rng.below(10 - start)])
    if rng.below(2) == 0 { style.graves.toggle_all(BitSet.of([rng.below(11)])) }
    expect (tree.restricted([style]).map(next => next.orders()) else [])
      == orders.filter(order => model.is_unbroken(order, style))
  }
}

test "the order of the styles doesn't change the tree" (seed: u64) {
  var rng = random.new(seed)
  var styles = model.solvable_styles(edit rng, 40, rng.below(30))
  tree = tree_of(40, styles)
  rng.shuffle(edit styles)
  expect build(40, styles).map(other => other.shape()) == tree.shape()
}

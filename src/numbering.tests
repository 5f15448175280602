import random
import ./groups { tree_of }
import ./model { GraveCount, styles_of }

fn count_of(grave_count: Size, styles: Str) -> Text {
  count(tree_of(grave_count, styles_of(styles))).decimal()
}

expect count_of(1, "0") == "1"
expect count_of(2, "") == "1"
expect count_of(3, "") == "3"
expect count_of(4, "01 12 23") == "1"
expect count_of(6, "0123 2345") == "8"
expect count_of(30, "") == "132626429906095529318154240000000"  // half of 30!

test "the count is the model's" (seed: u64, grave_count: GraveCount) {
  var rng = random.new(seed)
  styles = model.solvable_styles(edit rng, grave_count, rng.below(8))
  expected = model.orderings(grave_count, styles).size
  expect count(tree_of(grave_count, styles)).decimal() == "{expected}"
}

test "the numbers give each of the model's orderings once" (seed: u64, grave_count: GraveCount) {
  var rng = random.new(seed)
  styles = model.solvable_styles(edit rng, grave_count, rng.below(8))
  tree = tree_of(grave_count, styles)
  expected = model.orderings(grave_count, styles)
  numbered = List.filled_by(expected.size, at => {
    order = ordering(tree, Nat.from_u64(u64(at + 1))) else panic("a number has no ordering")
    if order <= order.reversed() { order } else { order.reversed() }
  })

  expect numbered.sorted() == expected
  expect ordering(tree, Nat.zero()) is none
  expect ordering(tree, Nat.from_u64(u64(expected.size + 1))) is none
}

test "a number may need more than 64 bits" {
  tree = tree_of(30, [])
  expect ordering(tree, Nat.from_u64(1)) == model.indexes(30)
  expect ordering(tree, count(tree)) == model.indexes(30)[2..].reversed() + [0, 1]
  expect ordering(tree, count(tree).add(Nat.from_u64(1))) is none
}

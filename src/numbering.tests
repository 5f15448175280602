import random
import ./cemetery { Style }
import ./model { GraveCount, styles_of }

fn tree_of(grave_count: Size, styles: [Style]) -> Group {
  groups.build(grave_count, styles) else panic("the styles are solvable")
}

fn count_of(grave_count: Size, styles: Str) -> Text {
  count(tree_of(grave_count, styles_of(styles))).decimal()
}

expect count_of(1, "0") == "1"
expect count_of(2, "") == "1"
expect count_of(3, "") == "3"
expect count_of(4, "01 12 23") == "1"
expect count_of(6, "0123 2345") == "8"
expect count_of(30, "") == "132626429906095529318154240000000"  // half of 30!

test "the count is the model's" (seed: u64, grave_count: GraveCount) {
  var rng = random.new(seed)
  styles = model.solvable_styles(edit rng, grave_count, rng.below(8))
  expected = model.orderings(grave_count, styles).size
  expect count(tree_of(grave_count, styles)).decimal() == "{expected}"
}

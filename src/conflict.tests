import random
import ./model { styles_of }

fn found_in(grave_count: Size, styles: Str) -> List<Style> {
  find(grave_count, styles_of(styles)).styles
}

expect found_in(5, "01 34 12 012 02 4") == styles_of("01 12 02")
expect found_in(4, "01 01 02 02 03 03") == styles_of("01 02 03")

// Tucker (1972) showed that every conflict holds one of five patterns, of which three can grow.
table Pattern | grave_count: Size | styles: Str {
  ring        | 5                 | "01 12 23 34 40"
  two_covers  | 5                 | "01 12 23 0124 1234"
  one_cover   | 5                 | "01 12 23 124"
  three_arms  | 6                 | "01 23 45 135"
  fork        | 5                 | "01 0123 23 034"
}

test "each of Tucker's patterns is reported whole, with an obstacle" {
  pattern = each(Pattern.all)
  expect found_in(pattern.grave_count, pattern.styles) == styles_of(pattern.styles)
}

// Returns styles that conflict.
fn spoiled_styles(edit rng: random.Rng, grave_count: Size) -> List<Style> {
  var styles = model.solvable_styles(edit rng, grave_count, rng.below(2 * grave_count))
  while groups.build(grave_count, styles) is not none {
    styles.push(model.stray_style(edit rng, grave_count))
  }

  rng.shuffle(edit styles)
  styles
}

test "the model can't order a conflict, but can if any one style is removed" (seed: u64) {
  var rng = random.new(seed)
  grave_count = 3 + rng.below(5)
  styles = spoiled_styles(edit rng, grave_count)
  found = find(grave_count, styles).styles
  expect found.all(style => styles.has(style))
  expect model.valid_orders(grave_count, found).is_empty()
  for at in 0..found.size {
    expect not model.valid_orders(grave_count, found[..at] + found[at + 1..]).is_empty()
  }
}

// An obstacle is proved to rule out every ordering, so this needs no model.
test "a conflict among many graves has an obstacle, which uses every style" (seed: u64) {
  var rng = random.new(seed)
  grave_count = 3 + rng.below(60)
  found = find(grave_count, spoiled_styles(edit rng, grave_count))
  links = found.obstacle.chains.flat_map(chain => chain.links)
  expect Set.of(links).size == found.styles.size
}

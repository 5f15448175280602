import random
import ./model { GraveCount }

expect check_ordering([2, 0, 1], 3, model.styles_of("01 02"))
expect not check_ordering([0, 1], 3, [])
expect not check_ordering([0, 1, 1], 3, [])
expect not check_ordering([0, 1, 3], 3, [])
expect not check_ordering([0, 1, 2], 3, model.styles_of("01 02"))

// The claim would also hold of a check that refused everything.
test "the check passes every order that the model does" (seed: u64, grave_count: GraveCount) {
  var rng = random.new(seed)
  style = model.stray_style(edit rng, grave_count)
  for order in model.permutations(grave_count) {
    expect check_ordering(order, grave_count, [style]) == model.is_unbroken(order, style)
  }
}

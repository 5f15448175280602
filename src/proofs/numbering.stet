// Why the numbers from 1 to the count give each ordering once.
part of numbering

// How many options each of a group's choices has.
spec fn options_in(group: Group) -> [Int] {
  own_options(group) + group.parts.flat_map(part => options_in(part))
}

spec fn own_options(group: Group) -> [Int] {
  match group.kind {
    :grave(_) => []
    :shuffled => range_list(2, group.parts.size + 1)
    :reversible => [2]
  }
}

spec fn options_of(parts: [Group]) -> [Int] { parts.flat_map(part => options_in(part)) }

// Leaves out the first choice of the whole tree.
spec fn but_first(items: [Int]) -> [Int] {
  if items.size == 0 { [] } else { items[1..] }
}

spec fn as_ints(sizes: [Size]) -> [Int] { sizes.map(size => Int(size)) }

spec fn product_of(factors: [Int]) -> Int {
  if factors.size == 0 { 1 } else { factors[0] * product_of(factors[1..]) }
}

proof fn product_of_halves(a: [Int], b: [Int]) {
  claim product_of(a + b) == product_of(a) * product_of(b)

  if a.size > 0 {
    product_of_halves(a[1..], b)
    prove (a + b)[1..] == a[1..] + b
  }
}

// The picks are the digits of an index, with the lowest first.
spec fn index_of(picks: [Int], options: [Int]) -> Int {
  if picks.size == 0 or options.size == 0 { return 0 }
  picks[0] + options[0] * index_of(picks[1..], options[1..])
}

spec fn are_among(picks: [Int], options: [Int]) -> Bool {
  picks.size == options.size and every at, pick in picks { 0 <= pick < options[at] }
}

proof fn index_is_in_range(picks: [Int], options: [Int]) {
  require are_among(picks, options)
  claim 0 <= index_of(picks, options) < product_of(options)

  if picks.size > 0 { index_is_in_range(picks[1..], options[1..]) }
}

proof fn one_more_digit(picks: [Int], options: [Int], pick: Int, option: Int) {
  require picks.size == options.size
  claim index_of(picks + [pick], options + [option])
    == index_of(picks, options) + product_of(options) * pick
  claim product_of(options + [option]) == product_of(options) * option

  if picks.size > 0 {
    one_more_digit(picks[1..], options[1..], pick, option)
    prove (picks + [pick])[1..] == picks[1..] + [pick]
    prove (options + [option])[1..] == options[1..] + [option]
  }
}

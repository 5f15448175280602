// Why the numbers from 1 to the count give each ordering once.
part of numbering

// How many options each of a group's choices has.
spec fn options_in(group: Group) -> [Int] {
  own_options(group) + group.parts.flat_map(part => options_in(part))
}

spec fn own_options(group: Group) -> [Int] {
  match group.kind {
    :grave(_) => []
    :shuffled => range_list(2, group.parts.size + 1)
    :reversible => [2]
  }
}

spec fn options_of(parts: [Group]) -> [Int] { parts.flat_map(part => options_in(part)) }

// Leaves out the first choice of the whole tree.
spec fn but_first(items: [Int]) -> [Int] {
  if items.size == 0 { [] } else { items[1..] }
}

spec fn as_ints(sizes: [Size]) -> [Int] { sizes.map(size => Int(size)) }

spec fn product_of(factors: [Int]) -> Int {
  if factors.size == 0 { 1 } else { factors[0] * product_of(factors[1..]) }
}

proof fn product_of_halves(a: [Int], b: [Int]) {
  claim product_of(a + b) == product_of(a) * product_of(b)

  if a.size > 0 { product_of_halves(a[1..], b) }
}

// The picks are the digits of an index, with the lowest first.
spec fn index_of(picks: [Int], options: [Int]) -> Int {
  if picks.size == 0 or options.size == 0 { return 0 }
  picks[0] + options[0] * index_of(picks[1..], options[1..])
}

spec fn are_among(picks: [Int], options: [Int]) -> Bool {
  picks.size == options.size and every at, pick in picks { 0 <= pick < options[at] }
}

proof fn index_is_in_range(picks: [Int], options: [Int]) {
  require are_among(picks, options)
  claim 0 <= index_of(picks, options) < product_of(options)

  if picks.size > 0 { index_is_in_range(picks[1..], options[1..]) }
}

proof fn indexes_differ(a: [Int], b: [Int], options: [Int]) {
  require are_among(a, options), are_among(b, options), index_of(a, options) == index_of(b, options)
  claim a == b

  if a.size > 0 { indexes_differ(a[1..], b[1..], options[1..]) }
}

proof fn one_more_digit(picks: [Int], options: [Int], pick: Int, option: Int) {
  require picks.size == options.size
  claim index_of(picks + [pick], options + [option])
    == index_of(picks, options) + product_of(options) * pick
  claim product_of(options + [option]) == product_of(options) * option

  if picks.size > 0 { one_more_digit(picks[1..], options[1..], pick, option) }
}

// The picks that an order stands for, when it's read this way.
spec fn picks_in(group: Group, order: [Grave], way: Way) -> [Int] {
  own_picks(group, order, way) + group.parts.flat_map(part => picks_in(part, order, way))
}

spec fn picks_of(parts: [Group], order: [Grave], way: Way) -> [Int] {
  parts.flat_map(part => picks_in(part, order, way))
}

spec fn own_picks(group: Group, order: [Grave], way: Way) -> [Int] {
  match group.kind {
    :grave(_) => []
    :shuffled => shuffle_picks(group.parts, order, way)
    :reversible => [Int(not are_in_line(group.parts, order, way))]
  }
}

// For each part after the first, how many of the earlier ones it goes ahead of.
spec fn shuffle_picks(parts: [Group], order: [Grave], way: Way) -> [Int] {
  claim result.size == max(parts.size - 1, 0)
  claim every at, pick in result { 0 <= pick <= at + 1 }

  if parts.size <= 1 { return [] }
  earlier = parts[..parts.size - 1]
  shuffle_picks(earlier, order, way) + [passed(parts[parts.size - 1], earlier, order, way)]
}

spec fn passed(part: Group, others: [Group], order: [Grave], way: Way) -> Int {
  others.count(other => part.precedes(other, order, way))
}

proof fn picks_are_options(group: Group, order: [Grave], way: Way) {
  claim are_among(picks_in(group, order, way), options_in(group))

  prove every part in group.parts { are_among(picks_in(part, order, way), options_in(part)) } by {
    picks_are_options(part, order, way)
  }

  parts_picks_are_options(group.parts, order, way)
}

proof fn parts_picks_are_options(parts: [Group], order: [Grave], way: Way) {
  require every part in parts { are_among(picks_in(part, order, way), options_in(part)) }
  claim are_among(picks_of(parts, order, way), options_of(parts))

  if parts.size > 0 {
    (earlier, last) = (parts[..parts.size - 1], parts[parts.size - 1])
    parts_picks_are_options(earlier, order, way)
  }
}

// Laying a group out

// The graves are in just those orders that the group permits, and that stand for these picks.
spec fn is_arranged(graves: [Grave], group: Group, picks: [Int]) -> Bool {
  lists(graves, [group]) and every order: List<Grave> {
    every way: Way {
      follow(graves, order, way) == (group.permits(order) and picks_in(group, order, way) == picks)
    }
  }
}

spec fn are_arranged(stretches: [List<Grave>], parts: [Group], picks: [Int]) -> Bool {
  layouts.each_lists(stretches, parts) and every order: List<Grave> {
    every way: Way {
      (every stretch in stretches { follow(stretch, order, way) })
        == ((every part in parts { part.permits(order) }) and picks_of(parts, order, way) == picks)
    }
  }
}

proof fn one_more_stretch(
  stretches: [List<Grave>],
  stretch: List<Grave>,
  parts: [Group],
  at: Int,
  picks: [Size],
) {
  require 0 <= at < parts.size

  spec from = options_of(parts[..at]).size
  spec size = options_in(parts[at]).size

  require from + size <= picks.size
  require are_arranged(stretches, parts[..at], as_ints(picks[..from]))
  require is_arranged(stretch, parts[at], as_ints(picks[from..][..size]))

  claim options_of(parts[..at + 1]).size == from + size
  claim are_arranged(stretches + [stretch], parts[..at + 1], as_ints(picks[..from + size]))

  (early, late) = (as_ints(picks[..from]), as_ints(picks[from..][..size]))
  arranged_by_halves(stretches, parts[..at], early, stretch, parts[at], late)
}

proof fn arranged_by_halves(
  stretches: [List<Grave>],
  parts: [Group],
  early: [Int],
  stretch: List<Grave>,
  part: Group,
  late: [Int],
) {
  require are_arranged(stretches, parts, early),
    is_arranged(stretch, part, late),
    late.size == options_in(part).size
  claim are_arranged(stretches + [stretch], parts + [part], early + late)

  prove every order: List<Grave> {
    every way: Way {
      (picks_of(parts + [part], order, way) == early + late)
        == (picks_of(parts, order, way) == early and picks_in(part, order, way) == late)
    }
  } by {
    picks_are_options(part, order, way)
  }
}

spec fn has_each_index(layout: [Size], size: Int) -> Bool {
  layout.size == size
    and (every at in layout { at < size })
    and every at in 0..size { layout.has(at) }
}

spec fn laid_out(parts: [Group], layout: [Size]) -> [Group] {
  require every at in layout { at < parts.size }

  layout.map(at => parts[at])
}

spec fn is_reordering(layout: [Size], parts: [Group]) -> Bool {
  has_each_index(layout, parts.size) and is_permutation(laid_out(parts, layout), parts)
}

spec fn is_shuffle(layout: [Size], parts: [Group], picks: [Int]) -> Bool {
  is_reordering(layout, parts) and every order: List<Grave> {
    every way: Way {
      are_in_line(laid_out(parts, layout), order, way)
        == (are_apart(parts, order) and shuffle_picks(parts, order, way) == picks)
    }
  }
}

// The group allows its parts to lie as they do, whatever happens inside them.
spec fn allows(group: Group, order: [Grave]) -> Bool {
  if group.kind is :shuffled { return are_apart(group.parts, order) }
  are_in_line(group.parts, order, :forward) or are_in_line(group.parts, order, :backward)
}

spec fn is_layout(layout: [Size], group: Group, picks: [Int]) -> Bool {
  is_reordering(layout, group.parts) and every order: List<Grave> {
    every way: Way {
      are_in_line(laid_out(group.parts, layout), order, way)
        == (allows(group, order) and own_picks(group, order, way) == picks)
    }
  }
}

proof fn reversible_layout(group: Group, forward: [Size], layout: [Size], pick: Int) {
  require group.kind is :reversible,
    forward.size == group.parts.size,
    every at, index in forward { index == at }
  require 0 <= pick <= 1, layout == if pick == 0 { forward } else { forward.reversed() }
  claim is_layout(layout, group, [pick])

  parts = group.parts
  prove every at in 0..parts.size {
    layout[if pick == 0 { at } else { parts.size - 1 - at }] == at
  }

  prove has_each_index(layout, parts.size)
  prove identical(laid_out(parts, layout), if pick == 0 { parts } else { parts.reversed() })
  prove every order: List<Grave> {
    every way: Way {
      are_in_line(laid_out(parts, layout), order, way)
        == (allows(group, order) and own_picks(group, order, way) == [pick])
    }
  } by {
    layouts.only_one_way(parts[0], parts[1], order)
    prove are_in_line(parts.reversed(), order, way) == are_in_line(parts, order, way.opposite)
  }
}

// A part that's put into a line goes ahead of those that come after it, and of no others.
proof fn inserting(line: [Group], part: Group, pick: Int, order: [Grave], way: Way) {
  require 0 <= pick <= line.size

  spec gap = line.size - pick
  claim are_in_line(line[..gap] + [part] + line[gap..], order, way)
    == (are_in_line(line, order, way)
      and (every other in line { other.is_apart_from(part, order) })
      and passed(part, line, order, way) == pick)

  prove every other in line {
    not (other.precedes(part, order, way) and part.precedes(other, order, way))
  } by {
    layouts.only_one_way(other, part, order)
  }

  if are_in_line(line, order, way) {
    count_of_a_tail(line, other => part.precedes(other, order, way), pick)
  }
}

// If whatever follows an item that passes does too, their count says which they are.
proof fn count_of_a_tail(line: [Group], passes: fn(Group) -> Bool, count: Int) {
  require 0 <= count <= line.size
  require every j in 0..line.size {
    every i in 0..j {
      if passes(line[i]) { passes(line[j]) }
    }
  }

  claim (line.count(passes) == count)
    == every at, item in line { passes(item) == (at >= line.size - count) }

  first = line.find_where(passes) else line.size
  prove line[..first].count(passes) == 0
}

proof fn one_more_in_the_shuffle(
  parts: [Group],
  part: Group,
  layout: [Size],
  longer: [Size],
  picks: [Int],
  pick: Int,
) {
  require 0 < parts.size <= Size.max_items(),
    is_shuffle(layout, parts, picks),
    0 <= pick <= parts.size

  spec gap = parts.size - pick

  require longer == layout[..gap] + [Size(parts.size)] + layout[gap..]

  claim is_shuffle(longer, parts + [part], picks + [pick])

  line = laid_out(parts, layout)
  prove every at in 0..parts.size + 1 { longer.has(at) }
  prove identical(laid_out(parts + [part], longer), line[..gap] + [part] + line[gap..])
  prove every order: List<Grave> {
    every way: Way {
      are_in_line(line[..gap] + [part] + line[gap..], order, way)
        == (are_apart(parts + [part], order)
          and shuffle_picks(parts + [part], order, way) == picks + [pick])
    }
  } by {
    inserting(line, part, pick, order, way)
    one_more_pick(parts, line, part, order, way)
  }
}

proof fn one_more_pick(parts: [Group], line: [Group], part: Group, order: [Grave], way: Way) {
  require parts.size > 0, is_permutation(line, parts)
  claim shuffle_picks(parts + [part], order, way)
    == shuffle_picks(parts, order, way) + [passed(part, line, order, way)]
  claim are_apart(parts + [part], order)
    == (are_apart(parts, order) and every other in line { other.is_apart_from(part, order) })
}

proof fn stretches_in_their_layout(
  group: Group,
  layout: [Size],
  own: [Int],
  stretches: [List<Grave>],
  inside: [Int],
) {
  require group.kind is not :grave(_),
    is_layout(layout, group, own),
    own.size == own_options(group).size
  require are_arranged(stretches, group.parts, inside)
  claim is_arranged(layout.flat_map(at => stretches[at]), group, own + inside)

  line = laid_out(group.parts, layout)
  laid = layout.map(at => stretches[at])
  graves = layouts.joined(laid)
  flat_map_same(laid, stretch => stretch, layout, at => stretches[at])
  layouts.joined_lists_the_line(laid, line)
  groups.reordering(line, group.parts)
  groups.opening(group)
  prove every order: List<Grave> {
    every way: Way {
      follow(graves, order, way)
        == (group.permits(order) and picks_in(group, order, way) == own + inside)
    }
  } by {
    layouts.joined_follows(laid, line, order, way)
    prove (every stretch in laid { follow(stretch, order, way) })
      == every stretch in stretches { follow(stretch, order, way) }
    prove group.permits(order)
      == (allows(group, order) and every part in group.parts { part.permits(order) })
  }
}

// Whole orderings

// The way to read an order so that the tree's first pick is 0.
spec fn way_of(order: [Grave], tree: Group) -> Way {
  if own_picks(tree, order, :forward).first() == 1 { :backward } else { :forward }
}

spec fn digits_of(order: [Grave], tree: Group) -> [Int] {
  but_first(picks_in(tree, order, way_of(order, tree)))
}

pub spec fn number_of(order: [Grave], tree: Group) -> Int {
  1 + index_of(digits_of(order, tree), but_first(options_in(tree)))
}

// The tree permits the order. Of all that it permits, just that one and its reversal have the
// number.
pub spec fn is_numbered(order: [Grave], tree: Group, number: Int) -> Bool {
  has_each_grave_once(order, tree.size) and tree.permits(order) and every other: List<Grave> {
    if has_each_grave_once(other, tree.size) and tree.permits(other) {
      is_same_ordering(order, other) == (number_of(other, tree) == number)
    }
  }
}

proof fn number_is_in_range(order: [Grave], tree: Group) {
  claim are_among(digits_of(order, tree), but_first(options_in(tree)))
  claim 1 <= number_of(order, tree) <= count_for(tree)

  picks_are_options(tree, order, way_of(order, tree))
  index_is_in_range(digits_of(order, tree), but_first(options_in(tree)))
}

proof fn first_shuffle_pick(parts: [Group], order: [Grave], way: Way) {
  require parts.size >= 2
  claim shuffle_picks(parts, order, way)[0] == Int(parts[1].precedes(parts[0], order, way))

  if parts.size > 2 { first_shuffle_pick(parts[..parts.size - 1], order, way) }
}

// Reversing an order always changes the tree's first pick.
proof fn first_pick_is_the_way(order: [Grave], tree: Group, way: Way) {
  require tree.kind is not :grave(_), tree.permits(order)
  claim picks_in(tree, order, way).size > 0
    and (picks_in(tree, order, way)[0] == 0) == (way == way_of(order, tree))

  layouts.only_one_way(tree.parts[0], tree.parts[1], order)
  if tree.kind is :shuffled {
    first_shuffle_pick(tree.parts, order, :forward)
    prove tree.parts[0].is_apart_from(tree.parts[1], order)
  }
}

proof fn digits_give_one_ordering(order: List<Grave>, tree: Group, digits: [Int]) {
  require tree.covers(tree.size), are_among(digits, but_first(options_in(tree)))
  require is_arranged(order, tree, if tree.kind is :grave(_) { [] } else { [0] + digits })
  claim is_numbered(order, tree, 1 + index_of(digits, but_first(options_in(tree))))

  options = but_first(options_in(tree))
  layouts.a_list_is_an_order(order, tree)
  prove every other: List<Grave> {
    if has_each_grave_once(other, tree.size) and tree.permits(other) {
      is_same_ordering(order, other) == (number_of(other, tree) == 1 + index_of(digits, options))
    }
  } by {
    layouts.following_is_being(order, other, :forward)
    layouts.following_is_being(order, other, :backward)
    number_is_in_range(other, tree)
    if index_of(digits_of(other, tree), options) == index_of(digits, options) {
      indexes_differ(digits_of(other, tree), digits, options)
    }

    if tree.kind is not :grave(_) { first_pick_is_the_way(other, tree, :forward) }
  }
}

// Why the spans hold just the positions that each grave can have.
part of positions

// `starts` has the positions at which the group can begin in the tree.
spec fn is_placed(group: Group, starts: [Span], tree: Group, end: End) -> Bool {
  has_an_order(group) and every grave: Grave {
    every position: Int {
      if group.has(grave) {
        can_be_at(position, grave, tree, end) == is_reached(position, grave, group, starts)
      }
    }
  }
}

spec fn has_an_order(group: Group) -> Bool {
  any order: List<Grave> { group.permits(order) }
}

spec fn is_reached(position: Int, grave: Grave, group: Group, starts: [Span]) -> Bool {
  any start in 1..position + 1 {
    include(starts, start) and can_have_offset(group, grave, position - start)
  }
}

// If the group can begin at `starts`, then its part can begin at `part_starts`.
spec fn are_starts_of(part_starts: [Span], group: Group, at: Int, starts: [Span]) -> Bool {
  0 <= at < group.parts.size and every position: Int {
    include(part_starts, position) == any start in 1..position + 1 {
      include(starts, start) and can_go_before(group, at, position - start)
    }
  }
}

proof fn placing_the_tree(tree: Group, starts: [Span]) {
  require tree.covers(tree.size), starts.size == 1, starts[0].first == 1, starts[0].last == 1
  claim is_placed(tree, starts, tree, :either)

  layouts.written_lays_out(tree)
  prove every grave: Grave {
    every position: Int {
      can_be_at(position, grave, tree, :either) == is_reached(position, grave, tree, starts)
    }
  } by {
    offsets_are_positions(tree, grave, position)
  }
}

// No two parts share a grave, so only the one that has it matters.
proof fn no_other_part_has(group: Group, at: Int, grave: Grave) {
  require has_an_order(group), 0 <= at < group.parts.size, group.parts[at].has(grave)
  claim every other, part in group.parts { other == at or not part.has(grave) }
}

proof fn reaching_a_part(
  part_starts: [Span],
  group: Group,
  at: Int,
  starts: [Span],
  grave: Grave,
  position: Int,
) {
  require are_starts_of(part_starts, group, at, starts), position <= Int.max_value()

  spec part = group.parts[at]

  require part.has(grave), every other, each in group.parts { other == at or not each.has(grave) }

  claim is_reached(position, grave, part, part_starts) == is_reached(position, grave, group, starts)
}

proof fn placing_a_part(
  part_starts: [Span],
  group: Group,
  at: Int,
  starts: [Span],
  tree: Group,
  end: End,
) {
  require is_placed(group, starts, tree, end), are_starts_of(part_starts, group, at, starts)
  claim is_placed(group.parts[at], part_starts, tree, end)

  part = group.parts[at]
  prove every grave: Grave {
    every position: Int {
      if part.has(grave) {
        can_be_at(position, grave, tree, end) == is_reached(position, grave, part, part_starts)
      }
    }
  } by {
    no_other_part_has(group, at, grave)

    // So the grave reaches the same positions from the part's starts as from the group's.
    reaching_a_part(part_starts, group, at, starts, grave, position)
  }
}

spec fn is_shifted(shifted: [Span], spans: [Span], one: Int, other: Int) -> Bool {
  every position: Int {
    include(shifted, position)
      == (include(spans, position - one) or include(spans, position - other))
  }
}

// Shuffled groups

// The position is one of the starts, plus some of the sizes.
spec fn is_after_some(position: Int, sizes: [Size], starts: [Span]) -> Bool {
  claim if result { position >= 1 }

  last = sizes.last() else return include(starts, position)
  is_after_some(position, sizes[..sizes.size - 1], starts)
    or is_after_some(position - last, sizes[..sizes.size - 1], starts)
}

spec fn are_after_some(spans: [Span], sizes: [Size], starts: [Span]) -> Bool {
  every position: Int {
    include(spans, position) == is_after_some(position, sizes, starts)
  }
}

proof fn after_some_is_a_sum(position: Int, sizes: [Size], starts: [Span]) {
  claim is_after_some(position, sizes, starts) == any start in 1..position + 1 {
    include(starts, start) and some_add_up_to(sizes, position - start)
  }

  if sizes.last() is some(last) {
    earlier = sizes[..sizes.size - 1]
    after_some_is_a_sum(position, earlier, starts)
    after_some_is_a_sum(position - last, earlier, starts)
  }
}

proof fn any_size_can_be_last(position: Int, sizes: [Size], at: Int, starts: [Span]) {
  require 0 <= at < sizes.size
  claim is_after_some(position, sizes, starts)
    == (is_after_some(position, sizes.without(at), starts)
      or is_after_some(position - sizes[at], sizes.without(at), starts))
  decreases sizes.size

  (earlier, last) = (sizes[..sizes.size - 1], sizes[sizes.size - 1])
  if at < sizes.size - 1 {
    any_size_can_be_last(position, earlier, at, starts)
    any_size_can_be_last(position - last, earlier, at, starts)
  }
}

proof fn sizes_go_in_any_order(position: Int, a: [Size], b: [Size], starts: [Span]) {
  require is_permutation(a, b)
  claim is_after_some(position, a, starts) == is_after_some(position, b, starts)
  decreases a.size

  if a.last() is some(last) {
    at = b.find(last) else 0
    earlier = a[..a.size - 1]
    sizes_go_in_any_order(position, earlier, b.without(at), starts)
    sizes_go_in_any_order(position - last, earlier, b.without(at), starts)
    any_size_can_be_last(position, b, at, starts)
  }
}

spec fn with_copies(sizes: [Size], size: Size, count: Int) -> [Size] {
  claim every other: Size {
    result.count_of(other) == sizes.count_of(other) + if other == size { max(count, 0) } else { 0 }
  }

  if count <= 0 { sizes } else { with_copies(sizes, size, count - 1) + [size] }
}

// It takes only one shift to allow for `more` copies, so long as that leaves no gap.
proof fn doubling(
  position: Int,
  sizes: [Size],
  size: Size,
  allowed: Int,
  more: Int,
  starts: [Span],
) {
  require 0 <= more <= allowed + 1, allowed >= 0

  spec so_far = with_copies(sizes, size, allowed)
  claim is_after_some(position, with_copies(sizes, size, allowed + more), starts)
    == (is_after_some(position, so_far, starts)
      or is_after_some(position - more * size, so_far, starts))

  after_copies(position - more * size, sizes, size, allowed, starts)
}

spec fn is_after_multiple(
  position: Int,
  sizes: [Size],
  size: Size,
  count: Int,
  starts: [Span],
) -> Bool {
  is_after_some(position - count * size, sizes, starts)
}

spec fn is_after_multiples(
  position: Int,
  sizes: [Size],
  size: Size,
  most: Int,
  starts: [Span],
) -> Bool {
  any count in 0..most + 1 { is_after_multiple(position, sizes, size, count, starts) }
}

proof fn after_copies(position: Int, sizes: [Size], size: Size, most: Int, starts: [Span]) {
  require most >= 0
  claim is_after_some(position, with_copies(sizes, size, most), starts)
    == is_after_multiples(position, sizes, size, most, starts)
  decreases most

  if most > 0 {
    after_copies(position, sizes, size, most - 1, starts)
    after_copies(position - size, sizes, size, most - 1, starts)
  }
}

proof fn shifting_doubles(
  shifted: [Span],
  spans: [Span],
  sizes: [Size],
  size: Size,
  allowed: Int,
  more: Int,
  starts: [Span],
) {
  require 0 <= more <= allowed + 1, allowed >= 0
  require are_after_some(spans, with_copies(sizes, size, allowed), starts),
    is_shifted(shifted, spans, 0, more * size)
  claim are_after_some(shifted, with_copies(sizes, size, allowed + more), starts)

  prove every position: Int {
    include(shifted, position)
      == is_after_some(position, with_copies(sizes, size, allowed + more), starts)
  } by {
    doubling(position, sizes, size, allowed, more, starts)
  }
}

spec fn counts_sizes(part_counts: Map<Size, Int>, parts: [Group]) -> Bool {
  every size: Size {
    (part_counts.get(size) else 0) == sizes_of(parts).count_of(size)
  }
}

// These are the starts of each of the group's parts that has this size.
spec fn are_starts_by_size(spans: [Span], size: Size, group: Group, starts: [Span]) -> Bool {
  every at, part in group.parts {
    if part.size == size { are_starts_of(spans, group, at, starts) }
  }
}

// The spans have each of the starts, plus the sizes of any of the parts.
spec fn are_after_parts(spans: [Span], parts: [Group], starts: [Span]) -> Bool {
  every position: Int {
    include(spans, position) == any start in 1..position + 1 {
      include(starts, start) and some_add_up_to(sizes_of(parts), position - start)
    }
  }
}

// That holds of the other parts, for each part that has this size.
spec fn are_after_others(spans: [Span], size: Size, parts: [Group], starts: [Span]) -> Bool {
  every at, part in parts {
    if part.size == size { are_after_parts(spans, parts.without(at), starts) }
  }
}

proof fn starts_in_a_shuffle(
  spans: [Span],
  others: [Size],
  size: Size,
  parts: [Group],
  starts: [Span],
) {
  require are_after_some(spans, others, starts)
  require every other: Size {
    others.count_of(other) + Int(other == size) == sizes_of(parts).count_of(other)
  }

  claim are_after_others(spans, size, parts, starts)

  prove every at, part in parts {
    if part.size == size { are_after_parts(spans, parts.without(at), starts) }
  } by {
    rest = sizes_of(parts.without(at))
    prove every position: Int {
      include(spans, position) == any start in 1..position + 1 {
        include(starts, start) and some_add_up_to(rest, position - start)
      }
    } by {
      sizes_go_in_any_order(position, others, rest, starts)
      after_some_is_a_sum(position, rest, starts)
    }
  }
}

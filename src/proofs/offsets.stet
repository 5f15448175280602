// Why a grave's positions can be worked out a group at a time. Its offset in a group is how many of
// the group's graves go before it.
part of positions

spec fn can_have_offset(group: Group, grave: Grave, offset: Int) -> Bool {
  claim if result { offset >= 0 }

  if group.kind is :grave(own) { return own == grave and offset == 0 }
  any at, part in group.parts {
    part.has(grave) and any before in 0..offset + 1 {
      can_go_before(group, at, before) and can_have_offset(part, grave, offset - before)
    }
  }
}

// That many of the group's graves can go before one of its parts.
spec fn can_go_before(group: Group, at: Int, before: Int) -> Bool {
  require 0 <= at < group.parts.size

  if group.kind is :shuffled {
    return some_add_up_to(sizes_of(group.parts.without(at)), before)
  }

  before == size_of(group.parts[..at]) or before == size_of(group.parts[at + 1..])
}

spec fn sizes_of(parts: [Group]) -> [Size] { parts.map(part => part.size) }

spec fn some_add_up_to(sizes: [Size], total: Int) -> Bool {
  claim if result { total >= 0 }

  last = sizes.last() else return total == 0
  some_add_up_to(sizes[..sizes.size - 1], total)
    or some_add_up_to(sizes[..sizes.size - 1], total - last)
}

// Each offset that's worked out occurs in some order

spec data Split { early: List<Group>, late: List<Group> }

// Sets apart some of the parts, whose sizes add up to the total.
spec fn split(parts: [Group], total: Int) -> Split {
  last = parts.last() else return Split { early: [], late: [] }
  others = parts[..parts.size - 1]
  if some_add_up_to(sizes_of(others), total) {
    Split { early: split(others, total).early, late: split(others, total).late + [last] }
  } else {
    Split {
      early: split(others, total - last.size).early + [last],
      late: split(others, total - last.size).late,
    }
  }
}

proof fn splitting(parts: [Group], total: Int) {
  require some_add_up_to(sizes_of(parts), total)

  spec halves = split(parts, total)
  claim size_of(halves.early) == total, is_permutation(halves.early + halves.late, parts)

  if parts.size > 0 {
    (others, last) = (parts[..parts.size - 1], parts[parts.size - 1])
    splitting(
      others,
      if some_add_up_to(sizes_of(others), total) { total } else { total - last.size },
    )
  }
}

// The parts that go on each side of one, to put that many graves before it.
spec fn around(group: Group, at: Int, before: Int) -> Split {
  require 0 <= at < group.parts.size

  (left, right) = (group.parts[..at], group.parts[at + 1..])
  if group.kind is :shuffled { return split(group.parts.without(at), before) }
  if before == size_of(left) { return Split { early: left, late: right } }
  Split { early: right.reversed(), late: left.reversed() }
}

proof fn going_around(group: Group, at: Int, before: Int) {
  require 0 <= at < group.parts.size, can_go_before(group, at, before)

  spec sides = around(group, at, before)
  claim size_of(sides.early) == before,
    can_line_up(group, sides.early + [group.parts[at]] + sides.late)

  prove identical(group.parts, group.parts[..at] + [group.parts[at]] + group.parts[at + 1..])
  if group.kind is :shuffled { splitting(group.parts.without(at), before) }
}

spec fn is_laid_at(graves: [Grave], group: Group, grave: Grave, offset: Int) -> Bool {
  lays_out(graves, [group]) and 0 <= offset < graves.size and graves[offset] == grave
}

spec fn has_a_layout(group: Group, grave: Grave, offset: Int) -> Bool {
  any graves: List<Grave> { is_laid_at(graves, group, grave, offset) }
}

proof fn layout_around(
  inner: [Grave],
  group: Group,
  at: Int,
  before: Int,
  grave: Grave,
  offset: Int,
) {
  require group.size <= Size.max_items(),
    0 <= at < group.parts.size,
    can_go_before(group, at, before)
  require is_laid_at(inner, group.parts[at], grave, offset - before)
  claim has_a_layout(group, grave, offset)

  Split { early, late } = around(group, at, before)
  going_around(group, at, before)
  layouts.all_written_lays_out(early)
  layouts.laid_out_by_halves(all_written(early), early, inner, [group.parts[at]])
  graves = all_written(early) + inner + all_written(late)
  layouts.a_line_lays_out_its_group(graves, early + [group.parts[at]] + late, group)
}

proof fn offsets_occur(group: Group, grave: Grave, offset: Int) {
  require group.size <= Size.max_items(), can_have_offset(group, grave, offset)
  claim has_a_layout(group, grave, offset)

  if group.kind is :grave(_) {
    layouts.written_lays_out(group)
    return
  }

  prove every at, part in group.parts {
    every before in 0..offset + 1 {
      if can_go_before(group, at, before) and can_have_offset(part, grave, offset - before) {
        has_a_layout(group, grave, offset)
      }
    }
  } by {
    offsets_occur(part, grave, offset - before)
    prove every inner: List<Grave> {
      if is_laid_at(inner, part, grave, offset - before) { has_a_layout(group, grave, offset) }
    } by {
      layout_around(inner, group, at, before, grave, offset)
    }
  }
}

// Each offset that occurs in some order is worked out

spec fn count_ahead(graves: [Grave], grave: Grave, order: [Grave]) -> Int {
  graves.count(other => is_ahead(other, grave, order, :forward))
}

spec fn size_ahead(parts: [Group], part: Group, order: [Grave]) -> Int {
  parts.sum(other => if other.precedes(part, order, :forward) { Int(other.size) } else { 0 })
}

// Of another part's graves, either all or none are ahead.
proof fn others_ahead(others: [Group], part: Group, grave: Grave, order: [Grave]) {
  require part.has(grave), every other in others { other.is_apart_from(part, order) }
  claim count_ahead(all_written(others), grave, order) == size_ahead(others, part, order)
  claim some_add_up_to(sizes_of(others), size_ahead(others, part, order))

  if others.size > 0 {
    (earlier, last) = (others[..others.size - 1], others[others.size - 1])
    others_ahead(earlier, part, grave, order)
    layouts.written_lays_out(last)
    prove every other in written(last) { last.has(other) }
    prove count_ahead(written(last), grave, order)
      == if last.precedes(part, order, :forward) { Int(last.size) } else { 0 }
    prove all_written(others) == all_written(earlier) + written(last)
    prove sizes_of(others)[..others.size - 1] == sizes_of(earlier)
    prove size_ahead(others, part, order)
      == size_ahead(earlier, part, order) + count_ahead(written(last), grave, order)
  }
}

proof fn in_line_ahead(parts: [Group], at: Int, order: [Grave], way: Way) {
  require 0 <= at < parts.size, groups.are_in_line(parts, order, way)
  claim size_ahead(parts.without(at), parts[at], order)
    == size_of(if way is :forward { parts[..at] } else { parts[at + 1..] })

  (early, late) = if way is :forward {
    (parts[..at], parts[at + 1..])
  } else {
    (parts[at + 1..], parts[..at])
  }

  prove every other in late { not other.precedes(parts[at], order, :forward) } by {
    layouts.only_one_way(other, parts[at], order)
  }

  prove size_ahead(early, parts[at], order) == size_of(early)
  size_ahead_by_halves(parts[..at], parts[at + 1..], parts[at], order)
}

proof fn size_ahead_by_halves(a: [Group], b: [Group], part: Group, order: [Grave]) {
  claim size_ahead(a + b, part, order) == size_ahead(a, part, order) + size_ahead(b, part, order)
}

proof fn offsets_are_found(group: Group, grave: Grave, order: [Grave]) {
  require group.has(grave), group.permits(order)
  claim can_have_offset(group, grave, count_ahead(written(group), grave, order))

  if group.parts.find_where(part => part.has(grave)) is some(at) {
    offsets_are_found(group.parts[at], grave, order)
    offset_by_parts(group, at, grave, order)
  }
}

// How many of the group's graves are ahead of one of its parts.
spec fn size_before(group: Group, at: Int, order: [Grave]) -> Int {
  require 0 <= at < group.parts.size

  size_ahead(group.parts.without(at), group.parts[at], order)
}

proof fn offset_by_parts(group: Group, at: Int, grave: Grave, order: [Grave]) {
  require 0 <= at < group.parts.size, group.parts[at].has(grave), group.permits(order)
  claim can_go_before(group, at, size_before(group, at, order))
  claim count_ahead(written(group), grave, order)
    == size_before(group, at, order) + count_ahead(written(group.parts[at]), grave, order)

  (parts, part) = (group.parts, group.parts[at])
  prove groups.are_apart(parts, order)
  others_ahead(parts.without(at), part, grave, order)
  if groups.are_in_line(parts, order, :forward) { in_line_ahead(parts, at, order, :forward) }
  counting_around(parts, at, grave, order)
}

proof fn counting_around(parts: [Group], at: Int, grave: Grave, order: [Grave]) {
  require 0 <= at < parts.size
  claim count_ahead(all_written(parts), grave, order)
    == count_ahead(all_written(parts.without(at)), grave, order)
      + count_ahead(written(parts[at]), grave, order)

  prove identical(parts, parts[..at] + [parts[at]] + parts[at + 1..])
}

// In the whole tree, a grave's offset is its index in the order.
proof fn offset_is_index(tree: Group, order: [Grave], at: Int) {
  require tree.covers(tree.size), has_each_grave_once(order, tree.size), 0 <= at < order.size
  claim tree.has(order[at]) and count_ahead(written(tree), order[at], order) == at

  layouts.written_lays_out(tree)
  layouts.a_list_is_an_order(written(tree), tree)
  rules.ranks_are_indexes(order, tree.size)
  prove every grave in written(tree) + order {
    written(tree).count_of(grave) == order.count_of(grave)
  } by {
    just_once(written(tree), grave)
  }

  prove is_permutation(written(tree), order)
  prove count_ahead(order[..at], order[at], order) == at
    and count_ahead(order[at..], order[at], order) == 0
}

proof fn just_once(order: [Grave], grave: Grave) {
  require has_each_grave_once(order, order.size), grave < order.size
  claim order.count_of(grave) == 1
}

proof fn offsets_are_positions(tree: Group, grave: Grave, position: Int) {
  require tree.covers(tree.size)
  claim can_have_offset(tree, grave, position - 1) == can_be_at(position, grave, tree, :either)

  if can_have_offset(tree, grave, position - 1) { offsets_occur(tree, grave, position - 1) }

  prove every order: List<Grave> {
    if has_each_grave_once(order, tree.size)
        and tree.permits(order)
        and order.get(position - 1) == grave {
      can_have_offset(tree, grave, position - 1)
    }
  } by {
    offset_is_index(tree, order, position - 1)
    offsets_are_found(tree, grave, order)
  }
}

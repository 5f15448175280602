// Why the tree permits just the orderings that keep its styles together.
part of groups

// Lists of groups

pub spec fn holds(parts: [Group], grave: Grave) -> Bool {
  any part in parts { part.has(grave) }
}

spec fn same_graves(a: [Group], b: [Group]) -> Bool {
  size_of(a) == size_of(b) and every grave: Grave { holds(a, grave) == holds(b, grave) }
}

pub spec fn fit_shuffled(parts: [Group], order: [Grave]) -> Bool {
  (every part in parts { part.permits(order) }) and are_apart(parts, order)
}

pub spec fn fit_in_line(parts: [Group], order: [Grave], way: Way) -> Bool {
  (every part in parts { part.permits(order) }) and are_in_line(parts, order, way)
}

// The parts are laid out as a group of this kind allows.
spec fn fit_as(kind: Kind, parts: [Group], order: [Grave]) -> Bool {
  if kind is :shuffled { return fit_shuffled(parts, order) }
  fit_in_line(parts, order, :forward) or fit_in_line(parts, order, :backward)
}

pub spec fn all_ahead(early: [Group], late: [Group], order: [Grave], way: Way) -> Bool {
  every a: Grave {
    every b: Grave {
      if holds(early, a) and holds(late, b) { is_ahead(a, b, order, way) }
    }
  }
}

pub proof fn holds_either(a: [Group], b: [Group]) {
  claim every grave: Grave { holds(a + b, grave) == (holds(a, grave) or holds(b, grave)) }
}

pub proof fn line_of_halves(early: [Group], late: [Group], order: [Grave], way: Way) {
  claim fit_in_line(early + late, order, way)
    == (fit_in_line(early, order, way)
      and fit_in_line(late, order, way)
      and all_ahead(early, late, order, way))
}

proof fn shuffle_of_halves(a: [Group], b: [Group], order: [Grave]) {
  claim fit_shuffled(a + b, order)
    == (fit_shuffled(a, order) and fit_shuffled(b, order) and each_apart(a, b, order))
}

spec fn each_apart(a: [Group], b: [Group], order: [Grave]) -> Bool {
  every x in a {
    every y in b { x.is_apart_from(y, order) }
  }
}

proof fn reordering(a: [Group], b: [Group]) {
  require is_permutation(a, b)
  claim same_graves(a, b)
  claim every order: List<Grave> { fit_shuffled(a, order) == fit_shuffled(b, order) } by {
    permutation_all_pairs(a, b, (x, y) => x.is_apart_from(y, order))
  }
}

pub proof fn reversing(parts: [Group]) {
  claim same_graves(parts.reversed(), parts)
  claim every order: List<Grave> {
    every way: Way {
      fit_in_line(parts.reversed(), order, way) == fit_in_line(parts, order, way.opposite)
    }
  }
}

proof fn opening(group: Group) {
  require group.kind is not :grave(_)
  claim same_graves([group], group.parts)
  claim every order: List<Grave> {
    fit_shuffled([group], order) == fit_as(group.kind, group.parts, order)
  }
}

spec fn means_the_same(a: Group, b: Group) -> Bool {
  a.size == b.size
    and (every grave: Grave { a.has(grave) == b.has(grave) })
    and every order: List<Grave> { a.permits(order) == b.permits(order) }
}

proof fn same_parts_mean_the_same(a: Group, b: Group) {
  require a.kind == b.kind, a.size == b.size, a.parts.size == b.parts.size
  require every i in 0..a.parts.size { means_the_same(a.parts[i], b.parts[i]) }
  claim means_the_same(a, b)
}

// Counting a style's finds. A gap is a grave that lacks the style.

spec fn Group.is_counted(self, style: BitSet) -> Bool {
  (every part in @parts { part.is_counted(style) })
    and @finds
      == if @kind is :grave(grave) { Int(style.has(grave)) } else { @parts.sum(part => part.finds) }
}

spec fn are_counted(parts: [Group], style: BitSet) -> Bool {
  every part in parts { part.is_counted(style) }
}

spec fn Group.has_find(self, style: BitSet) -> Bool {
  any grave: Grave { @has(grave) and style.has(grave) }
}

spec fn Group.has_gap(self, style: BitSet) -> Bool {
  any grave: Grave { @has(grave) and not style.has(grave) }
}

proof fn counts_are_true(group: Group, style: BitSet) {
  about group.is_counted(style)

  require group.is_counted(style)

  claim group.finds <= group.size
  claim (group.finds > 0) == group.has_find(style)
  claim (group.finds < group.size) == group.has_gap(style)

  prove every part in group.parts {
    part.finds <= part.size
      and (part.finds > 0) == part.has_find(style)
      and (part.finds < part.size) == part.has_gap(style)
  } by {
    counts_are_true(part, style)
  }
}

spec fn no_finds(parts: [Group], style: BitSet) -> Bool {
  every grave: Grave {
    if holds(parts, grave) { not style.has(grave) }
  }
}

spec fn no_gaps(parts: [Group], style: BitSet) -> Bool {
  every grave: Grave {
    if holds(parts, grave) { style.has(grave) }
  }
}

// Breaking groups into a line that ends with their finds

spec fn finds_end(parts: [Group], style: BitSet, order: [Grave], way: Way) -> Bool {
  every gap: Grave {
    every find: Grave {
      if holds(parts, gap) and holds(parts, find) and not style.has(gap) and style.has(find) {
        is_ahead(gap, find, order, way)
      }
    }
  }
}

// The line stands for just those shuffles of the parts that end with their finds.
spec fn shuffle_breaks_into(parts: [Group], line: [Group], style: BitSet) -> Bool {
  same_graves(line, parts) and every order: List<Grave> {
    every way: Way {
      fit_in_line(line, order, way)
        == (fit_shuffled(parts, order) and finds_end(parts, style, order, way))
    }
  }
}

spec fn shuffle_cannot_end(parts: [Group], style: BitSet) -> Bool {
  every order: List<Grave> {
    every way: Way {
      not (fit_shuffled(parts, order) and finds_end(parts, style, order, way))
    }
  }
}

// The same two, for parts that stay in their order.
spec fn line_breaks_into(parts: [Group], line: [Group], style: BitSet) -> Bool {
  same_graves(line, parts) and every order: List<Grave> {
    every way: Way {
      fit_in_line(line, order, way)
        == (fit_in_line(parts, order, way) and finds_end(parts, style, order, way))
    }
  }
}

spec fn line_cannot_end(parts: [Group], style: BitSet) -> Bool {
  every order: List<Grave> {
    every way: Way {
      not (fit_in_line(parts, order, way) and finds_end(parts, style, order, way))
    }
  }
}

proof fn same_graves_end_alike(a: [Group], b: [Group], style: BitSet) {
  require same_graves(a, b)
  claim every order: List<Grave> {
    every way: Way {
      finds_end(a, style, order, way) == finds_end(b, style, order, way)
    }
  }
}

proof fn end_of_halves(a: [Group], b: [Group], style: BitSet, order: [Grave], way: Way) {
  claim if finds_end(a + b, style, order, way) {
    finds_end(a, style, order, way) and finds_end(b, style, order, way)
  }

  claim if (no_finds(a, style) or no_gaps(b, style))
      and all_ahead(a, b, order, way)
      and finds_end(a, style, order, way)
      and finds_end(b, style, order, way) {
    finds_end(a + b, style, order, way)
  }

  holds_either(a, b)
}

proof fn gaps_go_ahead(a: [Group], b: [Group], style: BitSet, order: [Grave], way: Way) {
  require every part in a { part.has_gap(style) }, every part in b { part.has_find(style) }
  require each_apart(a, b, order), finds_end(a + b, style, order, way)
  claim all_ahead(a, b, order, way)

  holds_either(a, b)
  prove every x in a {
    every y in b { x.precedes(y, order, way) }
  }
}

proof fn joining_shuffles(a: [Group], line_a: [Group], b: [Group], line_b: [Group], style: BitSet) {
  require shuffle_breaks_into(a, line_a, style), shuffle_breaks_into(b, line_b, style)
  require every part in a { part.has_gap(style) }, every part in b { part.has_find(style) }
  require no_finds(a, style) or no_gaps(b, style)
  claim shuffle_breaks_into(a + b, line_a + line_b, style)

  holds_either(a, b)
  holds_either(line_a, line_b)
  prove every order: List<Grave> {
    every way: Way {
      fit_in_line(line_a + line_b, order, way)
        == (fit_shuffled(a + b, order) and finds_end(a + b, style, order, way))
    }
  } by {
    line_of_halves(line_a, line_b, order, way)
    shuffle_of_halves(a, b, order)
    end_of_halves(a, b, style, order, way)
    prove all_ahead(line_a, line_b, order, way) == all_ahead(a, b, order, way)
    if all_ahead(a, b, order, way) { prove each_apart(a, b, order) }
    if each_apart(a, b, order) and finds_end(a + b, style, order, way) {
      gaps_go_ahead(a, b, style, order, way)
    }
  }
}

proof fn joining_lines(a: [Group], line_a: [Group], b: [Group], line_b: [Group], style: BitSet) {
  require line_breaks_into(a, line_a, style), line_breaks_into(b, line_b, style)
  require no_finds(a, style) or no_gaps(b, style)
  claim line_breaks_into(a + b, line_a + line_b, style)

  holds_either(a, b)
  holds_either(line_a, line_b)
  prove every order: List<Grave> {
    every way: Way {
      fit_in_line(line_a + line_b, order, way)
        == (fit_in_line(a + b, order, way) and finds_end(a + b, style, order, way))
    }
  } by {
    line_of_halves(line_a, line_b, order, way)
    line_of_halves(a, b, order, way)
    end_of_halves(a, b, style, order, way)
    prove all_ahead(line_a, line_b, order, way) == all_ahead(a, b, order, way)
  }
}

proof fn a_half_cannot_end(a: [Group], b: [Group], style: BitSet) {
  claim if shuffle_cannot_end(a, style) or shuffle_cannot_end(b, style) {
    shuffle_cannot_end(a + b, style)
  }

  prove every order: List<Grave> {
    every way: Way {
      if fit_shuffled(a + b, order) and finds_end(a + b, style, order, way) {
        fit_shuffled(a, order)
          and finds_end(a, style, order, way)
          and fit_shuffled(b, order)
          and finds_end(b, style, order, way)
      }
    }
  } by {
    shuffle_of_halves(a, b, order)
    end_of_halves(a, b, style, order, way)
  }
}

// A find of one would be ahead of a gap of the other.
proof fn two_mixed_cannot_end(parts: [Group], style: BitSet) {
  require parts.size >= 2,
    parts[0].has_find(style),
    parts[0].has_gap(style),
    parts[1].has_find(style),
    parts[1].has_gap(style)
  claim shuffle_cannot_end(parts, style)
}

spec fn is_full_after_a_find(parts: [Group]) -> Bool {
  every j in 0..parts.size {
    every i in 0..j { parts[i].finds == 0 or parts[j].finds == parts[j].size }
  }
}

proof fn a_late_gap_cannot_end(parts: [Group], style: BitSet) {
  require are_counted(parts, style), not is_full_after_a_find(parts)
  claim line_cannot_end(parts, style)
}

proof fn a_part_cannot_end(parts: [Group], at: Int, style: BitSet) {
  require 0 <= at < parts.size
  claim if shuffle_cannot_end([parts[at]], style) { line_cannot_end(parts, style) }

  prove every order: List<Grave> {
    every way: Way {
      if finds_end(parts, style, order, way) { finds_end([parts[at]], style, order, way) }
    }
  }
}

// Only one direction of a mixed group can end with its finds.
proof fn one_direction_cannot_end(group: Group, style: BitSet) {
  require group.is_counted(style), 0 < group.finds < group.size
  claim not (is_full_after_a_find(group.parts) and is_full_after_a_find(group.parts.reversed()))

  parts = group.parts
  last = parts.size - 1
  if is_full_after_a_find(parts) and is_full_after_a_find(parts.reversed()) {
    prove parts[0].finds < parts[0].size
    prove parts[last].finds > 0
    prove identical(parts.reversed()[0], parts[last])
      and identical(parts.reversed()[last], parts[0])
  }
}

// `turned` is the group's parts in the one direction that may end with the finds.
spec fn is_turned(group: Group, turned: [Group], style: BitSet) -> Bool {
  same_graves(turned, [group]) and every order: List<Grave> {
    every way: Way {
      (fit_in_line(turned, order, way) and finds_end(turned, style, order, way))
        == (fit_shuffled([group], order) and finds_end([group], style, order, way))
    }
  }
}

proof fn turning(group: Group, turned: [Group], style: BitSet) {
  require group.is_counted(style), 0 < group.finds < group.size, group.kind is :reversible
  require identical(
    turned,
    if is_full_after_a_find(group.parts) { group.parts } else { group.parts.reversed() },
  )
  claim is_turned(group, turned, style), are_counted(turned, style)

  parts = group.parts
  opening(group)
  reversing(parts)
  same_graves_end_alike([group], parts, style)
  same_graves_end_alike(parts.reversed(), parts, style)
  one_direction_cannot_end(group, style)
  prove are_counted(parts.reversed(), style)
  if is_full_after_a_find(parts) {
    a_late_gap_cannot_end(parts.reversed(), style)
  } else {
    a_late_gap_cannot_end(parts, style)
  }
}

proof fn one_more_part(parts: [Group], at: Int, before: [Group], line: [Group], style: BitSet) {
  require 0 <= at < parts.size, are_counted(parts, style), is_full_after_a_find(parts)
  require before.size <= line.size, identical(line[..before.size], before)
  require line_breaks_into(parts[..at], before, style)
  require shuffle_breaks_into([parts[at]], line[before.size..], style)
  claim line_breaks_into(parts[..at + 1], line, style)

  joining_lines(parts[..at], before, [parts[at]], line[before.size..], style)
  prove identical(parts[..at] + [parts[at]], parts[..at + 1])
  prove identical(before + line[before.size..], line)
}

spec fn SortedParts.is_sorting_of(self, parts: [Group]) -> Bool {
  is_permutation(@bare + (@mixed + @full), parts)
    and (every part in @bare { part.finds == 0 })
    and (every part in @mixed { part.finds != 0 and part.finds != part.size })
    and (every part in @full { part.finds == part.size })
}

spec fn are_mixed(parts: [Group], style: BitSet) -> Bool {
  every part in parts {
    part.is_counted(style) and part.has_find(style) and part.has_gap(style)
  }
}

spec fn are_full(parts: [Group], style: BitSet) -> Bool {
  no_gaps(parts, style) and every part in parts { part.has_find(style) }
}

proof fn sorting_out(parts: [Group], sorted: SortedParts, style: BitSet) {
  require are_counted(parts, style), sorted.is_sorting_of(parts)

  spec all = sorted.bare + (sorted.mixed + sorted.full)
  claim no_finds(sorted.bare, style), every part in sorted.bare { part.has_gap(style) }
  claim are_mixed(sorted.mixed, style), are_full(sorted.full, style)
  claim same_graves(all, parts)
  claim every order: List<Grave> { fit_shuffled(all, order) == fit_shuffled(parts, order) }

  reordering(all, parts)
  prove are_counted(all, style)
  prove are_counted(sorted.bare, style)
    and are_counted(sorted.mixed, style)
    and are_counted(sorted.full, style)
}

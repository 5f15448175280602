// Why the tree permits just the orderings that keep its styles together.
part of groups

// Lists of groups

pub spec fn holds(parts: [Group], grave: Grave) -> Bool {
  any part in parts { part.has(grave) }
}

pub spec fn same_graves(a: [Group], b: [Group]) -> Bool {
  size_of(a) == size_of(b) and every grave: Grave { holds(a, grave) == holds(b, grave) }
}

pub spec fn fit_shuffled(parts: [Group], order: [Grave]) -> Bool {
  (every part in parts { part.permits(order) }) and are_apart(parts, order)
}

pub spec fn fit_in_line(parts: [Group], order: [Grave], way: Way) -> Bool {
  (every part in parts { part.permits(order) }) and are_in_line(parts, order, way)
}

// The parts are laid out as a group of this kind allows.
pub spec fn fit_as(kind: Kind, parts: [Group], order: [Grave]) -> Bool {
  if kind is :shuffled { return fit_shuffled(parts, order) }
  fit_in_line(parts, order, :forward) or fit_in_line(parts, order, :backward)
}

pub spec fn all_ahead(early: [Group], late: [Group], order: [Grave], way: Way) -> Bool {
  every a: Grave {
    every b: Grave {
      if holds(early, a) and holds(late, b) { is_ahead(a, b, order, way) }
    }
  }
}

pub proof fn holds_either(a: [Group], b: [Group]) {
  claim every grave: Grave { holds(a + b, grave) == (holds(a, grave) or holds(b, grave)) }
}

pub proof fn line_of_halves(early: [Group], late: [Group], order: [Grave], way: Way) {
  claim fit_in_line(early + late, order, way)
    == (fit_in_line(early, order, way)
      and fit_in_line(late, order, way)
      and all_ahead(early, late, order, way))
}

proof fn shuffle_of_halves(a: [Group], b: [Group], order: [Grave]) {
  claim fit_shuffled(a + b, order)
    == (fit_shuffled(a, order) and fit_shuffled(b, order) and each_apart(a, b, order))
}

spec fn each_apart(a: [Group], b: [Group], order: [Grave]) -> Bool {
  every x in a {
    every y in b { x.is_apart_from(y, order) }
  }
}

pub proof fn reordering(a: [Group], b: [Group]) {
  require is_permutation(a, b)
  claim same_graves(a, b)
  claim every order: List<Grave> { fit_shuffled(a, order) == fit_shuffled(b, order) }
}

pub proof fn reversing(parts: [Group]) {
  claim same_graves(parts.reversed(), parts)
  claim every order: List<Grave> {
    every way: Way {
      fit_in_line(parts.reversed(), order, way) == fit_in_line(parts, order, way.opposite)
    }
  }
}

pub proof fn opening(group: Group) {
  require group.kind is not :grave(_)
  claim same_graves([group], group.parts)
  claim every order: List<Grave> {
    fit_shuffled([group], order) == fit_as(group.kind, group.parts, order)
  }
}

pub spec fn means_the_same(a: Group, b: Group) -> Bool {
  a.size == b.size
    and (every grave: Grave { a.has(grave) == b.has(grave) })
    and every order: List<Grave> { a.permits(order) == b.permits(order) }
}

proof fn same_parts_mean_the_same(a: Group, b: Group) {
  require a.kind == b.kind, a.size == b.size, a.parts.size == b.parts.size
  require every i in 0..a.parts.size { means_the_same(a.parts[i], b.parts[i]) }
  claim means_the_same(a, b)
}

// Counting a style's finds. A gap is a grave that lacks the style.

spec fn Group.is_counted(self, style: BitSet) -> Bool {
  (every part in @parts { part.is_counted(style) })
    and @finds
      == if @kind is :grave(grave) { Int(style.has(grave)) } else { @parts.sum(part => part.finds) }
}

spec fn are_counted(parts: [Group], style: BitSet) -> Bool {
  every part in parts { part.is_counted(style) }
}

spec fn Group.has_find(self, style: BitSet) -> Bool {
  any grave: Grave { @has(grave) and style.has(grave) }
}

spec fn Group.has_gap(self, style: BitSet) -> Bool {
  any grave: Grave { @has(grave) and not style.has(grave) }
}

proof fn counts_are_true(group: Group, style: BitSet) {
  about group.is_counted(style)

  require group.is_counted(style)

  claim group.finds <= group.size
  claim (group.finds > 0) == group.has_find(style)
  claim (group.finds < group.size) == group.has_gap(style)

  prove every part in group.parts {
    part.finds <= part.size
      and (part.finds > 0) == part.has_find(style)
      and (part.finds < part.size) == part.has_gap(style)
  } by {
    counts_are_true(part, style)
  }
}

spec fn no_finds(parts: [Group], style: BitSet) -> Bool {
  every grave: Grave {
    if holds(parts, grave) { not style.has(grave) }
  }
}

spec fn no_gaps(parts: [Group], style: BitSet) -> Bool {
  every grave: Grave {
    if holds(parts, grave) { style.has(grave) }
  }
}

// Breaking groups into a line that ends with their finds

spec fn finds_end(parts: [Group], style: BitSet, order: [Grave], way: Way) -> Bool {
  every gap: Grave {
    every find: Grave {
      if holds(parts, gap) and holds(parts, find) and not style.has(gap) and style.has(find) {
        is_ahead(gap, find, order, way)
      }
    }
  }
}

// The line stands for just those shuffles of the parts that end with their finds.
spec fn shuffle_breaks_into(parts: [Group], line: [Group], style: BitSet) -> Bool {
  same_graves(line, parts) and every order: List<Grave> {
    every way: Way {
      fit_in_line(line, order, way)
        == (fit_shuffled(parts, order) and finds_end(parts, style, order, way))
    }
  }
}

spec fn shuffle_cannot_end(parts: [Group], style: BitSet) -> Bool {
  every order: List<Grave> {
    every way: Way {
      not (fit_shuffled(parts, order) and finds_end(parts, style, order, way))
    }
  }
}

// The same two, for parts that stay in their order.
spec fn line_breaks_into(parts: [Group], line: [Group], style: BitSet) -> Bool {
  same_graves(line, parts) and every order: List<Grave> {
    every way: Way {
      fit_in_line(line, order, way)
        == (fit_in_line(parts, order, way) and finds_end(parts, style, order, way))
    }
  }
}

spec fn line_cannot_end(parts: [Group], style: BitSet) -> Bool {
  every order: List<Grave> {
    every way: Way {
      not (fit_in_line(parts, order, way) and finds_end(parts, style, order, way))
    }
  }
}

proof fn same_graves_end_alike(a: [Group], b: [Group], style: BitSet) {
  require same_graves(a, b)
  claim every order: List<Grave> {
    every way: Way {
      finds_end(a, style, order, way) == finds_end(b, style, order, way)
    }
  }
}

proof fn end_of_halves(a: [Group], b: [Group], style: BitSet, order: [Grave], way: Way) {
  claim if finds_end(a + b, style, order, way) {
    finds_end(a, style, order, way) and finds_end(b, style, order, way)
  }

  claim if (no_finds(a, style) or no_gaps(b, style))
      and all_ahead(a, b, order, way)
      and finds_end(a, style, order, way)
      and finds_end(b, style, order, way) {
    finds_end(a + b, style, order, way)
  }
}

proof fn gaps_go_ahead(a: [Group], b: [Group], style: BitSet, order: [Grave], way: Way) {
  require every part in a { part.has_gap(style) }, every part in b { part.has_find(style) }
  require each_apart(a, b, order), finds_end(a + b, style, order, way)
  claim all_ahead(a, b, order, way)

  prove every x in a {
    every y in b { x.precedes(y, order, way) }
  }
}

proof fn joining_shuffles(a: [Group], line_a: [Group], b: [Group], line_b: [Group], style: BitSet) {
  require shuffle_breaks_into(a, line_a, style), shuffle_breaks_into(b, line_b, style)
  require every part in a { part.has_gap(style) }, every part in b { part.has_find(style) }
  require no_finds(a, style) or no_gaps(b, style)
  claim shuffle_breaks_into(a + b, line_a + line_b, style)

  prove every order: List<Grave> {
    every way: Way {
      fit_in_line(line_a + line_b, order, way)
        == (fit_shuffled(a + b, order) and finds_end(a + b, style, order, way))
    }
  } by {
    line_of_halves(line_a, line_b, order, way)
    shuffle_of_halves(a, b, order)
    end_of_halves(a, b, style, order, way)
    if all_ahead(a, b, order, way) { prove each_apart(a, b, order) }
    if each_apart(a, b, order) and finds_end(a + b, style, order, way) {
      gaps_go_ahead(a, b, style, order, way)
    }
  }
}

proof fn joining_lines(a: [Group], line_a: [Group], b: [Group], line_b: [Group], style: BitSet) {
  require line_breaks_into(a, line_a, style), line_breaks_into(b, line_b, style)
  require no_finds(a, style) or no_gaps(b, style)
  claim line_breaks_into(a + b, line_a + line_b, style)

  prove every order: List<Grave> {
    every way: Way {
      fit_in_line(line_a + line_b, order, way)
        == (fit_in_line(a + b, order, way) and finds_end(a + b, style, order, way))
    }
  } by {
    line_of_halves(line_a, line_b, order, way)
    end_of_halves(a, b, style, order, way)
  }
}

proof fn a_half_cannot_end(a: [Group], b: [Group], style: BitSet) {
  claim if shuffle_cannot_end(a, style) or shuffle_cannot_end(b, style) {
    shuffle_cannot_end(a + b, style)
  }

  prove every order: List<Grave> {
    every way: Way {
      if fit_shuffled(a + b, order) and finds_end(a + b, style, order, way) {
        fit_shuffled(a, order)
          and finds_end(a, style, order, way)
          and fit_shuffled(b, order)
          and finds_end(b, style, order, way)
      }
    }
  }
}

// A find of one would be ahead of a gap of the other.
proof fn two_mixed_cannot_end(parts: [Group], style: BitSet) {
  require parts.size >= 2,
    parts[0].has_find(style),
    parts[0].has_gap(style),
    parts[1].has_find(style),
    parts[1].has_gap(style)
  claim shuffle_cannot_end(parts, style)
}

spec fn is_full_after_a_find(parts: [Group]) -> Bool {
  every j in 0..parts.size {
    every i in 0..j { parts[i].finds == 0 or parts[j].finds == parts[j].size }
  }
}

proof fn a_late_gap_cannot_end(parts: [Group], style: BitSet) {
  require are_counted(parts, style), not is_full_after_a_find(parts)
  claim line_cannot_end(parts, style)
}

proof fn a_part_cannot_end(parts: [Group], at: Int, style: BitSet) {
  require 0 <= at < parts.size
  claim if shuffle_cannot_end([parts[at]], style) { line_cannot_end(parts, style) }
}

// Only one direction of a mixed group can end with its finds.
proof fn one_direction_cannot_end(group: Group, style: BitSet) {
  require group.is_counted(style), 0 < group.finds < group.size
  claim not (is_full_after_a_find(group.parts) and is_full_after_a_find(group.parts.reversed()))

  parts = group.parts
  last = parts.size - 1
  if is_full_after_a_find(parts) and is_full_after_a_find(parts.reversed()) {
    prove parts[last].finds > 0
  }
}

// `turned` is the group's parts in the one direction that may end with the finds.
spec fn is_turned(group: Group, turned: [Group], style: BitSet) -> Bool {
  same_graves(turned, [group]) and every order: List<Grave> {
    every way: Way {
      (fit_in_line(turned, order, way) and finds_end(turned, style, order, way))
        == (fit_shuffled([group], order) and finds_end([group], style, order, way))
    }
  }
}

proof fn turning(group: Group, turned: [Group], style: BitSet) {
  require group.is_counted(style), 0 < group.finds < group.size, group.kind is :reversible
  require identical(
    turned,
    if is_full_after_a_find(group.parts) { group.parts } else { group.parts.reversed() },
  )
  claim is_turned(group, turned, style), are_counted(turned, style)

  parts = group.parts
  opening(group)
  reversing(parts)
  same_graves_end_alike([group], parts, style)
  same_graves_end_alike(parts.reversed(), parts, style)
  one_direction_cannot_end(group, style)
  prove are_counted(parts.reversed(), style)
  if is_full_after_a_find(parts) {
    a_late_gap_cannot_end(parts.reversed(), style)
  } else {
    a_late_gap_cannot_end(parts, style)
  }
}

proof fn one_more_part(parts: [Group], at: Int, before: [Group], line: [Group], style: BitSet) {
  require 0 <= at < parts.size, are_counted(parts, style), is_full_after_a_find(parts)
  require before.size <= line.size, identical(line[..before.size], before)
  require line_breaks_into(parts[..at], before, style)
  require shuffle_breaks_into([parts[at]], line[before.size..], style)
  claim line_breaks_into(parts[..at + 1], line, style)

  joining_lines(parts[..at], before, [parts[at]], line[before.size..], style)
  prove identical(parts[..at] + [parts[at]], parts[..at + 1])
  prove identical(before + line[before.size..], line)
}

spec fn SortedParts.is_sorting_of(self, parts: [Group]) -> Bool {
  is_permutation(@bare + (@mixed + @full), parts)
    and (every part in @bare { part.finds == 0 })
    and (every part in @mixed { part.finds != 0 and part.finds != part.size })
    and (every part in @full { part.finds == part.size })
}

spec fn are_mixed(parts: [Group], style: BitSet) -> Bool {
  every part in parts {
    part.is_counted(style) and part.has_find(style) and part.has_gap(style)
  }
}

spec fn are_full(parts: [Group], style: BitSet) -> Bool {
  no_gaps(parts, style) and every part in parts { part.has_find(style) }
}

proof fn sorting_out(parts: [Group], sorted: SortedParts, style: BitSet) {
  require are_counted(parts, style), sorted.is_sorting_of(parts)

  spec all = sorted.bare + (sorted.mixed + sorted.full)
  claim no_finds(sorted.bare, style), every part in sorted.bare { part.has_gap(style) }
  claim are_mixed(sorted.mixed, style), are_full(sorted.full, style)
  claim sorted.mixed.size + sorted.full.size == parts.count(part => part.finds > 0)
  claim same_graves(all, parts)
  claim every order: List<Grave> { fit_shuffled(all, order) == fit_shuffled(parts, order) }

  reordering(all, parts)
  prove are_counted(all, style)
  prove all.count(part => part.finds > 0) == parts.count(part => part.finds > 0)
  prove sorted.bare.count(part => part.finds > 0) == 0
  prove sorted.mixed.count(part => part.finds > 0) == sorted.mixed.size
  prove sorted.full.count(part => part.finds > 0) == sorted.full.size
  prove are_counted(sorted.bare, style)
    and are_counted(sorted.mixed, style)
    and are_counted(sorted.full, style)
}

// Gathering a style's finds

// None of the parts' gaps lies between two of their finds.
spec fn finds_touch(parts: [Group], style: BitSet, order: [Grave]) -> Bool {
  every a: Grave {
    every gap: Grave {
      every b: Grave {
        if holds(parts, a)
            and holds(parts, gap)
            and holds(parts, b)
            and style.has(a)
            and not style.has(gap)
            and style.has(b) {
          not (rank(order, a) < rank(order, gap) < rank(order, b))
        }
      }
    }
  }
}

// The group permits just those layouts of the parts in which the finds touch.
spec fn gathers_into(kind: Kind, parts: [Group], group: Group, style: BitSet) -> Bool {
  same_graves([group], parts) and every order: List<Grave> {
    group.permits(order) == (fit_as(kind, parts, order) and finds_touch(parts, style, order))
  }
}

spec fn cannot_gather(kind: Kind, parts: [Group], style: BitSet) -> Bool {
  every order: List<Grave> {
    not (fit_as(kind, parts, order) and finds_touch(parts, style, order))
  }
}

proof fn same_graves_touch_alike(a: [Group], b: [Group], style: BitSet) {
  require same_graves(a, b)
  claim every order: List<Grave> { finds_touch(a, style, order) == finds_touch(b, style, order) }
}

// Finds on both sides touch if each side ends with them where the two meet.
proof fn touch_of_halves(a: [Group], b: [Group], style: BitSet, order: [Grave], way: Way) {
  require all_ahead(a, b, order, way), not no_finds(a, style), not no_finds(b, style)
  claim finds_touch(a + b, style, order)
    == (finds_end(a, style, order, way) and finds_end(b, style, order, way.opposite))

  holds_either(a, b)
  ranks_differ(order)
}

spec fn lines_meet_in(a: [Group], b: [Group], style: BitSet, order: [Grave], way: Way) -> Bool {
  fit_in_line(a, order, way)
    and finds_end(a, style, order, way)
    and fit_in_line(b.reversed(), order, way.opposite)
    and finds_end(b.reversed(), style, order, way.opposite)
    and all_ahead(a, b, order, way)
}

proof fn meeting_of_lines(a: [Group], b: [Group], style: BitSet, order: List<Grave>, way: Way) {
  require not no_finds(a, style), not no_finds(b, style)
  claim lines_meet_in(a, b, style, order, way)
    == (fit_in_line(a + b, order, way) and finds_touch(a + b, style, order))

  line_of_halves(a, b, order, way)
  reversing(b)
  if all_ahead(a, b, order, way) { touch_of_halves(a, b, style, order, way) }
}

proof fn lines_that_cannot_meet(a: [Group], b: [Group], style: BitSet) {
  require not no_finds(a, style), not no_finds(b, style)
  claim if line_cannot_end(a, style) or line_cannot_end(b.reversed(), style) {
    cannot_gather(:reversible, a + b, style)
  } by {
    prove every order: List<Grave> {
      every way: Way {
        not (fit_in_line(a + b, order, way) and finds_touch(a + b, style, order))
      }
    } by {
      meeting_of_lines(a, b, style, order, way)
    }
  }
}

// Puts two broken lines end to end.
proof fn end_to_end(a: [Group], early: [Group], b: [Group], late: [Group]) {
  require same_graves(early, a), same_graves(late, b)
  claim same_graves(early + late.reversed(), a + b)
  claim every order: List<Grave> {
    every way: Way {
      fit_in_line(early + late.reversed(), order, way)
        == (fit_in_line(early, order, way)
          and fit_in_line(late, order, way.opposite)
          and all_ahead(a, b, order, way))
    }
  } by {
    reversing(late)
    line_of_halves(early, late.reversed(), order, way)
  }
}

proof fn lines_meet(a: [Group], early: [Group], b: [Group], late: [Group], style: BitSet) {
  require not no_finds(a, style), not no_finds(b, style)
  require line_breaks_into(a, early, style), line_breaks_into(b.reversed(), late, style)

  spec line = early + late.reversed()
  claim same_graves(line, a + b)
  claim every order: List<Grave> {
    fit_as(:reversible, line, order)
      == (fit_as(:reversible, a + b, order) and finds_touch(a + b, style, order))
  }

  end_to_end(a, early, b, late)
  prove every order: List<Grave> {
    every way: Way {
      fit_in_line(line, order, way)
        == (fit_in_line(a + b, order, way) and finds_touch(a + b, style, order))
    }
  } by {
    meeting_of_lines(a, b, style, order, way)
  }
}

proof fn both_halves_have_finds(a: [Group], b: [Group], style: BitSet) {
  require are_counted(a + b, style), (a + b).count(part => part.finds > 0) >= 2
  require a.size > 0, a[a.size - 1].finds > 0, every part in a[..a.size - 1] { part.finds == 0 }
  claim not no_finds(a, style),
    not no_finds(b, style),
    are_counted(a, style),
    are_counted(b.reversed(), style)

  prove are_counted(a, style) and are_counted(b, style)
  prove a[..a.size - 1].count(part => part.finds > 0) == 0
  prove b.count(part => part.finds > 0) > 0
}

// A mixed part can't lie between two others that have finds.
proof fn mixed_is_outermost(others: [Group], last: Group, style: BitSet, order: [Grave]) {
  require every part in others { part.has_find(style) }, last.has_gap(style)
  require each_apart(others, [last], order), finds_touch(others + [last], style, order)
  claim all_ahead(others, [last], order, :forward) or all_ahead(others, [last], order, :backward)

  prove every x in others {
    every y in others {
      not (x.precedes(last, order, :forward) and y.precedes(last, order, :backward))
    }
  }
}

spec fn shuffles_meet_in(
  others: [Group],
  last: Group,
  style: BitSet,
  order: [Grave],
  way: Way,
) -> Bool {
  fit_shuffled(others, order)
    and finds_end(others, style, order, way)
    and fit_shuffled([last], order)
    and finds_end([last], style, order, way.opposite)
    and all_ahead(others, [last], order, way)
}

spec fn can_meet(others: [Group], last: Group, style: BitSet) -> Bool {
  others.size > 0
    and (every part in others { part.has_find(style) })
    and last.has_find(style)
    and last.has_gap(style)
}

proof fn meeting_of_shuffles(others: [Group], last: Group, style: BitSet, order: [Grave]) {
  require can_meet(others, last, style)
  claim (shuffles_meet_in(others, last, style, order, :forward)
      or shuffles_meet_in(others, last, style, order, :backward))
    == (fit_shuffled(others + [last], order) and finds_touch(others + [last], style, order))

  prove not no_finds(others, style) and not no_finds([last], style)
  prove every way: Way {
    if all_ahead(others, [last], order, way) { each_apart(others, [last], order) }
  }

  if all_ahead(others, [last], order, :forward) {
    touch_of_halves(others, [last], style, order, :forward)
  }

  if each_apart(others, [last], order) and finds_touch(others + [last], style, order) {
    mixed_is_outermost(others, last, style, order)
  }
}

proof fn shuffles_that_cannot_meet(others: [Group], last: Group, style: BitSet) {
  require can_meet(others, last, style)
  claim if shuffle_cannot_end(others, style) or shuffle_cannot_end([last], style) {
    cannot_gather(:shuffled, others + [last], style)
  } by {
    prove every order: List<Grave> {
      not (fit_shuffled(others + [last], order) and finds_touch(others + [last], style, order))
    } by {
      meeting_of_shuffles(others, last, style, order)
    }
  }
}

proof fn shuffles_meet(others: [Group], early: [Group], last: Group, late: [Group], style: BitSet) {
  require can_meet(others, last, style)
  require shuffle_breaks_into(others, early, style), shuffle_breaks_into([last], late, style)

  spec line = early + late.reversed()
  claim same_graves(line, others + [last])
  claim every order: List<Grave> {
    fit_as(:reversible, line, order)
      == (fit_shuffled(others + [last], order) and finds_touch(others + [last], style, order))
  } by {
    end_to_end(others, early, [last], late)
    meeting_of_shuffles(others, last, style, order)
  }
}

proof fn bare_parts_do_not_help(bare: [Group], others: [Group], style: BitSet) {
  claim if cannot_gather(:shuffled, others, style) {
    cannot_gather(:shuffled, bare + others, style)
  }
}

// The finds touch if they do among the other parts, and no bare part comes between those.
proof fn touch_among_bare(
  bare: [Group],
  others: [Group],
  stretch: Group,
  style: BitSet,
  order: [Grave],
) {
  require no_finds(bare, style), every part in bare { part.has_gap(style) }
  require every part in others { part.has_find(style) }, same_graves([stretch], others)
  claim (each_apart(bare, [stretch], order) and finds_touch(others, style, order))
    == (each_apart(bare, others, order) and finds_touch(bare + others, style, order))

  holds_either(bare, others)
  prove every grave: Grave { stretch.has(grave) == holds(others, grave) }
  if each_apart(bare, [stretch], order) and finds_touch(others, style, order) {
    prove finds_touch(bare + others, style, order)
  }

  if each_apart(bare, others, order) and finds_touch(bare + others, style, order) {
    prove every part in bare { part.is_apart_from(stretch, order) } by {
      prove every x in others {
        every y in others {
          not (part.precedes(x, order, :forward) and part.precedes(y, order, :backward))
        }
      }

      prove (every x in others { part.precedes(x, order, :forward) })
        or every x in others { part.precedes(x, order, :backward) }
    }
  }
}

proof fn bare_parts_go_around(bare: [Group], others: [Group], stretch: Group, style: BitSet) {
  require no_finds(bare, style), every part in bare { part.has_gap(style) }
  require every part in others { part.has_find(style) },
    gathers_into(:shuffled, others, stretch, style)
  claim same_graves(bare + [stretch], bare + others)
  claim every order: List<Grave> {
    fit_shuffled(bare + [stretch], order)
      == (fit_shuffled(bare + others, order) and finds_touch(bare + others, style, order))
  } by {
    touch_among_bare(bare, others, stretch, style, order)
  }
}

proof fn two_parts_have_finds(group: Group, style: BitSet) {
  require group.is_counted(style), 0 < group.finds < group.size
  require every part in group.parts { part.finds != group.finds }
  claim group.parts.count(part => part.finds > 0) >= 2

  parts = group.parts
  if parts.find_where(part => part.finds > 0) is some(at) {
    sum_without(parts, at, part => part.finds)
    prove parts.without(at).count(part => part.finds > 0) > 0
  }
}

// Then the finds touch in the group if they do in that part.
proof fn one_part_has_the_finds(group: Group, holder: Int, style: BitSet) {
  require group.is_counted(style),
    0 <= holder < group.parts.size,
    group.parts[holder].finds == group.finds
  claim every order: List<Grave> {
    if fit_as(group.kind, group.parts, order) {
      group.parts[holder].permits(order)
        and finds_touch(group.parts, style, order)
          == finds_touch([group.parts[holder]], style, order)
    }
  } by {
    only_one_has_finds(group, holder, style)
    touch_in_one_part(group.parts, holder, style, order)
  }
}

proof fn only_one_has_finds(group: Group, holder: Int, style: BitSet) {
  require group.is_counted(style),
    0 <= holder < group.parts.size,
    group.parts[holder].finds == group.finds
  claim every at, part in group.parts { at == holder or not part.has_find(style) }
}

proof fn touch_in_one_part(parts: [Group], holder: Int, style: BitSet, order: [Grave]) {
  require 0 <= holder < parts.size, are_apart(parts, order)
  require every at, part in parts { at == holder or not part.has_find(style) }
  claim finds_touch(parts, style, order) == finds_touch([parts[holder]], style, order)

  prove every at, part in parts { at == holder or part.is_apart_from(parts[holder], order) }
}

proof fn replacing_a_part(kind: Kind, parts: [Group], at: Int, replaced: [Group], style: BitSet) {
  require 0 <= at < parts.size,
    replaced.size == parts.size,
    identical(replaced, parts.with_item_at(at, replaced[at]))
  require gathers_into(:shuffled, [parts[at]], replaced[at], style)
  claim same_graves(replaced, parts)
  claim every order: List<Grave> {
    fit_as(kind, replaced, order)
      == (fit_as(kind, parts, order) and finds_touch([parts[at]], style, order))
  } by {
    same_parts_lie_alike(replaced, parts, order)
  }
}

proof fn same_parts_lie_alike(a: [Group], b: [Group], order: [Grave]) {
  require a.size == b.size,
    every i in 0..a.size {
      every grave: Grave { a[i].has(grave) == b[i].has(grave) }
    }

  claim are_apart(a, order) == are_apart(b, order)
  claim every way: Way { are_in_line(a, order, way) == are_in_line(b, order, way) }
}

// Whole trees

proof fn lone_graves_go_anywhere(parts: [Group]) {
  require every at, part in parts { part.kind is :grave(grave) and grave == at }
  claim size_of(parts) == parts.size
  claim every grave: Grave { holds(parts, grave) == (grave < parts.size) }

  claim every order: List<Grave> { fit_shuffled(parts, order) }
}

// The tree permits just those of another's orders that keep the styles together.
pub spec fn Group.is_narrowed(self, other: Group, styles: [Style]) -> Bool {
  @covers(other.size) and every order: List<Grave> {
    if has_each_grave_once(order, other.size) {
      @permits(order)
        == (other.permits(order) and every style in styles { keeps_together(order, style) })
    }
  }
}

pub spec fn Group.rules_out(self, styles: [Style]) -> Bool {
  every order: List<Grave> { not (@permits(order) and is_ordering(order, @size, styles)) }
}

proof fn touching_is_keeping_together(tree: Group, style: Style) {
  claim every order: List<Grave> {
    if tree.covers(tree.size) and has_each_grave_once(order, tree.size) {
      finds_touch([tree], style.graves, order) == keeps_together(order, style)
    }
  } by {
    rules.ranks_are_indexes(order, tree.size)
    prove every grave: Grave { holds([tree], grave) == (grave < tree.size) }
  }
}

proof fn rearranging(a: Group, b: Group) {
  require a.kind == b.kind, a.size == b.size
  require if a.kind is :shuffled {
    is_permutation(a.parts, b.parts)
  } else {
    identical(a.parts, b.parts) or identical(a.parts, b.parts.reversed())
  }

  claim means_the_same(a, b)

  if a.kind is not :grave(_) {
    if a.kind is :shuffled { reordering(a.parts, b.parts) } else { reversing(b.parts) }
  }
}

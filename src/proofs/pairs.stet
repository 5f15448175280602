// Why a grave's offsets can still be worked out a group at a time when the anchor has to come
// early. Offsets are counted within a group, so here that means that the anchor's is below some
// `limit`. In the whole tree the limit is `half`, and in a part it's less by the graves that go
// before the part.
part of positions

// The grave can have this offset while the anchor's is below the limit.
spec fn can_pair(group: Group, grave: Grave, offset: Int, anchor: Grave, limit: Int) -> Bool {
  claim if result { offset >= 0 }

  if group.kind is :grave(own) {
    return own == grave and own == anchor and offset == 0 and limit > 0
  }

  any at, part in group.parts {
    part.has(grave) and any before in 0..offset + 1 {
      if part.has(anchor) {
        can_go_before(group, at, before)
          and can_pair(part, grave, offset - before, anchor, limit - before)
      } else {
        can_go_beside_anchor(group, at, before, anchor, limit)
          and can_have_offset(part, grave, offset - before)
      }
    }
  }
}

// That many graves can go before a part, while the anchor is early enough in another.
spec fn can_go_beside_anchor(
  group: Group,
  at: Int,
  before: Int,
  anchor: Grave,
  limit: Int,
) -> Bool {
  require 0 <= at < group.parts.size

  any holder_at, holder in group.parts {
    holder_at != at and holder.has(anchor) and any anchor_offset in 0..limit {
      can_have_offset(holder, anchor, anchor_offset)
        and can_go_beside(group, at, before, holder_at, limit - anchor_offset)
    }
  }
}

// That many graves can go before one part, while fewer than `limit` go before the holder.
spec fn can_go_beside(group: Group, at: Int, before: Int, holder_at: Int, limit: Int) -> Bool {
  require are_two_parts(group.parts, at, holder_at)

  parts = group.parts
  if group.kind is :shuffled {
    sizes = sizes_of(without_both(parts, at, holder_at))
    return (some_add_up_to(sizes, before) and before + parts[at].size < limit)
      or (some_add_up_to(sizes, before - parts[holder_at].size) and 0 < limit)
  }

  (before == size_of(parts[..at]) and size_of(parts[..holder_at]) < limit)
    or (before == size_of(parts[at + 1..]) and size_of(parts[holder_at + 1..]) < limit)
}

spec fn are_two_parts(parts: [Group], at: Int, holder_at: Int) -> Bool {
  0 <= at < parts.size and 0 <= holder_at < parts.size and at != holder_at
}

spec fn without_both(parts: [Group], at: Int, holder_at: Int) -> [Group] {
  require are_two_parts(parts, at, holder_at)

  parts.without(holder_at).without(if at < holder_at { at } else { at - 1 })
}

proof fn taking_both_out(parts: [Group], at: Int, holder_at: Int) {
  require are_two_parts(parts, at, holder_at)
  claim identical(without_both(parts, at, holder_at), without_both(parts, holder_at, at))
  claim is_permutation(without_both(parts, at, holder_at) + [parts[at]], parts.without(holder_at))
}

// Each pair that's worked out occurs in some order

// A way to line up a group's parts, and the indexes in it of two of them.
spec data Line { parts: List<Group>, at: Int, holder_at: Int }

spec fn line_beside(group: Group, at: Int, before: Int, holder_at: Int, limit: Int) -> Line {
  require are_two_parts(group.parts, at, holder_at)

  (parts, last) = (group.parts, group.parts.size - 1)
  if group.kind is :shuffled {
    rest = without_both(parts, at, holder_at)
    if some_add_up_to(sizes_of(rest), before) and before + parts[at].size < limit {
      Split { early, late } = split(rest, before)
      line = early + [parts[at]] + [parts[holder_at]] + late
      return Line { parts: line, at: early.size, holder_at: early.size + 1 }
    }

    Split { early, late } = split(rest, before - parts[holder_at].size)
    return Line {
      parts: [parts[holder_at]] + early + [parts[at]] + late,
      at: early.size + 1,
      holder_at: 0,
    }
  }

  if before == size_of(parts[..at]) and size_of(parts[..holder_at]) < limit {
    return Line { parts, at, holder_at }
  }

  Line { parts: parts.reversed(), at: last - at, holder_at: last - holder_at }
}

// The line has the part at this index, after that many graves.
spec fn is_lined_at(line: [Group], at: Int, part: Group, before: Int) -> Bool {
  0 <= at < line.size and identical(line[at], part) and size_of(line[..at]) == before
}

proof fn lining_up_backward(parts: [Group], at: Int) {
  require 0 <= at < parts.size
  claim is_lined_at(parts.reversed(), parts.size - 1 - at, parts[at], size_of(parts[at + 1..]))
}

proof fn going_beside(group: Group, at: Int, before: Int, holder_at: Int, limit: Int) {
  require are_two_parts(group.parts, at, holder_at),
    can_go_beside(group, at, before, holder_at, limit)

  spec line = line_beside(group, at, before, holder_at, limit)
  claim can_line_up(group, line.parts)
  claim is_lined_at(line.parts, line.at, group.parts[at], before)
  claim are_two_parts(line.parts, line.at, line.holder_at)
    and identical(line.parts[line.holder_at], group.parts[holder_at])
    and size_of(line.parts[..line.holder_at]) < limit

  parts = group.parts
  if group.kind is :shuffled {
    rest = without_both(parts, at, holder_at)
    is_first = some_add_up_to(sizes_of(rest), before) and before + parts[at].size < limit
    total = if is_first { before } else { before - parts[holder_at].size }
    splitting(rest, total)
    early = split(rest, total).early
    prove identical(
      line.parts[..line.at],
      if is_first { early } else { [parts[holder_at]] + early },
    )
    taking_both_out(parts, at, holder_at)
    prove identical(parts, parts[..holder_at] + [parts[holder_at]] + parts[holder_at + 1..])
  } else {
    lining_up_backward(parts, at)
    lining_up_backward(parts, holder_at)
  }
}

// Lays out a line, with these layouts for two of its parts.
spec fn laid_with(line: [Group], first: Int, a: [Grave], second: Int, b: [Grave]) -> [Grave] {
  require 0 <= first < second < line.size

  all_written(line[..first])
    + a
    + all_written(line[first + 1..second])
    + b
    + all_written(line[second + 1..])
}

spec fn has_from(graves: [Grave], start: Int, inner: [Grave]) -> Bool {
  0 <= start <= graves.size - inner.size
    and every at, grave in inner { graves[start + at] == grave }
}

proof fn laying_two(line: [Group], first: Int, a: [Grave], second: Int, b: [Grave]) {
  require 0 <= first < second < line.size, lays_out(a, [line[first]]), lays_out(b, [line[second]])

  spec graves = laid_with(line, first, a, second, b)
  claim lays_out(graves, line)
  claim has_from(graves, size_of(line[..first]), a), has_from(graves, size_of(line[..second]), b)

  (early, between, late) = (line[..first], line[first + 1..second], line[second + 1..])
  layouts.all_written_lays_out(early)
  layouts.laid_out_by_halves(all_written(early), early, a, [line[first]])
  layouts.laid_out_by_halves(
    all_written(early) + a,
    line[..first + 1],
    all_written(between),
    between,
  )
  head = all_written(early) + a + all_written(between)
  layouts.laid_out_by_halves(head, line[..second], b, [line[second]])
  layouts.laid_out_by_halves(head + b, line[..second + 1], all_written(late), late)
}

spec fn is_pair_laid(
  graves: [Grave],
  group: Group,
  grave: Grave,
  offset: Int,
  anchor: Grave,
  limit: Int,
) -> Bool {
  is_laid_at(graves, group, grave, offset)
    and any at, each in graves { each == anchor and at < limit }
}

spec fn has_a_pair_layout(
  group: Group,
  grave: Grave,
  offset: Int,
  anchor: Grave,
  limit: Int,
) -> Bool {
  any graves: List<Grave> { is_pair_laid(graves, group, grave, offset, anchor, limit) }
}

proof fn pair_in_one_part(
  group: Group,
  at: Int,
  before: Int,
  grave: Grave,
  offset: Int,
  anchor: Grave,
  limit: Int,
) {
  require group.size <= Size.max_items(), 0 <= at < group.parts.size
  require can_go_before(group, at, before)
  require has_a_pair_layout(group.parts[at], grave, offset - before, anchor, limit - before)
  claim has_a_pair_layout(group, grave, offset, anchor, limit)

  part = group.parts[at]
  Split { early, late } = around(group, at, before)
  going_around(group, at, before)
  layouts.all_written_lays_out(early)
  prove every inner: List<Grave> {
    if is_pair_laid(inner, part, grave, offset - before, anchor, limit - before) {
      has_a_pair_layout(group, grave, offset, anchor, limit)
    }
  } by {
    layouts.laid_out_by_halves(all_written(early), early, inner, [part])
    graves = all_written(early) + inner + all_written(late)
    layouts.a_line_lays_out_its_group(graves, early + [part] + late, group)
  }
}

proof fn pair_in_two_parts(
  group: Group,
  at: Int,
  before: Int,
  holder_at: Int,
  grave: Grave,
  offset: Int,
  anchor: Grave,
  anchor_offset: Int,
  limit: Int,
) {
  require group.size <= Size.max_items(), are_two_parts(group.parts, at, holder_at)
  require can_go_beside(group, at, before, holder_at, limit - anchor_offset)
  require has_a_layout(group.parts[at], grave, offset - before)
  require has_a_layout(group.parts[holder_at], anchor, anchor_offset)
  claim has_a_pair_layout(group, grave, offset, anchor, limit)

  line = line_beside(group, at, before, holder_at, limit - anchor_offset)
  going_beside(group, at, before, holder_at, limit - anchor_offset)
  prove every a: List<Grave> {
    every b: List<Grave> {
      if is_laid_at(a, group.parts[at], grave, offset - before)
          and is_laid_at(b, group.parts[holder_at], anchor, anchor_offset) {
        has_a_pair_layout(group, grave, offset, anchor, limit)
      }
    }
  } by {
    (first, early, second, late) = if line.at < line.holder_at {
      (line.at, a, line.holder_at, b)
    } else {
      (line.holder_at, b, line.at, a)
    }

    laying_two(line.parts, first, early, second, late)
    graves = laid_with(line.parts, first, early, second, late)
    layouts.a_line_lays_out_its_group(graves, line.parts, group)
  }
}

proof fn pairs_occur(group: Group, grave: Grave, offset: Int, anchor: Grave, limit: Int) {
  require group.size <= Size.max_items(), can_pair(group, grave, offset, anchor, limit)
  claim has_a_pair_layout(group, grave, offset, anchor, limit)

  if group.kind is :grave(_) {
    layouts.written_lays_out(group)
    return
  }

  prove every at, part in group.parts {
    every before in 0..offset + 1 {
      if can_go_before(group, at, before)
          and can_pair(part, grave, offset - before, anchor, limit - before) {
        has_a_pair_layout(group, grave, offset, anchor, limit)
      }
    }
  } by {
    pairs_occur(part, grave, offset - before, anchor, limit - before)
    pair_in_one_part(group, at, before, grave, offset, anchor, limit)
  }

  prove every at, part in group.parts {
    every before in 0..offset + 1 {
      if can_go_beside_anchor(group, at, before, anchor, limit)
          and can_have_offset(part, grave, offset - before) {
        has_a_pair_layout(group, grave, offset, anchor, limit)
      }
    }
  } by {
    offsets_occur(part, grave, offset - before)
    prove every holder_at, holder in group.parts {
      every anchor_offset in 0..limit {
        if holder_at != at
            and can_have_offset(holder, anchor, anchor_offset)
            and can_go_beside(group, at, before, holder_at, limit - anchor_offset) {
          has_a_pair_layout(group, grave, offset, anchor, limit)
        }
      }
    } by {
      pair_in_two_parts(group, at, before, holder_at, grave, offset, anchor, anchor_offset, limit)
    }
  }
}

// Each pair that occurs in some order is worked out

// Whatever is ahead of one part is ahead of a later one too.
proof fn more_ahead_of_a_later(others: [Group], early: Group, late: Group, order: [Grave]) {
  require early.precedes(late, order, :forward)
  claim size_ahead(others, early, order) <= size_ahead(others, late, order)

  layouts.has_a_grave(early)
}

proof fn ahead_without_both(group: Group, at: Int, holder_at: Int, order: [Grave]) {
  require are_two_parts(group.parts, at, holder_at)

  spec (part, holder) = (group.parts[at], group.parts[holder_at])
  claim size_before(group, at, order)
    == size_ahead(without_both(group.parts, at, holder_at), part, order)
      + size_ahead([holder], part, order)
}

proof fn beside_is_found(
  group: Group,
  at: Int,
  holder_at: Int,
  grave: Grave,
  limit: Int,
  order: [Grave],
) {
  require are_two_parts(group.parts, at, holder_at),
    group.parts[at].has(grave),
    group.permits(order)
  require size_before(group, holder_at, order) < limit
  claim can_go_beside(group, at, size_before(group, at, order), holder_at, limit)

  (parts, part, holder) = (group.parts, group.parts[at], group.parts[holder_at])
  if group.kind is :shuffled {
    rest = without_both(parts, at, holder_at)
    taking_both_out(parts, at, holder_at)
    others_ahead(rest, part, grave, order)
    ahead_without_both(group, at, holder_at, order)
    ahead_without_both(group, holder_at, at, order)
    prove part.is_apart_from(holder, order)
    if not holder.precedes(part, order, :forward) {
      more_ahead_of_a_later(rest, part, holder, order)
    }
  } else {
    way: Way = if groups.are_in_line(parts, order, :forward) { :forward } else { :backward }

    // The same direction fixes what's ahead of both parts.
    in_line_ahead(parts, at, order, way)
    in_line_ahead(parts, holder_at, order, way)
  }
}

proof fn pairs_are_found(group: Group, grave: Grave, anchor: Grave, limit: Int, order: [Grave]) {
  require group.has(grave), group.has(anchor), group.permits(order)
  require count_ahead(written(group), anchor, order) < limit
  claim can_pair(group, grave, count_ahead(written(group), grave, order), anchor, limit)

  if group.parts.find_where(part => part.has(grave)) is some(at) {
    (part, before) = (group.parts[at], size_before(group, at, order))
    offset_by_parts(group, at, grave, order)
    if part.has(anchor) {
      offset_by_parts(group, at, anchor, order)
      pairs_are_found(group.parts[at], grave, anchor, limit - before, order)
    } else if group.parts.find_where(holder => holder.has(anchor)) is some(holder_at) {
      anchor_offset = count_ahead(written(group.parts[holder_at]), anchor, order)
      offset_by_parts(group, holder_at, anchor, order)
      offsets_are_found(group.parts[holder_at], anchor, order)
      offsets_are_found(part, grave, order)
      beside_is_found(group, at, holder_at, grave, limit - anchor_offset, order)
      prove can_go_beside_anchor(group, at, before, anchor, limit)
    }
  }
}

proof fn pairs_are_positions(tree: Group, grave: Grave, position: Int, anchor: Grave) {
  require tree.covers(tree.size)
  claim can_pair(tree, grave, position - 1, anchor, tree.size / 2)
    == can_be_at(position, grave, tree, :nearer_to(anchor))

  if can_pair(tree, grave, position - 1, anchor, tree.size / 2) {
    pairs_occur(tree, grave, position - 1, anchor, tree.size / 2)
  }

  prove every order: List<Grave> {
    every at in 0..tree.size / 2 {
      if has_each_grave_once(order, tree.size)
          and tree.permits(order)
          and order.get(position - 1) == grave
          and order[at] == anchor {
        can_pair(tree, grave, position - 1, anchor, tree.size / 2)
      }
    }
  } by {
    // Each grave's offset in the whole tree is its index in the order.
    offset_is_index(tree, order, position - 1)
    offset_is_index(tree, order, at)
    pairs_are_found(tree, grave, anchor, tree.size / 2, order)
  }
}

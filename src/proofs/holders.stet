// Why the spans hold just the positions that each grave can have when they're counted from one end.
part of positions

// The group has the anchor, and `starts` has the positions at which it can begin in the tree,
// whichever half that puts the anchor in.
spec fn is_placed_with_anchor(
  anchor: Grave,
  half: Int,
  group: Group,
  starts: [Span],
  tree: Group,
) -> Bool {
  group.has(anchor) and has_an_order(group) and every grave: Grave {
    every position: Int {
      if group.has(grave) {
        can_be_at(position, grave, tree, :nearer_to(anchor))
          == is_paired(position, grave, anchor, half, group, starts)
      }
    }
  }
}

// The grave can be at this position, while the anchor is in the first `half` positions.
spec fn is_paired(
  position: Int,
  grave: Grave,
  anchor: Grave,
  half: Int,
  group: Group,
  starts: [Span],
) -> Bool {
  any start in 1..position + 1 {
    include(starts, start) and can_pair(group, grave, position - start, anchor, half - start + 1)
  }
}

proof fn placing_the_tree_with_anchor(anchor: Grave, tree: Group, starts: [Span]) {
  require tree.covers(tree.size), anchor < tree.size
  require starts.size == 1, starts[0].first == 1, starts[0].last == 1
  claim is_placed_with_anchor(anchor, tree.size / 2, tree, starts, tree)

  layouts.written_lays_out(tree)
  prove every grave: Grave {
    every position: Int {
      can_be_at(position, grave, tree, :nearer_to(anchor))
        == is_paired(position, grave, anchor, tree.size / 2, tree, starts)
    }
  } by {
    pairs_are_positions(tree, grave, position, anchor)
  }
}

proof fn reaching_the_holder(
  part_starts: [Span],
  anchor: Grave,
  half: Int,
  group: Group,
  at: Int,
  starts: [Span],
  grave: Grave,
  position: Int,
) {
  require are_starts_of(part_starts, group, at, starts), position <= Int.max_value()
  require has_an_order(group), group.parts[at].has(anchor), group.parts[at].has(grave)
  claim is_paired(position, grave, anchor, half, group.parts[at], part_starts)
    == is_paired(position, grave, anchor, half, group, starts)

  no_other_part_has(group, at, grave)
}

proof fn placing_the_holder(
  part_starts: [Span],
  anchor: Grave,
  half: Int,
  group: Group,
  at: Int,
  starts: [Span],
  tree: Group,
) {
  require is_placed_with_anchor(anchor, half, group, starts, tree)
  require are_starts_of(part_starts, group, at, starts), group.parts[at].has(anchor)
  claim is_placed_with_anchor(anchor, half, group.parts[at], part_starts, tree)

  part = group.parts[at]
  prove every grave: Grave {
    every position: Int {
      if part.has(grave) {
        can_be_at(position, grave, tree, :nearer_to(anchor))
          == is_paired(position, grave, anchor, half, part, part_starts)
      }
    }
  } by {
    reaching_the_holder(part_starts, anchor, half, group, at, starts, grave, position)
  }
}

// The other parts

spec fn is_least_offset(least: Int, grave: Grave, group: Group) -> Bool {
  can_have_offset(group, grave, least)
    and every offset in 0..least { not can_have_offset(group, grave, offset) }
}

proof fn coming_first(group: Group, at: Int, fewest: Int, grave: Grave, inside: Int) {
  require has_an_order(group), 0 <= at < group.parts.size, group.parts[at].has(grave)
  require is_least_offset(inside, grave, group.parts[at])
  require fewest
    == if group.kind is :shuffled {
      0
    } else {
      min(size_of(group.parts[..at]), size_of(group.parts[at + 1..]))
    }

  claim is_least_offset(fewest + inside, grave, group)

  no_other_part_has(group, at, grave)
  zero_is_a_sum(sizes_of(group.parts.without(at)))
}

proof fn zero_is_a_sum(sizes: [Size]) {
  claim some_add_up_to(sizes, 0)

  if sizes.size > 0 { zero_is_a_sum(sizes[..sizes.size - 1]) }
}

// If the group can begin at `starts`, then this part can begin at `part_starts` without making the
// holder begin too late.
spec fn are_starts_beside(
  part_starts: [Span],
  holder: Holder,
  group: Group,
  at: Int,
  starts: [Span],
) -> Bool {
  are_two_parts(group.parts, at, holder.at) and every position: Int {
    include(part_starts, position) == any start in 1..position + 1 {
      include(starts, start)
        and can_go_beside(group, at, position - start, holder.at, holder.latest_start - start + 1)
    }
  }
}

spec fn Holder.suits(self, anchor: Grave, half: Int, group: Group) -> Bool {
  @at < group.parts.size
    and group.parts[@at].has(anchor)
    and is_least_offset(half - @latest_start, anchor, group.parts[@at])
}

proof fn reaching_beside(
  part_starts: [Span],
  holder: Holder,
  anchor: Grave,
  half: Int,
  group: Group,
  at: Int,
  starts: [Span],
  grave: Grave,
  position: Int,
) {
  require are_starts_beside(part_starts, holder, group, at, starts), position <= Int.max_value()
  require has_an_order(group), holder.suits(anchor, half, group), group.parts[at].has(grave)
  claim is_reached(position, grave, group.parts[at], part_starts)
    == is_paired(position, grave, anchor, half, group, starts)

  no_other_part_has(group, at, grave)
  no_other_part_has(group, holder.at, anchor)

  // The anchor does best to come as early as it can in its own part.
  prove every start in 1..position + 1 {
    every before in 0..position {
      can_go_beside_anchor(group, at, before, anchor, half - start + 1)
        == can_go_beside(group, at, before, holder.at, holder.latest_start - start + 1)
    }
  }
}

proof fn placing_beside(
  part_starts: [Span],
  holder: Holder,
  anchor: Grave,
  half: Int,
  group: Group,
  at: Int,
  starts: [Span],
  tree: Group,
) {
  require is_placed_with_anchor(anchor, half, group, starts, tree),
    holder.suits(anchor, half, group)
  require are_starts_beside(part_starts, holder, group, at, starts)
  claim is_placed(group.parts[at], part_starts, tree, :nearer_to(anchor))

  part = group.parts[at]
  prove every grave: Grave {
    every position: Int {
      if part.has(grave) {
        can_be_at(position, grave, tree, :nearer_to(anchor))
          == is_reached(position, grave, part, part_starts)
      }
    }
  } by {
    reaching_beside(part_starts, holder, anchor, half, group, at, starts, grave, position)
  }
}

// These are the starts of each part that has this size, other than the holder.
spec fn are_beside_by_size(
  spans: [Span],
  size: Size,
  holder: Holder,
  group: Group,
  starts: [Span],
) -> Bool {
  every at, part in group.parts {
    if at != holder.at and part.size == size { are_starts_beside(spans, holder, group, at, starts) }
  }
}

proof fn starts_beside_in_a_shuffle(
  spans: [Span],
  ahead: [Span],
  past_holder: [Span],
  behind: [Span],
  size: Size,
  holder: Holder,
  group: Group,
  starts: [Span],
) {
  require group.kind is :shuffled, holder.at < group.parts.size

  spec holder_size = group.parts[holder.at].size

  require are_after_others(ahead, size, group.parts.without(holder.at), starts)
  require are_after_others(behind, size, group.parts.without(holder.at), past_holder)
  require every position: Int {
    include(past_holder, position)
      == (include(starts, position - holder_size) and position - holder_size <= holder.latest_start)
  }

  require every position: Int {
    include(spans, position)
      == ((include(ahead, position) and position + size <= holder.latest_start)
        or include(behind, position))
  }

  claim are_beside_by_size(spans, size, holder, group, starts)
}

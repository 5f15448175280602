// Finds the positions that each grave can have, without listing the orderings. A group's `starts`
// are the positions at which it can begin, and a grave's are its answer.
//
// To count from either end, `place` walks down the tree. A part starts where its group does, plus
// the sizes of the parts that go before it. A group's own layout doesn't depend on where it starts,
// so every such sum occurs.
//
// To count from one end, the anchor has to be in the first half. `place_with_anchor` walks down
// just the groups that have it. In each of those, the part that has the anchor is the holder, and
// every other part keeps the starts that let the holder begin early enough. No layout inside such a
// part can move the anchor, so `place` does the rest of it.
import ./cemetery { Grave }
import ./ends { End }
import ./groups { Group, size_of }
import ./layouts { all_written, can_line_up, lays_out, written }
import ./rules { Way, has_each_grave_once, is_ahead, is_in_first_half, is_in_the_middle }

part proofs/holders, proofs/offsets, proofs/pairs, proofs/spans

// The positions from `first` to `last`, counted from 1. Spans in a list rise, and don't touch.
pub data Span { first: Int, last: Int } where 1 <= first <= last

pub spec fn include(spans: [Span], position: Int) -> Bool {
  any span in spans { span.first <= position <= span.last }
}

// The tree permits an order that has the grave at this position, and any anchor in its first half.
pub spec fn can_be_at(position: Int, grave: Grave, tree: Group, end: End) -> Bool {
  any order: List<Grave> {
    has_each_grave_once(order, tree.size)
      and tree.permits(order)
      and order.get(position - 1) == grave
      and if end is :nearer_to(anchor) { is_in_first_half(anchor, order) }
  }
}

// Visits the graves as they're written in the tree. Counting from one end doesn't always leave one
// half of a grave's mirrored positions, since it may cross the middle while the anchor doesn't.
pub fn each_grave(tree: Group, end: End, visit: fn(Grave, [Span])) {
  proved require tree.covers(tree.size), end.is_among(tree.size)

  starts = [Span { first: 1, last: 1 }]
  if end is :nearer_to(anchor) {
    proof placing_the_tree_with_anchor(anchor, tree, starts)
    place_with_anchor(anchor, tree.size / 2, tree, starts, proof_only(tree), visit)
  } else {
    proof placing_the_tree(tree, starts)
    place(tree, starts, proof_only(tree), proof_only(end), visit)
  }
}

// Returns true if some ordering has as many graves before this one as after it.
pub fn can_be_in_the_middle(grave: Grave, tree: Group) -> Bool {
  proved require tree.covers(tree.size), grave < tree.size
  claim result == any order: List<Grave> {
    has_each_grave_once(order, tree.size) and tree.permits(order) and is_in_the_middle(grave, order)
  }

  if tree.size % 2 == 0 { return false }
  middle = tree.size / 2 + 1
  starts = [Span { first: 1, last: 1 }]
  proof placing_the_tree(tree, starts)
  spans = positions_of(grave, tree, starts, proof_only(tree))
  prove include(spans, middle) == can_be_at(middle, grave, tree, :either)
  spans.any(span => span.first <= middle <= span.last)
}

// Every visit goes through here, so that a grave is only ever given its exact positions.
fn tell(
  grave: Grave,
  spans: [Span],
  tree: ProofOnly<Group>,
  end: ProofOnly<End>,
  visit: fn(Grave, [Span]),
) {
  proved require every position: Int {
    include(spans, position) == can_be_at(position, grave, tree, end)
  }

  visit(grave, spans)
}

// Counting from either end

// Visits the group's graves. It gives each part the starts that `starts_of` would, but doesn't call
// that, since adding up the sizes afresh for each part would take quadratic time.
fn place(
  group: Group,
  starts: [Span],
  tree: ProofOnly<Group>,
  end: ProofOnly<End>,
  visit: fn(Grave, [Span]),
) {
  proved require is_placed(group, starts, tree, end)

  match group.kind {
    :grave(grave) => tell(grave, starts, tree, end, visit)
    :reversible => {
      var before = 0
      for at, part in group.parts {
        invariant before == size_of(group.parts[..at])

        part_starts = in_line(group, at, before, starts)
        proof placing_a_part(part_starts, group, at, starts, tree, end)
        place(part, part_starts, tree, end, visit)
        before += part.size
      }
    }
    :shuffled => {
      // Parts of the same size have the same starts, and a large group has few different sizes.
      part_counts = count_by_size(group.parts)
      parts: ProofOnly<List<Group>> = proof_only(group.parts)
      var starts_by_size = Map<Size, List<Span>>()
      for at, part in group.parts {
        invariant every size, spans in starts_by_size {
          are_starts_by_size(spans, size, group, starts)
        }

        part_starts = starts_by_size.get_or_insert_by(
          part.size,
          () => after_any_others(starts, part.size, part_counts, parts),
        )
        proof placing_a_part(part_starts, group, at, starts, tree, end)
        place(part, part_starts, tree, end, visit)
      }
    }
  }
}

// Returns the positions that `place` would give one grave, and visits only the groups that have it.
fn positions_of(grave: Grave, group: Group, starts: [Span], tree: ProofOnly<Group>) -> List<Span> {
  proved require is_placed(group, starts, tree, :either), group.has(grave)
  claim every position: Int {
    include(result, position) == can_be_at(position, grave, tree, :either)
  }

  if group.kind is :grave(_) { return copy starts }
  at = group.part_with(grave)
  part_starts = starts_of(group, at, starts)
  proof placing_a_part(part_starts, group, at, starts, tree, :either)
  positions_of(grave, group.parts[at], part_starts, tree)
}

// Returns where one part can begin, if its group can begin at `starts`.
fn starts_of(group: Group, at: Size, starts: [Span]) -> List<Span> {
  proved require at < group.parts.size
  claim are_starts_of(result, group, at, starts)

  if group.kind is not :shuffled { return in_line(group, at, graves_before(group, at), starts) }
  size = group.parts[at].size
  after_any_others(starts, size, count_by_size(group.parts), proof_only(group.parts))
}

fn graves_before(group: Group, at: Size) -> Int { group.parts[..at].sum(part => part.size) }

// Returns where a part of a reversible group can begin, if that many graves are written before it.
fn in_line(group: Group, at: Size, before: Int, starts: [Span]) -> List<Span> {
  proved require group.kind is not :shuffled, at < group.parts.size
  proved require before == size_of(group.parts[..at])
  claim are_starts_of(result, group, at, starts)

  shifted_either(starts, before, group.size - before - group.parts[at].size)
}

// Returns where a part can start if any of the other parts may go before it. `part_counts` says how
// many of the parts have each size, including this one.
fn after_any_others(
  starts: [Span],
  own_size: Size,
  part_counts: Map<Size, Int>,
  parts: ProofOnly<List<Group>>,
) -> List<Span> {
  proved require counts_sizes(part_counts, parts), sizes_of(parts).has(own_size)
  claim are_after_others(result, own_size, parts, starts)

  var spans = copy starts
  spec var done = List<Size>()
  for size, part_count in part_counts {
    // `done` has the other parts' sizes, as far as `spans` allows for them.
    invariant are_after_some(spans, done, starts)
    invariant every each: Size {
      done.count_of(each)
        == if _rest.has(each) { 0 } else { sizes_of(parts).count_of(each) - Int(each == own_size) }
    }

    others = if size == own_size { part_count - 1 } else { part_count }

    var allowed = 0
    while allowed < others {
      // So far `spans` allows for up to `allowed` of them, and each pass about doubles that.
      invariant 0 <= allowed <= others
        and are_after_some(spans, with_copies(done, size, allowed), starts)

      more = min(allowed + 1, others - allowed)
      shifted = shifted_either(spans, 0, more * size)
      proof shifting_doubles(shifted, spans, done, size, allowed, more, starts)
      spans = shifted
      allowed += more
    }

    spec done = with_copies(done, size, others)
  }

  proof starts_in_a_shuffle(spans, done, own_size, parts, starts)
  spans
}

fn count_by_size(parts: [Group]) -> Map<Size, Int> {
  claim counts_sizes(result, parts)

  var part_counts = Map<Size, Int>()
  for at, part in parts {
    prove sizes_of(parts[..at + 1]) == sizes_of(parts[..at]) + [part.size]
    part_counts.increment(part.size)
  }

  part_counts
}

// Counting from one end

// Visits the graves of a group that has the anchor, which has to be in the first `half` positions.
// `starts` doesn't allow for that yet. This stays apart from `place`, since it goes down into just
// one part, has another rule for the rest, and needs another fact about `starts` for its proof.
fn place_with_anchor(
  anchor: Grave,
  half: Int,
  group: Group,
  starts: [Span],
  tree: ProofOnly<Group>,
  visit: fn(Grave, [Span]),
) {
  proved require is_placed_with_anchor(anchor, half, group, starts, tree)

  end: ProofOnly<End> = proof_only(End.nearer_to(anchor))
  if group.kind is :grave(_) { return tell(anchor, up_to(starts, half), tree, end, visit) }

  holder = holder_in(group, anchor, half)
  var starts_by_size = Map<Size, List<Span>>(), before = 0
  for at, part in group.parts {
    invariant every size, spans in starts_by_size {
      are_beside_by_size(spans, size, holder, group, starts)
    }

    if at == holder.at {
      part_starts = starts_of(group, at, starts)
      proof placing_the_holder(part_starts, anchor, half, group, at, starts, tree)
      place_with_anchor(anchor, half, part, part_starts, tree, visit)
    } else if group.kind is :shuffled {
      part_starts = starts_by_size.get_or_insert_by(
        part.size,
        () => shuffled_beside(holder, group, part.size, starts),
      )
      proof placing_beside(part_starts, holder, anchor, half, group, at, starts, tree)
      place(part, part_starts, tree, end, visit)
    } else {
      part_starts = in_line_beside(holder, group, at, before, starts)
      proof placing_beside(part_starts, holder, anchor, half, group, at, starts, tree)
      place(part, part_starts, tree, end, visit)
    }

    before += part.size
  }
}

// The part of a group that has the anchor. The other parts need to know no more about it.
data Holder {
  at: Size,
  before: Int,        // how many of the group's graves are written before it
  latest_start: Int,  // any later, and the anchor couldn't be in the first half
}

fn holder_in(group: Group, anchor: Grave, half: Int) -> Holder {
  proved require has_an_order(group)
  claim result.suits(anchor, half, group), result.before == size_of(group.parts[..result.at])

  at = group.part_with(anchor)
  offset = least_offset(anchor, group.parts[at]) else panic("that part has the grave")
  Holder { at, before: graves_before(group, at), latest_start: half - offset }
}

// Returns the fewest of the group's graves that can go before this one, or none if it lacks it.
fn least_offset(grave: Grave, group: Group) -> Int? {
  proved require has_an_order(group)
  claim (result is not none) == group.has(grave)
  claim if result is some(offset) { is_least_offset(offset, grave, group) }

  if group.kind is :grave(own) {
    return if own == grave { 0 } else { none }
  }

  for at, part in group.parts {
    inside = least_offset(grave, part) else continue
    before = graves_before(group, at)
    fewest = if group.kind is :shuffled { 0 } else { min(before, group.size - before - part.size) }
    proof coming_first(group, at, fewest, grave, inside)
    return fewest + inside
  }

  none
}

// Returns where another part of a reversible group can begin. Each direction can only use the
// starts that put the holder early enough.
fn in_line_beside(
  holder: Holder,
  group: Group,
  at: Size,
  before: Int,
  starts: [Span],
) -> List<Span> {
  proved require group.kind is :reversible, are_two_parts(group.parts, at, holder.at)
  proved require before == size_of(group.parts[..at]),
    holder.before == size_of(group.parts[..holder.at])
  claim are_starts_beside(result, holder, group, at, starts)

  after = group.size - before - group.parts[at].size
  after_holder = group.size - holder.before - group.parts[holder.at].size
  forward = up_to(starts, holder.latest_start - holder.before)
  backward = up_to(starts, holder.latest_start - after_holder)
  merged(shifted_by(forward, before) + shifted_by(backward, after))
}

// Returns where another part of a shuffled group can begin. If it's ahead of the holder, that does
// best to come right after it. If it's behind, the holder does best to come first.
fn shuffled_beside(holder: Holder, group: Group, size: Size, starts: [Span]) -> List<Span> {
  proved require group.kind is :shuffled, holder.at < group.parts.size
  proved require sizes_of(group.parts.without(holder.at)).has(size)
  claim are_beside_by_size(result, size, holder, group, starts)

  holder_size = group.parts[holder.at].size
  var part_counts = count_by_size(group.parts)
  part_counts[holder_size] -= 1
  others: ProofOnly<List<Group>> = proof_only(group.parts.without(holder.at))

  ahead = after_any_others(starts, size, part_counts, others)
  past_holder = shifted_by(up_to(starts, holder.latest_start), holder_size)
  behind = after_any_others(past_holder, size, part_counts, others)
  spec later = behind
  spans = merged(up_to(ahead, holder.latest_start - size) + behind)
  proof starts_beside_in_a_shuffle(spans, ahead, past_holder, later, size, holder, group, starts)
  spans
}

// Lists of spans

// Returns the positions that are either `one` or `other` places after a position in `spans`.
fn shifted_either(spans: [Span], one: Int, other: Int) -> List<Span> {
  claim is_shifted(result, spans, one, other)

  merged(shifted_by(spans, one) + shifted_by(spans, other))
}

fn shifted_by(spans: [Span], shift: Int) -> List<Span> {
  claim every position: Int {
    include(result, position) == include(spans, position - shift)
  }

  spans.map(span => Span { first: span.first + shift, last: span.last + shift })
}

fn up_to(spans: [Span], limit: Int) -> List<Span> {
  claim every position: Int {
    include(result, position) == (include(spans, position) and position <= limit)
  }

  spans.filter_map(span => if span.first <= limit {
    Span { first: span.first, last: min(span.last, limit) }
  } else {
    none
  })
}

fn merged(take spans: List<Span>) -> List<Span> {
  claim every position: Int { include(result, position) == include(spans, position) }
  claim every at in 1..result.size { result[at - 1].last + 1 < result[at].first }

  spans.sort_by_int(span => span.first)
  var joined = List<Span>()
  for at, span in spans {
    invariant every position: Int { include(joined, position) == include(spans[..at], position) }
    invariant if joined.last() is some(previous) {
      every later in spans[at..] { previous.first <= later.first }
    }

    if edit joined.last() is some(previous) and span.first <= previous.last + 1 {
      previous.last = max(previous.last, span.last)
    } else {
      joined.push(span)
    }
  }

  joined
}

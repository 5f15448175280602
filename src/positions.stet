// Finds the positions that each grave can have, without listing the orderings.
//
// A part starts where its group does, plus the sizes of the parts that go before it. A group's own
// layout doesn't depend on where it starts, so every such sum occurs.
import ./cemetery { Grave }
import ./groups { Group, fit_in_line, size_of }
import ./layouts { follow, lists }
import ./rules { Way, has_each_grave_once, is_ahead }

part proofs/offsets

// The positions from `first` to `last`, counted from 1. Spans in a list rise, and don't touch.
pub data Span { first: Int, last: Int } where first <= last

// The tree permits an order that has the grave at this position.
pub spec fn can_be_at(position: Int, grave: Grave, tree: Group) -> Bool {
  any order: List<Grave> {
    has_each_grave_once(order, tree.size)
      and tree.permits(order)
      and order.get(position - 1) == grave
  }
}

// Visits the graves as they're written in the tree. Both directions of each ordering are counted.
pub fn each_grave(tree: Group, visit: fn(Grave, [Span])) {
  place(tree, [Span { first: 1, last: 1 }], visit)
}

// `starts` has the positions at which the group can begin.
fn place(group: Group, starts: [Span], visit: fn(Grave, [Span])) {
  match group.kind {
    :grave(grave) => visit(grave, starts)
    :reversible => {
      var before = 0
      for part in group.parts {
        after = group.size - before - part.size
        place(part, shifted_either(starts, before, after), visit)
        before += part.size
      }
    }
    :shuffled => {
      // Parts of the same size have the same starts, and a large group has few different sizes.
      var part_counts = Map<Int, Int>(), starts_by_size = Map<Int, List<Span>>()
      for part in group.parts { part_counts.increment(part.size) }
      for part in group.parts {
        part_starts = starts_by_size.get_or_insert_by(
          part.size,
          () => after_any_others(starts, part.size, part_counts),
        )
        place(part, part_starts, visit)
      }
    }
  }
}

// Returns where a part can start if any of the other parts may go before it. `part_counts` says how
// many parts the group has of each size, including this one.
fn after_any_others(starts: [Span], own_size: Int, part_counts: Map<Int, Int>) -> List<Span> {
  var spans = copy starts
  for size, part_count in part_counts {
    others = if size == own_size { part_count - 1 } else { part_count }

    // So far `spans` allows for anything up to `allowed` of them, and each pass about doubles that.
    var allowed = 0
    while allowed < others {
      more = min(allowed + 1, others - allowed)
      spans = shifted_either(spans, 0, more * size)
      allowed += more
    }
  }

  spans
}

// Returns the positions that are either `one` or `other` places after a position in `spans`.
fn shifted_either(spans: [Span], one: Int, other: Int) -> List<Span> {
  var shifted = List<Span>()
  for shift in [one, other] {
    for span in spans {
      shifted.push(Span { first: span.first + shift, last: span.last + shift })
    }
  }

  shifted.sort_by_int(span => span.first)
  var merged = List<Span>()
  for span in shifted {
    if edit merged.last() is some(previous) and span.first <= previous.last + 1 {
      previous.last = max(previous.last, span.last)
    } else {
      merged.push(span)
    }
  }

  merged
}

// Counts and numbers the orderings that a tree permits.
//
// An ordering is a series of choices. A reversible group runs forward or backward. A shuffled group
// is laid out a part at a time, and each part goes into one of the gaps among those before it. The
// first choice of the whole tree is left out, since reversing an ordering always changes it. That's
// how an ordering and its reversal come to count as one. The other choices are the digits of an
// ordering's number.
import big { Nat }
import ./cemetery { Grave, Style }
import ./groups { Group, are_apart, are_in_line }
import ./layouts { follow, lists }
import ./rules { Way, has_each_grave_once, is_ordering, is_same_ordering }

part proofs/numbering

pub spec fn count_for(tree: Group) -> Int { product_of(but_first(options_in(tree))) }

pub fn count(tree: Group) -> Nat {
  claim result.value() == count_for(tree)

  product(choices(tree))
}

// Returns the ordering with this number, or none unless the number is from 1 to the count. Number 1
// has the graves as they're written in the tree.
pub fn ordering(tree: Group, number: Nat) -> List<Grave>? {
  proved require tree.covers(tree.size)
  claim (result is not none) == (1 <= number.value() <= count_for(tree))
  claim if result is some(order) { is_numbered(order, tree, number.value()) }

  var picks = try picks_for(try number.checked_sub(Nat.from_u64(1)), choices(tree))
  spec digits = as_ints(picks.items())
  picks.push_front(0)  // This is for the choice that's left out.
  order = arrange(tree, edit picks)
  proof digits_give_one_ordering(order, tree, digits)
  order
}

// Every number from 1 to the count gives a valid ordering, and no other number gives one.
pub proof fn each_number_has_an_ordering(
  tree: Group,
  grave_count: Size,
  styles: [Style],
  number: Nat,
) {
  require tree.is_tree_for(grave_count, styles)
  claim if ordering(tree, number) returns found and count(tree) returns total {
    (found is not none) == (1 <= number.value() <= total.value())
  }

  claim if ordering(tree, number) returns some(order) { is_ordering(order, grave_count, styles) }
}

// No two numbers give the same ordering, or an ordering and its reversal.
pub proof fn numbers_give_different_orderings(tree: Group, a: Nat, b: Nat) {
  require tree.covers(tree.size), a.value() != b.value()
  claim if ordering(tree, a) returns some(one) and ordering(tree, b) returns some(other) {
    not is_same_ordering(one, other)
  }
}

// Every valid ordering, or else its reversal, is given by a number from 1 to the count.
pub proof fn each_ordering_has_a_number(
  tree: Group,
  grave_count: Size,
  styles: [Style],
  order: List<Grave>,
  number: Nat,
) {
  require tree.is_tree_for(grave_count, styles), is_ordering(order, grave_count, styles)
  claim if count(tree) returns total { 1 <= number_of(order, tree) <= total.value() }
  claim if number.value() == number_of(order, tree) and ordering(tree, number) returns found {
    found is some(same) and is_same_ordering(same, order)
  }

  number_is_in_range(order, tree)
}

// Splits an index into a pick for each choice. Returns none if the index is too large.
fn picks_for(take index: Nat, options: [Size]) -> Deque<Size>? {
  claim (result is not none) == (index.value() < product_of(as_ints(options)))
  claim if result is some(picks) {
    are_among(as_ints(picks.items()), as_ints(options))
      and index_of(as_ints(picks.items()), as_ints(options)) == index.value()
  }

  var picks = Deque<Size>()
  for at, option_count in options {
    spec digits = as_ints(picks.items())
    spec done = as_ints(options[..at])

    invariant (old index).value() == index_of(digits, done) + product_of(done) * index.value()

    spec before = as_ints(picks.items())
    division = index.div_rem(Nat.from_u64(u64(option_count))) else panic("a choice has options")
    pick = Size(division.remainder.to_u64() else panic("a remainder is small"))
    picks.push_back(pick)
    index = division.quotient
    proof {
      one_more_digit(before, as_ints(options[..at]), pick, option_count)
      prove as_ints(picks.items()) == before + [pick]
      prove as_ints(options[..at + 1]) == as_ints(options[..at]) + [option_count]
    }
  }

  proof index_is_in_range(as_ints(picks.items()), as_ints(options))
  if index.is_zero() { picks } else { none }
}

// Uses up a pick for each choice, in the same order as `add_choices`. A pick of 0 moves nothing.
fn arrange(group: Group, edit picks: Deque<Size>) -> List<Grave> {
  spec used = options_in(group).size
  claim used <= old picks.items().size and picks.items() == (old picks).items()[used..]
  claim is_arranged(result, group, as_ints((old picks).items()[..used]))

  if group.kind is :grave(grave) { return [grave] }
  spec at_first = picks.items()
  layout = lay_out(group, edit picks)
  spec inner = picks.items()
  var stretches = List<List<Grave>>()
  for at, part in group.parts {
    spec used_inside = options_of(group.parts[..at]).size

    invariant used_inside <= inner.size and picks.items() == inner[used_inside..]

    // Each stretch so far is the one that its part's picks stand for.
    invariant are_arranged(stretches, group.parts[..at], as_ints(inner[..used_inside]))

    spec earlier = stretches
    stretch = arrange(part, edit picks)
    proof one_more_stretch(earlier, stretch, group.parts, at, inner)
    stretches.push(stretch)
  }

  proof {
    own = as_ints(at_first[..own_options(group).size])
    inside = as_ints(inner[..options_of(group.parts).size])
    stretches_in_their_layout(group, layout, own, stretches, inside)
  }

  layout.flat_map(part => stretches[part])
}

// Returns the indexes of a group's parts, in the order that its own picks give them.
fn lay_out(group: Group, edit picks: Deque<Size>) -> List<Size> {
  proved require group.kind is not :grave(_)
  spec used = own_options(group).size
  claim used <= old picks.items().size and picks.items() == (old picks).items()[used..]
  claim is_layout(result, group, as_ints((old picks).items()[..used]))

  if group.kind is :reversible {
    var layout = List<Size>.filled_by(group.parts.size, part => part)
    pick = next_pick(edit picks, 2)
    spec forward = layout
    if pick == 1 { layout.reverse() }
    proof reversible_layout(group, forward, layout, pick)
    return layout
  }

  var layout: List<Size> = [0]
  for part in 1..group.parts.size {
    invariant part - 1 <= old picks.items().size
      and picks.items() == (old picks).items()[part - 1..]
    invariant is_shuffle(layout, group.parts[..part], as_ints((old picks).items()[..part - 1]))

    pick = next_pick(edit picks, part + 1)
    spec before = layout
    layout.insert(part - pick, part)
    proof {
      one_more_in_the_shuffle(
        group.parts[..part],
        group.parts[part],
        before,
        layout,
        as_ints((old picks).items()[..part - 1]),
        pick,
      )
    }
  }

  layout
}

fn next_pick(edit picks: Deque<Size>, option_count: Size) -> Size {
  claim result < option_count and (old picks).items() == [result] + picks.items()

  pick = picks.pop_front() else panic("there's a pick for each choice")
  if pick >= option_count { panic("a pick is one of its choice's options") }
  pick
}

// Returns how many options each choice has.
fn choices(tree: Group) -> List<Size> {
  claim as_ints(result) == but_first(options_in(tree))

  var options = List<Size>()
  add_choices(tree, edit options)
  if not options.is_empty() { _ = options.remove(0) }
  options
}

fn add_choices(group: Group, edit options: List<Size>) {
  claim as_ints(options) == as_ints(old options) + options_in(group)

  match group.kind {
    :grave(_) => {}
    :shuffled => for gaps in 2..group.parts.size + 1 {
      invariant as_ints(options) == as_ints(old options) + range_list(2, gaps)

      options.push(gaps)
    }
    :reversible => options.push(2)
  }

  for at, part in group.parts {
    invariant as_ints(options)
      == as_ints(old options) + own_options(group) + options_of(group.parts[..at])

    add_choices(part, edit options)
  }
}

// Multiplies by halves, which is much quicker than a factor at a time when the product is huge.
fn product(factors: [Size]) -> Nat {
  claim result.value() == product_of(as_ints(factors))

  match factors {
    [] => Nat.from_u64(1)
    [factor] => Nat.from_u64(u64(factor))
    else => {
      (early, late) = (factors[..factors.size / 2], factors[factors.size / 2..])
      proof product_of_halves(as_ints(early), as_ints(late))
      prove as_ints(factors) == as_ints(early) + as_ints(late)
      product(early).mul(product(late))
    }
  }
}

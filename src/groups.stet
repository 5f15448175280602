// The tree of groups, which stands for all the orderings that keep some styles together. It's the
// PQ-tree of Booth and Lueker (1976), whose P-nodes are shuffled and whose Q-nodes are reversible.
import bitset { BitSet }
import ./cemetery { Grave, Style }
import ./layouts
import ./rules {
  Way, has_each_grave_once, is_ahead, is_ordering, keeps_together, rank, ranks_differ,
}

part proofs/groups

pub type Kind =
  | grave(Grave)  // It has no parts.
  | shuffled      // It has two parts or more, which may go in any order.
  | reversible    // It has three parts or more, which go in their order or in its reverse.

// Graves that form one stretch in every ordering.
pub type Group {
  pub readonly kind: Kind,
  pub readonly parts: List<Group>,
  pub readonly size: Size,  // how many graves it has
  lowest: Grave,            // the one that's first in the table
  finds: Size,              // how many have the style that's being added
}
  claim @size > 0
  claim if @kind is :grave(_) {
    @parts.size == 0 and @size == 1
  } else {
    @parts.size >= 2 and @size == size_of(@parts)
  }

pub spec fn size_of(parts: [Group]) -> Int { parts.sum(part => part.size) }

pub spec fn Group.has(self, grave: Grave) -> Bool {
  if @kind is :grave(own) {
    own == grave
  } else {
    any part in @parts { part.has(grave) }
  }
}

// What the tree means. This looks only at the group's own graves, wherever they are in the order.
pub spec fn Group.permits(self, order: [Grave]) -> Bool {
  (every part in @parts { part.permits(order) }) and match @kind {
    :grave(_) => true
    :shuffled => are_apart(@parts, order)
    :reversible => are_in_line(@parts, order, :forward) or are_in_line(@parts, order, :backward)
  }
}

// All of one group's graves are ahead of all of the other's.
pub spec fn Group.precedes(self, other: Group, order: [Grave], way: Way) -> Bool {
  every a: Grave {
    every b: Grave {
      if @has(a) and other.has(b) { is_ahead(a, b, order, way) }
    }
  }
}

pub spec fn are_in_line(parts: [Group], order: [Grave], way: Way) -> Bool {
  every j in 0..parts.size {
    every i in 0..j { parts[i].precedes(parts[j], order, way) }
  }
}

pub spec fn are_apart(parts: [Group], order: [Grave]) -> Bool {
  every j in 0..parts.size {
    every i in 0..j { parts[i].is_apart_from(parts[j], order) }
  }
}

pub spec fn Group.is_apart_from(self, other: Group, order: [Grave]) -> Bool {
  @precedes(other, order, :forward) or @precedes(other, order, :backward)
}

// The tree has each grave of the cemetery, and no other.
pub spec fn Group.covers(self, grave_count: Int) -> Bool {
  @size == grave_count <= Size.max_items()
    and every grave: Grave { @has(grave) == (grave < grave_count) }
}

// The tree permits every ordering of these styles, and no other order of the graves.
pub spec fn Group.is_tree_for(self, grave_count: Int, styles: [Style]) -> Bool {
  @covers(grave_count) and every order: List<Grave> {
    is_ordering(order, grave_count, styles)
      == (has_each_grave_once(order, grave_count) and @permits(order))
  }
}

// Returns the tree that permits every ordering.
pub fn unconstrained(grave_count: Size) -> Group {
  require grave_count > 0
  claim result.is_tree_for(grave_count, [])

  graves = List.filled_by(grave_count, grave => Group {
    kind: :grave(grave),
    parts: [],
    size: 1,
    lowest: grave,
    finds: 0,
  })

  proof lone_graves_go_anywhere(graves)
  bundle(graves)
}

// Returns the tree for these styles, or none if they conflict. It's always written the same way,
// whatever order the styles are in.
pub fn build(grave_count: Size, styles: [Style]) -> Group? {
  claim if result is some(tree) { tree.is_tree_for(grave_count, styles) }
  claim (result is not none) == rules.is_solvable(grave_count, styles)

  var tree = try unconstrained(grave_count).restricted(styles)
  tree.tidy()
  proof layouts.a_tree_has_an_ordering(tree, grave_count, styles)
  tree
}

// Keeps just the orderings in which each of these styles is together. Returns none if none is left.
pub fn Group.restricted(take self, styles: [Style]) -> Group? {
  claim if @covers(@size) and result is some(tree) { tree.is_narrowed(self, styles) }
  claim if @covers(@size) and result is none { @rules_out(styles) }

  var tree = self
  for at, style in styles {
    invariant if (old self).covers(old @size) { tree.is_narrowed(old self, styles[..at]) }

    tree.count_finds(style.graves)
    proof touching_is_keeping_together(tree, style)
    tree = gather(tree, proof_only(style.graves)) catch Broken {} { return none }
  }

  tree
}

// Returns the graves in the order that they're written, which is one that the tree permits.
pub fn Group.graves(self) -> List<Grave> {
  if @kind is :grave(grave) { [grave] } else { @parts.flat_map(part => part.graves()) }
}

// Writes the tree the other way round.
pub fn Group.turn(edit self) {
  claim means_the_same(self, old self)

  spec before = self
  for edit part in @parts { part.turn() }

  proof same_parts_mean_the_same(self, before)
  spec inside_turned = self
  @parts.reverse()
  proof rearranging(self, inside_turned)
}

// Returns the index of the part that has one of the group's graves.
pub fn Group.part_with(self, grave: Grave) -> Size {
  claim result < @parts.size and @parts[result].has(grave)

  @parts.find_where(part => part.contains(grave)) else panic("the group has the grave")
}

fn Group.contains(self, grave: Grave) -> Bool {
  claim result == @has(grave)

  if @kind is :grave(own) { own == grave } else { @parts.any(part => part.contains(grave)) }
}

// No ordering keeps the style together.
type Broken {}

fn Group.count_finds(edit self, style: BitSet) {
  claim @is_counted(style) and means_the_same(self, old self)

  spec before = self
  @finds = if @kind is :grave(grave) and style.has(grave) { 1 } else { 0 }
  for at, edit part in @parts {
    invariant every i in 0..at {
      @parts[i].is_counted(style) and means_the_same(@parts[i], before.parts[i])
    }

    part.count_finds(style)
    @finds += part.finds
  }

  proof same_parts_mean_the_same(self, before)
}

fn Group.is_bare(self) -> Bool { @finds == 0 }
fn Group.is_full(self) -> Bool { @finds == @size }
fn Group.is_mixed(self) -> Bool { 0 < @finds < @size }

// Rebuilds the smallest group that has all the finds, so that they're always next to each other.
fn gather(take group: Group, style: ProofOnly<BitSet>) -> Group {
  proved require group.is_counted(style)
  claim if succeeds { gathers_into(:shuffled, [group], result, style) }
  claim if fails { cannot_gather(:shuffled, [group], style) }

  if not group.is_mixed() { return group }

  proof {
    opening(group)
    same_graves_touch_alike([group], group.parts, style)
  }

  if group.parts.find_where(part => part.finds == group.finds) is some(holder) {
    proof one_part_has_the_finds(group, holder, style)
    Group { kind, parts, size, lowest, finds } = take group
    var others = parts
    gathered = gather(others.remove(holder), style)
    others.insert(holder, gathered)
    proof replacing_a_part(kind, (old group).parts, holder, others, style)
    rebuilt = Group { kind, parts: others, size, lowest, finds }
    proof opening(rebuilt)
    return rebuilt
  }

  proof two_parts_have_finds(group, style)
  if group.kind is :shuffled {
    gather_shuffled(take group.parts, style)
  } else {
    gather_reversible(take group.parts, style)
  }
}

// The parts with finds form one stretch. The bare parts stay free to go around it.
fn gather_shuffled(take parts: List<Group>, style: ProofOnly<BitSet>) -> Group {
  proved require are_counted(parts, style), parts.count(part => part.finds > 0) >= 2
  claim if succeeds { gathers_into(:shuffled, parts, result, style) }
  claim if fails { cannot_gather(:shuffled, parts, style) }

  var sorted = sort_out(parts)
  spec SortedParts { bare, mixed, full } = sorted
  proof {
    sorting_out(old parts, sorted, style)
    bare_parts_do_not_help(bare, mixed + full, style)
  }

  stretch = stretch_of(take sorted.mixed, take sorted.full, style)
  proof bare_parts_go_around(bare, mixed + full, stretch, style)
  bundle(take sorted.bare + [stretch])
}

// The full parts go in the middle, with at most one mixed part on each side.
fn stretch_of(take mixed: List<Group>, take full: List<Group>, style: ProofOnly<BitSet>) -> Group {
  proved require are_mixed(mixed, style), are_full(full, style), mixed.size + full.size >= 2
  claim if succeeds { gathers_into(:shuffled, mixed + full, result, style) }
  claim if fails { cannot_gather(:shuffled, mixed + full, style) }

  right = mixed.pop() else return bundle(full)
  spec (others, last) = (mixed + full, right)
  proof {
    reordering(others + [last], old mixed + full)
    shuffles_that_cannot_meet(others, last, style)
  }

  early = mixed_then_full(mixed, full, style)
  late = finds_last(right, style)
  proof shuffles_meet(others, early, last, late, style)
  chain(early + backward(late))
}

// The order is fixed, so the parts up to the first find have to end with their finds, and the
// others have to begin with theirs.
fn gather_reversible(take parts: List<Group>, style: ProofOnly<BitSet>) -> Group {
  proved require are_counted(parts, style), parts.count(part => part.finds > 0) >= 2
  claim if succeeds { gathers_into(:reversible, parts, result, style) }
  claim if fails { cannot_gather(:reversible, parts, style) }

  first = parts.find_where(part => not part.is_bare()) else panic("the group has finds")
  rest = parts.split_off(first + 1)
  spec (head, tail) = (parts, rest)
  proof {
    // The cut is just after the first part with finds, and another has some too.
    both_halves_have_finds(head, tail, style)
    lines_that_cannot_meet(head, tail, style)
  }

  early = break_line(parts, style)
  late = break_line(backward(rest), style)
  proof lines_meet(head, early, tail, late, style)
  chain(early + backward(late))
}

// Breaks a group into a line of bare groups followed by full ones, for a style that carries on
// beyond its end.
fn finds_last(take group: Group, style: ProofOnly<BitSet>) -> List<Group> {
  proved require group.is_counted(style)
  claim if succeeds { shuffle_breaks_into([group], result, style) }
  claim if fails { shuffle_cannot_end([group], style) }

  if not group.is_mixed() { return [group] }
  if group.kind is :shuffled {
    proof same_graves_end_alike([group], group.parts, style)

    return break_shuffle(take group.parts, style)
  }

  var parts = take group.parts
  if not ends_with_finds(parts) { parts.reverse() }
  proof turning(old group, parts, style)
  break_line(parts, style)
}

fn break_shuffle(take parts: List<Group>, style: ProofOnly<BitSet>) -> List<Group> {
  proved require are_counted(parts, style)
  claim if succeeds { shuffle_breaks_into(parts, result, style) }
  claim if fails { shuffle_cannot_end(parts, style) }

  var sorted = sort_out(parts)
  spec SortedParts { bare, mixed, full } = sorted
  proof {
    sorting_out(old parts, sorted, style)
    same_graves_end_alike(bare + (mixed + full), old parts, style)
  }

  early = bundled(take sorted.bare, style)
  late = mixed_then_full(take sorted.mixed, take sorted.full, style)
  proof joining_shuffles(bare, early, mixed + full, late, style)
  early + late
}

fn mixed_then_full(
  take mixed: List<Group>,
  take full: List<Group>,
  style: ProofOnly<BitSet>,
) -> List<Group> {
  proved require are_mixed(mixed, style), are_full(full, style)
  claim if succeeds { shuffle_breaks_into(mixed + full, result, style) }
  claim if fails { shuffle_cannot_end(mixed + full, style) }

  proof a_half_cannot_end(mixed, full, style)
  if mixed.size > 1 {
    proof two_mixed_cannot_end(mixed, style)
    fail Broken {}
  }

  part = mixed.pop() else return bundled(full, style)
  early = finds_last(part, style)
  late = bundled(full, style)
  proof joining_shuffles(old mixed, early, old full, late, style)
  early + late
}

// Does the same as `finds_last` for parts that stay in their order.
fn break_line(take parts: List<Group>, style: ProofOnly<BitSet>) -> List<Group> {
  proved require are_counted(parts, style)
  claim if succeeds { line_breaks_into(parts, result, style) }
  claim if fails { line_cannot_end(parts, style) }

  if not ends_with_finds(parts) { fail Broken {} }

  var line = List<Group>()
  for at, part in take parts {
    invariant line_breaks_into((old parts)[..at], line, style)

    spec before = line
    proof a_part_cannot_end(old parts, at, style)
    if part.is_mixed() { line.append(finds_last(part, style)) } else { line.push(part) }
    proof one_more_part(old parts, at, before, line, style)
  }

  line
}

// Returns true if all the parts after the first find are full.
fn ends_with_finds(parts: [Group]) -> Bool {
  claim result == is_full_after_a_find(parts)

  every at in 1..parts.size { parts[at - 1].is_bare() or parts[at].is_full() }
}

fn backward(take parts: List<Group>) -> List<Group> {
  claim identical(result, parts.reversed())

  parts.reverse()
  parts
}

data SortedParts { bare: List<Group> = [], mixed: List<Group> = [], full: List<Group> = [] }

fn sort_out(take parts: List<Group>) -> SortedParts {
  claim result.is_sorting_of(parts)

  var sorted = SortedParts {}
  for part in take parts {
    if part.is_bare() {
      sorted.bare.push(part)
    } else if part.is_full() {
      sorted.full.push(part)
    } else {
      sorted.mixed.push(part)
    }
  }

  sorted
}

// Returns a line that has just the bundle of these parts, or is empty if there are none.
fn bundled(take parts: List<Group>, style: ProofOnly<BitSet>) -> List<Group> {
  proved require no_finds(parts, style) or no_gaps(parts, style)
  claim shuffle_breaks_into(parts, result, style)

  if parts.is_empty() { [] } else { [bundle(parts)] }
}

fn bundle(take parts: List<Group>) -> Group { group_of(:shuffled, parts) }
fn chain(take parts: List<Group>) -> Group { group_of(:reversible, parts) }

// A lone part needs no group around it.
fn group_of(kind: Kind, take parts: List<Group>) -> Group {
  require parts.size > 0
  proved require kind is not :grave(_)
  claim same_graves([result], parts)
  claim every order: List<Grave> { result.permits(order) == fit_as(kind, parts, order) }

  if parts.size == 1 { return parts.remove(0) }
  size = parts.sum(part => part.size)
  finds = parts.sum(part => part.finds)
  lowest = parts.map(part => part.lowest).min() else panic("there are parts")
  Group { kind, parts, size, lowest, finds }
}

// Puts the parts as near to the order of the table's rows as they can go.
fn Group.tidy(edit self) {
  claim means_the_same(self, old self)

  spec before = self
  for edit part in @parts { part.tidy() }

  proof same_parts_mean_the_same(self, before)
  spec inside_tidied = self
  match @kind {
    :grave(_) => {}
    :shuffled => @parts.sort_by_int(part => part.lowest)
    :reversible => if @parts[0].lowest > @parts[@parts.size - 1].lowest { @parts.reverse() }
  }

  proof rearranging(self, inside_tidied)
}

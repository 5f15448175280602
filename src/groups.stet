// The tree of groups, which stands for all the orderings that keep some styles together. It's the
// PQ-tree of Booth and Lueker (1976), whose P-nodes are shuffled and whose Q-nodes are reversible.
import bitset { BitSet }
import ./cemetery { Grave, Style }

pub type Kind =
  | grave(Grave)  // It has no parts.
  | shuffled      // It has two parts or more, which may go in any order.
  | reversible    // It has three parts or more, which go in their order or in its reverse.

// Graves that form one stretch in every ordering.
pub type Group {
  pub readonly kind: Kind,
  pub readonly parts: List<Group>,
  pub readonly size: Size,  // how many graves it has
  lowest: Grave,            // the one that's first in the table
  finds: Size,              // how many have the style that's being added
}

// Returns the tree that permits every ordering.
pub fn unconstrained(grave_count: Size) -> Group {
  require grave_count > 0

  bundle(List.filled_by(grave_count, grave => Group {
    kind: :grave(grave),
    parts: [],
    size: 1,
    lowest: grave,
    finds: 0,
  }))
}

// Returns the tree for these styles, or none if they conflict. It's always written the same way,
// whatever order the styles are in.
pub fn build(grave_count: Size, styles: [Style]) -> Group? {
  var tree = try unconstrained(grave_count).restricted(styles)
  tree.tidy()
  tree
}

// Keeps just the orderings in which each of these styles is together. Returns none if none is left.
pub fn Group.restricted(take self, styles: [Style]) -> Group? {
  for style in styles {
    @count_finds(style.graves)
    @gather() catch Broken {} { return none }
  }

  self
}

// Returns the graves in the order that they're written, which is one that the tree permits.
pub fn Group.graves(self) -> List<Grave> {
  if @kind is :grave(grave) { [grave] } else { @parts.flat_map(part => part.graves()) }
}

// No ordering keeps the style together. This leaves the tree half rebuilt.
type Broken {}

fn Group.count_finds(edit self, style: BitSet) {
  @finds = if @kind is :grave(grave) and style.has(grave) { 1 } else { 0 }
  for edit part in @parts {
    part.count_finds(style)
    @finds += part.finds
  }
}

fn Group.is_bare(self) -> Bool { @finds == 0 }
fn Group.is_full(self) -> Bool { @finds == @size }
fn Group.is_mixed(self) -> Bool { 0 < @finds < @size }

// Rebuilds the smallest group that has all the finds, so that they're always next to each other.
fn Group.gather(edit self) {
  if not @is_mixed() { return }
  if @parts.find_where(part => part.finds == @finds) is some(holder) {
    return @parts[holder].gather()
  }

  parts = replace(edit @parts, [])
  self = if @kind is :shuffled { gather_shuffled(parts) } else { gather_reversible(parts) }
}

// The full parts go in the middle, with at most one mixed part on each side. The bare parts stay
// free to go around that stretch.
fn gather_shuffled(take parts: List<Group>) -> Group {
  var sorted = sort_out(parts)
  if sorted.mixed.size > 2 { fail Broken {} }

  var stretch = List<Group>()
  if sorted.mixed.pop() is some(left) { stretch.append(finds_last(left)) }
  if not sorted.full.is_empty() { stretch.push(bundle(take sorted.full)) }
  if sorted.mixed.pop() is some(right) { stretch.append(finds_first(right)) }
  sorted.bare.push(chain(stretch))
  bundle(take sorted.bare)
}

// The order is fixed, so the parts between the outermost finds have to be full already.
fn gather_reversible(take parts: List<Group>) -> Group {
  first = parts.find_where(part => not part.is_bare()) else panic("the group has finds")
  last = parts.find_last_where(part => not part.is_bare()) else panic("the group has finds")
  if not parts[first + 1..last].all(part => part.is_full()) { fail Broken {} }

  var line = List<Group>()
  for at, part in take parts {
    if at == first {
      line.append(finds_last(part))
    } else if at == last {
      line.append(finds_first(part))
    } else {
      line.push(part)
    }
  }

  chain(line)
}

// Breaks a group into a line of bare groups followed by full ones, for a style that carries on
// beyond its end.
fn finds_last(take group: Group) -> List<Group> {
  if not group.is_mixed() { return [group] }

  var line = List<Group>()
  if group.kind is :shuffled {
    var sorted = sort_out(take group.parts)
    if sorted.mixed.size > 1 { fail Broken {} }
    if not sorted.bare.is_empty() { line.push(bundle(take sorted.bare)) }
    if sorted.mixed.pop() is some(part) { line.append(finds_last(part)) }
    if not sorted.full.is_empty() { line.push(bundle(take sorted.full)) }
  } else {
    var parts = take group.parts
    if not ends_with_finds(parts) { parts.reverse() }
    if not ends_with_finds(parts) { fail Broken {} }
    for part in take parts { line.append(finds_last(part)) }
  }

  line
}

fn finds_first(take group: Group) -> List<Group> {
  var line = finds_last(group)
  line.reverse()
  line
}

// Returns true if all the parts after the first find are full.
fn ends_with_finds(parts: [Group]) -> Bool {
  every at in 1..parts.size { parts[at - 1].is_bare() or parts[at].is_full() }
}

data SortedParts { bare: List<Group> = [], mixed: List<Group> = [], full: List<Group> = [] }

fn sort_out(take parts: List<Group>) -> SortedParts {
  var sorted = SortedParts {}
  for part in take parts {
    if part.is_bare() {
      sorted.bare.push(part)
    } else if part.is_full() {
      sorted.full.push(part)
    } else {
      sorted.mixed.push(part)
    }
  }

  sorted
}

fn bundle(take parts: List<Group>) -> Group { group_of(:shuffled, parts) }
fn chain(take parts: List<Group>) -> Group { group_of(:reversible, parts) }

// A lone part needs no group around it.
fn group_of(kind: Kind, take parts: List<Group>) -> Group {
  require parts.size > 0

  if parts.size == 1 { return parts.remove(0) }
  size = parts.sum(part => part.size)
  finds = parts.sum(part => part.finds)
  lowest = parts.map(part => part.lowest).min() else panic("there are parts")
  Group { kind, parts, size, lowest, finds }
}

// Puts the parts as near to the order of the table's rows as they can go.
fn Group.tidy(edit self) {
  for edit part in @parts { part.tidy() }
  match @kind {
    :grave(_) => {}
    :shuffled => @parts.sort_by_int(part => part.lowest)
    :reversible => if @parts[0].lowest > @parts[@parts.size - 1].lowest { @parts.reverse() }
  }
}

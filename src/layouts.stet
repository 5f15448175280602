// Facts about laying a group's parts out one after another, which several modules' proofs share.
// Nothing here runs.
import ./cemetery { Grave, Style }
import ./groups { Group, all_ahead, are_in_line, fit_in_line, holds, size_of }
import ./rules { Way, has_each_grave_once, is_ahead, rank }

// The graves come in this order, though there may be others between them.
pub spec fn follow(graves: [Grave], order: [Grave], way: Way) -> Bool {
  every j in 0..graves.size {
    every i in 0..j { is_ahead(graves[i], graves[j], order, way) }
  }
}

// The list has the parts' graves, and is no longer than it needs to be.
pub spec fn lists(graves: [Grave], parts: [Group]) -> Bool {
  graves.size == size_of(parts) and every grave: Grave { graves.has(grave) == holds(parts, grave) }
}

pub proof fn has_a_grave(group: Group) {
  claim any grave: Grave { group.has(grave) }

  if group.kind is not :grave(_) { has_a_grave(group.parts[0]) }
}

pub proof fn only_one_way(a: Group, b: Group, order: [Grave]) {
  claim not (a.precedes(b, order, :forward) and a.precedes(b, order, :backward))
}

pub proof fn in_line_by_halves(a: [Group], b: [Group], order: [Grave], way: Way) {
  claim are_in_line(a + b, order, way)
    == (are_in_line(a, order, way) and are_in_line(b, order, way) and all_ahead(a, b, order, way))
}

pub spec fn joined(stretches: [List<Grave>]) -> [Grave] { stretches.flat_map(stretch => stretch) }

pub spec fn each_lists(stretches: [List<Grave>], line: [Group]) -> Bool {
  stretches.size == line.size and every at, stretch in stretches { lists(stretch, [line[at]]) }
}

pub proof fn joined_lists_the_line(stretches: [List<Grave>], line: [Group]) {
  require each_lists(stretches, line)
  claim lists(joined(stretches), line)

  if line.size > 0 {
    last = line.size - 1
    joined_lists_the_line(stretches[..last], line[..last])
  }
}

pub proof fn joined_follows(stretches: [List<Grave>], line: [Group], order: [Grave], way: Way) {
  require each_lists(stretches, line)
  claim follow(joined(stretches), order, way)
    == (are_in_line(line, order, way)
      and every stretch in stretches { follow(stretch, order, way) })

  if line.size > 0 {
    last = line.size - 1
    joined_follows(stretches[..last], line[..last], order, way)
    joined_lists_the_line(stretches[..last], line[..last])

    // The last part is in line if it comes after all of the others.
    in_line_by_halves(line[..last], [line[last]], order, way)
    prove lists(stretches[last], [line[last]])
    prove all_ahead(line[..last], [line[last]], order, way)
      == every x in joined(stretches[..last]) {
        every y in stretches[last] { is_ahead(x, y, order, way) }
      }
  }
}

// A list of a whole tree has each grave once, and so follows itself.
pub proof fn a_list_is_an_order(graves: [Grave], tree: Group) {
  require tree.covers(tree.size), lists(graves, [tree])
  claim has_each_grave_once(graves, tree.size), follow(graves, graves, :forward)

  pigeonhole(range_list(0, tree.size), grave => grave, graves.map(grave => Int(grave)))
}

// An order that follows another is that order, or its reversal.
pub proof fn following_is_being(graves: [Grave], order: [Grave], way: Way) {
  require has_each_grave_once(graves, order.size), has_each_grave_once(order, order.size)
  claim follow(graves, order, way)
    == (graves == if way is :forward { order } else { order.reversed() })

  rules.ranks_are_indexes(order, order.size)
  rules.ranks_are_indexes(graves, order.size)
  if follow(graves, order, way) {
    places = graves.map(grave => if way is :forward {
      rank(order, grave)
    } else {
      order.size - 1 - rank(order, grave)
    })

    rising_indexes(places)
  }
}

proof fn rising_indexes(places: [Int]) {
  require every place in places { 0 <= place < places.size }
  require every j in 0..places.size {
    every i in 0..j { places[i] < places[j] }
  }

  claim every at, place in places { place == at }

  prove every at in 0..places.size { places[at] >= at }
}

// The graves as they're written in the tree.
pub spec fn written(group: Group) -> [Grave] {
  if group.kind is :grave(grave) { [grave] } else { group.parts.flat_map(part => written(part)) }
}

pub spec fn all_written(parts: [Group]) -> [Grave] { parts.flat_map(part => written(part)) }

// The list is one way to lay out this line of groups.
pub spec fn lays_out(graves: [Grave], line: [Group]) -> Bool {
  lists(graves, line) and every order: List<Grave> {
    if follow(graves, order, :forward) { fit_in_line(line, order, :forward) }
  }
}

pub proof fn laid_out_by_halves(a: [Grave], early: [Group], b: [Grave], late: [Group]) {
  require lays_out(a, early), lays_out(b, late)
  claim lays_out(a + b, early + late)

  prove every order: List<Grave> {
    if follow(a + b, order, :forward) { fit_in_line(early + late, order, :forward) }
  }
}

// The group allows its parts to go in this line.
pub spec fn can_line_up(group: Group, line: [Group]) -> Bool {
  if group.kind is :shuffled { return is_permutation(line, group.parts) }
  group.kind is :reversible
    and (identical(line, group.parts) or identical(line, group.parts.reversed()))
}

pub proof fn a_line_lays_out_its_group(graves: [Grave], line: [Group], group: Group) {
  require can_line_up(group, line), lays_out(graves, line)
  claim lays_out(graves, [group])

  if group.kind is :shuffled {
    // Parts that are apart in one line are apart in any.
    groups.reordering(line, group.parts)
  } else {
    groups.reversing(group.parts)
  }
}

pub proof fn written_lays_out(group: Group) {
  claim lays_out(written(group), [group])

  if group.kind is not :grave(_) {
    prove every part in group.parts { lays_out(written(part), [part]) } by {
      written_lays_out(part)
    }

    each_written_lays_out(group.parts)
    a_line_lays_out_its_group(written(group), group.parts, group)
  }
}

proof fn each_written_lays_out(line: [Group]) {
  require every part in line { lays_out(written(part), [part]) }
  claim lays_out(all_written(line), line)

  if line.size > 0 {
    (earlier, last) = (line[..line.size - 1], line[line.size - 1])
    each_written_lays_out(earlier)
    laid_out_by_halves(all_written(earlier), earlier, written(last), [last])
  }
}

pub proof fn all_written_lays_out(line: [Group]) {
  claim lays_out(all_written(line), line)

  prove every part in line { lays_out(written(part), [part]) } by { written_lays_out(part) }

  each_written_lays_out(line)
}

pub proof fn a_layout_is_an_order(graves: List<Grave>, tree: Group) {
  require tree.covers(tree.size), lays_out(graves, [tree])
  claim has_each_grave_once(graves, tree.size), tree.permits(graves)

  a_list_is_an_order(graves, tree)
}

// So a tree never hides a conflict.
pub proof fn a_tree_has_an_ordering(tree: Group, grave_count: Int, styles: [Style]) {
  require tree.is_tree_for(grave_count, styles)
  claim rules.is_solvable(grave_count, styles)

  written_lays_out(tree)
  a_layout_is_an_order(written(tree), tree)
}

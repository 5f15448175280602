// Facts about laying a group's parts out one after another, for the proofs of the numbers and the
// positions. Nothing here runs.
import ./cemetery { Grave }
import ./groups { Group, all_ahead, are_in_line, holds, size_of }
import ./rules { Way, has_each_grave_once, is_ahead, rank }

// The graves come in this order, though there may be others between them.
pub spec fn follow(graves: [Grave], order: [Grave], way: Way) -> Bool {
  every j in 0..graves.size {
    every i in 0..j { is_ahead(graves[i], graves[j], order, way) }
  }
}

// The list has the parts' graves, and is no longer than it needs to be.
pub spec fn lists(graves: [Grave], parts: [Group]) -> Bool {
  graves.size == size_of(parts) and every grave: Grave { graves.has(grave) == holds(parts, grave) }
}

pub proof fn has_a_grave(group: Group) {
  claim any grave: Grave { group.has(grave) }

  if group.kind is not :grave(_) { has_a_grave(group.parts[0]) }
}

pub proof fn only_one_way(a: Group, b: Group, order: [Grave]) {
  claim not (a.precedes(b, order, :forward) and a.precedes(b, order, :backward))
}

pub proof fn follow_by_halves(a: [Grave], b: [Grave], order: [Grave], way: Way) {
  claim follow(a + b, order, way)
    == (follow(a, order, way) and follow(b, order, way) and every x in a {
      every y in b { is_ahead(x, y, order, way) }
    })
}

pub proof fn in_line_by_halves(a: [Group], b: [Group], order: [Grave], way: Way) {
  claim are_in_line(a + b, order, way)
    == (are_in_line(a, order, way) and are_in_line(b, order, way) and all_ahead(a, b, order, way))
}

pub spec fn joined(stretches: [List<Grave>]) -> [Grave] { stretches.flat_map(stretch => stretch) }

pub spec fn each_lists(stretches: [List<Grave>], line: [Group]) -> Bool {
  stretches.size == line.size and every at, stretch in stretches { lists(stretch, [line[at]]) }
}

pub proof fn joined_lists_the_line(stretches: [List<Grave>], line: [Group]) {
  require each_lists(stretches, line)
  claim lists(joined(stretches), line)

  if line.size > 0 {
    last = line.size - 1
    joined_lists_the_line(stretches[..last], line[..last])
  }
}

pub proof fn joined_follows(stretches: [List<Grave>], line: [Group], order: [Grave], way: Way) {
  require each_lists(stretches, line)
  claim follow(joined(stretches), order, way)
    == (are_in_line(line, order, way)
      and every stretch in stretches { follow(stretch, order, way) })

  if line.size > 0 {
    last = line.size - 1
    joined_follows(stretches[..last], line[..last], order, way)
    joined_lists_the_line(stretches[..last], line[..last])
    in_line_by_halves(line[..last], [line[last]], order, way)
    prove lists(stretches[last], [line[last]])
    prove all_ahead(line[..last], [line[last]], order, way)
      == every x in joined(stretches[..last]) {
        every y in stretches[last] { is_ahead(x, y, order, way) }
      }
  }
}

// A list of a whole tree has each grave once, and so follows itself.
pub proof fn a_list_is_an_order(graves: [Grave], tree: Group) {
  require tree.covers(tree.size), lists(graves, [tree])
  claim has_each_grave_once(graves, tree.size), follow(graves, graves, :forward)

  pigeonhole(range_list(0, tree.size), grave => grave, graves.map(grave => Int(grave)))
}

// An order that follows another is that order, or its reversal.
pub proof fn following_is_being(graves: [Grave], order: [Grave], way: Way) {
  require has_each_grave_once(graves, order.size), has_each_grave_once(order, order.size)
  claim follow(graves, order, way)
    == (graves == if way is :forward { order } else { order.reversed() })

  rules.ranks_are_indexes(order, order.size)
  rules.ranks_are_indexes(graves, order.size)
  if follow(graves, order, way) {
    places = graves.map(grave => if way is :forward {
      rank(order, grave)
    } else {
      order.size - 1 - rank(order, grave)
    })

    rising_indexes(places)
  }
}

proof fn rising_indexes(places: [Int]) {
  require every place in places { 0 <= place < places.size }
  require every j in 0..places.size {
    every i in 0..j { places[i] < places[j] }
  }

  claim every at, place in places { place == at }

  prove every at in 0..places.size { places[at] >= at }
}

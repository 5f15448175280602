// What the spec means by an ordering, and a check of one that owes nothing to the tree of groups.
import ./cemetery { Grave, Style }

// The order has each of the graves once, and nothing else.
pub spec fn has_each_grave_once(order: [Grave], grave_count: Int) -> Bool {
  order.size == grave_count
    and (every grave in 0..grave_count { order.has(grave) })
    and (every j in 0..order.size {
      every i in 0..j { order[i] != order[j] }
    })
}

// Any grave that lies between two graves with the style has it too.
pub spec fn keeps_together(order: [Grave], style: Style) -> Bool {
  every last in 0..order.size {
    every middle in 0..last {
      every first in 0..middle {
        if style.graves.has(order[first]) and style.graves.has(order[last]) {
          style.graves.has(order[middle])
        }
      }
    }
  }
}

pub spec fn is_ordering(order: [Grave], grave_count: Int, styles: [Style]) -> Bool {
  has_each_grave_once(order, grave_count) and every style in styles { keeps_together(order, style) }
}

pub fn check_ordering(order: [Grave], grave_count: Size, styles: [Style]) -> Bool {
  claim if result { is_ordering(order, grave_count, styles) }

  places = places_in(order, grave_count) else return false
  styles.all(style => check_together(order, places, style))
}

// `places` gives each grave's index in the order.
spec fn is_inverse(order: [Grave], places: [Size]) -> Bool {
  places.size == order.size
    and (every at, grave in order { grave < places.size and places[grave] == at })
    and (every grave, at in places { at < order.size and order[at] == grave })
}

// Returns each grave's index in the order, or none if the order doesn't have each grave once.
fn places_in(order: [Grave], grave_count: Size) -> List<Size>? {
  claim if result is some(places) {
    is_inverse(order, places) and has_each_grave_once(order, grave_count)
  }

  if order.size != grave_count or order.any(grave => grave >= grave_count) { return none }
  var places = List<Size>.filled(grave_count, 0)
  for at, grave in order { places[grave] = at }
  is_right = (every at, grave in order { places[grave] == at })
    and (every grave, at in places { at < order.size and order[at] == grave })
  if is_right { places } else { none }
}

// Looks only at the style's own stretch, since a conflict has very many orders to check.
fn check_together(order: [Grave], places: [Size], style: Style) -> Bool {
  proved require is_inverse(order, places)
  claim if result { keeps_together(order, style) }

  graves = style.graves.list()
  var first = order.size, last: Size = 0
  for done, grave in graves {
    invariant every earlier in graves[..done] {
      earlier < places.size and first <= places[earlier] <= last
    }

    if grave >= places.size { return false }
    first = min(first, places[grave])
    last = max(last, places[grave])
  }

  every at in first..last { style.graves.has(order[at]) }
}

pub spec fn is_solvable(grave_count: Int, styles: [Style]) -> Bool {
  any order: List<Grave> { is_ordering(order, grave_count, styles) }
}

// An order is read in one of two ways, since it counts the same as its reversal.
pub table Way | opposite: Way {
  forward     | :backward
  backward    | :forward
}

// A grave's index in the order. Any that the order lacks come after its end.
pub spec fn rank(order: [Grave], grave: Grave) -> Int {
  opaque
  order.find(grave) else order.size + grave
}

pub spec fn is_ahead(a: Grave, b: Grave, order: [Grave], way: Way) -> Bool {
  if way is :forward { rank(order, a) < rank(order, b) } else { rank(order, b) < rank(order, a) }
}

pub proof fn ranks_differ(order: [Grave]) {
  claim every a: Grave {
    every b: Grave { a == b or rank(order, a) != rank(order, b) }
  }
}

pub proof fn ranks_are_indexes(order: [Grave], grave_count: Int) {
  require has_each_grave_once(order, grave_count)
  claim every at, grave in order { grave < grave_count and rank(order, grave) == at }
  claim every grave: Grave {
    if grave < grave_count {
      0 <= rank(order, grave) < grave_count and order[rank(order, grave)] == grave
    }
  }

  pigeonhole(range_list(0, grave_count), grave => grave, order.map(grave => Int(grave)))
}

// An ordering and its reversal count as one.
pub spec fn is_same_ordering(a: [Grave], b: [Grave]) -> Bool { a == b or a == b.reversed() }

pub proof fn a_reversal_is_an_ordering(order: [Grave], grave_count: Int, styles: [Style]) {
  require is_ordering(order, grave_count, styles)
  claim is_ordering(order.reversed(), grave_count, styles)
}

// Fewer graves lie before this one than after it.
pub spec fn is_in_first_half(grave: Grave, order: [Grave]) -> Bool {
  any at, each in order { each == grave and at < order.size - 1 - at }
}

// As many graves lie before this one as after it.
pub spec fn is_in_the_middle(grave: Grave, order: [Grave]) -> Bool {
  any at, each in order { each == grave and at == order.size - 1 - at }
}

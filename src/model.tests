// A slow model of the spec, which tries every order, and the tables that tests compare it on.
import bitset { BitSet }
import random
import ./cemetery { Grave, Style }
import ./selection { Status, Wishes }

// As many graves as the model can handle quickly.
pub type GraveCount = Int where 1 <= it <= 7

// Returns true if no grave without the style lies between two that have it.
pub fn is_unbroken(order: [Grave], style: Style) -> Bool {
  first = order.find_where(grave => style.graves.has(grave)) else return true
  last = order.find_last_where(grave => style.graves.has(grave)) else return true
  order[first..last].all(grave => style.graves.has(grave))
}

pub fn permutations(count: Size) -> List<List<Size>> {
  if count == 0 { return [[]] }
  permutations(count - 1).flat_map(shorter => List.filled_by(count, at => {
    var longer = copy shorter
    longer.insert(at, count - 1)
    longer
  }))
}

// Returns every order that keeps the styles together, in both of its directions.
pub fn valid_orders(grave_count: Size, styles: [Style]) -> List<List<Grave>> {
  permutations(grave_count).filter(order => styles.all(style => is_unbroken(order, style))).sorted()
}

// Returns each ordering once, in whichever of its directions sorts first.
pub fn orderings(grave_count: Size, styles: [Style]) -> List<List<Grave>> {
  valid_orders(grave_count, styles).filter(order => order <= order.reversed())
}

// Returns what the options make of each style.
pub fn statuses(grave_count: Size, styles: [Style], wishes: Wishes) -> List<Status> {
  all = indexes(styles.size)
  remaining = all.filter(at => not wishes.without.has(at))
  trusted = remaining.filter(at => not wishes.fit or wishes.trusted.has(at))
  kept = fitted(grave_count, styles, trusted, remaining.filter(at => not trusted.has(at)))
  has_ordering = not valid_orders(grave_count, kept.map(at => copy styles[at])).is_empty()
  others: Status = if has_ordering { :conflict } else { :untried }
  all.map(at => if kept.has(at) {
    Status.kept
  } else if remaining.has(at) {
    others
  } else {
    :named
  })
}

// Returns the indexes of the styles that are kept.
pub fn kept_in(chosen: [Status]) -> List<Size> {
  indexes(chosen.size).filter(at => chosen[at] is :kept)
}

// Returns the indexes of the styles that `--fit` ends with. It keeps no more if the trusted ones
// conflict.
fn fitted(
  grave_count: Size,
  styles: [Style],
  trusted: [Size],
  take untried: List<Size>,
) -> List<Size> {
  var kept = copy trusted, orders = valid_orders(grave_count, trusted.map(at => copy styles[at]))
  while not untried.is_empty() {
    turn = untried.find_where(a => untried.all(b => not goes_before(styles[b], styles[a])))
      else panic("some style goes first")
    next = untried.remove(turn)
    if orders.any(order => is_unbroken(order, styles[next])) {
      orders.retain(order => is_unbroken(order, styles[next]))
      kept.push(next)
    }
  }

  kept
}

fn goes_before(a: Style, b: Style) -> Bool {
  if a.graves.count() != b.graves.count() { return a.graves.count() > b.graves.count() }
  for at, grave in a.graves.list() {
    other = b.graves.list()[at]
    if grave != other { return grave < other }
  }

  false
}

// Returns the positions that each grave has in these orders, counted from their starts.
pub fn seen_forward_in(orders: [List<Grave>], grave_count: Size) -> List<List<Int>> {
  var seen = List.filled(grave_count, Set<Int>())
  for order in orders {
    for at, grave in order { seen[grave].add(at + 1) }
  }

  seen.map(positions => positions.keys().sorted())
}

// Returns the positions that each grave has in these orders, counted from either end.
pub fn seen_in(orders: [List<Grave>], grave_count: Size) -> List<List<Int>> {
  seen_forward_in(orders + orders.map(order => order.reversed()), grave_count)
}

// Returns each order from the end that's nearer to the grave, or none if one has no nearer end.
pub fn read_from(grave: Grave, orders: [List<Grave>]) -> List<List<Grave>>? {
  var turned = List<List<Grave>>()
  for order in orders {
    before = order.find(grave) else panic("an order has every grave")
    after = order[before + 1..].size
    if before == after { return none }
    turned.push(if before < after { order } else { order.reversed() })
  }

  turned
}

// Returns the orders of a group, given those of each of its parts.
pub fn joined(parts: [List<List<Grave>>], is_shuffled: Bool) -> List<List<Grave>> {
  forward = indexes(parts.size)
  arrangements: List<List<Size>> = if is_shuffled {
    permutations(parts.size)
  } else {
    [forward, forward.reversed()]
  }

  arrangements.flat_map(arrangement => {
    var orders: List<List<Grave>> = [[]]
    for at in arrangement {
      orders = orders.flat_map(head => parts[at].map(tail => head + tail))
    }

    orders
  })
}

pub fn style_of(graves: [Grave]) -> Style { Style { name: "{graves}", graves: BitSet.of(graves) } }

// Reads styles such as "01 12", in which each digit is a grave.
pub fn styles_of(text: Str) -> List<Style> {
  text.words().map(word => style_of(word.bytes.map(digit => Size(digit - '0'))))
}

pub fn indexes(count: Size) -> List<Size> { List.filled_by(count, at => at) }

// Returns styles that don't conflict, since each is a stretch of one hidden order.
pub fn solvable_styles(edit rng: random.Rng, grave_count: Size, style_count: Size) -> List<Style> {
  var hidden = indexes(grave_count)
  rng.shuffle(edit hidden)
  List.filled_by(style_count, _ => {
    start = rng.below(grave_count)
    style_of(hidden[start..start + 1 + rng.below(grave_count - start)])
  })
}

// Returns a style that's in any graves at all.
pub fn stray_style(edit rng: random.Rng, grave_count: Size) -> Style {
  var graves = indexes(grave_count)
  rng.shuffle(edit graves)
  style_of(graves[..rng.below(grave_count + 1)])
}

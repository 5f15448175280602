// A reason that some styles have no ordering, which an excavator can check by hand.
//
// Of any three graves, one lies between the other two. But a grave can't lie between two that are
// linked by a chain of styles that it lacks, since it would break one of those styles. If that
// rules out all three, there's no ordering. Every conflict has three such graves (Tucker, 1972).
import graph { Graph, UnionFind }
import ./cemetery { Grave, Style }
import ./rules { is_ordering, is_solvable }

// `links[i]` is the index of a style that's in both `graves[i]` and `graves[i + 1]`.
pub data Chain { graves: List<Grave>, links: List<Size> }
  where links.size > 0 and graves.size == links.size + 1

pub fn Chain.from(self) -> Grave { @graves[0] }
pub fn Chain.to(self) -> Grave { @graves[@links.size] }

// `chains[i]` links the two graves other than `graves[i]`, by styles that `graves[i]` lacks.
pub data Obstacle { graves: [Grave; 3], chains: [Chain; 3] }

// All that the obstacle says about these styles is true.
pub spec fn Obstacle.is_true(self, grave_count: Int, styles: [Style]) -> Bool {
  [a, b, c] = @graves
  a != b
    and a != c
    and b != c
    and @chains[0].is_true(b, c, a, grave_count, styles)
    and @chains[1].is_true(a, c, b, grave_count, styles)
    and @chains[2].is_true(a, b, c, grave_count, styles)
}

// The chain leads from one grave to another, by styles that a third lacks.
spec fn Chain.is_true(
  self,
  from: Grave,
  to: Grave,
  third: Grave,
  grave_count: Int,
  styles: [Style],
) -> Bool {
  @graves.first() == from
    and @graves.last() == to
    and third < grave_count
    and (every grave in @graves { grave < grave_count })
    and every at, link in @links {
      styles.get(link) is some(style)
        and style.graves.has(@graves[at])
        and style.graves.has(@graves[at + 1])
        and not style.graves.has(third)
    }
}

// The styles have to conflict.
pub fn find(grave_count: Size, styles: [Style]) -> Obstacle {
  claim not is_solvable(grave_count, styles)
  claim result.is_true(grave_count, styles)

  [a, b, c] = find_graves(grave_count, styles) else panic("every conflict has an obstacle")
  obstacle = Obstacle {
    graves: [a, b, c],
    chains: [
      find_chain(grave_count, styles, b, c, a),
      find_chain(grave_count, styles, a, c, b),
      find_chain(grave_count, styles, a, b, c),
    ],
  }

  if not obstacle.check(grave_count, styles) { panic("the obstacle is wrong") }
  obstacle
}

fn find_graves(grave_count: Size, styles: [Style]) -> [Grave; 3]? {
  graves = candidates(grave_count, styles)
  var regions = List<List<Size>>()
  for k, c in graves {
    regions.push(regions_around(c, grave_count, styles))
    for j, b in graves[..k] {
      for i, a in graves[..j] {
        is_obstacle = regions[k][a] == regions[k][b]
          and regions[j][a] == regions[j][c]
          and regions[i][b] == regions[i][c]
        if is_obstacle { return [a, b, c] }
      }
    }
  }

  none
}

// Returns one grave for each mix of styles. Those with the fewest styles go first, since they cut
// the fewest chains, and so the search usually ends after a handful.
fn candidates(grave_count: Size, styles: [Style]) -> List<Grave> {
  var mixes = List.filled(grave_count, List<Size>())
  for at, style in styles {
    for grave in style.graves.iter() { mixes[grave].push(at) }
  }

  var seen = Set<List<Size>>(), graves = List<Grave>()
  for grave, mix in mixes {
    if not mix.is_empty() and seen.add(mix) { graves.push(grave) }
  }

  graves.sorted_by(grave => mixes[grave].size)
}

// Labels the graves, so that two have the same label if styles that `avoided` lacks link them.
fn regions_around(avoided: Grave, grave_count: Size, styles: [Style]) -> List<Size> {
  var regions = UnionFind.new()
  for style in styles {
    if style.graves.has(avoided) { continue }
    members = style.graves.list()
    for grave in members { _ = regions.union(members[0], grave) }
  }

  regions.labels(grave_count)
}

// Returns a shortest chain, from a graph whose nodes are the graves and then the styles.
fn find_chain(grave_count: Size, styles: [Style], from: Grave, to: Grave, avoided: Grave) -> Chain {
  var neighbors = List.filled(grave_count + styles.size, List<Int>())
  for at, style in styles {
    if style.graves.has(avoided) { continue }
    for grave in style.graves.iter() {
      neighbors[grave].push(grave_count + at)
      neighbors[grave_count + at].push(grave)
    }
  }

  path = Graph.of_lists(neighbors).shortest_path(from, node => node == to)
    else panic("the graves are in one region")
  Chain {
    graves: path.filter(node => node < grave_count).map(node => Grave(node)),
    links: path.filter(node => node >= grave_count).map(node => Size(node - grave_count)),
  }
}

fn Obstacle.check(self, grave_count: Size, styles: [Style]) -> Bool {
  claim result == @is_true(grave_count, styles)
  claim if result { not is_solvable(grave_count, styles) }

  [a, b, c] = @graves
  is_right = @chains[0].bypasses(b, c, a, grave_count, styles)
    and @chains[1].bypasses(a, c, b, grave_count, styles)
    and @chains[2].bypasses(a, b, c, grave_count, styles)
  if not is_right { return false }

  prove every order: List<Grave> { not is_ordering(order, grave_count, styles) } by {
    if is_ordering(order, grave_count, styles) {
      stays_on_one_side(@chains[0], @chains[0].links.size, a, order, styles)
      stays_on_one_side(@chains[1], @chains[1].links.size, b, order, styles)
      stays_on_one_side(@chains[2], @chains[2].links.size, c, order, styles)
    }
  }

  true
}

fn Chain.bypasses(
  self,
  from: Grave,
  to: Grave,
  avoided: Grave,
  grave_count: Size,
  styles: [Style],
) -> Bool {
  @from() == from and @to() == to and @avoids(avoided, grave_count, styles)
}

// Returns true if each link is a style that's in the graves on both sides, and not in `avoided`.
fn Chain.avoids(self, avoided: Grave, grave_count: Size, styles: [Style]) -> Bool {
  avoided < grave_count and @graves.all(grave => grave < grave_count) and every at, link in @links {
    link < styles.size
      and styles[link].graves.has(@graves[at])
      and styles[link].graves.has(@graves[at + 1])
      and not styles[link].graves.has(avoided)
  }
}

spec fn place(order: [Grave], grave: Grave) -> Int { order.find(grave) else order.size }

// In any ordering, a chain never crosses the grave that it avoids.
proof fn stays_on_one_side(
  chain: Chain,
  steps: Size,
  avoided: Grave,
  order: List<Grave>,
  styles: [Style],
) {
  require steps <= chain.links.size
  require chain.avoids(avoided, order.size, styles), is_ordering(order, order.size, styles)
  claim (place(order, chain.graves[0]) < place(order, avoided))
    == (place(order, chain.graves[steps]) < place(order, avoided))

  if steps > 0 {
    stays_on_one_side(chain, steps - 1, avoided, order, styles)
    style = styles[chain.links[steps - 1]]
    same_side(chain.graves[steps - 1], chain.graves[steps], avoided, order, style)
  }
}

// Two graves with an unbroken style are on the same side of any grave that lacks it.
proof fn same_side(a: Grave, b: Grave, avoided: Grave, order: List<Grave>, style: Style) {
  require order.has(a), order.has(b), order.has(avoided), rules.keeps_together(order, style)
  require style.graves.has(a), style.graves.has(b), not style.graves.has(avoided)
  claim (place(order, a) < place(order, avoided)) == (place(order, b) < place(order, avoided))
}

// Counts the orderings that a tree permits.
//
// An ordering is a series of choices. A reversible group runs forward or backward. A shuffled group
// is laid out a part at a time, and each part goes into one of the gaps among those before it. The
// first choice of the whole tree is left out, since reversing an ordering always changes it. That's
// how an ordering and its reversal come to count as one.
import big { Nat }
import ./groups { Group }

pub fn count(tree: Group) -> Nat { product(choices(tree)) }

// Returns how many options each choice has.
fn choices(tree: Group) -> List<Size> {
  var options = List<Size>()
  add_choices(tree, edit options)
  if not options.is_empty() { _ = options.remove(0) }
  options
}

fn add_choices(group: Group, edit options: List<Size>) {
  match group.kind {
    :grave(_) => {}
    :shuffled => for gaps in 2..=group.parts.size { options.push(gaps) }
    :reversible => options.push(2)
  }

  for part in group.parts { add_choices(part, edit options) }
}

// Multiplies by halves, which is much quicker than a factor at a time when the product is huge.
fn product(factors: [Size]) -> Nat {
  match factors {
    [] => Nat.from_u64(1)
    [factor] => Nat.from_u64(u64(factor))
    else => product(factors[..factors.size / 2]).mul(product(factors[factors.size / 2..]))
  }
}

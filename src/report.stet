// Words the answers. Each function passes its lines to `print`, since there may be very many.
import big { Nat }
import unicode
import ./cemetery { Cemetery, Grave }
import ./groups { Group }
import ./numbering

const direction_note = "An ordering and its reversal count as one. Either end may be the older."

pub fn tree(site: Cemetery, root: Group, print: fn(Str)) {
  graves = site.graves.size.with_noun("grave", "graves")
  styles = site.styles.size.with_noun("style", "styles")
  count = numbering.count(root)
  print(
    "{graves}, {styles}, {count} {if count == Nat.from_u64(1) { "ordering" } else { "orderings" }}"
  )
  print(direction_note)
  print("")
  print(label(site, root))
  branches(site, root, "", print)
}

fn label(site: Cemetery, group: Group) -> Text {
  match group.kind {
    :grave(grave) => site.graves[grave]
    :shuffled => "[may be shuffled]"
    :reversible => "[may only be reversed]"
  }
}

fn branches(site: Cemetery, group: Group, margin: Str, print: fn(Str)) {
  for at, part in group.parts {
    (fork, stem) = if at + 1 < group.parts.size { ("├── ", "│   ") } else { ("└── ", "    ") }
    print("{margin}{fork}{label(site, part)}")
    branches(site, part, margin + stem, print)
  }
}

pub fn ordering(site: Cemetery, order: [Grave], print: fn(Str)) {
  var rows: List<List<Text>> = [["position", "grave", "styles"]]
  for at, grave in order {
    rows.push(["{at + 1}", site.graves[grave], site.styles_in(grave).join(", ")])
  }

  print(direction_note)
  print("")
  for line in unicode.format_table(rows, [:right]).lines() { print(line) }
}

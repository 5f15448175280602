import random
import ./drawn
import ./model { GraveCount }

fn site_with(grave_count: Size, styles: [Style]) -> Cemetery {
  Cemetery { graves: List.filled_by(grave_count, grave => "G{grave}"), styles }
}

fn statuses(styles: Str, wishes: Wishes) -> Text {
  choose(site_with(7, model.styles_of(styles)), wishes).map(entry => entry.status.name).join(" ")
}

const just_fit = Wishes { fit: true }

expect statuses("", just_fit) == ""
expect statuses("01 02 123", just_fit) == "kept conflict kept"
expect statuses("12 02 01", just_fit) == "conflict kept kept"
expect statuses("014 013 012", just_fit) == "conflict kept kept"
expect statuses("12 01 02 12 01", just_fit) == "conflict kept kept conflict kept"
expect statuses("12 02 01", Wishes { without: Set.of([2]), fit: true }) == "kept kept named"
expect statuses("12 02 01", Wishes { trusted: Set.of([0]), fit: true }) == "kept conflict kept"

expect statuses("12 02 01 3", Wishes { trusted: Set.of([0, 1, 2]), fit: true })
  == "kept kept kept untried"

expect statuses("12 02 01 3", Wishes { without: Set.of([3]), fit: false }) == "kept kept kept named"

// Returns styles that often conflict, and often tie.
fn noisy_styles(edit rng: random.Rng, grave_count: Size) -> List<Style> {
  var styles = model.solvable_styles(edit rng, grave_count, rng.below(grave_count + 1))
  for _ in 0..rng.below(10) { styles.push(model.stray_style(edit rng, grave_count)) }
  rng.shuffle(edit styles)
  styles
}

test "fitting keeps the styles that the model does" (seed: u64, grave_count: GraveCount) {
  var rng = random.new(seed)
  styles = noisy_styles(edit rng, grave_count)
  wishes = drawn.wishes(edit rng, styles.size)
  entries = choose(site_with(grave_count, styles), wishes)
  expected = model.statuses(grave_count, styles, wishes)
  expect entries.map(entry => entry.status) == expected
  expect kept(entries) == model.kept_in(expected).map(at => copy styles[at])
}

test "among many graves, no style that's set aside could be put back" (seed: u64) {
  var rng = random.new(seed)
  grave_count = 1 + rng.below(100)
  entries = choose(site_with(grave_count, noisy_styles(edit rng, grave_count)), just_fit)
  expect groups.build(grave_count, kept(entries)) is not none
  for entry in entries.filter(entry => entry.status is not :kept) {
    expect entry.status is :conflict
    expect groups.build(grave_count, kept(entries) + [entry.style]) is none
  }
}

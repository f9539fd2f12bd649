import ./font_settings { Settings }
import ./helpers { approve_all, have_fixed_size, letter, pair, vee_font }

fn pairs_in_doubt(spacing: Spacing) -> Text {
  doubts = Doubts(spacing)
  spacing.pairs()
    .filter(pair => not spacing.reviews.has(pair) and doubts.has_letter_of(spacing, pair))
    .map(pair => "{pair.left}{pair.right}")
    .join(" ")
}

// Its only review of ö speaks against the cell's value.
fn with_collision() -> Spacing {
  var spacing = vee_font("VWY")
  approve_all(edit spacing, "Vo Ve Wo", -80)
  approve_all(edit spacing, "Vö", -40)
  spacing
}

test "a letter is in doubt on either side, and only in the cell that has its misfit" {
  expect pairs_in_doubt(with_collision()) == "Wö Yö"

  var spacing = vee_font("VWY")
  approve_all(edit spacing, "Vo Ve", -80)
  approve_all(edit spacing, "Wo", -79)
  expect pairs_in_doubt(spacing) == "We Wö"
}

test "a fit beside a partner that has no misfit ends the doubt, until it's reopened" {
  var spacing = with_collision()
  approve_all(edit spacing, "Wö", -80)
  expect pairs_in_doubt(spacing) == ""
  spacing.redraw(letter('W'))
  expect pairs_in_doubt(spacing) == "Yö"
}

test "a doubt returns for as long as the partner that ended it has a misfit in the cell" {
  var spacing = with_collision()
  approve_all(edit spacing, "Wö", -80)
  approve_all(edit spacing, "VV", 0)
  approve_all(edit spacing, "WV", 30)
  expect pairs_in_doubt(spacing) == ""

  // W itself isn't in doubt, since it fits beside o.
  approve_all(edit spacing, "We", -120)
  expect pairs_in_doubt(spacing) == "Ye Yö"
  spacing.redraw(letter('e'))
  expect pairs_in_doubt(spacing) == ""
}

test "a difference within the tolerance raises no doubt, and ends one" {
  var spacing = with_collision()
  spacing.change_settings(Settings { tolerance: 40 })
  expect pairs_in_doubt(spacing) == ""
  spacing.change_settings(Settings { tolerance: 39 })
  expect pairs_in_doubt(spacing) == "Wö Yö"
  approve_all(edit spacing, "Wö", -119)
  expect pairs_in_doubt(spacing) == ""
}

test "a reopened misfit raises no doubt" {
  var spacing = with_collision()
  spacing.redraw(letter('V'))
  expect pairs_in_doubt(spacing) == ""
}

test "doubt moves to other letters when the cell's value changes" {
  var spacing = vee_font("VWY")
  approve_all(edit spacing, "Vo", -80)
  approve_all(edit spacing, "Vö", -40)
  expect pairs_in_doubt(spacing) == "Wö Yö"
  approve_all(edit spacing, "Wö", -40)
  expect pairs_in_doubt(spacing) == "Wo Yo"
}

test "a split can leave a letter in doubt, by taking away the partner that it fitted beside" {
  var spacing = with_collision()
  approve_all(edit spacing, "Yö", -80)
  expect pairs_in_doubt(spacing) == ""
  _ = spacing.split(:left, spacing.left_groups[letter('Y')], Set.of([letter('Y')]))
  expect pairs_in_doubt(spacing) == "Wö"
}

test "what's kept for each letter in doubt has a fixed size" {
  Doubts { in_cells, anywhere } = Doubts(with_collision())
  expect have_fixed_size(in_cells.keys()) and have_fixed_size(anywhere.keys())
}

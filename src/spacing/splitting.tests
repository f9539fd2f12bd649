import /src/helpers { groups_of, letter, pair, small_font }

// Approves each pair at one value, and returns the splits that follow.
fn review(edit spacing: Spacing, pairs: Str, value: Adjustment) -> List<Split> {
  var splits = List<Split>()
  for text in pairs.words() { splits += apply_review(edit spacing, pair(text), value, 3) }
  splits
}

test "a letter leaves its group when it disagrees for the third time" {
  var spacing = small_font()
  expect review(edit spacing, "To Vo Wo", -80) == []
  expect review(edit spacing, "Td Vd", 0) == []
  splits = review(edit spacing, "Wd", 0)
  (from, into) = (spacing.right_groups[letter('o')], spacing.right_groups[letter('d')])
  expect splits == [Split { side: :right, from, into, letters: [letter('d')] }]
  expect spacing.fits(pair(each("To", "Td", "Vd", "Wd")))
  expect spacing.value_of(pair("Te")) == -80
  expect groups_of(spacing, "dd") == ("round", "round.2")
  expect groups_of(spacing, "oo") == ("round", "round")
}

test "a left group splits too" {
  var spacing = small_font()
  _ = review(edit spacing, "oT oV oW", -80)
  expect review(edit spacing, "dT dV dW", 0) is [Split { side: :left, .. }]
}

test "a letter that disagrees in the same way leaves too" {
  var spacing = small_font()
  _ = review(edit spacing, "To Vo Wo Te", -80)
  _ = review(edit spacing, "Tc", 0)
  expect review(edit spacing, "Td Vd Wd", 0)[0].letters == [letter('c'), letter('d')]
}

test "a letter stays if it disagrees in another way, or fits where the leader doesn't" {
  var spacing = small_font()
  _ = review(edit spacing, "To Vo Wo Te", -80)
  if each(true, false) {
    _ = review(edit spacing, "Tc", -120)
  } else {
    _ = review(edit spacing, "Tc", 0)
    _ = review(edit spacing, "Vc", -80)
  }

  expect review(edit spacing, "Td Vd Wd", 0)[0].letters == [letter('d')]
}

test "if the representative is the odd one out, it's the one that leaves" {
  var spacing = small_font()
  _ = review(edit spacing, "To Vo Wo", -80)
  expect review(edit spacing, "Te Tc Ve Vc We Wc", 0).map(split => split.letters) == [[letter('o')]]
  expect spacing.value_of(pair("Td")) == 0 and spacing.value_of(pair("To")) == -80
}

test "a letter isn't blamed for its partner's difference" {
  var spacing = small_font()
  _ = review(edit spacing, "oo oe", -80)
  _ = review(edit spacing, "od ed", 0)
  round = spacing.left_groups[letter('o')]
  expect stances(spacing, :left, round).all((_, stance) => stance.misfits.is_empty())
  expect stances(spacing, :right, round)[letter('d')].misfits.size == 1
}

test "disagreements about an old drawing don't count" {
  var spacing = small_font()
  _ = review(edit spacing, "To Vo Wo", -80)
  _ = review(edit spacing, "Td Vd", 0)
  spacing.redraw(letter('d'))
  expect review(edit spacing, "Wd", 0) == []
}

fn tolerant_font() -> Spacing {
  var spacing = small_font()
  spacing.change_settings(Settings { tolerance: 4 })
  spacing
}

test "slight differences split nothing, until the tolerance is lowered and a review comes" {
  var spacing = tolerant_font()
  _ = review(edit spacing, "To Vo Wo", -80)
  expect review(edit spacing, "Td Vd Wd", -76) == []
  spacing.change_settings(Settings { tolerance: 3 })
  expect groups_of(spacing, "Td") == ("T", "round")
  expect review(edit spacing, "Yo", -80)[0].letters == [letter('d')]
}

test "each letter that leaves agrees with the one that causes the split" {
  (e_value, leavers) = each((4, "cde"), (-8, "cd"))
  var spacing = small_font()
  _ = review(edit spacing, "To Vo Wo", -80)
  _ = review(edit spacing, "Tc", -4)
  _ = review(edit spacing, "Te", e_value)
  _ = review(edit spacing, "Td Vd", 0)

  // Any sooner, and those three would have outvoted To.
  spacing.change_settings(Settings { tolerance: 4 })
  expect review(edit spacing, "Wd", 0)[0].letters == leavers.char_list().map(letter)
}

test "a groupmate that fits beside the same partner is enough to blame a letter" {
  var spacing = tolerant_font()
  _ = review(edit spacing, "oo", -80)
  _ = review(edit spacing, "eo", -77)
  _ = review(edit spacing, "ed", 0)
  round = spacing.right_groups[letter('o')]
  expect stances(spacing, :right, round)[letter('d')].misfits.size == 1
}

// Returns the new group's name.
fn Spacing.split_round(edit self, side: Side, leavers: Str) -> Text {
  round = @groups(side)[letter('o')]
  into = @split(side, round, Set.of(leavers.char_list().map(letter)))
  @names.name_of(into)
}

test "each half of a split group follows its own reviews" {
  var spacing = small_font()
  spacing.approve(pair("To"), -80)
  spacing.approve(pair("Te"), -40)
  spacing.approve(pair("Vo"), -30)
  expect spacing.split_round(:right, "ec") == "round.2"
  expect spacing.values_of("To Td Te Tc") == [-80, -80, -40, -40]
  expect spacing.values_of("Vo Ve") == [-30, -30]
  expect groups_of(spacing, "ee") == ("round", "round.2")
}

test "a split never takes a name that's in use" {
  var spacing = small_font()
  expect spacing.split_round(:left, "e") == "round.2"
  expect spacing.split_round(:left, "c") == "round.3"
}

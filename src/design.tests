import ./helpers { group, groups_of, left_group, pair, right_group, starting }

// Returns the field that the design is refused for.
fn refused_field(groups: [Group], values: [StartingValue]) -> Text? {
  _ = first_spacing(groups, values, Sample("To")) catch e { return error.field_of(e) }
  none
}

test "a group's letters share its starting value, and other pairs start at 0" {
  spacing = first_spacing([group("round", "oec")], [starting("T", "round", -60)], Sample("To"))
  expect spacing.group_value(pair(each("To", "Te", "Tc"))) == -60
  expect spacing.group_value(pair(each("oT", "TT", "oe"))) == 0
}

test "a letter can be in a different group on each side" {
  groups = [left_group("O", "OD"), right_group("H", "HD")]
  spacing = first_spacing(groups, [], Sample(""))
  expect groups_of(spacing, "DD") == ("O", "H")
  expect groups_of(spacing, "HO") == ("H", "O")
}

test "a design that could be read in two ways is refused" {
  expect refused_field([group("a", "oe"), group("b", "ec")], []) == "groups[1].letters"
  expect refused_field([group("a", "oe"), group("a", "nm")], []) == "groups[1].name"
  expect refused_field([group("T", "oe")], []) == "groups[0].name"
  expect refused_field([], [starting("T", "o", 1), starting("T", "o", 2)]) == "values[1]"
}

test "an empty group, or a value for an unknown one, is refused" {
  expect refused_field([group("a", "")], []) == "groups[0].letters"
  expect refused_field([], [starting("X", "o", 1)]) == "values[0].left"
  expect refused_field([group("round", "oe")], [starting("T", "o", 1)]) == "values[0].right"
}

test "a font has at most 500 letters" {
  var text = ""
  for i in 0..500 {
    text.push_char(Char.of(u32(0x4e00 + i)) else panic("not a character"))
  }

  expect first_spacing([], [], Sample(text)).left_groups.size == 500
  expect first_spacing([group("A", "A")], [], Sample(text)) fails error.Error { status: 400, .. }
}

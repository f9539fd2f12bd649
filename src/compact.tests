import ./helpers { pair, small_font }

test "the table has only what a reader needs" {
  var spacing = small_font()
  spacing.approve(pair("To"), -80)
  spacing.approve(pair("Te"), -80)
  spacing.approve(pair("Td"), 0)
  spacing.approve(pair("VW"), 0)

  exported = compact(spacing)
  expect json.encode(exported.left_groups) == `{"T":"T"}`
  expect json.encode(exported.right_groups) == `{"o":"round","e":"round","c":"round","d":"round"}`
  expect json.encode(exported.values) == `{"T":{"round":-80}}`
  expect json.encode(exported.exceptions) == `{"T":{"d":0}}`
}

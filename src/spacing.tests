import ./helpers { pair, small_font }

fn Spacing.values_of(self, pairs: Str) -> List<Int> {
  pairs.words().map(text => Int(@value_of(pair(text))))
}

test "a cell's first review sets the value of all its pairs, and of no others" {
  var spacing = small_font()
  spacing.approve(pair("To"), -80)
  expect spacing.values_of("To Te Td Vo oT") == [-80, -80, -80, 0, 0]
}

test "a review that disagrees is an exception, until most reviews share its value" {
  var spacing = small_font()
  spacing.approve(pair("To"), -80)
  spacing.approve(pair("Te"), -40)
  expect spacing.values_of("To Te Tc Td") == [-80, -40, -80, -80]
  spacing.approve(pair("Tc"), -40)
  expect spacing.values_of("To Te Tc Td") == [-80, -40, -40, -40]
}

expect winner(Map.of_pairs([(10, 1), (-10, 1), (-30, 1)]), current: 0) == -10

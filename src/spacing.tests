import ./helpers { have_fixed_size, letter, pair, small_font }

fn Spacing.values_of(self, pairs: Str) -> List<Int> {
  pairs.words().map(text => Int(@value_of(pair(text))))
}

test "a cell's first review sets the value of all its pairs, and of no others" {
  var spacing = small_font()
  spacing.approve(pair("To"), -80)
  expect spacing.values_of("To Te Td Vo oT") == [-80, -80, -80, 0, 0]
}

test "a review that disagrees is an exception, until most reviews share its value" {
  var spacing = small_font()
  spacing.approve(pair("To"), -80)
  spacing.approve(pair("Te"), -40)
  expect spacing.values_of("To Te Tc Td") == [-80, -40, -80, -80]
  spacing.approve(pair("Tc"), -40)
  expect spacing.values_of("To Te Tc Td") == [-80, -40, -40, -40]
}

test "a redraw reopens the letter's reviews on both sides, and no others" {
  var spacing = small_font()
  for text in ["To", "oT", "Te"] { spacing.approve(pair(text), -80) }
  spacing.redraw(letter('o'))
  expect spacing.approved_value(pair(each("To", "oT"))) is none
  expect spacing.approved_value(pair("Te")) == -80
  expect spacing.values_of("To oT Tc") == [-80, -80, -80]
}

test "a reopened review has no vote" {
  var spacing = small_font()
  for text in ["To", "Te", "Tc"] { spacing.approve(pair(text), -80) }
  spacing.redraw(letter('T'))
  spacing.approve(pair("To"), -50)
  expect spacing.values_of("To Te Td") == [-50, -80, -50]
}

// A font may have 250,000 of each, and a review reads and writes them all.
test "what's stored for each cell or pair has a fixed size" {
  // A new field won't compile until it's listed here.
  Spacing { names: _, left_groups: _, right_groups: _, values, reviews, settings: _ } = small_font()
  expect have_fixed_size(values.entry_list()) and have_fixed_size(reviews.entry_list())
}

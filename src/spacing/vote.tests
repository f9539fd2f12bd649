test "the value that most votes agree with wins, even over one that more have exactly" {
  expect winner([-80, -80, -76, -72], current: -80, tolerance: 4) == -76
  expect winner([-80, -80, -76, -72], current: -76, tolerance: 3) == -80
}

test "a tie goes to the most exact votes, then to the nearest value, and then to the lower" {
  expect winner([-80, -78, -78], current: -80, tolerance: 4) == -78
  expect winner([-80, -78], current: -70, tolerance: 4) == -78
  expect winner([-30, -10, 10], current: 0, tolerance: 0) == -10
}

test "nothing is averaged, even where all would agree with the average" {
  expect winner([-80, -72], current: -76, tolerance: 4) == -80
}

test "votes at the ends of the range are counted" {
  expect winner([-32_768, 31_767, 32_767], current: 0, tolerance: 1_000) == 31_767
  expect winner([-32_768, -31_768, 32_767], current: 0, tolerance: 1_000) == -31_768
}

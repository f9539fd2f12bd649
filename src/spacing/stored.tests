import /src/helpers { letter, pair }

test "a spacing that was stored before groups had ids keeps its groups, values and reviews" {
  left_groups: NamedGroups = Map.of_pairs([(letter('o'), "round"), (letter('e'), "round")])
  right_groups: NamedGroups = Map.of_pairs([(letter('o'), "round"), (letter('e'), "round.2")])
  values: Map<NamedCell, Adjustment> =
    Map.of_pairs([(NamedCell { left: "round", right: "round.2" }, -30)])
  reviews = Map.of_pairs([(pair("ee"), Review { value: 5, is_approved: true })])

  upgraded = Spacing.upgrade(SpacingV1 { left_groups, right_groups, values, reviews })
  expect upgraded.named_groups(:left) == left_groups
  expect upgraded.named_groups(:right) == right_groups
  expect upgraded.values_of("oo oe eo ee") == [0, -30, 0, 5] and upgraded.reviews == reviews
}

// How a Spacing is stored, and how one that an earlier build stored is read.
part of spacing

pub Spacing is store.Row {
  version = 2

  fn upgrade(take old: SpacingV1) -> Spacing {
    Spacing { ..Spacing(old.left_groups, old.right_groups, old.values), reviews: old.reviews }
  }
}

// A Spacing as it was stored before groups had ids.
type SpacingV1 {
  left_groups: NamedGroups,
  right_groups: NamedGroups,
  values: Map<NamedCell, Adjustment>,
  reviews: Map<Pair, Review> = Map(),
}
  claim every letter, _ in @left_groups { @right_groups.has(letter) }
  claim every letter, _ in @right_groups { @left_groups.has(letter) }
  claim every pair, _ in @reviews {
    @left_groups.has(pair.left) and @right_groups.has(pair.right)
  }

pub SpacingV1 is store.Row

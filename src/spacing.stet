// A font's groups and values, which together give every pair its adjustment.
import ./letters { Adjustment, Letter, Pair, Side }

// The name of each letter's group. A letter has one group for each side of a pair, since D is
// shaped like O when it comes first, and like H when it comes second.
pub type Groups = Map<Letter, Text>

// A left group and a right group, by name. All the pairs of their letters share one value.
pub data Cell { left: Text, right: Text }

pub type Spacing {
  pub readonly left_groups: Groups,
  pub readonly right_groups: Groups,
  pub readonly values: Map<Cell, Adjustment>,  // A cell that isn't here has the value 0.
}

pub fn Spacing.new(
  take left_groups: Groups,
  take right_groups: Groups,
  take values: Map<Cell, Adjustment>,
) -> Spacing {
  Spacing { left_groups, right_groups, values }
}

pub fn Spacing.groups(self, side: Side) -> read Groups {
  match side {
    :left => @left_groups
    :right => @right_groups
  }
}

// Returns none if the font lacks one of the letters.
pub fn Spacing.cell_of(self, pair: Pair) -> Cell? {
  Cell { left: try @left_groups.get(pair.left), right: try @right_groups.get(pair.right) }
}

pub fn Spacing.group_value(self, pair: Pair) -> Adjustment {
  cell = @cell_of(pair) else return 0
  @values.get(cell) else 0
}

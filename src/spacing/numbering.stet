// Turns the names that a designer gives groups into the ids that a Spacing keeps, and back.
part of spacing

// `Groups` and `Cell` by name, as a designer sees them.
pub type NamedGroups = Map<Letter, Text>
pub data NamedCell { left: Text, right: Text }

pub spec fn NamedCell.numbered(self, names: GroupNames) -> Cell? {
  Cell { left: try names.id_of(@left), right: try names.id_of(@right) }
}

pub fn Spacing.new(
  left: NamedGroups,
  right: NamedGroups,
  cells: Map<NamedCell, Adjustment>,
) -> Spacing {
  proved require every letter: Letter { left.has(letter) == right.has(letter) }
  claim is_numbering(result.left_groups, left, result.names)
  claim is_numbering(result.right_groups, right, result.names)
  claim has_cells(result.values, cells, result.names) and result.reviews.is_empty()

  var names = GroupNames()
  left_groups = number_groups(left, edit names)
  right_groups = number_groups(right, edit names)
  values = number_cells(cells, edit names)
  Spacing { names, left_groups, right_groups, values }
}

pub fn Spacing.named_groups(self, side: Side) -> NamedGroups {
  claim is_numbering(@groups(side), result, @names)

  var named: NamedGroups = Map()
  for letter, group in @groups(side) { named[letter] = @names.name_of(group) }
  named
}

// Whether the two put the same letters in the same groups.
pub spec fn is_numbering(groups: Groups, named: NamedGroups, names: GroupNames) -> Bool {
  every letter: Letter {
    groups.has(letter) == named.has(letter)
      and if named.get(letter) is some(name) { names.id_of(name) == groups.get(letter) }
  }
}

// Whether the two give the same values to the same cells.
pub spec fn has_cells(
  cells: Map<Cell, Adjustment>,
  named: Map<NamedCell, Adjustment>,
  names: GroupNames,
) -> Bool {
  (every given, value in named {
    given.numbered(names) is some(cell) and cells.get(cell) == value
  })
    and every cell, _ in cells {
      any given, _ in named { given.numbered(names) == cell }
    }
}

fn number_groups(named: NamedGroups, edit names: GroupNames) -> Groups {
  claim is_numbering(result, named, names) and names.extends(old names)

  var groups: Groups = Map()
  for letter, name in named {
    invariant every other: Letter {
      groups.has(other) == (named.has(other) and not _rest.has(other))
    }

    invariant every other, group in groups {
      named.get(other) is some(given) and names.id_of(given) == group
    }

    groups[letter] = names.add(name)
  }

  groups
}

fn number_cells(
  named: Map<NamedCell, Adjustment>,
  edit names: GroupNames,
) -> Map<Cell, Adjustment> {
  claim has_cells(result, named, names) and names.extends(old names)

  var cells = Map<Cell, Adjustment>()
  for cell, value in named {
    left = names.add(cell.left)
    right = names.add(cell.right)
    cells[Cell { left, right }] = value
  }

  cells
}

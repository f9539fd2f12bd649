// The spacing table that's exported.
import json { Json }
import ./group_names { GroupId, GroupNames }
import ./letters { Adjustment, Letter, Pair, Side }
import ./spacing { Cell, NamedCell, NamedGroups, Spacing }

// Adjustments by what's on the left, and then by what's on the right.
pub type Rows<K> = Map<K, Map<K, Adjustment>>

pub data CompactTable is Json {
  left_groups: NamedGroups,
  right_groups: NamedGroups,
  values: Rows<Text>,
  exceptions: Rows<Letter>,
}

// How a reader of the table finds a pair's adjustment, as README.md tells them to.
spec fn CompactTable.look_up(self, pair: Pair) -> Int {
  if entry(@exceptions, pair.left, pair.right) is some(value) { return value }
  left = @left_groups.get(pair.left) else return 0
  right = @right_groups.get(pair.right) else return 0
  entry(@values, left, right) else 0
}

spec fn entry<K: Key>(rows: Rows<K>, left: K, right: K) -> Adjustment? {
  (try rows.get(left)).get(right)
}

// Leaves out zeros, groups that have no value, and reviews that their groups already account for.
pub fn compact(spacing: Spacing) -> CompactTable {
  claim every pair: Pair { result.look_up(pair) == spacing.value_of(pair) }
  claim every pair: Pair {
    if spacing.approved_value(pair) is some(approved) { result.look_up(pair) == approved }
  }

  cells = nonzero(spacing.values)
  CompactTable {
    left_groups: groups_in_use(spacing, :left, cells),
    right_groups: groups_in_use(spacing, :right, cells),
    values: value_rows(cells, spacing.names),
    exceptions: exception_rows(spacing),
  }
}

fn nonzero(cells: Map<Cell, Adjustment>) -> Map<Cell, Adjustment> {
  claim every cell: Cell { (result.get(cell) else 0) == (cells.get(cell) else 0) }

  cells.filter((_, value) => value != 0)
}

fn groups_in_use(spacing: Spacing, side: Side, cells: Map<Cell, Adjustment>) -> NamedGroups {
  claim every letter, name in result {
    spacing.groups(side).get(letter) is some(group) and spacing.names.id_of(name) == group
  }

  claim every letter, group in spacing.groups(side) {
    result.has(letter) or every cell, _ in cells { cell.on(side) != group }
  }

  var used = Set<GroupId>()
  for cell, _ in cells { used.add(cell.on(side)) }
  spacing.named_groups(side).filter((letter, _) => used.has(spacing.groups(side)[letter]))
}

fn value_rows(cells: Map<Cell, Adjustment>, names: GroupNames) -> Rows<Text> {
  claim every named: NamedCell {
    if named.numbered(names) is some(cell) {
      entry(result, named.left, named.right) == cells.get(cell)
    }
  }

  var rows: Rows<Text> = Map()
  for cell, value in cells {
    invariant every named: NamedCell {
      if named.numbered(names) is some(other) {
        entry(rows, named.left, named.right)
          == if _rest.has(other) { none } else { cells.get(other) }
      }
    }

    rows.get_or_insert(names.name_of(cell.left), Map())[names.name_of(cell.right)] = value
  }

  rows
}

fn exception_rows(spacing: Spacing) -> Rows<Letter> {
  claim every pair: Pair {
    entry(result, pair.left, pair.right)
      == if spacing.is_exception(pair) { some(spacing.value_of(pair)) } else { none }
  }

  var rows: Rows<Letter> = Map()
  for pair, review in spacing.reviews {
    if spacing.is_exception(pair) {
      rows.get_or_insert(pair.left, Map())[pair.right] = review.value
    }
  }

  rows
}

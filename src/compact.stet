// The spacing table that's exported.
import json { Json }
import ./letters { Adjustment, Letter, Pair, Side }
import ./spacing { Cell, Groups, Spacing }

// Adjustments by what's on the left, and then by what's on the right.
pub type Rows<K> = Map<K, Map<K, Adjustment>>

pub data CompactTable is Json {
  left_groups: Groups,
  right_groups: Groups,
  values: Rows<Text>,
  exceptions: Rows<Letter>,
}

// How a reader of the table finds a pair's adjustment, as README.md tells them to.
spec fn CompactTable.look_up(self, pair: Pair) -> Int {
  if entry(@exceptions, pair.left, pair.right) is some(value) { return value }
  left = @left_groups.get(pair.left) else return 0
  right = @right_groups.get(pair.right) else return 0
  entry(@values, left, right) else 0
}

spec fn entry<K: Key>(rows: Rows<K>, left: K, right: K) -> Adjustment? {
  (try rows.get(left)).get(right)
}

// Leaves out zeros, groups that have no value, and reviews that their groups already account for.
pub fn compact(spacing: Spacing) -> CompactTable {
  claim every pair: Pair { result.look_up(pair) == spacing.value_of(pair) }
  claim every pair: Pair {
    if spacing.approved_value(pair) is some(approved) { result.look_up(pair) == approved }
  }

  cells = nonzero(spacing.values)
  CompactTable {
    left_groups: groups_in_use(spacing.left_groups, :left, cells),
    right_groups: groups_in_use(spacing.right_groups, :right, cells),
    values: value_rows(cells),
    exceptions: exception_rows(spacing),
  }
}

fn nonzero(cells: Map<Cell, Adjustment>) -> Map<Cell, Adjustment> {
  claim every cell: Cell { (result.get(cell) else 0) == (cells.get(cell) else 0) }

  cells.filter((_, value) => value != 0)
}

fn groups_in_use(groups: Groups, side: Side, cells: Map<Cell, Adjustment>) -> Groups {
  claim every letter, name in result { groups.get(letter) == name }
  claim every letter, name in groups {
    result.has(letter) or every cell, _ in cells { cell.on(side) != name }
  }

  var names = Set<Text>()
  for cell, _ in cells { names.add(cell.on(side)) }
  groups.filter((_, name) => names.has(name))
}

fn value_rows(cells: Map<Cell, Adjustment>) -> Rows<Text> {
  claim every cell: Cell { entry(result, cell.left, cell.right) == cells.get(cell) }

  var rows: Rows<Text> = Map()
  for cell, value in cells { rows.get_or_insert(cell.left, Map())[cell.right] = value }
  rows
}

fn exception_rows(spacing: Spacing) -> Rows<Letter> {
  claim every pair: Pair {
    entry(result, pair.left, pair.right)
      == if spacing.is_exception(pair) { some(spacing.value_of(pair)) } else { none }
  }

  var rows: Rows<Letter> = Map()
  for pair, review in spacing.reviews {
    if spacing.is_exception(pair) {
      rows.get_or_insert(pair.left, Map())[pair.right] = review.value
    }
  }

  rows
}

// The spacing table that's exported.
import json { Json }
import ./letters { Adjustment, Letter, Pair }
import ./spacing { Cell, Groups, Spacing }

// Adjustments by what's on the left, and then by what's on the right.
pub type Rows<K> = Map<K, Map<K, Adjustment>>

pub data CompactTable is Json {
  left_groups: Groups,
  right_groups: Groups,
  values: Rows<Text>,
  exceptions: Rows<Letter>,
}

// How a reader of the table finds a pair's adjustment, as README.md tells them to.
spec fn CompactTable.look_up(self, pair: Pair) -> Int {
  if entry(@exceptions, pair.left, pair.right) is some(value) { return value }
  left = @left_groups.get(pair.left) else return 0
  right = @right_groups.get(pair.right) else return 0
  entry(@values, left, right) else 0
}

spec fn entry<K: Key>(rows: Rows<K>, left: K, right: K) -> Adjustment? {
  (try rows.get(left)).get(right)
}

// Leaves out zeros, groups that have no value, and reviews that their groups already account for.
pub fn compact(spacing: Spacing) -> CompactTable {
  claim every pair: Pair { result.look_up(pair) == spacing.value_of(pair) }
  claim every pair: Pair {
    if spacing.approved_value(pair) is some(approved) { result.look_up(pair) == approved }
  }

  cells = spacing.values.filter((_, value) => value != 0)
  left_names = Set.of(cells.keys().map(cell => cell.left))
  right_names = Set.of(cells.keys().map(cell => cell.right))
  CompactTable {
    left_groups: spacing.left_groups.filter((_, name) => left_names.has(name)),
    right_groups: spacing.right_groups.filter((_, name) => right_names.has(name)),
    values: value_rows(cells),
    exceptions: exception_rows(spacing),
  }
}

fn value_rows(cells: Map<Cell, Adjustment>) -> Rows<Text> {
  claim every cell: Cell { entry(result, cell.left, cell.right) == cells.get(cell) }

  var rows: Rows<Text> = Map()
  for cell, value in cells { rows.get_or_insert(cell.left, Map())[cell.right] = value }
  rows
}

fn exception_rows(spacing: Spacing) -> Rows<Letter> {
  claim every pair: Pair {
    entry(result, pair.left, pair.right)
      == if spacing.is_exception(pair) { some(spacing.value_of(pair)) } else { none }
  }

  var rows: Rows<Letter> = Map()
  for pair, review in spacing.reviews {
    if spacing.is_exception(pair) {
      rows.get_or_insert(pair.left, Map())[pair.right] = review.value
    }
  }

  rows
}

// The letters of a cell, each of which may suit the cell's value or not.
import ./group_names { GroupId }
import ./letters { Letter, Pair, Side }
import ./spacing { Spacing }

// A letter on one side of one cell, which the group on the opposite side identifies.
pub data CellLetter { letter: Letter, side: Side, opposite_group: GroupId }

pub fn cell_letter(spacing: Spacing, pair: Pair, side: Side) -> CellLetter {
  opposite_group = spacing.groups(side.opposite())[pair.on(side.opposite())]
  CellLetter { letter: pair.on(side), side, opposite_group }
}

pub spec fn share_cell(spacing: Spacing, a: Pair, b: Pair) -> Bool {
  spacing.cell_of(a) == spacing.cell_of(b)
}

pub spec fn share_cell_letter(spacing: Spacing, a: Pair, b: Pair, side: Side) -> Bool {
  a.on(side) == b.on(side) and share_cell(spacing, a, b)
}

// Whether the pair's letter on this side has an approved pair that fits the cell.
pub spec fn has_fit(spacing: Spacing, pair: Pair, side: Side) -> Bool {
  any other: Pair {
    spacing.fits(other) and share_cell_letter(spacing, other, pair, side)
  }
}

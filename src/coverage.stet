// How much of a font its reviews speak for.
import json { Json }
import ./letters { Pair }
import ./sample { Sample }
import ./spacing { Cell, Spacing }

pub type Status =
  | approved
  | reopened
  | inferred  // Another pair of its cell is approved at the value that it has.
  | unreviewed

pub Status is Json

pub data Tally { approved: Int = 0, reopened: Int = 0, inferred: Int = 0, unreviewed: Int = 0 }

// `pairs` counts each pair once, and `sample` as often as it occurs in the sample text.
pub data Coverage is Json { pairs: Tally = Tally {}, sample: Tally = Tally {} }

pub fn measure(spacing: Spacing, sample: Sample) -> Coverage {
  cells = confirmed_cells(spacing)
  var coverage = Coverage {}
  for pair in spacing.pairs() {
    status = status_among(cells, spacing, pair)
    coverage.pairs.add(status, 1)
    coverage.sample.add(status, sample.frequency(pair))
  }

  coverage
}

pub fn status_of(spacing: Spacing, pair: Pair) -> Status {
  claim (result == :approved) == (spacing.approved_value(pair) is not none)
  claim (result is :approved | :reopened) == spacing.reviews.has(pair)
  claim (result == :inferred)
    == (not spacing.reviews.has(pair)
      and spacing.cell_of(pair) is some(cell)
      and spacing.backs(cell, spacing.value_of(pair)))

  status_among(confirmed_cells(spacing), spacing, pair)
}

fn status_among(confirmed: Set<Cell>, spacing: Spacing, pair: Pair) -> Status {
  match spacing.reviews.get(pair) {
    some(review) => if review.is_approved { :approved } else { :reopened }
    none => if confirmed.has(spacing.own_cell(pair)) { :inferred } else { :unreviewed }
  }
}

fn confirmed_cells(spacing: Spacing) -> Set<Cell> {
  claim every cell: Cell {
    result.has(cell) == spacing.backs(cell, spacing.cell_value(cell))
  }

  var cells = Set<Cell>()
  for pair, _ in spacing.reviews {
    if spacing.is_typical(pair) { cells.add(spacing.own_cell(pair)) }
  }

  cells
}

fn Tally.add(edit self, status: Status, count: Int) {
  match status {
    :approved => @approved += count
    :reopened => @reopened += count
    :inferred => @inferred += count
    :unreviewed => @unreviewed += count
  }
}

// How much of a font its reviews speak for.
import json { Json }
import ./cell_letters { share_cell, share_cell_letter }
import ./doubt { Doubts, has_misfit, is_in_doubt }
import ./letters { Pair, Side }
import ./sample { Sample }
import ./spacing { Cell, Spacing }

pub type Status =
  | approved
  | reopened
  | inferred  // An approved pair of its cell fits, and neither letter is in doubt.
  | unreviewed

pub Status is Json

pub data Tally { approved: Int = 0, reopened: Int = 0, inferred: Int = 0, unreviewed: Int = 0 }

// `pairs` counts each pair once, and `sample` as often as it occurs in the sample text.
pub data Coverage is Json { pairs: Tally = Tally {}, sample: Tally = Tally {} }

pub fn measure(spacing: Spacing, sample: Sample) -> Coverage {
  claim result.pairs.inferred == spacing.pairs().count(pair => is_inferred(spacing, pair))
  claim result.sample.inferred == spacing.pairs().sum(pair => {
    if is_inferred(spacing, pair) { sample.frequency(pair) } else { 0 }
  })

  (cells, doubts) = (cells_with_fits(spacing), Doubts(spacing))
  var coverage = Coverage {}
  for pair in spacing.pairs() {
    status = status_among(cells, doubts, spacing, pair)
    coverage.pairs.add(status, 1)
    coverage.sample.add(status, sample.frequency(pair))
  }

  coverage
}

pub fn status_of(spacing: Spacing, pair: Pair) -> Status {
  claim (result == :approved) == (spacing.approved_value(pair) is not none)
  claim (result is :approved | :reopened) == spacing.reviews.has(pair)
  claim (result == :inferred) == is_inferred(spacing, pair)

  // A designer is never told to trust a value that any of a letter's approvals there speaks
  // against, unless the letter also bears it out beside a partner that never differs. Otherwise the
  // partner's difference could be hiding the letter's.
  claim every side: Side {
    if result == :inferred and ever_differs(spacing, pair, side, spacing.value_of(pair)) {
      any fitting: Pair {
        spacing.approved_value(fitting) is some(value)
          and (value - spacing.value_of(pair)).abs() <= spacing.settings.tolerance
          and share_cell_letter(spacing, fitting, pair, side)
          and not ever_differs(spacing, fitting, side.opposite(), spacing.value_of(pair))
      }
    }
  }

  prove every other: Pair {
    every side: Side {
      if not spacing.reviews.has(pair) and share_cell(spacing, other, pair) {
        ever_differs(spacing, other, side, spacing.value_of(pair))
          == has_misfit(spacing, other, side)
      }
    }
  }

  status_among(cells_with_fits(spacing), Doubts(spacing), spacing, pair)
}

// Whether the pair's letter on this side has an approval in the cell that disagrees with `trusted`.
spec fn ever_differs(spacing: Spacing, pair: Pair, side: Side, trusted: Int) -> Bool {
  any judged: Pair {
    spacing.approved_value(judged) is some(value)
      and (value - trusted).abs() > spacing.settings.tolerance
      and share_cell_letter(spacing, judged, pair, side)
  }
}

pub spec fn is_inferred(spacing: Spacing, pair: Pair) -> Bool {
  not spacing.reviews.has(pair)
    and spacing.cell_of(pair) is some(cell)
    and cell_has_fit(spacing, cell)
    and not is_in_doubt(spacing, pair)
}

// Whether one of the cell's approved pairs fits it.
spec fn cell_has_fit(spacing: Spacing, cell: Cell) -> Bool {
  any pair, review in spacing.reviews {
    review.is_approved
      and (review.value - spacing.cell_value(cell)).abs() <= spacing.settings.tolerance
      and spacing.cell_of(pair) == cell
  }
}

fn status_among(with_fits: Set<Cell>, doubts: Doubts, spacing: Spacing, pair: Pair) -> Status {
  if spacing.reviews.get(pair) is some(review) {
    return if review.is_approved { :approved } else { :reopened }
  }

  if not with_fits.has(spacing.own_cell(pair)) { return :unreviewed }
  if doubts.has_letter_of(spacing, pair) { :unreviewed } else { :inferred }
}

fn cells_with_fits(spacing: Spacing) -> Set<Cell> {
  claim every cell: Cell { result.has(cell) == cell_has_fit(spacing, cell) }

  var cells = Set<Cell>()
  for pair, review in spacing.reviews {
    if review.fits(spacing, pair) { cells.add(spacing.own_cell(pair)) }
  }

  cells
}

fn Tally.add(edit self, status: Status, count: Int) {
  match status {
    :approved => @approved += count
    :reopened => @reopened += count
    :inferred => @inferred += count
    :unreviewed => @unreviewed += count
  }
}

// Decides which probes the font's `probe_threshold` leaves out of the queue.
import ./cell_letters { CellLetter, cell_letter, share_cell, share_cell_letter }
import ./doubt { Doubts, is_in_doubt_anywhere }
import ./letters { Pair, Side }
import ./sample { Sample }
import ./spacing { Cell, Spacing }

// Whether the threshold spares reviewers this pair, as a probe of its letter on this side.
pub spec fn is_left_out(spacing: Spacing, sample: Sample, pair: Pair, side: Side) -> Bool {
  threshold = spacing.settings.probe_threshold
  not is_sampled(spacing, sample, pair, side)
    and -threshold < spacing.group_value(pair) < threshold
    and not cell_has_misfit(spacing, pair)
    and not is_in_doubt_anywhere(spacing, pair.on(side), side)
}

// Whether the sample has the pair's letter on this side in its cell, beside any partner.
spec fn is_sampled(spacing: Spacing, sample: Sample, pair: Pair, side: Side) -> Bool {
  any other: Pair {
    sample.counts.has(other) and share_cell_letter(spacing, other, pair, side)
  }
}

spec fn cell_has_misfit(spacing: Spacing, pair: Pair) -> Bool {
  any other, review in spacing.reviews {
    review.is_approved and not spacing.fits(other) and share_cell(spacing, other, pair)
  }
}

// The probes that are kept in the queue, however near to 0 their cell's value is. `Doubts` has the
// rest of those.
pub type KeptProbes { sampled: Set<CellLetter> = Set(), with_misfits: Set<Cell> = Set() }

// A font may have 250,000 cells, so this only covers those that are `started`. No other has a
// probe.
pub fn KeptProbes.new(spacing: Spacing, sample: Sample, started: Set<Cell>) -> KeptProbes {
  claim every pair: Pair {
    if spacing.cell_of(pair) is some(cell) and started.has(cell) {
      result.describes(spacing, sample, pair)
    }
  }

  if spacing.settings.probe_threshold == 0 { return KeptProbes {} }
  KeptProbes {
    sampled: sampled_letters(spacing, sample, started),
    with_misfits: cells_with_misfits(spacing),
  }
}

fn sampled_letters(spacing: Spacing, sample: Sample, cells: Set<Cell>) -> Set<CellLetter> {
  claim every pair: Pair {
    every side: Side {
      if spacing.cell_of(pair) is some(cell) and cells.has(cell) {
        result.has(cell_letter(spacing, pair, side)) == is_sampled(spacing, sample, pair, side)
      }
    }
  }

  var letters = Set<CellLetter>()
  for pair, _ in sample.counts {
    invariant every found: CellLetter {
      letters.has(found) == any done: Pair {
        sample.counts.has(done)
          and not _rest.has(done)
          and spacing.cell_of(done) is some(cell)
          and cells.has(cell)
          and found == cell_letter(spacing, done, found.side)
      }
    }

    // `cell_letter` would look up both groups again, for each of up to 250,000 pairs.
    if spacing.cell_of(pair) is some(cell) and cells.has(cell) {
      letters.add(CellLetter { letter: pair.left, side: :left, opposite_group: cell.right })
      letters.add(CellLetter { letter: pair.right, side: :right, opposite_group: cell.left })
    }
  }

  letters
}

fn cells_with_misfits(spacing: Spacing) -> Set<Cell> {
  claim every pair: Pair {
    if spacing.cell_of(pair) is some(cell) { result.has(cell) == cell_has_misfit(spacing, pair) }
  }

  var cells = Set<Cell>()
  for pair, review in spacing.reviews {
    if review.is_misfit(spacing, pair) { cells.add(spacing.own_cell(pair)) }
  }

  cells
}

pub fn is_worth_probing(
  kept: KeptProbes,
  doubts: Doubts,
  spacing: Spacing,
  pair: Pair,
  untried: Side,
) -> Bool {
  spacing.group_value(pair).abs() >= spacing.settings.probe_threshold
    or kept.sampled.has(cell_letter(spacing, pair, untried))
    or kept.with_misfits.has(spacing.own_cell(pair))
    or doubts.has_anywhere(pair.on(untried), untried)
}

pub spec fn KeptProbes.describes(self, spacing: Spacing, sample: Sample, pair: Pair) -> Bool {
  if spacing.settings.probe_threshold == 0 { return true }
  cell = spacing.cell_of(pair) else return false
  @with_misfits.has(cell) == cell_has_misfit(spacing, pair) and every side: Side {
    @sampled.has(cell_letter(spacing, pair, side)) == is_sampled(spacing, sample, pair, side)
  }
}

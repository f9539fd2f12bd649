// Finds the letters whose approvals in a cell speak against its value. Doubt isn't stored, so it
// always follows the cell's present value, the present groups and the present tolerance.
import ./cell_letters { CellLetter, cell_letter, share_cell_letter }
import ./letters { Letter, Pair, Side }
import ./spacing { Spacing }

// Whether the pair has no review, and one of its letters is in doubt in its cell.
pub spec fn is_in_doubt(spacing: Spacing, pair: Pair) -> Bool {
  not spacing.reviews.has(pair)
    and (is_letter_in_doubt(spacing, pair, :left) or is_letter_in_doubt(spacing, pair, :right))
}

pub spec fn is_letter_in_doubt(spacing: Spacing, pair: Pair, side: Side) -> Bool {
  has_misfit(spacing, pair, side) and not is_cleared(spacing, pair, side)
}

pub spec fn is_in_doubt_anywhere(spacing: Spacing, letter: Letter, side: Side) -> Bool {
  any pair: Pair {
    spacing.has_pair(pair) and pair.on(side) == letter and is_letter_in_doubt(spacing, pair, side)
  }
}

// Whether the pair's letter on this side has an approved pair that doesn't fit the cell.
pub spec fn has_misfit(spacing: Spacing, pair: Pair, side: Side) -> Bool {
  any other, review in spacing.reviews {
    review.is_approved and not spacing.fits(other) and share_cell_letter(spacing, other, pair, side)
  }
}

// Whether the pair's letter on this side fits the cell beside a partner that has no misfit there.
// Beside any other, two differences may have canceled out.
spec fn is_cleared(spacing: Spacing, pair: Pair, side: Side) -> Bool {
  any other: Pair {
    spacing.fits(other)
      and share_cell_letter(spacing, other, pair, side)
      and not has_misfit(spacing, other, side.opposite())
  }
}

// All of a font's letters that are in doubt.
pub type Doubts {
  in_cells: Set<CellLetter>,
  anywhere: Set<(Letter, Side)>,  // The same, without their cells.
}

pub fn Doubts.new(spacing: Spacing) -> Doubts {
  claim result.describes(spacing) and result.describes_letters(spacing)

  in_cells = letters_in_doubt(spacing)
  Doubts { anywhere: without_cells(in_cells), in_cells }
}

fn without_cells(in_cells: Set<CellLetter>) -> Set<(Letter, Side)> {
  claim every found in in_cells { result.has((found.letter, found.side)) }
  claim every entry in result {
    any found in in_cells { entry == (found.letter, found.side) }
  }

  var letters = Set<(Letter, Side)>()
  for found in in_cells { letters.add((found.letter, found.side)) }
  letters
}

fn letters_with_misfits(spacing: Spacing) -> Set<CellLetter> {
  claim every pair: Pair {
    every side: Side {
      if spacing.has_pair(pair) {
        result.has(cell_letter(spacing, pair, side)) == has_misfit(spacing, pair, side)
      }
    }
  }

  claim every found in result {
    any pair: Pair {
      spacing.has_pair(pair) and found == cell_letter(spacing, pair, found.side)
    }
  }

  var letters = Set<CellLetter>()
  for pair, review in spacing.reviews {
    invariant every found: CellLetter {
      letters.has(found) == any done: Pair {
        spacing.reviews.get(done) is some(judgment)
          and judgment.is_misfit(spacing, done)
          and not _rest.has(done)
          and found == cell_letter(spacing, done, found.side)
      }
    }

    if review.is_misfit(spacing, pair) {
      letters.add(cell_letter(spacing, pair, :left))
      letters.add(cell_letter(spacing, pair, :right))
    }
  }

  letters
}

fn letters_in_doubt(spacing: Spacing) -> Set<CellLetter> {
  claim every pair: Pair {
    every side: Side {
      if spacing.has_pair(pair) {
        result.has(cell_letter(spacing, pair, side)) == is_letter_in_doubt(spacing, pair, side)
      }
    }
  }

  claim every found in result {
    any pair: Pair {
      spacing.has_pair(pair) and found == cell_letter(spacing, pair, found.side)
    }
  }

  with_misfits = letters_with_misfits(spacing)
  if with_misfits.is_empty() { return with_misfits }

  var letters = copy with_misfits
  for pair, review in spacing.reviews {
    invariant every found: CellLetter {
      letters.has(found)
        == (with_misfits.has(found) and not any done: Pair {
          spacing.fits(done)
            and not _rest.has(done)
            and found == cell_letter(spacing, done, found.side)
            and not with_misfits.has(cell_letter(spacing, done, found.side.opposite()))
        })
    }

    if review.fits(spacing, pair) {
      (left, right) = (cell_letter(spacing, pair, :left), cell_letter(spacing, pair, :right))
      if not with_misfits.has(right) { letters.swap_remove(left) }
      if not with_misfits.has(left) { letters.swap_remove(right) }
    }
  }

  letters
}

pub fn Doubts.has_letter_of(self, spacing: Spacing, pair: Pair) -> Bool {
  @in_cells.has(cell_letter(spacing, pair, :left))
    or @in_cells.has(cell_letter(spacing, pair, :right))
}

pub fn Doubts.has_anywhere(self, letter: Letter, side: Side) -> Bool {
  @anywhere.has((letter, side))
}

pub spec fn Doubts.describes(self, spacing: Spacing) -> Bool {
  every pair: Pair {
    if spacing.has_pair(pair) and not spacing.reviews.has(pair) {
      @has_letter_of(spacing, pair) == is_in_doubt(spacing, pair)
    }
  }
}

pub spec fn Doubts.describes_letters(self, spacing: Spacing) -> Bool {
  every letter: Letter {
    every side: Side {
      @has_anywhere(letter, side) == is_in_doubt_anywhere(spacing, letter, side)
    }
  }
}

// Finds the letters whose approvals in a cell speak against its value. Doubt isn't stored, so it
// always follows the cell's present value, the present groups and the present tolerance.
import ./cell_members { Member, member, share_member }
import ./letters { Letter, Pair, Side }
import ./spacing { Spacing }

// Whether the pair has no review, and one of its letters is in doubt in its cell.
pub spec fn is_in_doubt(spacing: Spacing, pair: Pair) -> Bool {
  not spacing.reviews.has(pair)
    and (is_letter_in_doubt(spacing, pair, :left) or is_letter_in_doubt(spacing, pair, :right))
}

pub spec fn is_letter_in_doubt(spacing: Spacing, pair: Pair, side: Side) -> Bool {
  has_misfit(spacing, pair, side) and not is_cleared(spacing, pair, side)
}

pub spec fn is_in_doubt_anywhere(spacing: Spacing, letter: Letter, side: Side) -> Bool {
  any pair: Pair {
    spacing.has_pair(pair) and pair.on(side) == letter and is_letter_in_doubt(spacing, pair, side)
  }
}

// Whether the pair's letter on this side has an approved pair that doesn't fit the cell.
pub spec fn has_misfit(spacing: Spacing, pair: Pair, side: Side) -> Bool {
  any other, review in spacing.reviews {
    review.is_approved and not spacing.fits(other) and share_member(spacing, other, pair, side)
  }
}

// Whether the pair's letter on this side fits the cell beside a partner that has no misfit there.
// Beside any other, two differences may have canceled out.
spec fn is_cleared(spacing: Spacing, pair: Pair, side: Side) -> Bool {
  any other: Pair {
    spacing.fits(other)
      and share_member(spacing, other, pair, side)
      and not has_misfit(spacing, other, side.opposite())
  }
}

// All of a font's letters that are in doubt.
pub type Doubts {
  members: Set<Member>,
  letters: Set<(Letter, Side)>,  // The same, without their cells.
}

pub fn Doubts.new(spacing: Spacing) -> Doubts {
  claim result.describes(spacing) and result.describes_letters(spacing)

  members = members_in_doubt(spacing)
  Doubts { letters: letters_of(members), members }
}

fn letters_of(members: Set<Member>) -> Set<(Letter, Side)> {
  claim every found in members { result.has((found.letter, found.side)) }
  claim every entry in result {
    any found in members { entry == (found.letter, found.side) }
  }

  var letters = Set<(Letter, Side)>()
  for found in members { letters.add((found.letter, found.side)) }
  letters
}

fn members_with_misfits(spacing: Spacing) -> Set<Member> {
  claim every pair: Pair {
    every side: Side {
      if spacing.has_pair(pair) {
        result.has(member(spacing, pair, side)) == has_misfit(spacing, pair, side)
      }
    }
  }

  claim every found in result {
    any pair: Pair {
      spacing.has_pair(pair) and found == member(spacing, pair, found.side)
    }
  }

  var members = Set<Member>()
  for pair, review in spacing.reviews {
    invariant every found: Member {
      members.has(found) == any done: Pair {
        spacing.reviews.get(done) is some(judgment)
          and judgment.is_misfit(spacing, done)
          and not _rest.has(done)
          and found == member(spacing, done, found.side)
      }
    }

    if review.is_misfit(spacing, pair) {
      members.add(member(spacing, pair, :left))
      members.add(member(spacing, pair, :right))
    }
  }

  members
}

fn members_in_doubt(spacing: Spacing) -> Set<Member> {
  claim every pair: Pair {
    every side: Side {
      if spacing.has_pair(pair) {
        result.has(member(spacing, pair, side)) == is_letter_in_doubt(spacing, pair, side)
      }
    }
  }

  claim every found in result {
    any pair: Pair {
      spacing.has_pair(pair) and found == member(spacing, pair, found.side)
    }
  }

  with_misfits = members_with_misfits(spacing)
  if with_misfits.is_empty() { return with_misfits }

  var members = copy with_misfits
  for pair, review in spacing.reviews {
    invariant every found: Member {
      members.has(found)
        == (with_misfits.has(found) and not any done: Pair {
          spacing.fits(done)
            and not _rest.has(done)
            and found == member(spacing, done, found.side)
            and not with_misfits.has(member(spacing, done, found.side.opposite()))
        })
    }

    if review.fits(spacing, pair) {
      (left, right) = (member(spacing, pair, :left), member(spacing, pair, :right))
      if not with_misfits.has(right) { members.swap_remove(left) }
      if not with_misfits.has(left) { members.swap_remove(right) }
    }
  }

  members
}

pub fn Doubts.has_letter_of(self, spacing: Spacing, pair: Pair) -> Bool {
  @members.has(member(spacing, pair, :left)) or @members.has(member(spacing, pair, :right))
}

pub fn Doubts.has_anywhere(self, letter: Letter, side: Side) -> Bool {
  @letters.has((letter, side))
}

pub spec fn Doubts.describes(self, spacing: Spacing) -> Bool {
  every pair: Pair {
    if spacing.has_pair(pair) and not spacing.reviews.has(pair) {
      @has_letter_of(spacing, pair) == is_in_doubt(spacing, pair)
    }
  }
}

pub spec fn Doubts.describes_letters(self, spacing: Spacing) -> Bool {
  every letter: Letter {
    every side: Side {
      @has_anywhere(letter, side) == is_in_doubt_anywhere(spacing, letter, side)
    }
  }
}

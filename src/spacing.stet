// A font's groups, values and reviews, which together give every pair its adjustment.
part spacing/numbering, spacing/splitting, spacing/stored, spacing/vote

import server/store
import ./font_settings { agree, Settings, Tolerance }
import ./group_names { GroupId, GroupNames }
import ./letters { Adjustment, Letter, Pair, Side }

// Each letter's group. A letter has one group for each side of a pair, since D is
// shaped like O when it comes first, and like H when it comes second.
pub type Groups = Map<Letter, GroupId>

// A left group and a right group. All the pairs of their letters share one value.
pub data Cell { left: GroupId, right: GroupId }

pub fn Cell.on(self, side: Side) -> GroupId {
  match side {
    :left => @left
    :right => @right
  }
}

// A review stops being approved when one of its letters is redrawn.
pub data Review { value: Adjustment, is_approved: Bool }

pub type Spacing {
  pub readonly names: GroupNames,
  pub readonly left_groups: Groups,
  pub readonly right_groups: Groups,
  pub readonly values: Map<Cell, Adjustment>,  // A cell that isn't here has the value 0.
  pub readonly reviews: Map<Pair, Review> = Map(),
  pub readonly settings: Settings = Settings {},
}
  // A Map gives a letter at most one group, so each letter has exactly one on each side.
  claim every letter, _ in @left_groups { @right_groups.has(letter) }
  claim every letter, _ in @right_groups { @left_groups.has(letter) }
  claim every pair, _ in @reviews {
    @left_groups.has(pair.left) and @right_groups.has(pair.right)
  }

  // A font never gains or loses a letter.
  claim every method {
    every letter: Letter { @has_letter(letter) == (old self).has_letter(letter) }
  }

pub fn Spacing.groups(self, side: Side) -> read Groups {
  match side {
    :left => @left_groups
    :right => @right_groups
  }
}

pub fn Spacing.has_letter(self, letter: Letter) -> Bool { @left_groups.has(letter) }

pub spec fn Spacing.has_pair(self, pair: Pair) -> Bool {
  @has_letter(pair.left) and @has_letter(pair.right)
}

pub fn Spacing.letters(self) -> List<Letter> {
  claim every letter: Letter { result.has(letter) == @has_letter(letter) }
  claim result.all_distinct(letter => letter)

  @left_groups.keys().sorted()
}

pub fn Spacing.pairs(self) -> List<Pair> {
  claim every pair: Pair { result.has(pair) == @has_pair(pair) }
  claim result.all_distinct(pair => pair)

  alphabet = @letters()
  var pairs = List<Pair>()
  for at, left in alphabet {
    invariant pairs.all_distinct(pair => pair)
    invariant every pair: Pair {
      pairs.has(pair) == (alphabet[..at].has(pair.left) and alphabet.has(pair.right))
    }

    pairs.append(pairs_from(left, alphabet))
  }

  pairs
}

fn pairs_from(left: Letter, alphabet: [Letter]) -> List<Pair> {
  claim if alphabet.all_distinct(letter => letter) { result.all_distinct(pair => pair) }
  claim every pair: Pair {
    result.has(pair) == (pair.left == left and alphabet.has(pair.right))
  }

  alphabet.map(right => Pair { left, right })
}

pub fn Spacing.cell_of(self, pair: Pair) -> Cell? {
  claim (result is not none) == @has_pair(pair)

  Cell { left: try @left_groups.get(pair.left), right: try @right_groups.get(pair.right) }
}

// The same, for a pair that came from this font.
pub fn Spacing.own_cell(self, pair: Pair) -> Cell {
  @cell_of(pair) else panic("the pair isn't one of the font's")
}

pub fn Spacing.group_value(self, pair: Pair) -> Adjustment {
  cell = @cell_of(pair) else return 0
  @values.get(cell) else 0
}

pub fn Spacing.approved_value(self, pair: Pair) -> Adjustment? {
  review = try @reviews.get(pair)
  if review.is_approved { review.value } else { none }
}

// Whether the pair is approved at a value that agrees with its cell's.
pub fn Spacing.fits(self, pair: Pair) -> Bool {
  @reviews.get(pair) is some(review) and review.fits(self, pair)
}

// The same, for a loop that already has the pair's review, and may have 250,000 of them.
pub fn Review.fits(self, spacing: Spacing, pair: Pair) -> Bool {
  claim result
    == (@is_approved and (@value - spacing.group_value(pair)).abs() <= spacing.settings.tolerance)

  @is_approved and agree(@value, spacing.group_value(pair), spacing.settings.tolerance)
}

// A reopened pair doesn't fit, but isn't a misfit either.
pub fn Review.is_misfit(self, spacing: Spacing, pair: Pair) -> Bool {
  @is_approved and not @fits(spacing, pair)
}

// A pair's own review comes before its groups' value.
pub fn Spacing.value_of(self, pair: Pair) -> Adjustment {
  claim never panics
  claim if @approved_value(pair) is some(approved) { result == approved }

  // A pair of the font's letters never reads as 0 for want of a group.
  claim if @has_pair(pair) and not @reviews.has(pair) {
    @cell_of(pair) is some(cell) and result == (@values.get(cell) else 0)
  }

  @reviews.get(pair)?.value else @group_value(pair)
}

pub fn Spacing.is_exception(self, pair: Pair) -> Bool { @value_of(pair) != @group_value(pair) }

// Whether the pair is an exception by more than the tolerance. Unlike a misfit, it may be reopened.
pub fn Spacing.disagrees(self, pair: Pair) -> Bool {
  claim result == ((@value_of(pair) - @group_value(pair)).abs() > @settings.tolerance)

  not agree(@value_of(pair), @group_value(pair), @settings.tolerance)
}

pub spec fn Spacing.cell_value(self, cell: Cell) -> Int { @values.get(cell) else 0 }

// Whether one of the cell's pairs is approved at this value.
pub spec fn Spacing.backs(self, cell: Cell, value: Int) -> Bool {
  any pair, review in @reviews {
    review.is_approved and review.value == value and @cell_of(pair) == cell
  }
}

// Records a reviewer's value, which also counts as a vote for the value of the pair's cell.
pub fn Spacing.approve(edit self, pair: Pair, value: Adjustment) {
  require @approved_value(pair) is none
  claim @approved_value(pair) == value
  claim every other: Pair {
    other == pair or @reviews.get(other) == (old @reviews).get(other)
  }

  claim identical(@left_groups, old @left_groups) and identical(@right_groups, old @right_groups)
  claim every cell: Cell {
    if @cell_of(pair) == cell {
      @backs(cell, @cell_value(cell))
    } else {
      @cell_value(cell) == (old self).cell_value(cell)
    }
  }

  reviewed = @own_cell(pair)
  @reviews[pair] = Review { value, is_approved: true }
  @recount(cell => cell == reviewed)
}

// Reopens the reviews that used this letter. Their values stay in use until they're reviewed again.
pub fn Spacing.redraw(edit self, letter: Letter) {
  claim every pair: Pair {
    if pair.left == letter or pair.right == letter {
      @approved_value(pair) is none and @reviews.has(pair) == (old @reviews).has(pair)
    } else {
      @reviews.get(pair) == (old @reviews).get(pair)
    }
  }

  claim every pair: Pair { @value_of(pair) == (old self).value_of(pair) }
  claim identical(@left_groups, old @left_groups) and identical(@right_groups, old @right_groups)
  claim identical(@values, old @values)

  for pair, edit review in @reviews {
    if pair.has(letter) { review.is_approved = false }
  }
}

// Nothing is recounted or split until a review calls for it.
pub fn Spacing.change_settings(edit self, settings: Settings) {
  claim identical(self, Spacing { ..old self, settings })

  @settings = settings
}

// Splits a group that keeps disagreeing: decides when, and which letters leave, and moves them.
part of spacing

// How many cells a letter has to disagree in before it leaves its group.
pub type SplitAfter = Int where it >= 1

pub data Split { side: Side, from: GroupId, into: GroupId, letters: List<Letter> }

// Approves a pair, and then splits each of its two groups if that group keeps disagreeing.
pub fn apply_review(
  edit spacing: Spacing,
  pair: Pair,
  value: Adjustment,
  split_after: SplitAfter,
) -> List<Split> {
  require spacing.approved_value(pair) is none
  claim spacing.approved_value(pair) == value and spacing.value_of(pair) == value
  claim every earlier: Pair {
    if (old spacing).approved_value(earlier) is some(approved) {
      spacing.approved_value(earlier) == approved and spacing.value_of(earlier) == approved
    }
  }

  // No other pair is approved, reopened or forgotten.
  claim every other: Pair {
    other == pair or spacing.reviews.get(other) == (old spacing).reviews.get(other)
  }

  // Only the pair's own groups split, and a letter only moves if the result says so.
  claim every split in result { divides(split, old spacing, pair) }
  claim every side: Side {
    every letter: Letter {
      spacing.groups(side).get(letter) == (old spacing).groups(side).get(letter)
        or any split in result { split.side == side and split.letters.has(letter) }
    }
  }

  claim every split in result {
    every letter in split.letters {
      (old spacing).groups(split.side).get(letter) == split.from
        and spacing.groups(split.side).get(letter) == split.into
    }
  }

  // A value only changes in the pair's own cell, or in a group that was split.
  claim every other: Pair {
    spacing.value_of(other) == (old spacing).value_of(other)
      or (old spacing).cell_of(other) == (old spacing).cell_of(pair)
      or any split in result { divides(split, old spacing, other) }
  }

  claim every letter: Letter {
    spacing.has_letter(letter) == (old spacing).has_letter(letter)
  }

  claim invents_no_value(old spacing, spacing)
  claim spacing.names.extends((old spacing).names)  // No group is renamed.
  claim spacing.settings == (old spacing).settings

  cell = spacing.own_cell(pair)
  spacing.approve(pair, value)
  spec unsplit = spacing
  prove invents_no_value(old spacing, unsplit)
  left = split_if_due(edit spacing, :left, cell.left, split_after)
  spec halfway = spacing
  proof still_invents_none(old spacing, unsplit, halfway)
  right = split_if_due(edit spacing, :right, cell.right, split_after)
  proof still_invents_none(old spacing, halfway, spacing)

  var splits = List<Split>()
  if left is some(split) { splits.push(split) }
  if right is some(split) { splits.push(split) }
  splits
}

// Splits the group if one of its letters has disagreed often enough.
fn split_if_due(
  edit spacing: Spacing,
  side: Side,
  from: GroupId,
  split_after: SplitAfter,
) -> Split? {
  claim if result is none { identical(spacing, old spacing) }
  claim identical(spacing.reviews, (old spacing).reviews)
  claim spacing.names.extends((old spacing).names)
  claim spacing.settings == (old spacing).settings
  claim identical(spacing.groups(side.opposite()), (old spacing).groups(side.opposite()))
  claim if result is some(split) {
    split.side == side and split.from == from and every letter: Letter {
      was = (old spacing).groups(side).get(letter)
      was != split.into
        and if split.letters.has(letter) {
          was == from and spacing.groups(side).get(letter) == split.into
        } else {
          spacing.groups(side).get(letter) == was
        }
    }
  }

  claim every pair: Pair {
    if spacing.group_value(pair) != (old spacing).group_value(pair) {
      (old spacing).groups(side).get(pair.on(side)) == from
        and spacing.cell_of(pair) is some(cell)
        and spacing.backs(cell, spacing.group_value(pair))
    }
  }

  claim invents_no_value(old spacing, spacing) and merges_no_cells(old spacing, spacing)

  leavers = try breakaway(stances(spacing, side, from), split_after, spacing.settings.tolerance)
  into = spacing.split(side, from, leavers)
  Split { side, from, into, letters: leavers.keys().sorted() }
}

// Whether the split is of one of the two groups that the pair was in.
pub spec fn divides(split: Split, before: Spacing, pair: Pair) -> Bool {
  before.groups(split.side).get(pair.on(split.side)) == split.from
}

// Whether each new value is one that a reviewer approved for a pair that was in the same cell.
pub spec fn invents_no_value(before: Spacing, after: Spacing) -> Bool {
  every pair: Pair {
    after.group_value(pair) == before.group_value(pair) or any judged, review in after.reviews {
      review.is_approved
        and review.value == after.group_value(pair)
        and before.cell_of(judged) == before.cell_of(pair)
    }
  }
}

spec fn merges_no_cells(before: Spacing, after: Spacing) -> Bool {
  every a: Pair {
    every b: Pair {
      if after.cell_of(a) == after.cell_of(b) { before.cell_of(a) == before.cell_of(b) }
    }
  }
}

proof fn still_invents_none(first: Spacing, second: Spacing, third: Spacing) {
  require invents_no_value(first, second), merges_no_cells(first, second)
  require invents_no_value(second, third), identical(third.reviews, second.reviews)
  claim invents_no_value(first, third)
}

// The cells where one letter has a pair that fits, and those where a misfit counts against it, with
// that misfit's value. The group on the opposite side identifies each cell.
data Stance { fits: Set<GroupId> = Set(), misfits: Map<GroupId, Adjustment> = Map() }

// A misfit could be either letter's doing. So it only counts against a letter if a groupmate fits
// beside the same partner.
fn stances(spacing: Spacing, side: Side, group: GroupId) -> Map<Letter, Stance> {
  claim every letter, _ in result { spacing.groups(side).get(letter) == group }

  approved = spacing.reviews.filter((pair, review) => {
    review.is_approved and spacing.groups(side)[pair.on(side)] == group
  })

  var fitting_partners = Set<Letter>()
  for pair, review in approved {
    if review.fits(spacing, pair) { fitting_partners.add(pair.on(side.opposite())) }
  }

  var found = Map<Letter, Stance>()
  for pair, review in approved {
    partner = pair.on(side.opposite())
    opposite_group = spacing.groups(side.opposite())[partner]
    edit stance = found.get_or_insert(pair.on(side), Stance {})
    if review.fits(spacing, pair) {
      stance.fits.add(opposite_group)
    } else if fitting_partners.has(partner) {
      stance.misfits[opposite_group] = review.value
    }
  }

  found
}

// Returns the letter that disagrees most, if it does so often enough, and those that side with it.
fn breakaway(
  letters: Map<Letter, Stance>,
  split_after: SplitAfter,
  tolerance: Tolerance,
) -> Set<Letter>? {
  claim if result is some(leavers) {
    every letter in leavers { letters.has(letter) }
  }

  leader = try letters.keys().min_by(letter => (-letters[letter].misfits.size, letter))
  if letters[leader].misfits.size < split_after { return none }

  Set.of(letters.keys().filter(letter => {
    letter == leader or letters[letter].sides_with(letters[leader], tolerance)
  }))
}

// The groupmates that the leader disagreed with never pass this, so a split never empties a group.
fn Stance.sides_with(self, leader: Stance, tolerance: Tolerance) -> Bool {
  not @misfits.is_empty()
    and @misfits.all((group, value) => {
      leader.misfits.get(group) is some(theirs) and agree(value, theirs, tolerance)
    })
    and not @fits.any(group => leader.misfits.has(group))
}

// Moves some of a group's letters into a new group, and returns its id. Each half then follows
// its own reviews, and keeps the shared value in the cells where it has none.
pub fn Spacing.split(edit self, side: Side, group: GroupId, leavers: Set<Letter>) -> GroupId {
  proved require every letter in leavers { @groups(side).get(letter) == group }
  claim identical(@reviews, old @reviews) and @names.extends(old @names)
  claim every pair: Pair {
    if (old self).approved_value(pair) is some(approved) { @value_of(pair) == approved }
  }

  // The leavers, and nobody else, move to a group that had no letters.
  claim identical(@groups(side.opposite()), (old self).groups(side.opposite()))
  claim every letter, was in (old self).groups(side) {
    was != result and @groups(side).get(letter) == if leavers.has(letter) { result } else { was }
  }

  // A value only changes within the group, and then to one that's approved in the same half.
  claim every pair: Pair {
    if @group_value(pair) != (old self).group_value(pair) {
      (old self).groups(side).get(pair.on(side)) == group
        and @cell_of(pair) is some(cell)
        and @backs(cell, @group_value(pair))
    }
  }

  used = @ids_in_use(side)
  into = name_after(edit @names, group, used)
  copy_values(edit @values, side, from: group, into)
  match side {
    :left => move_letters(edit @left_groups, leavers, into)
    :right => move_letters(edit @right_groups, leavers, into)
  }

  @recount(cell => cell.on(side) == group or cell.on(side) == into)
  into
}

fn copy_values(edit values: Map<Cell, Adjustment>, side: Side, from: GroupId, into: GroupId) {
  proved require from != into and every cell, _ in values { cell.on(side) != into }
  claim every cell: Cell {
    values.get(cell)
      == (old values).get(if cell.on(side) == into { cell.with_group(side, from) } else { cell })
  }

  inherited = values.filter((cell, _) => cell.on(side) == from)
  for cell, value in inherited {
    invariant every other: Cell {
      if other.on(side) != into { values.get(other) == (old values).get(other) }
    }

    invariant every other: Cell {
      if other.on(side) == into {
        source = other.with_group(side, from)
        values.get(other) == if _rest.has(source) { none } else { (old values).get(source) }
      }
    }

    values[cell.with_group(side, into)] = value
  }
}

fn Cell.with_group(self, side: Side, group: GroupId) -> Cell {
  match side {
    :left => Cell { left: group, right: @right }
    :right => Cell { left: @left, right: group }
  }
}

fn move_letters(edit groups: Groups, leavers: Set<Letter>, into: GroupId) {
  claim every letter: Letter {
    if leavers.has(letter) {
      groups.get(letter) == into
    } else {
      groups.get(letter) == (old groups).get(letter)
    }
  }

  for letter in leavers { groups[letter] = into }
}

// A new group mustn't take over another's letters, or its values.
fn Spacing.ids_in_use(self, side: Side) -> Set<GroupId> {
  claim every _, group in @groups(side) { result.has(group) }
  claim every cell, _ in @values { result.has(cell.on(side)) }

  var used = Set.of(@groups(side).values())
  for cell, _ in @values { used.add(cell.on(side)) }
  used
}

fn name_after(edit names: GroupNames, parent: GroupId, used: Set<GroupId>) -> GroupId {
  claim not used.has(result) and names.extends(old names)

  var number = 2
  loop {
    id = names.add("{names.name_of(parent)}.{number}")
    if not used.has(id) { return id }
    number += 1
  }
}

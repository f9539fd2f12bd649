// Decides when a group has disagreed often enough to be split, and which letters leave it.
import json { Json }
import ./letters { Adjustment, Letter, Pair, Side }
import ./spacing { Spacing }

// How many cells a letter has to dissent in before it leaves its group.
pub type SplitAfter = Int where it >= 1

pub data Split is Json { side: Side, from: Text, into: Text, letters: List<Letter> }

// Approves a pair, and then splits each of its two groups if that group keeps disagreeing.
pub fn apply_review(
  edit spacing: Spacing,
  pair: Pair,
  value: Adjustment,
  split_after: SplitAfter,
) -> List<Split> {
  require spacing.approved_value(pair) is none
  claim spacing.approved_value(pair) == value and spacing.value_of(pair) == value
  claim every earlier: Pair {
    if (old spacing).approved_value(earlier) is some(approved) {
      spacing.approved_value(earlier) == approved and spacing.value_of(earlier) == approved
    }
  }

  cell = spacing.own_cell(pair)
  spacing.approve(pair, value)

  var splits = List<Split>()
  for side in Side.all {
    from = cell.on(side)
    leavers = breakaway(stances(spacing, side, from), split_after) else continue
    into = spacing.split(side, from, leavers)
    splits.push(Split { side, from, into, letters: leavers.keys().sorted() })
  }

  splits
}

// How one letter's approved pairs compare with their cells, by the name of the opposite group.
data Stance { agrees: Set<Text> = Set(), dissents: Map<Text, Adjustment> = Map() }

// A pair that differs from its cell could be either letter's doing. So it only counts against a
// letter if a groupmate was approved at the cell's value beside the same partner.
fn stances(spacing: Spacing, side: Side, group: Str) -> Map<Letter, Stance> {
  claim every letter, _ in result { spacing.groups(side).get(letter) == group }

  approved = spacing.reviews.filter((pair, review) => {
    review.is_approved and spacing.groups(side)[pair.on(side)] == group
  })

  var typical_partners = Set<Letter>()
  for pair, _ in approved {
    if spacing.is_typical(pair) { typical_partners.add(pair.on(side.opposite())) }
  }

  var found = Map<Letter, Stance>()
  for pair, review in approved {
    partner = pair.on(side.opposite())
    opposite_group = spacing.groups(side.opposite())[partner]
    edit stance = found.get_or_insert(pair.on(side), Stance {})
    if spacing.is_typical(pair) {
      stance.agrees.add(opposite_group)
    } else if typical_partners.has(partner) {
      stance.dissents[opposite_group] = review.value
    }
  }

  found
}

// Returns the letter that dissents most, if it does so often enough, and those that side with it.
fn breakaway(members: Map<Letter, Stance>, split_after: SplitAfter) -> Set<Letter>? {
  claim if result is some(leavers) {
    every letter in leavers { members.has(letter) }
  }

  leader = try members.keys().min_by(letter => (-members[letter].dissents.size, letter))
  if members[leader].dissents.size < split_after { return none }

  Set.of(
    members.keys().filter(letter => letter == leader or members[letter].sides_with(members[leader]))
  )
}

// The groupmates that the leader dissented from never pass this, so a split never empties a group.
fn Stance.sides_with(self, leader: Stance) -> Bool {
  not @dissents.is_empty()
    and @dissents.all((group, value) => leader.dissents.get(group) == value)
    and not @agrees.any(group => leader.dissents.has(group))
}

// What a designer supplies, and the checks that turn it into a font's first spacing.
import error
import json { Json }
import ./letters { Adjustment, Letter, Side }
import ./sample { Sample }
import ./spacing { NamedCell, NamedGroups, Spacing }

pub const max_letters = 500

pub type GroupName = Text where 1 <= it.char_count() <= 40

// A group with no side is used on both.
pub data Group is Json { name: GroupName, side: Side? = none, letters: List<Letter> }

// `left` and `right` name groups. A letter that's in no group is a group of one, named after
// itself.
pub data StartingValue is Json { left: GroupName, right: GroupName, value: Adjustment }

fn StartingValue.cell(self) -> NamedCell { NamedCell { left: @left, right: @right } }

// The font's letters are those in its groups and those in its sample. This refuses anything that
// would leave a pair with two values.
pub fn first_spacing(groups: [Group], values: [StartingValue], sample: Sample) -> Spacing {
  claim if succeeds {
    every letter: Letter {
      result.has_letter(letter) == (sample.letters.has(letter) or is_listed(letter, groups))
    }
  }

  claim if succeeds {
    is_grouped(result, :left, groups) and is_grouped(result, :right, groups)
  }

  claim if succeeds { result.reviews.is_empty() and starts_with(result, values) }

  alphabet = alphabet_of(groups, sample)
  if alphabet.size > max_letters {
    fail error.bad_request("a font has at most {max_letters} letters", code: "too_many_letters")
  }

  left = groups_on(:left, groups, alphabet)
  right = groups_on(:right, groups, alphabet)
  cells = cell_values(values, Set.of(left.values()), Set.of(right.values()))
  Spacing(left, right, cells)
}

spec fn is_listed(letter: Letter, groups: [Group]) -> Bool {
  any group in groups { group.letters.has(letter) }
}

// Whether each letter is in the group that the designer put it in on this side.
spec fn is_grouped(spacing: Spacing, side: Side, groups: [Group]) -> Bool {
  every group in groups {
    if group.side is none or group.side == side {
      every letter in group.letters {
        spacing.names.id_of(group.name) is some(id) and spacing.groups(side).get(letter) == id
      }
    }
  }
}

// The same, before the groups have ids.
spec fn follows(assigned: NamedGroups, side: Side, groups: [Group]) -> Bool {
  every group in groups {
    if group.side is none or group.side == side {
      every letter in group.letters { assigned.get(letter) == group.name }
    }
  }
}

// Whether the spacing has each of the starting values, and no others.
spec fn starts_with(spacing: Spacing, values: [StartingValue]) -> Bool {
  (every given in values {
    given.cell().numbered(spacing.names) is some(cell) and spacing.values.get(cell) == given.value
  })
    and every cell, _ in spacing.values {
      any given in values { given.cell().numbered(spacing.names) == cell }
    }
}

// The same, before the groups have ids.
spec fn has_just(cells: Map<NamedCell, Adjustment>, values: [StartingValue]) -> Bool {
  (every given in values { cells.get(given.cell()) == given.value }) and every cell, _ in cells {
    any given in values { given.cell() == cell }
  }
}

fn alphabet_of(groups: [Group], sample: Sample) -> List<Letter> {
  claim every letter: Letter {
    result.has(letter) == (sample.letters.has(letter) or is_listed(letter, groups))
  }

  var alphabet = copy sample.letters
  for at, group in groups {
    invariant every letter: Letter {
      alphabet.has(letter) == (sample.letters.has(letter) or is_listed(letter, groups[..at]))
    }

    alphabet.extend(group.letters)
  }

  alphabet.keys().sorted()
}

fn groups_on(side: Side, groups: [Group], alphabet: [Letter]) -> NamedGroups {
  proved require every letter: Letter {
    if is_listed(letter, groups) { alphabet.has(letter) }
  }

  claim if succeeds {
    every letter: Letter { result.has(letter) == alphabet.has(letter) }
  }

  claim if succeeds { follows(result, side, groups) }

  var assigned = Map<Letter, Text>(), positions = Map<Text, Int>()
  for at, group in groups {
    if group.side == side.opposite() { continue }
    if group.letters.is_empty() { fail invalid("groups[{at}].letters", "can't be empty") }
    if positions.has(group.name) {
      fail invalid("groups[{at}].name", "is the name of another {side} group")
    }

    positions[group.name] = at
    for letter in group.letters {
      if assigned.has(letter) {
        fail invalid("groups[{at}].letters", "has a letter that's already in a {side} group")
      }

      assigned[letter] = group.name
    }
  }

  for letter in alphabet {
    if assigned.has(letter) { continue }
    if positions.get("{letter}") is some(at) {
      fail invalid("groups[{at}].name", "is a letter that's in no {side} group")
    }

    assigned[letter] = "{letter}"
  }

  assigned
}

fn cell_values(
  values: [StartingValue],
  left: Set<Text>,
  right: Set<Text>,
) -> Map<NamedCell, Adjustment> {
  claim if succeeds { has_just(result, values) }

  var cells = Map<NamedCell, Adjustment>()
  for at, given in values {
    if not left.has(given.left) { fail invalid("values[{at}].left", "isn't a left group") }
    if not right.has(given.right) { fail invalid("values[{at}].right", "isn't a right group") }

    cell = given.cell()
    if cells.has(cell) {
      fail invalid("values[{at}]", "is a second value for these groups")
    }

    cells[cell] = given.value
  }

  cells
}

fn invalid(field: Str, take reason: error.Sentence) -> error.Error {
  error.with_field(error.bad_request(reason), field)
}

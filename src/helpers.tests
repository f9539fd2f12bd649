// Short ways to write test data.
import ./design { Group, StartingValue }
import ./letters { Adjustment, Letter, Pair }
import ./sample { Sample }
import ./spacing { Spacing }

pub fn letter(char: Char) -> Letter { Letter { char } }

pub fn pair(text: Str) -> Pair {
  [left, right] = text.char_list() else panic("a pair has two letters")
  Pair { left: letter(left), right: letter(right) }
}

pub fn group(name: Str, letters: Str) -> Group {
  Group { name, letters: letters.char_list().map(letter) }
}

pub fn left_group(name: Str, letters: Str) -> Group {
  Group { ..group(name, letters), side: :left }
}

pub fn right_group(name: Str, letters: Str) -> Group {
  Group { ..group(name, letters), side: :right }
}

pub fn starting(left: Str, right: Str, value: Adjustment) -> StartingValue {
  StartingValue { left, right, value }
}

// A font with the letters T, V, W and Y, and a group "round" that starts at -10 after T.
pub fn small_font() -> Spacing {
  design.first_spacing([group("round", "oecd")], [starting("T", "round", -10)], Sample("TVWY"))
}

// The left group "vee" has these letters, and the right group "round" has e, o and ö.
pub fn vee_groups(vee: Str) -> List<Group> { [left_group("vee", vee), right_group("round", "eoö")] }

pub fn vee_font(vee: Str) -> Spacing { design.first_spacing(vee_groups(vee), [], Sample("")) }

pub fn approve_all(edit spacing: Spacing, pairs: Str, value: Adjustment) {
  for text in pairs.words() { spacing.approve(pair(text), value) }
}

// The names of the pair's left group and right group.
pub fn groups_of(spacing: Spacing, text: Str) -> (Str, Str) {
  cell = spacing.own_cell(pair(text))
  (spacing.names.name_of(cell.left), spacing.names.name_of(cell.right))
}

// A call only compiles if the items hold no text or list.
pub fn have_fixed_size<T: Plain>(_items: [T]) -> Bool { true }

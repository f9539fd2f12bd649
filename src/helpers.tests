// Short ways to write test data.
import ./design { Group, StartingValue }
import ./letters { Adjustment, Letter, Pair }

pub fn letter(char: Char) -> Letter { Letter { char } }

pub fn pair(text: Str) -> Pair {
  [left, right] = text.char_list() else panic("a pair has two letters")
  Pair { left: letter(left), right: letter(right) }
}

pub fn group(name: Str, letters: Str) -> Group {
  Group { name, letters: letters.char_list().map(letter) }
}

pub fn starting(left: Str, right: Str, value: Adjustment) -> StartingValue {
  StartingValue { left, right, value }
}

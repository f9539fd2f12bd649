// Short ways to write test data.
import ./letters { Letter, Pair }

pub fn letter(char: Char) -> Letter { Letter { char } }

pub fn pair(text: Str) -> Pair {
  [left, right] = text.char_list() else panic("a pair has two letters")
  Pair { left: letter(left), right: letter(right) }
}

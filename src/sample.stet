// How often each pair occurs in the designer's sample text.
import unicode
import ./letters { Letter, Pair }

pub data Sample { letters: Set<Letter> = Set(), counts: Map<Pair, Int> = Map() }

// A space, or anything else that isn't a letter, separates its neighbors. An accent that was typed
// after its letter is joined to it first, as it would be on a page.
pub fn Sample.new(text: Str) -> Sample {
  var sample = Sample {}
  var previous: Letter? = none
  for char in join_accents(text).chars {
    current = Letter.from_char(char)
    if current is some(right) {
      sample.letters.add(right)
      if previous is some(left) { sample.counts.increment(Pair { left, right }) }
    }

    previous = current
  }

  sample
}

fn join_accents(text: Str) -> Text {
  var joined = ""
  for typed in unicode.graphemes(text) {
    if unicode.nfc(typed) == typed { joined.add(typed) } else { add_composed(edit joined, typed) }
  }

  joined
}

// A grapheme may have several letters, such as a consonant and a vowel sign. Each is composed by
// itself, so that what NFC would do to one has no bearing on another.
fn add_composed(edit joined: Text, grapheme: Str) {
  var start = 0
  for (at, char) in unicode.char_indices(grapheme) {
    if at == 0 or is_accent(char) or joins(grapheme[start..at], char) { continue }
    joined.add(composed(grapheme[start..at]))
    start = at
  }

  joined.add(composed(grapheme[start..]))
}

// Whether it's a single mark that a later one may be joined across. NFD sorts just those ahead of
// U+0345, which has the highest combining class.
fn is_accent(char: Char) -> Bool { unicode.nfd("\u{345}{char}").char_list() is [_, '\u{345}'] }

fn joins(typed: Str, next: Char) -> Bool {
  unicode.nfc("{typed}{next}").char_count() <= unicode.nfc(typed).char_count()
}

// NFC also swaps some letters for others, as the ohm sign for an omega, and takes some apart. A
// font draws and spaces those separately, so NFC is only used where it joins characters.
fn composed(typed: Str) -> Text {
  normal = unicode.nfc(typed)
  if normal.char_count() < typed.char_count() { normal } else { typed }
}

pub fn Sample.frequency(self, pair: Pair) -> Int { @counts.get(pair) else 0 }

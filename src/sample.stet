// How often each pair occurs in the designer's sample text.
import unicode
import ./letters { Letter, Pair }

pub data Sample { letters: Set<Letter> = Set(), counts: Map<Pair, Int> = Map() }

// A space, or anything else that isn't a letter, separates its neighbors. An accent that was typed
// after its letter is joined to it first, as it would be on a page.
pub fn Sample.new(text: Str) -> Sample {
  var sample = Sample {}
  var previous: Letter? = none
  for char in join_accents(text).chars {
    current = Letter.from_char(char)
    if current is some(right) {
      sample.letters.add(right)
      if previous is some(left) { sample.counts.increment(Pair { left, right }) }
    }

    previous = current
  }

  sample
}

// NFC also swaps some letters for others, as the ohm sign for an omega, and takes some apart. A
// font draws and spaces those separately, so NFC is only used where it joins characters.
fn join_accents(text: Str) -> Text {
  var joined = ""
  for typed in unicode.graphemes(text) {
    normal = unicode.nfc(typed)
    joined.add(if normal.char_count() < typed.char_count() { normal } else { typed })
  }

  joined
}

pub fn Sample.frequency(self, pair: Pair) -> Int { @counts.get(pair) else 0 }

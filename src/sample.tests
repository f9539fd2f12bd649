import ./helpers { letter, pair }

// The sample of one word, in which each character is a letter.
fn counted(word: Str) -> Sample {
  letters = word.char_list().map(letter)
  var sample = Sample { letters: Set.of(letters) }
  for i in 1..letters.size {
    sample.counts.increment(Pair { left: letters[i - 1], right: letters[i] })
  }

  sample
}

test "pairs overlap, and have an order" {
  expect Sample("AVAV").counts == Map.of_pairs([(pair("AV"), 2), (pair("VA"), 1)])
  expect Sample("AAA").frequency(pair("AA")) == 2
  expect Sample("AV").frequency(pair("VA")) == 0
}

test "no pair spans a space or a line break" {
  sample = Sample("A V\nA")
  expect sample.counts.is_empty()
  expect sample.letters == Set.of([letter('A'), letter('V')])
}

test "punctuation is counted, and an accent is part of its letter" {
  expect Sample("Te\u{301}.").counts == Map.of_pairs([(pair("Té"), 1), (pair("é."), 1)])
}

test "a vowel sign's halves are joined after a letter that NFC would take apart" {
  sample = Sample("\u{9df}\u{9c7}\u{9be}\u{99c}")
  expect sample.letters == Set.of("\u{99c}\u{9cb}\u{9df}".char_list().map(letter))
  expect sample.frequency(pair("\u{9cb}\u{99c}")) == 1
  expect Sample("\u{9dc}\u{9c7}\u{9be}") == counted("\u{9dc}\u{9cb}")
  expect Sample("\u{b5c}\u{b47}\u{b3e}") == counted("\u{b5c}\u{b4b}")
}

test "what NFC doesn't join stays apart, though Unicode has one character for it" {
  expect Sample("\u{91c}\u{93c}") == counted("\u{91c}\u{93c}")
}

type Keystroke = a | v | space

test "a pair's frequency is the number of places where it starts" (keys: List<Keystroke>) {
  text = keys.map(key => if key is :space { " " } else { key.name }).join("")
  for wanted in ["aa", "av", "va", "vv"] {
    places = List.filled_by(text.size, at => text[at..].starts_with(wanted))
    expect Sample(text).frequency(pair(wanted)) == places.count(is_start => is_start)
  }
}

test "every character is the same letter in the sample as in a group or a query" {
  for code in 0..=0x10ffff {
    char = Char.of(u32(code)) else continue
    expected: List<Letter> = if Letter.read("{char}") is some(named) { [named] } else { [] }
    expect Sample("{char}").letters.keys() == expected
  }
}

// None of these can be joined to another, though NFC would replace, divide or reorder some.
const unjoinable = "T\u{2126}\u{3a9}\u{1f71}\u{37e}\u{958}\u{93e}\u{fb2a}\u{5b8}\u{5bc}\u{f900}"

test "a sample with no accent to join is counted as it was typed" (keys: List<u8>) {
  keyboard = unjoinable.char_list()
  typed = keys.map(key => "{keyboard[Int(key) % keyboard.size]}").join("")
  expect Sample(typed) == counted(typed)
}

fn letters_where(is_wanted: fn(Str) -> Bool) -> List<Text> {
  var found = List<Text>()
  for code in 0..=0x10ffff {
    named = Letter.from_char(Char.of(u32(code)) else continue) else continue
    if is_wanted("{named}") { found.push("{named}") }
  }

  found
}

fn is_composed(text: Str) -> Bool { unicode.nfd(text) != text and unicode.nfc(text) == text }

fn is_mark(text: Str) -> Bool { unicode.grapheme_count("T{text}") == 1 }

test "every sign that's typed in parts is joined, and the letter before it stays as it was" {
  set_time_limit(120s)
  signs = letters_where(text => is_composed(text) and is_mark(text))
  altered = letters_where(text => unicode.nfc(text) != text)
  expect signs.has("\u{9cb}") and altered.has("\u{9df}") and altered.has("\u{2126}")

  // NFC would reorder the accents of the last two.
  others: List<Text> = ["", "T", "\u{995}", "é\u{323}", "\u{5e9}\u{5bc}\u{5b8}"]
  for before in altered + others {
    for sign in signs {
      expect Sample(before + unicode.nfd(sign)) == counted(before + sign)
    }
  }
}

test "every letter that's typed in parts is joined, even before a mark that NFC would take apart" {
  set_time_limit(120s)
  for whole in letters_where(is_composed) {
    for after in ["", "\u{344}", "\u{f73}", "\u{f76}"] {
      // A few letters can take the first mark's diaeresis too.
      if not unicode.nfc(whole + after).starts_with(whole) { continue }
      expect Sample(unicode.nfd(whole) + after) == counted(whole + after)
    }
  }
}

test "accents are joined as NFC joins them, in whatever order and form they're typed" {
  for (typed, joined) in [
    ("e\u{302}\u{323}", "ệ"),
    ("ê\u{323}", "ệ"),
    ("e\u{301}\u{323}", "ẹ\u{301}"),
    ("a\u{316}\u{301}", "á\u{316}"),
    ("u\u{344}", "ǘ"),
    ("\u{1f71}\u{345}", "\u{1fb4}"),
    ("\u{c15}\u{c46}\u{c4d}\u{c56}", "\u{c15}\u{c48}\u{c4d}"),
  ] {
    expect Sample(typed) == counted(joined)
  }
}

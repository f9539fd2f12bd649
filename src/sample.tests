import ./helpers { letter, pair }

test "pairs overlap, and have an order" {
  expect Sample("AVAV").counts == Map.of_pairs([(pair("AV"), 2), (pair("VA"), 1)])
  expect Sample("AAA").frequency(pair("AA")) == 2
  expect Sample("AV").frequency(pair("VA")) == 0
}

test "no pair spans a space or a line break" {
  sample = Sample("A V\nA")
  expect sample.counts.is_empty()
  expect sample.letters == Set.of([letter('A'), letter('V')])
}

test "punctuation is counted, and an accent is part of its letter" {
  expect Sample("Te\u{301}.").counts == Map.of_pairs([(pair("Té"), 1), (pair("é."), 1)])
}

type Keystroke = a | v | space

test "a pair's frequency is the number of places where it starts" (keys: List<Keystroke>) {
  text = keys.map(key => if key is :space { " " } else { key.name }).join("")
  for wanted in ["aa", "av", "va", "vv"] {
    places = List.filled_by(text.size, at => text[at..].starts_with(wanted))
    expect Sample(text).frequency(pair(wanted)) == places.count(is_start => is_start)
  }
}

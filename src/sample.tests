import ./helpers { letter, pair }

test "pairs overlap, and have an order" {
  expect Sample("AVAV").counts == Map.of_pairs([(pair("AV"), 2), (pair("VA"), 1)])
  expect Sample("AAA").frequency(pair("AA")) == 2
  expect Sample("AV").frequency(pair("VA")) == 0
}

test "no pair spans a space or a line break" {
  sample = Sample("A V\nA")
  expect sample.counts.is_empty()
  expect sample.letters == Set.of([letter('A'), letter('V')])
}

test "punctuation is counted, and an accent is part of its letter" {
  expect Sample("Te\u{301}.").counts == Map.of_pairs([(pair("Té"), 1), (pair("é."), 1)])
}

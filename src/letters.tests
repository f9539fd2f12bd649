import json

test "a letter is one visible character" {
  expect json.decode<Letter>(`"Á"`) == Letter { char: 'Á' }
  expect json.encode(Letter { char: '"' }) == `"\""`
  expect json.try_decode<Letter>(each(`""`, `"AV"`, `" "`, `"\n"`, `"\u0000"`, `"\u200d"`)) is none
}

expect parse("K2R") == (2, Edit { letter: 'K', replacement: ['R'] })
expect parse("K275del") == (275, Edit { letter: 'K', replacement: [] })
expect parse("K2KGG") == (2, Edit { letter: 'K', replacement: ['K', 'G', 'G'] })

expect parse("K2delinsDEL") == (2, Edit { letter: 'K', replacement: ['D', 'E', 'L'] })
expect parse(each("K2DEL", "K2DELETE", "K2INSERTION", "A4GLY")) fails :needs_delins
expect parse(each("K2delins", "K2delinsdel", "K2delinsX", "K2delinsdelinsG")) fails :not_an_edit

test "anything else isn't an edit" {
  word = each("", "K", "K2", "KR", "2R", "K0R", "K-2R", "k2r", "K2*", "K2X", "B2R", "K2delG", "K2é")
  expect parse(word) fails :not_an_edit
  expect parse("K99999999999999999999R") fails :not_an_edit
  expect parse("K9223372036854775808R") fails :not_an_edit
}

test "there are twenty letters" {
  var letters = List<Letter>()
  for byte in 0..256 {
    if Letter.of(u8(byte)) is some(letter) { letters.push(letter) }
  }

  expect letters_text(letters) == "ACDEFGHIKLMNPQRSTVWY"
}

test "an edit reads back as it was written" (position: Position, change: Edit) {
  expect parse(shorthand(position, change)) == (position, change)
}

import ./helpers { letters, position }

expect parse("K2R") == (position("2"), Edit { letter: 'K', replacement: ['R'] })
expect parse("K275del") == (position("275"), Edit { letter: 'K', replacement: [] })
expect parse("K2KGG") == (position("2"), Edit { letter: 'K', replacement: ['K', 'G', 'G'] })

expect parse("K2delinsDEL") == (position("2"), Edit { letter: 'K', replacement: ['D', 'E', 'L'] })
expect parse(each("K2DEL", "K2DELETE", "K2INSERTION", "A4GLY")) fails :needs_delins
expect parse(each("K2delins", "K2delinsdel", "K2delinsX", "K2delinsdelinsG")) fails :not_an_edit

test "anything else isn't an edit" {
  word = each("", "K", "K2", "KR", "2R", "K0R", "K-0R", "k2r", "K2*", "K2X", "B2R", "K2delG", "K2é")
  expect parse(word) fails :not_an_edit
  expect parse("K99999999999999999999R") fails :not_an_edit
  expect parse("K9223372036854775808R") fails :not_an_edit
}

test "an edit may name a negative or lettered position" {
  named = each("-1", "2a", "-2z", "2d", "2e", "2i")
  (ending, replacement) = each(("G", "G"), ("EL", "EL"), ("del", ""), ("delinsDEL", "DEL"))
  expect parse("A{named}{ending}")
    == (position(named), Edit { letter: 'A', replacement: letters(replacement) })
  expect parse("A{named}{each("DEL", "GLY")}") fails :needs_delins
  expect parse("A{named}{each("", "abG", "ins", "insG", "-G")}") fails :not_an_edit
}

test "there are twenty letters" {
  var letters = List<Letter>()
  for byte in 0..256 {
    if Letter.of(u8(byte)) is some(letter) { letters.push(letter) }
  }

  expect letters_text(letters) == "ACDEFGHIKLMNPQRSTVWY"
}

test "an edit reads back as it was written" (position: Position, change: Edit) {
  expect parse(shorthand(position, change)) == (position, change)
}

// The shorthand for one change: K2R substitutes, K2del deletes, and K2KGG inserts GG after the K.

// The one-letter code of one of the twenty standard amino acids.
pub type Letter = u8 where it is 'A' | 'C'..='I' | 'K'..='N' | 'P'..='T' | 'V' | 'W' | 'Y'
pub type Position = Int where it >= 1

// Replaces `letter` with any number of letters.
pub data Edit { letter: Letter, replacement: List<Letter> }

// The edits of one note. They're all made at once, so their order doesn't matter.
pub type Edits = Map<Position, Edit>

pub fn parse_letters(text: [u8]) -> List<Letter>? {
  claim (result is none) == any byte in text { Letter.of(byte) is none }
  claim if result is some(letters) { letters == text }

  var letters = List<Letter>()
  for byte in text { letters.push(try Letter.of(byte)) }
  letters
}

pub fn letters_text(letters: [Letter]) -> Text {
  claim result.bytes == letters

  var text = ""
  for letter in letters { text.push(letter) }
  text
}

const digits = ascii_set("0123456789")

pub fn parse(word: [u8]) -> (Position, Edit)? {
  letter = try Letter.of(try word.first())
  digits_end = word.skip(1, digits)
  position = try Position.of(try word[1..digits_end].parse_digits(10))
  rest = word[digits_end..]
  if rest.is_empty() { return none }

  replacement: List<Letter> = if rest == "del".bytes { [] } else { try parse_letters(rest) }
  (position, Edit { letter, replacement })
}

pub fn shorthand(position: Position, change: Edit) -> Text {
  replacement: Text = if change.replacement.is_empty() {
    "del"
  } else {
    letters_text(change.replacement)
  }

  "{Char(change.letter)}{position}{replacement}"
}

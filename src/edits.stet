// The shorthand for one change: K2R substitutes, K2del deletes, and K2KGG inserts GG after the K.
// K2delinsDEL replaces the K with D, E and L.
import ./positions { Position }

// The one-letter code of one of the twenty standard amino acids.
pub type Letter = u8 where it is 'A' | 'C'..='I' | 'K'..='N' | 'P'..='T' | 'V' | 'W' | 'Y'

// Replaces `letter` with any number of letters.
pub data Edit { letter: Letter, replacement: List<Letter> }

// The edits of one note. They're all made at once, so their order doesn't matter.
pub type Edits = Map<Position, Edit>

pub fn parse_letters(text: [u8]) -> List<Letter>? {
  claim (result is none) == any byte in text { Letter.of(byte) is none }
  claim if result is some(letters) { letters == text }

  var letters = List<Letter>()
  for byte in text { letters.push(try Letter.of(byte)) }
  letters
}

pub fn letters_text(letters: [Letter]) -> Text {
  claim result.bytes == letters

  var text = ""
  for letter in letters { text.push(letter) }
  text
}

// These are runs of amino acids' letters too, so only `delins` shows that the letters are meant.
const instructions: List<Text> = ["DEL", "INS"]

const three_letter_codes: List<Text> = [
  "ALA", "ARG", "ASN", "ASP", "CYS", "GLN", "GLY", "HIS", "ILE",
  "LYS", "MET", "PHE", "SER", "TER", "THR", "TRP", "TYR", "VAL",
]

fn looks_like_a_word(replacement: [u8]) -> Bool {
  instructions.any(word => replacement.starts_with(word))
    or three_letter_codes.any(code => replacement == code.bytes)
}

pub type Flaw = not_an_edit | needs_delins

pub fn parse(word: [u8]) -> (Position, Edit) {
  first = word.first() else fail Flaw.not_an_edit
  letter = Letter.of(first) else fail Flaw.not_an_edit
  end = 1 + position_end(word[1..])
  position = positions.parse(word[1..end]) else fail Flaw.not_an_edit
  (position, Edit { letter, replacement: parse_replacement(word[end..]) })
}

// A small letter after the number is part of the position, unless it begins `del` or `delins`. So
// A2del deletes position 2, and A2ddel deletes 2d.
fn position_end(text: [u8]) -> Size {
  claim result <= text.size

  end = positions.number_end(text)
  is_lettered = text.get(end) is some('a'..='z') and not text[end..].starts_with("del")
  if is_lettered { end + 1 } else { end }
}

fn parse_replacement(text: [u8]) -> List<Letter> {
  // No letter is lost or added, and a word is taken for letters only after `delins`.
  claim if succeeds {
    if result.is_empty() {
      text == "del".bytes
    } else {
      text == "delins".bytes + result or (text == result and not looks_like_a_word(result))
    }
  }

  if text == "del".bytes { return [] }
  if looks_like_a_word(text) { fail Flaw.needs_delins }

  letters = parse_letters(text.strip_prefix("delins") else text) else fail Flaw.not_an_edit
  if letters.is_empty() { fail Flaw.not_an_edit }
  letters
}

pub fn shorthand(position: Position, change: Edit) -> Text {
  "{Char(change.letter)}{position}{replacement_text(change.replacement)}"
}

fn replacement_text(replacement: [Letter]) -> Text {
  // Whatever is printed is accepted, and means the same letters.
  claim parse_replacement(result) returns letters and letters == replacement

  if replacement.is_empty() { return "del" }
  plain = letters_text(replacement)
  if looks_like_a_word(plain) { "delins" + plain } else { plain }
}

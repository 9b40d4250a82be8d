import ./edits { Edits, Letter }

pub fn letters(text: Str) -> List<Letter> { edits.parse_letters(text) else panic("bad letters") }

pub fn note(words: Str) -> Edits {
  Map.of_pairs(words.words().map(word => edits.parse(word) else panic("bad edit")))
}

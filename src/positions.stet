// What a letter's place in a sequence is called, as in 2, -1 or 2a.

type Number = Int where it != 0
type Suffix = u8 where it is 0 | 'a'..='z'

const unlettered: Suffix = 0

// They run -1, 1, 2, 2a, 2b, 3.
pub data Position { number: Number, suffix: Suffix = unlettered }

Position is Ordered

Position is Shown {
  fn text(self) -> Text {
    if @suffix == unlettered { "{@number}" } else { "{@number}{Char(@suffix)}" }
  }
}

// The position of the letter at this index, counting 1, 2, 3.
pub fn Position.of_index(at: Size) -> Position { Position { number: at + 1 } }

// The index that counting 1, 2, 3 gives this position, if that count ever reaches it.
pub fn Position.index(self) -> Int? {
  if @number >= 1 and @suffix == unlettered { @number - 1 } else { none }
}

const digits = ascii_set("0123456789")

// Where the number that `text` begins with ends.
pub fn number_end(text: [u8]) -> Size {
  claim result <= text.size

  text.skip(if text.starts_with("-") { 1 } else { 0 }, digits)
}

pub fn parse(text: [u8]) -> Position? {
  end = number_end(text)
  number = try Number.of(try text[..end].to_int())
  match text[end..] {
    [] => Position { number }
    [suffix] if suffix is 'a'..='z' => Position { number, suffix }
    else => none
  }
}

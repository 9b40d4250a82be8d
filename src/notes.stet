// What a note says. It gives either an original, or a variant as a parent and some edits.
import ./edits { Edits, Letter }
import ./positions { Position, are_rising }

// What a note's positions count from.
pub type Numbering = original | parent

// `stated` is the numbering that the note says it uses.
pub data Recipe { parent: Text, edits: Edits, stated: Numbering? }

// An original's letters, and the positions that its line declares for them.
pub type Sequence {
  pub readonly letters: List<Letter>,
  pub readonly declared: List<Position>?,
  pub readonly is_always_numbered: Bool,  // Notes count from it unless they say otherwise.
}
  claim @letters.size > 0
  claim if @declared is some(list) { list.size == @letters.size and are_rising(list) }

pub fn Sequence.new(
  take letters: List<Letter>,
  take declared: List<Position>? = none,
  is_always_numbered: Bool = false,
) -> Sequence {
  proved require letters.size > 0
  proved require if declared is some(list) { list.size == letters.size and are_rising(list) }

  Sequence { letters, declared, is_always_numbered }
}

// The position of an original's letter.
pub fn Sequence.position(self, at: Size) -> Position {
  require at < @letters.size

  if @declared is some(list) { list[at] } else { Position.of_index(at) }
}

pub type Body = original(Sequence) | variant(Recipe)
pub data Note { name: Text, body: Body }

pub spec fn has_unique_names(all_notes: [Note]) -> Bool {
  every later in 0..all_notes.size {
    every earlier in 0..later { all_notes[earlier].name != all_notes[later].name }
  }
}

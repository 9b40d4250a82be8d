// A sequence whose letters remember their positions in the original, and how a note edits one.
part proofs/chains

import ./edits { Edit, Edits, Letter }
import ./notes { Numbering, Sequence }
import ./positions { Position }

// `origin` is the position in the original, which an inserted letter doesn't have.
pub data Residue { letter: Letter, origin: Position? }

pub type Chain { pub readonly residues: List<Residue> }
  claim is_in_order(@residues)

// Letters never pass each other, and no two share a position.
pub spec fn is_in_order(residues: [Residue]) -> Bool {
  every later in 0..residues.size {
    every earlier in 0..later { precedes(residues[earlier], residues[later]) }
  }
}

pub spec fn precedes(earlier: Residue, later: Residue) -> Bool {
  if earlier.origin is some(low) and later.origin is some(high) { low < high } else { true }
}

// An edit claims a letter that isn't there. `found` is none if there's no such position.
pub data Misfit { position: Position, claimed: Letter, found: Letter? }

pub fn Chain.of_original(original: Sequence) -> Chain {
  claim result.is_original(original)

  Chain {
    residues: List.filled_by(original.letters.size, at => Residue {
      letter: original.letters[at],
      origin: original.position(at),
    }),
  }
}

// Whether this is the original itself: its letters, at their declared positions or else at 1, 2, 3.
pub spec fn Chain.is_original(self, original: Sequence) -> Bool {
  @letters() == original.letters and every at, residue in @residues {
    if original.declared is some(list) {
      residue.origin == list.get(at)
    } else {
      residue.origin == Position { number: at + 1 }
    }
  }
}

pub fn Chain.letters(self) -> List<Letter> { letters_of(@residues) }

fn letters_of(residues: [Residue]) -> List<Letter> { residues.map(residue => residue.letter) }

fn position_of(residue: Residue, at: Size, numbering: Numbering) -> Position? {
  match numbering {
    :original => residue.origin
    :parent => Position.of_index(at)
  }
}

pub fn Chain.letter_at(self, position: Position, numbering: Numbering) -> Letter? {
  claim every letter: Letter { (result == letter) == @has(letter, position, numbering) }

  match numbering {
    :original => @residues.first_where(residue => residue.origin == position)?.letter
    :parent => @residues.get(try position.index())?.letter
  }
}

pub spec fn Chain.has(self, letter: Letter, position: Position, numbering: Numbering) -> Bool {
  match numbering {
    :original => any residue in @residues {
      residue.origin == position and residue.letter == letter
    }
    :parent =>
      position.index() is some(at) and at < @residues.size and @residues[at].letter == letter
  }
}

pub spec fn Chain.fits(self, edits: Edits, numbering: Numbering) -> Bool {
  every position, change in edits { @has(change.letter, position, numbering) }
}

// The letters of `chain`, with each one that the note names exchanged for its replacement.
pub spec fn edited(chain: [Residue], edits: Edits, numbering: Numbering) -> [Letter] {
  last = chain.last() else return []
  before = edited(chain[..chain.size - 1], edits, numbering)
  if edit_to(last, chain.size, edits, numbering) is some(change) {
    before + change.replacement
  } else {
    before + [last.letter]
  }
}

// What `edited` gives, but with each letter's position in the original.
pub spec fn tracked(chain: [Residue], edits: Edits, numbering: Numbering) -> [Residue] {
  claim result.map(residue => residue.letter) == edited(chain, edits, numbering)

  last = chain.last() else return []
  before = tracked(chain[..chain.size - 1], edits, numbering)
  if edit_to(last, chain.size, edits, numbering) is some(change) {
    before + successors(last, change.replacement)
  } else {
    before + [last]
  }
}

// The edit that a note makes to the residue at `place` in its chain, counting from 1.
pub spec fn edit_to(residue: Residue, place: Int, edits: Edits, numbering: Numbering) -> Edit? {
  match numbering {
    :original => edits.get(try residue.origin)
    :parent => if 1 <= place <= Int.max_value() {
      edits.get(Position { number: place })
    } else {
      none
    }
  }
}

pub spec fn successors(residue: Residue, replacement: [Letter]) -> [Residue] {
  range_list(0, replacement.size).map(at => Residue {
    letter: replacement[at],
    origin: if is_heir(residue.letter, replacement, at) { residue.origin } else { none },
  })
}

// A position goes to the first copy of its letter, or to the first new letter if there's no copy.
pub spec fn is_heir(letter: Letter, replacement: [Letter], at: Int) -> Bool {
  if replacement.has(letter) {
    replacement.get(at) == letter and every earlier in 0..at { replacement[earlier] != letter }
  } else {
    at == 0
  }
}

// Makes all of a note's edits, or fails with the first Misfit.
pub fn Chain.apply(self, edits: Edits, numbering: Numbering) -> Chain {
  claim succeeds == @fits(edits, numbering)
  claim if succeeds { result.letters() == edited(@residues, edits, numbering) }
  claim if succeeds { result.residues == tracked(@residues, edits, numbering) }

  // The reason that's given for a misfit is true.
  claim if fails Misfit(misfit) {
    edits.get(misfit.position)?.letter == misfit.claimed
      and misfit.found == @letter_at(misfit.position, numbering)
      and misfit.found != misfit.claimed
  }

  // A letter that the note doesn't name keeps its position in the original.
  claim if succeeds {
    every at, residue in @residues {
      if edit_to(residue, at + 1, edits, numbering) is none { result.residues.has(residue) }
    }
  }

  // No position is made up, so one that was deleted never comes back.
  claim if succeeds {
    every residue in result.residues {
      residue.origin is none or any source in @residues { source.origin == residue.origin }
    }
  }

  for position, change in edits {
    found = @letter_at(position, numbering)
    if found != change.letter { fail Misfit { position, claimed: change.letter, found } }
  }

  var child = List<Residue>()
  child.reserve(@residues.size)
  for at, residue in @residues {
    invariant child == tracked(@residues[..at], edits, numbering)
    invariant every done in child {
      every later in at..@residues.size { precedes(done, @residues[later]) }
    }

    if position_of(residue, at, numbering) is some(position)
        and edits.get(position) is some(change) {
      // The first loop found the claimed letter at this position, and no other residue has it.
      prove @has(change.letter, position, numbering)
      child.append(replacement_of(residue, change))
    } else {
      child.push(residue)
    }
  }

  Chain { residues: child }
}

// The position stays with the letter if the replacement has it, so M1GGM inserts before the M.
// Otherwise it goes to the first new letter.
fn replacement_of(residue: Residue, change: Edit) -> List<Residue> {
  // No edit is ever made to a letter other than the one that it claims.
  proved require residue.letter == change.letter
  claim is_in_order(result)
  claim every part in result { part.origin is none or part.origin == residue.origin }
  claim letters_of(result) == change.replacement
  claim result == successors(residue, change.replacement)

  heir = change.replacement.find(residue.letter) else 0
  List.filled_by(change.replacement.size, at => Residue {
    letter: change.replacement[at],
    origin: if at == heir { residue.origin } else { none },
  })
}

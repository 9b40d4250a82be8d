// Restates all that a variant has inherited as one note, numbered from the original.
part proofs/changes

import ./chains { Chain, Residue, edited }
import ./edits { Edit, Edits }
import ./notes { Sequence }
import ./positions { Position }

// Cuts the variant into one piece for each position of the original, and returns an edit for each
// piece that isn't just the original's letter, in order.
pub fn since(original: Chain, variant: Chain) -> Edits {
  require original.residues.size > 0
  claim original.fits(result, :original)
  claim edited(original.residues, result, :original) == variant.letters()
  claim every _, change in result { change.replacement != [change.letter] }

  letters = variant.letters()
  var changes: Edits = Map(), start: Size = 0
  for at, residue in original.residues {
    invariant start <= letters.size and (at < original.residues.size or start == letters.size)
    invariant every done, _ in changes {
      any residue in original.residues[..at] { residue.origin == done }
    }

    invariant edited(original.residues[..at], changes, :original) == letters[..start]

    position = residue.origin else panic("every letter of an original has a position")
    end = if at + 1 == original.residues.size {
      letters.size
    } else {
      piece_end(variant.residues, start, position)
    }

    piece = letters[start..end]
    if piece != [residue.letter] {
      spec before = changes
      changes[position] = Edit { letter: residue.letter, replacement: piece }
      proof later_edits_are_ignored(original.residues[..at], before, changes)
    }

    start = end
  }

  changes
}

// Printed changes can be used as a note. `since` claims that only for one that's marked
// `(original)`. This is why a note on an unnumbered original needs no mark: it reads the same both
// ways.
pub proof fn numberings_agree_on_unnumbered(chain: Chain, original: Sequence, edits: Edits) {
  require chain.is_original(original), original.declared is none
  claim chain.fits(edits, :original) == chain.fits(edits, :parent)
  claim edited(chain.residues, edits, :original) == edited(chain.residues, edits, :parent)
}

// A position's piece runs up to the next letter that comes from later in the original, so inserted
// letters go with the surviving position before them.
fn piece_end(residues: [Residue], start: Size, position: Position) -> Size {
  require start <= residues.size
  claim start <= result <= residues.size

  length =
    residues[start..].find_where(residue => residue.origin is some(origin) and origin > position)
  if length is some(found) { start + found } else { residues.size }
}

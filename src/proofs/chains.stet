// Why a note that leaves no letter in one numbering leaves none in the other.
part of chains

// A note that deletes every letter has a deletion for each, so it also deletes every letter of any
// other chain of that length that it fits, in either numbering.
pub proof fn emptying_needs_no_numbering(
  edits: Edits,
  a: Chain,
  in_a: Numbering,
  b: Chain,
  in_b: Numbering,
) {
  require a.residues.size == b.residues.size, a.fits(edits, in_a), b.fits(edits, in_b)
  require edited(a.residues, edits, in_a).size == 0
  claim edited(b.residues, edits, in_b).size == 0

  empty_means_all_deleted(a.residues, edits, in_a)
  empty_means_all_deleted(b.residues, edits, in_b)
  prove every _, change in edits { change.replacement.size == 0 }

  // The note has at least as many edits as `a` has letters, and each is to another letter of `b`.
  named = edits.keys().map(position => some(position))
  of_a = positions_in(a, in_a)
  of_b = positions_in(b, in_b)
  prove every position in of_a { named.has(position) }
  pigeonhole(of_a, position => position, named)
  pigeonhole(edits.keys(), position => some(position), of_b)
}

spec fn positions_in(chain: Chain, numbering: Numbering) -> [Position?] {
  claim result.size == chain.residues.size
  claim every at, residue in chain.residues { result[at] == position_of(residue, at, numbering) }

  range_list(0, chain.residues.size).map(at => position_of(chain.residues[at], at, numbering))
}

proof fn empty_means_all_deleted(chain: [Residue], edits: Edits, numbering: Numbering) {
  claim (edited(chain, edits, numbering).size == 0) == every at, residue in chain {
    edit_to(residue, at + 1, edits, numbering) is some(change) and change.replacement.size == 0
  }

  if chain.size > 0 {
    empty_means_all_deleted(chain[..chain.size - 1], edits, numbering)
  }
}

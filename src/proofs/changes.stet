// Why adding a change leaves the pieces before it as they were.
part of changes

proof fn later_edits_are_ignored(residues: [Residue], fewer: Edits, more: Edits) {
  require every residue in residues {
    if residue.origin is some(origin) { fewer.get(origin) == more.get(origin) }
  }

  claim edited(residues, fewer, :original) == edited(residues, more, :original)

  if residues.size > 0 {
    later_edits_are_ignored(residues[..residues.size - 1], fewer, more)
  }
}

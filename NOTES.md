# Notes

## Rules that must always hold
1. An edit is applied only when the letter that it claims to replace is really there. A note is
   applied whole or not at all, and the letters that it doesn't name stay as they were.
2. If both numberings fit but give different sequences, the variant is marked ambiguous. The reader
   never guesses, for that variant or for one that descends from it.
3. Variants are called duplicates only when their full sequences match exactly, and no such pair is
   missed.
4. The changes printed for a variant are numbered from the original. Written as a note on that
   original, they're accepted and give exactly that variant's sequence. For a numbered original,
   that note is marked `(original)`.
5. On simple substitutions, the command gives the same answers as the old Python reader, in every
   file that's well formed by the rules here and in README.md. It refuses no such file. A numbered
   original and its descendants are beyond the old reader, and so is a negative or lettered position.
6. No variant goes missing. However many histories its lineage has, each one is reported with its
   sequence, or with why it has none.
7. An original's letters are never dropped. Only white space is skipped, and any other character
   before its list of positions that isn't one of the twenty letters makes the line malformed.
8. An original's declared positions rise strictly, and there's exactly one for each letter. Any
   other list makes the line malformed, however large its range.
9. Numbering only renames positions. If every note states its numbering, then numbering the original,
   and renaming the positions in its `(original)` notes to match, changes no variant's outcome or
   sequence, and only renames the positions in its listed changes.
10. Under an original that's `(always numbered …)`, a descendant's note that states no numbering is
    read exactly as if it ended with `(original)`, wherever the two stand in the file.
11. A parent may stand on any line. Reordering the lines of a well-formed file changes nothing in
    what `read` prints but the order of its paragraphs and of its duplicates.
12. A variant is orphaned only when no line has its parent's name.
13. Whether a file is refused doesn't depend on the order of its lines.
14. Every sequence that `read` prints has at least one letter.

## Other rules that a user would notice
- The note format is the one in README.md. What only the old reader takes is refused: letters such as
  X, names such as Δ1, no-break spaces, a reused name, an original that spells another line's name and
  a position that's edited twice.
- If both numberings give one sequence, as when one A of AAA is deleted, both histories are kept. A
  descendant whose sequence depends on the choice is ambiguous.
- Notes that name each other in a circle, as `A = B` and `B = A` or `C = C` do, are blocked, with the
  usual `its parent B has no sequence`.
- A child never settles an ambiguous parent. It's blocked until that parent has a sequence.
- A child may settle which of two equal letters went, for itself and its descendants. Siblings don't
  constrain each other. If V2 lost A4 or A5, one child may edit A4 and another A5.
- A claimed letter is checked against the parent alone, in either numbering. After A4G, a child
  writes G4S.
- An inserted letter has no position in the original, so only a note that counts from the parent can
  edit it. That includes a letter that was deleted and later inserted again, and one that fills a gap
  in the declared positions.
- An edit's position stays with the first copy of the claimed letter in its replacement, or else
  goes to the replacement's first letter. It's the same with `delins`.
- A note that states its numbering is read only that way, even if only the other would fit.
- Too many histories block every child, even one that's marked `(parent)` or has no edits. The
  positions that a descendant names count even if it ends up with no sequence.
- In a list of changes, inserted letters go with the surviving position before them, or with
  the original's first position if there's none.
- Changes follow a variant's history, so duplicates may list different ones. If a note gives the
  same sequence both ways, the changes are those from counting from the original. If that leaves a
  choice, the same goes for its parent's note, and so on up. An ambiguous variant's sequences are
  listed in that order too.
- A file may have several originals. Duplicates are found across all of them, whatever their
  numbers, and an original can be one. A variant with no sequence is nobody's duplicate.
- `read` prints its paragraphs in the file's order. The names on a `duplicates:` line are in that
  order too, and those lines are in the order of their first names.
- `NAME = PARENT`, with no edits, is the parent under another name. That's also the note for
  changes that are printed as `none`.
- A variant whose note fits and leaves no letter is empty, even if only one numbering fits. It has no
  sequence, so its children are blocked and `read` exits with 1. A note that doesn't fit is mismatched.
- Names are case-sensitive, and made of ASCII letters, digits, `_`, `-` and `.`.
- Spaces and tabs may stand around any part of a line, and between an original's letters. So may a
  stray CR or form feed, except between a variant's first `+` and the end of its note, or in a list
  of positions. A file may begin with a byte-order mark, which belongs to the file and not to its
  first line.
- A list of positions comes last on its line, and only once. It opens with exactly `(numbered` or
  `(always numbered`, and then a space or a tab. A range has no spaces inside it, and no item is
  empty, so a stray comma is malformed.
- A lettered position comes after its number below 1 too, so they run -2, -2a, -1, -1a, 1.
- An original needs at least one letter, and a `+` after the parent needs at least one edit. Extra
  separators are ignored. A stated numbering comes last, and only once.
- A position may have leading zeros, but no `+`. One above 9,223,372,036,854,775,807 or below
  -9,223,372,036,854,775,808 is malformed.
- A malformed line, a reused name, an original that spells another line's name or a position that's
  edited twice in one note refuses the whole file, and each such line is listed, in order. A malformed
  line doesn't take a name, so nothing reuses or spells it.
- An original that spells another line's name is refused even if it has a list of positions. It still
  takes its own name. If that one is reused too, the line gets both messages.
- A file that isn't UTF-8 is refused with just the lines that aren't, in order. Its other mistakes
  are listed only once those are mended.
- Lines end with LF or CR LF. A comment that runs on past any other line break (a lone CR, a
  vertical tab, a form feed, U+0085, U+2028 or U+2029) is malformed, since it could hide a note.
- An error value counts only in capitals, as README.md lists it. Its line's message quotes it, whatever
  else is wrong with that line.
- The old Python reader finds a parent on any line too.
- `compare` takes about as long with tabs or spaces as with commas, wherever they stand in a line.
- `compare` counts originals too, and counts a note that both readers refuse as the same.

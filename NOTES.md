# Notes

## Rules that must always hold
1. An edit is applied only when the letter that it claims to replace is really there. A note is
   applied whole or not at all, and the letters that it doesn't name stay as they were.
2. If both numberings fit but give different sequences, the variant is marked ambiguous. The reader
   never guesses, for that variant or for one that descends from it.
3. Variants are called duplicates only when their full sequences match exactly, and no such pair is
   missed.
4. The changes printed for a variant are numbered from the original. Written as a note on that
   original, they're accepted and give exactly that variant's sequence. For a numbered original,
   that note is marked `(original)`.
5. On simple substitutions, the command gives the same answers as the old Python reader, in every
   file that's well formed by the rules here and in README.md. It refuses no such file. A numbered
   original and its descendants are beyond the old reader, and so is a negative or lettered position.
6. No variant goes missing. However many histories its lineage has, each one is reported with its
   sequence, or with why it has none. Every sequence that's printed has at least one letter.
7. An original's letters are never dropped. Only white space is skipped, and any other character
   before its list of positions that isn't one of the twenty letters makes the line malformed.
8. An original's declared positions rise strictly, and there's exactly one for each letter. Any
   other list makes the line malformed, however large its range.
9. Numbering only renames positions. If every note states its numbering, then numbering the original,
   and renaming the positions in its `(original)` notes to match, changes no variant's outcome or
   sequence, and only renames the positions in its listed changes.
10. Under an original that's `(always numbered …)`, a descendant's note that states no numbering is
    read exactly as if it ended with `(original)`.
11. The order of the lines decides nothing. A parent may stand on any line, so a variant is orphaned
    only when no line has its parent's name. Reordering a file changes neither whether it's refused,
    nor anything in its report but the order of the paragraphs and of the duplicates.

## Other rules that a user would notice
### What a note means
- `NAME = PARENT`, with no edits, is the parent under another name. That's also the note for
  changes that are printed as `none`.
- An inserted letter has no position in the original, so only a note that counts from the parent can
  edit it. That includes a letter that was deleted and later inserted again, and one that fills a gap
  in the declared positions. `delins` hands on a position just as any other replacement does.
- A child never settles an ambiguous parent. But it may settle which of two equal letters went, for
  itself and its descendants. Siblings don't constrain each other, so if V2 lost A4 or A5, one child
  may edit A4 and another A5.
- A variant is empty even if its note fits in only one numbering. If it fits in neither, the variant
  is mismatched, whatever the note would delete.
- Too many histories block every child, even one that's marked `(parent)` or has no edits. The
  positions that a descendant names count even if it ends up with no sequence.

### What's printed
- In a list of changes, inserted letters go with the surviving position before them, or with
  the original's first position if there's none.
- Changes follow a variant's history, so duplicates may list different ones. If a note gives the
  same sequence both ways, the changes are those from counting from the original. If that leaves a
  choice, the same goes for its parent's note, and so on up. An ambiguous variant's sequences are
  listed in that order too.
- A file may have several originals. Duplicates are found across all of them, whatever their
  numbers, and an original can be one. `duplicates:` lines are in the order of their first names.
- `compare` counts originals too, and counts a note that both readers refuse as the same.

### What's well formed
- Names are case-sensitive, and made of ASCII letters, digits, `_`, `-` and `.`.
- Spaces and tabs may stand around any part of a line, and between an original's letters. So may a
  stray CR or form feed, except between a variant's first `+` and the end of its note, or in a list
  of positions. A no-break space isn't white space. A file may begin with a byte-order mark, which
  belongs to the file and not to its first line.
- Lines end with LF or CR LF. A comment that runs on past any other line break (a lone CR, a
  vertical tab, a form feed, U+0085, U+2028 or U+2029) is malformed, since it could hide a note.
- An original needs at least one letter, and a `+` after the parent needs at least one edit. Extra
  separators are ignored. No position is edited twice in one note. A stated numbering comes last, and
  only once.
- A list of positions comes last on its line, and only once. It opens with exactly `(numbered` or
  `(always numbered`, and then a space or a tab. A range has no spaces inside it, and no item is
  empty, so a stray comma is malformed.
- A position may have leading zeros, but no `+`. One above 9,223,372,036,854,775,807 or below
  -9,223,372,036,854,775,808 is malformed. A lettered position comes after its number below 1 too, so
  they run -2, -2a, -1, -1a, 1.

### How a file is refused
- One bad line refuses the whole file, and the bad lines are listed in order. But a file that isn't
  UTF-8 has its other mistakes listed only once that's mended.
- A malformed line doesn't take a name, so nothing reuses or spells it.
- An original that spells another line's name is refused even if it has a list of positions. It still
  takes its own name. If that one is reused too, the line gets both messages.
- An error value counts only in capitals, as README.md lists it. Its line's message quotes it, whatever
  else is wrong with that line.

# Enzyme variant shorthand reader

`variants` reads notes that describe each variant of an enzyme as a parent and a few edits. It works
out whether each note counts positions from the original or from the parent, and follows them
through insertions and deletions. It prints every full sequence, its changes numbered from the
original, and the variants that are secretly identical. It replaces the reader in
python/variant_notes.py, which only knows substitutions.

## Running it
Building needs Python 3.11 or later and a C compiler. Keep the files in out/ together.

    stet release -o out/variants

    out/variants read notes.txt       # sequences, changes and duplicates; - is standard input
    out/variants compare notes.txt    # checks the substitution-only cases against the Python reader
    out/variants sample --seed 7 --length 40 --count 10    # the Python writer makes up some notes

Given this notes.txt:

    WT: MKTAAYW
    V1 = WT + K2del
    V2 = V1 + Y6F    # counts from the original
    V3 = V1 + Y5F    # counts from V1
    V4 = V1 + A4G    # could be either

`read` prints:

    WT: original
      sequence: MKTAAYW

    V1: resolved, counting from the original or the parent
      changes from WT: K2del
      sequence: MTAAYW

    V2: resolved, counting from the original
      changes from WT: K2del Y6F
      sequence: MTAAFW

    V3: resolved, counting from the parent
      changes from WT: K2del Y6F
      sequence: MTAAFW

    V4: ambiguous
      counting from the original
        changes from WT: K2del A4G
        sequence: MTGAYW
      counting from the parent
        changes from WT: K2del A5G
        sequence: MTAGYW

    duplicates: V2 V3

To settle V4, end its note with `(original)` or `(parent)`. If several sequences count the same way,
the doubt is in an ancestor's insertion or deletion, so state that note's numbering too.

| A variant is | When |
|-|-|
| resolved | Its note fits, and every way that fits gives the same sequence, of at least one letter. |
| ambiguous | Its note fits in ways that give different sequences. |
| empty | Its note fits, and deletes every letter. It has no sequence, so it's nobody's duplicate. |
| mismatched | No way to read its note finds all the letters that it claims. |
| blocked | Its parent has no sequence, or has more than 256 histories (see below). |
| orphaned | No line has its parent's name. |

A parent may stand on any line, so the file can be sorted in any way. Paragraphs and duplicates are
printed in the file's order. Notes that name each other in a circle, as `A = B` and `B = A` do, never
reach an original, so they're all blocked.

A note that inserts or deletes among equal letters may give the same sequence in both numberings.
Its variant then has two *histories*, and each such note in a lineage can double them. Two histories
count as different only if they disagree on where an original position is, or whether it survives,
and a descendant's note that isn't marked `(parent)` names that position. The limit is 256. A variant
with more is still resolved, but its children are blocked until you state the numbering in its lineage.

The exit code is 1 if `read` leaves a variant without a sequence or `compare` finds a difference, 2
if the notes or the options can't be read, and 3 if output was lost or Python gave no usable answer.

## Writing notes
Notes have to be UTF-8, even in comments. Any other file is refused, with a list of the lines that aren't.

A line is an original, `NAME: SEQUENCE`, or a variant, `NAME = PARENT + EDITS`. `#` starts a comment,
but not directly after a parent's name, so `V2 = V1#2 + T3S` is malformed. So is a line whose first `#`
begins a spreadsheet's error value, whatever follows: `#N/A`, `#REF!`, `#VALUE!`, `#NAME?`, `#DIV/0!`,
`#NUM!` or `#NULL!`. **Any other `#` that starts a comment hides the rest of its line,** as in
`K2R#2 T3S`, which loses T3S with no warning.

A file is refused if two lines have one name, or if an original's letters spell the name of another
line, earlier or later. So `V2: WT`, a slip for `V2 = WT`, doesn't make a new enzyme. An original may
spell its own name, as in `RGD: RGD`.

Sequences use the capital letters of the twenty standard amino acids, and positions start at 1
unless the original declares its own (see below). Edits are separated by spaces, commas, `/` or `+`.

| Edit | Meaning |
|-|-|
| `K2R` | The K at position 2 becomes R. |
| `K2del` | It's deleted. |
| `K2KGG` | GG is inserted after it. |
| `K2GGK` | GG is inserted before it. |
| `K2RGG` | It becomes R, and GG is inserted after that. |
| `K2delinsDEL` | It becomes D, E and L. Any one or more letters may follow `delins`. |

All the edits in a note use one numbering and are made at once, so they don't shift each other.

An edit claims the letter that its parent has, even if it counts from the original. So after A3G,
write G3S. **A3S after A3G can edit another A with no warning,** if one is at position 3 counting from
the parent. Ending the note with `(original)` exposes this, since it's then mismatched.

`K2DEL` and `A4GLY` are malformed, since they could be words or letters. That goes for any
replacement that begins with DEL or INS, or is exactly ALA, ARG, ASN, ASP, CYS, GLN, GLY, HIS, ILE,
LYS, MET, PHE, SER, TER, THR, TRP, TYR or VAL. If you mean the letters, use `delins`. Lists of
changes and `sample` use it just for those.

### Declaring an original's positions
An original's line may end with a list of its letters' positions:

    WT: MKTAAYW (numbered -2..2, 2a, 5..6)

Here M is -2, K is -1, T is 1, the A's are 2 and 2a, Y is 5 and W is 6. A position is a whole number
other than 0, with at most one small letter after it. They run 2, 2a, 2b, 3, and any may be left out.
Each item is a position, or a range of unlettered ones, which includes both ends and skips 0. The
positions have to rise, with exactly one for each letter. `read` prints the list under the original,
with each range as long as it can be.

An edit may name any position, as in `K-1R`, `A2aG` or `A2adel`. `A2del` deletes position 2, and
`A2ddel` deletes 2d. Counting from the original uses the declared positions, and so do lists of
changes. To use such a list as a note, end it with `(original)`.

Counting from the parent is still 1, 2, 3, even when the parent is the original, so **an original's
own child can be ambiguous, or fit only by that count.** If your notes use the declared positions,
write `(always numbered …)`. Every descendant's note that states no numbering is then read as if it
ended with `(original)`. One that's marked `(parent)` still counts from its parent.

`compare` counts a numbered original and its descendants as beyond the old reader, like any note with a
negative or lettered position.

## What's proved, and what's only tested
The proofs cover how sequences are worked out from the notes. **Reading each edit from the file, and
printing the answers, are only tested.** No proof rules out a crash or running out of memory.

A *history* of a variant is a choice of numbering for each note from its original down to it, such
that all those notes fit. A note that states its numbering, or gets one from `always numbered`, has
no other choice. A mistaken note that happens to fit still counts, as with A3S above.

Proved, for one note and its parent, in either numbering:
- The note is applied exactly when every letter that it claims is there, and it changes only the
  letters that it names. If it doesn't fit, the edit that's blamed claims a letter that isn't there.
- Every other letter keeps its position in the original. An edited letter's position goes to the
  first copy of it in the replacement, or else to the first new letter. No position is made up.

Proved, for a whole file of notes, however many generations it has:
- Each note gets one outcome, in the file's order. A variant is orphaned exactly when no line has its
  parent's name, and blocked exactly when that parent has no sequence or too many histories.
- A note that's in a circle, or descends from one, is blocked, and no circle is followed forever.
- A variant that's neither orphaned nor blocked gets exactly the sequences that its histories give,
  with the numberings that give each. It's resolved if there's one sequence, ambiguous if there are
  more, and mismatched if there's none. So the reader never picks one of several possible sequences.
  But if a history leaves no letter, they all do, and the variant is empty and has no sequence.
- Every sequence has at least one letter, even each of an ambiguous variant's.
- Each of a variant's sequences is what the note makes of its parent's sequence.
- Each comes with the name of its own original, and a list of changes that turns that original into
  the sequence. The list counts by the original's declared positions, or else 1, 2, 3.
- If each note in a lineage states its numbering, you can declare positions for its original and
  rewrite its `(original)` notes to match. No variant's kind of outcome or sequence changes.
- Reordering the notes changes no variant's kind of outcome, its sequences, the numberings that give
  each, or why it's blocked or orphaned.
- Variants are grouped as duplicates only if their whole sequences are known and equal. Every such
  pair is in a group, and no sequence has two groups.

Proved, on the way in and out:
- A file is taken as text, unchanged, exactly when it's UTF-8. Otherwise at least one line is listed,
  and a line is listed exactly when it isn't UTF-8.
- No line is skipped, unless it's blank or just a comment. Either each line becomes one note, in
  order, under the name that's written there, or the whole file is refused. A refusal lists exactly
  the lines that couldn't be read, that reuse a name, or whose original spells another line's name.
- Whether a file's lines are refused doesn't depend on their order.
- An accepted original has every letter that's written before its comment, in order.
- Its declared positions rise strictly, there's one for each letter, and they're exactly those that
  its list's items cover. If each item can be read, the list is refused only for its order or its count.
- Nothing before an accepted variant's comment is ignored. It all becomes the parent's name, the
  edits or the stated numbering, and each word among the edits becomes one edit.
- Taken alone, a name or a sequence is accepted exactly when it isn't empty and has only the
  characters that are allowed.
- The report of `read` has a paragraph for each variant, in order, headed by its name.
- Given the old reader's answers, `compare` finds exactly the variants on which the two differ, and
  skips only those that the old reader says are beyond it.

Only tested:
- That each edit, and each item in a list of positions, is read as it's written.
- That a well-formed line is accepted, and that some malformed ones aren't: a replacement that looks
  like a word, a `#` after a parent's name, a spreadsheet's error value, a badly laid out list, or a
  comment that could hide a note.
- That a refused file's lines are listed in order, and what their messages say.
- That the printed sequences, changes, reasons, positions and duplicates are the ones that were
  worked out, and that printed changes can be used as a note. For those, it's proved only that a
  replacement, taken alone, is spelled so that it reads back as the same letters.
- That each change is listed at the position that was edited, since other lists can give the same
  sequence. This is compared with a model that tries every history, and so is the order of the
  changes and of an ambiguous variant's sequences.
- That declaring positions only renames those in the listed changes.
- Which reasons a mismatched variant is given, and that `duplicates:` lines come in the file's order.
- That reordering the lines changes nothing else in a paragraph: its changes, the order of its
  sequences or the reasons for a mismatch.
- That the limit on histories is 256, and that their memory is freed when no child needs them.
- The exit codes, and that each command passes its file through the proved steps.
- That long runs of tabs or spaces don't slow `compare` down.
- That the two readers do agree on substitutions in every well-formed file, and all of the Python.

## Time and memory
`read` takes about a second and 450 MB for 100,000 variants of 275 letters. Two kinds of file cost far
more, and if memory runs out there's no report. Notes are read from the top, except that a variant's
ancestors are read just before it if they stand further down.
- In that enzyme, a variant with 256 histories takes about 2 ms for each child, and holds 0.8 MB until
  its last child has been read. So a thousand of them that all have children further down take 800 MB.
- A single line of 10,000 generations that each name a different position takes 2 GB or more.

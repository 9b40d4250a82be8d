# Enzyme variant shorthand reader

`variants` reads notes that describe each variant of an enzyme as a parent and a few edits. It works
out whether each note counts positions from the original or from the parent, and follows them
through insertions and deletions. It prints every full sequence, its changes numbered from the
original, and the variants that are secretly identical. It replaces the reader in
python/variant_notes.py, which only knows substitutions.

## Running it
Building needs Python 3.11 or later and a C compiler. Keep the files in out/ together.

    stet release -o out/variants

    out/variants read notes.txt       # sequences, changes and duplicates; - is standard input
    out/variants compare notes.txt    # checks the substitution-only cases against the Python reader
    out/variants sample --seed 7 --length 40 --count 10    # the Python writer makes up some notes

Given this notes.txt:

    WT: MKTAAYW
    V1 = WT + K2del
    V2 = V1 + Y6F    # counts from the original
    V3 = V1 + Y5F    # counts from V1
    V4 = V1 + A4G    # could be either

`read` prints:

    WT: original
      sequence: MKTAAYW

    V1: resolved, counting from the original or the parent
      changes from WT: K2del
      sequence: MTAAYW

    V2: resolved, counting from the original
      changes from WT: K2del Y6F
      sequence: MTAAFW

    V3: resolved, counting from the parent
      changes from WT: K2del Y6F
      sequence: MTAAFW

    V4: ambiguous
      counting from the original
        changes from WT: K2del A4G
        sequence: MTGAYW
      counting from the parent
        changes from WT: K2del A5G
        sequence: MTAGYW

    duplicates: V2 V3

To settle V4, end its note with `(original)` or `(parent)`.

| A variant is | When |
|-|-|
| resolved | Its note fits, and every way that fits gives the same sequence. |
| ambiguous | Its note fits in ways that give different sequences. |
| mismatched | No way to read its note finds all the letters that it claims. |
| blocked | Its parent has no sequence. |
| orphaned | Its parent isn't on an earlier line. |

The exit code is 1 if `read` leaves a variant without a sequence or `compare` finds a difference, 2
if the notes or the options can't be read, and 3 if output was lost or Python gave no usable answer.

## Writing notes
A line is an original, `NAME: SEQUENCE`, or a variant, `NAME = PARENT + EDITS`. `#` starts a comment.
Sequences use the capital letters of the twenty standard amino acids, and positions start at 1.
Edits are separated by spaces, commas, `/` or `+`.

| Edit | Meaning |
|-|-|
| `K2R` | The K at position 2 becomes R. |
| `K2del` | It's deleted. |
| `K2KGG` | GG is inserted after it. |
| `K2GGK` | GG is inserted before it. |
| `K2RGG` | It becomes R, and GG is inserted after that. |

All the edits in a note use one numbering and are made at once, so they don't shift each other.

## What's proved, and what's only tested
Proved, for one note and its parent:
- The note is applied exactly when every letter that it claims is there, and it changes only the
  letters that it names.
- It's resolved only if every way that fits gives the same sequence, ambiguous only if two give
  different ones, and mismatched exactly when none fits.
- Making the listed changes to the original gives the variant's sequence.

Proved, for a whole file:
- Each note gets one outcome, in order, and only an original or a resolved variant hands a sequence down.
- Variants are grouped as duplicates only if their whole sequences are known and equal, and every
  such pair is in a group.

Only tested:
- That each letter keeps the right original position from one generation to the next, and that the
  right parent and original are found. These are compared with a model that tries every history,
  and with the sequences that the Python writer meant.
- Which of several equivalent lists of changes is given, and which numberings are named.
- Parsing, printing, agreement with the Python reader, and all of the Python.

`read` takes about a second and 600 MB for 100,000 variants of 275 letters. The costly case is a
lineage with dozens of generations that each insert or delete in the same long run of one letter
without stating their numbering, since the possible histories multiply: 45 such generations took
300 MB, and many more can run out of memory. Stating the numbering avoids that.

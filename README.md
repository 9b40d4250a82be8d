# Enzyme variant shorthand reader

Engineers who improve an enzyme write each variant down as a parent and a few edits, such as
`V2 = V1 + Y6F`. Once a letter has been inserted or deleted, that 6 may count from the original enzyme
or from the parent, and the notes seldom say which.

`variants` reads a file of such notes and works out what each one means. It prints every variant's
full sequence and its changes numbered from the original, and it finds the variants that are secretly
identical. If a note could mean more than one sequence, it shows them all and doesn't guess. It
replaces the reader in python/variant_notes.py, which only knows substitutions.

## Running it
You need Stet, Python 3.11 or later and a C compiler. Run these commands in the project's folder, to
build the program and have it read five notes:

```sh
stet release -o out/variants
out/variants read - <<'END'
WT: MKTAAYW
V1 = WT + K2del
V2 = V1 + Y6F    # counts from the original
V3 = V1 + Y5F    # counts from V1
V4 = V1 + A4G    # could be either
END
```

The second command prints this report:

```
WT: original
  sequence: MKTAAYW

V1: resolved, counting from the original or the parent
  changes from WT: K2del
  sequence: MTAAYW

V2: resolved, counting from the original
  changes from WT: K2del Y6F
  sequence: MTAAFW

V3: resolved, counting from the parent
  changes from WT: K2del Y6F
  sequence: MTAAFW

V4: ambiguous
  counting from the original
    changes from WT: K2del A4G
    sequence: MTGAYW
  counting from the parent
    changes from WT: K2del A5G
    sequence: MTAGYW

duplicates: V2 V3
```

V4 has no single sequence, so the command also prints `variants: no sequence for 1 variant` on
standard error, and exits with 1. To settle V4, end its note with `(original)` or `(parent)`. A note
that states its numbering is read only that way, even if only the other would fit.

There are three commands. A FILE of `-` means standard input. If you move the program, keep the files
in out/ together.

| Command | What it does |
|-|-|
| `variants read FILE` | It prints the sequences, the changes and the duplicates. |
| `variants compare FILE` | It checks the notes that only substitute letters against the old Python reader. |
| `variants sample --seed 7 --length 40 --count 10` | It has the Python writer make up some notes. |

The exit code is 1 if `read` leaves a variant without a sequence or `compare` finds a difference, 2
if the notes or the options can't be read, and 3 if output was lost or Python gave no usable answer.

## Reading the report
The report has a paragraph for each original and variant, and then lists the duplicates. Only an
original or a resolved variant has a sequence.

| A variant is | When |
|-|-|
| resolved | Its note fits, and every way that fits gives the same sequence, of at least one letter. |
| ambiguous | Its note fits in ways that give different sequences. |
| empty | Its note fits, and deletes every letter. It has no sequence, so it's nobody's duplicate. |
| mismatched | No way to read its note finds all the letters that it claims. |
| blocked | Its parent has no sequence, or has more than 256 histories (see below). |
| orphaned | No line has its parent's name. |

A parent may stand on any line, so the file can be sorted in any way. Paragraphs and duplicates are
printed in the file's order. Notes that name each other in a circle, as `A = B` and `B = A` do, never
reach an original, so each is blocked because its parent has no sequence.

A *history* of a variant is a choice of numbering for each note from its original down to it, such
that all those notes fit. A note that inserts or deletes among equal letters may give the same sequence
in both numberings. Its variant then has two histories, and each such note in a lineage can double
them. So if several of an ambiguous variant's sequences count the same way, the doubt is in an
ancestor's insertion or deletion, and you need to state that note's numbering too.

Two histories count as different only if they disagree on where an original position is, or whether it
survives, and a descendant's note that isn't marked `(parent)` names that position. The limit is 256. A
variant with more is still resolved, but its children are blocked until you state the numbering in its
lineage.

## Writing notes
Notes have to be UTF-8, even in comments. Any other file is refused, with a list of the lines that aren't.

A line is an original, `NAME: SEQUENCE`, or a variant, `NAME = PARENT + EDITS`. `#` starts a comment,
but not directly after a parent's name, so `V2 = V1#2 + T3S` is malformed. So is a line whose first `#`
begins a spreadsheet's error value, whatever follows: `#N/A`, `#REF!`, `#VALUE!`, `#NAME?`, `#DIV/0!`,
`#NUM!` or `#NULL!`. **Any other `#` that starts a comment hides the rest of its line,** as in
`K2R#2 T3S`, which loses T3S with no warning.

A file is refused if two lines have one name, or if an original's letters spell the name of another
line, earlier or later. So `V2: WT`, a slip for `V2 = WT`, doesn't make a new enzyme. An original may
spell its own name, as in `RGD: RGD`.

Sequences use the capital letters of the twenty standard amino acids, and positions start at 1
unless the original declares its own (see below). Edits are separated by spaces, commas, `/` or `+`.

| Edit | Meaning |
|-|-|
| `K2R` | The K at position 2 becomes R. |
| `K2del` | It's deleted. |
| `K2KGG` | GG is inserted after it. |
| `K2GGK` | GG is inserted before it. |
| `K2RGG` | It becomes R, and GG is inserted after that. |
| `K2delinsDEL` | It becomes D, E and L. Any one or more letters may follow `delins`. |

All the edits in a note use one numbering and are made at once, so they don't shift each other.

An edit claims the letter that its parent has, even if it counts from the original. So after A3G,
write G3S. **A3S after A3G can edit another A with no warning,** if one is at position 3 counting from
the parent. Ending the note with `(original)` exposes this, since it's then mismatched.

`K2DEL` and `A4GLY` are malformed, since they could be words or letters. That goes for any
replacement that begins with DEL or INS, or is exactly ALA, ARG, ASN, ASP, CYS, GLN, GLY, HIS, ILE,
LYS, MET, PHE, SER, TER, THR, TRP, TYR or VAL. If you mean the letters, use `delins`. Lists of
changes and `sample` use it just for those.

### Declaring an original's positions
An original's line may end with a list of its letters' positions:

    WT: MKTAAYW (numbered -2..2, 2a, 5..6)

Here M is -2, K is -1, T is 1, the A's are 2 and 2a, Y is 5 and W is 6. A position is a whole number
other than 0, with at most one small letter after it. They run 2, 2a, 2b, 3, and any may be left out.
Each item is a position, or a range of unlettered ones, which includes both ends and skips 0. The
positions have to rise, with exactly one for each letter. `read` prints the list under the original,
with each range as long as it can be.

An edit may name any position, as in `K-1R`, `A2aG` or `A2adel`. `A2del` deletes position 2, and
`A2ddel` deletes 2d. Counting from the original uses the declared positions, and so do lists of
changes. To use such a list as a note, end it with `(original)`.

Counting from the parent is still 1, 2, 3, even when the parent is the original, so **an original's
own child can be ambiguous, or fit only by that count.** If your notes use the declared positions,
write `(always numbered …)`. Every descendant's note that states no numbering is then read as if it
ended with `(original)`. One that's marked `(parent)` still counts from its parent.

`compare` counts a numbered original and its descendants as beyond the old reader, like any note with a
negative or lettered position.

## What's proved, and what's only tested
The proofs cover how sequences are worked out from the notes. **Reading each edit from the file, and
printing the answers, are only tested.** So are the exit codes, that each command passes its file
through the proved steps, and all of the Python. No proof rules out a crash or running out of memory.
A mistaken note that happens to fit is still taken at its word, as with A3S above.

### An edit is applied only to the letter that it claims
It's proved that, in either numbering, a note is applied exactly when every letter that it claims is
there, and that it changes only the letters that it names. Every other letter keeps its position in the
original, and no position is made up. An edited letter's position goes to the first copy of that letter
in the replacement, or else to the first new letter.

If a note doesn't fit, it's proved that the edit that's blamed claims a letter that isn't there. Which
of those reasons a mismatched variant is given is only tested.

### The reader never guesses
It's proved that a variant that's neither orphaned nor blocked gets exactly the sequences that its
histories give, with the numberings that give each, however many generations there are. It's resolved
if there's one sequence, ambiguous if there are more, and mismatched if there's none. Each sequence is
what the note makes of its parent's, and has at least one letter. If a history leaves no letter, they
all do, and the variant is empty.

The order of an ambiguous variant's sequences is only tested, against a model that tries every history.

### No variant goes missing
It's proved that each note gets one outcome, and a paragraph under its name, in the file's order. A
variant is orphaned exactly when no line has its parent's name, and blocked exactly when that parent
has no sequence or too many histories. A note in or below a circle is blocked, and no circle is
followed forever.

It's only tested that the limit on histories is 256, and that their memory is freed when no child needs
them.

### The listed changes give the sequence
It's proved that each sequence comes with the name of its own original, and with changes that turn that
original into the sequence. They count by the original's declared positions, or else 1, 2, 3. On an
original that declares none, they mean the same in both numberings, so they need no `(original)`.

Other lists can give the same sequence, and it's only tested that the changes are in order and at the
positions that were edited. It's also only tested that a printed list can be used as a note, though
it's proved that each replacement, taken alone, reads back as the same letters.

### Duplicates match exactly
It's proved that variants are grouped as duplicates only if their whole sequences are known and equal,
that every such pair is in a group, and that no sequence has two groups. The order of the `duplicates:`
lines is only tested.

### The order of the lines decides nothing
It's proved that whether a file's lines are refused doesn't depend on their order. Nor does any
variant's kind of outcome, its sequences, the numberings that give each, or why it's blocked or orphaned.

It's only tested that the rest of a paragraph stays the same: its changes, the order of its sequences
and the reasons for a mismatch.

### Declaring positions only renames them
It's proved that if each note in a lineage states its numbering, you can declare positions for its
original and rewrite its `(original)` notes to match, and no variant's kind of outcome or sequence
changes. The declared positions are proved to rise strictly, with one for each letter, and to be exactly
those that the list's items cover. If each item can be read, the list is refused only for its order or
its count.

It's only tested that each item is read as it's written, and that the listed changes are just renamed.

### Nothing before a comment is dropped
It's proved that a file is taken as text, unchanged, exactly when it's UTF-8. Otherwise just the lines
that aren't UTF-8 are listed, and there's at least one. Then either each line that isn't blank or just
a comment becomes one note, in order and under the name that's written there, or the whole file is
refused. A refusal lists exactly the lines that couldn't be read, that reuse a name, or whose original
spells another line's name.

Within a line, it's proved that an original has every letter that's written, in order. All of a
variant's note becomes its parent's name, its edits or its stated numbering, and each word among the
edits becomes one edit. Taken alone, a name or a sequence is accepted exactly when it isn't empty and
has only the characters that are allowed.

It's only tested that every well-formed line is accepted, and that these are refused: a replacement
that looks like a word, a `#` after a parent's name, a spreadsheet's error value, a badly laid out list,
and a comment that could hide a note. The order and the wording of the messages are only tested too.

### `compare` hides no difference
It's proved that, given the old reader's answers, `compare` finds exactly the variants on which the two
readers differ, and skips only those that the old reader says are beyond it. It's only tested that the
two do agree on substitutions in every well-formed file.

## Time and memory
`read` takes about a second and 450 MB for 100,000 variants of 275 letters. Two kinds of file cost far
more, and if memory runs out there's no report. Notes are read from the top, except that a variant's
ancestors are read just before it if they stand further down.
- In that enzyme, a variant with 256 histories takes about 2 ms for each child, and holds 0.8 MB until
  its last child has been read. So a thousand of them that all have children further down take 800 MB.
- A single line of 10,000 generations that each name a different position takes 2 GB or more.

`compare` takes about as long with tabs or spaces as with commas, wherever they stand in a line. Time
and memory are only tested or measured.

# Reviews

## 2027-01-09, at 4991144
No bug found.

### What I tried
- 10,000 made-up files (320,000 notes), each in order and shuffled, against a model written for this
  review that tries every history. They had several originals, declared positions, `always numbered`,
  orphans, notes that name themselves, `delins`, CR LF and byte-order marks. Every report and exit
  code matched exactly, and `compare` found no difference in the thousand files that it was given.
- 300,000 damaged lines, against a grammar written from README.md and NOTES.md. They differed on one
  line, where my grammar was wrong. `compare` found no difference on the lines that were accepted.
- 256 and 512 histories, each in thirty orders. Circles. The largest and smallest positions.
- A million variants (`read` 6 s, `compare` 17 s, 1.6 GB), 100,000 sorted and reversed, a note of
  35,000 edits, and 200,000 malformed lines, which were all listed.
- Links, pipes, a folder, an empty file, a full disk, closed streams, `read` piped into itself, and
  `sample` at the edges of its options.

### Gaps for the owner to decide
README.md or NOTES.md allows each of these, so none is a bug. The first five exit with 0 and give no
warning. Unless another is given, the original is `WT: MKTAAYW`.

1. **A `#` directly after an edit hides the rest of the note.** `V1 = WT + K2R#2 T3S` loses T3S, and
   is called a duplicate of `V2 = WT + K2R`. Likewise `WT: MKT#AAYW` is read as MKT. Should these be
   refused, as `V1#2` is?
2. **A note that claims the original's letter can edit another one.** With `WT: MKAATYW` and
   `V1 = WT + K2del A3G`, `V2 = V1 + A3S` gives MGSTYW, where its writer probably meant MSATYW.
   Should `read` warn when a note that fits only by the parent's count would fit the original's letters?
3. **Under plain `(numbered …)`, a wrong position can fit by counting 1, 2, 3.** With
   `(numbered -2..2, 2a, 5..6)`, position 2 has an A, but `WT + K2R` resolves, as K-1R. Should such
   a note have to say `(parent)`?
4. **Some words are still read as letters.** `K2WT` (back to wild type) gives MWTTAAYW, `K2FS` (a
   frameshift) gives MFSTAAYW, and `A4AGLY` (insert a glycine) gives MKTAGLYAYW. Should any of these
   need `delins` too?
5. **Siblings that can't both be right are called duplicates.** After `V1 = WT + K2del` and
   `V2 = V1 + A4del`, only one of A4 and A5 is left. Yet `X = V2 + A4G (original)` and
   `Y = V2 + A5G (original)` both resolve, to MTGYW. Should `read` point out the conflict?
6. **Sorting a file can multiply its memory, and running out loses the whole report.** Take 2,000
   generations that each have 256 histories and one side child. With each side child just after its
   parent, they take 14 MB. Sorted by name, so that the side children come last, they take 1.5 GB.
   And 10,000 generations that each edit another of 10,000 letters take 6.8 GB. Both files are
   far-fetched.
7. **A circle isn't named.** With `A = B` and `B = A`, each says only that its parent has no
   sequence, so in a long file the mistake has to be traced by hand. NOTES.md already asks about this.

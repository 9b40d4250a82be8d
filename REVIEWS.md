# Reviews

## 2027-01-09, at 4991144
No bug found.

### What I tried
- 10,000 made-up files (320,000 notes), each in order and shuffled, against a model written for this
  review that tries every history. They had several originals, declared positions, `always numbered`,
  orphans, notes that name themselves, `delins`, CR LF and byte-order marks. Every report and exit
  code matched exactly, and `compare` found no difference in the thousand files that it was given.
- 300,000 damaged lines, against a grammar written from README.md and NOTES.md. They differed on one
  line, where my grammar was wrong. `compare` found no difference on the lines that were accepted.
- 256 and 512 histories, each in thirty orders. Circles. The largest and smallest positions.
- A million variants (`read` 6 s, `compare` 17 s, 1.6 GB), 100,000 sorted and reversed, a note of
  35,000 edits, and 200,000 malformed lines, which were all listed.
- Links, pipes, a folder, an empty file, a full disk, closed streams, `read` piped into itself, and
  `sample` at the edges of its options.

### Gaps for the owner to decide
README.md or NOTES.md allows each of these, so none is a bug. The first five exit with 0 and give no
warning. Unless another is given, the original is `WT: MKTAAYW`.

1. **A `#` directly after an edit hides the rest of the note.** `V1 = WT + K2R#2 T3S` loses T3S, and
   is called a duplicate of `V2 = WT + K2R`. Likewise `WT: MKT#AAYW` is read as MKT. Should these be
   refused, as `V1#2` is?
2. **A note that claims the original's letter can edit another one.** With `WT: MKAATYW` and
   `V1 = WT + K2del A3G`, `V2 = V1 + A3S` gives MGSTYW, where its writer probably meant MSATYW.
   Should `read` warn when a note that fits only by the parent's count would fit the original's letters?
3. **Under plain `(numbered …)`, a wrong position can fit by counting 1, 2, 3.** With
   `(numbered -2..2, 2a, 5..6)`, position 2 has an A, but `WT + K2R` resolves, as K-1R. Should such
   a note have to say `(parent)`?
4. **Some words are still read as letters.** `K2WT` (back to wild type) gives MWTTAAYW, `K2FS` (a
   frameshift) gives MFSTAAYW, and `A4AGLY` (insert a glycine) gives MKTAGLYAYW. Should any of these
   need `delins` too?
5. **Siblings that can't both be right are called duplicates.** After `V1 = WT + K2del` and
   `V2 = V1 + A4del`, only one of A4 and A5 is left. Yet `X = V2 + A4G (original)` and
   `Y = V2 + A5G (original)` both resolve, to MTGYW. Should `read` point out the conflict?
6. **Sorting a file can multiply its memory, and running out loses the whole report.** Take 2,000
   generations that each have 256 histories and one side child. With each side child just after its
   parent, they take 14 MB. Sorted by name, so that the side children come last, they take 1.5 GB.
   And 10,000 generations that each edit another of 10,000 letters take 6.8 GB. Both files are
   far-fetched.
7. **A circle isn't named.** With `A = B` and `B = A`, each says only that its parent has no
   sequence, so in a long file the mistake has to be traced by hand. NOTES.md already asks about this.

## 2027-01-09, at a2dd73e
One bug found, which costs time. I found no wrong answer.

### Bug: `compare` takes minutes on notes with long runs of tabs between their edits
Take a spreadsheet that has a column for each position, with each edit in its own column and the other
cells empty, and save it with tabs. This makes one, with every single substitution in 1,368 letters:

    awk -v n=1368 -v sep='\t' 'BEGIN {
      aa = "ACDEFGHIKLMNPQRSTVWY"
      for (i = 1; i <= n; i++) { wt = wt substr(aa, i % 20 + 1, 1); row = row sep }
      print "WT: " wt
      for (i = 1; i <= n; i++) for (j = 1; j <= 20; j++) if (j != i % 20 + 1)
        print "V" (++v) " = WT +" substr(row, 1, i) substr(wt, i, 1) i substr(aa, j, 1) substr(row, i + 1)
    }' > scan.txt
    variants compare scan.txt

**The right answer** is `same: 25993, different: 0, beyond the old reader: 0`, in a few seconds. The
file is well formed, since NOTES.md allows tabs and ignores extra separators. `read` takes 1 s on it,
and `compare` takes 4 s if each tab is made a comma.

**The program** printed nothing for 6 min 26 s, and then gave that answer.

Shorter enzymes in the same layout are slow too. 100,000 variants of 275 letters take 53 s, and 50,000
of 485 letters take 72 s, against 4 s each with commas. So are spaces: one note with 50,000 of them
between two edits takes 36 s. Files that aren't padded like this are unaffected.

### What I tried
- 2,500 files from the Python writer, in repetitive alphabets that spell DEL, INS and GLY. Every
  variant that wasn't blocked had the writer's true sequence among its answers. One from each file
  got the same paragraph when all but its own lineage was removed.
- 300,000 shuffled notes built from known sequences, on plain, `numbered` and `always numbered`
  originals. Each gave its sequence, its printed changes read back as that sequence, and numbering
  only renamed them (rules 4, 9 and 10).
- The build from before the last ticket, on those 2,500 files and five large ones. It gave the same
  answers, and on the large ones took about the same time and memory.
- The released program through a link, in a moved folder, with no environment, with hostile Python
  variables and modules, and 24 at once. Signals, killing Python, and slow or non-blocking pipes.
- A report of 2.3 GB, and as much passed back from Python.
- Spreadsheet exports: quotes, empty cells, UTF-16, Latin-1, CR alone, and a stray byte-order mark.

### More gaps for the owner to decide
The documents allow or don't mention these. All but the last two exit with 0. Unless another is
given, the original is `WT: MKTAAYW`.

8. **Any capitals after a colon can become an original.** `V2: WT`, a slip for `V2 = WT`, is a new
   two-letter enzyme. `WT: MET LYS THR` is the nine letters METLYSTHR, though `A4GLY` is refused as a
   word. Should a sequence that's another line's name, or is all three-letter codes, be refused?
9. **A spreadsheet's error values are comments.** `V3 = WT #REF! + K2R` loses K2R, and is called a
   duplicate of WT. A row that's just `#REF!` or `#N/A` vanishes, and so does `#1 = WT + K2R`. Should
   any of these be refused?
10. **A file that's cut short can still be read.** If `V2 = V11 + K2R` is cut to `V2 = V1`, then V2 is
    called a duplicate of V1. Should a last line with no line ending get a warning?
11. **Listed changes can name positions that nobody edited, or that ended up unchanged.**
    `WT + A4GAA` is listed as `T3TG A4AA`. After K2del and Y6F, putting the K back with M1MK is listed
    as `M1MK K2del Y6F`, while its duplicate has just `Y6F`. The sequences are right, but a search of
    the report by change misleads. Should such lists be simplified?
12. **`compare` succeeds when it has compared nothing.** Under `(always numbered 1..7)` it prints
    `same: 0, different: 0, beyond the old reader: 3`, even if every note is a substitution. Of
    `sample --count 200`, it compares 6 lines. Should comparing nothing exit with 1?
13. **`no duplicates` can be untrue.** With `V1 = WT + K2del`, `V4 = V1 + A4G` is ambiguous, and is
    sure to be the same as either `X = WT + K2del A4G` or `Y = WT + K2del A5G`. The last line still
    says `no duplicates`. Should it say that variants with no sequence were left out?
14. **One byte that isn't UTF-8 refuses the file, with no line number,** even in a comment, as when a
    spreadsheet saves `# 37°C` in Latin-1. No document says that notes have to be UTF-8. Should the
    message name the line?

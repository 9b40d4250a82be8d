import ./edits { Edit }
import ./helpers { all_runs, first_plane, letters, mistakes_in, needs_delins, position }
import ./note_file

const two_edits: Edits = Map.of_pairs([
  (position("2"), Edit { letter: 'K', replacement: [] }),
  (position("4"), Edit { letter: 'A', replacement: ['G'] }),
])

fn variant(name: Str, parent: Str, changes: Edits, stated: Numbering?) -> Note {
  Note { name, body: :variant(Recipe { parent, edits: changes, stated }) }
}

fn unnumbered(name: Str, written: Str) -> Note {
  Note { name, body: :original(Sequence(letters(written))) }
}

test "a file has originals, variants, comments and blank lines" {
  text = "\u{feff}# Round 1\r\nWT: MK TA\r\n\r\nV1 = WT + K2del A4G (parent) # a = b\nV1.b-2=V1"
  expect note_file.parse(text) == [
    unnumbered("WT", "MKTA"),
    variant("V1", "WT", two_edits, :parent),
    variant("V1.b-2", "V1", Map(), none),
  ]
}

test "edits are separated in any of the usual ways" {
  separator = each(" ", "\t", ", ", "/", "+", " + ")
  expect note_file.parse("V1 = WT + A4G{separator}K2del (original)")
    == [variant("V1", "WT", two_edits, :original)]
}

test "a replacement is read as its letters, unless it's a word with no delins before it" {
  for run in all_runs(each(1..=4)) {
    meant: Edits = Map.of_pairs([(position("2"), Edit { letter: 'K', replacement: letters(run) })])
    plain = "V1 = WT + K2{run}"
    if needs_delins(run) {
      [(1, mistake)] = mistakes_in(plain) else panic("{plain} was accepted")
      expect mistake.message().contains("\"K2{run}\"") and mistake.message().contains("delins")
    } else {
      expect note_file.parse(plain) == [variant("V1", "WT", meant, none)]
    }

    expect note_file.parse("V1 = WT + K2delins{run}") == [variant("V1", "WT", meant, none)]
  }
}

test "a character in an original is a letter or white space, or else the line is malformed" {
  (before, after) = each(("", "MK"), ("M", "K"), ("MK", ""))
  for char in first_plane() {
    if char is '#' | '\n' { continue }
    found = note_file.parse("WT:{before}{char}{after}") catch _ { [] }
    if "ACDEFGHIKLMNPQRSTVWY".contains("{char}") {
      expect found == [unnumbered("WT", "{before}{char}{after}")]
    } else if char is ' ' | '\t' | '\r' | '\u{0c}' {
      expect found == [unnumbered("WT", "MK")]
    } else {
      expect found == []
    }
  }
}

test "a stated numbering comes last and only once, or else the line is malformed" {
  line = each("V1 = WT", "V1 = WT + K2del A4G", "V1 = WT + K2del A4G (original)")
  stated = "{each("", " ")}({each(Numbering.all)})"
  for at in 0..=line.size {
    is_last = at == line.size and not line.ends_with(")")
    expect mistakes_in("{line[..at]}{stated}{line[at..]}").is_empty() == is_last
  }
}

test "a character between two edits is a separator, or else the line is malformed" {
  (before, after) = each(("", ""), (" ", " "))
  for char in first_plane() {
    if char == '#' { continue }
    found = note_file.parse("V1 = WT + K2del{before}{char}{after}A4G") catch _ { [] }
    if char is ' ' | '\t' | ',' | '/' | '+' {
      expect found == [variant("V1", "WT", two_edits, none)]
    } else {
      expect found == []
    }
  }
}

test "an original may end with a list of its positions" {
  line = each("WT: MKT (numbered -1..1, 1a)", "WT:M K\tT(numbered\t-1 ,\t1, 1a ) # (numbered 1..3)")
  [Note { name: "WT", body: :original(sequence) }] = note_file.parse(line) else panic("no original")
  expect sequence.letters == letters("MKT")
  expect sequence.declared == ["-1", "1", "1a"].map(word => position(word))[..]
}

test "a list comes last, once and whole, or else the line is malformed" {
  (written, mistake) = each(
    ("MK (numbered 1..2", Mistake.bad_declaration),
    ("M (numbered 1..2) K", :bad_declaration),
    ("MK (numbered)", :bad_declaration),
    ("MK (numbered1..2)", :bad_declaration),
    ("MK (numbered )", :bad_list(:bad_item(""))),
    ("MK (numbered 1..2,)", :bad_list(:bad_item(""))),
    ("MK (numbered 1) (numbered 2)", :bad_list(:bad_item("1) (numbered 2"))),
    ("MK (numbered 1..3)", :bad_list(:wrong_count(3, 2))),
    ("MX (numbered 1..2)", :bad_sequence),
    ("(numbered 1..2)", :bad_sequence),
    ("MK (Numbered 1..2)", :bad_sequence),
    ("MK (always numbered 1..3)", :bad_list(:wrong_count(3, 2))),
    ("MK (always 1..2)", :bad_sequence),
    ("MK (original)", :bad_sequence),
  )
  expect mistakes_in("WT: {written}") == [(1, mistake)]
}

expect mistakes_in("V1 = WT + K2R (numbered 1..2)") == [(1, :bad_edit("(numbered"))]

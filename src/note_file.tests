import unicode
import ./edits { Edit, Edits }
import ./helpers { all_runs, letters, needs_delins, position, shuffled }
import ./mistakes { Mistake }
import ./notes { Numbering, Recipe, Sequence }

const two_edits: Edits = Map.of_pairs([
  (position("2"), Edit { letter: 'K', replacement: [] }),
  (position("4"), Edit { letter: 'A', replacement: ['G'] }),
])

fn variant(name: Str, parent: Str, changes: Edits, stated: Numbering?) -> Note {
  Note { name, body: :variant(Recipe { parent, edits: changes, stated }) }
}

fn unnumbered(name: Str, written: Str) -> Note {
  Note { name, body: :original(Sequence(letters(written))) }
}

fn mistakes_in(text: Str) -> List<(Int, Mistake)> {
  _ = parse(text) catch e { return e.lines.map(line => (line.number, line.mistake)) }
  []
}

test "a file has originals, variants, comments and blank lines" {
  text = "\u{feff}# Round 1\r\nWT: MK TA\r\n\r\nV1 = WT + K2del A4G (parent) # a = b\nV1.b-2=V1"
  expect parse(text) == [
    unnumbered("WT", "MKTA"),
    variant("V1", "WT", two_edits, :parent),
    variant("V1.b-2", "V1", Map(), none),
  ]
}

test "edits are separated in any of the usual ways" {
  separator = each(" ", "\t", ", ", "/", "+", " + ")
  expect parse("V1 = WT + A4G{separator}K2del (original)")
    == [variant("V1", "WT", two_edits, :original)]
}

test "a replacement is read as its letters, unless it's a word with no delins before it" {
  for run in all_runs(each(1..=4)) {
    meant: Edits = Map.of_pairs([(position("2"), Edit { letter: 'K', replacement: letters(run) })])
    plain = "V1 = WT + K2{run}"
    if needs_delins(run) {
      [(1, mistake)] = mistakes_in(plain) else panic("{plain} was accepted")
      expect mistake.message().contains("\"K2{run}\"") and mistake.message().contains("delins")
    } else {
      expect parse(plain) == [variant("V1", "WT", meant, none)]
    }

    expect parse("V1 = WT + K2delins{run}") == [variant("V1", "WT", meant, none)]
  }
}

expect parse("") == []
expect parse("v_1: MK\nV_1 = v_1").map(note => note.name) == ["v_1", "V_1"]

test "every bad line is reported, with its number" {
  text = """
    WT: MKTA
    MKTA
    W T: MKTA

    WT = WT + K2R
    Lower: mkta
    Empty:
    V1 = WT +
    V2 = + K2R
    V3 = WT + K2R (guess)
    V4 = WT + K2R K2del
    V5 = WT + K2R K2aR K-2R K02adel
    """
  expect mistakes_in(text) == [
    (2, :not_a_note),
    (3, :bad_name("W T")),
    (5, :name_reused("WT")),
    (6, :bad_sequence),
    (7, :bad_sequence),
    (8, :no_edits),
    (9, :bad_name("")),
    (10, :bad_edit("(guess)")),
    (11, :position_repeated(position("2"))),
    (12, :position_repeated(position("2a"))),
  ]
}

test "a comment can't swallow the notes after a lone carriage return" {
  expect mistakes_in("# Round 1\rWT: MKT\rV1 = WT + K2R\r") == [(1, :break_in_comment)]
  expect mistakes_in("WT: MKT\nV1 = WT + K2R #\rV2 = V1\n") == [(2, :break_in_comment)]

  // Nothing is hidden if the line ends there anyway.
  expect parse("WT: MKT # a\r\r\nV1 = WT # b\r").map(note => note.name) == ["WT", "V1"]
}

test "a comment can't swallow the notes after a word processor's line break" {
  expect mistakes_in("WT: MKT\nV1 = WT + K2R # first\u{2028}V2 = WT + K2R\n").map(bad => bad.0)
    == [2]
  expect mistakes_in("WT: MKT # Round 1\u{0b}V1 = WT + K2R\n").map(bad => bad.0) == [1]
}

// Unicode's own tables say where a line ends, so that these tests share no list with the code.
fn ends_a_line(char: Char) -> Bool {
  char.is_space() and char != '\t' and unicode.category(char) != :space_separator
}

// The first 65,536 code points, which include every line ending.
fn first_plane() -> List<Char> {
  List.filled_by(0x10000, code => u32(code)).filter_map(code => Char.of(code))
}

fn names_read(text: Str) -> List<Text>? {
  parse(text).map(note => note.name) catch _ { none }
}

test "a comment may hold any character, unless it ends a line" {
  for char in first_plane() {
    names = names_read("WT: MKT # a{char}V1 = WT")
    if char == '\n' {
      expect names == ["WT", "V1"]
    } else if ends_a_line(char) {
      expect names is none
    } else {
      expect names == ["WT"]
    }
  }
}

test "however its lines end, a file is refused or has all its notes read" {
  endings = first_plane().filter(ends_a_line)
  expect endings.size == 7

  lines: List<Str> = ["# é", "WT: MKT", "V1 = WT + K2R #", "V2 = V1 # a # b", ""]
  for first in lines {
    for second in lines {
      if first == second { continue }
      expected = parse("{first}\n{second}\n")
      for between in endings {
        for last in endings {
          found = parse("{first}{between}{second}{last}") catch _ { continue }
          expect found == expected
        }
      }
    }
  }
}

// The notes in a file, or else its mistakes.
fn reading(text: Str) -> (List<Note>, List<(Int, Mistake)>) {
  (parse(text) catch _ { [] }, mistakes_in(text))
}

test "a # starts a comment wherever it stands, unless it's stuck to a parent's name" {
  parent = each("P", "V1.b-2_", "K2R", "parent")
  gap = each("", " ", "\t")
  ending = each("", "+K2R", "+ T3S K2R", "(parent)", "+K2del (original)")
  start = "V2{gap}={gap}"
  line = "{start}{parent}{gap}{ending}{gap}"
  for at in 0..=line.size {
    found = reading("{line[..at]}#{line[at..]}")
    if start.size < at <= start.size + parent.size {
      ([], [(1, mistake)]) = found else panic("the # at {at} in {line} was accepted")
      expect mistake.message().contains("space before a comment")
    } else {
      expect found == reading(line[..at])
    }
  }
}

test "a # starts a comment anywhere in an original's line" {
  line = each("WT : MK TA ", "WT: MKT (numbered 1..2, 2a) ")
  for at in 0..=line.size {
    expect reading("{line[..at]}#{line[at..]}") == reading(line[..at])
  }
}

const spreadsheet_errors: List<Text> = [
  "#N/A", "#REF!", "#VALUE!", "#NAME?", "#DIV/0!", "#NUM!", "#NULL!",
]

// A line of each kind. The last is malformed as it stands.
const rows: List<Text> = [
  "",
  "W2:\tMK TA (numbered 1..4)",
  "V1\t=\tWT\t+\tK2R,T3S (parent) ",
  "V2=WT",
  "V3 = WT + K2",
]

test "an error value is refused and quoted, whatever stands before it or after it" (after: Text) {
  value = each(spreadsheet_errors)
  for row in rows {
    for at in 0..=row.size {
      for rest in [row[at..], after.cut('\n').0, "\rV4 = WT"] {
        [(2, mistake)] = mistakes_in("WT: MKTA\n{row[..at]}{value}{rest}")
          else panic("{value} at {at} in \"{row}\" wasn't refused")
        expect mistake.message().contains("\"{value}\"")
      }
    }
  }
}

test "a comment that's nearly an error value, or has one further on, is just a comment" {
  value = each(spreadsheet_errors)
  var comments: List<Text> = [value.lower_ascii(), "#{value}", "# was {value}"]
  for at in 1..value.size {
    comments.extend([value[..at], "{value[..at]} {value[at..]}", "{value[..at]}{value[at + 1..]}"])
  }

  for row in rows {
    for comment in comments { expect reading("{row} {comment}") == reading(row) }
  }
}

test "a character in an original is a letter or white space, or else the line is malformed" {
  (before, after) = each(("", "MK"), ("M", "K"), ("MK", ""))
  for char in first_plane() {
    if char is '#' | '\n' { continue }
    found = parse("WT:{before}{char}{after}") catch _ { [] }
    if "ACDEFGHIKLMNPQRSTVWY".contains("{char}") {
      expect found == [unnumbered("WT", "{before}{char}{after}")]
    } else if char is ' ' | '\t' | '\r' | '\u{0c}' {
      expect found == [unnumbered("WT", "MK")]
    } else {
      expect found == []
    }
  }
}

test "a stated numbering comes last and only once, or else the line is malformed" {
  line = each("V1 = WT", "V1 = WT + K2del A4G", "V1 = WT + K2del A4G (original)")
  stated = "{each("", " ")}({each(Numbering.all)})"
  for at in 0..=line.size {
    is_last = at == line.size and not line.ends_with(")")
    expect mistakes_in("{line[..at]}{stated}{line[at..]}").is_empty() == is_last
  }
}

test "a character between two edits is a separator, or else the line is malformed" {
  (before, after) = each(("", ""), (" ", " "))
  for char in first_plane() {
    if char == '#' { continue }
    found = parse("V1 = WT + K2del{before}{char}{after}A4G") catch _ { [] }
    if char is ' ' | '\t' | ',' | '/' | '+' {
      expect found == [variant("V1", "WT", two_edits, none)]
    } else {
      expect found == []
    }
  }
}

test "an original may end with a list of its positions" {
  line = each("WT: MKT (numbered -1..1, 1a)", "WT:M K\tT(numbered\t-1 ,\t1, 1a ) # (numbered 1..3)")
  [Note { name: "WT", body: :original(sequence) }] = parse(line) else panic("no original")
  expect sequence.letters == letters("MKT")
  expect sequence.declared == ["-1", "1", "1a"].map(word => position(word))[..]
}

test "a list comes last, once and whole, or else the line is malformed" {
  (written, mistake) = each(
    ("MK (numbered 1..2", Mistake.bad_declaration),
    ("M (numbered 1..2) K", :bad_declaration),
    ("MK (numbered)", :bad_declaration),
    ("MK (numbered1..2)", :bad_declaration),
    ("MK (numbered )", :bad_list(:bad_item(""))),
    ("MK (numbered 1..2,)", :bad_list(:bad_item(""))),
    ("MK (numbered 1) (numbered 2)", :bad_list(:bad_item("1) (numbered 2"))),
    ("MK (numbered 1..3)", :bad_list(:wrong_count(3, 2))),
    ("MX (numbered 1..2)", :bad_sequence),
    ("(numbered 1..2)", :bad_sequence),
    ("MK (Numbered 1..2)", :bad_sequence),
    ("MK (always numbered 1..3)", :bad_list(:wrong_count(3, 2))),
    ("MK (always 1..2)", :bad_sequence),
    ("MK (original)", :bad_sequence),
  )
  expect mistakes_in("WT: {written}") == [(1, mistake)]
}

expect mistakes_in("V1 = WT + K2R (numbered 1..2)") == [(1, :bad_edit("(numbered"))]

// Few names, so that lines often share or spell one. No original can spell `wt`.
table Name | text: Str {
  a        | "A"
  wt       | "WT"
  wta      | "WTA"
  small    | "wt"
}

table Form | text: Str             | is_original: Bool | is_malformed: Bool {
  original | ": ?"                 | true              | false
  spaced   | " :\t_ # a comment"   | true              | false
  numbered | ": ? (numbered 1..%)" | true              | false
  variant  | " = ?"                | false             | false
  no_edits | " = ? +"              | false             | true
  broken   | ": ? #REF!"           | true              | true
}

// `word` is an original's letters, or a variant's parent.
data Row { name: Name, form: Form, word: Name }
type Rows = List<Row> where it.size <= 6

fn Row.line(self) -> Text {
  word = @word.text
  spaced = word.chars.map(char => "{char}").join(" ")
  @name.text + @form.text.replace("?", word).replace("_", spaced).replace("%", "{word.size}")
}

fn Row.is_malformed(self) -> Bool {
  @form.is_malformed or (@form.is_original and @word == :small)
}

test "just the malformed lines, reused names and spelled names are listed, in order" (drawn: Rows) {
  // Each line that should be listed, with what its message has to say.
  var expected = List<(Int, Text)>()
  for at, row in drawn {
    if row.is_malformed() {
      expected.push((at + 1, ""))
      continue
    }

    if drawn[..at].any(other => other.name == row.name and not other.is_malformed()) {
      expected.push((at + 1, "already taken"))
    }

    is_taken = drawn.any(other => other.name == row.word and not other.is_malformed())
    if row.form.is_original and is_taken and row.word != row.name {
      expected.push((at + 1, "\"{row.word.text}\" is another line's name; write ="))
    }
  }

  found = mistakes_in(drawn.map(row => row.line()).join("\n"))
  expect found.map(bad => bad.0) == expected.map(bad => bad.0)
  for at, (_, mistake) in found { expect mistake.message().contains(expected[at].1) }
}

test "whether a file is refused doesn't depend on the order of its lines" (drawn: Rows, seed: Int) {
  lines = drawn.map(row => row.line())
  expect mistakes_in(shuffled(lines, seed).join("\n")).is_empty()
    == mistakes_in(lines.join("\n")).is_empty()
}

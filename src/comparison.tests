import ./helpers { lines_of, made_up, shuffled }
import ./note_file
import ./notes
import ./old_tool { Entry, OldTool }

fn compared(text: Str) -> Comparison {
  with_old_reader(text, lineage.follow(note_file.parse(text)))
}

test "the readers agree however a note is laid out" {
  text = "\u{feff}WT :MK TA\r\n# é\nA=WT+K02R/A4G(parent)\n\tB.1 = A + R2K, G4G + M1L # x\nC = B.1 (original)"
  expect compared(text) == Comparison { agreed: 4, skipped: 0, differences: [] }
}

test "insertions, deletions and their descendants are skipped" {
  expect compared("WT: MKTA\nA = WT + K2del\nB = A + M1L\nC = WT + K2KG\nD = WT + K2R")
    == Comparison { agreed: 2, skipped: 3, differences: [] }
}

test "an empty variant and its children are skipped" {
  expect compared("WT: MK\nA = WT + M1del K2del\nB = A")
    == Comparison { agreed: 1, skipped: 2, differences: [] }
}

test "a note with a negative or lettered position is skipped, and so are its descendants" {
  expect compared("WT: MKTA\nA = WT + {each("K-2R", "K2aR", "M1L K2dR")}\nB = A + M1L")
    == Comparison { agreed: 1, skipped: 2, differences: [] }
}

test "a numbered original and all its descendants are skipped" {
  expect compared(
    "A: MKT ({each("numbered 1..3", "always numbered 2..4")})\nB = A + K2R\nC = B\nD: MKT # (numbered 1..3)"
  ) == Comparison { agreed: 1, skipped: 3, differences: [] }
}

type Base = a | g
type Spot = Int where 1 <= it <= 5
type Parent = Int where 0 <= it <= 5
data Substitution { claimed: Base, spot: Spot, becomes: Base }

// These include wrong letters, positions past the end, and parents that come later.
test "the readers agree on any substitutions" (lines: List<(Parent, List<Substitution>)>) {
  var text = "V0: AGAA\n"
  for at, (parent, substitutions) in lines {
    by_spot = Map.of(substitutions, each => (each.spot, "{each.claimed}{each.spot}{each.becomes}"))
    text.add("V{at + 1} = V{parent}")
    for _, word in by_spot { text.add(" + {word.upper_ascii()}") }
    text.add("\n")
  }

  expect compared(text) == Comparison { agreed: lines.size + 1, skipped: 0, differences: [] }
}

test "made-up notes compare the same in any order" {
  written = made_up(each(0..4), 30, 200, "AGKM")
  in_order = compared(written.notes)
  expect in_order.agreed > 1 and in_order.differences == []

  lines = lines_of(written.notes)
  expect compared(lines.reversed().join("\n")) == in_order
  expect compared(shuffled(lines, 1).join("\n")) == in_order
}

test "an old reader that loses a line isn't compared" {
  OldTool.read_notes.answer_next(:ok([Entry { name: "WT", answer: :sequence("MK") }]))
  expect compared("WT: MK\nA = WT") fails :other_names
}

test "an exception in the real Python is no answer" {
  expect with_old_reader("not a note", []) fails :no_answer
}

// The tests from here on write files by the rules in README.md and NOTES.md. `compared` fails if
// the command refuses one, so a refusal can't pass for agreement.
fn expect_agreement(text: Str, notes_in_it: Size) {
  expect compared(text) == Comparison { agreed: notes_in_it, skipped: 0, differences: [] }
}

const name_characters = "ABCDEFGHIJKLMNOPQRSTUVWXYZabcdefghijklmnopqrstuvwxyz0123456789_-."

test "the readers agree whatever the names are" {
  var names: List<Text> = ["K2R", "del", "DEL", "none", "original", "parent", "N".repeat(1000)]
  for first in name_characters.chars {
    names.extend(["{first}", "x{first}xx"])
    for second in name_characters.chars { names.push("{first}{second}") }
  }

  // None of the names is MKT, which no original could then spell.
  expect_agreement(
    names.map(name => "{name}: MKT\n{name}.child = {name} + K2R\n").join(""),
    2 * names.size,
  )
  expect_agreement(names.map(name => "{name} = Nobody\n").join(""), names.size)
}

test "the readers agree on every pair of letters, at any position" {
  alphabet = "ACDEFGHIKLMNPQRSTVWY"
  var text = "WT: {alphabet.repeat(500)}\nFar = WT + A{Int.max_value()}G\nAll = WT +"
  for at in 0..10_000 { text.add(" {Char(alphabet[at % 20])}{at + 1}A") }
  for at, claimed in alphabet.bytes {
    for becomes in alphabet.chars {
      text.add("\nV{at}{becomes} = WT + {Char(claimed)}{"0".repeat(at)}{at * 501 + 1}{becomes}")
    }
  }

  expect_agreement(text, 403)
}

test "the readers agree on a stray CR or form feed" {
  text = "~WT~:~M~K~\n~\n~A~=~WT~+K2R~# a\nB = A~(parent)~"
  expect_agreement(text.replace("~", each("\r", "\u{0c}")), 3)
}

table Gap | text: Str {
  nothing | ""
  space   | " "
  tab     | "\t"
  several | " \t  "
}

table Separator | text: Str {
  space         | " "
  tab           | "\t"
  comma         | ","
  slash         | "/"
  plus          | "+"
  several       | " ,+/\t"
}

table Comment | text: Str {
  absent      | ""
  empty       | "#"
  prose       | "# Δ1: é\u{a0}\u{0}#"
  like_a_note | "#V9 = V0 + A1G (parent)"
}

data Layout {
  gaps: [Gap; 7],
  separator: Separator,
  is_padded: Bool,  // The list of edits begins and ends with a separator.
  stated: notes.Numbering?,
  comment: Comment,
  has_cr: Bool,
  has_blank_line: Bool,
}

// Writes the parts with a gap before each, and ends the line.
fn Layout.line(self, parts: [Text]) -> Text {
  var line = ""
  for at, part in parts { line.add("{@gaps[at].text}{part}") }
  line.add(@gaps[6].text)

  ending = "{@comment.text}{if @has_cr { "\r\n" } else { "\n" }}"
  "{line}{ending}{if @has_blank_line { "{@gaps[0].text}{ending}" } else { "" }}"
}

fn Layout.variant(self, name: Str, parent: Str, words: [Text]) -> Text {
  var parts: List<Text> = [name, "=", parent]
  if words.size > 0 {
    padding = if @is_padded { @separator.text } else { "" }
    parts.extend(["+", "{padding}{words.join(@separator.text)}{padding}"])
  }

  if @stated is some(numbering) { parts.push("({numbering})") }
  if parts.size == 3 and @gaps[6] == :nothing and @comment != :absent { parts.push(" ") }
  @line(parts)
}

test "the readers agree on any well-formed file of substitutions" (
  first: Layout,
  lines: List<(Layout, Parent, List<Substitution>)>,
  has_mark: Bool,
  has_last_ending: Bool,
) {
  var text = (if has_mark { "\u{feff}" } else { "" }) + first.line(["0", ":", "A", "G", "A", "A"])
  for at, (layout, parent, substitutions) in lines {
    by_spot = Map.of(substitutions, each => (each.spot, "{each.claimed}{each.spot}{each.becomes}"))
    text.add(
      layout.variant("{at + 1}", "{parent}", by_spot.values().map(word => word.upper_ascii()))
    )
  }

  expect_agreement(
    if has_last_ending { text[..] } else { text.trim_suffix("\n").trim_suffix("\r") },
    lines.size + 1,
  )
}

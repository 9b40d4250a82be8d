import ./notes
import ./old_tool { Entry, OldTool }

fn compared(text: Str) -> Comparison { with_old_reader(text, lineage.follow(notes.parse(text))) }

test "the readers agree however a note is laid out" {
  text = "\u{feff}WT :MK TA\r\n# é\nA=WT+K02R/A4G(parent)\n\tB.1 = A + R2K, G4G + M1L # x\nC = B.1 (original)"
  expect compared(text) == Comparison { agreed: 4, skipped: 0, differences: [] }
}

test "insertions, deletions and their descendants are skipped" {
  expect compared("WT: MKTA\nA = WT + K2del\nB = A + M1L\nC = WT + K2KG\nD = WT + K2R")
    == Comparison { agreed: 2, skipped: 3, differences: [] }
}

type Base = a | g
type Spot = Int where 1 <= it <= 5
type Parent = Int where 0 <= it <= 5
data Substitution { claimed: Base, spot: Spot, becomes: Base }

// These include wrong letters, positions past the end, and parents that come later.
test "the readers agree on any substitutions" (lines: List<(Parent, List<Substitution>)>) {
  var text = "V0: AGAA\n"
  for at, (parent, substitutions) in lines {
    by_spot = Map.of(substitutions, each => (each.spot, "{each.claimed}{each.spot}{each.becomes}"))
    text.add("V{at + 1} = V{parent}")
    for _, word in by_spot { text.add(" + {word.upper_ascii()}") }
    text.add("\n")
  }

  expect compared(text) == Comparison { agreed: lines.size + 1, skipped: 0, differences: [] }
}

test "an old reader that loses a line isn't compared" {
  OldTool.read_notes.answer_next(:ok([Entry { name: "WT", answer: :sequence("MK") }]))
  expect compared("WT: MK\nA = WT") fails :other_names
}

test "an exception in the real Python is no answer" {
  expect with_old_reader("not a note", []) fails :no_answer
}

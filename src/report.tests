import ./notes
import ./old_tool { OldTool }

fn report_on(written: Str) -> Text { text(lineage.follow(notes.parse(written))) }

test "changes are counted from each variant's own original" {
  expect report_on("A: MKT\nB: GGMKT\nA1 = A + K2R\nB1 = B + G1del\nB2 = B1 + K3R")
      .lines()
      .filter(line => line.contains("changes"))
    == ["  changes from A: K2R", "  changes from B: G1del", "  changes from B: G1del K4R"]
}

test "the printed changes, read as a note on the original, give the printed sequence" {
  :ok(written) = OldTool.write_notes(each(0..4), 12, 100, "AGKM") else fail NoAnswer {}
  lines = report_on(written.notes).lines().map(line => "{line.trim()}")
  var checked = 0
  for at, line in lines {
    changes = line.strip_prefix("changes from WT: ") else continue
    recipe: Text = if changes == "none" { "WT" } else { "WT + {changes}" }
    again = lineage.follow(notes.parse("WT: {written.sequences[0]}\nAgain = {recipe}"))
    expect again[1].sequence() is some(letters)
      and lines[at + 1] == "sequence: {letters_text(letters)}"
    checked += 1
  }

  expect checked >= 20
}

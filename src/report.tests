import ./helpers { all_runs, doubtful_pairs, lines_of, made_up, needs_delins, shuffled }
import ./note_file

fn report_on(written: Str) -> Text { text(lineage.follow(note_file.parse(written))) }

test "changes are counted from each variant's own original" {
  expect report_on("A: MKT\nB: GGMKT\nA1 = A + K2R\nB1 = B + G1del\nB2 = B1 + K3R")
      .lines()
      .filter(line => line.contains("changes"))
    == ["  changes from A: K2R", "  changes from B: G1del", "  changes from B: G1del K4R"]
}

test "the printed changes, read as a note on the original, give the printed sequence" {
  written = made_up(each(0..4), 12, 100, "AGKM")
  ending =
    each("", " (numbered -2..-1, -1d, 2..3, 3a, 3d, 3e, 5..8)", " (always numbered 1..11, 11d)")
  original = "WT: {written.sequences[0]}{ending}"
  mark = if ending == "" { "" } else { " (original)" }
  lines = report_on("{original}\n{written.notes.lines()[1..].join("\n")}")
    .lines()
    .map(line => "{line.trim()}")
  var checked = 0
  for at, line in lines {
    changes = line.strip_prefix("changes from WT: ") else continue
    recipe: Text = if changes == "none" { "WT" } else { "WT + {changes}" }
    again = lineage.follow(note_file.parse("{original}\nAgain = {recipe}{mark}"))
    expect again[1].sequence() is some(letters)
      and lines[at + 1] == "sequence: {letters_text(letters)}"
    checked += 1
  }

  expect checked >= 20
}

test "changes that spell a word are printed with delins, and read back" {
  ending = each("", "G")
  for start in all_runs(3) {
    run = start + ending

    // No note has the whole word. It only comes together in the list of changes.
    written = "WT: MKT\nV1 = WT + M1{run[..2]}\nV2 = V1 + {run[1..2]}2delins{run[1..]} (parent)"
    changes = "M1{if needs_delins(run) { "delins" } else { "" }}{run}"
    printed = "  changes from WT: {changes}\n  sequence: {run}KT\n"
    expect report_on(written).contains(printed)
    expect report_on("WT: MKT\nAgain = WT + {changes}").contains(printed)
  }
}

// Returns the paragraph on a child of V2, which lost either the original's A4 or its A6.
fn paragraph_on_child(words: Str) -> Text {
  written = "WT: MKKAAAAAY\nV1 = WT + K2del K3del\nV2 = V1 + A4del\nV3 = V2 + {words}"
  paragraph(lineage.follow(note_file.parse(written))[3])
}

test "an ambiguous variant shows every sequence, even if there are more than two" {
  expect paragraph_on_child("A5G") == """
    V3: ambiguous
      counting from the original
        changes from WT: K2del K3del A4del A5G
        sequence: MGAAAY
      counting from the original
        changes from WT: K2del K3del A5G A6del
        sequence: MAGAAY
      counting from the parent
        changes from WT: K2del K3del A4del A8G
        sequence: MAAAGY


    """
}

test "a mismatched variant shows the first wrong edit in each history, and no reason twice" {
  expect paragraph_on_child("W4G W2G") == """
    V3: mismatched
      counting from the original, no letter has position 4
      counting from the original, position 4 has A, not W
      counting from the parent, position 4 has A, not W


    """
}

test "the printed duplicates are just the names whose printed sequences match" {
  written = made_up(each(0..4), 5, 100, "AG")
  paragraphs = report_on(written.notes).split_text("\n\n").map(each => "{each}")

  var names_by_sequence = Map<Text, List<Text>>()
  for shown in paragraphs[..101] {
    (name, some(rest)) = shown.cut(':') else panic("a paragraph has no name")
    if rest.starts_with(" original") or rest.starts_with(" resolved") {
      names_by_sequence.get_or_insert(shown.cut_last(':').1 else "", []).push(name)
    }
  }

  groups = names_by_sequence.values().filter(names => names.size > 1)
  expect groups.size > 2 and groups.any(names => names.size > 2)
  expect paragraphs[101..] == [groups.map(names => "duplicates: {names.join(" ")}\n").join("")]
}

// Checks that the lines, in whatever order they're given, get the paragraphs and the duplicates
// that `written` does, each in the order of the lines.
fn expect_same_report(written: Str, lines: [Text]) {
  parts = report_on(written).split_text("\n\n").map(part => "{part}")
  paragraphs = Map.of(parts[..lines.size], shown => ("{shown.cut(':').0}", "{shown}\n\n"))
  names = lines.map(line => "{line.cut(' ').0.trim_suffix(":")}")
  groups = parts[lines.size].lines().filter_map(line => line.strip_prefix("duplicates: "))

  var expected = names.map(name => paragraphs[name]).join("")
  if groups.is_empty() { expected.add("no duplicates\n") }
  members = groups.map(group => names.filter(name => group.words().has(name)))
  for group in members.sorted_by(group => names.find(group[0]) else panic("an unknown name")) {
    expected.add("duplicates: {group.join(" ")}\n")
  }

  expect report_on(lines.join("\n")) == expected
}

test "made-up notes get the same report when they're sorted by name, reversed or shuffled" {
  alphabet = each("AG", "ACDEFGHIKLMNPQRSTVWY")
  written = made_up(each(0..3), each(6, 275), 200, alphabet)
  lines = lines_of(written.notes)
  expect_same_report(written.notes, lines[..1] + lines[1..].sorted())
  expect_same_report(written.notes, lines.reversed())
  expect_same_report(written.notes, shuffled(lines, 1))
}

test "the limit on histories falls in the same place however the lines are ordered" {
  written = doubtful_pairs(each(8, 9))
  expect_same_report(written, shuffled(lines_of(written), each(0..5)))
}

table Line      | text: Str {
  plain         | ": AAGAA"
  numbered      | ": AAGAA (numbered 2..6)"
  always        | ": AAAGA (always numbered -1..4)"
  renamed       | " = ?"
  deleted       | " = ? + A1del"
  doubled       | " = ? + A2AA"
  substituted   | " = ? + A2G"
  two_edits     | " = ? + A4G G3del"
  from_original | " = ? + A2del (original)"
  from_parent   | " = ? + A3G (parent)"
}

type Parent = Int where 0 <= it <= 7
type Lines = List<(Line, Parent)> where it.size <= 12

// These have several originals or none, missing parents and circles.
test "reordering any file changes only the order of its report" (drawn: Lines, seed: Int) {
  var lines = List<Text>()
  for at, (line, parent) in drawn { lines.push("V{at}{line.text.replace("?", "V{parent}")}") }

  expect_same_report(lines.join("\n"), shuffled(lines, seed))
}

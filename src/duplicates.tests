import ./note_file

fn groups(lines: [Str]) -> List<Text> {
  variants = lineage.follow(note_file.parse(lines.join("\n")))
  find(variants).map(group => group.map(at => variants[at].name).join(" "))
}

expect groups([]) == []

test "different routes to one sequence are duplicates" {
  expect groups([
    "WT: MKTAY",
    "A = WT + K2del",
    "B = A + A4G",
    "Undone = A + M1MK",
    "C = WT + A4G",
    "D = C + K2del",
    "E = A + A3G",
    "Other: MTGY",
  ]) == ["WT Undone", "B D E Other"]
}

test "the same edits to different parents, or a prefix, aren't duplicates" {
  expect groups(["WT: MKTAY", "A = WT + K2R", "B = A + Y5del", "C = WT + Y5del"]) == []
}

test "a variant with no sequence is nobody's duplicate" {
  expect groups([
    "WT: MKAAY",
    "A = WT + K2del",
    "Ambiguous = A + A3G",
    "Again = A + A3G",
    "Stated = A + A3G (parent)",
    "Mismatched = A + W1G",
    "Twice = A + W1G",
  ]) == []
}

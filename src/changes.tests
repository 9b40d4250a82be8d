import ./helpers { edits_of, original }

// Applies notes in turn, each counted from its parent.
fn changes_after(generations: [Str], written: Str = "MKTAYW") -> Text {
  start = Chain.of_original(original(written))
  var variant = start
  for words in generations { variant = variant.apply(edits_of(words), :parent) }
  since(start, variant).map((position, change) => edits.shorthand(position, change)).join(" ")
}

expect changes_after(["Y5F K2R"]) == "K2R Y5F"
expect changes_after(["K2del", "A3G", "T2del", "W4WH"]) == "K2del T3del A4G W6WH"
expect changes_after(["M1GGM", "K4R"]) == "M1GGM K2R"

test "later edits to a position, or to what was inserted after it, merge into one" {
  expect changes_after(["K2R", "R2S"]) == "K2S"
  expect changes_after(["K2KGG", "G4S", "K2R"]) == "K2RGS"
  expect changes_after(["T3TGG", "T3del"]) == "K2KGG T3del"
}

test "an edit that's undone isn't a change" {
  expect changes_after(["K2R", "R2K"]) == ""
  expect changes_after(["K2KG", "G3del"]) == ""
}

test "a letter that's deleted and inserted again is a new letter" {
  expect changes_after(["T3del", "K2KT"]) == "K2KT T3del"
}

test "every letter of the original may go" {
  expect changes_after(["M1MG", "M1del K3del T4del A5del Y6del W7del"])
    == "M1G K2del T3del A4del Y5del W6del"
}

test "changes use the declared positions, in the sequence's order" {
  written = "MKTAYW (numbered -2..-1, 9, 9a, 9d, 10)"
  expect changes_after(["W6F Y5del A4AG M1L"], written) == "M-2L A9aAG Y9ddel W10F"
  expect changes_after(["K2GK", "M1del"], written) == "M-2G"
}

import ./edits { letters_text }
import ./helpers { edits_of, original }

// Judges a note whose parent is the `written` original without its K2.
fn verdict(written: Str, words: Str, stated: Numbering? = none) -> Text {
  parent = Chain.of_original(original(written)).apply(edits_of("K2del"), :original)
  match judge(Recipe { parent: "V1", edits: edits_of(words), stated }, [parent]) {
    :resolved(readings) => "resolved: {shown(readings)}"
    :ambiguous(readings) => "ambiguous: {shown(readings)}"
    :empty => "empty"
    :mismatched(mismatches) =>
      "mismatched: {mismatches.map(mismatch => mismatch.numbering.name).join(", ")}"
  }
}

fn shown(readings: [Reading]) -> Text {
  readings.map(reading => "{reading.numbering} {letters_text(reading.chain.letters())}").join(", ")
}

expect verdict("MKTAY", "A4G") == "resolved: original MTGY"
expect verdict("MKTAY", "A3G") == "resolved: parent MTGY"
expect verdict("MKTAY", "M1G") == "resolved: original GTAY, parent GTAY"
expect verdict("MKTAY", "W3G") == "mismatched: original, parent"

test "two numberings that fit are ambiguous only if their sequences differ" {
  expect verdict("MKAAY", "A3G") == "ambiguous: original MGAY, parent MAGY"
  expect verdict("MKAAY", "A3del") == "resolved: original MAY, parent MAY"
}

test "a note that leaves no letter is empty, even if only one numbering fits" {
  expect verdict("MK", "M1del") == "empty"
  expect verdict("MKT", each("M1del T3del", "M1del T2del")) == "empty"
  expect verdict("MKT", "T3del") == "resolved: original M"
}

test "one note can't mix the numberings" {
  expect verdict("MKTAY", "T2S Y5F") == "mismatched: original, parent"
}

test "a note that states its numbering is read only that way" {
  expect verdict("MKAAY", "A3G", :parent) == "resolved: parent MAGY"
  expect verdict("MKTAY", "A3G", :original) == "mismatched: original"
}

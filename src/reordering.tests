import ./note_file

// The claim would say nothing if no two files met its conditions.
test "a file and its lines in another order are what the claim is about" {
  downward = note_file.parse("WT: MKT\nV1 = WT + K2del\nV2 = V1 + T2S (parent)")
  written = "V2 = V1 + T2S (parent)\nWT: MKT\nV1 = WT + K2del"
  claim is_reordering(downward, note_file.parse(written))
    and is_same_note(downward, note_file.parse(written), 2, 0)
  claim not is_reordering(downward, note_file.parse(written.replace("K2del", "K2R")))
}

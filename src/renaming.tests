import ./helpers { position }
import ./note_file

// The claim would say nothing if no two files met its conditions.
test "a file and its numbered twin are what the claim is about" {
  plain = note_file.parse("WT: MKT\nV1 = WT + K2del (original)\nV2 = V1 + T2S (parent)")
  written = "WT: MKT (always numbered -1..1, 1a)\nV1 = WT + K1del\nV2 = V1 + T2S (parent)"
  names: Names =
    Map.of([("1", "-1"), ("2", "1"), ("3", "1a")], ((from, to)) => (position(from), position(to)))
  claim is_one_to_one(names) and is_renamed_lineage(plain, note_file.parse(written), 2, names)
  claim not is_renamed_lineage(plain, note_file.parse(written.replace("K1del", "K2del")), 2, names)
}

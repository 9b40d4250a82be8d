// The limit on a variant's histories.
import server/scenarios
import ../helpers { doubtful_pairs }
import ./tool { expect_report }

with scenarios

// What `read` prints for `doubtful_pairs`, up to Last. Each V lists the deletion of a pair's first
// A.
fn report_on_pairs(pairs: Int) -> Text {
  var printed = "WT: original\n  sequence: MK{"AAG".repeat(pairs)}\n\n", deletions = ""
  for number in 0..=pairs {
    printed.add("V{number}: resolved, counting from the original or the parent\n")
    printed.add("  changes from WT: K2del{deletions}\n")
    printed.add("  sequence: M{"AAG".repeat(pairs - number)}{"AG".repeat(number)}\n\n")
    deletions = " A{3 * (pairs - number)}del{deletions}"
  }

  printed
}

test "a variant with 256 histories has children" {
  ending = """
    Last: resolved, counting from the original
      changes from WT: K2del A3S A4del A6S A7del A9S A10del A12S A13del A15S A16del A18S A19del A21S A22del A24S A25del
      sequence: MSGSGSGSGSGSGSGSG

    no duplicates

    """
  expect_report(doubtful_pairs(8), report_on_pairs(8) + ending)
}

test "a variant with 512 histories is resolved, and only its descendants are blocked" {
  ending = """
    Last: blocked
      its parent V9 has too many histories; state the numbering in its lineage

    Next: blocked
      its parent Last has no sequence

    Other: resolved, counting from the original or the parent
      changes from WT: K2R
      sequence: MRAAGAAGAAGAAGAAGAAGAAGAAGAAG

    no duplicates

    """
  written = doubtful_pairs(9) + "Next = Last + M1L\nOther = WT + K2R\n"
  expect_report(written, report_on_pairs(9) + ending, without_sequence: 2)
}

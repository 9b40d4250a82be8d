// Variants that have several histories, and the limit on those.
import server/scenarios
import ../helpers { doubtful_pairs }
import ./tool { expect_report }

with scenarios

test "a child of several histories gets each one's sequence, or each one's reason" {
  written = """
    WT: MKKAAAAAY
    V1 = WT + K2del K3del
    V2 = V1 + A4del
    V3 = V2 + A5G
    V4 = V2 + W4G W2G
    """
  printed = """
    WT: original
      sequence: MKKAAAAAY

    V1: resolved, counting from the original or the parent
      changes from WT: K2del K3del
      sequence: MAAAAAY

    V2: resolved, counting from the original or the parent
      changes from WT: K2del K3del A4del
      sequence: MAAAAY

    V3: ambiguous
      counting from the original
        changes from WT: K2del K3del A4del A5G
        sequence: MGAAAY
      counting from the original
        changes from WT: K2del K3del A5G A6del
        sequence: MAGAAY
      counting from the parent
        changes from WT: K2del K3del A4del A8G
        sequence: MAAAGY

    V4: mismatched
      counting from the original, no letter has position 4
      counting from the original, position 4 has A, not W
      counting from the parent, position 4 has A, not W

    no duplicates

    """
  expect_report(written, printed, without_sequence: 2)
}

test "siblings may each settle which of two equal letters went" {
  written = """
    WT: MKTAAAY
    V1 = WT + K2del
    V2 = V1 + A4del
    V3 = V2 + A4G (original)
    V4 = V2 + A5G (original)
    V5 = V3 + G5S (original)
    """
  printed = """
    WT: original
      sequence: MKTAAAY

    V1: resolved, counting from the original or the parent
      changes from WT: K2del
      sequence: MTAAAY

    V2: resolved, counting from the original or the parent
      changes from WT: K2del A4del
      sequence: MTAAY

    V3: resolved, counting from the original
      changes from WT: K2del A4G A5del
      sequence: MTGAY

    V4: resolved, counting from the original
      changes from WT: K2del A4del A5G
      sequence: MTGAY

    V5: mismatched
      counting from the original, no letter has position 5

    duplicates: V3 V4

    """
  expect_report(written, printed, without_sequence: 1)
}

// What `read` prints for `doubtful_pairs`, up to Last. Each V lists the deletion of a pair's first
// A.
fn report_on_pairs(pairs: Int) -> Text {
  var printed = "WT: original\n  sequence: MK{"AAG".repeat(pairs)}\n\n", deletions = ""
  for number in 0..=pairs {
    printed.add("V{number}: resolved, counting from the original or the parent\n")
    printed.add("  changes from WT: K2del{deletions}\n")
    printed.add("  sequence: M{"AAG".repeat(pairs - number)}{"AG".repeat(number)}\n\n")
    deletions = " A{3 * (pairs - number)}del{deletions}"
  }

  printed
}

test "a variant with 256 histories has children" {
  ending = """
    Last: resolved, counting from the original
      changes from WT: K2del A3S A4del A6S A7del A9S A10del A12S A13del A15S A16del A18S A19del A21S A22del A24S A25del
      sequence: MSGSGSGSGSGSGSGSG

    no duplicates

    """
  expect_report(doubtful_pairs(8), report_on_pairs(8) + ending)
}

test "a variant with 512 histories is resolved, and only its descendants are blocked" {
  ending = """
    Last: blocked
      its parent V9 has too many histories; state the numbering in its lineage

    Next: blocked
      its parent Last has no sequence

    Other: resolved, counting from the original or the parent
      changes from WT: K2R
      sequence: MRAAGAAGAAGAAGAAGAAGAAGAAGAAG

    no duplicates

    """
  written = doubtful_pairs(9) + "Next = Last + M1L\nOther = WT + K2R\n"
  expect_report(written, report_on_pairs(9) + ending, without_sequence: 2)
}

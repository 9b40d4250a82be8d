// A parent may stand on any line, or on none.
import server/scenarios
import ./tool { expect_report }

with scenarios

test "a parent may come after its child" {
  written = """
    WT: MKTAAYW
    V10 = V2 + Y6F
    V2 = WT + K2del
    """
  printed = """
    WT: original
      sequence: MKTAAYW

    V10: resolved, counting from the original
      changes from WT: K2del Y6F
      sequence: MTAAFW

    V2: resolved, counting from the original or the parent
      changes from WT: K2del
      sequence: MTAAYW

    no duplicates

    """
  expect_report(written, printed)
}

test "a lineage may run upward, to an original on the last line" {
  written = """
    V3 = V2 + W7F (original)
    V2 = V1 + G3S (parent)
    V1 = WT + K2KG
    WT: MKTAAYW
    """
  printed = """
    V3: resolved, counting from the original
      changes from WT: K2KS W7F
      sequence: MKSTAAYF

    V2: resolved, counting from the parent
      changes from WT: K2KS
      sequence: MKSTAAYW

    V1: resolved, counting from the original or the parent
      changes from WT: K2KG
      sequence: MKGTAAYW

    WT: original
      sequence: MKTAAYW

    no duplicates

    """
  expect_report(written, printed)
}

test "a variant whose parent comes later has the same doubts and reasons" {
  written = """
    V2 = V1 + A4G
    V3 = V2 + W7F
    WT: MKTAAYW
    V4 = V1 + K2del (original)
    V1 = WT + K2del
    """
  printed = """
    V2: ambiguous
      counting from the original
        changes from WT: K2del A4G
        sequence: MTGAYW
      counting from the parent
        changes from WT: K2del A5G
        sequence: MTAGYW

    V3: blocked
      its parent V2 has no sequence

    WT: original
      sequence: MKTAAYW

    V4: mismatched
      counting from the original, no letter has position 2

    V1: resolved, counting from the original or the parent
      changes from WT: K2del
      sequence: MTAAYW

    no duplicates

    """
  expect_report(written, printed, without_sequence: 3)
}

test "duplicates are in the file's order, wherever their parents stand" {
  written = """
    B2 = B1 + K2del
    A2 = A1 + W7WG
    A1 = WT + K2del
    B1 = WT + W7WG
    Same = WT
    Copy = A1
    WT: MKTAAYW
    """
  printed = """
    B2: resolved, counting from the original or the parent
      changes from WT: K2del W7WG
      sequence: MTAAYWG

    A2: resolved, counting from the original
      changes from WT: K2del W7WG
      sequence: MTAAYWG

    A1: resolved, counting from the original or the parent
      changes from WT: K2del
      sequence: MTAAYW

    B1: resolved, counting from the original or the parent
      changes from WT: W7WG
      sequence: MKTAAYWG

    Same: resolved, counting from the original or the parent
      changes from WT: none
      sequence: MKTAAYW

    Copy: resolved, counting from the original or the parent
      changes from WT: K2del
      sequence: MTAAYW

    WT: original
      sequence: MKTAAYW

    duplicates: B2 A2
    duplicates: A1 Copy
    duplicates: Same WT

    """
  expect_report(written, printed)
}

test "a variant is orphaned only if its parent isn't in the file" {
  written = """
    V2 = V1 + T3del
    WT: MKTAAYW
    V1 = V9 + K2del
    """
  printed = """
    V2: blocked
      its parent V1 has no sequence

    WT: original
      sequence: MKTAAYW

    V1: orphaned
      its parent V9 isn't in the file

    no duplicates

    """
  expect_report(written, printed, without_sequence: 2)
}

test "each note in or below a circle is blocked, for the usual reason" {
  circle = each("A = B\nB = A + K2R", "A = B + K2R\nB = A + R2K")
  written = "{circle}\nC = C\nD = A\nWT: MKTAAYW\n"
  printed = """
    A: blocked
      its parent B has no sequence

    B: blocked
      its parent A has no sequence

    C: blocked
      its parent C has no sequence

    D: blocked
      its parent A has no sequence

    WT: original
      sequence: MKTAAYW

    no duplicates

    """
  expect_report(written, printed, without_sequence: 4)
}

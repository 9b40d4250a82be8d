// Edits that spell a word, put a letter back or leave no letter.
import server/scenarios
import ./tool { expect_report }

with scenarios

test "delins spells any letters, and is printed only where it's needed" {
  written = """
    WT: MKTAAYW
    V1 = WT + K2delinsDEL
    V2 = WT + K2DE
    V3 = V2 + E3EL
    V4 = WT + K2delinsR A4GLYS
    V5 = WT + A4delinsALA
    """
  printed = """
    WT: original
      sequence: MKTAAYW

    V1: resolved, counting from the original or the parent
      changes from WT: K2delinsDEL
      sequence: MDELTAAYW

    V2: resolved, counting from the original or the parent
      changes from WT: K2DE
      sequence: MDETAAYW

    V3: resolved, counting from the parent
      changes from WT: K2delinsDEL
      sequence: MDELTAAYW

    V4: resolved, counting from the original or the parent
      changes from WT: K2R A4GLYS
      sequence: MRTGLYSAYW

    V5: resolved, counting from the original or the parent
      changes from WT: A4delinsALA
      sequence: MKTALAAYW

    duplicates: V1 V3

    """
  expect_report(written, printed)
}

test "a letter that's deleted and inserted again has no position, in a loosely written file" {
  written = "\u{feff}# round 1\r\nWT: MKT AYW\r\n\r\nV1=WT+M01GGM,/Y5F\r\nV2 = WT + T3del\r\n"
    + "V3 = V2 + K2KT\r\nV4 = V3 + T3S (original)\r\nV5 = V3 + T3S"
  printed = """
    WT: original
      sequence: MKTAYW

    V1: resolved, counting from the original or the parent
      changes from WT: M1GGM Y5F
      sequence: GGMKTAFW

    V2: resolved, counting from the original or the parent
      changes from WT: T3del
      sequence: MKAYW

    V3: resolved, counting from the original or the parent
      changes from WT: K2KT T3del
      sequence: MKTAYW

    V4: mismatched
      counting from the original, no letter has position 3

    V5: resolved, counting from the parent
      changes from WT: K2KS T3del
      sequence: MKSAYW

    duplicates: WT V3

    """
  expect_report(written, printed, without_sequence: 1)
}

test "a variant with no letters is empty, and is nobody's parent or duplicate" {
  written = """
    WT: MK
    V1 = WT + M1del K2del
    V2 = WT + K2del M1del (parent)
    V3 = V1
    V4 = WT + M1del T2del
    V5 = WT + M1del
    """
  printed = """
    WT: original
      sequence: MK

    V1: empty
      its note deletes every letter

    V2: empty
      its note deletes every letter

    V3: blocked
      its parent V1 has no sequence

    V4: mismatched
      counting from the original, position 2 has K, not T
      counting from the parent, position 2 has K, not T

    V5: resolved, counting from the original or the parent
      changes from WT: M1del
      sequence: K

    no duplicates

    """
  expect_report(written, printed, without_sequence: 4)
}

test "a variant is empty if it deletes the last letter that its ancestors left" {
  written = """
    V3 = V2 + K4R
    V2 = V1 + K4del
    V1 = WT + M-1del T5del
    WT: MKT (always numbered -1, 4..5)
    """
  printed = """
    V3: blocked
      its parent V2 has no sequence

    V2: empty
      its note deletes every letter

    V1: resolved, counting from the original
      changes from WT: M-1del T5del
      sequence: K

    WT: original
      sequence: MKT
      numbered: -1, 4..5

    no duplicates

    """
  expect_report(written, printed, without_sequence: 2)
}

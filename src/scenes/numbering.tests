// An original may declare its letters' positions.
import server/scenarios
import ./tool { expect_report }

with scenarios

test "a gap in an original's positions parts the two numberings" {
  written = """
    WT: MKTAAYW (numbered 1..2, 4..8)
    V1 = WT + Y7F
    V2 = WT + Y6F
    V3 = WT + A5G
    V4 = V3 + W8F
    V5 = WT + K2KG
    V6 = V5 + G3S (original)
    V7 = V5 + G3S
    """
  printed = """
    WT: original
      sequence: MKTAAYW
      numbered: 1..2, 4..8

    V1: resolved, counting from the original
      changes from WT: Y7F
      sequence: MKTAAFW

    V2: resolved, counting from the parent
      changes from WT: Y7F
      sequence: MKTAAFW

    V3: ambiguous
      counting from the original
        changes from WT: A5G
        sequence: MKTGAYW
      counting from the parent
        changes from WT: A6G
        sequence: MKTAGYW

    V4: blocked
      its parent V3 has no sequence

    V5: resolved, counting from the original or the parent
      changes from WT: K2KG
      sequence: MKGTAAYW

    V6: mismatched
      counting from the original, no letter has position 3

    V7: resolved, counting from the parent
      changes from WT: K2KS
      sequence: MKSTAAYW

    duplicates: V1 V2

    """
  expect_report(written, printed, without_sequence: 3)
}

test "notes and changes name negative and lettered positions" {
  written = """
    WT: MKTAAYW (numbered -2..2, 2a, 2d, 3)
    V1 = WT + Y2ddel M-2del
    V2 = V1 + W3F A2aAG
    V3 = V1 + K-1GK
    V4 = V1 + Y2dF
    V5 = WT + A2del
    """
  printed = """
    WT: original
      sequence: MKTAAYW
      numbered: -2..2, 2a, 2d, 3

    V1: resolved, counting from the original
      changes from WT: M-2del Y2ddel
      sequence: KTAAW

    V2: resolved, counting from the original
      changes from WT: M-2del A2aAG Y2ddel W3F
      sequence: KTAAGF

    V3: resolved, counting from the original
      changes from WT: M-2G Y2ddel
      sequence: GKTAAW

    V4: mismatched
      counting from the original, no letter has position 2d
      counting from the parent, no letter has position 2d

    V5: resolved, counting from the original
      changes from WT: A2del
      sequence: MKTAYW

    no duplicates

    """
  expect_report(written, printed, without_sequence: 1)
}

test "each original has its own positions, printed with the longest ranges" {
  written = """
    A: MKTAAYW (numbered -1,1, 2..3 ,3a, 4..4, 5)
    B: MRTAAYW
    C: MK (numbered 28, 30)
    A1 = A + K1R
    B1 = B + A3aG
    """
  printed = """
    A: original
      sequence: MKTAAYW
      numbered: -1..3, 3a, 4..5

    B: original
      sequence: MRTAAYW

    C: original
      sequence: MK
      numbered: 28, 30

    A1: resolved, counting from the original
      changes from A: K1R
      sequence: MRTAAYW

    B1: mismatched
      counting from the original, no letter has position 3a
      counting from the parent, no letter has position 3a

    duplicates: B A1

    """
  expect_report(written, printed, without_sequence: 1)
}

test "under an always numbered original, only a note marked (parent) counts from its parent" {
  written = """
    WT: MKTAAYW (always numbered 1..7)  # we never count from the parent
    V1 = WT + K2del
    V2 = V1 + A4G
    V3 = V1 + Y5F
    V4 = V1 + Y5F (parent)
    V5 = V4 + A5G
    """
  printed = """
    WT: original
      sequence: MKTAAYW
      numbered: 1..7

    V1: resolved, counting from the original
      changes from WT: K2del
      sequence: MTAAYW

    V2: resolved, counting from the original
      changes from WT: K2del A4G
      sequence: MTGAYW

    V3: mismatched
      counting from the original, position 5 has A, not Y

    V4: resolved, counting from the parent
      changes from WT: K2del Y6F
      sequence: MTAAFW

    V5: resolved, counting from the original
      changes from WT: K2del A5G Y6F
      sequence: MTAGFW

    no duplicates

    """
  expect_report(written, printed, without_sequence: 1)
}

test "always numbered reaches descendants that stand above their original" {
  written = """
    V2 = V1 + A2G
    V1 = WT + K-1del
    V3 = V1 + T2S (parent)
    WT: MKTAAYW (always numbered -2..2, 2a, 5..6)
    """
  printed = """
    V2: resolved, counting from the original
      changes from WT: K-1del A2G
      sequence: MTGAYW

    V1: resolved, counting from the original
      changes from WT: K-1del
      sequence: MTAAYW

    V3: resolved, counting from the parent
      changes from WT: K-1del T1S
      sequence: MSAAYW

    WT: original
      sequence: MKTAAYW
      numbered: -2..2, 2a, 5..6

    no duplicates

    """
  expect_report(written, printed)
}

test "Savinase is read by the trade's numbers" {
  written = """
    Savinase: AQSVPWGISRVQAPAAHNRGLTGSGVKVAVLDTGISTHPDLNIRGGASFVPGEPSTQDGNGHGTHVAGTIAALNNSIGVLGVAPSAELYAVKVLGASGSGSVSSIAQGLEWAGNNGMHVANLSLGSPSPSATLEQAVNSATSRGVLVVAASGNSGAGSISYPARYANAMAVGATDQNNNRASFSQYGAGLDIVAPGVNVQSTYPGSTYASLNGTSMATPHVAGAAALVKQKNPSWSNVQIRNHLKNTATSLGSTNLYGSGLVNAEAATR (always numbered 1..35, 37..57, 59..157, 159..161, 165..275)
    R1 = Savinase + S99SE
    R2 = R1 + N76D M222S
    R3 = R2 + E98D (parent)
    R4 = Savinase + M222S/S99SD/N76D
    R5 = R1 + I35ID A194P
    """
  printed = """
    Savinase: original
      sequence: AQSVPWGISRVQAPAAHNRGLTGSGVKVAVLDTGISTHPDLNIRGGASFVPGEPSTQDGNGHGTHVAGTIAALNNSIGVLGVAPSAELYAVKVLGASGSGSVSSIAQGLEWAGNNGMHVANLSLGSPSPSATLEQAVNSATSRGVLVVAASGNSGAGSISYPARYANAMAVGATDQNNNRASFSQYGAGLDIVAPGVNVQSTYPGSTYASLNGTSMATPHVAGAAALVKQKNPSWSNVQIRNHLKNTATSLGSTNLYGSGLVNAEAATR
      numbered: 1..35, 37..57, 59..157, 159..161, 165..275

    R1: resolved, counting from the original
      changes from Savinase: S99SE
      sequence: AQSVPWGISRVQAPAAHNRGLTGSGVKVAVLDTGISTHPDLNIRGGASFVPGEPSTQDGNGHGTHVAGTIAALNNSIGVLGVAPSAELYAVKVLGASEGSGSVSSIAQGLEWAGNNGMHVANLSLGSPSPSATLEQAVNSATSRGVLVVAASGNSGAGSISYPARYANAMAVGATDQNNNRASFSQYGAGLDIVAPGVNVQSTYPGSTYASLNGTSMATPHVAGAAALVKQKNPSWSNVQIRNHLKNTATSLGSTNLYGSGLVNAEAATR

    R2: resolved, counting from the original
      changes from Savinase: N76D S99SE M222S
      sequence: AQSVPWGISRVQAPAAHNRGLTGSGVKVAVLDTGISTHPDLNIRGGASFVPGEPSTQDGNGHGTHVAGTIAALDNSIGVLGVAPSAELYAVKVLGASEGSGSVSSIAQGLEWAGNNGMHVANLSLGSPSPSATLEQAVNSATSRGVLVVAASGNSGAGSISYPARYANAMAVGATDQNNNRASFSQYGAGLDIVAPGVNVQSTYPGSTYASLNGTSSATPHVAGAAALVKQKNPSWSNVQIRNHLKNTATSLGSTNLYGSGLVNAEAATR

    R3: resolved, counting from the parent
      changes from Savinase: N76D S99SD M222S
      sequence: AQSVPWGISRVQAPAAHNRGLTGSGVKVAVLDTGISTHPDLNIRGGASFVPGEPSTQDGNGHGTHVAGTIAALDNSIGVLGVAPSAELYAVKVLGASDGSGSVSSIAQGLEWAGNNGMHVANLSLGSPSPSATLEQAVNSATSRGVLVVAASGNSGAGSISYPARYANAMAVGATDQNNNRASFSQYGAGLDIVAPGVNVQSTYPGSTYASLNGTSSATPHVAGAAALVKQKNPSWSNVQIRNHLKNTATSLGSTNLYGSGLVNAEAATR

    R4: resolved, counting from the original
      changes from Savinase: N76D S99SD M222S
      sequence: AQSVPWGISRVQAPAAHNRGLTGSGVKVAVLDTGISTHPDLNIRGGASFVPGEPSTQDGNGHGTHVAGTIAALDNSIGVLGVAPSAELYAVKVLGASDGSGSVSSIAQGLEWAGNNGMHVANLSLGSPSPSATLEQAVNSATSRGVLVVAASGNSGAGSISYPARYANAMAVGATDQNNNRASFSQYGAGLDIVAPGVNVQSTYPGSTYASLNGTSSATPHVAGAAALVKQKNPSWSNVQIRNHLKNTATSLGSTNLYGSGLVNAEAATR

    R5: resolved, counting from the original
      changes from Savinase: I35ID S99SE A194P
      sequence: AQSVPWGISRVQAPAAHNRGLTGSGVKVAVLDTGIDSTHPDLNIRGGASFVPGEPSTQDGNGHGTHVAGTIAALNNSIGVLGVAPSAELYAVKVLGASEGSGSVSSIAQGLEWAGNNGMHVANLSLGSPSPSATLEQAVNSATSRGVLVVAASGNSGAGSISYPARYANAMAVGATDQNNNRASFSQYGPGLDIVAPGVNVQSTYPGSTYASLNGTSMATPHVAGAAALVKQKNPSWSNVQIRNHLKNTATSLGSTNLYGSGLVNAEAATR

    duplicates: R3 R4

    """
  expect_report(written, printed)
}

// These tests call the real Python.
import ./helpers { all_runs, made_up, needs_delins }

fn answers(notes: Str) -> List<Answer> {
  :ok(entries) = OldTool.read_notes(notes) else fail NoAnswer {}
  entries.map(entry => entry.answer)
}

test "the old reader follows inherited substitutions" {
  expect answers("WT: MK TA  # the original\n\nV1 = WT + K2R, A4G\nV2 = V1 + R2S (parent)\n")
    == [:sequence("MKTA"), :sequence("MRTG"), :sequence("MSTG")]
}

test "the old reader refuses a letter that isn't there, and what descends from it" {
  edit_text = each("A2G", "A5G")
  expect answers("WT: MKTA\nV1 = WT + {edit_text}\nV2 = V1 + M1A")[1..] == [:refused, :refused]
}

test "the old reader can't follow an insertion or a deletion" {
  edit_text = each("K2del", "K2KG")
  expect answers("WT: MKTA\nV1 = WT + {edit_text}\nV2 = V1 + M1A")[1..]
    == [:unsupported, :unsupported]
}

test "a seed repeats its notes" {
  expect made_up(1, 30, 20, "AGKM") == made_up(1, 30, 20, "AGKM")
  expect made_up(1, 30, 20, "AGKM") != made_up(2, 30, 20, "AGKM")
}

test "the old reader reads back the substitutions that the writer meant" {
  written = made_up(each(0..5), each(1, 4, 30), 40, "AGKM")
  read_back = answers(written.notes)
  expect read_back.size == 41 and written.sequences.size == 41
  for at, answer in read_back {
    expect answer == :unsupported or answer == :sequence(written.sequences[at])
  }
}

test "the writer uses delins for each word, and for nothing else" {
  // It replaces a letter with at most three, so it can spell a word from that word's own letters.
  for word in all_runs(3).filter(run => needs_delins(run)) {
    written = made_up(1, 12, 1000, word)
    expect written.notes.contains("delins{word}")
    for edit_text in written.notes.lines()[1..].flat_map(line => line.words().list()[4..]) {
      spelled = edit_text[edit_text.skip(1, ascii_set("0123456789"))..]
      expect spelled.starts_with("delins") == needs_delins(spelled.trim_prefix("delins"))
    }
  }
}

test "the old reader finds a parent on a later line" {
  expect answers("V2 = V1 + R2S\nV3 = V2 + A4G\nWrong = V1 + K2S\nV1 = WT + K2R\nWT: MKTA")
    == [:sequence("MSTA"), :sequence("MSTG"), :refused, :sequence("MRTA"), :sequence("MKTA")]
  expect answers("V3 = V2 + M1A\nV2 = V1\nV1 = WT + K2del\nWT: MKTA")[..3]
    == [:unsupported, :unsupported, :unsupported]
}

test "the old reader refuses a circle, unless it can't read a note in it" {
  expect answers("A = B + K2R\nB = A + R2K\nC = C") == [:refused, :refused, :refused]
  expect answers("A = B + K2R\nB = A + R2del") == [:unsupported, :unsupported]
}

// What each command prints, and its exit codes.
import glue
import sim
import server/scenarios { CommandResult }
import ../helpers { every_outcome }
import ../old_tool { Entry, Length, OldTool }
import ./tool { expect_report, run_tool }

with scenarios

const every_outcome_report = """
  WT: original
    sequence: MKTAAYW

  V1: resolved, counting from the original or the parent
    changes from WT: K2del
    sequence: MTAAYW

  V2: resolved, counting from the original
    changes from WT: K2del Y6F
    sequence: MTAAFW

  V3: resolved, counting from the parent
    changes from WT: K2del Y6F
    sequence: MTAAFW

  V4: ambiguous
    counting from the original
      changes from WT: K2del A4G
      sequence: MTGAYW
    counting from the parent
      changes from WT: K2del A5G
      sequence: MTAGYW

  V5: blocked
    its parent V4 has no sequence

  V6: mismatched
    counting from the original, no letter has position 2
    counting from the parent, position 2 has T, not K

  V7: orphaned
    its parent V0 isn't in the file

  V8: resolved, counting from the original
    changes from WT: K2del W7WH
    sequence: MTAAYWH

  V9: resolved, counting from the original or the parent
    changes from WT: none
    sequence: MKTAAYW

  duplicates: WT V9
  duplicates: V2 V3

  """

fn run_on_every_outcome(command: Str) -> CommandResult {
  run_tool("{command} notes", files: [("notes", every_outcome)])
}

test "read prints what README.md shows" {
  written = """
    WT: MKTAAYW
    V1 = WT + K2del
    V2 = V1 + Y6F    # counts from the original
    V3 = V1 + Y5F    # counts from V1
    V4 = V1 + A4G    # could be either
    """
  printed = """
    WT: original
      sequence: MKTAAYW

    V1: resolved, counting from the original or the parent
      changes from WT: K2del
      sequence: MTAAYW

    V2: resolved, counting from the original
      changes from WT: K2del Y6F
      sequence: MTAAFW

    V3: resolved, counting from the parent
      changes from WT: K2del Y6F
      sequence: MTAAFW

    V4: ambiguous
      counting from the original
        changes from WT: K2del A4G
        sequence: MTGAYW
      counting from the parent
        changes from WT: K2del A5G
        sequence: MTAGYW

    duplicates: V2 V3

    """
  expect_report(written, printed, without_sequence: 1)
}

test "read reports every variant, and exits with 1 if any has no sequence" {
  expect run_on_every_outcome("read") == CommandResult {
    exit_code: 1,
    stdout: every_outcome_report,
    stderr: "variants: no sequence for 4 variants\n",
  }
}

test "one variant with no sequence, for any reason, is enough for exit code 1" {
  recipe = each("V1 + A3G", "V1 + W3G", "Missing", "V1 + M1del A2del A3del Y4del")
  ran = run_tool("read -", "WT: MKAAY\nV1 = WT + K2del\nV2 = {recipe}")
  expect ran.exit_code == 1 and ran.stderr == "variants: no sequence for 1 variant\n"
}

test "read takes standard input" {
  expect_report("WT: MK", "WT: original\n  sequence: MK\n\nno duplicates\n")
  expect_report("", "no duplicates\n")
}

test "compare counts the cases on which the readers agree" {
  expect run_on_every_outcome("compare")
    == CommandResult { stdout: "same: 3, different: 0, beyond the old reader: 7\n" }
}

test "compare takes names that begin with a digit, and a tab in a sequence" {
  written = "10R: MK\tTA\n2b = 10R + K2R# a comment\n3c = 2b # another name\n"
  expect run_tool("compare -", written)
    == CommandResult { stdout: "same: 3, different: 0, beyond the old reader: 0\n" }
}

test "compare follows a parent on a later line" {
  written = "V2 = V1 + T3S\nV4 = V3 + M1L\nV3 = WT + K2del\nV1 = WT + K2R\nWT: MKTAAYW\n"
  expect run_tool("compare -", written)
    == CommandResult { stdout: "same: 3, different: 0, beyond the old reader: 2\n" }
}

test "compare counts a note that both readers refuse as the same" {
  written = """
    V2 = V1 + T3S
    V1 = WT + W2R
    V3 = Nobody + K2R
    V4 = V5
    V5 = V4 + K2R
    V6 = V7
    V7 = V6 + K2del
    V8 = WT + K2R/T3S (parent)
    WT: MKTAAYW
    """
  expect run_tool("compare -", written)
    == CommandResult { stdout: "same: 7, different: 0, beyond the old reader: 2\n" }
}

test "declared and lettered positions are beyond the old reader" {
  written = """
    A: MKTAAYW (numbered 2..8)
    A1 = A + K3R
    A2 = A1 + T3S
    B: MKTAAYW
    B1 = B + K2R
    B2 = B + K2aR
    """
  expect run_tool("compare -", written)
    == CommandResult { stdout: "same: 2, different: 0, beyond the old reader: 4\n" }
}

test "compare shows each difference, and exits with 1" {
  OldTool.read_notes.answer_next(:ok([
    Entry { name: "WT", answer: :sequence("MK") },
    Entry { name: "A", answer: :refused },
    Entry { name: "B", answer: :sequence("MG") },
  ]))
  expect run_tool("compare -", "WT: MK\nA = WT + K2R\nB = WT + A2G") == CommandResult {
    exit_code: 1,
    stdout: "A: differs\n  old: no sequence\n  new: MR\n\n"
      + "B: differs\n  old: MG\n  new: no sequence\n\n"
      + "same: 1, different: 2, beyond the old reader: 0\n",
    stderr: "variants: the readers differ\n",
  }
}

test "one difference is enough for exit code 1" {
  OldTool.read_notes.answer_next(:ok([Entry { name: "WT", answer: :sequence("MR") }]))
  expect run_tool("compare -", "WT: MK") == CommandResult {
    exit_code: 1,
    stdout: "WT: differs\n  old: MR\n  new: MK\n\nsame: 0, different: 1, beyond the old reader: 0\n",
    stderr: "variants: the readers differ\n",
  }
}

test "sample always writes the same notes for a seed" {
  printed = """
    WT: HEQCMICMAKCC
    V1 = WT + K10del
    V2 = WT + C7G K10C H1HM
    V3 = V2 + Q4D M2W M6H
    V4 = V3 + C4K D3del
    V5 = V3 + W2M A10del
    V6 = V3 + C11del

    """
  expect run_tool("sample --seed 7 --length 12 --count 6") == CommandResult { stdout: printed }
}

test "sample writes notes that both readers take" {
  written = run_tool("sample --seed 7 --length 40 --count 30")
  lines = written.stdout.lines()
  expect written.exit_code == 0 and lines.size == 31 and lines[0].size == "WT: ".size + 40
  expect run_tool("compare -", written.stdout).exit_code == 0
  expect run_tool("sample --length 0").exit_code == 2
}

test "if Python gives no usable answer, nothing is printed and the code is 3" {
  OldTool.read_notes.answer_next(:malformed)
  OldTool.read_notes.answer_next(:ok([Entry { name: "Other", answer: :sequence("MK") }]))
  OldTool.write_notes.answer_next(:malformed)
  expect run_tool("compare -", "WT: MK")
    == CommandResult { exit_code: 3, stderr: "variants: the old reader didn't answer\n" }
  expect run_tool("compare -", "WT: MK") == CommandResult {
    exit_code: 3,
    stderr: "variants: the old reader found different names in the notes\n",
  }

  expect run_tool("sample")
    == CommandResult { exit_code: 3, stderr: "variants: the old writer didn't answer\n" }
}

test "an exception in Python is shown, and the code is 3" {
  OldTool.read_notes.answer_next(:failed(glue.LibraryError { message: "ValueError: no" }))
  OldTool.write_notes.answer_next(:failed(glue.LibraryError { message: "MemoryError" }))
  expect run_on_every_outcome("compare") == CommandResult {
    exit_code: 3,
    stderr: "variants: Python raised ValueError: no\nvariants: the old reader didn't answer\n",
  }

  expect run_tool("sample") == CommandResult {
    exit_code: 3,
    stderr: "variants: Python raised MemoryError\nvariants: the old writer didn't answer\n",
  }
}

// A call of the real Python panics too, if its process ends.
type DeadPython {}

DeadPython is OldTool {
  fn read_notes(self, _notes: Str) -> OldTool.read_notes { panic("Python died") }

  fn write_notes(
    self,
    _seed: Int,
    _length: Length,
    _count: Size,
    _alphabet: Str,
  ) -> OldTool.write_notes {
    panic("Python died")
  }
}

test "if Python dies, each command that needs it exits with 3" with OldTool = DeadPython {} {
  sim.allow_panics(2)
  expect run_on_every_outcome("compare")
    == CommandResult { exit_code: 3, stderr: "variants: the old reader didn't answer\n" }
  expect run_tool("sample")
    == CommandResult { exit_code: 3, stderr: "variants: the old writer didn't answer\n" }
  expect run_on_every_outcome("read").stdout == every_outcome_report
}

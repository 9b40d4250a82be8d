// A file with a bad line is refused whole, and each such line is listed.
import server/scenarios { CommandResult }
import ./tool { expect_refusal, expect_report, run_tool }

with scenarios

test "notes that can't be read print nothing, and exit with 2" {
  expect_refusal("WT: MK\nV1 = WT + K2*\nWT: MA", [
    "line 2: \"K2*\" isn't an edit such as K2R, K2del or K2KGG",
    "line 3: the name WT is already taken",
  ])

  expect run_tool("read x")
    == CommandResult { exit_code: 2, stderr: "variants: \"x\": no such file or folder\n" }
}

test "a message gives a line's number as the file was written" {
  written = "V2 = V1 + T3S\n\nV3 = V2 + Y6\nV1 = WT + K2R\nWT: MKTAAYW\n"
  expect_refusal(written, ["line 3: \"Y6\" isn't an edit such as K2R, K2del or K2KGG"])

  expect_refusal("V1 = WT\nV1 = WT + K2R\nWT: MK\n", ["line 2: the name V1 is already taken"])
}

test "an original with a letter that's no amino acid is refused" {
  expect_refusal("WT: MKXTAAYW\nV1 = WT + A5G\n", [
    "line 1: expected a sequence of the twenty amino acids' capital letters",
  ])
}

test "a list that doesn't number each letter once is refused" {
  written = "WT: MKTAAYW (numbered 1..7)\nW2: MKTAAYW (numbered 1..9000000000000)\n"
  expect_refusal(written, [
    "line 2: the list has 9000000000000 positions, but the sequence has 7 letters",
  ])

  unsorted = "WT: MKTAAYW (numbered 1..3, 3b, 3a, 4..5)\nV1 = WT + K2R\n"
  expect_refusal(unsorted, ["line 1: positions have to rise, but 3a comes after 3b"])
}

test "a word isn't read as letters" {
  written = "WT: MKTAAYW\nV1 = WT + K2DEL\nV2 = WT + A4GLY\nV3 = WT + K2INSGG\n"
  ran = run_tool("read -", written)
  expect ran.exit_code == 2 and ran.stdout == ""

  messages = ran.stderr.lines()
  expect messages.size == 3
  for at, word in ["K2DEL", "A4GLY", "K2INSGG"] {
    expect messages[at].starts_with("variants: line {at + 2}: \"{word}\"")
    expect messages[at].contains("delins")
  }
}

test "a position that's edited twice is refused, however it's written" {
  expect_refusal("WT: MKTAAYW\nV1 = WT + K2R K02del\n", ["line 2: position 2 is edited twice"])
}

test "edits after a stated numbering aren't dropped" {
  expect_refusal("WT: MKTAAYW\nV1 = WT + K2R (parent) A4G\n", [
    "line 2: \"(parent)\" isn't an edit such as K2R, K2del or K2KGG",
  ])
}

test "a # in a parent's name doesn't make the edits vanish" {
  written = "WT: MKTAAYW\nV1 = WT + K2R# a comment\nV2 = V1#2 + T3S\n"
  expect_refusal(written, [
    "line 3: '#' directly follows the parent's name; put a space before a comment",
  ])
}

test "a comment doesn't hide the note after a lone carriage return" {
  expect_refusal("WT: MKTAAYW\nV1 = WT + K2R # first\rV2 = WT + T3S\n", [
    "line 2: a comment runs on past a line break; end each line with LF or CR LF",
  ])
}

test "a spreadsheet's error value doesn't hide an edit or a row" {
  expect_refusal("WT: MKTAAYW\nV1 = WT +\tK2R\t#N/A\tT3S\nV2 = WT +\tK2R\n", [
    "line 2: \"#N/A\" is a spreadsheet's error value; mend the cell that gave it",
  ])

  expect_refusal("WT: MKTAAYW\nV1 = WT + K2R\n#REF!\n", [
    "line 3: \"#REF!\" is a spreadsheet's error value; mend the cell that gave it",
  ])
}

test "a comment may mention an error value, and an original may spell its own name" {
  written = """
    WT: MKTAAYW
    #V9 = WT + K2R
    V1 = WT + K2R # N/A
    V2 = WT + T3S # was #REF!, 37°C
    RGD: RGD
    """
  printed = """
    WT: original
      sequence: MKTAAYW

    V1: resolved, counting from the original or the parent
      changes from WT: K2R
      sequence: MRTAAYW

    V2: resolved, counting from the original or the parent
      changes from WT: T3S
      sequence: MKSAAYW

    RGD: original
      sequence: RGD

    no duplicates

    """
  expect_report(written, printed)
}

test "a colon in place of = doesn't make a new enzyme" {
  expect_refusal("V1 = WT + K2R\nV2: WT\nWT: MKTAAYW\n", [
    "line 2: \"WT\" is another line's name; write = in place of : for a variant of it",
  ])
}

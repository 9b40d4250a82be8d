// Notes have to be UTF-8.
import server/scenarios { CommandResult }
import ./tool { run_tool }

with scenarios

fn not_utf8(number: Int) -> Text {
  "variants: line {number}: this line isn't UTF-8; save the notes as UTF-8\n"
}

test "a file in Latin-1 is refused" {
  latin: List<u8> = [0xe9]
  expect run_tool("read latin", files: [("latin", latin)])
    == CommandResult { exit_code: 2, stderr: not_utf8(1) }
}

test "a stray byte is listed by its line, and no other mistake is" {
  command = "{each("read", "compare")} latin"
  degree: List<u8> = [0xb0]
  latin = concat(["WT: MK\n# 37", degree, "C\nno note # 37°C\n\n", degree, degree])
  expect run_tool(command, files: [("latin", latin)])
    == CommandResult { exit_code: 2, stderr: not_utf8(2) + not_utf8(5) }
}

table Piece   | bytes: [u8]              | is_utf8: Bool {
  nothing     | []                       | true
  lone_cr     | [0x0d]                   | true
  degree      | [0xc2, 0xb0]             | true
  mark        | [0xef, 0xbb, 0xbf]       | true
  separator   | [0xe2, 0x80, 0xa8]       | true
  replacement | [0xef, 0xbf, 0xbd]       | true
  highest     | [0xf4, 0x8f, 0xbf, 0xbf] | true
  latin       | [0xb0]                   | false
  cut_off     | [0xe2, 0x80]             | false
  overlong_lf | [0xc0, 0x8a]             | false
  surrogate   | [0xed, 0xa0, 0x80]       | false
  too_high    | [0xf4, 0x90, 0x80, 0x80] | false
  utf16_mark  | [0xff, 0xfe]             | false
}

data Row { piece: Piece, starts_line: Bool, ends_line: Bool, has_cr: Bool }
type Rows = List<Row> where it.size <= 8

test "just the lines that aren't UTF-8 are listed, in order" (rows: Rows, has_last_ending: Bool) {
  var written = List<u8>(), expected = ""
  for at, row in rows {
    if not row.starts_line { written.extend("V{at} = WT # ") }
    written.extend(row.piece.bytes)
    if not row.ends_line { written.extend("C") }
    if has_last_ending or at + 1 < rows.size {
      written.extend(if row.has_cr { "\r\n" } else { "\n" })
    }

    if not row.piece.is_utf8 { expected.add(not_utf8(at + 1)) }
  }

  for command in ["read", "compare"] {
    ran = run_tool("{command} drawn", files: [("drawn", written)])
    if expected.is_empty() {
      expect not ran.stderr.contains("UTF-8")
    } else {
      expect ran == CommandResult { exit_code: 2, stderr: expected }
    }
  }
}

import unicode
import ./helpers { first_plane, mistakes_in }
import ./note_file

test "a comment can't swallow the notes after a lone carriage return" {
  expect mistakes_in("# Round 1\rWT: MKT\rV1 = WT + K2R\r") == [(1, :break_in_comment)]
  expect mistakes_in("WT: MKT\nV1 = WT + K2R #\rV2 = V1\n") == [(2, :break_in_comment)]

  // Nothing is hidden if the line ends there anyway.
  expect note_file.parse("WT: MKT # a\r\r\nV1 = WT # b\r").map(note => note.name) == ["WT", "V1"]
}

test "a comment can't swallow the notes after a word processor's line break" {
  expect mistakes_in("WT: MKT\nV1 = WT + K2R # first\u{2028}V2 = WT + K2R\n").map(bad => bad.0)
    == [2]
  expect mistakes_in("WT: MKT # Round 1\u{0b}V1 = WT + K2R\n").map(bad => bad.0) == [1]
}

// Unicode's own tables say where a line ends, so that these tests share no list with the code.
fn ends_a_line(char: Char) -> Bool {
  char.is_space() and char != '\t' and unicode.category(char) != :space_separator
}

fn names_read(text: Str) -> List<Text>? {
  note_file.parse(text).map(note => note.name) catch _ { none }
}

test "a comment may hold any character, unless it ends a line" {
  for char in first_plane() {
    names = names_read("WT: MKT # a{char}V1 = WT")
    if char == '\n' {
      expect names == ["WT", "V1"]
    } else if ends_a_line(char) {
      expect names is none
    } else {
      expect names == ["WT"]
    }
  }
}

test "however its lines end, a file is refused or has all its notes read" {
  endings = first_plane().filter(ends_a_line)
  expect endings.size == 7

  lines: List<Str> = ["# é", "WT: MKT", "V1 = WT + K2R #", "V2 = V1 # a # b", ""]
  for first in lines {
    for second in lines {
      if first == second { continue }
      expected = note_file.parse("{first}\n{second}\n")
      for between in endings {
        for last in endings {
          found = note_file.parse("{first}{between}{second}{last}") catch _ { continue }
          expect found == expected
        }
      }
    }
  }
}

// The notes in a file, or else its mistakes.
fn reading(text: Str) -> (List<Note>, List<(Int, Mistake)>) {
  (note_file.parse(text) catch _ { [] }, mistakes_in(text))
}

test "a # starts a comment wherever it stands, unless it's stuck to a parent's name" {
  parent = each("P", "V1.b-2_", "K2R", "parent")
  gap = each("", " ", "\t")
  ending = each("", "+K2R", "+ T3S K2R", "(parent)", "+K2del (original)")
  start = "V2{gap}={gap}"
  line = "{start}{parent}{gap}{ending}{gap}"
  for at in 0..=line.size {
    found = reading("{line[..at]}#{line[at..]}")
    if start.size < at <= start.size + parent.size {
      ([], [(1, mistake)]) = found else panic("the # at {at} in {line} was accepted")
      expect mistake.message().contains("space before a comment")
    } else {
      expect found == reading(line[..at])
    }
  }
}

test "a # starts a comment anywhere in an original's line" {
  line = each("WT : MK TA ", "WT: MKT (numbered 1..2, 2a) ")
  for at in 0..=line.size {
    expect reading("{line[..at]}#{line[at..]}") == reading(line[..at])
  }
}

const spreadsheet_errors: List<Text> = [
  "#N/A", "#REF!", "#VALUE!", "#NAME?", "#DIV/0!", "#NUM!", "#NULL!",
]

// A line of each kind. The last is malformed as it stands.
const rows: List<Text> = [
  "",
  "W2:\tMK TA (numbered 1..4)",
  "V1\t=\tWT\t+\tK2R,T3S (parent) ",
  "V2=WT",
  "V3 = WT + K2",
]

test "an error value is refused and quoted, whatever stands before it or after it" (after: Text) {
  value = each(spreadsheet_errors)
  for row in rows {
    for at in 0..=row.size {
      for rest in [row[at..], after.cut('\n').0, "\rV4 = WT"] {
        [(2, mistake)] = mistakes_in("WT: MKTA\n{row[..at]}{value}{rest}")
          else panic("{value} at {at} in \"{row}\" wasn't refused")
        expect mistake.message().contains("\"{value}\"")
      }
    }
  }
}

test "a comment that's nearly an error value, or has one further on, is just a comment" {
  value = each(spreadsheet_errors)
  var comments: List<Text> = [value.lower_ascii(), "#{value}", "# was {value}"]
  for at in 1..value.size {
    comments.extend([value[..at], "{value[..at]} {value[at..]}", "{value[..at]}{value[at + 1..]}"])
  }

  for row in rows {
    for comment in comments { expect reading("{row} {comment}") == reading(row) }
  }
}

// Reads one line of a file. All the rules for # are here.
part proofs/note_line

import ./grammar { is_white, parse_note, without_spaces }
import ./mistakes { Mistake }
import ./notes { Note }

// Whether a line has anything but white space before its comment.
pub spec fn has_note(line: [u8]) -> Bool {
  any at, byte in line {
    not is_white(byte) and byte != '#' and not line[..at].has('#')
  }
}

spec fn content_of(line: Str) -> Str {
  claim result.is_empty() == not has_note(line)

  // Only the comment and white space are cut off.
  claim without_spaces(result) == without_spaces(line.bytes[..line.bytes.find_or_end('#')]) by {
    trimming_drops_only_spaces(line.bytes[..line.bytes.find_or_end('#')])
  }

  line.cut('#').0.trim()
}

spec fn has_bad_comment(line: Str) -> Bool {
  line.cut('#').1 is some(comment) and mistake_in(comment) is not none
}

// Returns none for a line that's blank or just a comment. The first # starts a comment, unless it
// may hide something that wasn't meant as one.
pub fn parse_line(line: Str) -> Note? {
  // No note is skipped, and a note is all that stands before its comment.
  claim if succeeds { (result is not none) == has_note(line) }
  claim if succeeds and result is some(note) {
    parse_note(content_of(line)) returns whole and identical(whole, note)
  }

  // A bad comment is always a mistake, and the only one that a line with no note can have.
  claim if has_bad_comment(line) { fails }
  claim if fails { has_note(line) or has_bad_comment(line) }

  (before, comment) = line.cut('#')
  if comment is some(text) and mistake_in(text) is some(mistake) { fail mistake }

  content = before.trim()
  if content.is_empty() { return none }

  note = parse_note(content)
  if comment is not none and ends_with_parent(before, note) { fail Mistake.comment_on_parent }
  note
}

// What a spreadsheet writes after a # in a cell that it can't work out.
const error_values: List<Text> = ["N/A", "REF!", "VALUE!", "NAME?", "DIV/0!", "NUM!", "NULL!"]

fn mistake_in(comment: Str) -> Mistake? {
  if error_values.first_where(each => comment.starts_with(each)) is some(value) {
    return :error_value("#{value}")
  }

  if may_hide_a_note(comment) { :break_in_comment } else { none }
}

// All that ends a line in Unicode, apart from LF.
const other_line_breaks: List<Text> = ["\r", "\u{0b}", "\u{0c}", "\u{85}", "\u{2028}", "\u{2029}"]

// An editor may show what follows one as a new line, but here it would be part of the comment.
fn may_hide_a_note(comment: Str) -> Bool {
  other_line_breaks.any(ending => comment.cut_text(ending).1 is some(rest) and not rest.is_blank())
}

// The # in `V2 = V1#2 + T3S` may be meant as part of the name, and as a comment it hides the edits.
fn ends_with_parent(text: Str, note: Note) -> Bool {
  note.body is :variant(recipe) and recipe.edits.is_empty() and text.ends_with(recipe.parent)
}

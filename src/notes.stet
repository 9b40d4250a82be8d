// Reads a file of notes, which has an original or a variant on each line.
import ./edits { Edits, Letter }
import ./grammar { is_white, parse_note, without_spaces }
import ./mistakes { BadLine, Mistake, Unreadable }
import ./positions { Position, are_rising }

// What a note's positions count from.
pub type Numbering = original | parent

// `stated` is the numbering that the note says it uses.
pub data Recipe { parent: Text, edits: Edits, stated: Numbering? }

// An original's letters, and the positions that its line declares for them.
pub type Sequence {
  pub readonly letters: List<Letter>,
  pub readonly declared: List<Position>?,
  pub readonly is_always_numbered: Bool,  // Notes count from it unless they say otherwise.
}
  claim @letters.size > 0
  claim if @declared is some(list) { list.size == @letters.size and are_rising(list) }

pub fn Sequence.new(
  take letters: List<Letter>,
  take declared: List<Position>? = none,
  is_always_numbered: Bool = false,
) -> Sequence {
  proved require letters.size > 0
  proved require if declared is some(list) { list.size == letters.size and are_rising(list) }

  Sequence { letters, declared, is_always_numbered }
}

// The position of an original's letter.
pub fn Sequence.position(self, at: Size) -> Position {
  require at < @letters.size

  if @declared is some(list) { list[at] } else { Position.of_index(at) }
}

pub type Body = original(Sequence) | variant(Recipe)
pub data Note { name: Text, body: Body }

// Whether a line has anything but white space before its comment.
pub spec fn has_note(line: [u8]) -> Bool {
  any at, byte in line {
    not is_white(byte) and byte != '#' and not line[..at].has('#')
  }
}

spec fn is_bad(lines: [Str], at: Int) -> Bool {
  is_malformed_or_reused(lines, at) or spells_a_name(lines, at)
}

// Whether a line is malformed, or has a note whose name an earlier one took.
spec fn is_malformed_or_reused(lines: [Str], at: Int) -> Bool {
  line = lines.get(at) else return false
  if parse_line(line) fails { return true }
  note = note_on(line) else return false
  any earlier in lines[..at] { note_on(earlier)?.name == note.name }
}

// Whether a line has an original whose letters are another note's name, as in `V2: WT`.
spec fn spells_a_name(lines: [Str], at: Int) -> Bool {
  line = lines.get(at) else return false
  note = note_on(line) else return false
  any each in lines { note_on(each) is some(other) and spells(note, other.name) }
}

// Whether a note is an original whose letters are this name, which isn't its own.
spec fn spells(note: Note, name: Str) -> Bool {
  note.body is :original(sequence) and sequence.letters == name.bytes and note.name != name
}

spec fn note_on(line: Str) -> Note? {
  if parse_line(line) returns found { found } else { none }
}

pub spec fn has_unique_names(all_notes: [Note]) -> Bool {
  every later in 0..all_notes.size {
    every earlier in 0..later { all_notes[earlier].name != all_notes[later].name }
  }
}

// Fails with every line that has a mistake, so that they can be mended in one pass.
pub fn parse(text: Str) -> List<Note> {
  // Each line that has a note becomes that note, in order.
  claim if succeeds {
    result.size == text.lines().count(line => has_note(line))
      and result == text.lines().filter_map(line => note_on(line))
  }

  // So a parent's name never fits two notes.
  claim if succeeds { has_unique_names(result) }

  // Or else the file is refused, for its bad lines and no others.
  claim fails == any at in 0..text.lines().size { is_bad(text.lines(), at) }
  claim if fails Unreadable(refusal) {
    every at in 0..text.lines().size {
      is_bad(text.lines(), at) == any bad in refusal.lines { bad.number == at + 1 }
    }
  }

  var notes = List<Note>(), names = Set<Text>(), bad_lines = List<BadLine>()
  var numbers = List<Int>()  // The line of each note.
  lines = text.lines()
  for at, line in lines {
    invariant notes == lines[..at].filter_map(each => note_on(each))
    invariant every name: Text {
      names.has(name) == any earlier in lines[..at] { note_on(earlier)?.name == name }
    }

    invariant every bad in bad_lines { 1 <= bad.number <= at and is_bad(lines, bad.number - 1) }
    invariant every done in 0..at {
      if is_malformed_or_reused(lines, done) {
        any bad in bad_lines { bad.number == done + 1 }
      }
    }

    invariant numbers.size == notes.size and every index, number in numbers {
      1 <= number <= at and note_on(lines[number - 1]) == notes[index]
    }

    invariant every done in 0..at { note_on(lines[done]) is none or numbers.has(done + 1) }
    invariant if bad_lines.is_empty() { notes.size == lines[..at].count(each => has_note(each)) }
    invariant every note in notes { names.has(note.name) }
    invariant if bad_lines.is_empty() { has_unique_names(notes) }

    found = parse_line(line) catch mistake {
      bad_lines.push(BadLine { number: at + 1, mistake })
      continue
    }

    note = found else continue
    if names.has(note.name) {
      bad_lines.push(BadLine { number: at + 1, mistake: :name_reused(note.name) })
    }

    names.add(note.name)
    notes.push(note)
    numbers.push(at + 1)
  }

  // These wait until every name is known, since an original may spell a later one.
  slips = spelled_names(notes, numbers, names)
  prove every each in lines {
    if note_on(each) is some(other) { names.has(other.name) }
  }

  prove every at in 0..lines.size {
    every each in lines {
      if note_on(lines[at]) is some(note)
          and note_on(each) is some(other)
          and spells(note, other.name) {
        any slip in slips { slip.number == at + 1 }
      }
    }
  }

  prove every slip in slips { spells_a_name(lines, slip.number - 1) }
  bad_lines.append(slips)
  prove every at in 0..lines.size {
    is_bad(lines, at) == any bad in bad_lines { bad.number == at + 1 }
  }

  if not bad_lines.is_empty() {
    prove is_bad(lines, bad_lines[0].number - 1)
    fail Unreadable { lines: bad_lines.sorted_by(bad => bad.number) }
  }

  notes
}

// Whether a file is refused doesn't depend on the order of its lines.
pub proof fn order_decides_no_refusal(a: Str, b: Str) {
  require is_permutation(a.lines(), b.lines())
  claim (parse(a) fails) == (parse(b) fails)

  // If `a` has a bad line, so has `b`.
  prove every at in 0..a.lines().size {
    if is_bad(a.lines(), at) {
      any moved in 0..b.lines().size { is_bad(b.lines(), moved) }
    }
  } by {
    a_bad_line_stays(a.lines(), b.lines(), at)
  }

  // The same goes the other way.
  prove every at in 0..b.lines().size {
    if is_bad(b.lines(), at) {
      any moved in 0..a.lines().size { is_bad(a.lines(), moved) }
    }
  } by {
    a_bad_line_stays(b.lines(), a.lines(), at)
  }
}

// It may be another line that's listed, since the later of two with one name is blamed.
proof fn a_bad_line_stays(a: [Str], b: [Str], at: Int) {
  require is_permutation(a, b)
  claim if is_bad(a, at) {
    any moved in 0..b.size { is_bad(b, moved) }
  }
}

// The line of each original that spells one of the names, other than its own.
fn spelled_names(notes: [Note], numbers: [Int], names: Set<Text>) -> List<BadLine> {
  require notes.size == numbers.size
  claim every slip in result {
    any at, note in notes {
      numbers[at] == slip.number and any name in names { spells(note, name) }
    }
  }

  claim every at, note in notes {
    every name in names {
      if spells(note, name) {
        any slip in result { slip.number == numbers[at] }
      }
    }
  }

  var slips = List<BadLine>()
  for at, note in notes {
    :original(sequence) = note.body else continue
    name = Text.of(sequence.letters.map(letter => Ascii(letter)))
    if name != note.name and names.has(name) {
      slips.push(BadLine { number: numbers[at], mistake: :name_as_sequence(name) })
    }
  }

  slips
}

spec fn content_of(line: Str) -> Str {
  claim result.is_empty() == not has_note(line)

  // Only the comment and white space are cut off.
  claim without_spaces(result) == without_spaces(line.bytes[..line.bytes.find_or_end('#')]) by {
    trimming_drops_only_spaces(line.bytes[..line.bytes.find_or_end('#')])
  }

  line.cut('#').0.trim()
}

proof fn trimming_drops_only_spaces(text: [u8]) {
  claim without_spaces(text.trim()) == without_spaces(text)

  start = text.find_where(byte => not is_white(byte)) else text.size
  before = text[..start]
  after = text[start + text.trim().size..]
  prove text == before + text.trim() + after
  prove without_spaces(before).size == 0 and without_spaces(after).size == 0
}

spec fn has_bad_comment(line: Str) -> Bool {
  line.cut('#').1 is some(comment) and mistake_in(comment) is not none
}

// Returns none for a line that's blank or just a comment. The first # starts a comment, unless it
// may hide something that wasn't meant as one.
fn parse_line(line: Str) -> Note? {
  // No note is skipped, and a note is all that stands before its comment.
  claim if succeeds { (result is not none) == has_note(line) }
  claim if succeeds and result is some(note) {
    parse_note(content_of(line)) returns whole and identical(whole, note)
  }

  // A bad comment is always a mistake, and the only one that a line with no note can have.
  claim if has_bad_comment(line) { fails }
  claim if fails { has_note(line) or has_bad_comment(line) }

  (before, comment) = line.cut('#')
  if comment is some(text) and mistake_in(text) is some(mistake) { fail mistake }

  content = before.trim()
  if content.is_empty() { return none }

  note = parse_note(content)
  if comment is not none and ends_with_parent(before, note) { fail Mistake.comment_on_parent }
  note
}

// What a spreadsheet writes after a # in a cell that it can't work out.
const error_values: List<Text> = ["N/A", "REF!", "VALUE!", "NAME?", "DIV/0!", "NUM!", "NULL!"]

fn mistake_in(comment: Str) -> Mistake? {
  if error_values.first_where(each => comment.starts_with(each)) is some(value) {
    return :error_value("#{value}")
  }

  if may_hide_a_note(comment) { :break_in_comment } else { none }
}

// All that ends a line in Unicode, apart from LF.
const other_line_breaks: List<Text> = ["\r", "\u{0b}", "\u{0c}", "\u{85}", "\u{2028}", "\u{2029}"]

// An editor may show what follows one as a new line, but here it would be part of the comment.
fn may_hide_a_note(comment: Str) -> Bool {
  other_line_breaks.any(ending => comment.cut_text(ending).1 is some(rest) and not rest.is_blank())
}

// The # in `V2 = V1#2 + T3S` may be meant as part of the name, and as a comment it hides the edits.
fn ends_with_parent(text: Str, note: Note) -> Bool {
  note.body is :variant(recipe) and recipe.edits.is_empty() and text.ends_with(recipe.parent)
}

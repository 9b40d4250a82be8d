// Reads a whole file of notes, and makes the checks that need more than one line.
part proofs/note_file

import ./mistakes { BadLine, Unreadable }
import ./note_line { has_note, parse_line }
import ./notes { Note, has_unique_names }

spec fn is_bad(lines: [Str], at: Int) -> Bool {
  is_malformed_or_reused(lines, at) or spells_a_name(lines, at)
}

// Whether a line is malformed, or has a note whose name an earlier one took.
spec fn is_malformed_or_reused(lines: [Str], at: Int) -> Bool {
  line = lines.get(at) else return false
  if parse_line(line) fails { return true }
  note = note_on(line) else return false
  any earlier in lines[..at] { note_on(earlier)?.name == note.name }
}

// Whether a line has an original whose letters are another note's name, as in `V2: WT`.
spec fn spells_a_name(lines: [Str], at: Int) -> Bool {
  line = lines.get(at) else return false
  note = note_on(line) else return false
  any each in lines { note_on(each) is some(other) and spells(note, other.name) }
}

// Whether a note is an original whose letters are this name, which isn't its own.
spec fn spells(note: Note, name: Str) -> Bool {
  note.body is :original(sequence) and sequence.letters == name.bytes and note.name != name
}

spec fn note_on(line: Str) -> Note? {
  if parse_line(line) returns found { found } else { none }
}

// Fails with every line that has a mistake, so that they can be mended in one pass.
pub fn parse(text: Str) -> List<Note> {
  // Each line that has a note becomes that note, in order.
  claim if succeeds {
    result.size == text.lines().count(line => has_note(line))
      and result == text.lines().filter_map(line => note_on(line))
  }

  // So a parent's name never fits two notes.
  claim if succeeds { has_unique_names(result) }

  // Or else the file is refused, for its bad lines and no others.
  claim fails == any at in 0..text.lines().size { is_bad(text.lines(), at) }
  claim if fails Unreadable(refusal) {
    every at in 0..text.lines().size {
      is_bad(text.lines(), at) == any bad in refusal.lines { bad.number == at + 1 }
    }
  }

  var notes = List<Note>(), names = Set<Text>(), bad_lines = List<BadLine>()
  var numbers = List<Int>()  // The line of each note.
  lines = text.lines()
  for at, line in lines {
    invariant notes == lines[..at].filter_map(each => note_on(each))
    invariant every name: Text {
      names.has(name) == any earlier in lines[..at] { note_on(earlier)?.name == name }
    }

    invariant every bad in bad_lines { 1 <= bad.number <= at and is_bad(lines, bad.number - 1) }
    invariant every done in 0..at {
      if is_malformed_or_reused(lines, done) {
        any bad in bad_lines { bad.number == done + 1 }
      }
    }

    invariant numbers.size == notes.size and every index, number in numbers {
      1 <= number <= at and note_on(lines[number - 1]) == notes[index]
    }

    invariant every done in 0..at { note_on(lines[done]) is none or numbers.has(done + 1) }
    invariant if bad_lines.is_empty() { notes.size == lines[..at].count(each => has_note(each)) }
    invariant every note in notes { names.has(note.name) }
    invariant if bad_lines.is_empty() { has_unique_names(notes) }

    found = parse_line(line) catch mistake {
      bad_lines.push(BadLine { number: at + 1, mistake })
      continue
    }

    note = found else continue
    if names.has(note.name) {
      bad_lines.push(BadLine { number: at + 1, mistake: :name_reused(note.name) })
    }

    names.add(note.name)
    notes.push(note)
    numbers.push(at + 1)
  }

  // These wait until every name is known, since an original may spell a later one.
  slips = spelled_names(notes, numbers, names)
  prove every each in lines {
    if note_on(each) is some(other) { names.has(other.name) }
  }

  prove every at in 0..lines.size {
    every each in lines {
      if note_on(lines[at]) is some(note)
          and note_on(each) is some(other)
          and spells(note, other.name) {
        any slip in slips { slip.number == at + 1 }
      }
    }
  }

  prove every slip in slips { spells_a_name(lines, slip.number - 1) }
  bad_lines.append(slips)
  prove every at in 0..lines.size {
    is_bad(lines, at) == any bad in bad_lines { bad.number == at + 1 }
  }

  if not bad_lines.is_empty() {
    prove is_bad(lines, bad_lines[0].number - 1)
    fail Unreadable { lines: bad_lines.sorted_by(bad => bad.number) }
  }

  notes
}

// The line of each original that spells one of the names, other than its own.
fn spelled_names(notes: [Note], numbers: [Int], names: Set<Text>) -> List<BadLine> {
  require notes.size == numbers.size
  claim every slip in result {
    any at, note in notes {
      numbers[at] == slip.number and any name in names { spells(note, name) }
    }
  }

  claim every at, note in notes {
    every name in names {
      if spells(note, name) {
        any slip in result { slip.number == numbers[at] }
      }
    }
  }

  var slips = List<BadLine>()
  for at, note in notes {
    :original(sequence) = note.body else continue
    name = Text.of(sequence.letters.map(letter => Ascii(letter)))
    if name != note.name and names.has(name) {
      slips.push(BadLine { number: numbers[at], mistake: :name_as_sequence(name) })
    }
  }

  slips
}

// Whether a file is refused doesn't depend on the order of its lines.
pub proof fn order_decides_no_refusal(a: Str, b: Str) {
  require is_permutation(a.lines(), b.lines())
  claim (parse(a) fails) == (parse(b) fails)

  // If `a` has a bad line, so has `b`.
  prove every at in 0..a.lines().size {
    if is_bad(a.lines(), at) {
      any moved in 0..b.lines().size { is_bad(b.lines(), moved) }
    }
  } by {
    a_bad_line_stays(a.lines(), b.lines(), at)
  }

  // The same goes the other way.
  prove every at in 0..b.lines().size {
    if is_bad(b.lines(), at) {
      any moved in 0..a.lines().size { is_bad(a.lines(), moved) }
    }
  } by {
    a_bad_line_stays(b.lines(), a.lines(), at)
  }
}

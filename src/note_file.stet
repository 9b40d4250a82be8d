// Reads a whole file of notes, and makes the checks that need more than one line.
part proofs/note_file

import ./mistakes { BadLine, Mistake, Unreadable }
import ./note_line { has_note, parse_line }
import ./notes { Note, has_unique_names }

spec fn is_bad(lines: [Str], at: Int) -> Bool {
  line = lines.get(at) else return false
  is_malformed(line) or reuses_a_name(lines, at) or spells_a_name(lines, at)
}

spec fn is_malformed(line: Str) -> Bool {
  if parse_line(line) returns _ { false } else { true }
}

// Whether a line has a note whose name an earlier one took.
spec fn reuses_a_name(lines: [Str], at: Int) -> Bool {
  line = lines.get(at) else return false
  note = note_on(line) else return false
  any earlier in lines[..at] { note_on(earlier)?.name == note.name }
}

// Whether a line has an original whose letters are another note's name, as in `V2: WT`.
spec fn spells_a_name(lines: [Str], at: Int) -> Bool {
  line = lines.get(at) else return false
  note = note_on(line) else return false
  any each in lines { note_on(each) is some(other) and spells(note, other.name) }
}

// Whether a note is an original whose letters are this name, which isn't its own.
spec fn spells(note: Note, name: Str) -> Bool {
  note.body is :original(sequence) and sequence.letters == name.bytes and note.name != name
}

spec fn note_on(line: Str) -> Note? {
  if parse_line(line) returns found { found } else { none }
}

// A line that isn't blank or just a comment.
data Line { number: Int, content: Content }
type Content = note(Note) | malformed(Mistake)

// Fails with every line that has a mistake, so that they can be mended in one pass.
pub fn parse(text: Str) -> List<Note> {
  // Each line that has a note becomes that note, in order.
  claim if succeeds {
    result.size == text.lines().count(line => has_note(line))
      and result == text.lines().filter_map(line => note_on(line))
  }

  // So a parent's name never fits two notes.
  claim if succeeds { has_unique_names(result) }

  // Or else the file is refused, for its bad lines and no others.
  claim fails == any at in 0..text.lines().size { is_bad(text.lines(), at) }
  claim if fails Unreadable(refusal) {
    every at in 0..text.lines().size {
      is_bad(text.lines(), at) == any bad in refusal.lines { bad.number == at + 1 }
    }
  }

  lines = read_lines(text.lines())
  bad_lines = find_bad_lines(lines)
  proof just_bad_lines_are_wrong(text.lines(), lines)
  if not bad_lines.is_empty() {
    prove is_bad(text.lines(), bad_lines[0].number - 1)
    fail Unreadable { lines: bad_lines }
  }

  proof good_lines_have_unique_names(text.lines())
  notes_of(lines)
}

fn read_lines(written: [Str]) -> List<Line> {
  claim are_lines_of(written, result)
  claim identical(
    result.filter_map(line => note_in(line)),
    written.filter_map(each => note_on(each)),
  )
  claim if every line in result { line.content is :note(_) } {
    result.size == written.count(each => has_note(each))
  }

  var lines = List<Line>()
  for at, each in written {
    invariant are_lines_of(written[..at], lines)
    invariant identical(
      lines.filter_map(line => note_in(line)),
      written[..at].filter_map(done => note_on(done)),
    )

    found = parse_line(each) catch mistake {
      lines.push(Line { number: at + 1, content: :malformed(mistake) })
      continue
    }

    if take found is some(note) { lines.push(Line { number: at + 1, content: :note(note) }) }
  }

  lines
}

// Lists the mistakes in the order of their lines. A line may both reuse a name and spell one.
fn find_bad_lines(lines: [Line]) -> List<BadLine> {
  proved require are_in_order(lines)
  claim every bad in result {
    any line in lines { line.number == bad.number and is_wrong(lines, line) }
  }

  claim every line in lines {
    if is_wrong(lines, line) {
      any bad in result { bad.number == line.number }
    }
  }

  taken = first_lines_by_name(lines)
  var bad_lines = List<BadLine>()
  for line in lines {
    number = line.number
    match line.content {
      :malformed(mistake) => bad_lines.push(BadLine { number, mistake })
      :note(note) => {
        if taken[note.name] < number {
          bad_lines.push(BadLine { number, mistake: :name_reused(note.name) })
        }

        if spelled_by(note) is some(name) and taken.has(name) {
          bad_lines.push(BadLine { number, mistake: :name_as_sequence(name) })
        }
      }
    }
  }

  bad_lines
}

// The number of the first line that has each name. A malformed line takes none.
fn first_lines_by_name(lines: [Line]) -> Map<Str, Int> {
  proved require are_in_order(lines)
  claim every name, number in result {
    any line in lines { line.number == number and note_in(line)?.name == name }
  }

  claim every line in lines {
    if note_in(line) is some(note) {
      result.get(note.name) is some(number) and number <= line.number
    }
  }

  var taken = Map<Str, Int>()
  for line in lines {
    :note(note) = line.content else continue
    _ = taken.get_or_insert(note.name, line.number)
  }

  taken
}

// An original's letters as a name, unless that's its own.
fn spelled_by(note: Note) -> Text? {
  claim every name: Text { (result == name) == spells(note, name) }

  :original(sequence) = note.body else return none
  name = Text.of(sequence.letters.map(letter => Ascii(letter)))
  if name == note.name { none } else { name }
}

fn notes_of(take lines: List<Line>) -> List<Note> {
  proved require every line in lines { line.content is :note(_) }
  claim result.size == (old lines).size
    and identical(result, (old lines).filter_map(line => note_in(line)))

  var all_notes = List<Note>()
  for line in take lines {
    :note(note) = take line.content else panic("a malformed line refuses the file")
    all_notes.push(note)
  }

  all_notes
}

// Whether a file is refused doesn't depend on the order of its lines.
pub proof fn order_decides_no_refusal(a: Str, b: Str) {
  require is_permutation(a.lines(), b.lines())
  claim (parse(a) fails) == (parse(b) fails)

  // If `a` has a bad line, so has `b`.
  prove every at in 0..a.lines().size {
    if is_bad(a.lines(), at) {
      any moved in 0..b.lines().size { is_bad(b.lines(), moved) }
    }
  } by {
    // This is the lemma that both halves use.
    a_bad_line_stays(a.lines(), b.lines(), at)
  }

  // The same goes the other way.
  prove every at in 0..b.lines().size {
    if is_bad(b.lines(), at) {
      any moved in 0..a.lines().size { is_bad(a.lines(), moved) }
    }
  } by {
    a_bad_line_stays(b.lines(), a.lines(), at)
  }
}

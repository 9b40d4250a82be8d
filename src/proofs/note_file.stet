// Why the checks on the lines that were read find just the bad lines of the text, in any order.
part of note_file

spec fn note_in(line: Line) -> Note? {
  if line.content is :note(note) { note } else { none }
}

spec fn are_in_order(lines: [Line]) -> Bool {
  every later in 0..lines.size {
    every earlier in 0..later { lines[earlier].number < lines[later].number }
  }
}

// Whether each Line is what was written under its number, and none is missing.
spec fn are_lines_of(written: [Str], lines: [Line]) -> Bool {
  are_in_order(lines)
    and (every line in lines {
      1 <= line.number <= written.size
        and note_in(line) == note_on(written[line.number - 1])
        and (line.content is :malformed(_)) == is_malformed(written[line.number - 1])
    })
    and every at, each in written {
      if note_on(each) is not none or is_malformed(each) {
        any line in lines { line.number == at + 1 }
      }
    }
}

// What `is_bad` says of the text, said of the lines that were read.
spec fn is_wrong(lines: [Line], line: Line) -> Bool {
  note = note_in(line) else return true
  any each in lines {
    note_in(each) is some(other)
      and ((each.number < line.number and other.name == note.name) or spells(note, other.name))
  }
}

proof fn just_bad_lines_are_wrong(written: [Str], lines: [Line]) {
  require are_lines_of(written, lines)
  claim every line in lines { is_wrong(lines, line) == is_bad(written, line.number - 1) }
  claim every at in 0..written.size {
    if is_bad(written, at) {
      any line in lines { line.number == at + 1 }
    }
  }
}

proof fn good_lines_have_unique_names(written: [Str]) {
  require every at in 0..written.size { not reuses_a_name(written, at) }
  claim has_unique_names(written.filter_map(each => note_on(each)))

  if written.size > 0 { good_lines_have_unique_names(written[..written.size - 1]) }
}

// It may be another line that's listed, since the later of two with one name is blamed.
proof fn a_bad_line_stays(a: [Str], b: [Str], at: Int) {
  require is_permutation(a, b)
  claim if is_bad(a, at) {
    any moved in 0..b.size { is_bad(b, moved) }
  }
}

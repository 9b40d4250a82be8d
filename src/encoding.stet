// Takes a file's bytes as text.
part proofs/encoding

import ./mistakes { BadLine, Unreadable }

// Fails with each line that isn't UTF-8.
pub fn decode(bytes: [u8]) -> Str {
  claim succeeds == is_utf8(bytes)
  claim if succeeds { result.bytes == bytes }
  claim if fails Unreadable(refusal) {
    refusal.lines.size > 0 and every at, line in bytes.lines() {
      is_utf8(line) != any bad in refusal.lines { bad.number == at + 1 }
    }
  }

  if bytes.utf8() is some(text) { return text }

  var bad_lines = List<BadLine>()
  lines = bytes.lines()
  for at, line in lines {
    invariant every done in 0..at {
      is_utf8(lines[done]) or any bad in bad_lines { bad.number == done + 1 }
    }

    if line.utf8() is none {
      bad_lines.push(BadLine { number: at + 1, mistake: :not_utf8 })
    }
  }

  proof a_bad_byte_has_a_line(bytes)
  fail Unreadable { lines: bad_lines }
}

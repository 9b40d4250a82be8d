// Why a file that isn't UTF-8 always has a line to blame.
part of encoding

proof fn a_bad_byte_has_a_line(bytes: [u8]) {
  decreases bytes.size
  claim is_utf8(bytes) or any line in bytes.line_list() { not is_utf8(line) }

  end = bytes.find_or_end('\n')
  if end == bytes.size { return }
  first = bytes.line_list()[0]
  ending = bytes[first.size..end + 1]
  rest = bytes[end + 1..]
  a_bad_byte_has_a_line(rest)

  // A line's ending is ASCII, so a bad byte is in the first line or in the rest.
  prove bytes == first + ending + rest
  if is_utf8(first) and is_utf8(rest) { utf8_join(first, ending) }
}

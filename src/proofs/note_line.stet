// Why cutting a note out of its line loses nothing.
part of note_line

proof fn trimming_drops_only_spaces(text: [u8]) {
  claim without_spaces(text.trim()) == without_spaces(text)

  start = text.find_where(byte => not is_white(byte)) else text.size
  before = text[..start]
  after = text[start + text.trim().size..]

  // Trimming takes a piece off each end, and those are all white space.
  prove text == before + text.trim() + after
  prove without_spaces(before).size == 0 and without_spaces(after).size == 0
}

// Why a file's bad lines stay bad in any order.
part of note_file

// It may be another line that's listed, since the later of two with one name is blamed.
proof fn a_bad_line_stays(a: [Str], b: [Str], at: Int) {
  require is_permutation(a, b)
  claim if is_bad(a, at) {
    any moved in 0..b.size { is_bad(b, moved) }
  }
}

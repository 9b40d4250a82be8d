// The older Python tool, python/variant_notes.py. old_tool.py answers the port by calling it.

// `unsupported` is for a variant that has or inherits an insertion or a deletion.
pub type Answer = sequence(Text) | refused | unsupported
pub data Entry { name: Text, answer: Answer }

// `sequences` has what the writer meant by each line of the notes.
pub data MadeUp { notes: Text, sequences: List<Text> }

pub type Length = Int where it >= 1, "has to be at least 1"

pub port OldTool {
  read_notes(notes: Str) readonly within forever -> List<Entry>

  // The alphabet needs at least two letters.
  write_notes(seed: Int, length: Length, count: Size, alphabet: Str) readonly within forever
    -> MadeUp
}

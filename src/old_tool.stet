// The older Python tool, python/variant_notes.py. old_tool.py answers the port by calling it.
import glue
import system
import tasks

// `unsupported` is for a note that has or inherits an insertion, a deletion, a list of positions,
// or a negative or lettered position.
pub type Answer = sequence(Text) | refused | unsupported
pub data Entry { name: Text, answer: Answer }

// `sequences` has what the writer meant by each line of the notes.
pub data MadeUp { notes: Text, sequences: List<Text> }

pub type Length = Int where it >= 1, "has to be at least 1"

pub port OldTool {
  read_notes(notes: Str) readonly within forever -> ok(List<Entry>) | failed(glue.LibraryError)

  // The alphabet needs at least two letters.
  write_notes(seed: Int, length: Length, count: Size, alphabet: Str) readonly within forever
    -> ok(MadeUp) | failed(glue.LibraryError)
}

pub fn read(notes: Str) -> List<Entry>? {
  ask(() => match OldTool.read_notes(notes) {
    :ok(entries) => entries
    :failed(exception) => fail exception
    else => none
  })
}

pub fn write(seed: Int, length: Length, count: Size, alphabet: Str) -> MadeUp? {
  ask(() => match OldTool.write_notes(seed, length, count, alphabet) {
    :ok(made_up) => made_up
    :failed(exception) => fail exception
    else => none
  })
}

// There's no answer if Python raises an exception, or if its process ends, which makes the call
// panic. The runtime logs a panic itself.
fn ask<T: Copy + Owned>(call: concurrent fn() -> T? fails glue.LibraryError) -> T? {
  tasks.isolated(f: call) catch e {
    if e is glue.LibraryError(exception) {
      Log.line("variants: Python raised {system.unquoted_line(exception.message)}")
    }

    none
  }
}

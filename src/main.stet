// The command line. README.md describes the commands and their exit codes.
import cli
import io
import system
import ./comparison
import ./encoding
import ./lineage { Variant }
import ./mistakes { Unreadable }
import ./note_file
import ./old_tool { Length }
import ./report

// Reads notes that describe enzyme variants as a parent and a few edits.
data Options { command: Command }

type Command =
  | read(file: cli.FileOrDash)     // print each variant's sequence and changes, and the duplicates
  | compare(file: cli.FileOrDash)  // check the simple substitutions against the old Python reader
  | sample(Sample)                 // have the old Python tool make up some notes

data Sample {
  seed: Int = 1,         // the same seed gives the same notes
  length: Length = 275,  // letters in the original
  count: Size = 20,      // variants to make up
}

Options is cli.Cli { command as "COMMAND" }
Sample is cli.Cli

table Trouble     | exit_code: u8 {
  needs_attention | 1
  bad_input       | 2
  output_lost     | 3
  old_tool_broke  | 3
}

data Failure { trouble: Trouble, messages: List<Text> }

fn failure(trouble: Trouble, message: Str) -> Failure { Failure { trouble, messages: [message] } }

fn refusal(unreadable: Unreadable) -> Failure {
  messages = unreadable.lines.map(line => "line {line.number}: {line.mistake.message()}")
  Failure { trouble: :bad_input, messages }
}

fn read_bytes(file: cli.FileOrDash) -> List<u8> {
  io.reader_or_stdin(file.path()).read_all() catch e { fail failure(:bad_input, "{e}") }
}

fn as_text(bytes: [u8]) -> Str {
  encoding.decode(bytes) catch e { fail refusal(e) }
}

fn read_variants(text: Str) -> List<Variant> {
  parsed = note_file.parse(text) catch e { fail refusal(e) }
  lineage.follow(parsed)
}

fn print(text: Str) {
  io.write_stdout(text) catch e { fail failure(:output_lost, "the output is incomplete: {e}") }
}

fn read(file: cli.FileOrDash) {
  variants = read_variants(as_text(read_bytes(file)))
  print(report.text(variants))

  unresolved = variants.count(variant => variant.sequence() is none)
  if unresolved > 0 {
    fail failure(:needs_attention, "no sequence for {unresolved.with_noun("variant", "variants")}")
  }
}

fn compare(file: cli.FileOrDash) {
  bytes = read_bytes(file)
  text = as_text(bytes)
  variants = read_variants(text)
  compared = comparison.with_old_reader(text, variants) catch e {
    fail failure(:old_tool_broke, e.message)
  }

  print(compared.report())
  if not compared.differences.is_empty() { fail failure(:needs_attention, "the readers differ") }
}

fn sample(options: Sample) {
  made_up = old_tool.write(options.seed, options.length, options.count, "ACDEFGHIKLMNPQRSTVWY")
    else fail failure(:old_tool_broke, "the old writer didn't answer")

  print(made_up.notes)
}

fn run(command: Command) {
  match command {
    :read(file) => read(file)
    :compare(file) => compare(file)
    :sample(options) => sample(options)
  }
}

fn main() -> u8 {
  options = cli.read<Options>("variants") catch e { return cli.report(e) }
  run(options.command) catch e {
    for message in e.messages { Log.line("variants: {system.unquoted_line(message)}") }
    return e.trouble.exit_code
  }

  0
}

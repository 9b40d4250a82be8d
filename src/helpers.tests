import random
import ./edits { Edits, Letter }
import ./mistakes { Mistake }
import ./note_file
import ./notes { Sequence }
import ./old_tool { Length, MadeUp, OldTool }
import ./positions { Position }

pub fn letters(text: Str) -> List<Letter> { edits.parse_letters(text) else panic("bad letters") }

pub fn original(written: Str) -> Sequence {
  parsed = note_file.parse("WT: {written}") catch _ { panic("bad original") }
  :original(sequence) = parsed[0].body else panic("not an original")
  sequence
}

pub fn position(text: Str) -> Position { positions.parse(text) else panic("bad position") }

pub fn edits_of(words: Str) -> Edits {
  Map.of_pairs(words.words().map(word => edits.parse(word) catch _ { panic("bad edit") }))
}

// Every run of the twenty letters that's this long.
pub fn all_runs(size: Int) -> List<Text> {
  if size == 0 { return [""] }
  all_runs(size - 1).flat_map(start => "ACDEFGHIKLMNPQRSTVWY".bytes.map(c => "{start}{Char(c)}"))
}

// Whether a replacement has to be written with delins. This shares no list with the code.
pub fn needs_delins(replacement: Str) -> Bool {
  whole = "ALA ARG ASN ASP CYS GLN GLY HIS ILE LYS MET PHE SER TER THR TRP TYR VAL"
  replacement.first_bytes(3) is "DEL" | "INS" or whole.words().has(replacement)
}

pub const every_outcome = """
  WT: MKTAAYW
  V1 = WT + K2del
  V2 = V1 + Y6F
  V3 = V1 + Y5F (parent)
  V4 = V1 + A4G
  V5 = V4 + M1L
  V6 = V1 + K2R
  V7 = V0 + M1L
  V8 = V1 + W7WH
  V9 = WT
  """

// Notes in which each of V1, V2 and so on deletes either A of a pair. Last names every pair.
pub fn doubtful_pairs(pairs: Int) -> Text {
  var text = "WT: MK{"AAG".repeat(pairs)}\nV0 = WT + K2del\n", words = ""
  for number in 1..=pairs {
    text.add("V{number} = V{number - 1} + A{3 * (pairs - number + 1)}del\n")
    words.add(" A{3 * number}S")
  }

  text + "Last = V{pairs} +{words} (original)\n"
}

// Notes from the real Python writer.
pub fn made_up(seed: Int, length: Length, count: Size, alphabet: Str) -> MadeUp {
  :ok(written) = OldTool.write_notes(seed, length, count, alphabet) else panic("no answer")
  written
}

pub fn lines_of(written: Str) -> List<Text> { written.lines().map(line => "{line}") }

// Lists of one size are all shuffled alike by one seed.
pub fn shuffled(take lines: List<Text>, seed: Int) -> List<Text> {
  var rng = random.new(seed), mixed = lines
  rng.shuffle(edit mixed)
  mixed
}

pub fn mistakes_in(text: Str) -> List<(Int, Mistake)> {
  _ = note_file.parse(text) catch e { return e.lines.map(line => (line.number, line.mistake)) }
  []
}

// The first 65,536 code points, which include every line ending.
pub fn first_plane() -> List<Char> {
  List.filled_by(0x10000, code => u32(code)).filter_map(code => Char.of(code))
}

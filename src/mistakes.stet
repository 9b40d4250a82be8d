// Why a file of notes is refused, and how that's worded.
import ./positions { Position }

pub type Mistake =
  | not_utf8
  | not_a_note
  | error_value(Text)
  | break_in_comment
  | comment_on_parent
  | bad_name(Text)
  | name_reused(Text)
  | name_as_sequence(Text)
  | bad_sequence
  | bad_declaration
  | bad_list(positions.Flaw)
  | no_edits
  | bad_edit(Text)
  | needs_delins(Text)
  | position_repeated(Position)

pub fn Mistake.message(self) -> Text {
  match self {
    :not_utf8 => "this line isn't UTF-8; save the notes as UTF-8"
    :not_a_note => "expected NAME: SEQUENCE or NAME = PARENT + EDITS"
    :error_value(value) => "\"{value}\" is a spreadsheet's error value; mend the cell that gave it"
    :break_in_comment => "a comment runs on past a line break; end each line with LF or CR LF"
    :comment_on_parent => "'#' directly follows the parent's name; put a space before a comment"
    :bad_name(name) => "\"{name}\" isn't a name of letters, digits, '_', '-' and '.'"
    :name_reused(name) => "the name {name} is already taken"
    :name_as_sequence(name) =>
      "\"{name}\" is another line's name; write = in place of : for a variant of it"
    :bad_sequence => "expected a sequence of the twenty amino acids' capital letters"
    :bad_declaration => "expected the line to end with a list such as (numbered -2..2, 2a, 5..6)"
    :bad_list(flaw) => flaw.message()
    :no_edits => "expected an edit after '+'"
    :bad_edit(word) => "\"{word}\" isn't an edit such as K2R, K2del or K2KGG"
    :needs_delins(word) =>
      "\"{word}\" looks like a word; write an edit such as K2del, K2KGG or A4G, "
        + "or put delins after the position if you mean those letters"
    :position_repeated(position) => "position {position} is edited twice"
  }
}

pub data BadLine { number: Int, mistake: Mistake }
pub data Unreadable { lines: List<BadLine> }

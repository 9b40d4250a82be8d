// The grammar of one note, which is an original or a variant.
//
//     WT: MKTAYIAKQR (numbered -2..7, 7a)  # The list is optional.
//     V1 = WT + K-1del A2G
//     V2 = V1 + Y3F (original)             # So is the numbering.
import ./edits { Edits, Letter }
import ./mistakes { Mistake }
import ./notes { Note, Numbering, Recipe, Sequence }
import ./positions

// `text` has no comment, and no white space around it.
pub fn parse_note(text: Str) -> Note {
  // The name is the one that's written, and only a note with = is a variant.
  claim if succeeds {
    result.name == text.cut(if text.has('=') { '=' } else { ':' }).0.trim()
      and (result.body is :variant(_)) == text.has('=')
  }

  // An original has every letter that's written, so no position shifts, and any list that follows.
  claim if succeeds and result.body is :original(sequence) {
    text.cut(':').1 is some(written) and is_whole_original(written, sequence)
  }

  // A variant has all that's written after its =.
  claim if succeeds and result.body is :variant(recipe) {
    text.cut('=').1 is some(written) and is_all_of(written, recipe)
  }

  if text.cut('=') is (name, some(recipe)) {
    return Note { name: parse_name(name), body: :variant(parse_recipe(recipe)) }
  }

  (name, some(sequence)) = text.cut(':') else fail Mistake.not_a_note
  Note { name: parse_name(name), body: :original(parse_original(sequence)) }
}

fn parse_name(text: Str) -> Text {
  // Any of a name's characters may stand anywhere in it.
  claim succeeds
    == (text.trim().size > 0 and every byte in text.trim().bytes {
      byte is 'A'..='Z' | 'a'..='z' | '0'..='9' | '_' | '-' | '.'
    })

  name = text.trim()
  is_valid = name.bytes.all(c => c.is_letter() or c.is_digit() or c is '_' | '-' | '.')
  if name.is_empty() or not is_valid { fail Mistake.bad_name(name) }
  name
}

pub spec fn is_white(byte: u8) -> Bool { byte is ' ' | '\t' | '\n' | '\r' | 0x0c }

pub spec fn without_spaces(text: [u8]) -> [u8] { text.filter(byte => not is_white(byte)) }

// Whether `text` is the original's letters and then its list, with nothing left over.
spec fn is_whole_original(text: Str, sequence: Sequence) -> Bool {
  (letters, bracketed) = text.cut('(')
  if sequence.letters != without_spaces(letters) { return false }
  declaration = bracketed else return sequence.declared is none and not sequence.is_always_numbered
  opening: Str = if sequence.is_always_numbered { "always numbered" } else { "numbered" }
  rest = declaration.strip_prefix(opening) else return false
  list = rest.strip_suffix(")") else return false
  positions.parse_list(list, sequence.letters.size) returns declared
    and sequence.declared == declared
}

fn parse_original(text: Str) -> Sequence {
  claim if succeeds { is_whole_original(text, result) }

  (written, bracketed) = text.cut('(')
  letters = parse_sequence(written)
  declaration = bracketed else return Sequence(letters)
  is_always_numbered = declaration.starts_with("always ")
  opening: Str = if is_always_numbered { "always numbered" } else { "numbered" }
  rest = declaration.strip_prefix(opening) else fail Mistake.bad_sequence
  list = rest.strip_suffix(")") else fail Mistake.bad_declaration
  if list.get(0) is not some(' ' | '\t') { fail Mistake.bad_declaration }

  declared = positions.parse_list(list, letters.size) catch flaw { fail Mistake.bad_list(flaw) }
  Sequence(letters, declared, is_always_numbered)
}

fn parse_sequence(text: Str) -> List<Letter> {
  claim if succeeds { result == without_spaces(text) }
  claim succeeds
    == (without_spaces(text).size > 0
      and every byte in without_spaces(text) { Letter.of(byte) is not none })

  letters =
    edits.parse_letters(text.bytes.filter(c => not c.is_space())) else fail Mistake.bad_sequence

  if letters.is_empty() { fail Mistake.bad_sequence }
  letters
}

// Whether `text` is the recipe's parent, its edits and its stated numbering, with nothing left
// over.
spec fn is_all_of(text: Str, recipe: Recipe) -> Bool {
  ending: Str = match recipe.stated {
    some(:original) => "(original)"
    some(:parent) => "(parent)"
    none => ""
  }

  rest = text.strip_suffix(ending) else return false
  (parent, edit_list) = rest.cut('+')
  recipe.parent == parent.trim()
    and if edit_list is some(words) {
      are_all_edits(words, recipe.edits)
    } else {
      recipe.edits.is_empty()
    }
}

fn parse_recipe(text: Str) -> Recipe {
  claim if succeeds { is_all_of(text, result) }

  (rest, stated) = cut_numbering(text)
  (parent, edit_list) = rest.cut('+')
  Recipe {
    parent: parse_name(parent),
    edits: if edit_list is some(words) { parse_edits(words) } else { Map() },
    stated,
  }
}

fn cut_numbering(text: Str) -> (Str, Numbering?) {
  for numbering in Numbering.all {
    if text.strip_suffix("({numbering.name})") is some(rest) { return (rest, numbering) }
  }

  (text, none)
}

const edit_separators = ascii_set(" \t,/+")

fn parse_edits(text: Str) -> Edits {
  // No word is skipped or overwritten, so a note is never applied in part.
  claim if succeeds { are_all_edits(text, result) }

  var parsed: Edits = Map()
  words = text.split_in(edit_separators)
  for at, word in words {
    invariant parsed.size == words[..at].count(done => not done.is_empty())
    invariant every done in words[..at] { done.is_empty() or has_edit(parsed, done) }

    if word.is_empty() { continue }
    (position, change) = edits.parse(word) catch flaw {
      fail match flaw {
        :not_an_edit => Mistake.bad_edit(word)
        :needs_delins => Mistake.needs_delins(word)
      }
    }

    if parsed.has(position) { fail Mistake.position_repeated(position) }
    parsed[position] = change
  }

  if parsed.is_empty() { fail Mistake.no_edits }
  parsed
}

spec fn are_all_edits(text: Str, parsed: Edits) -> Bool {
  words = text.split_in(edit_separators)
  parsed.size == words.count(word => not word.is_empty())
    and every word in words { word.is_empty() or has_edit(parsed, word) }
}

spec fn has_edit(parsed: Edits, word: Str) -> Bool {
  edits.parse(word) returns (position, change) and parsed.get(position) == change
}

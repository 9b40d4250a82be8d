import ./helpers { mistakes_in, position, shuffled }

expect parse("") == []
expect parse("v_1: MK\nV_1 = v_1").map(note => note.name) == ["v_1", "V_1"]

test "every bad line is reported, with its number" {
  text = """
    WT: MKTA
    MKTA
    W T: MKTA

    WT = WT + K2R
    Lower: mkta
    Empty:
    V1 = WT +
    V2 = + K2R
    V3 = WT + K2R (guess)
    V4 = WT + K2R K2del
    V5 = WT + K2R K2aR K-2R K02adel
    """
  expect mistakes_in(text) == [
    (2, :not_a_note),
    (3, :bad_name("W T")),
    (5, :name_reused("WT")),
    (6, :bad_sequence),
    (7, :bad_sequence),
    (8, :no_edits),
    (9, :bad_name("")),
    (10, :bad_edit("(guess)")),
    (11, :position_repeated(position("2"))),
    (12, :position_repeated(position("2a"))),
  ]
}

// Few names, so that lines often share or spell one. No original can spell `wt`.
table Name | text: Str {
  a        | "A"
  wt       | "WT"
  wta      | "WTA"
  small    | "wt"
}

table Form | text: Str             | is_original: Bool | is_malformed: Bool {
  original | ": ?"                 | true              | false
  spaced   | " :\t_ # a comment"   | true              | false
  numbered | ": ? (numbered 1..%)" | true              | false
  variant  | " = ?"                | false             | false
  no_edits | " = ? +"              | false             | true
  broken   | ": ? #REF!"           | true              | true
}

// `word` is an original's letters, or a variant's parent.
data Row { name: Name, form: Form, word: Name }
type Rows = List<Row> where it.size <= 6

fn Row.line(self) -> Text {
  word = @word.text
  spaced = word.chars.map(char => "{char}").join(" ")
  @name.text + @form.text.replace("?", word).replace("_", spaced).replace("%", "{word.size}")
}

fn Row.is_malformed(self) -> Bool {
  @form.is_malformed or (@form.is_original and @word == :small)
}

test "just the malformed lines, reused names and spelled names are listed, in order" (drawn: Rows) {
  // Each line that should be listed, with what its message has to say.
  var expected = List<(Int, Text)>()
  for at, row in drawn {
    if row.is_malformed() {
      expected.push((at + 1, ""))
      continue
    }

    if drawn[..at].any(other => other.name == row.name and not other.is_malformed()) {
      expected.push((at + 1, "already taken"))
    }

    is_taken = drawn.any(other => other.name == row.word and not other.is_malformed())
    if row.form.is_original and is_taken and row.word != row.name {
      expected.push((at + 1, "\"{row.word.text}\" is another line's name; write ="))
    }
  }

  found = mistakes_in(drawn.map(row => row.line()).join("\n"))
  expect found.map(bad => bad.0) == expected.map(bad => bad.0)
  for at, (_, mistake) in found { expect mistake.message().contains(expected[at].1) }
}

test "whether a file is refused doesn't depend on the order of its lines" (drawn: Rows, seed: Int) {
  lines = drawn.map(row => row.line())
  expect mistakes_in(shuffled(lines, seed).join("\n")).is_empty()
    == mistakes_in(lines.join("\n")).is_empty()
}

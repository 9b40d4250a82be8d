// What a letter's place in a sequence is called, as in 2, -1 or 2a, and lists of those, as in
// `-2..2, 2a, 5..6`.

type Number = Int where it != 0
type Suffix = u8 where it is 0 | 'a'..='z'

const unlettered: Suffix = 0

// They run -1, 1, 2, 2a, 2b, 3.
pub data Position { number: Number, suffix: Suffix = unlettered }

Position is Ordered

Position is Shown {
  fn text(self) -> Text {
    if @suffix == unlettered { "{@number}" } else { "{@number}{Char(@suffix)}" }
  }
}

// The position of the letter at this index, counting 1, 2, 3.
pub fn Position.of_index(at: Size) -> Position { Position { number: at + 1 } }

// The index that counting 1, 2, 3 gives this position, if that count ever reaches it.
pub fn Position.index(self) -> Int? {
  claim every at: Size { (result == at) == (self == Position { number: at + 1 }) }

  if @number >= 1 and @suffix == unlettered { @number - 1 } else { none }
}

const digits = ascii_set("0123456789")

// Where the number that `text` begins with ends.
pub fn number_end(text: [u8]) -> Size {
  claim result <= text.size

  text.skip(if text.starts_with("-") { 1 } else { 0 }, digits)
}

pub fn parse(text: [u8]) -> Position? {
  end = number_end(text)
  number = try Number.of(try text[..end].to_int())
  match text[end..] {
    [] => Position { number }
    [suffix] if suffix is 'a'..='z' => Position { number, suffix }
    else => none
  }
}

pub spec fn are_rising(positions: [Position]) -> Bool {
  every later in 0..positions.size {
    every earlier in 0..later { positions[earlier] < positions[later] }
  }
}

// An item of a list. A single position is both its first and its last.
data Run { first: Position, last: Position }
  where first == last or (first < last and first.suffix == unlettered and last.suffix == unlettered)

spec fn Run.has(self, position: Position) -> Bool {
  @first <= position <= @last and position.suffix == @first.suffix
}

// A range can have more positions than an Int can count.
fn Run.size(self) -> i128 {
  i128(@last.number) - @first.number + if @first.number < 0 < @last.number { 0 } else { 1 }
}

fn Run.positions(self) -> List<Position> {
  claim result.size == @size() and are_rising(result)
  claim every position: Position { result.has(position) == @has(position) }

  List.filled_by(Int(@size()), offset => {
    number = @first.number + offset
    Position { ..@first, number: if @first.number < 0 <= number { number + 1 } else { number } }
  })
}

pub type Flaw =
  | bad_item(Text)
  | not_rising(earlier: Position, later: Position)
  | wrong_count(positions: i128, letters: Size)

pub fn Flaw.message(self) -> Text {
  match self {
    :bad_item(item) => "\"{item}\" isn't a position such as 2, -1 or 2a, or a range such as 1..35"
    :not_rising(earlier, later) => "positions have to rise, but {later} comes after {earlier}"
    :wrong_count(positions, letters) =>
      "the list has {positions} {if positions == 1 { "position" } else { "positions" }}, "
        + "but the sequence has {letters.with_noun("letter", "letters")}"
  }
}

const blanks = ascii_set(" \t")

// Reads the positions of a sequence that has this many letters.
pub fn parse_list(text: Str, letters: Size) -> List<Position> {
  claim if succeeds { result.size == letters and are_rising(result) }

  // No position that's written is lost, and none is made up.
  claim if succeeds {
    every position: Position {
      result.has(position)
        == any item in items_of(text) { parse_run(item) returns run and run.has(position) }
    }
  }

  // A list whose items can be read is refused only for its order or its count.
  claim if parse_runs(text) returns runs { succeeds == can_number(runs, letters) }

  spell_out(parse_runs(text), letters)
}

spec fn can_number(runs: [Run], letters: Size) -> Bool {
  (every at in 1..runs.size { runs[at - 1].last < runs[at].first })
    and runs.sum(run => run.size()) == letters
}

fn parse_runs(text: Str) -> List<Run> { items_of(text).map(item => parse_run(item)) }

fn items_of(text: Str) -> List<Str> { text.split(',').map(item => item.trim_chars(blanks)) }

fn parse_run(item: Str) -> Run {
  (from, to) = item.cut_text("..")
  first = parse(from) else fail Flaw.bad_item(item)
  last = parse(to else return Run { first, last: first }) else fail Flaw.bad_item(item)
  if first.suffix != unlettered or last.suffix != unlettered or first > last {
    fail Flaw.bad_item(item)
  }

  Run { first, last }
}

fn spell_out(runs: [Run], letters: Size) -> List<Position> {
  claim succeeds == can_number(runs, letters)
  claim if succeeds { result.size == letters and are_rising(result) }
  claim if succeeds {
    every position: Position {
      result.has(position) == any run in runs { run.has(position) }
    }
  }

  for at in 1..runs.size {
    if runs[at].first <= runs[at - 1].last {
      fail Flaw.not_rising(runs[at - 1].last, runs[at].first)
    }
  }

  // The count comes before any range is listed, since a wrong one may not fit in memory.
  count = runs.sum(run => run.size())
  if count != letters { fail Flaw.wrong_count(count, letters) }

  var list = List<Position>()
  for at, run in runs {
    invariant list.size == runs[..at].sum(done => done.size()) and are_rising(list)
    invariant every position in list { at > 0 and position <= runs[at - 1].last }

    // The list has just what the runs so far cover.
    invariant every position: Position {
      list.has(position) == any done in runs[..at] { done.has(position) }
    }

    list.append(run.positions())
  }

  list
}

// Writes a list with each range as long as it can be.
pub fn list_text(positions: [Position]) -> Text {
  var runs = List<Run>()
  for position in positions {
    if edit runs.last() is some(run) and is_next(run.last, position) {
      run = Run { first: run.first, last: position }
    } else {
      runs.push(Run { first: position, last: position })
    }
  }

  runs
    .map(run => if run.first == run.last { "{run.first}" } else { "{run.first}..{run.last}" })
    .join(", ")
}

fn is_next(earlier: Position, later: Position) -> Bool {
  earlier.suffix == unlettered
    and later.suffix == unlettered
    and later.number == if earlier.number == -1 { 1 } else { i128(earlier.number) + 1 }
}

import tasks
import ./edits { letters_text }
import ./helpers { doubtful_pairs, made_up, shuffled }
import ./note_file

// An outcome's kind, and its sequences in alphabetical order.
fn summary(outcome: Outcome) -> Text {
  match outcome {
    :original(sequence) => letters_text(sequence.letters)
    :resolved(candidate) => letters_text(candidate.letters)
    :ambiguous(candidates) =>
      candidates.map(each => letters_text(each.letters)).sorted().join(" or ")
    :empty => "empty"
    :mismatched(_) => "mismatched"
    :blocked(:no_sequence(_)) => "blocked"
    :blocked(:too_many_histories(_)) => "too many"
    :orphaned(_) => "orphaned"
  }
}

fn summaries(lines: [Str]) -> List<Text> {
  follow(note_file.parse(lines.join("\n"))).map(variant => summary(variant.outcome))
}

// Like `summary`, but each sequence comes in the order given, with its numberings and its changes.
fn detail(outcome: Outcome) -> Text {
  match outcome {
    :resolved(candidate) => shown(candidate)
    :ambiguous(candidates) => "ambiguous: {candidates.map(shown).join(" or ")}"
    else => summary(outcome)
  }
}

fn shown(candidate: Candidate) -> Text {
  words = candidate.changes.map((position, change) => edits.shorthand(position, change))
  listed: Text = if words.is_empty() { "none" } else { words.join(" ") }
  "{letters_text(candidate.letters)} by {candidate.numberings}, {candidate.original} + {listed}"
}

fn details(lines: [Str], limit: Limit = max_histories) -> List<Text> {
  follow(note_file.parse(lines.join("\n")), limit).map(variant => detail(variant.outcome))
}

test "positions are followed through generations of insertions and deletions" {
  expect summaries([
    "WT: MKTAYW",
    "V1 = WT + M1MGGS",
    "V2 = V1 + T3del",
    "V3 = V2 + G3P Y7F",
    "V4 = V3 + F5H W6del",
  ]) == ["MKTAYW", "MGGSKTAYW", "MGGSKAYW", "MGPSKAFW", "MGPSKAH"]
}

test "a variant with no sequence blocks its descendants, and nothing else" {
  expect summaries([
    "WT: MKAAY",
    "V1 = WT + K2del",
    "V2 = V1 + A3G",
    "V3 = V2 + M1L",
    "V4 = V3 + L1I",
    "V5 = V1 + M1L",
  ]) == ["MKAAY", "MAAY", "MAGY or MGAY", "blocked", "blocked", "LAAY"]
}

test "notes in a circle are blocked, with their descendants and nothing else" {
  expect summaries(["A = B", "B = A", "C = C"]) == ["blocked", "blocked", "blocked"]
  expect summaries([
    "Below = A", "V1 = WT + K2R", "A = B + K2R", "B = A + R2K", "Last = B", "WT: MK",
  ]) == ["blocked", "MR", "blocked", "blocked", "blocked", "MK"]
}

test "a descendant that depends on which of two equal letters was deleted is ambiguous" {
  // V2 lost either A4 or A5. So the original's A5 may be gone, or may be V2's third letter.
  start: List<Str> = ["WT: MKTAAAY", "V1 = WT + K2del", "V2 = V1 + A4del"]
  expect summaries(start + ["V3 = V2 + A5G"])[3] == "MTGAY"
  expect summaries(start + ["V3 = V2 + A4G"])[3] == "MTAGY or MTGAY"
  expect summaries(start + ["V3 = V2 + Y7F"])[3] == "MTAAF"
}

test "a doubt is kept for a later generation that depends on it" {
  expect summaries([
    "WT: MKTAAAY",
    "V1 = WT + K2del",
    "V2 = V1 + A4del",
    "V3 = V2 + M1L",
    "V4 = V3 + T2S (parent)",
    "V5 = V4 + A4G (original)",
    "V6 = V4 + A5G (original)",
  ])[5..] == ["LSGAY", "LSGAY"]
}

test "a child settles which letter went for itself and its descendants, but not for its siblings" {
  expect summaries([
    "WT: MKTAAAY",
    "V1 = WT + K2del",
    "V2 = V1 + A4del",
    "KeptA4 = V2 + A4G (original)",
    "KeptA5 = V2 + A5G (original)",
    "Agrees = KeptA4 + G4S (original)",
    "Disagrees = KeptA4 + G5S (original)",
  ])[3..] == ["MTGAY", "MTGAY", "MTSAY", "mismatched"]
}

test "a note that claims the original's letter may edit another, unless it's marked (original)" {
  expect summaries([
    "WT: MKAAY",
    "V1 = WT + K2del A3G",
    "V2 = V1 + A3S",
    "V3 = V1 + A3S (original)",
  ])[1..] == ["MGAY", "MGSY", "mismatched"]
}

test "a note that gives one sequence both ways lists the changes counted from the original" {
  // V3 can count from the original only if V2 counted from its parent, and so left A4 alone.
  expect details([
    "WT: MKTAAAY",
    "V1 = WT + K2del",
    "V2 = V1 + A4del",
    "V3 = V2 + A4del",
    "Renamed = V3",
  ])[2..]
    == [
      "MTAAY by [original, parent], WT + K2del A4del",
      "MTAY by [original, parent], WT + K2del A4del A5del",
      "MTAY by [original, parent], WT + K2del A4del A5del",
    ]
}

test "always numbered holds for all of an original's descendants, and for nobody else" {
  expect details([
    "A: MKAAY (always numbered 2..6)",
    "B: MKAAY (numbered 2..6)",
    "A1 = A + A4G",
    "B1 = B + A4G",
    "A2 = A + M1L (parent)",
    "A3 = A2",
    "A4 = A3 + L1M",
  ])[2..]
    == [
      "MKGAY by [original], A + A4G",
      "ambiguous: MKGAY by [original], B + A4G or MKAGY by [parent], B + A5G",
      "LKAAY by [parent], A + M2L",
      "LKAAY by [original], A + M2L",
      "mismatched",
    ]
}

test "forty generations that each fit both ways don't each double the work" {
  var text = "V0: MK{"A".repeat(300)}\nV1 = V0 + K2del\n"
  for generation in 2..=40 {
    text.add("V{generation} = V{generation - 1} + A{generation * 5}del\n")
  }

  expect summaries(text.lines())[40] == "M" + "A".repeat(261)
}

// Once 300 letters have gone, each insertion may be before A302 or after it, and so adds one
// history. Returns the summaries of the last of those variants, and of its descendants.
fn after_insertions(count: Int, descendants: [Str]) -> List<Text> {
  var text = "WT: {"K".repeat(300)}{"A".repeat(302)}\nV0 = WT +"
  for position in 1..=300 { text.add(" K{position}del") }
  for number in 1..=count { text.add("\nV{number} = V{number - 1} + A301AA") }
  text.add("\nP = V{count}\n{descendants.join("\n")}")
  summaries(text.lines())[count + 1..]
}

test "a variant's children are blocked from its 257th history on" {
  run = "A".repeat(302 + 255)
  expect after_insertions(255, ["C = P + A302del (original)"]) == [run, run, run[1..]]
  expect after_insertions(256, ["C = P + A302del (original)"]) == [run + "A", "too many", "blocked"]
}

test "histories don't count unless a descendant may count from the original to tell them apart" {
  others = each("C = P + A302del (parent)", "C = P + A301del", "Cousin = V0 + A302del")
  expect after_insertions(256, [others])[1] == "A".repeat(302 + 256)
}

test "too many histories block every child, whatever its note says" {
  expect summaries(
    (doubtful_pairs(9) + "A = V9 + M1L (parent)\nB = V9\nC = V9 + W1L").lines()
  )[11..] == ["too many", "too many", "too many", "too many"]
}

test "stating the numbering in the lineage lifts the block" {
  written = doubtful_pairs(9).replace("A27del", "A27del (parent)")
  expect summaries(written.lines()).last() == "M" + "SG".repeat(9)
}

test "a long lineage doesn't keep every generation's histories" {
  var renamings = ""
  for number in 9..=500 { renamings.add("V{number} = V{number - 1}\n") }
  written = doubtful_pairs(8).replace("Last = V8", "{renamings}Last = V500")
  found = tasks.isolated(limits: tasks.Limits { memory: 1 << 23 }, () => summaries(written.lines()))
  expect found.last() == "M" + "SG".repeat(8)

  upward = written.lines().reversed()
  found_upward = tasks.isolated(limits: tasks.Limits { memory: 1 << 23 }, () => summaries(upward))
  expect found_upward == found.reversed()
}

test "a made-up variant gets the sequence that Python's writer meant, or no sequence" {
  alphabet = each("AG", "AGKM", "ACDEFGHIKLMNPQRSTVWY")
  written = made_up(each(0..8), each(5, 60), 150, alphabet)
  for at, variant in follow(note_file.parse(written.notes)) {
    meant = written.sequences[at]
    match variant.outcome {
      :original(_) | :resolved(_) => expect summary(variant.outcome) == meant
      :ambiguous(candidates) => expect candidates.any(each => letters_text(each.letters) == meant)
      else => expect variant.outcome is :blocked(_)
    }
  }
}

// The model keeps one world for every choice of numbering along a lineage. With two letters and a
// short original, both numberings often fit.

table Change    | claimed: u8 | replacement: Str | position_goes_to: Int {
  substitute    | 'A'         | "G"              | 0
  restore       | 'G'         | "A"              | 0
  delete        | 'A'         | ""               | 0
  delete_other  | 'G'         | ""               | 0
  double        | 'A'         | "AA"             | 0
  insert_after  | 'A'         | "AG"             | 0
  insert_before | 'A'         | "GA"             | 1
}

type Spot = Int where 1 <= it <= 7
type Generations = Int where 1 <= it <= 3
data Step { back: Generations, first: (Spot, Change), second: (Spot, Change)?, stated: Numbering? }
type Steps = List<Step> where it.size <= 12

// How a six-letter original is numbered, and the position that a note writes for each Spot.
table Scheme | ending: Str                         | labels: Str     | spots: Str {
  plain      | ""                                  | "1 2 3 4 5 6"   | "1 2 3 4 5 6 7"
  shifted    | "(numbered 2..7)"                   | "2 3 4 5 6 7"   | "1 2 3 4 5 6 7"
  uneven     | "(numbered -1..2, 2d, 4..5)"        | "-1 1 2 2d 4 5" | "-1 1 2 2d 3 4 5"
  always     | "(always numbered -1..2, 2d, 4..5)" | "-1 1 2 2d 4 5" | "-1 1 2 2d 3 4 5"
}

fn nth_word(words: Str, number: Int) -> Str { words.words().list()[number - 1] }

// Each letter with its place in the original, counting from 1, or else 0.
type World = List<(u8, Int)>

fn model_find(scheme: Scheme, world: World, spot: Spot, numbering: Numbering) -> Int? {
  written = nth_word(scheme.spots, spot)
  if numbering == :parent { return (try written.to_int()) - 1 }
  place = (try scheme.labels.words().list().find(written)) + 1
  world.find_where(cell => cell.1 == place)
}

fn model_apply(
  scheme: Scheme,
  world: World,
  changes: [(Spot, Change)],
  numbering: Numbering,
) -> World? {
  var targets = List<(Int, Change)>()
  for (spot, change) in changes {
    at = try model_find(scheme, world, spot, numbering)
    if (try world.get(at)).0 != change.claimed { return none }
    targets.push((at, change))
  }

  var child = world
  for (at, change) in targets.sorted_by(target => -target.0) {
    (_, origin) = child.remove(at)
    for offset, letter in change.replacement.bytes {
      child.insert(
        at + offset,
        (letter, if offset == change.position_goes_to { origin } else { 0 }),
      )
    }
  }

  child
}

fn model_letters(world: World) -> Text { world.map(cell => "{Char(cell.0)}").join("") }

// An inserted letter goes with the surviving position before it, or with the first position.
fn model_changes(scheme: Scheme, original: Str, world: World) -> Text {
  var pieces = List<Text>.filled(original.size, ""), owner = 1
  for (letter, origin) in world {
    if origin != 0 { owner = origin }
    pieces[owner - 1].add("{Char(letter)}")
  }

  var words = List<Text>()
  for at, piece in pieces {
    letter = original[at..at + 1]
    if piece != letter {
      words.push(
        "{letter}{nth_word(scheme.labels, at + 1)}{if piece == "" { "del" } else { piece }}"
      )
    }
  }

  if words.is_empty() { "none" } else { words.join(" ") }
}

// Returns what `detail` should say of the variant, and the worlds that its children start from.
// Worlds that count from the original come first, and a sequence's changes are its first world's.
fn model_step(
  scheme: Scheme,
  original: Str,
  parents: [World],
  changes: [(Spot, Change)],
  stated: Numbering?,
) -> (Text, List<World>) {
  if parents.is_empty() { return ("blocked", []) }
  var ways = List<(Numbering, World)>()
  for numbering in [Numbering.original, :parent] {
    if numbering != (stated else numbering) { continue }
    for parent in parents {
      if model_apply(scheme, parent, changes, numbering) is some(world) {
        ways.push((numbering, world))
      }
    }
  }

  if ways.is_empty() { return ("mismatched", []) }
  if ways.any(way => way.1.is_empty()) { return ("empty", []) }
  meanings = Set.of(ways.map(way => model_letters(way.1))).keys().map(sequence => {
    giving = ways.filter(way => model_letters(way.1) == sequence)
    numberings = Set.of(giving.map(way => way.0)).keys()
    "{sequence} by {numberings}, V0 + {model_changes(scheme, original, giving[0].1)}"
  })

  if meanings.size > 1 { return ("ambiguous: {meanings.join(" or ")}", []) }
  (meanings[0], ways.map(way => way.1))
}

fn changes_in(step: Step) -> List<(Spot, Change)> {
  if step.second is some(second) and second.0 != step.first.0 {
    [step.first, second]
  } else {
    [step.first]
  }
}

// The step at index `at` makes the variant numbered `at + 1`.
fn model_parent(steps: [Step], at: Int) -> Int { max(at + 1 - steps[at].back, 0) }

// Worlds count as different if they disagree on a spot that a descendant may count from the
// original.
fn model_count(scheme: Scheme, steps: [Step], variant: Int, worlds: [World]) -> Int {
  var family = Set.of([variant]), spots = List<Spot>()
  for at, step in steps {
    if not family.has(model_parent(steps, at)) { continue }
    family.add(at + 1)
    if step.stated != :parent { spots.append(changes_in(step).map(change => change.0)) }
  }

  Set.of(worlds.map(world => spots.map(spot => model_find(scheme, world, spot, :original)))).size
}

fn written_step(steps: [Step], at: Int, spots: Str) -> Text {
  words = changes_in(steps[at]).map(((spot, change)) => {
    replacement = if change.replacement == "" { "del" } else { change.replacement }
    "{Char(change.claimed)}{nth_word(spots, spot)}{replacement}"
  })

  tag: Text = if steps[at].stated is some(numbering) { "({numbering})" } else { "" }
  "V{at + 1} = V{model_parent(steps, at)} + {words.join(" ")} {tag}"
}

// The model knows nothing of lines, so it holds for a file that `seed` has shuffled too.
fn check_against_model(
  scheme: Scheme,
  original: Str,
  steps: [Step],
  limit: Limit,
  seed: Int? = none,
) {
  var lines: List<Text> = ["V0: {original} {scheme.ending}"], expected: List<Text> = [original]
  var worlds: List<List<World>> = [[List.filled_by(original.size, at => (original[at], at + 1))]]
  for at, step in steps {
    parent = model_parent(steps, at)
    lines.push(written_step(steps, at, scheme.spots))
    if model_count(scheme, steps, parent, worlds[parent]) > limit {
      expected.push("too many")
      worlds.push([])
      continue
    }

    stated: Numbering? = if scheme == :always and step.stated is none {
      :original
    } else {
      step.stated
    }

    (outcome, children) = model_step(scheme, original, worlds[parent], changes_in(step), stated)
    expected.push(outcome)
    worlds.push(children)
  }

  if seed is some(mix) {
    lines = shuffled(lines, mix)
    expected = shuffled(expected, mix)
  }

  expect details(lines.map(line => line[..]), limit) == expected
}

test "lineages agree with a model that tries every history" (steps: Steps) {
  check_against_model(
    each(Scheme.all),
    each("AAAAAA", "GAAAGA"),
    steps,
    limit: each(1, 2, max_histories),
  )
}

test "lineages agree with the model in any order of their lines" (steps: Steps, seed: Int) {
  limit: Limit = each(1, 2, max_histories)
  check_against_model(each(Scheme.all), each("AAAAAA", "GAAAGA"), steps, limit, seed)
}

test "lineages that can run out of letters agree with the model" (steps: Steps, seed: Int) {
  check_against_model(:plain, each("A", "AA", "GA", "AGA"), steps, max_histories, seed)
}

test "every short lineage agrees with the model" {
  scheme = each(Scheme.all)
  first = (each(1, 3), each(Change.delete, Change.double))
  limit: Limit = each(1, max_histories)
  for second in every_step() {
    for third in every_step() {
      steps = [Step { back: 1, first, second: none, stated: none }, second, third]
      check_against_model(scheme, "AAAAGA", steps, limit)
    }
  }
}

fn every_step() -> List<Step> {
  var steps = List<Step>()
  for spot in 1..=7 {
    for change in Change.all {
      steps.push(Step { back: 1, first: (spot, change), second: none, stated: none })
    }
  }

  steps
}

// Seven rising positions, of which the original gets the first six.
type Labels = Set<Position> where it.size >= 7

test "numbering only renames positions" (loose: Steps, labels: Labels) {
  original = each("AAAAAA", "GAAAGA")
  steps = loose.map(step => Step { ..step, stated: step.stated else :original })
  rising = labels.keys().sorted()
  words = rising.map(position => "{position}")
  var plain = "V0: {original}"
  var numbered = "V0: {original} ({each("", "always ")}numbered {words[..6].join(", ")})"
  for at, step in steps {
    plain.add("\n{written_step(steps, at, Scheme.plain.spots)}")
    spots: Text = if step.stated == :original { words.join(" ") } else { Scheme.plain.spots }
    numbered.add("\n{written_step(steps, at, spots)}")
  }

  expect details(numbered.lines()) == follow(note_file.parse(plain)).map(variant => {
    :resolved(candidate) = variant.outcome else return detail(variant.outcome)
    renamed = candidate.changes.map((position, change) => (rising[position.number - 1], change))
    shown(Candidate { ..candidate, changes: Map.of_pairs(renamed) })
  })
}

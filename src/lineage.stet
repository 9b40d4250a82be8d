// Follows a file's notes from the top, handing each variant's edits down to its children.
import ./chains { Chain, edited }
import ./changes
import ./edits { Edits, Letter }
import ./notes { Note, Numbering, Recipe }
import ./verdicts { Reading, Refusal }

// A sequence that a note can mean, the numberings that give it, and how it differs from the
// original.
pub data Candidate { letters: List<Letter>, numberings: List<Numbering>, changes: Edits }

pub type Outcome =
  | original(List<Letter>)
  | resolved(Candidate)
  | ambiguous(List<Candidate>)
  | mismatched(List<Refusal>)
  | blocked(parent: Text)   // The parent has no sequence.
  | orphaned(parent: Text)  // The parent isn't on an earlier line.

pub data Variant { name: Text, outcome: Outcome }

pub fn Variant.sequence(self) -> [Letter]? {
  match @outcome {
    :original(letters) => letters
    :resolved(candidate) => candidate.letters
    :ambiguous(_) | :mismatched(_) | :blocked(_) | :orphaned(_) => none
  }
}

// What a variant's children start from.
data Heritage { original: Frozen<Chain>, chains: List<Chain> }

pub fn follow(all_notes: [Note]) -> List<Variant> {
  claim result.size == all_notes.size
  claim every at, note in all_notes { result[at].name == note.name }

  var variants = List<Variant>(), heritages = Map<Text, Heritage?>()
  for note in all_notes {
    (outcome, heritage) = match note.body {
      :original(letters) => begin(letters)
      :variant(recipe) => derive(recipe, heritages)
    }

    heritages[note.name] = heritage
    variants.push(Variant { name: note.name, outcome })
  }

  variants
}

fn begin(letters: [Letter]) -> (Outcome, Heritage?) {
  chain = Chain.of_original(letters)
  (:original(letters), Heritage { original: Frozen.of(chain), chains: [chain] })
}

fn derive(recipe: Recipe, heritages: Map<Text, Heritage?>) -> (Outcome, Heritage?) {
  // A variant has something to hand down only if it's resolved.
  claim (result.0 is :resolved(_)) == (result.1 is not none)

  known = heritages.get(recipe.parent) else return (:orphaned(recipe.parent), none)
  parent = known else return (:blocked(recipe.parent), none)

  match verdicts.judge(recipe, parent.chains) {
    :resolved(readings) => {
      chains = Set.of(readings.map(reading => reading.chain)).keys()
      (
        :resolved(candidate_of(readings, parent.original)),
        Heritage { original: parent.original, chains },
      )
    }
    :ambiguous(readings) => {
      by_sequence = readings.group_by(reading => reading.chain.letters())
      (:ambiguous(by_sequence.map((_, alike) => candidate_of(alike, parent.original))), none)
    }
    :mismatched(refusals) => (:mismatched(refusals), none)
  }
}

// The readings all give the same letters, so the first one's changes will do for them all.
fn candidate_of(readings: [Reading], original: Chain) -> Candidate {
  require readings.size > 0
  claim result.letters == readings[0].chain.letters()
  claim original.fits(result.changes, :parent)
  claim edited(original.residues, result.changes, :parent) == result.letters

  Candidate {
    letters: readings[0].chain.letters(),
    numberings: Numbering.all.filter(numbering => {
      readings.any(reading => reading.numbering == numbering)
    }),
    changes: changes.since(original, readings[0].chain),
  }
}

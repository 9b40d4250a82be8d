// Follows a file's notes from the top, handing each variant's edits down to its children.
import ./chains { Chain }
import ./edits { Letter }
import ./notes { Note, Numbering, Recipe }
import ./verdicts { Reading, Refusal }

// A sequence that a note can mean, and the numberings that give it.
pub data Candidate { letters: List<Letter>, numberings: List<Numbering> }

pub type Outcome =
  | original(List<Letter>)
  | resolved(Candidate)
  | ambiguous(List<Candidate>)
  | mismatched(List<Refusal>)
  | blocked(parent: Text)   // The parent has no sequence.
  | orphaned(parent: Text)  // The parent isn't on an earlier line.

pub data Variant { name: Text, outcome: Outcome }

pub fn Variant.sequence(self) -> [Letter]? {
  match @outcome {
    :original(letters) => letters
    :resolved(candidate) => candidate.letters
    :ambiguous(_) | :mismatched(_) | :blocked(_) | :orphaned(_) => none
  }
}

// What a variant's children start from. It has no chains if the variant has no sequence.
data Heritage { chains: List<Chain> = [] }

pub fn follow(all_notes: [Note]) -> List<Variant> {
  claim result.size == all_notes.size
  claim every at, note in all_notes { result[at].name == note.name }

  var variants = List<Variant>(), heritages = Map<Text, Heritage>()
  for note in all_notes {
    (outcome, heritage) = match note.body {
      :original(letters) =>
        (Outcome.original(letters), Heritage { chains: [Chain.of_original(letters)] })
      :variant(recipe) => derive(recipe, heritages)
    }

    heritages[note.name] = heritage
    variants.push(Variant { name: note.name, outcome })
  }

  variants
}

fn derive(recipe: Recipe, heritages: Map<Text, Heritage>) -> (Outcome, Heritage) {
  // A variant has something to hand down only if it's resolved.
  claim result.0 is :resolved(_) or result.1.chains.is_empty()

  parent = heritages.get(recipe.parent) else return (:orphaned(recipe.parent), Heritage {})
  if parent.chains.is_empty() { return (:blocked(recipe.parent), Heritage {}) }

  match verdicts.judge(recipe, parent.chains) {
    :resolved(readings) => {
      chains = Set.of(readings.map(reading => reading.chain)).keys()
      (:resolved(candidate_of(readings)), Heritage { chains })
    }
    :ambiguous(readings) => {
      by_sequence = readings.group_by(reading => reading.chain.letters())
      (:ambiguous(by_sequence.map((_, alike) => candidate_of(alike))), Heritage {})
    }
    :mismatched(refusals) => (:mismatched(refusals), Heritage {})
  }
}

// The readings all give the same letters.
fn candidate_of(readings: [Reading]) -> Candidate {
  require readings.size > 0

  Candidate {
    letters: readings[0].chain.letters(),
    numberings: Numbering.all.filter(
      numbering => readings.any(reading => reading.numbering == numbering)
    ),
  }
}

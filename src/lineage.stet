// Follows a file's notes from the top, handing each variant's edits down to its children.
import ./ancestry
import ./chains { Chain, edited }
import ./changes
import ./edits { Edits, Letter, Position }
import ./notes { Note, Numbering, Recipe }
import ./verdicts { Reading, Refusal }

// A sequence that a note can mean.
pub data Candidate {
  letters: List<Letter>,
  numberings: List<Numbering>,  // The ones that give these letters.
  original: Text,               // The name of the original that it descends from.
  changes: Edits,               // How it differs from that original.
}

pub type Outcome =
  | original(List<Letter>)
  | resolved(Candidate)
  | ambiguous(List<Candidate>)
  | mismatched(List<Refusal>)
  | blocked(parent: Text)   // The parent has no sequence.
  | orphaned(parent: Text)  // The parent isn't on an earlier line.

pub data Variant { name: Text, outcome: Outcome }

pub fn Variant.sequence(self) -> [Letter]? {
  match @outcome {
    :original(letters) => letters
    :resolved(candidate) => candidate.letters
    :ambiguous(_) | :mismatched(_) | :blocked(_) | :orphaned(_) => none
  }
}

data Original { name: Text, chain: Chain }

// What a variant's children start from.
data Heritage { original: Frozen<Original>, chains: List<Chain> }

pub fn follow(all_notes: [Note]) -> List<Variant> {
  claim result.size == all_notes.size
  claim every at, note in all_notes { result[at].name == note.name }

  parents = ancestry.parents(all_notes)
  named = ancestry.positions_named_by_descendants(all_notes, parents)
  var variants = List<Variant>(), heritages = List<Heritage?>()
  for at, note in all_notes {
    (outcome, heritage) = match note.body {
      :original(letters) => begin(note.name, letters)
      :variant(recipe) => match parents[at] {
        none => (:orphaned(recipe.parent), none)
        some(parent) => match heritages[parent] {
          none => (:blocked(recipe.parent), none)
          some(inherited) => derive(recipe, inherited, named[at])
        }
      }
    }

    heritages.push(heritage)
    variants.push(Variant { name: note.name, outcome })
  }

  variants
}

fn begin(name: Str, letters: [Letter]) -> (Outcome, Heritage?) {
  chain = Chain.of_original(letters)
  (:original(letters), Heritage { original: Frozen.of(Original { name, chain }), chains: [chain] })
}

fn derive(recipe: Recipe, parent: Heritage, named: Set<Position>) -> (Outcome, Heritage?) {
  // A variant has something to hand down only if it's resolved.
  claim (result.0 is :resolved(_)) == (result.1 is not none)

  // The sequence that's reported is one that the note gives, and is the one that children start
  // from.
  claim if result.0 is :resolved(candidate) and result.1 is some(heritage) {
    verdicts.can_give(recipe, parent.chains, candidate.letters)
      and every chain in heritage.chains { chain.letters() == candidate.letters }
  }

  match verdicts.judge(recipe, parent.chains) {
    :resolved(readings) => {
      chains = distinct_chains(readings, named)
      (
        :resolved(candidate_of(readings, parent.original)),
        Heritage { original: parent.original, chains },
      )
    }
    :ambiguous(readings) => {
      by_sequence = readings.group_by(reading => reading.chain.letters())
      (:ambiguous(by_sequence.map((_, alike) => candidate_of(alike, parent.original))), none)
    }
    :mismatched(refusals) => (:mismatched(refusals), none)
  }
}

// The readings all give the same letters, so the first one's changes will do for them all.
fn candidate_of(readings: [Reading], original: Original) -> Candidate {
  require readings.size > 0
  claim result.letters == readings[0].chain.letters()
  claim original.chain.fits(result.changes, :parent)
  claim edited(original.chain.residues, result.changes, :parent) == result.letters

  Candidate {
    letters: readings[0].chain.letters(),
    numberings: Numbering.all.filter(numbering => {
      readings.any(reading => reading.numbering == numbering)
    }),
    original: original.name,
    changes: changes.since(original.chain, readings[0].chain),
  }
}

// Drops each chain that no descendant could tell from an earlier one, because it has every `named`
// position in the same place. Otherwise each note that fits both ways could double the chains.
fn distinct_chains(readings: [Reading], named: Set<Position>) -> List<Chain> {
  claim every chain in result {
    any reading in readings { reading.chain == chain }
  }

  var chains = List<Chain>(), seen = Set<List<(Position, Size)>>()
  for reading in readings {
    var places = List<(Position, Size)>()
    for at, residue in reading.chain.residues {
      if residue.origin is some(origin) and named.has(origin) { places.push((origin, at)) }
    }

    if not seen.has(places) { chains.push(reading.chain) }
    seen.add(places)
  }

  chains
}

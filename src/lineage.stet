// Follows a file's notes from the top, handing each variant's edits down to its children.
import ./ancestry { parent_of, root_of }
import ./chains { Chain, edited }
import ./changes
import ./edits { Edits, Letter, Position }
import ./histories
import ./notes { Note, Numbering, Recipe }
import ./verdicts { Reading, Refusal, can_give }

// A sequence that a note can mean.
pub data Candidate {
  letters: List<Letter>,
  numberings: List<Numbering>,  // The ones that give these letters.
  original: Text,               // The name of the original that it descends from.
  changes: Edits,               // How it differs from that original.
}

pub type Outcome =
  | original(List<Letter>)
  | resolved(Candidate)
  | ambiguous(List<Candidate>)
  | mismatched(List<Refusal>)
  | blocked(parent: Text)   // The parent has no sequence.
  | orphaned(parent: Text)  // The parent isn't on an earlier line.

pub data Variant { name: Text, outcome: Outcome }

pub fn Variant.sequence(self) -> [Letter]? {
  match @outcome {
    :original(letters) => letters
    :resolved(candidate) => candidate.letters
    :ambiguous(_) | :mismatched(_) | :blocked(_) | :orphaned(_) => none
  }
}

pub spec fn Outcome.candidates(self) -> [Candidate] {
  match self {
    :resolved(candidate) => [candidate]
    :ambiguous(candidates) => candidates
    else => []
  }
}

// A note is judged exactly when the parent that it names is on an earlier line and has a sequence.
pub spec fn has_right_kind(all_notes: [Note], variants: [Variant], at: Int) -> Bool {
  require 0 <= at < variants.size <= all_notes.size

  outcome = variants[at].outcome
  match all_notes[at].body {
    :original(letters) => outcome is :original(reported) and reported == letters
    :variant(recipe) => match parent_of(all_notes, at) {
      none => outcome is :orphaned(name) and name == recipe.parent
      some(parent) => if variants[parent].sequence() is none {
        outcome is :blocked(name) and name == recipe.parent
      } else {
        outcome is :resolved(_) | :ambiguous(_) | :mismatched(_)
      }
    }
  }
}

// Whether the note fits the sequence that's reported for its parent, and turns it into `letters`.
pub spec fn comes_from_parent(
  all_notes: [Note],
  variants: [Variant],
  at: Int,
  letters: [Letter],
) -> Bool {
  require 0 <= at < variants.size <= all_notes.size

  all_notes[at].body is :variant(recipe)
    and parent_of(all_notes, at) is some(parent)
    and variants[parent].sequence() is some(reported)
    and any chain: Chain {
      chain.letters() == reported and can_give(recipe, [chain], letters)
    }
}

// Whether a candidate names the original at the top of its lineage, and has the changes from it.
pub spec fn comes_from_original(all_notes: [Note], at: Int, candidate: Candidate) -> Bool {
  all_notes.get(root_of(all_notes, at)) is some(root)
    and root.body is :original(letters)
    and candidate.original == root.name
    and any chain: Chain {
      chain.letters() == letters and is_rebuilt_from(candidate, chain)
    }
}

pub spec fn is_rebuilt_from(candidate: Candidate, original: Chain) -> Bool {
  original.fits(candidate.changes, :parent)
    and edited(original.residues, candidate.changes, :parent) == candidate.letters
}

data Original { name: Text, chain: Chain }

// What a variant's children start from.
data Heritage { original: Frozen<Original>, chains: List<Chain> }

pub fn follow(all_notes: [Note]) -> List<Variant> {
  claim result.size == all_notes.size
  claim every at, note in all_notes { result[at].name == note.name }
  claim every at in 0..all_notes.size { has_right_kind(all_notes, result, at) }
  claim every at, variant in result {
    every candidate in variant.outcome.candidates() {
      comes_from_parent(all_notes, result, at, candidate.letters)
        and comes_from_original(all_notes, at, candidate)
    }
  }

  parents = ancestry.parents(all_notes)
  named = ancestry.positions_named_by_descendants(all_notes, parents)
  var variants = List<Variant>(), heritages = List<Heritage?>()
  for at, note in all_notes {
    invariant variants.size == at and heritages.size == at
    invariant every done in 0..at { variants[done].name == all_notes[done].name }
    invariant every done in 0..at { hands_down(all_notes, done, variants[done], heritages[done]) }
    invariant every done in 0..at { has_right_kind(all_notes, variants, done) }
    invariant every done in 0..at {
      every candidate in variants[done].outcome.candidates() {
        comes_from_parent(all_notes, variants, done, candidate.letters)
          and comes_from_original(all_notes, done, candidate)
      }
    }

    (outcome, heritage) = match note.body {
      :original(letters) => begin(note.name, letters)
      :variant(recipe) => match parents[at] {
        none => (:orphaned(recipe.parent), none)
        some(parent) => match heritages[parent] {
          none => (:blocked(recipe.parent), none)
          some(inherited) => derive(recipe, inherited, named[at])
        }
      }
    }

    heritages.push(heritage)
    variants.push(Variant { name: note.name, outcome })
  }

  variants
}

spec fn hands_down(all_notes: [Note], at: Int, variant: Variant, handed: Heritage?) -> Bool {
  heritage = handed else return variant.sequence() is none
  variant.sequence() is some(letters)
    and (every chain in heritage.chains { chain.letters() == letters })
    and all_notes.get(root_of(all_notes, at)) is some(root)
    and root.body is :original(first)
    and heritage.original.name == root.name
    and heritage.original.chain.letters() == first
}

fn begin(name: Str, letters: [Letter]) -> (Outcome, Heritage?) {
  chain = Chain.of_original(letters)
  (:original(letters), Heritage { original: Frozen.of(Original { name, chain }), chains: [chain] })
}

fn derive(recipe: Recipe, parent: Heritage, named: Set<Position>) -> (Outcome, Heritage?) {
  // A variant has something to hand down only if it's resolved.
  claim (result.0 is :resolved(_)) == (result.1 is not none)

  // The sequence that's reported is one that the note gives, and is the one that children start
  // from.
  claim if result.0 is :resolved(candidate) and result.1 is some(heritage) {
    can_give(recipe, parent.chains, candidate.letters)
      and every chain in heritage.chains { chain.letters() == candidate.letters }
  }

  claim result.0 is :resolved(_) | :ambiguous(_) | :mismatched(_)
  claim if result.1 is some(heritage) { heritage.original == parent.original }
  claim every candidate in result.0.candidates() {
    can_give(recipe, parent.chains, candidate.letters)
      and candidate.original == parent.original.name
      and is_rebuilt_from(candidate, parent.original.chain)
  }

  match verdicts.judge(recipe, parent.chains) {
    :resolved(readings) => {
      chains = histories.distinct_chains(readings, named)
      (
        :resolved(candidate_of(readings, parent.original)),
        Heritage { original: parent.original, chains },
      )
    }
    :ambiguous(readings) => (:ambiguous(candidates_of(readings, parent.original)), none)
    :mismatched(refusals) => (:mismatched(refusals), none)
  }
}

// One candidate for each sequence that the readings give.
fn candidates_of(readings: [Reading], original: Original) -> List<Candidate> {
  claim every candidate in result { sums_up(candidate, readings, original) }
  claim every reading in readings {
    any candidate in result { candidate.letters == reading.chain.letters() }
  }

  claim every later in 0..result.size {
    every earlier in 0..later { result[earlier].letters != result[later].letters }
  }

  by_sequence = readings.group_by(reading => reading.chain.letters())
  candidates = by_sequence.map((_, alike) => candidate_of(alike, original))
  prove every at, group in by_sequence.entry_list() { candidates[at].letters == group.key }
  candidates
}

spec fn sums_up(candidate: Candidate, readings: [Reading], original: Original) -> Bool {
  candidate.original == original.name
    and is_rebuilt_from(candidate, original.chain)
    and (any reading in readings { reading.chain.letters() == candidate.letters })
    and every numbering: Numbering {
      candidate.numberings.has(numbering) == any reading in readings {
        reading.numbering == numbering and reading.chain.letters() == candidate.letters
      }
    }
}

// The readings all give the same letters, so the first one's changes will do for them all.
fn candidate_of(readings: [Reading], original: Original) -> Candidate {
  require readings.size > 0
  claim result.letters == readings[0].chain.letters()
  claim result.original == original.name and is_rebuilt_from(result, original.chain)
  claim every numbering: Numbering {
    result.numberings.has(numbering) == any reading in readings { reading.numbering == numbering }
  }

  Candidate {
    letters: readings[0].chain.letters(),
    numberings: Numbering.all.filter(numbering => {
      readings.any(reading => reading.numbering == numbering)
    }),
    original: original.name,
    changes: changes.since(original.chain, readings[0].chain),
  }
}

// Follows a file's notes, parents first, handing each variant's edits down to its children.
part lineage_rules, proofs/lineage

import ./ancestry { is_circular, named_parent, parent_of, recipe_of, root_of }
import ./chains { Chain, edited }
import ./changes
import ./edits { Edits, Letter }
import ./histories {
  are_all_unlike, are_children, can_mean, gives, has_more_histories, is_history, stand_for_all,
}
import ./notes { Note, Numbering, Recipe, Sequence }
import ./positions { Position }
import ./verdicts { Mismatch, Reading, can_give }

// A sequence that a note can mean.
pub data Candidate {
  letters: List<Letter>,
  numberings: List<Numbering>,  // The ones that give these letters.
  original: Text,               // The name of the original that it descends from.
  changes: Edits,               // How it differs from that original.
}

// Why a note can't be judged.
pub type Obstacle = no_sequence(parent: Text) | too_many_histories(parent: Text)

pub type Outcome =
  | original(Sequence)
  | resolved(Candidate)
  | ambiguous(List<Candidate>)
  | empty  // The note fits, and leaves no letter.
  | mismatched(List<Mismatch>)
  | blocked(Obstacle)
  | orphaned(parent: Text)  // No line has the parent's name.

pub data Variant { name: Text, outcome: Outcome }

pub fn Variant.sequence(self) -> [Letter]? {
  match @outcome {
    :original(original) => original.letters
    :resolved(candidate) => candidate.letters
    :ambiguous(_) | :empty | :mismatched(_) | :blocked(_) | :orphaned(_) => none
  }
}

data Original { name: Text, chain: Chain, is_always_numbered: Bool }

const max_histories = 256

// Tests lower the limit, so that short lineages reach it.
pub type Limit = Int where 1 <= it <= max_histories

// What a variant's children start from.
type Heritage { original: Frozen<Original>, chains: List<Chain> }
  claim @chains.size <= max_histories  // So the work for a note can't grow with its lineage.
  claim every chain in @chains { chain.letters() == @chains[0].letters() }

pub fn follow(all_notes: [Note], limit: Limit = max_histories) -> List<Variant> {
  claim is_followed(all_notes, result, limit)

  parents = ancestry.parents(all_notes)
  order = ancestry.parents_first(parents)
  proof ancestry.only_circles_are_left_out(all_notes, parents, order)
  named = ancestry.positions_named_by_descendants(all_notes, parents, order)
  last_child_turns = ancestry.last_child_turns(parents, order)

  var variants = all_notes.map(before_reading)
  var heritages = List<Heritage?>.filled(all_notes.size, none)
  for turn, at in order {
    invariant heritages.size == all_notes.size
    invariant are_read_so_far(all_notes, variants, order[..turn], limit)
    invariant every done in order[..turn] {
      if last_child_turns[done] is some(last) and last >= turn {
        hands_down(all_notes, done, variants[done], heritages[done], named[done], limit)
      }
    }

    heritage: Heritage? = match all_notes[at].body {
      :original(sequence) => {
        proof an_original_is_right(all_notes, variants, at, named[at], limit)
        heritage_of_original(all_notes[at].name, sequence)
      }
      :variant(recipe) => {
        proof a_variant_is_right(all_notes, variants, heritages, named, at, parents[at], limit)
        (outcome, handed) = read_variant(recipe, parents[at], variants, heritages, named[at], limit)
        variants[at].outcome = outcome
        handed
      }
    }

    // Histories can take far more memory than a report, so they go once no child needs them.
    if parents[at] is some(parent) and last_child_turns[parent] == turn { heritages[parent] = none }
    if last_child_turns[at] is not none { heritages[at] = heritage }
  }

  variants
}

// An original's outcome is final. A variant is blocked until its turn comes, and for one in or
// below a circle it never does.
fn before_reading(note: Note) -> Variant {
  outcome: Outcome = match note.body {
    :original(sequence) => :original(sequence)
    :variant(recipe) => :blocked(:no_sequence(recipe.parent))
  }

  Variant { name: note.name, outcome }
}

fn heritage_of_original(name: Str, sequence: Sequence) -> Heritage {
  chain = Chain.of_original(sequence)
  original = Original { name, chain, is_always_numbered: sequence.is_always_numbered }
  Heritage { original: Frozen.of(original), chains: [chain] }
}

// Returns a variant's outcome, and what its children start from. Its parent has been read already.
fn read_variant(
  recipe: Recipe,
  parent: Size?,
  variants: [Variant],
  heritages: [Heritage?],
  named: Set<Position>,
  limit: Limit,
) -> (Outcome, Heritage?) {
  at = parent else return (:orphaned(recipe.parent), none)
  if variants[at].sequence() is none { return (:blocked(:no_sequence(recipe.parent)), none) }
  inherited = heritages[at] else return (:blocked(:too_many_histories(recipe.parent)), none)

  (outcome, chains) = derive(as_read(recipe, inherited.original), inherited, named)
  if chains.is_empty() or chains.size > limit { return (outcome, none) }
  (outcome, Heritage { original: inherited.original, chains })
}

fn as_read(recipe: Recipe, original: Original) -> Recipe {
  if original.is_always_numbered {
    Recipe { ..recipe, stated: recipe.stated else :original }
  } else {
    recipe
  }
}

// Returns the note's outcome, and a chain for each history that descendants could tell apart.
fn derive(recipe: Recipe, parent: Heritage, named: Set<Position>) -> (Outcome, List<Chain>) {
  // A variant has something to hand down only if it's resolved.
  claim (result.0 is :resolved(_)) == (result.1.size > 0)

  // The sequence that's reported is one that the note gives, and is the one that children start
  // from.
  claim if result.0 is :resolved(candidate) {
    can_give(recipe, parent.chains, candidate.letters)
      and every chain in result.1 { chain.letters() == candidate.letters }
  }

  claim result.0 is :resolved(_) | :ambiguous(_) | :empty | :mismatched(_)
  claim every candidate in result.0.candidates() {
    candidate.letters.size > 0
      and can_give(recipe, parent.chains, candidate.letters)
      and candidate.original == parent.original.name
      and is_rebuilt_from(candidate, parent.original.chain)
  }

  claim if result.0 is :ambiguous(candidates) { are_rivals(candidates) }
  claim is_meant_by(result.0, recipe, parent.chains)
  claim if result.1.size > 0 { are_children(result.1, recipe, parent.chains, named) }
  claim are_all_unlike(result.1, named)

  match verdicts.judge(recipe, parent.chains) {
    :resolved(readings) => {
      chains = histories.distinct_chains(readings, named)
      (:resolved(candidate_of(readings, parent.original)), chains)
    }
    :ambiguous(readings) => {
      proof no_rival_is_empty(readings, recipe, parent.chains)
      (:ambiguous(candidates_of(readings, parent.original)), [])
    }
    :empty => (:empty, [])
    :mismatched(mismatches) => (:mismatched(mismatches), [])
  }
}

// One candidate for each sequence that the readings give.
fn candidates_of(readings: [Reading], original: Original) -> List<Candidate> {
  claim every candidate in result { sums_up(candidate, readings, original) }
  claim every reading in readings {
    any candidate in result { candidate.letters == reading.chain.letters() }
  }

  claim every later in 0..result.size {
    every earlier in 0..later { result[earlier].letters != result[later].letters }
  }

  by_sequence = readings.group_by(reading => reading.chain.letters())
  candidates = by_sequence.map((_, alike) => candidate_of(alike, original))
  prove every at, group in by_sequence.entry_list() { candidates[at].letters == group.key }
  candidates
}

// The readings all give the same letters, so the first one's changes will do for them all.
fn candidate_of(readings: [Reading], original: Original) -> Candidate {
  require readings.size > 0
  claim result.letters == readings[0].chain.letters()
  claim result.original == original.name and is_rebuilt_from(result, original.chain)
  claim every numbering: Numbering {
    result.numberings.has(numbering) == any reading in readings { reading.numbering == numbering }
  }

  Candidate {
    letters: readings[0].chain.letters(),
    numberings: Numbering.all.filter(numbering => {
      readings.any(reading => reading.numbering == numbering)
    }),
    original: original.name,
    changes: changes.since(original.chain, readings[0].chain),
  }
}

// Follows a file's notes, parents first, handing each variant's edits down to its children.
part lineage_rules, proofs/lineage

import ./ancestry { is_circular, named_parent, parent_of, recipe_of, root_of }
import ./chains { Chain, edited }
import ./changes
import ./edits { Edits, Letter }
import ./histories {
  are_all_unlike, are_children, can_mean, gives, has_more_histories, is_history, stand_for_all,
}
import ./notes { Note, Numbering, Recipe, Sequence }
import ./positions { Position }
import ./verdicts { Mismatch, Reading, can_give }

// A sequence that a note can mean.
pub data Candidate {
  letters: List<Letter>,
  numberings: List<Numbering>,  // The ones that give these letters.
  original: Text,               // The name of the original that it descends from.
  changes: Edits,               // How it differs from that original.
}

// Why a note can't be judged.
pub type Obstacle = no_sequence(parent: Text) | too_many_histories(parent: Text)

pub type Outcome =
  | original(Sequence)
  | resolved(Candidate)
  | ambiguous(List<Candidate>)
  | empty  // The note fits, and leaves no letter.
  | mismatched(List<Mismatch>)
  | blocked(Obstacle)
  | orphaned(parent: Text)  // No line has the parent's name.

pub data Variant { name: Text, outcome: Outcome }

pub fn Variant.sequence(self) -> [Letter]? {
  match @outcome {
    :original(original) => original.letters
    :resolved(candidate) => candidate.letters
    :ambiguous(_) | :empty | :mismatched(_) | :blocked(_) | :orphaned(_) => none
  }
}

data Original { name: Text, chain: Chain, is_always_numbered: Bool }

const max_histories = 256

// Tests lower the limit, so that short lineages reach it.
pub type Limit = Int where 1 <= it <= max_histories

// What a variant's children start from.
type Heritage { original: Frozen<Original>, chains: List<Chain> }
  claim @chains.size <= max_histories  // So the work for a note can't grow with its lineage.

pub fn follow(all_notes: [Note], limit: Limit = max_histories) -> List<Variant> {
  claim is_followed(all_notes, result, limit)

  parents = ancestry.parents(all_notes)
  order = ancestry.parents_first(parents)
  proof ancestry.only_circles_are_left_out(all_notes, parents, order)
  named = ancestry.positions_named_by_descendants(all_notes, parents, order)
  last_child_turns = ancestry.last_child_turns(parents, order)
  var variants = all_notes.map(before_reading)
  var heritages = List<Heritage?>.filled(all_notes.size, none)
  for turn, at in order {
    invariant variants.size == all_notes.size and heritages.size == all_notes.size
    invariant every each, variant in variants {
      variant.name == all_notes[each].name
        and (order.has(each) or is_left_blocked(all_notes[each], variant))
    }

    invariant every done in order[..turn] { is_reported_rightly(all_notes, variants, done, limit) }
    invariant every done in order[..turn] {
      if last_child_turns[done] is some(last) and last >= turn {
        hands_down(all_notes, done, variants[done], heritages[done], named[done], limit)
      }
    }

    note = all_notes[at]
    (outcome, heritage) = match note.body {
      :original(sequence) => {
        proof histories.an_original_has_one_history(all_notes, at, limit)
        prove is_history(all_notes, at, Chain.of_original(sequence))
        begin(note.name, sequence)
      }
      :variant(recipe) => match parents[at] {
        none => (:orphaned(recipe.parent), none)
        some(parent) => match heritages[parent] {
          none if variants[parent].sequence() is none =>
            (:blocked(:no_sequence(recipe.parent)), none)
          none => (:blocked(:too_many_histories(recipe.parent)), none)
          some(inherited) => {
            (judged, chains) = derive(as_read(recipe, inherited.original), inherited, named[at])
            proof holds_for_every_history(all_notes, named, at, inherited.chains, judged, chains)
            prove if judged is :resolved(candidate) {
              is_certain(all_notes, at, candidate.letters)
            } by {
              if judged is :resolved(candidate) {
                one_sequence_is_certain(all_notes, at, chains, named[at], candidate.letters)
              }
            }

            prove hands_down(all_notes, parent, variants[parent], inherited, named[parent], limit)
            prove every candidate in judged.candidates() {
              comes_from_original(all_notes, at, candidate)
            }

            prove if chains.size > 0 {
              has_more_histories(all_notes, at, limit) == (chains.size > limit)
            } by {
              histories.kept_chains_are_the_count(all_notes, at, chains, named[at], limit)
            }

            if 1 <= chains.size <= limit {
              (judged, Heritage { original: inherited.original, chains })
            } else {
              (judged, none)
            }
          }
        }
      }
    }

    prove if outcome is :original(sequence) { is_certain(all_notes, at, sequence.letters) }
    prove if outcome is :resolved(candidate) { is_certain(all_notes, at, candidate.letters) }

    // Histories can take far more memory than a report, so they go once no child needs them.
    if parents[at] is some(parent) and last_child_turns[parent] == turn { heritages[parent] = none }

    if last_child_turns[at] is not none { heritages[at] = heritage }
    variants[at].outcome = outcome
    prove every done in order[..turn] { is_reported_rightly(all_notes, variants, done, limit) }
    prove every candidate in variants[at].outcome.candidates() {
      comes_from_parent(all_notes, variants, at, candidate.letters)
    }

    prove if variants[at].sequence() is some(letters) { is_certain(all_notes, at, letters) }
    prove is_reported_rightly(all_notes, variants, at, limit)
  }

  variants
}

// A variant is blocked until its turn comes. For one in or below a circle, it never does.
fn before_reading(note: Note) -> Variant {
  outcome: Outcome = match note.body {
    :original(sequence) => :original(sequence)
    :variant(recipe) => :blocked(:no_sequence(recipe.parent))
  }

  Variant { name: note.name, outcome }
}

fn begin(name: Str, sequence: Sequence) -> (Outcome, Heritage?) {
  chain = Chain.of_original(sequence)
  original = Original { name, chain, is_always_numbered: sequence.is_always_numbered }
  (:original(sequence), Heritage { original: Frozen.of(original), chains: [chain] })
}

fn as_read(recipe: Recipe, original: Original) -> Recipe {
  if original.is_always_numbered {
    Recipe { ..recipe, stated: recipe.stated else :original }
  } else {
    recipe
  }
}

// Returns the note's outcome, and a chain for each history that descendants could tell apart.
fn derive(recipe: Recipe, parent: Heritage, named: Set<Position>) -> (Outcome, List<Chain>) {
  proved require every chain in parent.chains { chain.letters() == parent.chains[0].letters() }

  // A variant has something to hand down only if it's resolved.
  claim (result.0 is :resolved(_)) == (result.1.size > 0)

  // The sequence that's reported is one that the note gives, and is the one that children start
  // from.
  claim if result.0 is :resolved(candidate) {
    can_give(recipe, parent.chains, candidate.letters)
      and every chain in result.1 { chain.letters() == candidate.letters }
  }

  claim result.0 is :resolved(_) | :ambiguous(_) | :empty | :mismatched(_)
  claim every candidate in result.0.candidates() {
    candidate.letters.size > 0
      and can_give(recipe, parent.chains, candidate.letters)
      and candidate.original == parent.original.name
      and is_rebuilt_from(candidate, parent.original.chain)
  }

  claim if result.0 is :ambiguous(candidates) { are_rivals(candidates) }
  claim is_meant_by(result.0, recipe, parent.chains)
  claim if result.1.size > 0 { are_children(result.1, recipe, parent.chains, named) }
  claim are_all_unlike(result.1, named)

  match verdicts.judge(recipe, parent.chains) {
    :resolved(readings) => {
      chains = histories.distinct_chains(readings, named)
      (:resolved(candidate_of(readings, parent.original)), chains)
    }
    :ambiguous(readings) => {
      proof no_rival_is_empty(readings, recipe, parent.chains)
      (:ambiguous(candidates_of(readings, parent.original)), [])
    }
    :empty => (:empty, [])
    :mismatched(mismatches) => (:mismatched(mismatches), [])
  }
}

// One candidate for each sequence that the readings give.
fn candidates_of(readings: [Reading], original: Original) -> List<Candidate> {
  claim every candidate in result { sums_up(candidate, readings, original) }
  claim every reading in readings {
    any candidate in result { candidate.letters == reading.chain.letters() }
  }

  claim every later in 0..result.size {
    every earlier in 0..later { result[earlier].letters != result[later].letters }
  }

  by_sequence = readings.group_by(reading => reading.chain.letters())
  candidates = by_sequence.map((_, alike) => candidate_of(alike, original))
  prove every at, group in by_sequence.entry_list() { candidates[at].letters == group.key }
  candidates
}

// The readings all give the same letters, so the first one's changes will do for them all.
fn candidate_of(readings: [Reading], original: Original) -> Candidate {
  require readings.size > 0
  claim result.letters == readings[0].chain.letters()
  claim result.original == original.name and is_rebuilt_from(result, original.chain)
  claim every numbering: Numbering {
    result.numberings.has(numbering) == any reading in readings { reading.numbering == numbering }
  }

  Candidate {
    letters: readings[0].chain.letters(),
    numberings: Numbering.all.filter(numbering => {
      readings.any(reading => reading.numbering == numbering)
    }),
    original: original.name,
    changes: changes.since(original.chain, readings[0].chain),
  }
}

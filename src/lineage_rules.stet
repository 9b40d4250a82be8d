// What `follow` promises about a whole file, and the terms that it's stated in.
part of lineage

// Each note has the right outcome, in the file's order. Proofs about `follow` all start from this.
pub spec fn is_followed(all_notes: [Note], variants: [Variant], limit: Int) -> Bool {
  variants.size == all_notes.size
    and every at, variant in variants { is_right_report(all_notes, variants, at, variant, limit) }
}

// Whether `variant` is the right report for a note, given its parent's among `variants`.
pub spec fn is_right_report(
  all_notes: [Note],
  variants: [Variant],
  at: Int,
  variant: Variant,
  limit: Int,
) -> Bool {
  require 0 <= at < variants.size == all_notes.size

  variant.name == all_notes[at].name
    and has_right_kind(all_notes, variants, at, variant.outcome, limit)
    and is_true_to_histories(all_notes, at, variant)
    and every candidate in variant.outcome.candidates() {
      comes_from_parent(all_notes, variants, at, candidate.letters)
        and comes_from_original(all_notes, at, candidate)
    }
}

pub spec fn is_true_to_histories(all_notes: [Note], at: Int, variant: Variant) -> Bool {
  outcome = variant.outcome

  // A variant is resolved if its histories give one sequence, ambiguous if they give more, and
  // mismatched if it has no history. It's empty if they leave no letter.
  is_as_meant(all_notes, at, outcome)
    and (outcome is not :ambiguous(_) or are_rivals(outcome.candidates()))
    // A sequence is never a guess, whichever numbering each ancestor's note was written in. Nor is
    // it blank, even among an ambiguous variant's.
    and (if variant.sequence() is some(letters) {
      is_certain(all_notes, at, letters) and letters.size > 0
    } else {
      true
    })
    and (every candidate in outcome.candidates() { candidate.letters.size > 0 })
    // A circle gives nobody a sequence.
    and (not is_circular(all_notes, at) or outcome is :blocked(:no_sequence(_)))
}

pub spec fn Outcome.candidates(self) -> [Candidate] {
  match self {
    :resolved(candidate) => [candidate]
    :ambiguous(candidates) => candidates
    else => []
  }
}

// A note is judged exactly when the parent that it names is in the file, has a sequence, and has no
// more histories than the limit.
pub spec fn has_right_kind(
  all_notes: [Note],
  variants: [Variant],
  at: Int,
  outcome: Outcome,
  limit: Int,
) -> Bool {
  require 0 <= at < variants.size == all_notes.size

  match all_notes[at].body {
    :original(sequence) => outcome is :original(reported) and reported == sequence
    :variant(recipe) => match named_parent(all_notes, at) {
      none => outcome is :orphaned(name) and name == recipe.parent
      some(parent) => if variants[parent].sequence() is none {
        outcome is :blocked(:no_sequence(name)) and name == recipe.parent
      } else if has_more_histories(all_notes, parent, limit) {
        outcome is :blocked(:too_many_histories(name)) and name == recipe.parent
      } else {
        outcome is :resolved(_) | :ambiguous(_) | :empty | :mismatched(_)
      }
    }
  }
}

// Whether the note fits the sequence that's reported for its parent, and turns it into `letters`.
pub spec fn comes_from_parent(
  all_notes: [Note],
  variants: [Variant],
  at: Int,
  letters: [Letter],
) -> Bool {
  require 0 <= at < variants.size == all_notes.size

  recipe_of(all_notes, at) is some(recipe)
    and parent_of(all_notes, at) is some(parent)
    and variants[parent].sequence() is some(reported)
    and any chain: Chain {
      chain.letters() == reported and can_give(recipe, [chain], letters)
    }
}

// Whether a candidate names the original at the top of its lineage, and has the changes from it.
pub spec fn comes_from_original(all_notes: [Note], at: Int, candidate: Candidate) -> Bool {
  all_notes.get(root_of(all_notes, at)) is some(root)
    and root.body is :original(sequence)
    and candidate.original == root.name
    and any chain: Chain {
      chain.is_original(sequence) and is_rebuilt_from(candidate, chain)
    }
}

pub spec fn is_rebuilt_from(candidate: Candidate, original: Chain) -> Bool {
  original.fits(candidate.changes, :original)
    and edited(original.residues, candidate.changes, :original) == candidate.letters
}

// Whether an outcome is what the note's histories give, unless the note couldn't be judged.
pub spec fn is_as_meant(all_notes: [Note], at: Int, outcome: Outcome) -> Bool {
  match outcome {
    :blocked(_) => true
    :empty => leaves_no_letter(all_notes, at)
    else => has_every_meaning(all_notes, at, outcome.candidates())
  }
}

// Whether the note fits in some history, and leaves no letter in any.
pub spec fn leaves_no_letter(all_notes: [Note], at: Int) -> Bool {
  (any numbering: Numbering { can_mean(all_notes, at, numbering, []) })
    and every numbering: Numbering {
      every letters: List<Letter> {
        if can_mean(all_notes, at, numbering, letters) { letters.size == 0 }
      }
    }
}

// The candidates are just the sequences that some history gives, each with the numberings that do.
pub spec fn has_every_meaning(all_notes: [Note], at: Int, candidates: [Candidate]) -> Bool {
  (every candidate in candidates {
    candidate.numberings.size > 0 and every numbering: Numbering {
      candidate.numberings.has(numbering) == can_mean(all_notes, at, numbering, candidate.letters)
    }
  })
    and every numbering: Numbering {
      every letters: List<Letter> {
        if can_mean(all_notes, at, numbering, letters) {
          any candidate in candidates { candidate.letters == letters }
        }
      }
    }
}

// Whether a note has a history, and they all give these letters.
pub spec fn is_certain(all_notes: [Note], at: Int, letters: [Letter]) -> Bool {
  (any chain: Chain { is_history(all_notes, at, chain) }) and every chain: Chain {
    if is_history(all_notes, at, chain) { chain.letters() == letters }
  }
}

// Whether there are several candidates, and no two have the same sequence.
pub spec fn are_rivals(candidates: [Candidate]) -> Bool {
  candidates.size >= 2 and every later in 0..candidates.size {
    every earlier in 0..later { candidates[earlier].letters != candidates[later].letters }
  }
}

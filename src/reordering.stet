// The order of a file's lines decides no outcome. This module has no code, just that claim.
part proofs/reordering

import ./ancestry {
  generation, is_circular, is_named_below, named_parent, parent_of, recipe_of, root_of, steps_up,
}
import ./chains { Chain }
import ./edits { Letter }
import ./histories { can_mean, has_more_histories, is_history }
import ./lineage {
  Candidate, Limit, Outcome, Variant, follow, has_every_meaning, is_as_meant, is_followed,
}
import ./notes { Note, Numbering, has_unique_names }
import ./positions { Position }

pub proof fn reordering_changes_no_outcome(
  a: [Note],
  b: [Note],
  in_a: Int,
  in_b: Int,
  limit: Limit,
) {
  require is_reordering(a, b), is_same_note(a, b, in_a, in_b)
  claim if follow(a, limit) returns of_a and follow(b, limit) returns of_b {
    have_same_meaning(of_a[in_a].outcome, of_b[in_b].outcome)
  }

  if follow(a, limit) returns of_a and follow(b, limit) returns of_b {
    reordering_keeps_outcomes(a, b, of_a, of_b, in_a, in_b, limit)
  }
}

// Whether two well-formed files have the same notes.
pub spec fn is_reordering(a: [Note], b: [Note]) -> Bool {
  a.size == b.size
    and has_unique_names(a)
    and has_unique_names(b)
    and (every in_a in 0..a.size {
      any in_b in 0..b.size { is_same_note(a, b, in_a, in_b) }
    })
    and every in_b in 0..b.size {
      any in_a in 0..a.size { is_same_note(a, b, in_a, in_b) }
    }
}

pub spec fn is_same_note(a: [Note], b: [Note], in_a: Int, in_b: Int) -> Bool {
  0 <= in_a < a.size and 0 <= in_b < b.size and identical(a[in_a], b[in_b])
}

// Whether two outcomes are the same, apart from their changes, the order of their sequences and the
// reasons for a mismatch.
pub spec fn have_same_meaning(a: Outcome, b: Outcome) -> Bool {
  is_same_kind = match a {
    :resolved(_) => b is :resolved(_)
    :ambiguous(_) => b is :ambiguous(_)
    :empty => b is :empty
    :mismatched(_) => b is :mismatched(_)
    :original(_) | :blocked(_) | :orphaned(_) => a == b
  }

  is_same_kind
    and are_among(a.candidates(), b.candidates())
    and are_among(b.candidates(), a.candidates())
}

pub spec fn are_among(candidates: [Candidate], others: [Candidate]) -> Bool {
  every candidate in candidates {
    any other in others {
      other.letters == candidate.letters and every numbering: Numbering {
        other.numberings.has(numbering) == candidate.numberings.has(numbering)
      }
    }
  }
}

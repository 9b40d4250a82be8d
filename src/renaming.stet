// Numbering only renames positions. This module has no code, just that claim.
part proofs/renaming

import ./ancestry { generation, parent_of, recipe_of }
import ./chains { Chain, Residue, edit_to, edited, successors, tracked }
import ./edits { Edits, Letter }
import ./histories { can_mean, gives, has_more_histories, is_history }
import ./lineage { Limit, Outcome, Variant, follow, has_every_meaning, is_followed }
import ./notes { Note, Numbering, Recipe }
import ./positions { Position }
import ./verdicts { can_read, leads_to }

// What the file `b` calls each position of the file `a`.
pub type Names = Map<Position, Position>

pub proof fn numbering_only_renames(a: [Note], b: [Note], at: Int, names: Names, limit: Limit) {
  require is_one_to_one(names), is_renamed_lineage(a, b, at, names)
  claim if follow(a, limit) returns of_a and follow(b, limit) returns of_b {
    have_same_kind_and_letters(of_a[at].outcome, of_b[at].outcome)
  }

  if follow(a, limit) returns of_a and follow(b, limit) returns of_b {
    renaming_keeps_outcomes(a, b, of_a, of_b, at, names, limit)
  }
}

pub spec fn is_one_to_one(names: Names) -> Bool {
  every first, name in names {
    every second, other in names { first == second or name != other }
  }
}

// Whether each note from the original down to this one is the same in both files, apart from the
// names of the original's positions, and states its numbering.
pub spec fn is_renamed_lineage(a: [Note], b: [Note], at: Int, names: Names) -> Bool {
  decreases generation(a, at)
  claim if result { 0 <= at < a.size and at < b.size }

  if a.get(at)?.body is some(:original(x)) and b.get(at)?.body is some(:original(y)) {
    return x.letters == y.letters
      and every index in 0..x.letters.size { names.get(x.position(index)) == y.position(index) }
  }

  parent_of(a, at) is some(parent)
    and parent_of(b, at) == parent
    and is_renamed_lineage(a, b, parent, names)
    and recipe_of(a, at) is some(x)
    and recipe_of(b, at) is some(y)
    and x.stated is some(numbering)
    and y.stated == numbering
    and are_renamed_edits(x.edits, y.edits, numbering, names)
}

pub spec fn are_renamed_edits(a: Edits, b: Edits, numbering: Numbering, names: Names) -> Bool {
  if numbering == :parent { return a == b }
  (every position, change in a { names.get(position) is some(name) and b.get(name) == change })
    and every name, change in b {
      any position, same in a { names.get(position) == name and same == change }
    }
}

// Whether two outcomes are of one kind, and have the same sequence if they have any.
pub spec fn have_same_kind_and_letters(a: Outcome, b: Outcome) -> Bool {
  match a {
    :original(x) => b is :original(y) and x.letters == y.letters
    :resolved(x) => b is :resolved(y) and x.letters == y.letters
    :empty => b is :empty
    :mismatched(_) => b is :mismatched(_)
    :blocked(:no_sequence(_)) => b is :blocked(:no_sequence(_))
    else => false  // A lineage that states every numbering has no doubts.
  }
}

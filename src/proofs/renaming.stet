// Why numbering only renames: each history in one file is a renaming of each in the other.
part of renaming

spec fn are_renamed(a: [Residue], b: [Residue], names: Names) -> Bool {
  a.size == b.size and every at in 0..a.size { is_renamed(a[at], b[at], names) }
}

spec fn is_renamed(a: Residue, b: Residue, names: Names) -> Bool {
  a.letter == b.letter
    and if a.origin is some(origin) {
      b.origin is some(name) and names.get(origin) == name
    } else {
      b.origin is none
    }
}

proof fn renamed_edits_fit_alike(
  x: Edits,
  y: Edits,
  numbering: Numbering,
  a: Chain,
  b: Chain,
  names: Names,
) {
  require is_one_to_one(names), are_renamed_edits(x, y, numbering, names)
  require are_renamed(a.residues, b.residues, names)
  claim a.fits(x, numbering) == b.fits(y, numbering)
}

proof fn renamed_edits_act_alike(
  x: Edits,
  y: Edits,
  numbering: Numbering,
  a: [Residue],
  b: [Residue],
  names: Names,
) {
  require is_one_to_one(names), are_renamed_edits(x, y, numbering, names), are_renamed(a, b, names)
  claim are_renamed(tracked(a, x, numbering), tracked(b, y, numbering), names)
  claim edited(a, x, numbering) == edited(b, y, numbering)

  if a.size > 0 {
    last = a.size - 1
    renamed_edits_act_alike(x, y, numbering, a[..last], b[..last], names)
    prove is_renamed(a[last], b[last], names)
    prove edit_to(a[last], a.size, x, numbering) == edit_to(b[last], b.size, y, numbering)
    if edit_to(a[last], a.size, x, numbering) is some(change) {
      prove are_renamed(
        successors(a[last], change.replacement),
        successors(b[last], change.replacement),
        names,
      )
    }
  }
}

proof fn histories_are_renamed(
  a: [Note],
  b: [Note],
  at: Int,
  names: Names,
  of_a: Chain,
  of_b: Chain,
) {
  require is_one_to_one(names), is_renamed_lineage(a, b, at, names)
  require is_history(a, at, of_a), is_history(b, at, of_b)
  decreases generation(a, at)
  claim are_renamed(of_a.residues, of_b.residues, names)

  parent = parent_of(a, at) else return
  x = recipe_of(a, at) else return
  y = recipe_of(b, at) else return
  numbering = x.stated else return
  prove every before_a: Chain {
    every before_b: Chain {
      if is_history(a, parent, before_a) and is_history(b, parent, before_b) {
        are_renamed(
          tracked(before_a.residues, x.edits, numbering),
          tracked(before_b.residues, y.edits, numbering),
          names,
        )
      }
    }
  } by {
    histories_are_renamed(a, b, parent, names, before_a, before_b)
    renamed_edits_act_alike(
      x.edits, y.edits, numbering, before_a.residues, before_b.residues, names,
    )
  }
}

spec fn has_history(all_notes: [Note], at: Int) -> Bool {
  any chain: Chain { is_history(all_notes, at, chain) }
}

// Each history in one file is a renaming of each in the other, so neither file has two.
proof fn has_one_history(a: [Note], b: [Note], at: Int, names: Names, limit: Int) {
  require is_one_to_one(names), is_renamed_lineage(a, b, at, names)
  require has_history(a, at), has_history(b, at), limit >= 1
  claim not has_more_histories(a, at, limit) and not has_more_histories(b, at, limit)

  prove every of_a: Chain {
    every of_b: Chain {
      if is_history(a, at, of_a) and is_history(b, at, of_b) {
        are_renamed(of_a.residues, of_b.residues, names)
      }
    }
  } by {
    histories_are_renamed(a, b, at, names, of_a, of_b)
  }
}

proof fn meanings_are_same(a: [Note], b: [Note], at: Int, parent: Int, names: Names) {
  require is_one_to_one(names), is_renamed_lineage(a, b, at, names)
  require parent_of(a, at) == parent, has_history(a, parent), has_history(b, parent)
  claim every numbering: Numbering {
    every letters: List<Letter> {
      can_mean(a, at, numbering, letters) == can_mean(b, at, numbering, letters)
    }
  }

  claim every first: Numbering {
    every second: Numbering {
      every letters: List<Letter> {
        every others: List<Letter> {
          if can_mean(a, at, first, letters) and can_mean(b, at, second, others) {
            letters == others
          }
        }
      }
    }
  }

  x = recipe_of(a, at) else return
  y = recipe_of(b, at) else return
  numbering = x.stated else return
  prove every of_a: Chain {
    every of_b: Chain {
      if is_history(a, parent, of_a) and is_history(b, parent, of_b) {
        of_a.fits(x.edits, numbering) == of_b.fits(y.edits, numbering)
          and edited(of_a.residues, x.edits, numbering) == edited(of_b.residues, y.edits, numbering)
      }
    }
  } by {
    histories_are_renamed(a, b, parent, names, of_a, of_b)
    renamed_edits_fit_alike(x.edits, y.edits, numbering, of_a, of_b, names)
    renamed_edits_act_alike(x.edits, y.edits, numbering, of_a.residues, of_b.residues, names)
  }
}

proof fn renaming_keeps_outcomes(
  a: [Note],
  b: [Note],
  of_a: [Variant],
  of_b: [Variant],
  at: Int,
  names: Names,
  limit: Int,
) {
  require is_one_to_one(names), is_renamed_lineage(a, b, at, names)
  require is_followed(a, of_a, limit), is_followed(b, of_b, limit), limit >= 1
  decreases generation(a, at)
  claim have_same_kind_and_letters(of_a[at].outcome, of_b[at].outcome)

  parent = parent_of(a, at) else return
  renaming_keeps_outcomes(a, b, of_a, of_b, parent, names, limit)
  if of_a[parent].sequence() is not none {
    has_one_history(a, b, parent, names, limit)
    meanings_are_same(a, b, at, parent, names)
    first = of_a[at].outcome
    second = of_b[at].outcome
    prove first is :resolved(_) | :ambiguous(_) | :empty | :mismatched(_)
    prove second is :resolved(_) | :ambiguous(_) | :empty | :mismatched(_)
    prove (first is :empty) == (second is :empty)
    if first is :empty { return }
    prove has_every_meaning(a, at, first.candidates())
      and has_every_meaning(b, at, second.candidates())
    prove every candidate in first.candidates() {
      can_mean(a, at, candidate.numberings[0], candidate.letters)
        and can_mean(b, at, candidate.numberings[0], candidate.letters)
    }

    prove every candidate in second.candidates() {
      can_mean(a, at, candidate.numberings[0], candidate.letters)
        and can_mean(b, at, candidate.numberings[0], candidate.letters)
    }

    prove if first is :ambiguous(rivals) { rivals[0].letters == rivals[1].letters }
    prove if second is :ambiguous(rivals) { rivals[0].letters == rivals[1].letters }
    prove if first is :resolved(candidate) {
      second is :resolved(other) and candidate.letters == other.letters
    }

    prove if second is :resolved(_) { first is :resolved(_) }
  }
}

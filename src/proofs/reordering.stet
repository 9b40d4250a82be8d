// Why order decides nothing: a note has the same ancestors, descendants and histories in both
// files.
part of reordering

spec fn are_same_or_none(a: [Note], b: [Note], in_a: Int?, in_b: Int?) -> Bool {
  if in_a is some(x) { in_b is some(y) and is_same_note(a, b, x, y) } else { in_b is none }
}

proof fn named_parents_are_same(a: [Note], b: [Note], in_a: Int, in_b: Int) {
  require is_reordering(a, b), is_same_note(a, b, in_a, in_b)
  claim are_same_or_none(a, b, named_parent(a, in_a), named_parent(b, in_b))
}

proof fn steps_are_same(a: [Note], b: [Note], in_a: Int, in_b: Int, most: Int) {
  require is_reordering(a, b), is_same_note(a, b, in_a, in_b)
  decreases most
  claim steps_up(a, in_a, most) == steps_up(b, in_b, most)

  if most > 0 and named_parent(a, in_a) is some(x) and named_parent(b, in_b) is some(y) {
    steps_are_same(a, b, x, y, most - 1)
  }
}

proof fn parents_are_same(a: [Note], b: [Note], in_a: Int, in_b: Int) {
  require is_reordering(a, b), is_same_note(a, b, in_a, in_b)
  claim is_circular(a, in_a) == is_circular(b, in_b)
  claim are_same_or_none(a, b, parent_of(a, in_a), parent_of(b, in_b))

  steps_are_same(a, b, in_a, in_b, a.size)
}

proof fn roots_are_same(a: [Note], b: [Note], in_a: Int, in_b: Int) {
  require is_reordering(a, b), is_same_note(a, b, in_a, in_b)
  decreases generation(a, in_a)
  claim is_same_note(a, b, root_of(a, in_a), root_of(b, in_b))
  claim identical(recipe_of(a, in_a), recipe_of(b, in_b))

  parents_are_same(a, b, in_a, in_b)
  if parent_of(a, in_a) is some(x) and parent_of(b, in_b) is some(y) { roots_are_same(a, b, x, y) }
}

proof fn histories_are_same(a: [Note], b: [Note], in_a: Int, in_b: Int) {
  require is_reordering(a, b), is_same_note(a, b, in_a, in_b)
  decreases generation(a, in_a)
  claim every chain: Chain { is_history(a, in_a, chain) == is_history(b, in_b, chain) }
  claim every numbering: Numbering {
    every letters: List<Letter> {
      can_mean(a, in_a, numbering, letters) == can_mean(b, in_b, numbering, letters)
    }
  }

  parents_are_same(a, b, in_a, in_b)
  roots_are_same(a, b, in_a, in_b)
  if parent_of(a, in_a) is some(x) and parent_of(b, in_b) is some(y) {
    histories_are_same(a, b, x, y)
  }
}

proof fn position_is_named_in_both(a: [Note], b: [Note], in_a: Int, in_b: Int, position: Position) {
  require is_reordering(a, b), is_same_note(a, b, in_a, in_b)
  decreases a.size - generation(a, in_a)
  claim is_named_below(a, in_a, position) == is_named_below(b, in_b, position)

  prove every x in 0..a.size {
    every y in 0..b.size {
      if is_same_note(a, b, x, y) { (parent_of(a, x) == in_a) == (parent_of(b, y) == in_b) }
    }
  } by {
    parents_are_same(a, b, x, y)
  }

  prove every x in 0..a.size {
    every y in 0..b.size {
      if is_same_note(a, b, x, y) and parent_of(a, x) == in_a {
        is_named_below(a, x, position) == is_named_below(b, y, position)
      }
    }
  } by {
    position_is_named_in_both(a, b, x, y, position)
  }
}

proof fn counts_are_same(a: [Note], b: [Note], in_a: Int, in_b: Int, limit: Int) {
  require is_reordering(a, b), is_same_note(a, b, in_a, in_b)
  claim has_more_histories(a, in_a, limit) == has_more_histories(b, in_b, limit)

  histories_are_same(a, b, in_a, in_b)
  prove every position: Position {
    is_named_below(a, in_a, position) == is_named_below(b, in_b, position)
  } by {
    position_is_named_in_both(a, b, in_a, in_b, position)
  }
}

proof fn candidates_are_same(
  a: [Note],
  b: [Note],
  in_a: Int,
  in_b: Int,
  of_a: [Candidate],
  of_b: [Candidate],
) {
  require is_reordering(a, b), is_same_note(a, b, in_a, in_b)
  require has_every_meaning(a, in_a, of_a), has_every_meaning(b, in_b, of_b)
  claim are_among(of_a, of_b) and are_among(of_b, of_a)

  histories_are_same(a, b, in_a, in_b)
  prove every candidate in of_a {
    can_mean(a, in_a, candidate.numberings[0], candidate.letters)
      and can_mean(b, in_b, candidate.numberings[0], candidate.letters)
  }

  prove every candidate in of_b {
    can_mean(b, in_b, candidate.numberings[0], candidate.letters)
      and can_mean(a, in_a, candidate.numberings[0], candidate.letters)
  }
}

proof fn empty_in_both(a: [Note], b: [Note], in_a: Int, in_b: Int, of_a: Outcome, of_b: Outcome) {
  require is_reordering(a, b), is_same_note(a, b, in_a, in_b)
  require is_as_meant(a, in_a, of_a), is_as_meant(b, in_b, of_b)
  require of_a is not :blocked(_), of_b is not :blocked(_)
  require every candidate in of_a.candidates() { candidate.letters.size > 0 }
  require every candidate in of_b.candidates() { candidate.letters.size > 0 }
  claim (of_a is :empty) == (of_b is :empty)

  histories_are_same(a, b, in_a, in_b)
}

proof fn reordering_keeps_outcomes(
  a: [Note],
  b: [Note],
  of_a: [Variant],
  of_b: [Variant],
  in_a: Int,
  in_b: Int,
  limit: Int,
) {
  require is_reordering(a, b), is_same_note(a, b, in_a, in_b)
  require is_followed(a, of_a, limit), is_followed(b, of_b, limit)
  decreases generation(a, in_a)
  claim have_same_meaning(of_a[in_a].outcome, of_b[in_b].outcome)

  named_parents_are_same(a, b, in_a, in_b)
  parents_are_same(a, b, in_a, in_b)
  x = parent_of(a, in_a) else return
  y = parent_of(b, in_b) else return
  reordering_keeps_outcomes(a, b, of_a, of_b, x, y, limit)
  counts_are_same(a, b, x, y, limit)
  if of_a[x].sequence() is not none and not has_more_histories(a, x, limit) {
    first = of_a[in_a].outcome
    second = of_b[in_b].outcome
    prove first is :resolved(_) | :ambiguous(_) | :empty | :mismatched(_)
    prove second is :resolved(_) | :ambiguous(_) | :empty | :mismatched(_)
    if first is :empty or second is :empty {
      empty_in_both(a, b, in_a, in_b, first, second)
      return
    }

    candidates_are_same(a, b, in_a, in_b, first.candidates(), second.candidates())
    prove if first is :ambiguous(rivals) {
      rivals[0].letters != rivals[1].letters and second is :ambiguous(_)
    }

    prove if second is :ambiguous(rivals) {
      rivals[0].letters != rivals[1].letters and first is :ambiguous(_)
    }

    prove if first is :resolved(_) { second is :resolved(_) }
    prove if second is :resolved(_) { first is :resolved(_) }
  }
}

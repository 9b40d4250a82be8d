// What `follow` knows of each note that it has passed, and how that carries on to the next.
part of lineage

// The notes that are `done` are reported rightly, and the others are as they began.
spec fn are_read_so_far(all_notes: [Note], variants: [Variant], done: [Size], limit: Int) -> Bool {
  variants.size == all_notes.size
    and (every at in done {
      at < all_notes.size and is_right_report(all_notes, variants, at, variants[at], limit)
    })
    and every at, variant in variants { done.has(at) or is_unread(all_notes[at], variant) }
}

spec fn is_unread(note: Note, variant: Variant) -> Bool {
  variant.name == note.name and match note.body {
    :original(sequence) => variant.outcome is :original(reported) and reported == sequence
    :variant(recipe) => variant.outcome is :blocked(:no_sequence(name)) and name == recipe.parent
  }
}

// A variant hands down its histories and its original exactly if it has a sequence, and no more
// histories than the limit.
spec fn hands_down(
  all_notes: [Note],
  at: Int,
  variant: Variant,
  handed: Heritage?,
  named: Set<Position>,
  limit: Int,
) -> Bool {
  heritage =
    handed else return variant.sequence() is none or has_more_histories(all_notes, at, limit)
  variant.sequence() is some(letters)
    and not has_more_histories(all_notes, at, limit)
    and heritage.chains.size > 0
    and (every chain in heritage.chains { chain.letters() == letters })
    and stand_for_all(heritage.chains, all_notes, at, named)
    and all_notes.get(root_of(all_notes, at)) is some(root)
    and root.body is :original(first)
    and heritage.original.name == root.name
    and heritage.original.chain.is_original(first)
    and heritage.original.is_always_numbered == first.is_always_numbered
}

// An original is right from the start, and hands down its one history.
proof fn an_original_is_right(
  all_notes: [Note],
  variants: [Variant],
  at: Int,
  named: Set<Position>,
  limit: Limit,
) {
  require 0 <= at < variants.size == all_notes.size, is_unread(all_notes[at], variants[at])
  claim if all_notes[at].body is :original(sequence)
      and heritage_of_original(all_notes[at].name, sequence) returns heritage {
    is_right_report(all_notes, variants, at, variants[at], limit)
      and hands_down(all_notes, at, variants[at], heritage, named, limit)
  }

  // So the limit never blocks an original's children.
  if all_notes[at].body is :original(_) {
    histories.an_original_has_one_history(all_notes, at, limit)
  }
}

// If a variant's parent has handed down what it should, `read_variant` gets the variant right, and
// it hands down what it should in turn.
proof fn a_variant_is_right(
  all_notes: [Note],
  variants: [Variant],
  heritages: [Heritage?],
  named: [Set<Position>],
  at: Int,
  parent: Size?,
  limit: Limit,
) {
  require 0 <= at < all_notes.size, all_notes.size == variants.size == heritages.size == named.size
  require parent == named_parent(all_notes, at), not is_circular(all_notes, at)
  require ancestry.is_passed_up(all_notes, named, at),
    ancestry.are_named_below(all_notes, at, named[at])
  require if parent is some(above) {
    hands_down(all_notes, above, variants[above], heritages[above], named[above], limit)
  }

  claim if all_notes[at].body is :variant(recipe)
      and read_variant(recipe, parent, variants, heritages, named[at], limit) returns (
        outcome,
        handed,
      ) {
    variant = Variant { name: all_notes[at].name, outcome }
    is_right_report(all_notes, variants, at, variant, limit)
      and hands_down(all_notes, at, variant, handed, named[at], limit)
  }

  :variant(recipe) = all_notes[at].body else return
  above = parent else return
  inherited = heritages[above] else return
  if derive(as_read(recipe, inherited.original), inherited, named[at]) returns (outcome, chains) {
    holds_for_every_history(all_notes, named, at, inherited.chains, outcome, chains)
    prove every candidate in outcome.candidates() { comes_from_original(all_notes, at, candidate) }

    prove every candidate in outcome.candidates() {
      comes_from_parent(all_notes, variants, at, candidate.letters)
    }

    if outcome is :resolved(candidate) {
      one_sequence_is_certain(all_notes, at, chains, named[at], candidate.letters)
      histories.kept_chains_are_the_count(all_notes, at, chains, named[at], limit)
    }
  }
}

// Whether some reading gives the candidate's letters, and it names the numberings of those that do.
spec fn sums_up(candidate: Candidate, readings: [Reading], original: Original) -> Bool {
  candidate.original == original.name
    and is_rebuilt_from(candidate, original.chain)
    and (any reading in readings { reading.chain.letters() == candidate.letters })
    and every numbering: Numbering {
      candidate.numberings.has(numbering) == any reading in readings {
        reading.numbering == numbering and reading.chain.letters() == candidate.letters
      }
    }
}

// What `is_as_meant` says of a parent's histories, said of just these chains.
spec fn is_meant_by(outcome: Outcome, recipe: Recipe, parents: [Chain]) -> Bool {
  if outcome is :empty {
    verdicts.always_empties(recipe, parents)
  } else {
    are_meanings(outcome.candidates(), recipe, parents)
  }
}

// What `has_every_meaning` says of a parent's histories, said of just these chains.
spec fn are_meanings(candidates: [Candidate], recipe: Recipe, parents: [Chain]) -> Bool {
  (every candidate in candidates {
    candidate.numberings.size > 0 and every numbering: Numbering {
      candidate.numberings.has(numbering)
        == any parent in parents { gives(recipe, parent, numbering, candidate.letters) }
    }
  })
    and every parent in parents {
      every numbering: Numbering {
        if verdicts.can_read(recipe, parent, numbering) {
          any candidate in candidates { gives(recipe, parent, numbering, candidate.letters) }
        }
      }
    }
}

// What `derive` found from the chains that were kept is true of all the parent's histories.
proof fn holds_for_every_history(
  all_notes: [Note],
  named: [Set<Position>],
  at: Int,
  kept: [Chain],
  outcome: Outcome,
  children: [Chain],
) {
  require 0 <= at < all_notes.size == named.size, ancestry.is_passed_up(all_notes, named, at)
  require recipe_of(all_notes, at) is some(recipe)
    and parent_of(all_notes, at) is some(parent)
    and stand_for_all(kept, all_notes, parent, named[parent])
    and is_meant_by(outcome, recipe, kept)
    and if children.size > 0 { are_children(children, recipe, kept, named[at]) }
  claim is_as_meant(all_notes, at, outcome)
  claim if children.size > 0 { stand_for_all(children, all_notes, at, named[at]) }

  recipe = recipe_of(all_notes, at) else return
  parent = parent_of(all_notes, at) else return
  prove every numbering: Numbering {
    every letters: List<Letter> {
      can_mean(all_notes, at, numbering, letters)
        == any chain in kept { gives(recipe, chain, numbering, letters) }
    }
  } by {
    histories.kept_chains_mean_the_same(
      all_notes,
      at,
      recipe,
      parent,
      kept,
      named[parent],
      named[at],
      numbering,
      letters,
    )
  }

  if children.size > 0 {
    histories.children_stand_for_all(
      all_notes,
      at,
      recipe,
      parent,
      kept,
      children,
      named[parent],
      named[at],
    )
  }
}

// A note that leaves no letter one way leaves none in any way that fits, so it isn't ambiguous.
proof fn no_rival_is_empty(readings: [Reading], recipe: Recipe, parents: [Chain]) {
  require every chain in parents { chain.letters() == parents[0].letters() }
  require every reading in readings { can_give(recipe, parents, reading.chain.letters()) }
  require any reading in readings { reading.chain.letters() != readings[0].chain.letters() }
  claim every reading in readings { reading.chain.letters().size > 0 }

  prove every a in parents {
    every b in parents {
      every in_a: Numbering {
        every in_b: Numbering {
          if gives(recipe, a, in_a, []) and b.fits(recipe.edits, in_b) {
            edited(b.residues, recipe.edits, in_b).size == 0
          }
        }
      }
    }
  } by {
    chains.emptying_needs_no_numbering(recipe.edits, a, in_a, b, in_b)
  }
}

proof fn one_sequence_is_certain(
  all_notes: [Note],
  at: Int,
  kept: [Chain],
  named: Set<Position>,
  letters: [Letter],
) {
  require kept.size > 0, stand_for_all(kept, all_notes, at, named)
  require every chain in kept { chain.letters() == letters }
  claim is_certain(all_notes, at, letters)
}

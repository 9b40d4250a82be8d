// Why the histories that are dropped are never missed.
part of histories

proof fn same_places_are_alike(
  places: [(Position, Size)],
  a: Chain,
  b: Chain,
  named: Set<Position>,
) {
  require a.letters() == b.letters(), are_places(places, a, named), are_places(places, b, named)
  claim are_alike(a.residues, b.residues, named)
}

proof fn alike_chains_have_same_places(
  of_a: [(Position, Size)],
  of_b: [(Position, Size)],
  a: Chain,
  b: Chain,
  named: Set<Position>,
) {
  require are_alike(a.residues, b.residues, named),
    are_places(of_a, a, named),
    are_places(of_b, b, named)
  claim of_a == of_b
}

// A note can't tell alike chains apart, and nor can its descendants tell what it makes of them.
proof fn alike_chains_read_alike(
  recipe: Recipe,
  numbering: Numbering,
  a: Chain,
  b: Chain,
  above: Set<Position>,
  below: Set<Position>,
) {
  require covers(above, recipe, below), are_alike(a.residues, b.residues, above)
  require can_read(recipe, a, numbering)
  claim can_read(recipe, b, numbering)
  claim are_alike(
    tracked(a.residues, recipe.edits, numbering),
    tracked(b.residues, recipe.edits, numbering),
    below,
  )
  claim edited(a.residues, recipe.edits, numbering) == edited(b.residues, recipe.edits, numbering)

  edits_keep_alike(recipe.edits, numbering, a.residues, b.residues, above, below)
}

proof fn edits_keep_alike(
  edits: Edits,
  numbering: Numbering,
  a: [Residue],
  b: [Residue],
  above: Set<Position>,
  below: Set<Position>,
) {
  require every position in below { above.has(position) }
  require numbering == :parent or every position, _ in edits { above.has(position) }
  require are_alike(a, b, above)
  claim are_alike(tracked(a, edits, numbering), tracked(b, edits, numbering), below)
  claim edited(a, edits, numbering) == edited(b, edits, numbering)

  if a.size > 0 {
    last = a.size - 1
    edits_keep_alike(edits, numbering, a[..last], b[..last], above, below)
    prove looks_like(a[last], b[last], below)
    prove edit_to(a[last], a.size, edits, numbering) == edit_to(b[last], b.size, edits, numbering)
    if edit_to(a[last], a.size, edits, numbering) is some(change) {
      prove are_alike(
        successors(a[last], change.replacement),
        successors(b[last], change.replacement),
        below,
      )
    }
  }
}

// The readings of the chains that were kept give just the sequences that all the histories would.
pub proof fn kept_chains_mean_the_same(
  all_notes: [Note],
  at: Int,
  recipe: Recipe,
  parent: Int,
  kept: [Chain],
  above: Set<Position>,
  below: Set<Position>,
  numbering: Numbering,
  letters: [Letter],
) {
  require parent_of(all_notes, at) == parent,
    recipe_of(all_notes, at) is some(own) and identical(own, recipe)
  require covers(above, recipe, below), stand_for_all(kept, all_notes, parent, above)
  claim can_mean(all_notes, at, numbering, letters)
    == any chain in kept { gives(recipe, chain, numbering, letters) }

  prove every before: Chain {
    every chain in kept {
      if gives(recipe, before, numbering, letters)
          and are_alike(before.residues, chain.residues, above) {
        gives(recipe, chain, numbering, letters)
      }
    }
  } by {
    alike_chains_read_alike(recipe, numbering, before, chain, above, below)
  }
}

// Dropping chains in one generation loses nothing in the next.
pub proof fn children_stand_for_all(
  all_notes: [Note],
  at: Int,
  recipe: Recipe,
  parent: Int,
  kept: [Chain],
  children: [Chain],
  above: Set<Position>,
  below: Set<Position>,
) {
  require parent_of(all_notes, at) == parent,
    recipe_of(all_notes, at) is some(own) and identical(own, recipe)
  require covers(above, recipe, below), stand_for_all(kept, all_notes, parent, above)
  require are_children(children, recipe, kept, below)
  claim stand_for_all(children, all_notes, at, below)

  prove every before: Chain {
    every numbering: Numbering {
      every child: Chain {
        if is_history(all_notes, parent, before) and leads_to(recipe, before, numbering, child) {
          has_alike(children, child, below)
        }
      }
    }
  } by {
    if kept.first_where(chain => are_alike(before.residues, chain.residues, above)) is some(chain) {
      alike_chains_read_alike(recipe, numbering, before, chain, above, below)
    }
  }
}

// One chain is kept for each history that counts as different.
pub proof fn kept_chains_are_the_count(
  all_notes: [Note],
  at: Int,
  kept: [Chain],
  named: Set<Position>,
  limit: Int,
) {
  require are_named_below(all_notes, at, named), stand_for_all(kept, all_notes, at, named)
  require are_all_unlike(kept, named), every chain in kept { chain.letters() == kept[0].letters() }
  claim has_more_histories(all_notes, at, limit) == (kept.size > limit)

  prove every later in 0..kept.size {
    every earlier in 0..later { disagree(all_notes, at, kept[earlier], kept[later]) }
  } by {
    unlike_chains_disagree(all_notes, at, kept[earlier], kept[later], named)
  }

  // So there are at least as many as were kept.
  prove are_different_histories(all_notes, at, kept)

  // And there are no more.
  prove every chains: List<Chain> {
    if are_different_histories(all_notes, at, chains) { chains.size <= kept.size }
  } by {
    no_more_than_were_kept(all_notes, at, chains, kept, named)
  }
}

proof fn unlike_chains_disagree(
  all_notes: [Note],
  at: Int,
  a: Chain,
  b: Chain,
  named: Set<Position>,
) {
  require are_named_below(all_notes, at, named), a.letters() == b.letters()
  claim disagree(all_notes, at, a, b) == not are_alike(a.residues, b.residues, named)
}

// Two histories that disagree can't be like the same chain.
proof fn no_more_than_were_kept(
  all_notes: [Note],
  at: Int,
  chains: [Chain],
  kept: [Chain],
  named: Set<Position>,
) {
  require are_named_below(all_notes, at, named), stand_for_all(kept, all_notes, at, named)
  require are_different_histories(all_notes, at, chains)
  claim chains.size <= kept.size

  pigeonhole_in_range(chains, chain => index_of_alike(kept, chain, named), 0, kept.size)
}

spec fn index_of_alike(kept: [Chain], chain: Chain, named: Set<Position>) -> Int {
  kept.find_where(each => are_alike(chain.residues, each.residues, named)) else kept.size
}

pub proof fn an_original_has_one_history(all_notes: [Note], at: Int, limit: Int) {
  require all_notes.get(at)?.body is some(:original(_)), limit >= 1
  claim not has_more_histories(all_notes, at, limit)
}

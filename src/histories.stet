// A history is one way that a variant could have come about, with a numbering chosen for each note
// in its lineage. Their number can double with each generation, so only those that a descendant
// could tell apart are kept.
part proofs/histories

import ./ancestry { are_named_below, covers, generation, is_named_below, parent_of, recipe_of }
import ./chains { Chain, Residue, edit_to, edited, successors, tracked }
import ./edits { Edits, Letter }
import ./notes { Note, Numbering, Recipe }
import ./positions { Position }
import ./verdicts { Reading, are_all_readings, can_read, has_reading, leads_to }

// Whether some choice of numberings fits every note from the original down to this one, and ends in
// `chain`. It's what the notes mean, whichever histories the code keeps.
pub spec fn is_history(all_notes: [Note], at: Int, chain: Chain) -> Bool {
  decreases generation(all_notes, at)

  note = all_notes.get(at) else return false
  match note.body {
    :original(sequence) => chain.is_original(sequence)
    :variant(_) => recipe_of(all_notes, at) is some(recipe)
      and parent_of(all_notes, at) is some(parent)
      and any before: Chain {
        is_history(all_notes, parent, before)
          and any numbering: Numbering { leads_to(recipe, before, numbering, chain) }
      }
  }
}

// Whether a note has more than `limit` histories that all count as different.
pub spec fn has_more_histories(all_notes: [Note], at: Int, limit: Int) -> Bool {
  any chains: List<Chain> {
    chains.size > limit and are_different_histories(all_notes, at, chains)
  }
}

pub spec fn are_different_histories(all_notes: [Note], at: Int, chains: [Chain]) -> Bool {
  (every chain in chains { is_history(all_notes, at, chain) }) and every later in 0..chains.size {
    every earlier in 0..later { disagree(all_notes, at, chains[earlier], chains[later]) }
  }
}

// Whether two histories disagree on where a position that a descendant names is, or whether it
// survives.
pub spec fn disagree(all_notes: [Note], at: Int, a: Chain, b: Chain) -> Bool {
  any position: Position {
    is_named_below(all_notes, at, position)
      and any index: Size { is_at(a, position, index) != is_at(b, position, index) }
  }
}

pub spec fn is_at(chain: Chain, position: Position, index: Size) -> Bool {
  index < chain.residues.size and chain.residues[index].origin == position
}

// Whether a variant's note, read in this numbering, turns some history of its parent into
// `letters`.
pub spec fn can_mean(all_notes: [Note], at: Int, numbering: Numbering, letters: [Letter]) -> Bool {
  parent_of(all_notes, at) is some(parent)
    and recipe_of(all_notes, at) is some(recipe)
    and any before: Chain {
      is_history(all_notes, parent, before) and gives(recipe, before, numbering, letters)
    }
}

pub spec fn gives(recipe: Recipe, parent: Chain, numbering: Numbering, letters: [Letter]) -> Bool {
  can_read(recipe, parent, numbering)
    and edited(parent.residues, recipe.edits, numbering) == letters
}

// Whether the `kept` chains are all histories of a note, and every history is like one of them.
pub spec fn stand_for_all(kept: [Chain], all_notes: [Note], at: Int, named: Set<Position>) -> Bool {
  (every chain in kept { is_history(all_notes, at, chain) }) and every chain: Chain {
    if is_history(all_notes, at, chain) { has_alike(kept, chain, named) }
  }
}

// Whether two chains have the same letters, and every `named` position in the same place.
pub spec fn are_alike(a: [Residue], b: [Residue], named: Set<Position>) -> Bool {
  a.size == b.size and every at in 0..a.size { looks_like(a[at], b[at], named) }
}

pub spec fn looks_like(a: Residue, b: Residue, named: Set<Position>) -> Bool {
  a.letter == b.letter and (a.origin == b.origin or not (is_named(a, named) or is_named(b, named)))
}

pub spec fn is_named(residue: Residue, named: Set<Position>) -> Bool {
  residue.origin is some(origin) and named.has(origin)
}

pub spec fn has_alike(kept: [Chain], chain: Chain, named: Set<Position>) -> Bool {
  any each in kept { are_alike(chain.residues, each.residues, named) }
}

pub spec fn are_all_unlike(chains: [Chain], named: Set<Position>) -> Bool {
  every later in 0..chains.size {
    every earlier in 0..later {
      not are_alike(chains[earlier].residues, chains[later].residues, named)
    }
  }
}

// Whether `children` all come from `parents`, and have one like each chain that does.
pub spec fn are_children(
  children: [Chain],
  recipe: Recipe,
  parents: [Chain],
  named: Set<Position>,
) -> Bool {
  (every child in children {
    any parent in parents {
      any numbering: Numbering { leads_to(recipe, parent, numbering, child) }
    }
  })
    and every parent in parents {
      every numbering: Numbering {
        if can_read(recipe, parent, numbering) {
          any child in children {
            are_alike(tracked(parent.residues, recipe.edits, numbering), child.residues, named)
          }
        }
      }
    }
}

// Drops each chain that no descendant could tell from an earlier one, because it has every `named`
// position in the same place.
pub fn distinct_chains(readings: [Reading], named: Set<Position>) -> List<Chain> {
  proved require every reading in readings {
    reading.chain.letters() == readings[0].chain.letters()
  }

  claim every chain in result {
    any reading in readings { reading.chain == chain }
  }

  claim every reading in readings { has_alike(result, reading.chain, named) }
  claim are_all_unlike(result, named)

  var chains = List<Chain>(), seen = Set<List<(Position, Size)>>()
  for at, reading in readings {
    // The letters are the same throughout, so only the places can set two chains apart.
    invariant every chain in chains { chain.letters() == readings[0].chain.letters() }
    invariant every places in seen {
      any chain in chains { are_places(places, chain, named) }
    }

    invariant every done in readings[..at] { has_alike(chains, done.chain, named) }
    invariant every chain in chains {
      any places in seen { are_places(places, chain, named) }
    }

    places = places_of(reading.chain, named)
    prove every chain in chains {
      if are_places(places, chain, named) {
        are_alike(reading.chain.residues, chain.residues, named)
      }
    } by {
      same_places_are_alike(places, reading.chain, chain, named)
    }

    prove every chain in chains {
      every others in seen {
        if are_places(others, chain, named)
            and are_alike(chain.residues, reading.chain.residues, named) {
          others == places
        }
      }
    } by {
      alike_chains_have_same_places(others, places, chain, reading.chain, named)
    }

    if not seen.has(places) { chains.push(reading.chain) }
    seen.add(places)
  }

  chains
}

// Each `named` position that the chain still has, with its index there.
fn places_of(chain: Chain, named: Set<Position>) -> List<(Position, Size)> {
  claim are_places(result, chain, named)

  var places = List<(Position, Size)>()
  for at, residue in chain.residues {
    if residue.origin is some(origin) and named.has(origin) { places.push((origin, at)) }
  }

  places
}

spec fn are_places(places: [(Position, Size)], chain: Chain, named: Set<Position>) -> Bool {
  places.strictly_sorted((a, b) => a.1 < b.1)
    and (every place in places { named.has(place.0) and is_at(chain, place.0, place.1) })
    and every at, residue in chain.residues {
      if is_named(residue, named) {
        any place in places { place.1 == at }
      }
    }
}

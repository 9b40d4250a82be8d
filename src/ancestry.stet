// Works out how a file's notes are related. Each is known by its index in the file.
part proofs/ancestry

import ./notes { Note, Recipe }
import ./positions { Position }

// The note that a variant names as its parent, on whichever line it stands.
pub spec fn named_parent(all_notes: [Note], at: Int) -> Int? {
  claim if result is some(parent) { 0 <= parent < all_notes.size and 0 <= at < all_notes.size }

  :variant(recipe) = (try all_notes.get(at)).body else return none
  all_notes.find_last_where(note => note.name == recipe.parent)
}

// How many steps lead up from a note, from parent to parent, counting no further than `most`.
pub spec fn steps_up(all_notes: [Note], at: Int, most: Int) -> Int {
  decreases most
  claim 0 <= result <= max(most, 0)

  if most <= 0 { return 0 }
  parent = named_parent(all_notes, at) else return 0
  1 + steps_up(all_notes, parent, most - 1)
}

pub spec fn generation(all_notes: [Note], at: Int) -> Int {
  steps_up(all_notes, at, all_notes.size)
}

// Whether a note is in a circle or descends from one. Nothing else has a step up for every note in
// the file.
pub spec fn is_circular(all_notes: [Note], at: Int) -> Bool {
  generation(all_notes, at) == all_notes.size
}

// The note that a variant inherits from. Nothing is handed down around a circle.
pub spec fn parent_of(all_notes: [Note], at: Int) -> Int? {
  claim if result is some(parent) {
    generation(all_notes, parent) < generation(all_notes, at) < all_notes.size
  } by {
    if all_notes.size > 0 and named_parent(all_notes, at) is some(parent) {
      steps_are_capped(all_notes, parent, all_notes.size)
    }
  }

  if is_circular(all_notes, at) { none } else { named_parent(all_notes, at) }
}

// The note at the top of a lineage, which is an original unless a parent is missing or circular.
pub spec fn root_of(all_notes: [Note], at: Int) -> Int {
  decreases generation(all_notes, at)

  if parent_of(all_notes, at) is some(parent) { root_of(all_notes, parent) } else { at }
}

// A variant's note as it's read. If its original is always numbered, one that states no numbering
// is read as if it ended with `(original)`.
pub spec fn recipe_of(all_notes: [Note], at: Int) -> Recipe? {
  :variant(recipe) = (try all_notes.get(at)).body else return none
  if recipe.stated is none
      and all_notes.get(root_of(all_notes, at))?.body is some(:original(sequence))
      and sequence.is_always_numbered {
    Recipe { ..recipe, stated: :original }
  } else {
    recipe
  }
}

pub spec fn are_parents(all_notes: [Note], parent_indexes: [Size?]) -> Bool {
  parent_indexes.size == all_notes.size
    and every at, parent in parent_indexes { parent == named_parent(all_notes, at) }
}

pub fn parents(all_notes: [Note]) -> List<Size?> {
  claim are_parents(all_notes, result)

  var by_name = Map<Str, Size>()
  for at, note in all_notes {
    invariant every name: Str {
      by_name.get(name) == all_notes[..at].find_last_where(each => each.name == name)
    }

    by_name[note.name] = at
  }

  all_notes.map(note => if note.body is :variant(recipe) {
    by_name.get(recipe.parent)
  } else {
    none
  })
}

// Whether each note in `order` is there once, and after its parent.
pub spec fn has_parents_first(parent_indexes: [Size?], order: [Size]) -> Bool {
  every turn, at in order {
    at < parent_indexes.size
      and not order[..turn].has(at)
      and if parent_indexes[at] is some(parent) { order[..turn].has(parent) }
  }
}

// Whether a note is only left out of `order` if it has a parent that's left out too.
pub spec fn is_complete(parent_indexes: [Size?], order: [Size]) -> Bool {
  every at, found in parent_indexes {
    order.has(at) or (found is some(parent) and not order.has(parent))
  }
}

pub spec fn has_all_but_circular(all_notes: [Note], order: [Size]) -> Bool {
  every at in 0..all_notes.size { order.has(at) == not is_circular(all_notes, at) }
}

type Progress = unseen | seen | placed

// The order to read the notes in. It's the file's, except that a note's ancestors are brought
// forward to come before it. Notes that are in a circle, or descend from one, are left out.
pub fn parents_first(parent_indexes: [Size?]) -> List<Size> {
  claim has_parents_first(parent_indexes, result) and is_complete(parent_indexes, result)

  // No circle is followed forever.
  claim terminates

  var order = List<Size>(), progress = List<Progress>.filled(parent_indexes.size, :unseen)
  for start in 0..parent_indexes.size {
    // Between climbs, each note that's been met is placed after its parent, or is stuck with it.
    invariant progress.size == parent_indexes.size and has_parents_first(parent_indexes, order)
    invariant every at, mark in progress { (mark == :placed) == order.has(at) }
    invariant every at in 0..start { progress[at] != :unseen }
    invariant every at, mark in progress {
      if mark == :seen {
        parent_indexes[at] is some(parent) and progress.get(parent) == :seen
      }
    }

    spec before = progress
    var climbed = List<Size>(), next: Size? = start
    while next is some(at) and progress[at] == :unseen {
      decreases progress.count(mark => mark == :unseen)
      invariant (climbed.first() else next) == start
      invariant every each, mark in progress {
        mark == if climbed.has(each) { :seen } else { before[each] }
      }

      invariant every step, each in climbed {
        each < before.size
          and before[each] == :unseen
          and not climbed[..step].has(each)
          and parent_indexes[each] == if step + 1 < climbed.size { climbed[step + 1] } else { next }
      }

      progress[at] = :seen
      climbed.push(at)
      next = parent_indexes[at]
    }

    // The climb has met itself, or an earlier one that did.
    if next is some(at) and progress[at] == :seen { continue }

    for step, at in reverse climbed {
      invariant progress.size == before.size and has_parents_first(parent_indexes, order)
      invariant every each, mark in progress { climbed.has(each) or mark == before[each] }
      invariant every place, each in climbed { (progress[each] == :placed) == (place >= step) }

      progress[at] = :placed
      order.push(at)
    }
  }

  order
}

// For each note that has children, the last one's turn in `order`.
pub fn last_child_turns(parent_indexes: [Size?], order: [Size]) -> List<Size?> {
  claim result.size == parent_indexes.size
  claim every turn, at in order {
    if parent_indexes.get(at) is some(some(parent)) {
      result.get(parent) is some(some(last)) and turn <= last
    }
  }

  var turns = List<Size?>.filled(parent_indexes.size, none)
  for turn, at in order {
    if parent_indexes[at] is some(parent) { turns[parent] = turn }
  }

  turns
}

// Whether a descendant's note that isn't marked `(parent)` names this position.
pub spec fn is_named_below(all_notes: [Note], at: Int, position: Position) -> Bool {
  decreases all_notes.size - generation(all_notes, at)

  any child in 0..all_notes.size {
    parent_of(all_notes, child) == at
      and (names(all_notes[child], position) or is_named_below(all_notes, child, position))
  }
}

pub spec fn names(note: Note, position: Position) -> Bool {
  note.body is :variant(recipe) and recipe.stated != :parent and recipe.edits.has(position)
}

pub spec fn are_named_below(all_notes: [Note], at: Int, named: Set<Position>) -> Bool {
  every position: Position {
    named.has(position) == is_named_below(all_notes, at, position)
  }
}

// Whether `above` has each position that a note, or anything `below` it, may count from the
// original.
pub spec fn covers(above: Set<Position>, recipe: Recipe, below: Set<Position>) -> Bool {
  (every position in below { above.has(position) })
    and (recipe.stated == :parent or every position, _ in recipe.edits { above.has(position) })
}

pub spec fn is_passed_up(all_notes: [Note], named: [Set<Position>], at: Int) -> Bool {
  require 0 <= at < all_notes.size == named.size

  if all_notes[at].body is :variant(recipe) and parent_of(all_notes, at) is some(parent) {
    covers(named[parent], recipe, named[at])
  } else {
    true
  }
}

// For each note, the positions that its descendants' notes may count from the original.
pub fn positions_named_by_descendants(
  all_notes: [Note],
  parent_indexes: [Size?],
  order: [Size],
) -> List<Set<Position>> {
  proved require are_parents(all_notes, parent_indexes)
  proved require has_parents_first(parent_indexes, order), has_all_but_circular(all_notes, order)
  claim result.size == all_notes.size
  claim every at in 0..all_notes.size { is_passed_up(all_notes, result, at) }
  claim every at, positions in result { are_named_below(all_notes, at, positions) }

  var named = List.filled(all_notes.size, Set<Position>())
  for turn, at in reverse order {
    invariant every done in order[turn..] { is_passed_up(all_notes, named, done) }
    invariant every above in 0..all_notes.size {
      every position: Position {
        named[above].has(position) == any child in order[turn..] {
          parent_of(all_notes, child) == above
            and (names(all_notes[child], position) or is_named_below(all_notes, child, position))
        }
      }
    }

    :variant(recipe) = all_notes[at].body else continue
    parent = parent_indexes[at] else continue
    var positions = copy named[at]
    if recipe.stated != :parent { positions.extend(recipe.edits.keys()) }
    if named[parent].is_empty() {
      named[parent] = positions
    } else {
      named[parent].add_all(positions)
    }
  }

  named
}

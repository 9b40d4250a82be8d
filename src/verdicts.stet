// Decides what one note means, by trying every way to read it.
//
// A parent is a list of chains that all have the same letters. It has more than one if an
// ancestor's note gave the same sequence both ways, as deleting either A of AA does. Which original
// position survived is then unknown, so a note is tried on each.
import ./chains { Chain, Misfit, edited, tracked }
import ./edits { Letter }
import ./notes { Numbering, Recipe }

// A way to read the note that fits, and one that doesn't.
pub data Reading { numbering: Numbering, chain: Chain }
pub data Mismatch { numbering: Numbering, misfit: Misfit }

pub type Verdict =
  | resolved(List<Reading>)
  | ambiguous(List<Reading>)
  | empty  // Every way that fits leaves no letter.
  | mismatched(List<Mismatch>)

pub spec fn can_read(recipe: Recipe, parent: Chain, numbering: Numbering) -> Bool {
  (recipe.stated is none or recipe.stated == numbering) and parent.fits(recipe.edits, numbering)
}

// Whether some way to read the note fits, and gives these letters.
pub spec fn can_give(recipe: Recipe, parents: [Chain], letters: [Letter]) -> Bool {
  any parent in parents {
    any numbering: Numbering {
      can_read(recipe, parent, numbering)
        and edited(parent.residues, recipe.edits, numbering) == letters
    }
  }
}

// Whether some way to read the note fits, and none that does leaves a letter.
pub spec fn always_empties(recipe: Recipe, parents: [Chain]) -> Bool {
  can_give(recipe, parents, []) and every parent in parents {
    every numbering: Numbering {
      if can_read(recipe, parent, numbering) {
        edited(parent.residues, recipe.edits, numbering).size == 0
      }
    }
  }
}

// Whether the note fits `parent` in this numbering, and turns it into `child`.
pub spec fn leads_to(recipe: Recipe, parent: Chain, numbering: Numbering, child: Chain) -> Bool {
  claim if result {
    child.letters() == edited(parent.residues, recipe.edits, numbering)
  }

  can_read(recipe, parent, numbering)
    and child.residues == tracked(parent.residues, recipe.edits, numbering)
}

pub spec fn are_all_readings(readings: [Reading], recipe: Recipe, parents: [Chain]) -> Bool {
  (every reading in readings { is_reading(reading, recipe, parents) }) and every parent in parents {
    every numbering: Numbering {
      if can_read(recipe, parent, numbering) { has_reading(readings, recipe, parent, numbering) }
    }
  }
}

pub spec fn is_reading(reading: Reading, recipe: Recipe, parents: [Chain]) -> Bool {
  any parent in parents { leads_to(recipe, parent, reading.numbering, reading.chain) }
}

pub spec fn has_reading(
  readings: [Reading],
  recipe: Recipe,
  parent: Chain,
  numbering: Numbering,
) -> Bool {
  any reading in readings {
    reading.numbering == numbering and leads_to(recipe, parent, numbering, reading.chain)
  }
}

pub fn judge(recipe: Recipe, parents: [Chain]) -> Verdict {
  // Every way to read the note that fits is kept, with its numbering and positions, and no other.
  claim if result is :resolved(readings) | :ambiguous(readings) {
    are_all_readings(readings, recipe, parents)
  }

  // It's a mismatch exactly when no way to read the note fits.
  claim (result is :mismatched(_)) == every parent in parents {
    every numbering: Numbering { not can_read(recipe, parent, numbering) }
  }

  // A sequence is never a guess: every way that fits gives it.
  claim if result is :resolved(readings) {
    readings.size > 0 and every reading in readings {
      can_give(recipe, parents, reading.chain.letters()) and every parent in parents {
        every numbering: Numbering {
          if can_read(recipe, parent, numbering) {
            edited(parent.residues, recipe.edits, numbering) == reading.chain.letters()
          }
        }
      }
    }
  }

  // A note that leaves no letter is empty, and is never resolved.
  claim if result is :resolved(readings) { readings[0].chain.letters().size > 0 }
  claim if result is :empty { always_empties(recipe, parents) }

  // It's ambiguous only if two ways fit and give different sequences.
  claim if result is :ambiguous(readings) {
    (every reading in readings { can_give(recipe, parents, reading.chain.letters()) })
      and any reading in readings { reading.chain.letters() != readings[0].chain.letters() }
  }

  // The first reading of a sequence supplies its changes, so those from the original all go first.
  var mismatches = List<Mismatch>()
  var readings = readings_of(recipe, parents, :original, edit mismatches)
  readings.append(readings_of(recipe, parents, :parent, edit mismatches))

  if readings.is_empty() { return :mismatched(mismatches) }
  letters = readings[0].chain.letters()
  if readings.any(reading => reading.chain.letters() != letters) { return :ambiguous(readings) }
  if letters.is_empty() { :empty } else { :resolved(readings) }
}

// Reads the note in one numbering on each chain that it fits, and adds the others to `mismatches`.
fn readings_of(
  recipe: Recipe,
  parents: [Chain],
  numbering: Numbering,
  edit mismatches: List<Mismatch>,
) -> List<Reading> {
  claim every parent in parents {
    if can_read(recipe, parent, numbering) { has_reading(result, recipe, parent, numbering) }
  }

  claim every reading in result { is_reading(reading, recipe, parents) }

  if recipe.stated is some(stated) and stated != numbering { return [] }

  var readings = List<Reading>()
  for parent in parents {
    chain = parent.apply(recipe.edits, numbering) catch misfit {
      mismatches.push_unique(Mismatch { numbering, misfit })
      continue
    }

    readings.push(Reading { numbering, chain })
  }

  readings
}

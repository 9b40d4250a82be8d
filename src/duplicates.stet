// Finds variants that are secretly identical.
import ./edits { Letter }
import ./lineage { Variant }

pub spec fn are_identical(a: Variant, b: Variant) -> Bool {
  a.sequence() is some(first) and b.sequence() is some(second) and first == second
}

// Returns the indexes of each group of two or more, in the file's order. An original counts too.
pub fn find(variants: [Variant]) -> List<List<Size>> {
  // Nothing is called a duplicate unless its whole sequence is known, and matches.
  claim every group in result {
    group.size >= 2 and every a in group {
      every b in group {
        a < variants.size and b < variants.size and are_identical(variants[a], variants[b])
      }
    }
  }

  // Nothing is called a duplicate of itself.
  claim every group in result {
    every at in 1..group.size { group[at - 1] < group[at] }
  }

  // A sequence has only one group.
  claim every later in 0..result.size {
    every earlier in 0..later {
      not are_identical(variants[result[earlier][0]], variants[result[later][0]])
    }
  }

  // No pair is missed.
  claim every b in 0..variants.size {
    every a in 0..b {
      if are_identical(variants[a], variants[b]) {
        any group in result { group.has(a) and group.has(b) }
      }
    }
  }

  var by_sequence = Map<List<Letter>, List<Size>>()
  for at, variant in variants {
    invariant every letters, group in by_sequence {
      (every member in group { member < at and variants[member].sequence() == letters })
        and every next in 1..group.size { group[next - 1] < group[next] }
    }

    invariant every done in 0..at {
      if variants[done].sequence() is some(letters) {
        by_sequence.get(letters) is some(group) and group.has(done)
      }
    }

    if variant.sequence() is some(letters) { by_sequence.get_or_insert(letters, []).push(at) }
  }

  by_sequence.values().filter(group => group.size >= 2)
}

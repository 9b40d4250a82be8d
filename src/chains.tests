import ./helpers { edits_of, original }

// Shows each letter with its position in the original, as in "M1 G K2".
fn shown(chain: Chain) -> Text {
  chain.residues
    .map(residue => {
      if residue.origin is some(origin) {
        "{Char(residue.letter)}{origin}"
      } else {
        "{Char(residue.letter)}"
      }
    })
    .join(" ")
}

fn from_original(words: Str) -> Chain {
  Chain.of_original(original("MKTAY")).apply(edits_of(words), :original)
}

expect shown(from_original("")) == "M1 K2 T3 A4 Y5"
expect shown(from_original("K2R Y5F")) == "M1 R2 T3 A4 F5"
expect shown(from_original("M1del Y5del")) == "K2 T3 A4"
expect shown(from_original("K2KGK")) == "M1 K2 G K T3 A4 Y5"
expect shown(from_original("M1GGM")) == "G G M1 K2 T3 A4 Y5"
expect shown(from_original("K2RG")) == "M1 R2 G T3 A4 Y5"
expect shown(from_original("K2delinsDEL")) == "M1 D2 E L T3 A4 Y5"
expect shown(from_original("Y5delinsGLY")) == "M1 K2 T3 A4 G L Y5"

test "an edit doesn't shift the others in its note" {
  child =
    Chain.of_original(original("MKTAY")).apply(edits_of("M1del K2KGG A4S"), each(Numbering.all))
  expect shown(child) == "K2 G G T3 S4 Y5"
}

test "the two numberings part after a deletion or an insertion" {
  parent = from_original("K2del A4AGG")
  expect shown(parent.apply(edits_of("Y5F"), :original)) == "M1 T3 A4 G G F5"
  expect shown(parent.apply(edits_of("G5S Y6F"), :parent)) == "M1 T3 A4 G S F5"
}

test "an edit has to claim the letter that's there now" {
  parent = from_original("K2del A4G")
  expect parent.apply(edits_of("M1L A4S"), :original) fails Misfit {
    position: Position { number: 4, .. },
    claimed: 'A',
    found: some('G'),
  }

  expect parent.apply(edits_of("K2R"), :original) fails Misfit {
    position: Position { number: 2, .. },
    found: none,
    ..,
  }

  expect parent.apply(edits_of("K2R"), :parent) fails Misfit {
    position: Position { number: 2, .. },
    found: some('T'),
    ..,
  }

  expect parent.apply(edits_of("Y5F"), :parent) fails Misfit {
    position: Position { number: 5, .. },
    found: none,
    ..,
  }
}

test "counting 1, 2, 3 never reaches a negative or lettered position" {
  chain = from_original("")
  expect chain.apply(edits_of(each("K2aR", "K-2R", "A-2G")), each(Numbering.all)) fails Misfit {
    found: none,
    ..,
  }
}

test "declared positions are followed, and a letter that fills a gap gets none" {
  start = Chain.of_original(original("MKTAY (numbered -1..1, 3, 3a, 4)"))
  expect shown(start) == "M-1 K1 T3 A3a Y4"
  expect shown(start.apply(edits_of("K1KG A3aS M-1del"), :original)) == "K1 G T3 S3a Y4"
  expect shown(start.apply(edits_of("M1del A4S"), :parent)) == "K1 T3 S3a Y4"
}

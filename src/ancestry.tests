import ./note_file

const family = """
  WT: MKTAY
  A = WT + K2del
  Early = B + Y5F
  B = A + A4G
  C = B + T2S (parent)
  D = C + M1L
  Itself = Itself
  E = wt
  """

expect parents(note_file.parse(family)) == [none, 0, 3, 1, 3, 4, 6, none]

test "a position is named for every ancestor of a note that may count from the original" {
  all_notes = note_file.parse(family)
  found = parents(all_notes)
  named = positions_named_by_descendants(all_notes, found, parents_first(found))
  expect named.map(each => each.map(position => "{position}").sorted().join(" "))
    == ["1 2 4 5", "1 4 5", "", "1 5", "1", "", "", ""]
}

test "notes stay in the file's order if each parent already comes first" {
  expect parents_first([]) == []
  expect parents_first([none, 0, none, 1, 0, 2]) == [0, 1, 2, 3, 4, 5]
}

test "a note's ancestors are brought forward, and nothing else moves" {
  expect parents_first([1, 2, 3, none]) == [3, 2, 1, 0]
  expect parents_first([4, 0, 3, 4, none]) == [4, 0, 1, 3, 2]
}

test "a circle is left out of the order, and so is all that descends from it" {
  expect parents_first([0]) == []
  expect parents_first([2, none, 3, 2, 0, 1, 3]) == [1, 5]
}

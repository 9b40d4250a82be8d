const family = """
  WT: MKTAY
  A = WT + K2del
  Early = B + Y5F
  B = A + A4G
  C = B + T2S (parent)
  D = C + M1L
  Itself = Itself
  E = wt
  """

expect parents(notes.parse(family)) == [none, 0, none, 1, 3, 4, none, none]

test "a position is named for every ancestor of a note that may count from the original" {
  all_notes = notes.parse(family)
  named = positions_named_by_descendants(all_notes, parents(all_notes))
  expect named.map(each => each.map(position => "{position}").sorted().join(" "))
    == ["1 2 4", "1 4", "", "1", "1", "", "", ""]
}

expect parse("2") == Position { number: 2 }
expect parse("-02") == Position { number: -2 }
expect parse("2a") == Position { number: 2, suffix: 'a' }
expect parse("-9223372036854775808z") == Position { number: Int.min_value(), suffix: 'z' }

test "anything else isn't a position" {
  expect parse(each("", "-", "a", "-a", "0", "-0", "0a", "+2", "--2", "2-", " 2", "2 a")) is none
  expect parse(each("2A", "2ab", "2a1", "2`", "2\{", "2\u{0}", "2é", "2.0")) is none
  expect parse(each("9223372036854775808", "-9223372036854775809")) is none
}

test "positions run by their numbers, and then by their letters" {
  rising = "-10 -2 -2a -1 -1z 1 2 2a 2b 2z 3 10".words().filter_map(word => parse(word))
  expect rising.size == 12 and rising.reversed().sorted() == rising
}

test "a position reads back as it was written" (position: Position) {
  expect parse("{position}") == position
}

fn listed(text: Str, letters: Size) -> Text {
  parse_list(text, letters).map(position => "{position}").join(" ")
}

expect listed("-2..2, 2a, 5..6", 7) == "-2 -1 1 2 2a 5 6"
expect listed(" -3..-1\t,-1a,\t04..4 ", 5) == "-3 -2 -1 -1a 4"

expect listed("9223372036854775806..9223372036854775807", 2)
  == "9223372036854775806 9223372036854775807"

test "an item is a position, or a range of unlettered ones that doesn't fall" {
  item = each(
    "",
    "0",
    "2 3",
    "2-3",
    "2\r",
    "2..",
    "..3",
    "2...3",
    "2 ..3",
    "2.. 3",
    "2..3..4",
    "2..=3",
    "3..2",
    "0..3",
    "-3..0",
    "2a..3",
    "2..3a",
    "2a..2a",
    "2..9223372036854775808",
  )
  expect parse_list("-9, {item}", each(1..=4)) fails :bad_item(blamed) and blamed == item
}

test "a list has to rise strictly, whatever its count" {
  text = each("2, 2", "2, 1", "2a, 2", "2b, 2a", "-1, -2", "1..3, 3..4", "1..3, 2a", "2a, 2..3")
  expect parse_list(text, each(1..=5)) fails :not_rising(_, _)
}

test "a wrong count is refused with both counts, however large it is" {
  (text, count) = each(
    ("1", "1 position"),
    ("-3..3", "6 positions"),
    ("1..7, 7a", "8 positions"),
    ("1..9000000000000", "9000000000000 positions"),
    ("{Int.min_value()}..{Int.max_value()}", "18446744073709551615 positions"),
    // This is 2^64 + 7, so a count that wrapped would match.
    (
      "{Int.min_value()}..1, 1a, 1b, 1c, 1d, 1e, 1f, 1g, 1h, 2..{Int.max_value()}",
      "18446744073709551623 positions",
    ),
  )
  expect parse_list(text, 7) fails flaw
    and flaw.message() == "the list has {count}, but the sequence has 7 letters"
}

expect list_text(parse_list("-1,1, 2..3 ,3a, 4..4, 5", 7)) == "-1..3, 3a, 4..5"
expect list_text(parse_list("-2, -1, -1a, 1, 3, 3a, 4a, 5", 8)) == "-2..-1, -1a, 1, 3, 3a, 4a, 5"

test "every short list reads back, and no two of its items could be one range" {
  all = "-3 -2 -2a -1 -1a 1 1a 1b 2 3 4".words().filter_map(word => parse(word))
  neighbours = ["-3 -2", "-2 -1", "-1 1", "1 2", "2 3", "3 4"]
  for chosen in 1..1 << all.size {
    list = all.filter(position => ((chosen >> (all.find(position) else 0)) & 1) == 1)
    text = list_text(list)
    expect parse_list(text, list.size) == list

    var items = list.size
    for at in 1..list.size {
      if neighbours.has("{list[at - 1]} {list[at]}") { items -= 1 }
    }

    expect text.split(',').count() == items
  }
}

test "any list reads back" (first: Position, others: Set<Position>) {
  list = others.union(Set.of([first])).keys().sorted()
  expect parse_list(list_text(list), list.size) == list
}

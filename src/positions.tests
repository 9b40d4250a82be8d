expect parse("2") == Position { number: 2 }
expect parse("-02") == Position { number: -2 }
expect parse("2a") == Position { number: 2, suffix: 'a' }
expect parse("-9223372036854775808z") == Position { number: Int.min_value(), suffix: 'z' }

test "anything else isn't a position" {
  expect parse(each("", "-", "a", "-a", "0", "-0", "0a", "+2", "--2", "2-", " 2", "2 a")) is none
  expect parse(each("2A", "2ab", "2a1", "2`", "2\{", "2\u{0}", "2é", "2.0")) is none
  expect parse(each("9223372036854775808", "-9223372036854775809")) is none
}

test "positions run by their numbers, and then by their letters" {
  rising = "-10 -2 -2a -1 -1z 1 2 2a 2b 2z 3 10".words().filter_map(word => parse(word))
  expect rising.size == 12 and rising.reversed().sorted() == rising
}

test "a position reads back as it was written" (position: Position) {
  expect parse("{position}") == position
}

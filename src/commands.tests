const first = Lineup { round_index: 0 }

expect parse("red", first) == :move(:name(:red))
expect parse("  Name\tBLUE ", first) == :move(:name(:blue))
expect parse("pass", first) == :move(:pass)
expect parse("help", first) == :help
expect parse("?", first) == :help
expect parse(" Hint", first) == :hint
expect parse("why 1", first) == :recall(0) and parse(" WHY\t5 ", first) == :recall(4)
expect parse("why", first) fails :bad_round
expect parse("quit", first) == :quit
expect parse("swap 5 1", first) == :move(:swap(Swap { rear: 0, front: 4 }))
expect parse("swap me Dev", first) == :move(:swap(Swap { rear: 2, front: 4 }))
expect parse("swap ada you", Lineup { round_index: 1 }) == :move(:swap(Swap { rear: 1, front: 4 }))
expect parse("swap me 3", first) fails :same_seat

expect parse_break(" ") == :go_on
expect parse_break("Why ") == :why
expect parse_break("why 1") == :recall(0) and parse_break(" WHY\t5 ") == :recall(4)
expect parse_break("help") == :help and parse_break("?") == :help
expect parse_break("QUIT") == :quit
expect parse_break("whu") is none and parse_break("why2") is none
expect parse_break("hint") is none

test "a swap needs two real seats" {
  line = each("swap", "swap 1", "swap 0 1", "swap 1 6", "swap -1 2", "swap 1 2 3", "swap 1 zed")
  expect parse(line, first) fails :bad_seats
  expect parse("swap 1 99999999999999999999", first) fails :bad_seats
}

test "why needs one real round" {
  rest = each("0", "6", "-1", "two", "2 3", "1 1", "2.", "2 please", "99999999999999999999")
  expect parse("why {rest}", first) fails :bad_round
  expect parse_break("why {rest}") fails :bad_round
}

test "a line that's no command is unknown" {
  line = each("", "name", "purple", "red blue", "pass 1", "hint 2", "name hint", "why2")
  expect parse(line, first) fails :unknown
}

test "no line makes a parser panic" (line: Text, lineup: Lineup) {
  _ = parse(line, lineup) catch _ {}
  _ = parse("swap 1 {line}", lineup) catch _ {}
  _ = parse("why {line}", lineup) catch _ {}
  _ = parse_break(line) catch _ {}
}

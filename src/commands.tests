const first = Lineup { round_index: 0 }

expect parse_turn("red", first) == :move(:name(:red))
expect parse_turn("  Name\tBLUE ", first) == :move(:name(:blue))
expect parse_turn("pass", first) == :move(:pass)
expect parse_turn("help", first) == :request(:help)
expect parse_turn("?", first) == :request(:help)
expect parse_turn(" Hint", first) == :hint
expect parse_turn("why 1", first) == :request(:why(0))
expect parse_turn(" WHY\t5 ", first) == :request(:why(4))
expect parse_turn("why", first) fails :bad_round
expect parse_turn("quit", first) == :request(:quit)
expect parse_turn("swap 5 1", first) == :move(:swap(Swap { rear: 0, front: 4 }))
expect parse_turn("swap me Dev", first) == :move(:swap(Swap { rear: 2, front: 4 }))

expect parse_turn("swap ada you", Lineup { round_index: 1 })
  == :move(:swap(Swap { rear: 1, front: 4 }))

expect parse_turn("swap me 3", first) fails :same_seat

expect parse_break(" ") == :go_on
expect parse_break("Why ") == :request(:why(none))
expect parse_break("why 1") == :request(:why(0))
expect parse_break(" WHY\t5 ") == :request(:why(4))
expect parse_break("help") == :request(:help) and parse_break("?") == :request(:help)
expect parse_break("QUIT") == :request(:quit)
expect parse_break("whu") is none and parse_break("why2") is none
expect parse_break("hint") is none

test "a swap needs two real seats" {
  line = each("swap", "swap 1", "swap 0 1", "swap 1 6", "swap -1 2", "swap 1 2 3", "swap 1 zed")
  expect parse_turn(line, first) fails :bad_seats
  expect parse_turn("swap 1 99999999999999999999", first) fails :bad_seats
}

test "why needs one real round" {
  rest = each("0", "6", "-1", "two", "2 3", "1 1", "2.", "2 please", "99999999999999999999")
  expect parse_turn("why {rest}", first) fails :bad_round
  expect parse_break("why {rest}") fails :bad_round
}

test "a line that's no command is unknown" {
  line = each("", "name", "purple", "red blue", "pass 1", "hint 2", "name hint", "why2")
  expect parse_turn(line, first) fails :unknown
}

test "no line makes a parser panic" (line: Text, lineup: Lineup) {
  _ = parse_turn(line, lineup) catch _ {}
  _ = parse_turn("swap 1 {line}", lineup) catch _ {}
  _ = parse_turn("why {line}", lineup) catch _ {}
  _ = parse_break(line) catch _ {}
}

const first = Lineup { round_index: 0 }

expect parse("red", first) == :move(:name(:red))
expect parse("  Name\tBLUE ", first) == :move(:name(:blue))
expect parse("pass", first) == :move(:pass)
expect parse("help", first) == :help
expect parse("?", first) == :help
expect parse(" Hint", first) == :hint
expect parse("quit", first) == :quit
expect parse("swap 5 1", first) == :move(:swap(Swap { rear: 0, front: 4 }))
expect parse("swap me Dev", first) == :move(:swap(Swap { rear: 2, front: 4 }))
expect parse("swap ada you", Lineup { round_index: 1 }) == :move(:swap(Swap { rear: 1, front: 4 }))
expect parse("swap me 3", first) fails :same_seat

expect parse_break(" ") == :go_on
expect parse_break("Why ") == :why
expect parse_break("help") == :help and parse_break("?") == :help
expect parse_break("QUIT") == :quit
expect parse_break("whu") is none
expect parse_break("hint") is none

test "a swap needs two real seats" {
  line = each("swap", "swap 1", "swap 0 1", "swap 1 6", "swap -1 2", "swap 1 2 3", "swap 1 zed")
  expect parse(line, first) fails :bad_seats
  expect parse("swap 1 99999999999999999999", first) fails :bad_seats
}

test "anything else is unknown" {
  line = each("", "name", "purple", "red blue", "pass 1", "hint 2", "name hint")
  expect parse(line, first) fails :unknown
}

test "no line makes it panic" (line: Text, lineup: Lineup) {
  _ = parse(line, lineup) catch _ {}
  _ = parse("swap 1 {line}", lineup) catch _ {}
}

// Reads what the human types.
import ./game { Lineup, Player, RoundIndex }
import ./hats { Color, Seat, Swap }
import ./round { Move }

// What the human may ask for at any prompt. `why` has no round if it was typed alone.
pub type Request = why(RoundIndex?) | help | quit

pub type TurnCommand = move(Move) | hint | request(Request)
pub type BreakCommand = go_on | request(Request)

pub table Mistake | message: Str {
  unknown         | "Type a color, pass, swap and two seats, hint, help or quit."
  bad_seats       | "A swap takes two seats from 1 to 5, or two players: swap 2 4, or swap me dev."
  same_seat       | "A swap takes two different seats."
  bad_round       | "After why, give one round from 1 to 5, such as why 2."
}

pub fn parse_turn(line: Str, lineup: Lineup) -> TurnCommand {
  lowered = line.lower_ascii()
  words = lowered.words().list()
  match words {
    ["why"] => fail Mistake.bad_round  // No round has just ended.
    _ if parse_request(words) is some(request) => :request(request)
    ["hint"] => :hint
    ["pass"] => :move(:pass)
    ["swap", a, b] => :move(:swap(swap_of(parse_seat(a, lineup), parse_seat(b, lineup))))
    ["swap", ..] => fail Mistake.bad_seats
    ["name", word] | [word] => :move(:name(Color.from_name(word) else fail Mistake.unknown))
    else => fail Mistake.unknown
  }
}

// Reads a line when a round is over. Returns none for one that gets no answer but the prompt.
pub fn parse_break(line: Str) -> BreakCommand? {
  lowered = line.lower_ascii()
  words = lowered.words().list()
  if words.is_empty() { :go_on } else { :request(try parse_request(words)) }
}

fn parse_request(words: [Str]) -> Request? {
  match words {
    ["why"] => :why(none)
    ["why", word] => :why(parse_round(word))
    ["why", ..] => fail Mistake.bad_round
    ["help"] | ["?"] => :help
    ["quit"] => :quit
    else => none
  }
}

fn parse_round(word: Str) -> RoundIndex {
  number = word.parse_digits(10) else fail Mistake.bad_round
  RoundIndex.of(number - 1) else fail Mistake.bad_round
}

fn parse_seat(word: Str, lineup: Lineup) -> Seat {
  if word == "me" { return lineup.seat(:you) }
  if Player.from_name(word) is some(player) { return lineup.seat(player) }
  number = word.parse_digits(10) else fail Mistake.bad_seats
  Seat.of(number - 1) else fail Mistake.bad_seats
}

fn swap_of(a: Seat, b: Seat) -> Swap {
  if a == b { fail Mistake.same_seat }
  Swap { rear: min(a, b), front: max(a, b) }
}

// Whole games, from generated sessions of typing. Each is read by the referee, or compared with the
// same game with no hints or no accounts by number.
import server/scenarios
import ./game { RoundIndex }
import ./harness { headings, play, with_game }
import ./hats { Color, Seat }
import ./referee

type Typed = pass | name(Color) | swap(Seat, Seat) | help | hint
type Session = List<Typed> where it.size <= 40

// Every line is followed by `why` and Enter, which on a turn are only slips. So however the game
// goes, each account is read, and the passes at the end finish it.
fn input_of(session: Session) -> Text {
  lines = session.map(typed => {
    match typed {
      :pass => "pass"
      :name(color) => "{color.name}"
      :swap(a, b) => "swap {a + 1} {b + 1}"
      :help => "help"
      :hint => "hint"
    }
  })

  (lines + List.filled(15, "pass")).map(line => "{line}\nwhy\n\n").join("")
}

fn play_refereed(seed: u64, session: Session) {
  input = input_of(session)
  referee.check_game(input, play(seed, input))
}

// What's printed of a game, less its hints and all that counts points.
fn without_hints_or_scores(output: Str) -> List<Text> {
  output.split_text("\n\n")
    .filter(paragraph => not paragraph.starts_with("--- Hint") and not paragraph.contains("Total"))
    .flat_map(paragraph => paragraph.lines())
    .filter(
      line => not ["Your turn", "Type why", "took a hint", " win", "a tie"].any(
        words => line.contains(words)
      )
    )
    .map(line => "{line}")
}

// What a game that printed `plain` has to print if each of these rounds is asked for at every
// prompt. `plain` has to hold each round's account once, as it was read when the round ended.
fn with_accounts_read(plain: Str, asked: [Size]) -> Text {
  accounts = plain.split_text("--- Who knew what ---\n")
    .list()[1..]
    .map(rest => rest.cut_text("\nType why").0)
  expect accounts.size == 5

  var expected = "", rounds_over = 0
  for line in plain.lines() {
    expected.add("{line}\n")
    if line.starts_with("The round is over.") { rounds_over += 1 }
    is_break = line.starts_with("Type why")
    if not is_break and not line.starts_with("Your turn") { continue }
    for index in asked {
      if index < rounds_over {
        expected.add("{headings[index]}{accounts[index]}\n")
      } else {
        expected.add("Round {index + 1} has no account yet.\n{if is_break { "\n" } else { "" }}")
      }

      expected.add("{line}\n")
    }
  }

  expected
}

fn check_reading(seed: u64, session: Session, asked: [Size]) {
  input = input_of(session)
  requests = asked.map(index => "why {index + 1}\n").join("")
  curious = input.lines().map(line => "{requests}{line}\n").join("")
  expect play(seed, curious) == with_accounts_read(play(seed, input), asked)
}

test "a referee agrees with all that a game prints" (seed: u64, session: Session) with scenarios {
  with_game(() => play_refereed(seed, session))
}

// A random session often runs out before the later rounds, which are the only ones with green hats.
test "each move that's typed is played or rightly refused, in every round" with scenarios {
  var moves: List<Typed> = [:pass, :name(:red), :name(:blue), :name(:green)]
  for a in 0..5 {
    for b in 0..5 { moves.push(:swap(a, b)) }
  }

  moves.push(:hint)

  with_game(() => {
    for seed, move in moves {
      play_refereed(u64(seed), List.filled_by(40, at => if at % 2 == 0 { move } else { :pass }))
    }
  })
}

test "hints change no deal and no move" (seed: u64, session: Session) with scenarios {
  set_time_limit(120s)
  with_game(() => {
    plain = input_of(session.filter(typed => typed != :hint))
    hinted = plain.lines().map(line => "hint\n{line}\n").join("")
    output = play(seed, hinted)
    expect output.count("--- Hint (-1) ---") == 5
    expect without_hints_or_scores(output) == without_hints_or_scores(play(seed, plain))
  })
}

test "an account reads as it did when its round ended, and reading it changes nothing" (
  seed: u64,
  session: Session,
  index: RoundIndex,
) with scenarios {
  set_time_limit(120s)
  with_game(() => check_reading(seed, session, [index]))
}

// A random session often runs out before the later rounds.
test "reading every account changes nothing in a game with hints and swaps in every round"
    with scenarios {
  moves: [Typed; 4] = [:hint, :swap(1, 4), :hint, :name(:red)]
  with_game(() => {
    for seed in 0..3 {
      check_reading(u64(seed), List.filled_by(40, at => moves[at % 4]), [4, 0, 3, 1, 2, 0])
    }
  })
}

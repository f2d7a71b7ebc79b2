// Whose Hat Is Mine, a game of deduction for the terminal. Only this module reads and prints.
import cli
import io
import ./account { Heading }
import ./commands { Request }
import ./game { Game, RoundIndex }
import ./hint
import ./screen

// Work out the color of your own hat before four computer players work out theirs.
data Options {
  seed: u64?,  // deal the same hats as an earlier game with this seed
}

Options is cli.Cli { seed as "--seed N" }

// The human typed quit, or their input ended.
type Quit {}

// A paragraph is set off by blank lines, and a remark goes straight below what was typed.
type Reply = paragraph(Text) | remark(Text)

fn print_paragraph(text: Str) { Console.print("\n{text}") }

fn read_line(edit input: io.Reader) -> Text {
  line = input.read_line() else fail Quit {}
  line.utf8_lossy()
}

// Answers a request, in the same words at any prompt.
fn reply_to(request: Request, game: Game) -> Reply {
  match request {
    :quit => fail Quit {}
    :help => :paragraph(screen.rules())
    :why(asked) => {
      index = asked else game.lineup.round_index
      heading: Heading = if asked is none { :plain } else { :numbered }
      text = account.recall(game, index, heading) else return :remark(screen.no_account(index))
      :paragraph(text)
    }
  }
}

// Asks until the human makes a move that's allowed.
fn take_turn(edit game: Game, edit input: io.Reader) {
  prompt = screen.prompt(game)  // Only a move can change it.
  loop {
    Console.print(prompt)
    line = read_line(edit input)
    command = commands.parse_turn(line, game.lineup) catch mistake {
      Console.print(mistake.message)
      continue
    }

    match command {
      :request(request) => match reply_to(request, game) {
        :paragraph(text) => print_paragraph("{text}\n")
        :remark(text) => Console.print(text)
      }
      :hint => {
        cost = game.round.pay_for_hint()
        print_paragraph("{hint.write(game.round, game.lineup, cost)}\n")
      }
      :move(move) => {
        game.round.play_human(move) catch refusal {
          Console.print(screen.refusal(refusal))
          continue
        }

        return
      }
    }
  }
}

fn play_round(edit game: Game, edit input: io.Reader) {
  claim if succeeds { game.round.turn is none }

  // Whatever is typed or played, the earlier rounds stay as they were.
  claim game.lineup == old game.lineup
  claim every index: RoundIndex {
    if index < game.lineup.round_index {
      identical(game.finished_round(index), (old game).finished_round(index))
    }
  }

  print_paragraph(screen.round_heading(game.lineup))
  print_paragraph(screen.board(game))
  print_paragraph(screen.lap_heading(0))
  var steps_told = 0
  loop {
    game.play_computers()
    for line in screen.news(game, steps_told) { Console.print(line) }
    steps_told = game.round.steps.size
    if game.round.turn is none { return }

    // If nobody has moved, the board above is still current.
    if steps_told > 0 { print_paragraph("{screen.board(game)}\n") }
    take_turn(edit game, edit input)
  }
}

// Offers the account of the round until the human moves on. Only a blank line does that, so that a
// slip can't start the next round or end the game.
fn take_break(game: Game, edit input: io.Reader) {
  proved require game.round.turn is none

  onward = if game.is_last_round() { "to finish" } else { "for the next round" }
  loop {
    print_paragraph("Type why to see who knew what, or press Enter {onward}.")
    line = read_line(edit input)
    command = commands.parse_break(line) catch mistake {
      Console.print(mistake.message)
      continue
    }

    match command {
      none => {}
      :go_on => return
      :request(request) => match reply_to(request, game) {
        :paragraph(text) => print_paragraph(text)  // This prompt brings its own blank line.
        :remark(text) => Console.print(text)
      }
    }
  }
}

fn play_game(seed: u64) {
  Console.print("WHOSE HAT IS MINE  (seed {seed})")
  print_paragraph(screen.rules())
  var game = Game(seed), input = io.stdin()
  loop {
    play_round(edit game, edit input)
    print_paragraph(screen.round_ending(game.round.final_row()))
    print_paragraph(screen.scores(game))
    if game.is_last_round() { break }
    take_break(game, edit input)
    game.next_round()
  }

  print_paragraph(screen.verdict(game.leaders()))
  take_break(game, edit input) catch Quit(_) {}  // The game is finished either way.
}

fn main() -> u8 {
  options = cli.read<Options>("hats") catch e { return cli.report(e) }
  play_game(options.seed else u64(Random.below(1_000_000))) catch e {
    match e {
      Quit(_) => print_paragraph("You leave the game unfinished. Goodbye!")
      io.Error(reason) => return io.report(2, "hats: {reason}")
    }
  }

  0
}

import ./hats { Row, Swap }
import ./round { Round }

// The first round's lineup, in which the human is in the middle, with hats of our choosing.
fn game_with(dealt: Row) -> Game {
  var game = Game(0)
  game.round = Round(Supply { red: 4, blue: 3 }, dealt, human: 2)
  game
}

test "the board shows hats that are ahead, remembered or named, and no others" {
  var game = game_with([:red, :red, :blue, :blue, :blue])
  game.round.play_computer(none)
  game.round.play_computer(none)
  game.round.play_human(:swap(Swap { rear: 2, front: 4 }))
  expect board(game).lines() == [
    "  Supply  4 red and 3 blue, of which 2 hats stay in the box",
    "  Seat    1 (back)    2           3           4           5 (front)",
    "  Player  Ada         Basil       You         Cleo        Dev",
    "  Hat     red         red         seen: blue  blue        blue",
    "          named       named       swap used   has a swap  has a swap",
  ]
}

test "deals that differ only where the human can't see give the same board" {
  reference = game_with([:red, :red, :blue, :red, :blue])
  for row in reference.round.supply.rows() {
    looks_the_same = row[3] == :red and row[4] == :blue
    expect (board(game_with(row)) == board(reference)) == looks_the_same
  }
}

test "news announces each lap once, even if the human moves first in it" {
  var game = game_with([:red, :red, :blue, :blue, :blue])
  game.round.play_computer(none)
  game.round.play_computer(none)
  game.round.play_human(:pass)
  game.play_computers()
  game.round.play_human(:name(:red))
  expect news(game, 2) == [
    "   3. You pass.",
    "   4. Cleo names blue. Right! +5",
    "   5. Dev names blue. Right! +5",
    "Lap 2 of 3, for 3 points",
    "   6. You name red. Wrong, it's blue! -5",
  ]
}

test "the prompt offers a swap only while there are two hats to trade" {
  var game = game_with([:red, :red, :blue, :blue, :blue])
  game.play_computers()
  expect prompt(game) == "Your turn: red, blue, swap SEAT SEAT or pass?"
  game.round.play_human(:pass)
  game.play_computers()
  expect prompt(game) == "Your turn: red, blue or pass?"
}

expect rules().contains("for 3 laps") and rules().contains("you score 5, 3 or 2, by the lap")
expect rules().contains("lose 5.")
expect rules().contains("""
    hint               See what you can deduce, and what each swap may do. It
                       costs 1 point a round, but not your turn.
    why 2              Read who knew what in round 2. It's free, at any prompt.
    help, quit
  """)

expect verdict([:you]) == "You win!"
expect verdict([:dev]) == "Dev wins."
expect verdict([:ada, :you, :dev]) == "It's a tie between Ada, you and Dev."

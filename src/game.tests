import ./hats { Color }
import ./round { Move, Turn }

// Ways for the human to play.
type Style =
  | idler     // always passes
  | guesser   // at once names the color that they see the most of left
  | logician  // names their hat when certain, and otherwise passes
  | duelist   // a logician who also swaps

fn Style.choose(self, round: Round, turn: Turn) -> Move {
  view = round.human_view()
  certainty = round.knowledge.deduce(turn.seat, view)
  match self {
    :idler => :pass
    :guesser => {
      left = Color.all.max_by(color => round.supply.count(color) - view.count(hat => hat == color))
      :name(left else panic("there are no colors"))
    }
    _ if certainty is some(color) => :name(color)
    :duelist if tactics.best_swap(round, turn) is some(swap) => :swap(swap)
    :logician | :duelist => :pass
  }
}

fn Game.finish_round(edit self, style: Style) {
  @play_computers()
  while @round.turn is some(turn) {
    @round.play_human(style.choose(@round, turn))
    @play_computers()
  }
}

fn finished_game(seed: u64, style: Style) -> Game {
  var game = Game(seed)
  game.finish_round(style)
  while not game.is_last_round() {
    game.next_round()
    game.finish_round(style)
  }

  game
}

test "everyone stands in every seat once" (player: Player) {
  taken = List.filled_by(round_count, round_index => Lineup { round_index }.seat(player))
  expect taken.sorted() == [0, 1, 2, 3, 4]
}

test "a total is the sum of the points from that player's seat in each round" (
  seed: u64,
  style: Style,
) {
  var game = Game(seed), line = copy Player.all[..], totals = Map<Player, Int>()
  for index in 0..5 {
    if index > 0 { game.next_round() }
    game.finish_round(style)
    expect line[game.round.human] == :you
    for seat, player in line { totals.get_or_insert(player, 0) += game.round.points(seat) }
    line.push(line.remove(0))
  }

  expect game.is_last_round()
  for player, total in totals {
    expect game.total(player) == total
    expect game.leaders().has(player) == (total == totals.values().max())
  }
}

test "a seed deals the same hats however the game is played" (seed: u64) {
  expect finished_game(seed, :idler).round.dealt_row()
    == finished_game(seed, :duelist).round.dealt_row()
}

fn points_in_100_games(style: Style) -> Int {
  List.filled_by(100, seed => finished_game(u64(seed), style).total(:you)).sum()
}

test "reasoning outscores guessing, and swapping well outscores both" {
  set_time_limit(120s)
  expect points_in_100_games(:guesser)
    < points_in_100_games(:logician)
    < points_in_100_games(:duelist)
}

import ./hats { Color, Row, Swap }
import ./round { Move, Turn }

// Ways for the human to play.
type Style =
  | idler     // always passes
  | guesser   // at once names the color that they see the most of left
  | logician  // names their hat when certain, and otherwise passes
  | duelist   // a logician who also swaps

fn Style.choose(self, round: Round, turn: Turn) -> Move {
  view = round.human_view()
  certainty = round.knowledge.deduce(turn.seat, view)
  match self {
    :idler => :pass
    :guesser => {
      left = Color.all.max_by(color => round.supply.count(color) - view.count(hat => hat == color))
      :name(left else panic("there are no colors"))
    }
    _ if certainty is some(color) => :name(color)
    :duelist if tactics.best_swap(round.knowledge, round.steps, turn) is some(swap) => :swap(swap)
    :logician | :duelist => :pass
  }
}

fn Game.finish_round(edit self, style: Style) {
  @play_computers()
  while @round.turn is some(turn) {
    @round.play_human(style.choose(@round, turn))
    @play_computers()
  }
}

// The game as this round begins.
fn game_at_round(seed: u64, round_index: RoundIndex, style: Style) -> Game {
  var game = Game(seed)
  for _ in 0..round_index {
    game.finish_round(style)
    game.next_round()
  }

  game
}

fn finished_game(seed: u64, style: Style) -> Game {
  var game = game_at_round(seed, round_count - 1, style)
  game.finish_round(style)
  game
}

test "everyone stands in every seat once" (player: Player) {
  taken = List.filled_by(round_count, round_index => Lineup { round_index }.seat(player))
  expect taken.sorted() == [0, 1, 2, 3, 4]
}

test "a total is the sum of the points from that player's seat in each round" (
  seed: u64,
  style: Style,
) {
  var game = Game(seed), line = copy Player.all[..], totals = Map<Player, Int>()
  for index in 0..5 {
    if index > 0 { game.next_round() }
    game.finish_round(style)
    expect line[game.round.human] == :you
    for seat, player in line { totals.get_or_insert(player, 0) += game.round.points(seat) }
    line.push(line.remove(0))
  }

  expect game.is_last_round()
  for player, total in totals {
    expect game.total(player) == total
    expect game.leaders().has(player) == (total == totals.values().max())
  }
}

test "a seed deals the same hats however the game is played" (seed: u64) {
  var idle = Game(seed), eager = Game(seed)
  for index in 0..5 {
    if index > 0 {
      idle.next_round()
      eager.next_round()
    }

    idle.finish_round(:idler)
    eager.finish_round(:duelist)
    expect idle.round.dealt_row() == eager.round.dealt_row()
  }
}

test "each round is kept from the moment that it ends, and not before" (seed: u64, style: Style) {
  var game = Game(seed), ended = List<Round>()
  for current in 0..5 {
    if current > 0 { game.next_round() }
    for index in 0..5 { expect game.finished_round(index) == ended.get(index) }

    game.finish_round(style)
    ended.push(game.round)
    for index in 0..5 { expect game.finished_round(index) == ended.get(index) }
  }
}

test "wherever they stand, Basil is the quickest to swap, and Ada the slowest" {
  lineup = Lineup { round_index: each(0..5) }
  setups = List.filled_by(200, seed => set_up(u64(seed), lineup))
  rivals = [Player.ada, :basil, :cleo, :dev]
  expect rivals.sorted_by(rival => setups.count(setup => setup.is_hasty[lineup.seat(rival)]))
    == [:ada, :dev, :cleo, :basil]
}

test "a rival who isn't hasty holds back in the first lap only" {
  (lap, is_hasty) = (each(0..3), each(false, true))
  knowledge = Knowledge(Supply { red: 3, blue: 3 })
  plan = planned_swap(knowledge, [], Turn { lap, seat: 0 }, [is_hasty; seat_count])
  expect (plan is none) == (lap == 0 and not is_hasty)
}

fn points_in_100_games(style: Style) -> Int {
  List.filled_by(100, seed => finished_game(u64(seed), style).total(:you)).sum()
}

test "reasoning outscores guessing, and swapping well outscores both" {
  set_time_limit(120s)
  expect points_in_100_games(:guesser)
    < points_in_100_games(:logician)
    < points_in_100_games(:duelist)
}

// One of the games that differ only in their deal. `row` is where its hats are now.
data World { game: Game, row: Row }

fn World.catch_up(edit self, steps_before: Size) {
  @game.play_computers()
  for step in @game.round.steps[steps_before..] {
    if step.event is :swapped(swap) { @row.swap(swap.rear, swap.front) }
  }
}

// Plays every deal of a round, with the human making the same moves in each, or else passing. The
// rows that are still open have to be just those in which the round has gone the same way. If a
// rival's choice depended on a hidden hat, some of them would have gone another way.
fn check_every_deal(seed: u64, round_index: RoundIndex, moves: [Move; 3]) {
  start = game_at_round(seed, round_index, :guesser)
  var worlds = start.round.supply.rows().map(row => {
    World { game: Game { ..start, round: Round(start.round.supply, row, start.round.human) }, row }
  })

  for edit world in worlds { world.catch_up(0) }
  expect_no_clue_is_missed(worlds)
  for move in moves {
    for edit world in worlds {
      if world.game.round.turn is none { continue }
      steps_before = world.game.round.steps.size
      world.game.round.play_human(move) catch _ { world.game.round.play_human(:pass) }
      world.catch_up(steps_before)
    }

    expect_no_clue_is_missed(worlds)
  }

  expect worlds.all(world => world.game.round.turn is none)
}

fn expect_no_clue_is_missed(worlds: [World]) {
  for _, alike in worlds.group_by(world => world.game.round.steps.map(step => step.event)) {
    rows = Set.of(alike.map(world => world.row))
    for world in alike { expect Set.of(world.game.round.knowledge.rows) == rows }
  }
}

test "in each round, what the rivals do tells nothing but who was certain" {
  set_time_limit(120s)
  first: Move = each(Move.pass, :swap(Swap { rear: 1, front: 4 }))
  check_every_deal(7, each(0..5), [first, :pass, :name(:red)])
}

test "whatever the human does, what the rivals do tells nothing but who was certain" (
  seed: u64,
  round_index: RoundIndex,
  moves: [Move; 3],
) {
  set_time_limit(120s)
  check_every_deal(seed, round_index, moves)
}

// Returns a round's deal, which can only be read once it's over, and who was hasty in it.
fn deal_and_haste(seed: u64, lineup: Lineup) -> (Row, [Bool; seat_count]) {
  var setup = set_up(seed, lineup)
  edit round = setup.round
  while round.turn is some(turn) {
    if turn.seat == round.human { round.play_human(:name(:red)) } else { round.play_computer(none) }
  }

  (round.dealt_row(), setup.is_hasty)
}

// The proof about rivals takes their haste as given, so it can't see a peek here.
test "whether a rival is hasty has nothing to do with any hat" {
  set_time_limit(120s)
  lineup = Lineup { round_index: each(0..5) }
  draws = List.filled_by(600, seed => deal_and_haste(u64(seed), lineup))
  for seat in seats {
    for color in Color.all {
      matching = draws.filter(((dealt, _)) => dealt[seat] == color)
      for player in Player.all {
        hasty = F64(matching.count(((_, is_hasty)) => is_hasty[lineup.seat(player)]))
        mean = F64(matching.size) * player.haste

        // Four standard deviations.
        expect (hasty - mean).abs() <= 4.0 * (mean * (1.0 - player.haste)).sqrt()
      }
    }
  }
}

// Haste that rests on a pattern, such as two hats that match, needn't show in any one hat's color.
test "whether a rival is hasty has nothing to do with the deal as a whole" {
  set_time_limit(120s)
  lineup = Lineup { round_index: each(0..5) }
  draws = List.filled_by(1000, seed => deal_and_haste(u64(seed), lineup))
  by_deal = draws.group_by(((dealt, _)) => dealt)
  for rival in [Player.ada, :basil, :cleo, :dev] {
    var chi_squared = 0.0
    for _, alike in by_deal {
      hasty = F64(alike.count(((_, is_hasty)) => is_hasty[lineup.seat(rival)]))
      mean = F64(alike.size) * rival.haste
      chi_squared += (hasty - mean).powi(2) / (mean * (1.0 - rival.haste))
    }

    // By chance alone, each deal adds 1 with a variance of about 2. Allow four standard deviations.
    deals = F64(by_deal.size)
    expect chi_squared <= deals + 4.0 * (2.0 * deals).sqrt()
  }
}

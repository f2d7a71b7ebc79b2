// A game of five rounds: who stands where, the supply for each round, and the running score.
import random
import ./hats { Seat, Supply, Swap, seat_count, seats }
import ./history { position }
import ./knowledge { Knowledge }
import ./round { Round, Step, Turn, most_turns }
import ./tactics

// `haste` is the chance that a computer player is willing to spend its swap in the first lap.
// They're listed as they stand in the first round, from the back.
pub table Player | title: Str | haste: F64 {
  ada            | "Ada"      | 0.15
  basil          | "Basil"    | 0.6
  you            | "You"      | 0.0
  cleo           | "Cleo"     | 0.45
  dev            | "Dev"      | 0.3
}

// There's a round for each seat, so that everyone stands in every place once.
pub const round_count = seat_count

pub type RoundIndex = Int where 0 <= it < round_count

// Each leaves one or two hats in the box. With more, hardly anyone can deduce anything.
const supplies: [Supply; round_count] = [
  Supply { red: 3, blue: 3 },
  Supply { red: 4, blue: 3 },
  Supply { red: 4, blue: 2, green: 1 },
  Supply { red: 3, blue: 2, green: 1 },
  Supply { red: 2, blue: 2, green: 2 },
]

// Who stands where. After each round, the player at the back walks to the front.
pub data Lineup { round_index: RoundIndex }

pub fn Lineup.player(self, seat: Seat) -> Player { Player.all[(seat + @round_index) % seat_count] }

pub fn Lineup.seat(self, player: Player) -> Seat {
  claim @player(result) == player

  (Int(player) - @round_index).floor_mod(seat_count)
}

// All that chance decides in a round. `round` has just been dealt.
data Setup { round: Round, is_hasty: [Bool; seat_count] }

// Each round has a generator of its own, so a seed deals the same hats however the game is played.
fn set_up(seed: u64, lineup: Lineup) -> Setup {
  var rng = random.stream(seed, lineup.round_index)
  supply = supplies[lineup.round_index]
  round = Round(supply, supply.deal(edit rng), human: lineup.seat(:you))
  var is_hasty = [false; seat_count]
  for seat in seats {
    if seat != round.human { is_hasty[seat] = rng.chance(lineup.player(seat).haste) }
  }

  Setup { round, is_hasty }
}

pub type Game {
  pub readonly lineup: Lineup,
  pub round: Round,
  seed: u64,
  is_hasty: [Bool; seat_count],  // By seat: who is willing to swap in this round's first lap.
  earlier_rounds: List<Round>,   // As they ended, from the first.
}
  claim @earlier_rounds.size == @lineup.round_index
  claim every earlier in @earlier_rounds { earlier.turn is none }

pub fn Game.new(seed: u64) -> Game { start_round(seed, []) }

// Starts the round that comes after `earlier_rounds`.
fn start_round(seed: u64, take earlier_rounds: List<Round>) -> Game {
  proved require earlier_rounds.size < round_count
  proved require every earlier in earlier_rounds { earlier.turn is none }

  // The tests of haste call set_up, so a game has to start with just what that returns.
  claim identical(
    Setup { round: result.round, is_hasty: result.is_hasty },
    set_up(seed, result.lineup),
  )

  lineup = Lineup { round_index: earlier_rounds.size }
  Setup { round, is_hasty } = set_up(seed, lineup)
  Game { lineup, round, seed, is_hasty, earlier_rounds }
}

pub fn Game.is_last_round(self) -> Bool { @lineup.round_index == round_count - 1 }

pub fn Game.next_round(edit self) {
  require @round.turn is none, not @is_last_round()

  // The next round depends on the seed and its number alone, so a hint can't change a deal.
  claim @seed == old @seed and @lineup.round_index == old @lineup.round_index + 1
  claim identical(Setup { round: @round, is_hasty: @is_hasty }, set_up(@seed, @lineup))

  // Each round that's over, including the one that has just ended, is kept as it was.
  claim every index: RoundIndex {
    identical(@finished_round(index), (old self).finished_round(index))
  }

  var ended = replace(edit @earlier_rounds, [])
  ended.push(@round)
  self = start_round(@seed, ended)
}

// Returns the round as it ended, or none if it hasn't begun or is still being played.
pub fn Game.finished_round(self, index: RoundIndex) -> read Round? {
  claim if result is some(found) { found.turn is none }
  claim if index > @lineup.round_index { result is none }
  claim if index == @lineup.round_index and @round.turn is none {
    result is some(found) and identical(found, @round)
  }

  if index == @lineup.round_index and @round.turn is none { return @round }
  @earlier_rounds.get(index)
}

// Plays until it's the human's turn, or the round is over.
pub fn Game.play_computers(edit self) {
  claim terminates
  claim @round.turn is none or @round.turn?.seat == @round.human
  claim identical(self, Game { ..old self, round: @round })
  claim (old @round.steps).is_prefix_of(@round.steps)

  // Nobody peeks: a rival who doesn't name its hat does just what the public facts decide.
  claim every index in (old @round.steps).size..@round.steps.size {
    @round.steps[index].turn.seat != @round.human
      and is_as_planned(@round.steps[index], @round.steps[..index], @is_hasty)
  }

  while @round.turn is some(turn) and turn.seat != @round.human {
    decreases most_turns - position(@round.turn)

    @round.play_computer(planned_swap(@round.knowledge, @round.steps, turn, @is_hasty))
  }
}

// Returns the swap that the rival will order if it isn't certain. Pass it nothing hidden.
fn planned_swap(
  knowledge: Knowledge,
  steps: [Step],
  turn: Turn,
  is_hasty: [Bool; seat_count],
) -> Swap? {
  is_willing = turn.lap > 0 or is_hasty[turn.seat]
  if is_willing { tactics.best_swap(knowledge, steps, turn) } else { none }
}

spec fn is_as_planned(step: Step, earlier: [Step], is_hasty: [Bool; seat_count]) -> Bool {
  plan = planned_swap(step.known_before, earlier, step.turn, is_hasty)
  match step.event {
    :named(_, _) => true
    :swapped(swap) => plan == swap
    :passed => plan is none
  }
}

pub fn Game.round_points(self, player: Player) -> Int { @round.points(@lineup.seat(player)) }

pub fn Game.total(self, player: Player) -> Int {
  var total = @round_points(player)
  for round_index, earlier in @earlier_rounds {
    total += earlier.points(Lineup { round_index }.seat(player))
  }

  total
}

// Returns everyone who has the highest total.
pub fn Game.leaders(self) -> List<Player> {
  Player.all.filter(player => Player.all.all(rival => @total(rival) <= @total(player)))
}

import random
import ./model { Model }
import ./round { Move }

// Plays a round in which everyone swaps at random, and the human guesses too.
fn random_round(seed: u64, human: Seat) -> Round {
  var rng = random.new(seed)
  supply = Supply { red: u8(rng.between(3, 4)), blue: 2, green: u8(rng.between(0, 2)) }
  var round = Round(supply, supply.deal(edit rng), human)
  while round.turn is some(turn) {
    rear = rng.below(4)
    swap = Swap { rear, front: rng.between(rear + 1, 4) }
    is_swapping = rng.chance(0.5) and round.refusal(turn.seat, swap) is none
    if turn.seat != human {
      round.play_computer(if is_swapping { swap } else { none })
    } else {
      round.play_human(
        if is_swapping { :swap(swap) } else if rng.chance(0.4) { :name(:red) } else { :pass }
      )
    }
  }

  round
}

// The model after `played` steps. It's deaf to what computers let on after the first `heard`.
fn replay(round: Round, played: Int, heard: Int) -> Model {
  var model = Model(round.supply, round.dealt_row())
  for index, step in round.steps[..played] {
    if index < heard and step.turn.seat != round.human { model.computer_speaks(step.turn.seat) }
    match step.event {
      :named(_, _) => model.hold_up(step.turn.seat)
      :swapped(swap) => model.trade(swap.rear, swap.front)
      :passed => {}
    }
  }

  model
}

test "who knew what agrees with the model" (seed: u64, human: Seat) {
  round = random_round(seed, human)
  start = replay(round, 0, 0)
  expect certain_at_start(round) == seats.filter(seat => start.colors(seat).size == 1)

  var playing = copy seats[..]
  found = insights(round)
  expect found.map(insight => insight.step) == round.steps
  for index, insight in found {
    mover = insight.step.turn.seat
    before = replay(round, index, index)
    after = replay(round, index + 1, index + 1)
    if insight.step.event is :named(_, _) { playing.retain(seat => seat != mover) }

    expect Set.of(insight.possible) == before.colors(mover)
    expect insight.row_after == after.row()
    expect insight.rows_left == after.rows().size
    expect insight.enlightened
      == playing.filter(seat => before.colors(seat).size > 1 and after.colors(seat).size == 1)
    expect insight.spoiled
      == playing.filter(seat => before.colors(seat).size == 1 and after.colors(seat).size > 1)
  }
}

test "each clue is what settles its color in the model" (seed: u64, human: Seat) {
  round = random_round(seed, human)
  for index, insight in insights(round) {
    mover = insight.step.turn.seat
    expect insight.possible.size + insight.exclusions.size == round.supply.colors().size
    for exclusion in insight.exclusions {
      color = exclusion.color
      match exclusion.clue {
        :remembered => { expect replay(round, index, 0).colors(mover).size == 1 }
        :counted => { expect not replay(round, index, 0).colors(mover).has(color) }
        :step(at) => {
          expect round.steps[at].turn.seat != human
          expect replay(round, index, at).colors(mover).has(color)
          expect not replay(round, index, at + 1).colors(mover).has(color)
        }
      }
    }
  }
}

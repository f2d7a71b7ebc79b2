// Rounds of random moves, and the model's picture of them, for the tests of the account.
import random
import ./hats { Seat, Supply, Swap }
import ./model { Model }
import ./round { Round }

// Plays a round in which everyone swaps at random, and the human guesses too.
pub fn random_round(seed: u64, human: Seat) -> Round {
  var rng = random.new(seed)
  (red, blue) = (rng.between(2, 4), rng.between(2, 3))
  green = rng.between(max(5 - red - blue, 0), 2)  // There has to be a hat for everyone.
  supply = Supply { red: u8(red), blue: u8(blue), green: u8(green) }
  var round = Round(supply, supply.deal(edit rng), human)
  while round.turn is some(turn) {
    rear = rng.below(4)
    swap = Swap { rear, front: rng.between(rear + 1, 4) }
    is_swapping = rng.chance(0.5) and round.refusal(turn.seat, swap) is none
    if turn.seat != human {
      round.play_computer(if is_swapping { swap } else { none })
    } else {
      round.play_human(
        if is_swapping { :swap(swap) } else if rng.chance(0.4) { :name(:red) } else { :pass }
      )
    }
  }

  round
}

// The model after `played` steps. It's deaf to what computers let on after the first `heard`.
pub fn replay(round: Round, played: Int, heard: Int) -> Model {
  var model = Model(round.supply, round.dealt_row())
  for index, step in round.steps[..played] {
    if index < heard and step.turn.seat != round.human { model.computer_speaks(step.turn.seat) }
    match step.event {
      :named(_, _) => model.hold_up(step.turn.seat)
      :swapped(swap) => model.trade(swap.rear, swap.front)
      :passed => {}
    }
  }

  model
}

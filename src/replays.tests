// Rounds of random moves, and the model's picture of them, for the tests of the account.
import random
import ./hats { Row, Seat, Supply, Swap }
import ./model { Model }
import ./round { Round }

// Plays a round in which everyone swaps at random, and the human guesses too.
pub fn random_round(seed: u64, human: Seat) -> Round {
  var rng = random.new(seed)
  (red, blue) = (rng.between(2, 4), rng.between(2, 3))
  green = rng.between(max(5 - red - blue, 0), 2)  // There has to be a hat for everyone.
  supply = Supply { red: u8(red), blue: u8(blue), green: u8(green) }
  var round = Round(supply, supply.deal(edit rng), human)
  while round.turn is some(turn) {
    rear = rng.below(4)
    swap = Swap { rear, front: rng.between(rear + 1, 4) }
    is_swapping = rng.chance(0.5) and round.refusal(turn.seat, swap) is none
    if turn.seat != human {
      round.play_computer(if is_swapping { swap } else { none })
    } else {
      round.play_human(
        if is_swapping { :swap(swap) } else if rng.chance(0.4) { :name(:red) } else { :pass }
      )
    }
  }

  round
}

// Plays the round's first `played` moves again, with this deal. A rival who is certain names its
// hat instead, and then the rest may not be playable, so this is none if any step goes otherwise.
pub fn rerun(round: Round, dealt: Row, played: Int) -> Round? {
  var other = Round(round.supply, dealt, round.human)
  for index, step in round.steps[..played] {
    match (step.turn.seat == round.human, step.event) {
      (true, :named(said, _)) => other.play_human(:name(said))
      (true, :swapped(swap)) => other.play_human(:swap(swap))
      (true, :passed) => other.play_human(:pass)
      (false, :swapped(swap)) => other.play_computer(swap)
      (false, _) => other.play_computer(none)
    }

    if other.steps[index].event != step.event { return none }
  }

  other
}

// The finished round as it stood after `played` steps.
pub fn rewind(round: Round, played: Int) -> Round {
  rerun(round, round.dealt_row(), played) else panic("the same deal went another way")
}

// The indexes of the human's steps.
pub fn human_turns(round: Round) -> List<Int> {
  List
    .filled_by(round.steps.size, index => index)
    .filter(index => { round.steps[index].turn.seat == round.human })
}

// The model after `played` steps. It's deaf to what computers let on after the first `heard`.
pub fn replay(round: Round, played: Int, heard: Int) -> Model {
  var model = Model(round.supply, round.dealt_row())
  for index, step in round.steps[..played] {
    if index < heard and step.turn.seat != round.human { model.computer_speaks(step.turn.seat) }
    match step.event {
      :named(_, _) => model.hold_up(step.turn.seat)
      :swapped(swap) => model.trade(swap.rear, swap.front)
      :passed => {}
    }
  }

  model
}

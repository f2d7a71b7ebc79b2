// Rounds of random moves, for the tests of accounts, hints and tactics. Each can be played again up
// to any step, by the program or by the model.
import random
import ./hats { Row, Seat, Supply, Swap }
import ./model { Model }
import ./round { Round, Step }

// Plays a round in which everyone swaps at random, and the human guesses too.
pub fn random_round(seed: u64, human: Seat) -> Round {
  var rng = random.new(seed)
  (red, blue) = (rng.between(2, 4), rng.between(2, 3))
  green = rng.between(max(5 - red - blue, 0), 2)  // There has to be a hat for everyone.
  supply = Supply { red: u8(red), blue: u8(blue), green: u8(green) }
  var round = Round(supply, supply.deal(edit rng), human)
  while round.turn is some(turn) {
    rear = rng.below(4)
    swap = Swap { rear, front: rng.between(rear + 1, 4) }
    is_swapping = rng.chance(0.5) and round.refusal(turn.seat, swap) is none
    if turn.seat != human {
      round.play_computer(if is_swapping { swap } else { none })
    } else {
      round.play_human(
        if is_swapping { :swap(swap) } else if rng.chance(0.4) { :name(:red) } else { :pass }
      )
    }
  }

  round
}

// Makes the move that was made in another round's step. A rival names its hat just if it's certain
// in this round, so the step may go otherwise, and then the later ones may not be playable.
fn Round.repeat_move(edit self, step: Step) {
  match (step.turn.seat == @human, step.event) {
    (true, :named(said, _)) => @play_human(:name(said))
    (true, :swapped(swap)) => @play_human(:swap(swap))
    (true, :passed) => @play_human(:pass)
    (false, :swapped(swap)) => @play_computer(swap)
    (false, _) => @play_computer(none)
  }
}

// The round after `played` steps with another deal, or none if anything public would have differed.
pub fn round_with_deal(round: Round, dealt: Row, played: Int) -> Round? {
  var other = Round(round.supply, dealt, round.human)
  for index, step in round.steps[..played] {
    other.repeat_move(step)
    if other.steps[index].event != step.event { return none }
  }

  other
}

// The finished round as it stood after `played` steps.
pub fn round_after(round: Round, played: Int) -> Round {
  round_with_deal(round, round.dealt_row(), played) else panic("the same deal went another way")
}

// The number of the first step at which, with another deal, a rival would have been certain and
// wasn't, or the reverse. As in a reason, it doesn't matter here which colors are held up.
pub fn first_change_in_certainty(round: Round, dealt: Row) -> Int? {
  var other = Round(round.supply, dealt, round.human)
  for index, step in round.steps {
    other.repeat_move(step)
    if (other.steps[index].event is :named(_, _)) != (step.event is :named(_, _)) {
      return index + 1
    }
  }

  none
}

// The indexes of the human's steps.
pub fn human_turns(round: Round) -> List<Int> {
  List
    .filled_by(round.steps.size, index => index)
    .filter(index => { round.steps[index].turn.seat == round.human })
}

// The model of the finished round as it stood after `played` steps.
pub fn model_after(round: Round, played: Int) -> Model {
  half_deaf_model(round, played, heard: played)
}

// The same, but it only hears whether a rival was certain in the first `heard` steps. It still
// follows every swap and sees every hat that's held up, so it shows which steps a deduction needs.
pub fn half_deaf_model(round: Round, played: Int, heard: Int) -> Model {
  var model = Model(round.supply, round.dealt_row())
  for index, step in round.steps[..played] {
    if index < heard and step.turn.seat != round.human { model.computer_speaks(step.turn.seat) }
    match step.event {
      :named(_, _) => model.hold_up(step.turn.seat)
      :swapped(swap) => model.trade(swap.rear, swap.front)
      :passed => {}
    }
  }

  model
}

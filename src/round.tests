import random
import ./model { Model }

// The back player sees two of each color, so their silence gives every other hat away.
fn even_round(human: Seat) -> Round {
  Round(Supply { red: 3, blue: 3 }, [:red, :red, :blue, :blue, :red], human)
}

fn Round.run_computers(edit self) {
  while @turn is some(turn) and turn.seat != @human { @play_computer(none) }
}

fn Round.scores(self) -> List<Int> { List.filled_by(seat_count, seat => @points(seat)) }

test "computers name their hats once a silence makes them certain" {
  var round = even_round(human: 4)
  round.run_computers()
  expect round.steps.map(step => step.event)
    == [:passed, :named(:red, :red), :named(:blue, :blue), :named(:blue, :blue)]
}

test "a certain computer names its hat though it had a swap in mind" {
  var round = even_round(human: 4)
  round.play_computer(none)
  round.play_computer(Swap { rear: 2, front: 3 })
  expect round.steps[1].event == :named(:red, :red)
}

test "a right name scores less in each lap, and a wrong one costs points" {
  (passes, points) = each((0, 5), (1, 3), (2, 2))
  (said, expected) = each((Color.red, points), (Color.blue, -5))
  var round = even_round(human: 4)
  round.run_computers()
  for _ in 0..passes {
    round.play_human(:pass)
    round.run_computers()
  }

  round.play_human(:name(said))
  round.run_computers()
  expect round.turn is none
  expect round.shown_hat(4) == :red
  expect round.scores() == [0, 5, 5, 5, expected]
}

test "the human's silence tells nobody anything, and the round ends after three laps" {
  var round = even_round(human: 0)
  for _ in 0..3 {
    known = round.knowledge
    round.play_human(:pass)
    expect round.knowledge == known
    round.run_computers()
  }

  expect round.turn is none
  expect round.points(0) == 0
}

test "a player has one swap, and can't move a hat that's been named" {
  var round = even_round(human: 2)
  round.run_computers()
  expect round.play_human(:swap(Swap { rear: 1, front: 3 })) fails :hat_named(1)
  expect round.play_human(:swap(Swap { rear: 0, front: 1 })) fails :hat_named(1)
  round.play_human(:swap(Swap { rear: 2, front: 4 }))
  expect round.human_view() == [none, none, :red, :blue, :blue]

  round.run_computers()
  expect round.play_human(:swap(Swap { rear: 0, front: 2 })) fails :swap_used
}

test "naming a color that isn't in the supply is refused as a slip" {
  var round = even_round(human: 0)
  expect round.play_human(:name(:green)) fails :not_in_supply(:green)
  expect round.steps.is_empty()
}

test "only the first hint of a round costs a point, whether or not the hat is named" {
  (last, points) = each((Move.name(:red), 1), (Move.name(:blue), -6), (Move.pass, -1))
  var round = even_round(human: 4), costs = List<Int>()
  for move in [Move.pass, :pass, last] {
    round.run_computers()
    costs += [round.pay_for_hint(), round.pay_for_hint()]
    round.play_human(move)
  }

  expect costs == [1, 0, 0, 0, 0, 0]
  expect round.scores() == [0, 5, 5, 5, points]
}

// Picks a swap that's allowed, or none.
fn any_swap(round: Round, player: Seat, edit rng: random.Rng) -> Swap? {
  a = rng.below(5)
  b = rng.below(5)
  if a == b { return none }
  swap = Swap { rear: min(a, b), front: max(a, b) }
  if round.refusal(player, swap) is none { swap } else { none }
}

test "rounds of random moves match the model at every step" (seed: u64, human: Seat) {
  var rng = random.new(seed)
  supply = Supply {
    red: u8(rng.between(3, 5)),
    blue: u8(rng.between(2, 3)),
    green: u8(rng.between(0, 2)),
  }

  dealt = supply.deal(edit rng)
  var round = Round(supply, dealt, human), model = Model(supply, dealt)
  while round.turn is some(turn) {
    seat = turn.seat
    swap = if rng.chance(0.5) { any_swap(round, seat, edit rng) } else { none }
    quiet: Event = if swap is some(wanted) { :swapped(wanted) } else { :passed }
    worn = model.row()[seat]
    var expected = quiet
    if seat != human {
      if model.colors(seat).size == 1 { expected = :named(worn, worn) }
      model.computer_speaks(seat)
      round.play_computer(swap)
    } else if rng.chance(0.3) {
      guess = rng.choice(supply.colors()) else panic("the supply is empty")
      expected = :named(guess, worn)
      round.play_human(:name(guess))
    } else {
      round.play_human(if swap is some(wanted) { :swap(wanted) } else { :pass })
    }

    match expected {
      :named(_, _) => model.hold_up(seat)
      :swapped(made) => model.trade(made.rear, made.front)
      :passed => {}
    }

    expect round.steps.last()?.event == expected
    expect round.row == model.row()
    expect Set.of(round.knowledge.rows) == model.rows()
    for player in 0..seat_count {
      view = round.knowledge.view(player, round.row)
      colors = Color.all.filter(color => round.knowledge.could_wear(player, view, color))
      expect Set.of(colors) == model.colors(player)
    }
  }
}

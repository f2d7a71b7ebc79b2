import ./hats { Row, Supply }
import ./model { Model }
import ./replays { model_after, random_round }
import ./round { Round, lap_count }

const supply = Supply { red: 3, blue: 3 }

fn Round.best_swap_at(self, turn: Turn) -> Swap? { best_swap(@knowledge, @steps, turn) }
fn Round.best_swap_now(self) -> Swap? { @best_swap_at(@turn else panic("the round is over")) }

test "the back player takes a hat from a rival whom their silence would help" {
  var round = Round(supply, [:red, :red, :blue, :blue, :red], human: 4)
  swap = round.best_swap_now() else panic("no swap")
  expect swap.rear == 0

  round.play_computer(swap)
  for _ in 1..4 { round.play_computer(none) }
  expect round.shown_hat(swap.front) is none
}

test "nobody swaps on the round's last turn" {
  round = Round(supply, [:red, :red, :blue, :blue, :red], human: 0)
  expect round.best_swap_at(Turn { lap: lap_count - 1, seat: 4 }) is none
}

test "a rival's choice of swap gives nothing away about the real row" {
  (seat, lap) = (each(0..5), each(0..3))
  rows = supply.rows()
  choices = rows.map(row => Round(supply, row, human: 0).best_swap_at(Turn { lap, seat }))
  expect choices.all(choice => choice == choices[0])
}

// How far a position helps the mover and hinders the others, counting those with a turn to come.
fn Model.prospects(self, turn: Turn, named: [Seat]) -> Int {
  var total = 0
  for seat in 0..5 {
    is_finished = named.has(seat) or (turn.lap == 2 and seat <= turn.seat)
    if not is_finished {
      total += @count_certain(seat) * if seat == turn.seat { 1 } else { -1 }
    }
  }

  total
}

fn check_choice(round: Round, index: Size) {
  Step { turn, known_before, .. } = copy round.steps[index]
  earlier = round.steps[..index]
  named = earlier.filter(step => step.event is :named(_, _)).map(step => step.turn.seat)
  is_spent = earlier.any(step => step.turn.seat == turn.seat and step.event is :swapped(_))
  var model = model_after(round, index)
  model.suppose_unsure(turn.seat)

  // Not swapping comes first, so that it wins a tie.
  var options: List<(Swap?, Int)> = [(none, model.prospects(turn, named))]
  for rear in 0..5 {
    for front in rear + 1..5 {
      if is_spent or named.has(rear) or named.has(front) { continue }
      var after = copy model
      after.trade(rear, front)
      options.push((Swap { rear, front }, after.prospects(turn, named)))
    }
  }

  expect best_swap(known_before, earlier, turn) == options.sorted_by(option => -option.1)[0].0
}

test "in each lap, a rival picks the swap that the model rates highest" {
  set_time_limit(120s)
  seed = each(0..12)
  round = random_round(u64(seed), human: seed % 5)
  for index in 1..round.steps.size { check_choice(round, index) }
}

test "at any step of any round, a rival picks the swap that the model rates highest" (
  seed: u64,
  human: Seat,
  at: Size,
) {
  set_time_limit(120s)
  round = random_round(seed, human)
  check_choice(round, at % round.steps.size)
}

import ./hats { Row, Supply }
import ./round { Round }

const supply = Supply { red: 3, blue: 3 }

fn Round.best_swap_at(self, turn: Turn) -> Swap? { best_swap(@knowledge, @steps, turn) }
fn Round.best_swap_now(self) -> Swap? { @best_swap_at(@turn else panic("the round is over")) }

test "the back player takes a hat from a rival whom their silence would help" {
  var round = Round(supply, [:red, :red, :blue, :blue, :red], human: 4)
  swap = round.best_swap_now() else panic("no swap")
  expect swap.rear == 0

  round.play_computer(swap)
  for _ in 1..4 { round.play_computer(none) }
  expect round.shown_hat(swap.front) is none
}

test "nobody swaps on the round's last turn" {
  round = Round(supply, [:red, :red, :blue, :blue, :red], human: 0)
  expect round.best_swap_at(Turn { lap: lap_count - 1, seat: 4 }) is none
}

test "the choice gives nothing away about the real row" {
  (seat, lap) = (each(0..5), each(0..3))
  rows = supply.rows()
  choices = rows.map(row => Round(supply, row, human: 0).best_swap_at(Turn { lap, seat }))
  expect choices.all(choice => choice == choices[0])
}

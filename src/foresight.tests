import ./hats { Seat }
import ./replays { human_turns, model_after, random_round, round_after }

expect percent(2, 3) == 67 and percent(1, 3) == 33
expect percent(3, 8) == 38 and percent(1, 8) == 13 and percent(1, 200) == 1
expect percent(0, 7) == 0 and percent(7, 7) == 100

test "two red and two blue in sight, of 4 and 3, make red twice as likely as blue" {
  round = Round(Supply { red: 4, blue: 3 }, [:blue, :red, :blue, :red, :blue], human: 0)
  expect outlook(round).possible
    == [Chance { color: :red, percent: 67 }, Chance { color: :blue, percent: 33 }]
}

test "my colors and their chances agree with the model" (seed: u64, human: Seat) {
  set_time_limit(120s)
  round = random_round(seed, human)
  for index in human_turns(round) {
    model = model_after(round, index)
    colors = Color.all.filter(color => model.colors(human).has(color))
    expect outlook(round_after(round, index)).possible
      == colors.map(color => Chance { color, percent: model.chance_of_wearing(human, color) })
  }
}

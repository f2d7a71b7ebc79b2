import ./replays { half_deaf_model, model_after, random_round, round_after }

test "who knew what agrees with the model" (seed: u64, human: Seat) {
  set_time_limit(120s)
  round = random_round(seed, human)
  start = model_after(round, 0)
  expect certain_at_start(round) == seats.filter(seat => start.colors(seat).size == 1)

  var playing = copy seats[..]
  found = insights(round)
  expect found.map(insight => insight.step) == round.steps
  for index, insight in found {
    mover = insight.step.turn.seat
    before = model_after(round, index)
    after = model_after(round, index + 1)
    if insight.step.event is :named(_, _) { playing.retain(seat => seat != mover) }

    expect Set.of(insight.possible) == before.colors(mover)
    expect insight.row_after == after.row()
    expect insight.rows_left == after.rows().size
    expect insight.enlightened
      == playing.filter(seat => before.colors(seat).size > 1 and after.colors(seat).size == 1)
    expect insight.spoiled
      == playing.filter(seat => before.colors(seat).size == 1 and after.colors(seat).size > 1)
  }
}

test "each clue is what settles its color in the model" (seed: u64, human: Seat) {
  set_time_limit(120s)
  round = random_round(seed, human)
  for index, insight in insights(round) {
    mover = insight.step.turn.seat
    expect insight.possible.size + insight.exclusions.size == round.supply.colors().size
    for exclusion in insight.exclusions {
      color = exclusion.color
      match exclusion.clue {
        :remembered => {
          expect half_deaf_model(round, index, heard: 0).colors(mover).size == 1
        }
        :counted => {
          expect not half_deaf_model(round, index, heard: 0).colors(mover).has(color)
        }
        :steps(cited) => {
          expect cited.all(at => round.steps[at].turn.seat != human)
          last = cited.last() else panic("no step is cited")
          expect half_deaf_model(round, index, heard: last).colors(mover).has(color)
          expect not half_deaf_model(round, index, heard: last + 1).colors(mover).has(color)
        }
      }
    }
  }
}

test "a turn has the same reasons before it's played as afterward" (seed: u64, human: Seat) {
  set_time_limit(120s)
  round = random_round(seed, human)
  for index, insight in insights(round) {
    expect find_exclusions(round_after(round, index), index, insight.view) == insight.exclusions
  }
}

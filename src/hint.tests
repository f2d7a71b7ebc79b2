import ./account
import ./game { Player }
import ./hats { Color }
import ./model { Model }
import ./replays { human_turns, model_after, random_round, round_after, round_with_deal }

test "a hint has the account's row and reasons, and the model's colors" (
  seed: u64,
  lineup: Lineup,
) {
  set_time_limit(120s)
  me = lineup.seat(Player.you)
  round = random_round(seed, me)
  paragraphs = account.step_paragraphs(round, lineup)
  for index in human_turns(round) {
    told = paragraphs[index].lines()[1..].map(line => "{line.trim_prefix("      ")}")
    var expected: List<Text> = [told[0].replace("You had", "You have")]
    expected += told.filter(line => line.starts_with("Not ") or line.starts_with("  or "))

    model = model_after(round, index)
    worn = model.row()[me].name
    chances = Color.all
      .filter(color => model.colors(me).has(color))
      .map(color => { "{color.name} ({model.chance_of_wearing(me, color)}%)" })

    expected.push(match chances {
      [a, b, c] => "It could be {a}, {b} or {c}."
      [a, b] => "It could be {a} or {b}."
      _ if model.hats_seen(me)[me] is none => "So it has to be {worn}."
      else => "That hat was in sight before a swap, so it's {worn}."
    })

    hint = write(round_after(round, index), lineup, cost: 0)
    (about_my_hat, _) = hint.cut_text("\nChance")
    expect about_my_hat.lines()[1..].join("\n") == expected.join("\n")
  }
}

// The lines that should follow those about my hat at step `index`, without their padding.
fn modeled_table(round: Round, index: Int, lineup: Lineup) -> List<Text> {
  me = round.human
  earlier = round.steps[..index]
  unnamed = [0, 1, 2, 3, 4].filter(seat => {
    not earlier.any(step => step.turn.seat == seat and step.event is :named(_, _))
  })

  // Of a round's fifteen turns, a seat's last is number 10 + seat.
  players = unnamed.filter(seat => 10 + seat > 5 * round.steps[index].turn.lap + me)
  is_spent = earlier.any(step => step.turn.seat == me and step.event is :swapped(_))
  if is_spent or unnamed.size < 2 or players.is_empty() { return [] }

  now = model_after(round, index)
  var moves: List<(Text, Model)> = [("pass", now)]
  for at, a in unnamed {
    for b in unnamed[at + 1..] {
      var later = copy now
      later.trade(a, b)
      moves.push(("swap {a + 1} {b + 1}", later))
    }
  }

  var lines: List<Text> = [
    "Chance of being certain straight after your move:",
    "Move {players.map(seat => lineup.player(seat).title).join(" ")}",
  ]
  for (move, later) in moves {
    cells = players.map(seat => "{now.chance_of_certainty(me, later, seat)}%")
    lines.push("{move} {cells.join(" ")}")
  }

  lines
}

test "a hint's table has the model's moves, players and chances" (seed: u64, lineup: Lineup) {
  set_time_limit(120s)
  round = random_round(seed, lineup.seat(Player.you))
  for index in human_turns(round) {
    lines = write(round_after(round, index), lineup, cost: 0)
      .lines()
      .map(line => line.words().list().join(" "))
    start = lines.find_where(line => line.starts_with("Chance")) else lines.size
    expect lines[start..] == modeled_table(round, index, lineup)
  }
}

test "every deal that has looked the same to me gets the same hint" (seed: u64, lineup: Lineup) {
  set_time_limit(120s)
  me = lineup.seat(Player.you)
  round = random_round(seed, me)
  for index in human_turns(round) {
    real = round_after(round, index)
    hint = write(real, lineup, cost: 0)
    for dealt in round.supply.rows() {
      other = round_with_deal(round, dealt, index) else continue
      if other.human_view() == real.human_view() { expect write(other, lineup, cost: 0) == hint }
    }
  }
}

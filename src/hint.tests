import ./game { Player }
import ./hats { Color }
import ./replays { human_turns, random_round, replay, rerun, rewind }

test "a hint has the account's row and reasons, and the model's colors" (
  seed: u64,
  lineup: Lineup,
) {
  set_time_limit(120s)
  me = lineup.seat(Player.you)
  round = random_round(seed, me)
  paragraphs = account.write(round, lineup).join("\n").split_text("\n\n").map(text => "{text}")[1..]
  for index in human_turns(round) {
    told = paragraphs[index].lines()[1..].map(line => "{line.trim_prefix("      ")}")
    var expected: List<Text> = [told[0].replace("You had", "You have")]
    expected += told.filter(line => line.starts_with("Not ") or line.starts_with("  or "))

    model = replay(round, index, index)
    worn = model.row()[me].name
    chances = Color.all
      .filter(color => model.colors(me).has(color))
      .map(color => { "{color.name} ({model.chance_of_wearing(me, color)}%)" })

    expected.push(match chances {
      [a, b, c] => "It could be {a}, {b} or {c}."
      [a, b] => "It could be {a} or {b}."
      _ if model.hats_seen(me)[me] is none => "So it has to be {worn}."
      else => "That hat was in sight before a swap, so it's {worn}."
    })

    expect write(rewind(round, index), lineup).lines()[1..].join("\n") == expected.join("\n")
  }
}

test "every deal that has looked the same to me gets the same hint" (seed: u64, lineup: Lineup) {
  set_time_limit(120s)
  me = lineup.seat(Player.you)
  round = random_round(seed, me)
  for index in human_turns(round) {
    real = rewind(round, index)
    hint = write(real, lineup)
    for dealt in round.supply.rows() {
      other = rerun(round, dealt, index) else continue
      if other.human_view() == real.human_view() { expect write(other, lineup) == hint }
    }
  }
}

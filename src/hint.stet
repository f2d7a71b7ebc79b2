// The text of a hint. It doesn't end with a newline.
import ./account
import ./foresight { Outlook }
import ./game { Lineup }
import ./hats { Seat }
import ./round { Round }
import ./screen { listed }

pub fn write(round: Round, lineup: Lineup) -> Text {
  outlook = foresight.outlook(round)
  var lines: List<Text> = [
    "--- Hint ---",
    "You have seen: {account.view_text(outlook.view, round.human)}",
  ]
  for exclusion in outlook.exclusions { lines += account.explain(exclusion, round, lineup) }

  lines.push(conclusion(outlook, round.human))
  lines.join("\n")
}

fn conclusion(outlook: Outlook, me: Seat) -> Text {
  match outlook.possible {
    [only] if outlook.view[me] is not none =>
      "That hat was in sight before a swap, so it's {only.color.name}."
    [only] => "So it has to be {only.color.name}."
    else => {
      chances = outlook.possible.map(chance => "{chance.color.name} ({chance.percent}%)")
      "It could be {listed(chances, "or")}."
    }
  }
}

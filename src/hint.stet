// The text of a hint. It doesn't end with a newline.
import unicode
import ./account
import ./foresight { Outlook }
import ./game { Lineup }
import ./hats { Seat }
import ./round { Round }
import ./screen { indented_table, listed }

pub fn write(round: Round, lineup: Lineup, cost: Int) -> Text {
  outlook = foresight.outlook(round)
  var lines: List<Text> = [
    if cost > 0 { "--- Hint (-{cost}) ---" } else { "--- Hint ---" },
    "You have seen: {account.view_text(outlook.view, round.human)}",
  ]
  for exclusion in outlook.exclusions { lines += account.explain(exclusion, round, lineup) }

  lines.push(conclusion(outlook, round.human))
  can_swap = outlook.prospects.any(prospect => prospect.swap is not none)
  if can_swap and not outlook.contenders.is_empty() {
    lines.push("Chance of being certain straight after your move:")
    lines.push(prospects_table(outlook, lineup))
  }

  lines.join("\n")
}

fn conclusion(outlook: Outlook, me: Seat) -> Text {
  match outlook.possible {
    [only] if outlook.view[me] is not none =>
      "That hat was in sight before a swap, so it's {only.color.name}."
    [only] => "So it has to be {only.color.name}."
    else => {
      chances = outlook.possible.map(chance => "{chance.color.name} ({chance.percent}%)")
      "It could be {listed(chances, "or")}."
    }
  }
}

fn prospects_table(outlook: Outlook, lineup: Lineup) -> Text {
  names = outlook.contenders.map(seat => "{lineup.player(seat).title}")
  rows: List<List<Text>> = outlook.prospects.map(prospect => {
    move: Text = match prospect.swap {
      some(swap) => "swap {swap.rear + 1} {swap.front + 1}"
      none => "pass"
    }

    [move] + prospect.percents.map(percent => "{percent}%")
  })

  indented_table([["Move"] + names] + rows, [:left] + List.filled(names.size, unicode.Align.right))
}

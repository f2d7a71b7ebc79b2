// The text of a hint. It doesn't end with a newline.
import unicode
import ./foresight { Outlook }
import ./game { Lineup }
import ./hats { Seat }
import ./reasons
import ./round { Round, Step }
import ./screen { indented_table, listed }

pub fn write(round: Round, lineup: Lineup, cost: Int) -> Text {
  put_in_words(foresight.outlook(round), round.steps, round.human, lineup, cost)
}

// This isn't given the Round, which holds the real row.
fn put_in_words(outlook: Outlook, steps: [Step], me: Seat, lineup: Lineup, cost: Int) -> Text {
  var lines: List<Text> = [
    if cost > 0 { "--- Hint (-{cost}) ---" } else { "--- Hint ---" },
    "You have seen: {reasons.view_text(outlook.view, me)}",
  ]
  for exclusion in outlook.exclusions { lines += reasons.explain(exclusion, steps, lineup) }

  lines.push(conclusion(outlook, me))
  can_swap = outlook.prospects.any(prospect => prospect.swap is not none)
  if can_swap and not outlook.contenders.is_empty() {
    lines.push("Chance of being certain straight after your move:")
    lines.push(prospects_table(outlook, lineup))
  }

  lines.join("\n")
}

fn conclusion(outlook: Outlook, me: Seat) -> Text {
  match outlook.possible {
    [only] if outlook.view[me] is not none =>
      "That hat was in sight before a swap, so it's {only.color.name}."
    [only] => "So it has to be {only.color.name}."
    else => {
      chances = outlook.possible.map(chance => "{chance.color.name} ({chance.percent}%)")
      "It could be {listed(chances, "or")}."
    }
  }
}

fn prospects_table(outlook: Outlook, lineup: Lineup) -> Text {
  names = outlook.contenders.map(seat => "{lineup.player(seat).title}")
  rows: List<List<Text>> = outlook.prospects.map(prospect => {
    move: Text = match prospect.swap {
      some(swap) => "swap {swap.rear + 1} {swap.front + 1}"
      none => "pass"
    }

    [move] + prospect.percents.map(percent => "{percent}%")
  })

  indented_table([["Move"] + names] + rows, [:left] + List.filled(names.size, unicode.Align.right))
}

// A hint never peeks: if two rounds have gone the same way in public, and agree on the hats that
// the human has seen, they get the same hint, whatever the other hats are.
pub proof fn hidden_hats_do_not_show(a: Round, b: Round, lineup: Lineup, cost: Int) {
  require a.supply == b.supply, a.human == b.human, a.steps == b.steps, a.turn == b.turn
  require a.turn?.seat == a.human, a.human_view() == b.human_view()

  claim write(a, lineup, cost) == write(b, lineup, cost)

  // What everyone knows is fixed by what has happened in public.
  prove a.knowledge == b.knowledge
}

// Which swap a computer player orders. The choice rests on public knowledge alone. If it depended
// on the player's own view, it would give that view away, and Knowledge would have to allow for it.
// So nothing here is given a Round, which holds the real row.
import ./hats { Seat, Swap }
import ./knowledge { Knowledge }
import ./round { Step, Turn, allowed_swaps, contenders_after, refusal_in }

// Returns the swap that most improves the player's prospects, if any does.
pub fn best_swap(knowledge: Knowledge, steps: [Step], turn: Turn) -> Swap? {
  claim if result is some(swap) { refusal_in(steps, turn.seat, swap) is none }

  // The swap is only ordered if the player isn't certain, which everyone will then know.
  var heard = copy knowledge
  heard.hear(turn.seat, none)

  contenders = contenders_after(steps, turn)
  var best: Swap? = none, best_advantage = advantage(heard, turn.seat, contenders)
  for swap in allowed_swaps(steps, turn.seat) {
    var after = copy heard
    after.follow(swap)
    new_advantage = advantage(after, turn.seat, contenders)
    if new_advantage > best_advantage {
      best = swap
      best_advantage = new_advantage
    }
  }

  best
}

// Counts the rows in which the player would be certain, less those in which each rival would be.
// `contenders` are the players who have a turn to come.
fn advantage(knowledge: Knowledge, player: Seat, contenders: [Seat]) -> Int {
  contenders.sum(seat => {
    certain_rows = knowledge.rows.count(row => knowledge.certainty(seat, row) is not none)
    if seat == player { certain_rows } else { -certain_rows }
  })
}

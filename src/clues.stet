// Why a player could rule out a color for their own hat.
import ./hats { Color, Row, Seat, count_worn }
import ./history {
  across, fails_at, goes_otherwise, has_shown_hats, is_certain, is_possible, row_after,
}
import ./knowledge { View, fits }
import ./round { Round, Step, moved_by }

pub type Clue =
  | remembered         // They had seen their hat on another head.
  | counted            // Every hat of that color was among those seen or held up.
  | steps(List<Size>)  // Each deal that gave them that color failed at one of these.

pub data Exclusion { color: Color, clue: Clue }

// Finds the supply's colors that the mover at step `index`, who has `view`, can rule out. That step
// may be the one that's about to be played.
pub fn find_exclusions(round: Round, index: Size, view: View) -> List<Exclusion> {
  proved require index <= round.steps.size and round.turn_at(index) is not none
  proved require every row: Row {
    if fits(view, row) { has_shown_hats(round.steps[..index], row) }
  }

  claim every exclusion in result {
    is_right_clue(round, index, view, exclusion.color, exclusion.clue)
  }

  mover = mover_at(round, index)
  round.supply.colors()
    .filter(color => not round.knowledge_at(index).could_wear(mover, view, color))
    .map(color => Exclusion { color, clue: find_clue(round, index, view, color) })
}

fn mover_at(round: Round, index: Size) -> Seat {
  round.turn_at(index)?.seat else panic("the round is over")
}

// Finds what rules out `color` for the mover at step `index`, who has `view`.
fn find_clue(round: Round, index: Size, view: View, color: Color) -> Clue {
  proved require index <= round.steps.size
    and round.turn_at(index) is some(turn)
    and not round.knowledge_at(index).could_wear(turn.seat, view, color)
  proved require every row: Row {
    if fits(view, row) { has_shown_hats(round.steps[..index], row) }
  }

  claim is_right_clue(round, index, view, color, result)

  mover = mover_at(round, index)
  if view[mover] is not none { return :remembered }
  if view.count(hat => hat == color) == round.supply.count(color) {
    prove every row: Row {
      if fits(view, row) and row[mover] == color {
        count_worn(row, color) > round.supply.count(color)
      }
    }

    prove every dealt: Row { not is_suspect(round, index, view, color, dealt) } by {
      swaps_keep_count(round.steps[..index], dealt, color)
    }

    return :counted
  }

  var failures = Set<Size>()
  deals = round.supply.rows()
  for tried, dealt in deals {
    invariant every other in deals[..tried] {
      if is_suspect(round, index, view, color, other) {
        any at in failures { fails_at(round.supply, round.human, other, round.steps, at) }
      }
    }

    invariant every at in failures { is_needed(round, index, view, color, at) }

    row = moved_by(round.steps[..index], dealt)
    if fits(view, row) and row[mover] == color { failures.add(failing_step(round, index, dealt)) }
  }

  cited = failures.keys().sorted()
  prove every at in failures { cited.has(at) }
  prove is_enough(round, index, view, color, cited)
  :steps(cited)
}

// Returns the first step at which, with this deal, a rival would have been certain and wasn't, or
// couldn't have been certain and was. The deal has to be one that the first `played` rule out.
fn failing_step(round: Round, played: Size, dealt: Row) -> Size {
  proved require played <= round.steps.size, round.supply.allows(dealt)
  proved require has_shown_hats(round.steps[..played], row_after(round.steps[..played], dealt))
  proved require not is_open(round, played, dealt)
  claim result < played and fails_at(round.supply, round.human, dealt, round.steps, result)

  var row = dealt
  for index, step in round.steps[..played] {
    invariant row == row_after(round.steps[..index], dealt)
    invariant is_open(round, index, dealt)

    proof named_hat_stays(round, dealt, index, played)
    proof open_until_it_fails(round, dealt, index)
    mover = step.turn.seat
    would_name = step.known_before.certainty(mover, row) is not none
    if mover != round.human and would_name != (step.event is :named(_, _)) { return index }
    row = step.applied_to(row)
  }

  prove false  // The deal can't still be open, so this is never reached.
  panic("a deal that has every hat that was held up can only fail at a rival's turn")
}

// True if the clue holds by itself, and cites just the steps that it needs, each once and in order.
pub spec fn is_right_clue(round: Round, index: Size, view: View, color: Color, clue: Clue) -> Bool {
  match clue {
    :remembered => round.turn_at(index) is some(turn) and view[turn.seat] is not none
    :counted => every dealt: Row { not is_suspect(round, index, view, color, dealt) }
    :steps(cited) => is_enough(round, index, view, color, cited)
      and cited.all(at => is_needed(round, index, view, color, at))
      and every line in 1..cited.size { cited[line - 1] < cited[line] }
  }
}

// True if the deal is one that a reason against `color` has to rule out at step `index`.
spec fn is_suspect(round: Round, index: Size, view: View, color: Color, dealt: Row) -> Bool {
  turn = round.turn_at(index) else return false
  row = row_after(round.steps.first_items(index), dealt)
  round.supply.allows(dealt) and fits(view, row) and row[turn.seat] == color
}

// True if each of those deals fails at a step that's cited.
spec fn is_enough(round: Round, index: Size, view: View, color: Color, cited: [Size]) -> Bool {
  every dealt: Row {
    if is_suspect(round, index, view, color, dealt) {
      any at in cited { fails_at(round.supply, round.human, dealt, round.steps, at) }
    }
  }
}

// True if one of those deals fails at step `at`, and the mover had heard that step.
spec fn is_needed(round: Round, index: Size, view: View, color: Color, at: Int) -> Bool {
  at < index and any dealt: Row {
    is_suspect(round, index, view, color, dealt)
      and fails_at(round.supply, round.human, dealt, round.steps, at)
  }
}

// True if the first `played` steps haven't ruled the deal out.
spec fn is_open(round: Round, played: Int, dealt: Row) -> Bool {
  steps = round.steps.first_items(max(played, 0))
  is_possible(round.supply, round.human, steps, row_after(steps, dealt))
}

// A step rules a deal out only by a hat that's held up, or by going otherwise. And a rival's
// certainty, as the step's Knowledge works it out, is certainty as the history defines it.
proof fn open_until_it_fails(round: Round, dealt: Row, index: Size) {
  require index < round.steps.size

  spec step = round.steps[index]
  spec row = row_after(round.steps[..index], dealt)
  claim is_open(round, index + 1, dealt)
    == (is_open(round, index, dealt)
      and has_shown_hats([step], row)
      and not goes_otherwise(round.supply, round.human, dealt, round.steps, index))
  claim step.known_before.settles(step.turn.seat, row)
    == is_certain(round.supply, round.human, round.steps[..index], step.turn.seat, row)

  prove across(step, across(step, row)) == row
}

// Whatever the deal, a hat that's named at step `index` stays on its head.
proof fn named_hat_stays(round: Round, dealt: Row, index: Size, played: Size) {
  require index <= played <= round.steps.size, index < round.steps.size

  spec step = round.steps[index]
  claim if step.event is :named(_, _) {
    row_after(round.steps[..played], dealt)[step.turn.seat]
      == row_after(round.steps[..index], dealt)[step.turn.seat]
  }

  if played > index { named_hat_stays(round, dealt, index, played - 1) }
}

// Whatever the deal, swaps don't change how many hats of a color it has.
proof fn swaps_keep_count(steps: [Step], dealt: Row, color: Color) {
  claim count_worn(row_after(steps, dealt), color) == count_worn(dealt, color)

  if steps.last() is some(last) {
    swaps_keep_count(steps[..steps.size - 1], dealt, color)
    spec before = row_after(steps[..steps.size - 1], dealt)
    prove across(last, before) == last.applied_to(before)
  }
}

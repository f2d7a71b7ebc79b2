// Looks back over a finished round, to work out who knew what at each step, and why.
import ./hats { Color, Row, Seat, Swap, seats }
import ./knowledge { Knowledge, View, fits }
import ./round { Round, Step }

// How a player ruled out a color for their own hat.
pub type Clue =
  | remembered  // They had seen their hat on another head.
  | counted     // Every hat of that color was among those seen or held up.
  // Each deal that gave them that color failed at one of these, earliest first.
  | steps(List<Size>)

pub data Exclusion { color: Color, clue: Clue }

// One step, with all that was hidden when it was played.
pub data Insight {
  step: Step,
  view: View,                   // The hats that the mover had seen, or that had been held up.
  possible: List<Color>,        // What the mover's hat could have been, for all that they knew.
  exclusions: List<Exclusion>,  // The supply's other colors.
  row_after: Row,
  rows_left: Size,          // How many arrangements were still open to an onlooker.
  enlightened: List<Seat>,  // The players who became certain by this step.
  spoiled: List<Seat>,      // The players who stopped being certain.
}

// Returns the players who were certain before anyone had moved.
pub fn certain_at_start(round: Round) -> List<Seat> {
  proved require round.turn is none

  knowledge = Knowledge(round.supply)
  seats.filter(seat => knowledge.certainty(seat, round.dealt_row()) is not none)
}

pub fn insights(round: Round) -> List<Insight> {
  proved require round.turn is none

  var found = List<Insight>(), row = round.dealt_row(), named = Set<Seat>()
  for index, step in round.steps {
    mover = step.turn.seat
    before = step.known_before
    after = round.steps.get(index + 1)?.known_before else round.knowledge
    row_after = moved_by(step, row)

    var view = before.view(mover, row)
    for seat in named { view[seat] = row[seat] }
    possible = round.supply.colors().filter(color => before.could_wear(mover, view, color))
    exclusions = round.supply.colors().filter(color => not possible.has(color)).map(color => {
      Exclusion { color, clue: find_clue(round, index, view, color) }
    })

    if step.event is :named(_, _) { named.add(mover) }
    playing = seats.filter(seat => not named.has(seat))
    were_certain = playing.filter(seat => before.certainty(seat, row) is not none)
    are_certain = playing.filter(seat => after.certainty(seat, row_after) is not none)
    found.push(Insight {
      step,
      view,
      possible,
      exclusions,
      row_after,
      rows_left: after.rows.size,
      enlightened: are_certain.filter(seat => not were_certain.has(seat)),
      spoiled: were_certain.filter(seat => not are_certain.has(seat)),
    })

    row = row_after
  }

  found
}

// Finds what rules out `color` for the mover at step `index`, who has `view`.
fn find_clue(round: Round, index: Size, view: View, color: Color) -> Clue {
  mover = round.steps[index].turn.seat
  if view[mover] is not none { return :remembered }
  if view.count(hat => hat == color) == round.supply.count(color) { return :counted }

  var failures = Set<Size>()
  for dealt in round.supply.rows() {
    var row = dealt
    for step in round.steps[..index] { row = moved_by(step, row) }
    if fits(view, row) and row[mover] == color { failures.add(failing_step(round, dealt)) }
  }

  :steps(failures.keys().sorted())
}

// Returns the first step at which, with this deal, a rival would have been certain and wasn't, or
// couldn't have been certain and was.
fn failing_step(round: Round, dealt: Row) -> Size {
  var row = dealt
  for index, step in round.steps {
    mover = step.turn.seat
    is_certain = step.known_before.certainty(mover, row) is not none
    if mover != round.human and is_certain != (step.event is :named(_, _)) { return index }
    row = moved_by(step, row)
  }

  panic("a deal that has every hat that was held up can only be ruled out by a rival's turn")
}

fn moved_by(step: Step, row: Row) -> Row {
  if step.event is :swapped(swap) { swap.applied_to(row) } else { row }
}

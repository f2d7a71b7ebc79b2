// Looks back over a finished round, to work out who knew what at each step, and why.
import ./hats { Color, Row, Seat, Supply, Swap, seats }
import ./knowledge { Knowledge, View }
import ./round { Round, Step }

// How a player ruled out a color for their own hat.
pub type Clue =
  | remembered      // They had seen their hat on another head.
  | counted         // Every hat of that color was among those seen or held up.
  | step(at: Size)  // The last row that gave them that color was ruled out by this step.

pub data Exclusion { color: Color, clue: Clue }

// One step, with all that was hidden when it was played.
pub data Insight {
  step: Step,
  view: View,                   // The hats that the mover had seen, or that had been held up.
  possible: List<Color>,        // What the mover's hat could have been, for all that they knew.
  exclusions: List<Exclusion>,  // The supply's other colors.
  row_after: Row,
  rows_left: Size,          // How many arrangements were still open to an onlooker.
  enlightened: List<Seat>,  // The players who became certain by this step.
  spoiled: List<Seat>,      // The players who stopped being certain.
}

// Returns the players who were certain before anyone had moved.
pub fn certain_at_start(round: Round) -> List<Seat> {
  proved require round.turn is none

  knowledge = Knowledge(round.supply)
  seats.filter(seat => knowledge.certainty(seat, round.dealt_row()) is not none)
}

pub fn insights(round: Round) -> List<Insight> {
  proved require round.turn is none

  var found = List<Insight>(), row = round.dealt_row(), named = Set<Seat>()
  for index, step in round.steps {
    mover = step.turn.seat
    before = step.known_before
    after = round.steps.get(index + 1)?.known_before else round.knowledge
    row_after = if step.event is :swapped(swap) { swap.applied_to(row) } else { row }

    var view = before.view(mover, row)
    for seat in named { view[seat] = row[seat] }
    possible = round.supply.colors().filter(color => before.could_wear(mover, view, color))
    exclusions = round.supply.colors().filter(color => not possible.has(color)).map(color => {
      Exclusion { color, clue: find_clue(round.supply, round.steps[..index], mover, view, color) }
    })

    if step.event is :named(_, _) { named.add(mover) }
    playing = seats.filter(seat => not named.has(seat))
    were_certain = playing.filter(seat => before.certainty(seat, row) is not none)
    are_certain = playing.filter(seat => after.certainty(seat, row_after) is not none)
    found.push(Insight {
      step,
      view,
      possible,
      exclusions,
      row_after,
      rows_left: after.rows.size,
      enlightened: are_certain.filter(seat => not were_certain.has(seat)),
      spoiled: were_certain.filter(seat => not are_certain.has(seat)),
    })

    row = row_after
  }

  found
}

// Finds what rules out `color` for the player at `seat`, who has `view` after the `earlier` steps.
fn find_clue(supply: Supply, earlier: [Step], seat: Seat, view: View, color: Color) -> Clue {
  if view[seat] is not none { return :remembered }
  if view.count(hat => hat == color) == supply.count(color) { return :counted }

  // Go back through the round, undoing its swaps, to the last time that the color was possible.
  var seat_then = seat, view_then = view
  for index, step in reverse earlier {
    if step.event is :swapped(swap) {
      seat_then = swap.partner(seat_then)
      view_then.swap(swap.rear, swap.front)
    }

    if step.known_before.could_wear(seat_then, view_then, color) { return :step(index) }
  }

  panic("a color that isn't used up is possible when the round begins")
}

// Looks back over a finished round, to work out who knew what at each step, and why.
import ./clues { Exclusion, find_exclusions, is_right_clue }
import ./hats { Color, Row, Seat, seats }
import ./knowledge { Knowledge, View }
import ./round { Round, Step, shown_in, with_shown_hats }

// One step, with all that was hidden when it was played.
pub data Insight {
  step: Step,
  view: View,                   // The hats that the mover had seen, or that had been held up.
  possible: List<Color>,        // What the mover's hat could have been, for all that they knew.
  exclusions: List<Exclusion>,  // The supply's other colors.
  row_after: Row,
  rows_left: Size,          // How many arrangements were still open to an onlooker.
  enlightened: List<Seat>,  // The players who became certain by this step.
  spoiled: List<Seat>,      // The players who stopped being certain.
}

// Returns the players who were certain before anyone had moved.
pub fn certain_at_start(round: Round) -> List<Seat> {
  proved require round.turn is none

  knowledge = Knowledge(round.supply)
  seats.filter(seat => knowledge.certainty(seat, round.dealt_row()) is not none)
}

pub fn insights(round: Round) -> List<Insight> {
  proved require round.turn is none
  claim result.size == round.steps.size

  // Every reason is true as it stands, and cites no step that it doesn't need.
  claim every index, insight in result {
    every exclusion in insight.exclusions {
      is_right_clue(round, index, insight.view, exclusion.color, exclusion.clue)
    }
  }

  var found = List<Insight>()
  for index, step in round.steps {
    mover = step.turn.seat
    before = step.known_before
    after = round.knowledge_at(index + 1)
    row_before = round.row_at(index)
    row_after = step.applied_to(row_before)

    view = movers_view(round, index, row_before)
    possible = round.supply.colors().filter(color => before.could_wear(mover, view, color))
    exclusions = find_exclusions(round, index, view)

    playing = seats.filter(seat => shown_in(round.steps[..=index], seat) is none)
    were_certain = playing.filter(seat => before.certainty(seat, row_before) is not none)
    are_certain = playing.filter(seat => after.certainty(seat, row_after) is not none)
    found.push(Insight {
      step,
      view,
      possible,
      exclusions,
      row_after,
      rows_left: after.rows.size,
      enlightened: are_certain.filter(seat => not were_certain.has(seat)),
      spoiled: were_certain.filter(seat => not are_certain.has(seat)),
    })
  }

  found
}

// Returns the hats that the mover at step `index` had seen, or that had been held up. `row` is
// where the hats then were.
fn movers_view(round: Round, index: Size, row: Row) -> View {
  proved require round.turn is none, index < round.steps.size
  claim every step in round.steps[..index] {
    if step.event is :named(_, worn) { result[step.turn.seat] == worn }
  }

  step = round.steps[index]
  with_shown_hats(step.known_before.view(step.turn.seat, row), round.steps[..index])
}

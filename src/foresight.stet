// What the human can work out on their turn, from what they've seen and heard so far.
import ./clues { Exclusion, find_exclusions, is_right_clue }
import ./hats { Color, Row, Seat, Supply, Swap }
import ./history { has_named, has_seen, is_certain, is_possible, looks_the_same }
import ./knowledge { View, fits }
import ./round { Round, allowed_swaps, contenders_after, with_shown_hats }

pub data Chance { color: Color, percent: Int }

// A swap, or none for a pass, with the chance that it leaves each contender certain.
pub data Prospect { swap: Swap?, percents: List<Int> }

pub data Outlook {
  view: View,                   // The hats that the human has seen, or that have been held up.
  possible: List<Chance>,       // What their hat could be, for all that they know.
  exclusions: List<Exclusion>,  // The supply's other colors.
  contenders: List<Seat>,       // The players who have a turn to come.
  prospects: List<Prospect>,    // For a pass, and then for each swap that the human may order.
}

pub fn outlook(round: Round) -> Outlook {
  require round.turn?.seat == round.human

  outlook_from(round, with_shown_hats(round.human_view(), round.steps))
}

// The view is all that this may know of the real row, or the proof that a hint never peeks fails.
fn outlook_from(round: Round, view: View) -> Outlook {
  proved require round.turn?.seat == round.human, is_true_view(round, view)

  spec real = round.real_row()

  // The real color is never left out, and it stands alone exactly when the human is certain.
  claim result.possible.any(chance => chance.color == real[round.human])
  claim (result.possible.size == 1)
    == is_certain(round.supply, round.human, round.steps, round.human, real)

  // A color is listed just when some arrangement that fits all that they know gives it to them.
  claim every color: Color {
    result.possible.any(chance => chance.color == color) == any row: Row {
      is_possible(round.supply, round.human, round.steps, row)
        and looks_the_same(round.steps, round.human, real, row)
        and row[round.human] == color
    }
  }

  // Every reason is true as it stands, and cites no step that it doesn't need.
  claim result.view == view
  claim every exclusion in result.exclusions {
    is_right_clue(round, round.steps.size, result.view, exclusion.color, exclusion.clue)
  }

  turn = round.turn else panic("the round is over")

  // The hats that were held up narrow nothing further, since every open row has them.
  prove every row in round.knowledge.rows {
    fits(view, row) == looks_the_same(round.steps, round.human, real, row)
  }

  rows = round.knowledge.rows.filter(row => fits(view, row))
  possible = color_chances(round.supply, rows, round.human)
  prove is_certain(round.supply, round.human, round.steps, round.human, real)
    == rows.all(row => row[round.human] == real[round.human])

  contenders = contenders_after(round.steps, turn)
  var prospects: List<Prospect> = [prospect(round, rows, contenders, none)]
  for swap in allowed_swaps(round.steps, round.human) {
    prospects.push(prospect(round, rows, contenders, swap))
  }

  Outlook {
    view,
    possible,
    exclusions: find_exclusions(round, round.steps.size, view),
    contenders,
    prospects,
  }
}

// True if the view has just the hats that the human has seen, or that have been held up.
spec fn is_true_view(round: Round, view: View) -> Bool {
  every seat: Seat {
    view[seat]
      == if has_seen(round.steps, round.human, seat) or has_named(round.steps, seat) {
        some(round.real_row()[seat])
      } else {
        none
      }
  }
}

// Lists the colors that `rows` put on the seat.
fn color_chances(supply: Supply, rows: [Row], seat: Seat) -> List<Chance> {
  claim every color: Color {
    result.any(chance => chance.color == color) == rows.any(row => row[seat] == color)
  }

  claim if result.size > 1 { result[0].color != result[1].color }

  var chances = List<Chance>()
  for color in Color.all {
    if not rows.any(row => row[seat] == color) { continue }
    chances.push(Chance { color, percent: chance(supply, rows, row => row[seat] == color) })
  }

  chances
}

// `rows` are those that the human can't rule out, but each contender reasons from all that are
// open. Nobody reads anything into the human's move, so a pass leaves knowledge as it is.
fn prospect(round: Round, rows: [Row], contenders: [Seat], swap: Swap?) -> Prospect {
  var after = copy round.knowledge
  if swap is some(ordered) { after.follow(ordered) }
  moved = rows.map(row => swap?.applied_to(row) else row)
  percents = contenders.map(seat => {
    chance(round.supply, moved, row => after.certainty(seat, row) is not none)
  })

  Prospect { swap, percents }
}

// Returns the chance that a row passes the test, if it's known to be one of `rows`.
fn chance(supply: Supply, rows: [Row], passes: fn(Row) -> Bool) -> Int {
  passing = rows.sum(row => if passes(row) { supply.ways_to_draw(row) } else { 0 })
  percent(passing, rows.sum(row => supply.ways_to_draw(row)))
}

// Rounds to the nearest whole percent, halves up.
fn percent(part: Int, whole: Int) -> Int { (200 * part + whole) / (2 * whole) }

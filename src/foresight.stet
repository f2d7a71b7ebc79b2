// What the human can work out on their turn, from what they've seen and heard so far.
import ./clues { Exclusion, find_exclusions }
import ./hats { Color, Row, Supply }
import ./knowledge { View, fits }
import ./round { Round, with_shown_hats }

pub data Chance { color: Color, percent: Int }

pub data Outlook {
  view: View,                   // The hats that the human has seen, or that have been held up.
  possible: List<Chance>,       // What their hat could be, for all that they know.
  exclusions: List<Exclusion>,  // The supply's other colors.
}

pub fn outlook(round: Round) -> Outlook {
  require round.turn?.seat == round.human

  me = round.human
  view = with_shown_hats(round.human_view(), round.steps)
  rows = round.knowledge.rows.filter(row => fits(view, row))
  colors = Color.all.filter(color => round.knowledge.could_wear(me, view, color))
  Outlook {
    view,
    possible: colors.map(color => {
      Chance { color, percent: chance(round.supply, rows, row => row[me] == color) }
    }),
    exclusions: find_exclusions(round, round.steps.size, view),
  }
}

// Returns the chance that a row passes the test, if it's known to be one of `rows`.
fn chance(supply: Supply, rows: [Row], passes: fn(Row) -> Bool) -> Int {
  passing = rows.sum(row => if passes(row) { supply.ways_to_draw(row) } else { 0 })
  percent(passing, rows.sum(row => supply.ways_to_draw(row)))
}

// Rounds to the nearest whole percent, halves up.
fn percent(part: Int, whole: Int) -> Int { (200 * part + whole) / (2 * whole) }

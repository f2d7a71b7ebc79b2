// What the human can work out on their turn, from what they've seen and heard so far.
import ./clues { Exclusion, find_exclusions }
import ./hats { Color, Row, Seat, Supply, Swap }
import ./knowledge { View, fits }
import ./round { Round, allowed_swaps, contenders_after, with_shown_hats }

pub data Chance { color: Color, percent: Int }

// A swap, or none for a pass, with the chance that it leaves each contender certain.
pub data Prospect { swap: Swap?, percents: List<Int> }

pub data Outlook {
  view: View,                   // The hats that the human has seen, or that have been held up.
  possible: List<Chance>,       // What their hat could be, for all that they know.
  exclusions: List<Exclusion>,  // The supply's other colors.
  contenders: List<Seat>,       // The players who have a turn to come.
  prospects: List<Prospect>,    // For a pass, and then for each swap that the human may order.
}

pub fn outlook(round: Round) -> Outlook {
  require round.turn?.seat == round.human

  turn = round.turn else panic("the round is over")
  me = turn.seat
  view = with_shown_hats(round.human_view(), round.steps)
  rows = round.knowledge.rows.filter(row => fits(view, row))
  colors = Color.all.filter(color => round.knowledge.could_wear(me, view, color))
  contenders = contenders_after(round.steps, turn)
  var prospects: List<Prospect> = [prospect(round, rows, contenders, none)]
  for swap in allowed_swaps(round.steps, me) {
    prospects.push(prospect(round, rows, contenders, swap))
  }

  Outlook {
    view,
    possible: colors.map(color => {
      Chance { color, percent: chance(round.supply, rows, row => row[me] == color) }
    }),
    exclusions: find_exclusions(round, round.steps.size, view),
    contenders,
    prospects,
  }
}

// `rows` are those that the human can't rule out, but each contender reasons from all that are
// open. Nobody reads anything into the human's move, so a pass leaves knowledge as it is.
fn prospect(round: Round, rows: [Row], contenders: [Seat], swap: Swap?) -> Prospect {
  var after = copy round.knowledge
  if swap is some(ordered) { after.follow(ordered) }
  moved = rows.map(row => swap?.applied_to(row) else row)
  percents = contenders.map(seat => {
    chance(round.supply, moved, row => after.certainty(seat, row) is not none)
  })

  Prospect { swap, percents }
}

// Returns the chance that a row passes the test, if it's known to be one of `rows`.
fn chance(supply: Supply, rows: [Row], passes: fn(Row) -> Bool) -> Int {
  passing = rows.sum(row => if passes(row) { supply.ways_to_draw(row) } else { 0 })
  percent(passing, rows.sum(row => supply.ways_to_draw(row)))
}

// Rounds to the nearest whole percent, halves up.
fn percent(part: Int, whole: Int) -> Int { (200 * part + whole) / (2 * whole) }

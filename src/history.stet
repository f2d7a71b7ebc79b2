// The terms of the claims, defined from what has happened in a round. They read only each step's
// turn and event, and have to stay independent of Round's and Knowledge's code, which they judge.
import ./hats { Row, Seat, Supply, Swap }
import ./round { Step, Turn }

// The seat that a hat was on before the step, if it's on `seat` afterward.
pub spec fn seat_before(step: Step, seat: Seat) -> Seat {
  :swapped(swap) = step.event else return seat
  if seat == swap.rear { swap.front } else if seat == swap.front { swap.rear } else { seat }
}

// The row on the other side of the step. This works in both directions, since a swap undoes itself.
pub spec fn across(step: Step, row: Row) -> Row {
  [
    row[seat_before(step, 0)],
    row[seat_before(step, 1)],
    row[seat_before(step, 2)],
    row[seat_before(step, 3)],
    row[seat_before(step, 4)],
  ]
}

pub spec fn row_after(steps: [Step], dealt: Row) -> Row {
  last = steps.last() else return dealt
  across(last, row_after(steps[..steps.size - 1], dealt))
}

// True if the hat that's now on `seat` is ahead of the watcher, or has been at any time.
pub spec fn has_seen(steps: [Step], watcher: Seat, seat: Seat) -> Bool {
  last = steps.last() else return seat > watcher
  seat > watcher or has_seen(steps[..steps.size - 1], watcher, seat_before(last, seat))
}

// True if the hats could now be in this row, for all that has happened in public. It has to come
// from the supply, have each hat that was held up, and have made each computer player certain on
// just the turns when it named its hat.
pub spec fn is_possible(supply: Supply, human: Seat, steps: [Step], row: Row) -> Bool {
  decreases (steps.size, 0)

  last = steps.last()
    else return row.count_of(:red) <= supply.red
      and row.count_of(:blue) <= supply.blue
      and row.count_of(:green) <= supply.green

  earlier = steps[..steps.size - 1]
  before = across(last, row)
  mover = last.turn.seat
  is_possible(supply, human, earlier, before)
    and (if last.event is :named(_, worn) { before[mover] == worn } else { true })
    and (mover == human
      or (last.event is :named(_, _)) == is_certain(supply, human, earlier, mover, before))
}

// The possible rows in the supply's own order, each as often as the supply lists it.
pub spec fn possible_rows(supply: Supply, human: Seat, steps: [Step]) -> List<Row> {
  last = steps.last() else return supply.rows()
  possible_rows(supply, human, steps[..steps.size - 1])
    .filter(row => is_possible(supply, human, steps, across(last, row)))
    .map(row => across(last, row))
}

// True if, with the hats in `row`, every arrangement that's consistent with the player's knowledge
// gives them the same color.
pub spec fn is_certain(supply: Supply, human: Seat, steps: [Step], player: Seat, row: Row) -> Bool {
  decreases (steps.size, 1)

  every other: Row {
    if is_possible(supply, human, steps, other) and looks_the_same(steps, player, row, other) {
      other[player] == row[player]
    }
  }
}

// The same, with the hats where they really were after these steps.
pub spec fn was_certain(
  supply: Supply,
  human: Seat,
  dealt: Row,
  steps: [Step],
  player: Seat,
) -> Bool {
  is_certain(supply, human, steps, player, row_after(steps, dealt))
}

// True if, with this deal, the step at `index` is a rival's who would have been certain and wasn't,
// or couldn't have been certain and was.
pub spec fn goes_otherwise(
  supply: Supply,
  human: Seat,
  dealt: Row,
  steps: [Step],
  index: Int,
) -> Bool {
  step = steps.get(index) else return false
  mover = step.turn.seat
  mover != human
    and (step.event is :named(_, _)) != was_certain(supply, human, dealt, steps[..index], mover)
}

// True if the step at `index` is the first that would have gone otherwise with this deal.
pub spec fn fails_at(supply: Supply, human: Seat, dealt: Row, steps: [Step], index: Int) -> Bool {
  goes_otherwise(supply, human, dealt, steps, index)
    and every earlier in 0..index { not goes_otherwise(supply, human, dealt, steps, earlier) }
}

// True if the row has each hat that was held up in these steps.
pub spec fn has_shown_hats(steps: [Step], row: Row) -> Bool {
  every step in steps {
    if step.event is :named(_, worn) { row[step.turn.seat] == worn }
  }
}

// True if the rows match at every hat that the watcher has seen.
pub spec fn looks_the_same(steps: [Step], watcher: Seat, a: Row, b: Row) -> Bool {
  every seat: Seat {
    if has_seen(steps, watcher, seat) { a[seat] == b[seat] }
  }
}

pub spec fn has_named(steps: [Step], seat: Seat) -> Bool {
  any step in steps { step.turn.seat == seat and step.event is :named(_, _) }
}

pub spec fn swaps_by(steps: [Step], seat: Seat) -> Int {
  steps.count(step => step.turn.seat == seat and step.event is :swapped(_))
}

pub spec fn may_swap(steps: [Step], player: Seat, swap: Swap) -> Bool {
  swaps_by(steps, player) == 0
    and not has_named(steps, swap.rear)
    and not has_named(steps, swap.front)
}

// A turn's place among three laps of five seats. The end of the round comes after them all.
pub spec fn position(turn: Turn?) -> Int {
  if turn is some(open) { open.lap * 5 + open.seat } else { 15 }
}

// True if `next` is the first turn after these steps whose player hasn't named their hat, or is
// none because there's no such turn.
pub spec fn is_next_turn(steps: [Step], next: Turn?) -> Bool {
  first = if steps.last() is some(last) { position(last.turn) + 1 } else { 0 }
  first <= position(next)
    and (if next is some(turn) { not has_named(steps, turn.seat) } else { true })
    and every skipped in first..position(next) { has_named(steps, skipped % 5) }
}

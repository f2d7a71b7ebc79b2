// What the five players know. Nothing here depends on which row is the real one, so everyone can
// work it out, and can ask what another player would conclude from any row that's still possible.
import ./hats { Color, Row, Seat, Supply, Swap, seat_count, seats }

// One player's private picture of the row: a color for each hat that they've seen, wherever it has
// moved to since.
pub type View = [Color?; seat_count]

pub fn fits(view: View, row: Row) -> Bool {
  claim result == every seat: Seat { view[seat] is none or view[seat] == row[seat] }

  seats.all(seat => view[seat] is none or view[seat] == row[seat])
}

pub type Knowledge {
  // The rows that agree with the supply, and with all that's been said and shown.
  pub readonly rows: List<Row>,
  // `seen[watcher][seat]` is true if the watcher has ever seen the hat that's now on that seat.
  pub readonly seen: [[Bool; seat_count]; seat_count],
}

pub fn Knowledge.new(supply: Supply) -> Knowledge {
  claim every row: Row { result.rows.has(row) == supply.allows(row) }
  claim result.rows == supply.rows()
  claim every watcher: Seat, seat: Seat { result.seen[watcher][seat] == (seat > watcher) }

  Knowledge {
    rows: supply.rows(),
    seen: [ahead_of(0), ahead_of(1), ahead_of(2), ahead_of(3), ahead_of(4)],
  }
}

fn ahead_of(watcher: Seat) -> [Bool; seat_count] {
  var is_ahead = [false; seat_count]
  for seat in watcher + 1..seat_count { is_ahead[seat] = true }
  is_ahead
}

// Returns what the watcher would have seen if `row` were the real one.
pub fn Knowledge.view(self, watcher: Seat, row: Row) -> View {
  claim every seat: Seat {
    result[seat] == if @seen[watcher][seat] { some(row[seat]) } else { none }
  }

  claim fits(result, row)

  var view: View = [none; seat_count]
  for seat in 0..seat_count {
    if @seen[watcher][seat] { view[seat] = row[seat] }
  }

  view
}

// True if some row that fits the view puts this color on the seat.
pub fn Knowledge.could_wear(self, seat: Seat, view: View, color: Color) -> Bool {
  @rows.any(row => fits(view, row) and row[seat] == color)
}

// Returns the color of the seat's hat, if every row that fits the view agrees on it.
pub fn Knowledge.deduce(self, seat: Seat, view: View) -> Color? {
  claim if result is some(color) {
    every row in @rows {
      if fits(view, row) { row[seat] == color }
    }
  }

  claim if result is none {
    every color: Color {
      if @could_wear(seat, view, color) { @rows.any(row => fits(view, row) and row[seat] != color) }
    }
  }

  first = try @rows.first_where(row => fits(view, row))
  color = first[seat]
  if @rows.any(row => fits(view, row) and row[seat] != color) { none } else { color }
}

// Returns the color that the seat's player could be certain of, if `row` were the real one.
pub fn Knowledge.certainty(self, seat: Seat, row: Row) -> Color? {
  // A deduction is never wrong, so long as the real row hasn't been ruled out.
  claim if @rows.has(row) and result is some(color) { color == row[seat] }

  // And none is missed.
  claim if @rows.has(row) { (result is not none) == @settles(seat, row) }

  @deduce(seat, @view(seat, row))
}

// True if the seat has the same color in every open row that its player can't tell from `row`.
pub spec fn Knowledge.settles(self, seat: Seat, row: Row) -> Bool {
  every other: Row {
    if @rows.has(other) and @confuses(seat, row, other) { other[seat] == row[seat] }
  }
}

pub spec fn Knowledge.confuses(self, watcher: Seat, a: Row, b: Row) -> Bool {
  every seat: Seat {
    if @seen[watcher][seat] { a[seat] == b[seat] }
  }
}

// Takes in a turn of a player who always speaks when certain. `said` is none if they didn't.
pub fn Knowledge.hear(edit self, seat: Seat, said: Color?) {
  claim every row: Row {
    @rows.has(row) == ((old self).rows.has(row) and (old self).certainty(seat, row) == said)
  }

  claim @rows == (old @rows).filter(row => @rows.has(row))
  claim @seen == old @seen

  @rows = @rows.filter(row => @certainty(seat, row) == said)
}

// Takes in a hat that's held up for everyone to see.
pub fn Knowledge.show(edit self, seat: Seat, color: Color) {
  claim every row: Row {
    @rows.has(row) == ((old @rows).has(row) and row[seat] == color)
  }

  claim @rows == (old @rows).filter(row => @rows.has(row))
  claim @seen == old @seen

  @rows.retain(row => row[seat] == color)
}

// Everyone follows the two hats to their new heads, and then looks ahead again.
pub fn Knowledge.follow(edit self, swap: Swap) {
  claim @rows == (old @rows).map(row => swap.applied_to(row))
  claim every watcher: Seat, seat: Seat {
    @seen[watcher][seat] == (seat > watcher or (old @seen)[watcher][swap.partner(seat)])
  }

  @rows = @rows.map(row => swap.applied_to(row))
  for watcher in 0..seat_count {
    @seen[watcher].swap(swap.rear, swap.front)
    for seat in watcher + 1..seat_count { @seen[watcher][seat] = true }
  }
}

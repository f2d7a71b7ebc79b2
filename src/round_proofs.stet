// The lemmas that Round's moves need, to prove that they keep its claims.
part of round

// Certainty as Knowledge works it out is certainty as the round's history defines it.
proof fn settles_when_certain(round: Round, seat: Seat) {
  claim every row: Row {
    round.knowledge.settles(seat, row)
      == is_certain(round.supply, round.human, round.steps, seat, row)
  }
}

// The rows that a move leaves open are just those that the history allows, in the supply's order.
// `before` is the round as it was, and `steps` and `rows` are what the move has made of it.
proof fn rows_follow_step(before: Round, move: Move, heard: Knowledge, steps: [Step], rows: [Row]) {
  require before.is_rightly_heard(move, heard)
  require steps.size > 0 and steps[..steps.size - 1] == before.steps

  spec step = steps[steps.size - 1]
  spec mover = step.turn.seat

  require step.turn == before.turn, (step.event is :named(_, _)) == (move is :name(_))
  require match step.event {
    :named(_, worn) => worn == before.row[mover]
      and rows == heard.rows.filter(row => rows.has(row))
      and every row: Row {
        rows.has(row) == (heard.rows.has(row) and row[mover] == worn)
      }
    :swapped(swap) => rows == heard.rows.map(row => swap.applied_to(row))
    :passed => rows == heard.rows
  }

  claim every row: Row {
    rows.has(row) == is_possible(before.supply, before.human, steps, row)
  }

  claim rows == possible_rows(before.supply, before.human, steps)

  // The open rows are those that were heard, carried across the step, that have any hat it showed.
  prove every row: Row {
    rows.has(row)
      == (heard.rows.has(across(step, row))
        and (move is not :name(_) or row[mover] == before.row[mover]))
  }

  // The rows that survive keep their order. Both lists have the hats as they were before the step.
  spec open_before = before.knowledge.rows
  spec survivors = if move is :name(_) { rows } else { heard.rows[..] }
  prove survivors == open_before.filter(row => survivors.has(row)) by {
    if move is :name(_) { sifted_twice(open_before, heard.rows, survivors) }
  }

  prove survivors == open_before.filter(
    row => is_possible(before.supply, before.human, steps, across(step, row))
  ) by {
    filter_same(
      open_before,
      row => survivors.has(row),
      row => is_possible(before.supply, before.human, steps, across(step, row)),
    )
  }

  prove rows == survivors.map(row => across(step, row))
}

// Naming a hat sifts the rows twice, as it's heard and as it's shown. The second sieve is enough.
proof fn sifted_twice(rows: [Row], first: [Row], second: [Row]) {
  require every row in second { first.has(row) }
  claim rows.filter(row => first.has(row)).filter(row => second.has(row))
    == rows.filter(row => second.has(row))
}

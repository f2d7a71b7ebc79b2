// The rules of one round. The real row is private to this module: until the round is over, the
// screen can ask only for the human's view of it.
part round_proofs

import ./hats { Color, Row, Seat, Supply, Swap, count_worn, seat_count, seats }
import ./history {
  across, has_named, has_seen, has_shown_hats, is_certain, is_next_turn, is_possible, may_swap,
  possible_rows, row_after, swaps_by, was_certain,
}
import ./knowledge { Knowledge, View }

// In each lap, everyone who hasn't named their hat has a turn, from the back to the front.
pub const lap_count = 3
pub const most_turns = lap_count * seat_count

pub type Lap = Int where 0 <= it < lap_count

pub const points_by_lap: [Int; lap_count] = [5, 3, 2]
pub const wrong_name_penalty = 5  // So that a coin toss never pays.
pub const hint_cost = 1           // Once a round, however many are taken.

pub data Turn { lap: Lap, seat: Seat }
pub type Move = name(Color) | pass | swap(Swap)

// A move as everyone saw it. A hat is held up once it's named, so `worn` is no secret.
pub type Event = named(said: Color, worn: Color) | passed | swapped(Swap)

pub data Step { turn: Turn, event: Event, known_before: Knowledge }

pub fn Step.points(self) -> Int {
  match @event {
    :named(said, worn) if said == worn => points_by_lap[@turn.lap]
    :named(_, _) => -wrong_name_penalty
    :passed | :swapped(_) => 0
  }
}

// Returns where the step leaves the hats, if they were in `row`.
pub fn Step.applied_to(self, row: Row) -> Row {
  claim result == across(self, row)

  if @event is :swapped(swap) { swap.applied_to(row) } else { row }
}

// Returns where the steps leave the hats of any deal.
pub fn moved_by(steps: [Step], dealt: Row) -> Row {
  claim result == row_after(steps, dealt)

  var row = dealt
  for step in steps { row = step.applied_to(row) }

  row
}

// Why a move isn't allowed.
pub type Refusal = swap_used | hat_named(Seat) | not_in_supply(Color)

pub type Round {
  pub readonly supply: Supply,
  pub readonly human: Seat,
  pub readonly knowledge: Knowledge,
  pub readonly steps: List<Step> = [],
  pub readonly turn: Turn? = Turn { lap: 0, seat: 0 },  // This is none once the round is over.
  // The indexes of the steps before which the human took any hints. The last may be yet to come.
  pub readonly hinted_steps: List<Size> = [],
  dealt: Row,
  row: Row,
}
  // The real arrangement is never ruled out.
  claim @knowledge.rows.has(@row)
  // There are always as many hats of each color as were dealt.
  claim every color: Color { count_worn(@row, color) == count_worn(@dealt, color) }
  // No computer player ever names the wrong color.
  claim every step in @steps {
    if step.turn.seat != @human and step.event is :named(said, worn) { said == worn }
  }
  // The hats are where the swaps have put them.
  claim @row == row_after(@steps, @dealt)
  // A player has seen just the hats that have been ahead of them.
  claim every watcher: Seat, seat: Seat {
    @knowledge.seen[watcher][seat] == has_seen(@steps, watcher, seat)
  }
  // The open arrangements are just those that could have led to all that has happened in public.
  claim every row: Row {
    @knowledge.rows.has(row) == is_possible(@supply, @human, @steps, row)
  }
  // Each step keeps those two facts as they stood just before it.
  claim every index, step in @steps {
    every watcher: Seat, seat: Seat {
      step.known_before.seen[watcher][seat] == has_seen(@steps[..index], watcher, seat)
    }
  }
  claim every index, step in @steps {
    every row: Row {
      step.known_before.rows.has(row) == is_possible(@supply, @human, @steps[..index], row)
    }
  }
  // Neither the order of those lists nor a repeat in them can hint at which row is the real one.
  claim @knowledge.rows == possible_rows(@supply, @human, @steps)
  claim every index, step in @steps {
    step.known_before.rows == possible_rows(@supply, @human, @steps[..index])
  }
  // A computer player names its hat on just the turns when it's certain.
  claim every index, step in @steps {
    if step.turn.seat != @human {
      (step.event is :named(_, _))
        == was_certain(@supply, @human, @dealt, @steps[..index], step.turn.seat)
    }
  }
  // Turns are taken in order, and nobody misses one until they've named their hat.
  claim every index, step in @steps { is_next_turn(@steps[..index], step.turn) }
  claim is_next_turn(@steps, @turn)
  // A hat that's been held up stays on its head.
  claim every step in @steps {
    if step.event is :named(_, worn) { @row[step.turn.seat] == worn }
  }
  // And every open arrangement has it there.
  claim every row in @knowledge.rows { has_shown_hats(@steps, row) }
  // Every swap was allowed when it was made.
  claim every index, step in @steps {
    if step.event is :swapped(swap) { may_swap(@steps[..index], step.turn.seat, swap) }
  }
  // Nobody swaps twice.
  claim every seat: Seat { swaps_by(@steps, seat) <= 1 }

pub fn Round.new(supply: Supply, dealt: Row, human: Seat) -> Round {
  require supply.allows(dealt)
  proved require supply.allows(dealt)

  Round { supply, human, knowledge: Knowledge(supply), dealt, row: dealt }
}

pub fn Round.human_view(self) -> View {
  claim every seat: Seat {
    result[seat] == if has_seen(@steps, @human, seat) { some(@row[seat]) } else { none }
  }

  @knowledge.view(@human, @row)
}

// The turn on which step `index` was played. Past the last step, it's the one that's open now.
pub fn Round.turn_at(self, index: Size) -> Turn? {
  // The claims about reasons rest on this, to say who the mover is.
  claim if index <= @steps.size { is_next_turn(@steps[..index], result) }

  @steps.get(index)?.turn else @turn
}

// What everyone knew as that turn began.
pub fn Round.knowledge_at(self, index: Size) -> read Knowledge {
  @steps.get(index)?.known_before else @knowledge
}

// No caller can ask where the hats were, at any time, until the round is over.
pub fn Round.dealt_row(self) -> Row {
  require @turn is none
  proved require @turn is none

  @dealt
}

// Where the hats were as the turn of step `index` began.
pub fn Round.row_at(self, index: Size) -> Row {
  require @turn is none
  proved require @turn is none, index <= @steps.size

  moved_by(@steps[..index], @dealt)
}

pub fn Round.final_row(self) -> Row {
  require @turn is none
  proved require @turn is none
  claim result == row_after(@steps, @dealt)

  @row
}

// Returns the color that was held up, if the seat's player has named their hat.
pub fn Round.shown_hat(self, seat: Seat) -> Color? { shown_in(@steps, seat) }

pub fn shown_in(steps: [Step], seat: Seat) -> Color? {
  claim (result is not none) == has_named(steps, seat)

  for step in steps {
    if step.turn.seat == seat and step.event is :named(_, worn) { return worn }
  }

  none
}

// Adds the hats that were held up in these steps to a player's view.
pub fn with_shown_hats(take view: View, steps: [Step]) -> View {
  claim every seat: Seat {
    if has_named(steps, seat) {
      any step in steps {
        step.turn.seat == seat and step.event is :named(_, worn) and result[seat] == worn
      }
    } else {
      result[seat] == (old view)[seat]
    }
  }

  for step in steps {
    if step.event is :named(_, worn) { view[step.turn.seat] = worn }
  }

  view
}

pub fn Round.has_swapped(self, seat: Seat) -> Bool { swapped_in(@steps, seat) }

fn swapped_in(steps: [Step], seat: Seat) -> Bool {
  steps.any(step => step.turn.seat == seat and step.event is :swapped(_))
}

pub fn Round.points(self, seat: Seat) -> Int {
  earned = @steps.sum(step => if step.turn.seat == seat { step.points() } else { 0 })
  if seat == @human and not @hinted_steps.is_empty() { earned - hint_cost } else { earned }
}

// Notes that the human has taken a hint, and returns what this one cost.
pub fn Round.pay_for_hint(edit self) -> Int {
  require @turn?.seat == @human

  // A hint changes the human's points, by just what it's said to cost, and nothing else.
  claim identical(self, Round { ..old self, hinted_steps: @hinted_steps })
  claim result == if (old @hinted_steps).is_empty() { 1 } else { 0 }
  claim not @hinted_steps.is_empty()
  claim every seat: Seat {
    @points(seat) == (old self).points(seat) - if seat == @human { result } else { 0 }
  }

  cost = if @hinted_steps.is_empty() { hint_cost } else { 0 }
  @hinted_steps.push_unique(@steps.size)
  cost
}

pub fn Round.refusal(self, player: Seat, swap: Swap) -> Refusal? {
  refusal_in(@steps, player, swap)
}

// Each player has one swap in a round, and a hat that's been named stays where it is.
pub fn refusal_in(steps: [Step], player: Seat, swap: Swap) -> Refusal? {
  claim (result is none) == may_swap(steps, player, swap)

  if swapped_in(steps, player) { return :swap_used }
  if shown_in(steps, swap.rear) is not none { return :hat_named(swap.rear) }
  if shown_in(steps, swap.front) is not none { return :hat_named(swap.front) }
  none
}

// Lists the swaps that the player may order, sorted by seats.
pub fn allowed_swaps(steps: [Step], player: Seat) -> List<Swap> {
  claim every swap: Swap { result.has(swap) == may_swap(steps, player, swap) }

  var swaps = List<Swap>()
  for rear in seats {
    for front in rear + 1..seat_count {
      swap = Swap { rear, front }
      if refusal_in(steps, player, swap) is none { swaps.push(swap) }
    }
  }

  swaps
}

pub fn Round.can_swap(self, player: Seat) -> Bool { not allowed_swaps(@steps, player).is_empty() }

// Lists the players who haven't named their hat and have a turn to come after this one.
pub fn contenders_after(steps: [Step], turn: Turn) -> List<Seat> {
  seats.filter(seat => {
    shown_in(steps, seat) is none and (seat > turn.seat or turn.lap < lap_count - 1)
  })
}

// The human may bluff, guess or overlook a deduction, so nobody reads anything into their choice.
pub fn Round.play_human(edit self, move: Move) {
  require @turn is some(turn) and turn.seat == @human
  claim if fails { identical(self, old self) }

  // Whether a move is allowed rests on nothing hidden, and one that's allowed is played.
  claim succeeds == match move {
    :name(color) => @supply.count(color) > 0
    :swap(swap) => may_swap(old @steps, @human, swap)
    :pass => true
  }

  claim if succeeds { @follows(old self, move) }

  if move is :swap(swap) and @refusal(@human, swap) is some(refusal) { fail refusal }
  if move is :name(color) and @supply.count(color) == 0 { fail Refusal.not_in_supply(color) }
  @play(move, heard: @knowledge)
}

// A computer player names its hat if it's certain. Otherwise it orders `swap`, or passes if that's
// none. Everyone knows this, and so learns whether it was certain.
pub fn Round.play_computer(edit self, swap: Swap?) {
  require @turn is some(turn) and turn.seat != @human
  proved require if @turn is some(turn) and swap is some(wanted) {
    @refusal(turn.seat, wanted) is none
  }

  claim @steps.size == (old @steps).size + 1 and @steps.last()?.turn == old @turn

  // Unless it names its hat, it does as it was told.
  claim any move: Move {
    @follows(old self, move) and (move is :name(_) or move == quiet_move(swap))
  }

  // It names a color exactly when every arrangement that fits its view gives it that color.
  claim if old @turn is some(turn) {
    every color: Color {
      (@steps.last()?.event is some(:named(said, _)) and said == color)
        == every row in old @knowledge.rows {
          if (old self).looks_real_to(turn.seat, row) { row[turn.seat] == color }
        }
    }
  }

  seat = @current_turn().seat
  proof settles_when_certain(self, seat)
  certainty = @knowledge.deduce(seat, @knowledge.view(seat, @row))
  var heard = @knowledge
  heard.hear(seat, certainty)
  move: Move = match (certainty, swap) {
    (some(color), _) => :name(color)
    (none, some(wanted)) => :swap(wanted)
    (none, none) => :pass
  }

  @play(move, heard)
}

fn Round.current_turn(self) -> Turn { @turn else panic("the round is over") }

// `heard` is what everyone knows once they've heard the move, but before it's carried out.
fn Round.play(edit self, move: Move, take heard: Knowledge) {
  proved require if @turn is some(turn) { @may_play(turn.seat, move) }
  proved require @is_rightly_heard(move, heard)
  claim @follows(old self, move)

  turn = @current_turn()
  known_before = replace(edit @knowledge, heard)
  event: Event = match move {
    :name(said) => {
      @knowledge.show(turn.seat, @row[turn.seat])
      :named(said, @row[turn.seat])
    }
    :swap(swap) => {
      @row = swap.applied_to(@row)
      @knowledge.follow(swap)
      :swapped(swap)
    }
    :pass => :passed
  }

  @steps.push(Step { turn, event, known_before })
  proof rows_follow_step(old self, move, old heard, @steps, @knowledge.rows)
  @turn = turn_after(turn, @steps)
}

fn turn_after(last: Turn, steps: [Step]) -> Turn? {
  claim if steps.last()?.turn == last { is_next_turn(steps, result) }

  for at in last.lap * seat_count + last.seat + 1..most_turns {
    turn = Turn { lap: at / seat_count, seat: at % seat_count }
    if shown_in(steps, turn.seat) is none { return turn }
  }

  none
}

// The rest of this file defines terms for the claims above, and none of it runs.

pub spec fn Round.real_row(self) -> Row { @row }

// What a player does who doesn't name their hat.
pub spec fn quiet_move(swap: Swap?) -> Move {
  if swap is some(wanted) { :swap(wanted) } else { :pass }
}

// True if this is the `previous` round, with one more step in which `move` was played.
pub spec fn Round.follows(self, previous: Round, move: Move) -> Bool {
  newest = @steps.last() else return false
  @steps == previous.steps + [newest]
    and newest.turn == previous.turn
    and newest.known_before == previous.knowledge
    and @supply == previous.supply
    and @human == previous.human
    and @dealt == previous.dealt
    and @hinted_steps == previous.hinted_steps
    and move == match newest.event {
      :named(said, _) => Move.name(said)
      :swapped(swap) => Move.swap(swap)
      :passed => Move.pass
    }
}

// True if the row matches the real one at every hat that the watcher has seen.
spec fn Round.looks_real_to(self, watcher: Seat, row: Row) -> Bool {
  every seat: Seat {
    if @knowledge.seen[watcher][seat] { row[seat] == @row[seat] }
  }
}

// True if the rules allow any swap that the move orders, and a rival names only its real color.
spec fn Round.may_play(self, mover: Seat, move: Move) -> Bool {
  match move {
    :name(said) => mover == @human or said == @row[mover]
    :swap(swap) => may_swap(@steps, mover, swap)
    :pass => true
  }
}

// True if `heard` is what's known now, less the rows in which the move would have sounded
// different. The rest keep their order. A row that a named hat is about to rule out may stay or go.
spec fn Round.is_rightly_heard(self, move: Move, heard: Knowledge) -> Bool {
  heard.rows.has(@row)
    and heard.seen == @knowledge.seen
    and heard.rows == @knowledge.rows.filter(row => heard.rows.has(row))
    and if @turn is some(turn) {
      every row: Row {
        if move is not :name(_) or row[turn.seat] == @row[turn.seat] {
          heard.rows.has(row) == (@knowledge.rows.has(row) and @sounds_right(turn.seat, move, row))
        }
      }
    } else {
      true
    }
}

// True if the mover would have spoken up, or kept quiet, in the same way with the hats in `row`.
spec fn Round.sounds_right(self, mover: Seat, move: Move, row: Row) -> Bool {
  mover == @human or (move is :name(_)) == is_certain(@supply, @human, @steps, mover, row)
}

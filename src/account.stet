// The step-by-step account of who knew what, which can be read when a round is over.
import ./game { Game, Lineup, RoundIndex }
import ./hats { Seat }
import ./hindsight { Insight }
import ./reasons
import ./round { Round, hint_cost }
import ./screen { listed, mention, row_text, supply_text }

// A numbered heading gives the round's number and its supply.
pub type Heading = plain | numbered

// Returns the account of any round that's over. The one that's being played has none yet, since it
// would give away the deal.
pub fn recall(game: Game, round_index: RoundIndex, heading: Heading) -> Text? {
  claim match game.finished_round(round_index) {
    some(round) => result == write(round, Lineup { round_index }, heading)
    none => result is none
  }

  // Nobody peeks.
  claim if round_index == game.lineup.round_index and game.round.turn is not none { result is none }

  write(try game.finished_round(round_index), Lineup { round_index }, heading)
}

// This isn't given the Game, so nothing that happens in a later round can show in it.
fn write(round: Round, lineup: Lineup, heading: Heading) -> Text {
  proved require round.turn is none

  title: Text = match heading {
    :plain => "Who knew what"
    :numbered => "Who knew what in round {lineup.round_index + 1} ({supply_text(round.supply)})"
  }

  var rows_open = round.supply.rows().size
  var lines: List<Text> = [
    "--- {title} ---",
    "Rows run from back to front, and [ ] marks the mover's own hat.",
    "The deal was: {row_text(round.dealt_row())}.",
    "The supply allowed {arrangements(rows_open)}.",
  ]
  certain = hindsight.certain_at_start(round)
  if not certain.is_empty() {
    lines.push("Certain at first sight: {names(certain, lineup)}.")
  }

  for index, insight in hindsight.insights(round) {
    lines.push("")
    lines.push(screen.narrate(index + 1, insight.step, lineup))
    details = hint_note(index, round)
      + reasoning(insight, round, lineup)
      + effects(insight, rows_open, lineup)
    for detail in details { lines.push("      {detail}") }
    rows_open = insight.rows_left
  }

  lines.join("\n")
}

fn arrangements(count: Int) -> Text { count.with_noun("arrangement", "arrangements") }

fn names(players: [Seat], lineup: Lineup) -> Text {
  listed(players.map(seat => mention(lineup.player(seat))))
}

// Says so if the human took any hints before the step at `index`.
fn hint_note(index: Size, round: Round) -> List<Text> {
  if not round.hinted_steps.has(index) { return [] }
  is_first_hint = round.hinted_steps[0] == index
  if is_first_hint { ["You took a hint. -{hint_cost}"] } else { ["You took a hint."] }
}

// What the mover knew as their turn began.
fn reasoning(insight: Insight, round: Round, lineup: Lineup) -> List<Text> {
  mover = insight.step.turn.seat
  var lines: List<Text> = [
    "{lineup.player(mover).title} had seen: {reasons.view_text(insight.view, mover)}",
  ]
  for exclusion in insight.exclusions { lines += reasons.explain(exclusion, round.steps, lineup) }

  colors = listed(insight.possible.map(color => "{color.name}"), "or")
  is_certain = insight.possible.size == 1
  is_named = insight.step.event is :named(_, _)
  lines.push(match (is_certain, is_named) {
    (false, false) => "It could have been {colors}."
    (false, true) => "It could have been {colors}, so that was a guess."
    (true, _) if insight.view[mover] is not none =>
      "That hat had been in sight before a swap, so it was {colors}."
    (true, _) => "So it had to be {colors}."
  })

  if is_certain and not is_named { lines.push("You could have named it!") }
  lines
}

// What the move changed for everyone.
fn effects(insight: Insight, rows_before: Int, lineup: Lineup) -> List<Text> {
  var lines = List<Text>()
  if insight.step.event is :swapped(_) {
    lines.push("The hats became: {row_text(insight.row_after)}.")
  }

  if insight.rows_left < rows_before {
    lines.push("For an onlooker, that left {insight.rows_left} of {arrangements(rows_before)}.")
  }

  if not insight.enlightened.is_empty() {
    lines.push("Now certain: {names(insight.enlightened, lineup)}.")
  }

  if not insight.spoiled.is_empty() {
    lines.push("Spoiled! No longer certain: {names(insight.spoiled, lineup)}.")
  }

  lines
}

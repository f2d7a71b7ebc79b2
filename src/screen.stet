// The text that the human sees during play. No function's text ends with a newline.
import unicode
import ./game { Game, Lineup, Player, RoundIndex, round_count }
import ./hats { Color, Row, Seat, Supply, seat_count, seats }
import ./round { Lap, Refusal, Step, hint_cost, lap_count, points_by_lap, wrong_name_penalty }

pub fn rules() -> Text {
  """
    Five people stand in a line, in hats drawn from a known supply. Each sees only
    the hats ahead. Turns go from the back to the front, for {lap_count} laps. On yours:

      red, blue, green   Name your hat, and hold it up for all to see. If you're
                         right you score {points_by_lap[0]}, {points_by_lap[1]} or {points_by_lap[2]}, by the lap. If not, you
                         lose {wrong_name_penalty}. Either way, you're done for the round.
      pass               Wait, and listen.
      swap 2 4           Once a round, order two unnamed hats to trade heads. One
                         may be yours. All hear the order, but nobody sees the hats
                         move. Names work too: swap me dev.
      hint               See what you can deduce, and what each swap may do. It
                         costs {hint_cost} point a round, but not your turn.
      why 2              Read who knew what in round 2. It's free, at any prompt.
      help, quit         Read this again, or stop.

    Your rivals never guess and never forget. Each names their hat on the first turn
    that they're certain, so their silence is a clue. Yours tells them nothing.
    """
}

// Joins words as in "Ada, Basil and Cleo".
pub fn listed(words: [Text], conjunction: Str = "and") -> Text {
  if words.size <= 1 { return words.join("") }
  "{words[..words.size - 1].join(", ")} {conjunction} {words[words.size - 1]}"
}

// A player's name for the middle of a sentence.
pub fn mention(player: Player) -> Text {
  if player == :you { "you" } else { player.title }
}

pub fn row_text(row: Row) -> Text { row.map(color => color.name).join(" ") }

pub fn indented_table(rows: [List<Text>], alignments: [unicode.Align]) -> Text {
  unicode.format_table(rows, alignments).lines().map(line => "  {line}").join("\n")
}

pub fn supply_text(supply: Supply) -> Text {
  listed(supply.colors().map(color => "{supply.count(color)} {color.name}"))
}

fn describe_supply(supply: Supply) -> Text {
  spare = Color.all.sum(color => supply.count(color)) - seat_count
  "{supply_text(supply)}, of which {spare.with_noun("hat stays", "hats stay")} in the box"
}

pub fn round_heading(lineup: Lineup) -> Text {
  "=== Round {lineup.round_index + 1} of {round_count} ==="
}

// The line as the human knows it.
pub fn board(game: Game) -> Text {
  line = indented_table(
    [
      ["Seat", "1 (back)  ", "2         ", "3         ", "4         ", "5 (front)"],
      ["Player"] + seats.map(seat => "{game.lineup.player(seat).title}"),
      ["Hat"] + seats.map(seat => hat_cell(game, seat)),
      [""] + seats.map(seat => status_cell(game, seat)),
    ],
    [],
  )
  "  Supply  {describe_supply(game.round.supply)}\n{line}"
}

fn hat_cell(game: Game, seat: Seat) -> Text {
  if game.round.shown_hat(seat) is some(color) { return color.name }
  color = game.round.human_view()[seat] else return "?"
  if seat > game.round.human { color.name } else { "seen: {color.name}" }
}

fn status_cell(game: Game, seat: Seat) -> Text {
  if game.round.shown_hat(seat) is not none { return "named" }
  if game.round.has_swapped(seat) { "swap used" } else { "has a swap" }
}

pub fn lap_heading(lap: Lap) -> Text {
  "Lap {lap + 1} of {lap_count}, for {points_by_lap[lap]} points"
}

// Tells the steps that the human hasn't heard yet, and announces each later lap as it begins.
pub fn news(game: Game, steps_told: Size) -> List<Text> {
  steps = game.round.steps
  var lines = List<Text>()
  for index in steps_told..steps.size {
    step = steps[index]
    lines.push(narrate(index + 1, step, game.lineup))
    next_turn = game.round.turn_at(index + 1)
    if next_turn is some(next) and next.lap != step.turn.lap { lines.push(lap_heading(next.lap)) }
  }

  lines
}

// Tells a step as everyone saw it. Steps are numbered from 1.
pub fn narrate(number: Int, step: Step, lineup: Lineup) -> Text {
  player = lineup.player(step.turn.seat)
  ending = if player == :you { "" } else { "s" }
  action = match step.event {
    :named(said, worn) if said == worn => "name{ending} {said.name}. Right! +{step.points()}"
    :named(said, worn) => "name{ending} {said.name}. Wrong, it's {worn.name}! {step.points()}"
    :passed => if player == :you { "pass." } else { "isn't certain, and passes." }
    :swapped(swap) => {
      verb = if player == :you { "swap" } else { "isn't certain, and swaps" }
      names = listed([mention(lineup.player(swap.rear)), mention(lineup.player(swap.front))])
      "{verb} hats {swap.rear + 1} and {swap.front + 1} ({names})."
    }
  }

  "{"{number}".pad_start(4)}. {player.title} {action}"
}

pub fn prompt(game: Game) -> Text {
  colors = game.round.supply.colors().map(color => color.name).join(", ")
  swap = if game.round.can_swap(game.round.human) { ", swap SEAT SEAT" } else { "" }
  "Your turn: {colors}{swap} or pass?"
}

pub fn refusal(reason: Refusal) -> Text {
  match reason {
    :swap_used => "You've used your swap for this round."
    :hat_named(seat) => "Hat {seat + 1} has been named, so it stays where it is."
    :not_in_supply(color) => "There are no {color.name} hats in this round."
  }
}

pub fn no_account(index: RoundIndex) -> Text { "Round {index + 1} has no account yet." }

pub fn round_ending(row: Row) -> Text {
  "The round is over. From back to front, the hats are: {row_text(row)}."
}

pub fn scores(game: Game) -> Text {
  ranked = Player.all.sorted_by(player => -game.total(player))
  rows: List<List<Text>> = ranked.map(player => {
    ["{player.title}", "{game.round_points(player)}", "{game.total(player)}"]
  })

  indented_table([["Score", "Round", "Total"]] + rows, [:left, :right, :right])
}

pub fn verdict(leaders: [Player]) -> Text {
  match leaders {
    [:you] => "You win!"
    [winner] => "{winner.title} wins."
    else => "It's a tie between {listed(leaders.map(player => mention(player)))}."
  }
}

// Nobody peeks: if two games have gone the same way in public, and agree on the hats that the human
// has seen, they look the same during play, whatever the other hats are.
pub proof fn hidden_hats_do_not_show(a: Game, b: Game, steps_told: Size) {
  require a.lineup == b.lineup, a.round.supply == b.round.supply, a.round.human == b.round.human
  require a.round.steps == b.round.steps, a.round.turn == b.round.turn
  require a.round.human_view() == b.round.human_view()

  claim board(a) == board(b)
  claim prompt(a) == prompt(b)
  claim news(a, steps_told) == news(b, steps_told)
}

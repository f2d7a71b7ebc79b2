// A referee who reads all that was typed and printed in a finished game, and follows it with hats
// and a score sheet of their own. They share nothing with the program, and learn each deal from its
// account.

data Hat { color: Text, is_seen: Bool = false, is_named: Bool = false }  // Seen by the human.

type Referee {
  players: List<Text> = ["Ada", "Basil", "You", "Cleo", "Dev"],  // From the back.
  hats: List<Hat> = [],
  swappers: Set<Int> = Set(),
  steps: Int = 0,
  position: Int = 0,  // Of the next turn, among a round's fifteen.
  laps_announced: Int = 0,
  steps_at_last_board: Int? = none,
  hinted_steps: Set<Int> = Set(),  // Numbered from 1.
  round_points: Map<Text, Int> = Map(),
  totals: Map<Text, Int> = Map(),
}

const supplies = [
  "3 red and 3 blue, of which 1 hat stays in the box",
  "4 red and 3 blue, of which 2 hats stay in the box",
  "4 red, 2 blue and 1 green, of which 2 hats stay in the box",
  "3 red, 2 blue and 1 green, of which 1 hat stays in the box",
  "2 red, 2 blue and 2 green, of which 1 hat stays in the box",
]

// Returns what's between the first `start` and the next `end`.
fn between(text: Str, start: Str, end: Str) -> Str {
  (_, some(rest)) = text.cut_text(start) else panic("no {start} in {text}")
  (found, some(_)) = rest.cut_text(end) else panic("no {end} in {rest}")
  found
}

fn seat_of(word: Str) -> Int { (word.to_int() else panic("{word} isn't a seat")) - 1 }

fn Referee.human(self) -> Int { @players.find("You") else panic("the human has left") }

fn Referee.mention(self, seat: Int) -> Text { @players[seat].replace("You", "you") }

fn Referee.look_ahead(edit self) {
  for seat in @human() + 1..5 { @hats[seat].is_seen = true }
}

fn Referee.deal(edit self, colors: Str) {
  self = Referee {
    players: @players,
    hats: colors.words().map(color => Hat { color }),
    round_points: Map.of(@players, player => (player, 0)),
    totals: @totals,
  }

  @look_ahead()
}

// Takes in a step such as "2. Basil names blue. Right! +5", and words it afresh.
fn Referee.follow_step(edit self, words: [Str]) -> Text {
  (lap, seat) = (@position / 5, @position % 5)
  expect @laps_announced == lap + 1
  player = copy @players[seat]
  is_human = player == "You"
  var action: Text = if is_human { "pass." } else { "isn't certain, and passes." }
  if words[2].starts_with("name") {
    worn = copy @hats[seat].color
    said = if is_human { words[3].trim_suffix(".") } else { worn[..] }  // A rival is never wrong.
    points = if said == worn { [5, 3, 2][lap] } else { -5 }
    outcome = if said == worn { "Right! +{points}" } else { "Wrong, it's {worn}! {points}" }
    action = "{if is_human { "name" } else { "names" }} {said}. {outcome}"
    @round_points[player] += points
    @hats[seat].is_named = true
  } else if words.find("hats") is some(at) {
    (a, b) = (seat_of(words[at + 1]), seat_of(words[at + 3]))
    expect not (@swappers.has(seat) or @hats[a].is_named or @hats[b].is_named)
    verb = if is_human { "swap" } else { "isn't certain, and swaps" }
    action = "{verb} hats {a + 1} and {b + 1} ({@mention(a)} and {@mention(b)})."
    @swappers.add(seat)
    @hats.swap(a, b)
    @look_ahead()
  }

  @steps += 1
  @position += 1
  while @position < 15 and @hats[@position % 5].is_named { @position += 1 }
  "{@steps}. {player} {action}"
}

fn Referee.hat_cell(self, seat: Int) -> Text {
  hat = @hats[seat]
  if hat.is_named or seat > @human() { return hat.color }
  if hat.is_seen { "seen: {hat.color}" } else { "?" }
}

fn Referee.status_cell(self, seat: Int) -> Text {
  if @hats[seat].is_named { return "named" }
  if @swappers.has(seat) { "swap used" } else { "has a swap" }
}

fn Referee.prompt(self, supply: Str) -> Text {
  expect @position % 5 == @human() and @steps_at_last_board == @steps
  green = if supply.contains("green") { ", green" } else { "" }
  can_swap = not @swappers.has(@human()) and @hats.count(hat => not hat.is_named) >= 2
  "Your turn: red, blue{green}{if can_swap { ", swap SEAT SEAT" } else { "" }} or pass?"
}

// Returns why the line that the human typed can't be played, if it can't.
fn Referee.objection(self, typed: [Str], supply: Str) -> Text? {
  match typed {
    ["green"] if not supply.contains("green") => "There are no green hats in this round."
    ["red" | "blue" | "green" | "pass"] => none
    ["swap", a, b] => {
      if a == b { return "A swap takes two different seats." }
      if @swappers.has(@human()) { return "You've used your swap for this round." }
      named = try [seat_of(a), seat_of(b)].filter(seat => @hats[seat].is_named).min()
      "Hat {named + 1} has been named, so it stays where it is."
    }
    ["why"] => "After why, give one round from 1 to 5, such as why 2."
    else => "Type a color, pass, swap and two seats, hint, help or quit."
  }
}

// Charges for a hint, and returns its heading.
fn Referee.follow_hint(edit self) -> Text {
  is_first = @hinted_steps.is_empty()
  @hinted_steps.add(@steps + 1)
  if not is_first { return "--- Hint ---" }
  @round_points["You"] -= 1
  "--- Hint (-1) ---"
}

fn Referee.seen_row(self) -> Text {
  var hats: List<Text> = @hats.map(hat => if hat.is_seen or hat.is_named { hat.color } else { "?" })
  hats[@human()] = "[{hats[@human()]}]"
  hats.join(" ")
}

// A referee doesn't reason, so all that they ask of the rest of a hint is that it allows the real
// hat. hint.tests checks each line of it.
fn Referee.check_hint_line(self, line: Str) {
  worn = @hats[@human()].color
  match line.words().list() {
    ["You", "have", ..] => { expect line == "You have seen: {@seen_row()}" }
    ["Not", color, ..] => { expect not color.starts_with(worn) }
    ["So" | "That" | "It", ..] => { expect line.contains(" {worn}") }
    words => {
      expect words[0] is "or" | "Chance" | "Move" | "pass" | "swap"
    }
  }
}

// Takes in the answer to a typed line. Unless there's an objection, it has to be that very move.
fn Referee.follow_answer(edit self, words: [Str], typed: [Str], supply: Str) -> Text {
  if typed is ["hint"] { return @follow_hint() }
  if @objection(typed, supply) is some(objection) { return objection }
  move: Text = match typed {
    ["pass"] => "You pass."
    ["swap", a, b] => "You swap hats {[a, b].sorted().join(" and ")} "
    else => "You name {typed[0]}."
  }

  step = @follow_step(words)
  expect step.contains(move)
  step
}

// Every line has to be one that the referee would have written, so nothing else can be let slip.
fn Referee.follow_play(edit self, play: Str, edit unread: List<Str>, supply: Str) {
  var unanswered: Str? = none, is_in_hint = false
  for line in play.lines().filter(line => not line.is_blank()) {
    if is_in_hint and not line.starts_with("Your turn") {
      @check_hint_line(line)
      continue
    }

    words = line.words().list()
    expected: Text = match words {
      _ if unanswered is some(typed) => @follow_answer(words, typed.words().list(), supply)
      ["Supply", ..] => "Supply {supply}"
      ["Seat", ..] => "Seat 1 (back) 2 3 4 5 (front)"
      ["Player", ..] => "Player {@players.join(" ")}"
      ["Hat", ..] => {
        @steps_at_last_board = @steps
        "Hat {List.filled_by(5, seat => @hat_cell(seat)).join(" ")}"
      }
      ["named" | "swap" | "has", ..] => List.filled_by(5, seat => @status_cell(seat)).join(" ")
      ["Lap", ..] => {
        @laps_announced += 1
        "Lap {@position / 5 + 1} of 3, for {[5, 3, 2][@position / 5]} points"
      }
      ["Your", ..] => @prompt(supply)
      else => {
        expect @position % 5 != @human()
        @follow_step(words)
      }
    }

    expect words.join(" ") == expected
    is_in_hint = unanswered == "hint"
    unanswered = if words is ["Your", ..] { unread.remove(0) } else { none }
    if unanswered == "help" { unanswered = none }  // Its answer has been cut from `play`.
  }

  expect @position == 15
}

fn Referee.check_ending(edit self, ending: Str) {
  for player, points in @round_points { @totals.get_or_insert(player, 0) += points }

  lines = ending.lines().filter(line => not line.is_blank())
  row = @hats.map(hat => hat.color).join(" ")
  expect lines[0] == " From back to front, the hats are: {row}."

  // The highest total comes first, and players who are level stand as they did at the start.
  ranked = Referee {}.players.sorted_by(player => -@totals[player])
  expect lines[1..7].map(line => line.words().list().join(" "))
    == ["Score Round Total"]
      + ranked.map(player => "{player} {@round_points[player]} {@totals[player]}")
}

// Each step that had any hints before it has one line to say so, straight below its own.
fn Referee.check_hint_notes(self, account: Str) {
  expect account.count("hint") == @hinted_steps.size
  paragraphs = account.split_text("\n\n").list()
  for at, step in @hinted_steps.keys() {
    expect paragraphs[step].lines()[1] == "      You took a hint.{if at == 0 { " -1" } else { "" }}"
  }
}

fn Referee.verdict(self) -> Text {
  best = @totals.values().max()
  leaders = Referee {}.players.filter(player => @totals[player] == best)
  if leaders == ["You"] { return "You win!" }
  if leaders is [winner] { return "{winner} wins." }
  names = leaders.join(", ").replace("You", "you")
  (most, some(last)) = names.cut_last(',') else panic("nobody won")
  "It's a tie between {most} and{last}."
}

// The game has to be one in which each round's account was asked for.
pub fn check_game(input: Str, output: Str) {
  var referee = Referee {}, unread = input.lines()
  rules = between(output, "\n\n", "\n\n=== Round")
  without_help = output.replace(rules, "")
  rounds = without_help.split_text("=== Round ").list()[1..]
  expect rounds.size == 5
  for index, round in rounds {
    referee.deal(between(round, "The deal was: ", "."))
    referee.follow_play(
      between(round, "{index + 1} of 5 ===", "The round is over."),
      edit unread,
      supplies[index],
    )
    referee.check_ending(between(round, "The round is over.", "Type why"))
    referee.check_hint_notes(between(round, "Who knew what", "Type why"))
    while unread.remove(0) != "" {}  // Only a blank line ends the break.
    referee.players.push(referee.players.remove(0))
  }

  expect rounds[4].contains("\n\n{referee.verdict()}\n\nType why")
}

// A referee who reads all that a finished game printed, and follows it with hats and a score sheet
// of their own. They share nothing with the program, and learn each deal from its account.

data Hat { color: Text }

type Referee {
  players: List<Text> = ["Ada", "Basil", "You", "Cleo", "Dev"],  // From the back.
  hats: List<Hat> = [],
  lap: Int = 0,
  round_points: Map<Text, Int> = Map(),
  totals: Map<Text, Int> = Map(),
}

// Returns what's between the first `start` and the next `end`.
fn between(text: Str, start: Str, end: Str) -> Str {
  (_, some(rest)) = text.cut_text(start) else panic("no {start} in {text}")
  (found, some(_)) = rest.cut_text(end) else panic("no {end} in {rest}")
  found
}

// Seats and laps are printed counting from 1.
fn index_of(word: Str) -> Int { (word.to_int() else panic("{word} isn't a number")) - 1 }

fn Referee.deal(edit self, colors: Str) {
  @hats = colors.words().map(color => Hat { color })
  @lap = 0
  @round_points = Map.of(@players, player => (player, 0))
}

// Takes in a line such as "Basil names blue. Right! +5".
fn Referee.follow_step(edit self, step: Str) {
  words = step.words().list()
  player = words[0]
  seat = @players.find(player) else panic("{player} isn't playing")
  if words[1].starts_with("name") {
    worn = @hats[seat].color
    is_right = words[2] == "{worn}."
    points = if is_right { [5, 3, 2][@lap] } else { -5 }
    expect step.ends_with(if is_right { ". Right! +{points}" } else { ". Wrong, it's {worn}! -5" })
    expect is_right or player == "You"
    @round_points[player] = points
  } else if words.find("hats") is some(at) {
    @hats.swap(index_of(words[at + 1]), index_of(words[at + 3]))
  }
}

fn Referee.follow_play(edit self, play: Str) {
  for line in play.lines() {
    match line.words().list() {
      ["Lap", lap, ..] => @lap = index_of(lap)
      [number, ..] if number.trim_suffix(".").to_int() is not none =>
        @follow_step(line.trim().trim_prefix("{number} "))
      else => {}
    }
  }
}

fn Referee.check_ending(edit self, ending: Str) {
  for player, points in @round_points { @totals.get_or_insert(player, 0) += points }

  lines = ending.lines().filter(line => not line.is_blank())
  row = @hats.map(hat => hat.color).join(" ")
  expect lines[0] == " From back to front, the hats are: {row}."

  // The highest total comes first, and players who are level stand as they did at the start.
  ranked = Referee {}.players.sorted_by(player => -@totals[player])
  expect lines[1..7].map(line => line.words().list().join(" "))
    == ["Score Round Total"]
      + ranked.map(player => "{player} {@round_points[player]} {@totals[player]}")
}

fn Referee.verdict(self) -> Text {
  best = @totals.values().max()
  leaders = Referee {}.players.filter(player => @totals[player] == best)
  if leaders == ["You"] { return "You win!" }
  if leaders is [winner] { return "{winner} wins." }
  names = leaders.join(", ").replace("You", "you")
  (most, some(last)) = names.cut_last(',') else panic("nobody won")
  "It's a tie between {most} and{last}."
}

// The game has to be one in which each round's account was asked for.
pub fn check_game(output: Str) {
  var referee = Referee {}
  rounds = output.split_text("=== Round ").list()[1..]
  expect rounds.size == 5
  for index, round in rounds {
    referee.deal(between(round, "The deal was: ", "."))
    referee.follow_play(between(round, "{index + 1} of 5 ===", "The round is over."))
    referee.check_ending(between(round, "The round is over.", "Type why"))
    referee.players.push(referee.players.remove(0))
  }

  expect rounds[4].contains("\n\n{referee.verdict()}\n\nType why")
}

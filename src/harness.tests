// Runs the real main on a simulated machine, and picks out parts of what it prints.
import server/scenarios { run_command }
import ./main

pub const turn_prompt = "Your turn: red, blue, swap SEAT SEAT or pass?\n"
pub const offer = "\nType why to see who knew what, or press Enter for the next round.\n"
pub const last_offer = "\nType why to see who knew what, or press Enter to finish.\n"
pub const goodbye = "\nYou leave the game unfinished. Goodbye!\n"

// The heading of each round's account, when it's asked for by number.
pub const headings: List<Text> = [
  "\n--- Who knew what in round 1 (3 red and 3 blue) ---\n",
  "\n--- Who knew what in round 2 (4 red and 3 blue) ---\n",
  "\n--- Who knew what in round 3 (4 red, 2 blue and 1 green) ---\n",
  "\n--- Who knew what in round 4 (3 red, 2 blue and 1 green) ---\n",
  "\n--- Who knew what in round 5 (2 red, 2 blue and 2 green) ---\n",
]

// The functions below can only be called inside this one's `scene`.
pub fn with_game(scene: fn()) { scenarios.run(main.main, autostart: false, scene) }

// Returns all that the program prints, and checks that it ends without an error.
pub fn run(arguments: Str, input: Str) -> Text {
  outcome = run_command(arguments, input: input)
  expect outcome.exit_code == 0 and outcome.stderr == ""
  outcome.stdout
}

// Most tests use seed 7, whose first deal is red, blue, red, blue, red.
pub fn play(seed: u64, input: Str) -> Text { run("--seed {seed}", input) }

// Returns what the lines in `asked` add to a game, after those in `before`.
pub fn answer(seed: u64, before: Str, asked: Str) -> Text {
  earlier = play(seed, before)
  output = play(seed, "{before}{asked}\n")
  added = output.strip_prefix(earlier.trim_suffix(goodbye)) else panic("the games differ")
  added.trim_suffix(goodbye)
}

// Returns what the account says about one step of the round that `input` ends, without its margin.
pub fn account_of_step(number: Int, seed: u64, input: Str) -> Text {
  output = play(seed, "{input}\nwhy\nquit\n")
  (_, some(account)) = output.cut_text("Who knew what") else panic("there's no account")
  paragraph = account.split_text("\n\n").list()[number]
  paragraph.lines()[1..].map(line => line.trim_prefix("      ")).join("\n")
}

// Returns each hint that `input` asks for. One has to stand between two prompts, with a blank line
// on either side.
pub fn hints(seed: u64, input: Str) -> List<Text> {
  play(seed, input).split_text(" or pass?\n\n--- Hint").list()[1..].map(rest => {
    (hint, some(after)) = rest.cut_text("\n\n") else panic("the hint doesn't end")
    expect after.starts_with("Your turn: ")
    "--- Hint{hint}"
  })
}

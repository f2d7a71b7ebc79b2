import server/scenarios
import ./harness { play, with_game }

const readme: [u8] = embed "../README.md"

test "the README's example runs as shown" with scenarios {
  page = readme.utf8() else panic("the README isn't UTF-8")
  expect page.contains("    tmp/main --seed 7\n")

  // The page breaks the game into blocks at blank lines, and marks what's typed with "> ".
  blocks = page.split_text("```text\n").list()[1..].map(rest => rest.cut_text("```").0)
  var typed = "", printed = ""
  for line in blocks.join("\n").lines() {
    if line.strip_prefix("> ") is some(command) {
      typed.add("{command}\n")
    } else {
      printed.add("{line}\n")
    }
  }

  with_game(() => { expect play(7, typed) == printed })
}

// The course of a game: its options, prompts, rounds and ending. scenes/ has the other tests that
// run main, on hints, accounts and generated sessions.
import server/scenarios { run_command }
import ./scenes/harness { goodbye, last_offer, play, run, with_game }

test "a whole game has five rounds and a verdict, and its seed repeats it" with scenarios {
  with_game(() => {
    input = "red\n\n".repeat(5)
    output = play(7, input)
    expect output.count("=== Round") == 5
    expect output.count("You name red.") == 5
    expect output.ends_with("\nIt's a tie between Ada and Cleo.\n{last_offer}")
    expect output == play(7, input)
  })
}

test "a round ends with the hats as they now are, and the points for the round and in all"
    with scenarios {
  with_game(() => {
    // The second deal is blue, blue, red, red, red, and the human stands second.
    output = play(7, "red\nwhy\n\nswap 2 5\nred\nwhy\n")
    expect output.contains("The deal was: blue blue red red red.")
    expect output.contains("""
      The round is over. From back to front, the hats are: blue red red red blue.

        Score  Round  Total
        Basil      3      8
        You        3      8
        Cleo       2      7
        Dev        0      5
        Ada        0      0
      """)
  })
}

test "a game without a seed says which one repeats it" with scenarios {
  with_game(() => {
    output = run("", "pass\n")
    seed = output.lines()[0].trim_prefix("WHOSE HAT IS MINE  (seed ").trim_suffix(")")
    expect run("--seed {seed}", "pass\n") == output
  })
}

test "a wrong option exits with 2" with scenarios {
  with_game(() => { expect run_command("--seed many").exit_code == 2 })
}

test "a slip, or a call for help, costs neither the turn nor points" with scenarios {
  with_game(() => {
    output = play(7, "\nmauve\ngreen\nswap 2 4\nswap 9 1\nhelp\nred\n")
    expect output.count("Type a color, pass") == 2
    expect output.contains("There are no green hats in this round.")
    expect output.contains("Hat 2 has been named, so it stays where it is.")
    expect output.contains("A swap takes two seats from 1 to 5")
    expect output.count("Five people stand in a line") == 2
    expect output.contains("   3. You name red. Right! +5\n")
  })
}

test "help between rounds prints the rules, and doesn't go on" with scenarios {
  with_game(() => {
    output = play(7, "red\nhelp\n")
    expect output.count("Five people stand in a line") == 2 and not output.contains("Round 2")
  })
}

test "a second swap is refused" with scenarios {
  with_game(() => {
    expect play(7, "swap me dev\nswap 1 3\n").contains("You've used your swap for this round.")
  })
}

test "quit, or the end of the input, stops the game on a turn or between rounds" with scenarios {
  with_game(() => {
    for input in ["", "quit\nred\n\n", "red\n", "red\nquit\nred\n"] {
      output = play(7, input)
      expect output.ends_with(goodbye) and not output.contains("Round 2")
    }
  })
}

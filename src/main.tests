// The course of a game: its options, prompts, rounds and ending. The other tests that run main are
// in sessions.tests, readme.tests and the files whose names end in _scenes.
import server/scenarios { run_command }
import ./harness { answer, goodbye, last_offer, offer, play, run, turn_prompt, with_game }

const no_swap = "Your turn: red, blue or pass?\n"
const won_by_basil = "blue\n\nblue\n\nblue\n\nblue\n\ngreen\n"  // With seed 4.

test "a whole game has five rounds and a verdict, and its seed repeats it" with scenarios {
  with_game(() => {
    input = "red\n\n".repeat(5)
    output = play(7, input)
    expect output.count("=== Round") == 5
    expect output.count("You name red.") == 5
    expect output.ends_with("\nIt's a tie between Ada and Cleo.\n{last_offer}")
    expect output == play(7, input)
  })
}

test "a round ends with the hats as they now are, and the points for the round and in all"
    with scenarios {
  with_game(() => {
    // The second deal is blue, blue, red, red, red, and the human stands second.
    output = play(7, "red\nwhy\n\nswap 2 5\nred\nwhy\n")
    expect output.contains("The deal was: blue blue red red red.")
    expect output.contains("""
      The round is over. From back to front, the hats are: blue red red red blue.

        Score  Round  Total
        Basil      3      8
        You        3      8
        Cleo       2      7
        Dev        0      5
        Ada        0      0
      """)
  })
}

test "a game without a seed says which one repeats it" with scenarios {
  with_game(() => {
    output = run("", "pass\n")
    seed = output.lines()[0].trim_prefix("WHOSE HAT IS MINE  (seed ").trim_suffix(")")
    expect run("--seed {seed}", "pass\n") == output
  })
}

test "the largest seed is played, and the last line needn't end with a newline" with scenarios {
  with_game(() => {
    output = play(u64.max_value(), "pass\npass\npass\nwhy")
    expect output.starts_with("WHOSE HAT IS MINE  (seed 18446744073709551615)\n")
    expect output.contains("the hats are: blue red red red blue.\n")
    expect output.contains("The deal was: red red blue red blue.\n")
    expect output == play(u64.max_value(), "pass\npass\npass\nwhy\n")
  })
}

test "a wrong option exits with 2" with scenarios {
  with_game(() => {
    outcome = run_command("--seed many")
    expect outcome.exit_code == 2 and outcome.stdout == "" and outcome.stderr.contains("integer")
  })
}

test "a slip, or a call for help, costs neither the turn nor points" with scenarios {
  with_game(() => {
    output = play(7, "\nmauve\ngreen\nswap 2 4\nswap 9 1\nhelp\nred\n")
    expect output.count("Type a color, pass") == 2
    expect output.contains("There are no green hats in this round.")
    expect output.contains("Hat 2 has been named, so it stays where it is.")
    expect output.contains("A swap takes two seats from 1 to 5")
    expect output.count("Five people stand in a line") == 2
    expect output.contains("   3. You name red. Right! +5\n")
  })
}

test "each slip on a turn gets one line, and then the same prompt" with scenarios {
  with_game(() => {
    slips = "\nmauve\ngreen\nswap 2 4\nswap 9 1\nswap\nswap me 3"
    expect answer(7, "", slips)
      == [
        "Type a color, pass, swap and two seats, hint, help or quit.",
        "Type a color, pass, swap and two seats, hint, help or quit.",
        "There are no green hats in this round.",
        "Hat 2 has been named, so it stays where it is.",
        "A swap takes two seats from 1 to 5, or two players: swap 2 4, or swap me dev.",
        "A swap takes two seats from 1 to 5, or two players: swap 2 4, or swap me dev.",
        "A swap takes two different seats.",
      ]
        .map(line => "{line}\n{turn_prompt}")
        .join("")

    swapped = "{slips}\nswap Dev me\n"
    expect play(7, swapped).contains("   3. You swap hats 3 and 5 (you and Dev).\n")
    expect answer(7, swapped, "swap 1 3") == "You've used your swap for this round.\n{no_swap}"
    expect answer(7, "{swapped}swap 1 3\n", "  Name RED \nquit")
      .starts_with("   7. You name red. Right! +3\n")
  })
}

test "when mine is the only hat left, I can't swap, and a hint has no table" with scenarios {
  with_game(() => {
    expect answer(11, "pass\n", "swap 3 4\nhint") == """
      Hat 4 has been named, so it stays where it is.
      {no_swap}
      --- Hint (-1) ---
      You have seen: red blue [?] blue red
      Not red, or Ada couldn't have been certain at step 1.
      So it has to be blue.

      {no_swap}
      """

    expect play(11, "pass\nswap 3 4\nhint\npass\npass\nquit\n").contains("  You       -1     -1\n")
  })
}

test "between rounds, a slip gets just the prompt, and a line of spaces goes on" with scenarios {
  with_game(() => {
    expect answer(3, "?\nblue\n", "whu\npass\nwhy2") == offer.repeat(3)
    expect answer(3, "?\nblue\nwhu\npass\nwhy2\n?\n", "  \nQUIT").starts_with("\n=== Round 2 of")
  })
}

test "the rules have one blank line on either side, at any prompt" with scenarios {
  with_game(() => {
    expect answer(3, "", "?") == "\n{screen.rules()}\n\n{turn_prompt}"
    expect answer(3, "?\nblue\n", "?") == "\n{screen.rules()}\n{offer}"
    expect answer(4, "{won_by_basil}why\n", "help") == "\n{screen.rules()}\n{last_offer}"
  })
}

test "help between rounds prints the rules, and doesn't go on" with scenarios {
  with_game(() => {
    output = play(7, "red\nhelp\n")
    expect output.count("Five people stand in a line") == 2 and not output.contains("Round 2")
  })
}

test "a second swap is refused" with scenarios {
  with_game(() => {
    expect play(7, "swap me dev\nswap 1 3\n").contains("You've used your swap for this round.")
  })
}

test "quit, or the end of the input, stops the game on a turn or between rounds" with scenarios {
  with_game(() => {
    for input in ["", "quit\nred\n\n", "red\n", "red\nquit\nred\n"] {
      output = play(7, input)
      expect output.ends_with(goodbye) and not output.contains("Round 2")
    }
  })
}

test "quit after the verdict says no goodbye, since the game is finished" with scenarios {
  with_game(() => {
    expect play(4, "{won_by_basil}quit\n").ends_with("""
        Score  Round  Total
        Basil      5     18
        Ada        5     17
        Cleo       5     15
        Dev        0     12
        You       -5     -5

      Basil wins.
      {last_offer}
      """)
  })
}

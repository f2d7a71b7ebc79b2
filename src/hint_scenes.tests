// What a hint prints, and what it costs, in games with known seeds.
import server/scenarios
import ./harness { account_of_step, hints, play, with_game }

test "a hint gives the reasons for a hat that's settled" with scenarios {
  with_game(() => {
    input = "hint 2\nHINT\nred\nhint\nhelp\nquit\n"
    expect hints(7, input).join("\n\n") == """
      --- Hint (-1) ---
      You have seen: ? blue [?] blue red
      Not blue, or Ada would have been certain at step 1.
      So it has to be red.
      Chance of being certain straight after your move:
        Move       Ada   You  Cleo  Dev
        pass        0%  100%    0%   0%
        swap 1 3  100%    0%    0%   0%
        swap 1 4  100%  100%    0%   0%
        swap 1 5  100%  100%    0%   0%
        swap 3 4    0%  100%    0%   0%
        swap 3 5    0%  100%  100%   0%
        swap 4 5    0%  100%  100%   0%
      """
  })
}

test "a hint can be asked for again, and after my swap it has no table" with scenarios {
  with_game(() => {
    input = "pass\nhint\nhint\nswap 3 4\nhint\nblue\nwhy\nquit\n"
    expect hints(2, input).join("\n\n") == """
      --- Hint (-1) ---
      You have seen: blue red [?] blue red
      It could be red (50%) or blue (50%).
      Chance of being certain straight after your move:
        Move       Ada   You  Cleo   Dev
        pass      100%    0%  100%    0%
        swap 1 3  100%  100%  100%    0%
        swap 1 4  100%    0%  100%    0%
        swap 1 5  100%    0%  100%  100%
        swap 3 4  100%  100%    0%    0%
        swap 3 5  100%  100%  100%    0%
        swap 4 5  100%    0%  100%    0%

      --- Hint ---
      You have seen: blue red [?] blue red
      It could be red (50%) or blue (50%).
      Chance of being certain straight after your move:
        Move       Ada   You  Cleo   Dev
        pass      100%    0%  100%    0%
        swap 1 3  100%  100%  100%    0%
        swap 1 4  100%    0%  100%    0%
        swap 1 5  100%    0%  100%  100%
        swap 3 4  100%  100%    0%    0%
        swap 3 5  100%  100%  100%    0%
        swap 4 5  100%    0%  100%    0%

      --- Hint ---
      You have seen: red red [blue] blue blue
      That hat was in sight before a swap, so it's blue.
      """
  })
}

test "a hint weighs each deal by its draws, and drops a player who has named their hat"
    with scenarios {
  with_game(() => {
    input = "red\n\nhint\npass\nhint\nquit\n"
    expect hints(20, input).join("\n\n") == """
      --- Hint (-1) ---
      You have seen: ? [?] blue red blue
      It could be red (67%) or blue (33%).
      Chance of being certain straight after your move:
        Move      Basil   You  Cleo   Dev  Ada
        pass       100%    0%    0%    0%   0%
        swap 1 2   100%  100%    0%    0%   0%
        swap 1 3   100%    0%    0%    0%   0%
        swap 1 4   100%    0%    0%    0%   0%
        swap 1 5   100%    0%    0%    0%   0%
        swap 2 3   100%  100%    0%    0%   0%
        swap 2 4   100%  100%    0%    0%   0%
        swap 2 5   100%  100%    0%    0%   0%
        swap 3 4   100%    0%  100%    0%   0%
        swap 3 5   100%    0%  100%  100%   0%
        swap 4 5   100%    0%    0%  100%   0%

      --- Hint ---
      You have seen: red [?] red blue blue
      It could be red (67%) or blue (33%).
      Chance of being certain straight after your move:
        Move       You  Cleo   Dev  Ada
        pass        0%  100%  100%   0%
        swap 2 3  100%    0%  100%   0%
        swap 2 4  100%  100%    0%   0%
        swap 2 5  100%  100%  100%   0%
        swap 3 4    0%  100%  100%   0%
        swap 3 5    0%  100%  100%   0%
        swap 4 5    0%  100%  100%   0%
      """
  })
}

test "a hint's chances needn't add up to 100" with scenarios {
  with_game(() => {
    input = "blue\n\nblue\n\nhint\nswap me 5\nhint\nquit\n"
    expect hints(23, input).join("\n\n") == """
      --- Hint (-1) ---
      You have seen: [?] red blue red red
      It could be red (33%), blue (33%) or green (33%).
      Chance of being certain straight after your move:
        Move       You  Cleo   Dev   Ada  Basil
        pass        0%    0%    0%    0%     0%
        swap 1 2  100%    0%    0%    0%     0%
        swap 1 3  100%    0%    0%    0%     0%
        swap 1 4  100%    0%    0%    0%     0%
        swap 1 5  100%    0%    0%    0%     0%
        swap 2 3    0%  100%    0%    0%     0%
        swap 2 4    0%  100%    0%    0%     0%
        swap 2 5    0%  100%    0%    0%     0%
        swap 3 4    0%    0%  100%    0%     0%
        swap 3 5    0%    0%  100%    0%     0%
        swap 4 5    0%    0%    0%  100%     0%

      --- Hint ---
      You have seen: [red] blue red red green
      That hat was in sight before a swap, so it's red.
      """
  })
}

test "a half is rounded up, and a hint's reason may cite several steps" with scenarios {
  with_game(() => {
    input = "red\n\nblue\n\npass\npass\npass\n\nhint\npass\nhint\nquit\n"
    expect hints(170, input).join("\n\n") == """
      --- Hint (-1) ---
      You have seen: ? ? ? red [?]
      Not red, or Cleo would have been certain at step 1,
        or Basil couldn't have been certain at step 4.
      It could be blue (71%) or green (29%).
      Chance of being certain straight after your move:
        Move      Cleo   Dev   Ada  You
        pass      100%    0%    0%   0%
        swap 1 2  100%   57%    0%   0%
        swap 1 3  100%    0%    0%   0%
        swap 1 5  100%    0%   57%   0%
        swap 2 3  100%  100%    0%   0%
        swap 2 5  100%  100%    0%   0%
        swap 3 5  100%    0%  100%   0%

      --- Hint ---
      You have seen: red ? ? red [?]
      It could be red (38%), blue (38%) or green (25%).
      Chance of being certain straight after your move:
        Move       Dev   Ada  You
        pass      100%  100%   0%
        swap 2 3  100%   25%   0%
        swap 2 5  100%  100%   0%
        swap 3 5  100%  100%   0%
      """
  })
}

test "in the last lap, only those ahead of me have a column in a hint" with scenarios {
  with_game(() => {
    input = "pass\npass\nhint\npass\nwhy\nquit\n"
    expect hints(4, input).join("\n\n") == """
      --- Hint (-1) ---
      You have seen: red red [?] blue blue
      It could be red (50%) or blue (50%).
      Chance of being certain straight after your move:
        Move      Cleo
        pass      100%
        swap 3 4    0%
      """
  })
}

test "a hint has no table if nobody has a turn to come" with scenarios {
  with_game(() => {
    input = "hint\nblue\n\npass\npass\npass\n\npass\npass\npass\n\npass\npass\nhint\npass\nquit\n"
    expect hints(77, input).join("\n\n") == """
      --- Hint (-1) ---
      You have seen: ? red [?] blue red
      Not red, or Ada would have been certain at step 1.
      So it has to be blue.
      Chance of being certain straight after your move:
        Move       Ada   You  Cleo  Dev
        pass        0%  100%  100%   0%
        swap 1 3  100%    0%  100%   0%
        swap 1 4  100%  100%    0%   0%
        swap 1 5  100%  100%  100%   0%
        swap 3 4    0%  100%  100%   0%
        swap 3 5    0%  100%  100%   0%
        swap 4 5    0%  100%  100%   0%

      --- Hint (-1) ---
      You have seen: red blue red ? [?]
      Not red, or Ada couldn't have been certain at step 3.
      It could be blue (50%) or green (50%).
      """
  })
}

test "a hint counts the hats in sight, and a rival may learn from one that a swap brings"
    with scenarios {
  with_game(() => {
    input = "hint\nred\n\nblue\n\nhint\nswap me 2\nhint\nblue\n\ngreen\n\nred\n\n"
    expect hints(2, input).join("\n\n") == """
      --- Hint (-1) ---
      You have seen: ? red [?] blue blue
      Not blue, or Ada would have been certain at step 1.
      So it has to be red.
      Chance of being certain straight after your move:
        Move       Ada   You  Cleo  Dev
        pass        0%  100%    0%   0%
        swap 1 3  100%    0%    0%   0%
        swap 1 4  100%  100%    0%   0%
        swap 1 5  100%  100%    0%   0%
        swap 3 4    0%  100%    0%   0%
        swap 3 5    0%  100%  100%   0%
        swap 4 5    0%  100%  100%   0%

      --- Hint (-1) ---
      You have seen: [?] red red blue green
      Not green: every green hat was accounted for.
      It could be red (67%) or blue (33%).
      Chance of being certain straight after your move:
        Move       You  Cleo   Dev   Ada  Basil
        pass        0%    0%    0%    0%     0%
        swap 1 2  100%    0%    0%    0%     0%
        swap 1 3  100%   33%    0%    0%     0%
        swap 1 4  100%   33%   33%    0%     0%
        swap 1 5  100%   33%   33%    0%     0%
        swap 2 3    0%  100%    0%    0%     0%
        swap 2 4    0%  100%    0%    0%     0%
        swap 2 5    0%  100%    0%    0%     0%
        swap 3 4    0%    0%  100%    0%     0%
        swap 3 5    0%    0%  100%    0%     0%
        swap 4 5    0%    0%    0%  100%     0%

      --- Hint ---
      You have seen: [blue] red red blue green
      That hat was in sight before a swap, so it's blue.
      """
  })
}

test "the account notes each step that had any hints before it, and the first one's cost"
    with scenarios {
  with_game(() => {
    input = "pass\nhint\nhint\nswap 3 4\nhint\nblue"
    expect account_of_step(3, seed: 2, input).starts_with("You had seen")
    expect account_of_step(7, seed: 2, input).starts_with("You took a hint. -1\nYou had seen")
    expect account_of_step(11, seed: 2, input).starts_with("You took a hint.\nYou had seen")
    expect account_of_step(10, seed: 4, input: "pass\npass\nhint\npass") == """
      You took a hint. -1
      You had seen: red red [?] blue blue
      It could have been red or blue.
      """
  })
}

test "a hint costs a point in the score but not in the step, and none between rounds"
    with scenarios {
  with_game(() => {
    output = play(7, "hint 2\nHINT\nred\nhint\nhelp\nquit\n")
    expect output.contains("Type a color, pass, swap and two seats, hint, help or quit.")
    expect output.contains("   3. You name red. Right! +5\n")
    expect output.contains("""
        Dev        5      5
        You        4      4
        Ada        0      0
      """)

    expect play(7, "red\nhint\n\nred\n") == play(7, "red\nwhu\n\nred\n")
  })
}

// Asking for a round's account, with its number or without, in games with known seeds.
import server/scenarios
import ./harness { answer, headings, hints, last_offer, offer, play, turn_prompt, with_game }

// Returns the lines below the heading that `why` alone prints, when `before` has ended a round.
fn account_after(seed: u64, before: Str) -> Text {
  printed = answer(seed, before, "why")
  body = printed.strip_prefix("\n--- Who knew what ---\n") else panic("there's no account")
  body.trim_suffix(offer).trim_suffix(last_offer)
}

test "each round's account is there for the asking, but not before the round is over"
    with scenarios {
  with_game(() => {
    expect not play(7, "why\n").contains("Who knew what")

    output = play(7, "red\nwhu\nwhy\n\n".repeat(4) + "red\nwhy\n")
    expect output.count("--- Who knew what ---") == 5
    expect output.contains("The deal was: red blue red blue red.")
    expect output.ends_with(last_offer)
  })
}

test "an earlier round's account can be read on my turn, with its seats and hints" with scenarios {
  with_game(() => {
    first = account_after(7, "red\n")
    expect first.contains("The deal was: red blue red blue red.\n")
    expect answer(7, "red\n\n", "why 1") == "{headings[0]}{first}\n{turn_prompt}"

    moves = "pass\nhint\nswap 3 4\nhint\nblue\n"
    hinted = account_after(2, moves)
    expect hinted.count("You took a hint.") == 2
    expect answer(2, "{moves}\n", "why 1") == "{headings[0]}{hinted}\n{turn_prompt}"
    expect answer(2, "{moves}\nwhy 1\nblue\n", "why 2")
      == "{headings[1]}{account_after(2, "{moves}\nblue\n")}{offer}"
  })
}

test "accounts can be read between the hints and moves of a later round" with scenarios {
  with_game(() => {
    before = "blue\n\nblue\n\n"
    prompt = "Your turn: red, blue, green, swap SEAT SEAT or pass?\n"
    expect answer(23, before, "why 2")
      == "{headings[1]}{account_after(23, "blue\n\nblue\n")}\n{prompt}"

    swapped = "{before}why 2\nhint\nswap me 5\n"
    no_swap = "Your turn: red, blue, green or pass?\n"
    expect answer(23, swapped, "why 1") == "{headings[0]}{account_after(23, "blue\n")}\n{no_swap}"
    expect answer(23, "{swapped}why 1\nhint\n", "why 4") == "Round 4 has no account yet.\n{no_swap}"
    expect hints(23, "{swapped}why 1\nhint\n") == hints(23, "{before}hint\nswap me 5\nhint\n")
  })
}

test "between rounds, why takes a number or stands alone" with scenarios {
  with_game(() => {
    expect answer(20, "red\n\nred\n", "why 1\nWHY 2\nwhy\nwhy 3")
      == [
        "{headings[0]}{account_after(20, "red\n")}{offer}",
        "{headings[1]}{account_after(20, "red\n\nred\n")}{offer}",
        "\n--- Who knew what ---\n{account_after(20, "red\n\nred\n")}{offer}",
        "Round 3 has no account yet.\n{offer}",
      ].join("")
  })
}

test "after the verdict, any round's account can be read" with scenarios {
  with_game(() => {
    rounds = ["hint\nred\n", "blue\n", "hint\nswap me 2\nhint\nblue\n", "green\n", "why 4\nred\n"]
    for index, heading in headings {
      expect answer(2, rounds.join("\n"), "why {index + 1}")
        == "{heading}{account_after(2, rounds[..=index].join("\n"))}{last_offer}"
    }
  })
}

test "why needs one round from 1 to 5" with scenarios {
  with_game(() => {
    advice = "After why, give one round from 1 to 5, such as why 2.\n"
    expect answer(7, "", "why\nwhy 0\nwhy 6\nwhy two\nwhy 2 3") == "{advice}{turn_prompt}".repeat(5)
    expect answer(7, "red\n", "why 6\nwhy 1 1") == "{advice}{offer}".repeat(2)
    expect answer(7, "red\n\n".repeat(4) + "red\n", "why 6") == "{advice}{last_offer}"
  })
}

test "a round that hasn't begun has no account" with scenarios {
  with_game(() => {
    expect answer(7, "", "why 2") == "Round 2 has no account yet.\n{turn_prompt}"
    expect answer(7, "", "Why 5") == "Round 5 has no account yet.\n{turn_prompt}"
    expect answer(7, "red\n", "why 2") == "Round 2 has no account yet.\n{offer}"
  })
}

test "the round that's being played has no account, since it would show me my hat" with scenarios {
  with_game(() => {
    expect answer(7, "", "why 1") == "Round 1 has no account yet.\n{turn_prompt}"
    expect answer(7, "red\n\n", "why 2") == "Round 2 has no account yet.\n{turn_prompt}"
  })
}

test "a round gets its account as it ends, and the next one then has none" with scenarios {
  with_game(() => {
    expect answer(7, "why 1\nred\n", "why 1") == "{headings[0]}{account_after(7, "red\n")}{offer}"
    expect answer(7, "why 1\nred\nwhy 1\n\n", "why 2")
      == "Round 2 has no account yet.\n{turn_prompt}"
  })
}

test "an account tells of a hat that I knew at first sight, and got wrong after a hint"
    with scenarios {
  with_game(() => {
    expect account_after(13, "red\n\nred\n\nhint\nblue\n").starts_with("""
      Rows run from back to front, and [ ] marks the mover's own hat.
      The deal was: red green blue blue red.
      The supply allowed 70 arrangements.
      Certain at first sight: you.

         1. You name blue. Wrong, it's red! -5
            You took a hint. -1
            You had seen: [?] green blue blue red
            Not blue: every blue hat was accounted for.
            Not green: every green hat was accounted for.
            So it had to be red.
            For an onlooker, that left 38 of 70 arrangements.
      """)
  })
}

import ./hats { Supply, Swap }

const lineup = Lineup { round_index: 0 }
const supply = Supply { red: 3, blue: 3 }

test "the account of a silence, a missed chance, a spoiled deduction and a guess" {
  var round = Round(supply, [:red, :blue, :red, :red, :blue], human: 2)
  round.play_computer(none)
  round.play_computer(none)
  round.play_human(:pass)
  round.play_computer(none)
  round.play_computer(none)
  round.play_computer(Swap { rear: 0, front: 2 })
  round.play_human(:name(:blue))
  round.play_computer(none)

  expect write(round, lineup).join("\n") == """
    --- Who knew what ---
    Rows run from back to front, and [ ] marks the mover's own hat.
    The deal was: red blue red red blue.
    The supply allowed 20 arrangements.

       1. Ada isn't certain, and passes.
          Ada had seen: [?] blue red red blue
          It could have been red or blue.
          For an onlooker, that left 12 of 20 arrangements.
          Now certain: Basil.

       2. Basil names blue. Right! +5
          Basil had seen: ? [?] red red blue
          Not red, or Ada would have been certain at step 1.
          So it had to be blue.
          For an onlooker, that left 6 of 12 arrangements.
          Now certain: you and Cleo.

       3. You pass.
          You had seen: ? blue [?] red blue
          Not blue, or Ada would have been certain at step 1.
          So it had to be red.
          You could have named it!

       4. Cleo names red. Right! +5
          Cleo had seen: ? blue ? [?] blue
          Not blue, or Ada would have been certain at step 1.
          So it had to be red.
          For an onlooker, that left 2 of 6 arrangements.
          Now certain: Dev.

       5. Dev names blue. Right! +5
          Dev had seen: ? blue ? red [?]
          Not red, or Cleo couldn't have been certain at step 4.
          So it had to be blue.

       6. Ada isn't certain, and swaps hats 1 and 3 (Ada and you).
          Ada had seen: [?] blue red red blue
          It could have been red or blue.
          The hats became: red blue red red blue.
          Now certain: Ada.
          Spoiled! No longer certain: you.

       7. You name blue. Wrong, it's red! -5
          You had seen: ? blue [?] red blue
          It could have been red or blue, so that was a guess.
          For an onlooker, that left 1 of 2 arrangements.

       8. Ada names red. Right! +2
          Ada had seen: [red] blue red red blue
          That hat had been in sight before a swap, so it was red.
    """
}

test "the account of a hat that's known at first sight" {
  var round = Round(supply, [:blue, :red, :red, :red, :blue], human: 0)
  round.play_human(:name(:blue))
  while round.turn is not none { round.play_computer(none) }

  lines = write(round, Lineup { round_index: 2 })
  expect lines.has("Certain at first sight: you.")
  expect lines.has("      Not red: every red hat was accounted for.")
}

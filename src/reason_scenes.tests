// The reasons that an account prints, in games with known seeds.
import server/scenarios
import ./harness { account_of_step, with_game }

test "a reason gives every step that it rests on" with scenarios {
  with_game(() => {
    expect account_of_step(9, seed: 2, input: "pass\npass\npass") == """
      Dev had seen: ? red ? blue [?]
      Not blue, or Ada would have been certain at step 1,
        or Cleo would have been certain at step 4.
      So it had to be red.
      """
  })
}

test "a reason that rests on one step takes one line" with scenarios {
  with_game(() => {
    expect account_of_step(2, seed: 7, input: "red") == """
      Basil had seen: ? [?] red blue red
      Not red, or Ada would have been certain at step 1.
      So it had to be blue.
      For an onlooker, that left 6 of 12 arrangements.
      Now certain: you.
      """
  })
}

test "a reason may cite one rival twice" with scenarios {
  with_game(() => {
    expect account_of_step(9, seed: 249, input: "red\n\nred\n\nswap me 5\nblue") == """
      Basil had seen: red ? red ? [?]
      Not blue, or Dev couldn't have been certain at step 3,
        or Ada would have been certain at step 4,
        or Ada would have been certain at step 8.
      Not green, or Dev couldn't have been certain at step 3,
        or Ada would have been certain at step 8.
      So it had to be red.
      """

    expect account_of_step(9, seed: 303, input: "red\n\nred\n\nred\n\npass\npass\npass") == """
      You had seen: red ? red blue [?]
      Not red, or Basil would have been certain at step 4,
        or Basil couldn't have been certain at step 8.
      Not blue, or Ada couldn't have been certain at step 3,
        or Basil would have been certain at step 4.
      So it had to be green.
      You could have named it!
      """
  })
}

test "a reason cites both silences and names, but never the human's moves" with scenarios {
  with_game(() => {
    expect account_of_step(9, seed: 14, input: "red\n\nred\n\nswap me 5\nblue") == """
      Basil had seen: red ? red green [?]
      Not red, or Dev couldn't have been certain at step 3,
        or Ada couldn't have been certain at step 8.
      Not green: every green hat was accounted for.
      So it had to be blue.
      """

    expect account_of_step(5, seed: 36, input: "red\n\nred\n\nred\n\nred") == """
      You had seen: ? ? red ? [?]
      Not red, or Cleo would have been certain at step 1,
        or Ada couldn't have been certain at step 3.
      Not green, or Cleo would have been certain at step 1,
        or Ada couldn't have been certain at step 3,
        or Basil would have been certain at step 4.
      So it had to be blue.
      """

    expect account_of_step(13, seed: 1, input: "red\n\nred\n\nred\n\nred\n\nswap 2 4\npass\npass")
      == """
        Cleo had seen: blue ? red ? [?]
        Not red, or Dev would have been certain at step 1,
          or Ada would have been certain at step 2.
        Not blue, or Dev would have been certain at step 1,
          or Ada would have been certain at step 2.
        So it had to be green.
        """
  })
}

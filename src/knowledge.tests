const three_and_three = Supply { red: 3, blue: 3 }

test "a player who sees every red hat is wearing blue" {
  knowledge = Knowledge(three_and_three)
  expect knowledge.certainty(0, [:blue, :red, :red, :blue, :red]) == :blue
  expect knowledge.certainty(0, [:blue, :red, :red, :blue, :blue]) is none
}

test "the front player, who sees nothing, learns from four silences" {
  var knowledge = Knowledge(Supply { red: 5, blue: 4 })
  row: Row = [:blue, :red, :blue, :blue, :red]
  for seat in 0..4 {
    expect knowledge.certainty(4, row) is none
    expect knowledge.certainty(seat, row) is none
    knowledge.hear(seat, none)
  }

  expect knowledge.certainty(4, row) == :red
}

test "hearing a hat named tells more than seeing it" {
  var heard = Knowledge(three_and_three), shown = Knowledge(three_and_three)
  row: Row = [:blue, :red, :red, :blue, :red]
  heard.hear(0, :blue)
  shown.show(0, :blue)
  expect heard.certainty(1, row) == :red
  expect shown.certainty(1, row) is none
}

test "a swap hands the rear player a hat that they've seen, and spoils the other's deduction" {
  var knowledge = Knowledge(three_and_three)
  row: Row = [:red, :red, :blue, :blue, :red]
  knowledge.hear(0, none)
  expect knowledge.certainty(1, row) == :red

  swap = Swap { rear: 0, front: 1 }
  knowledge.follow(swap)
  expect knowledge.certainty(0, swap.applied_to(row)) == :red
  expect knowledge.certainty(1, swap.applied_to(row)) is none
}

test "a player remembers a hat that has moved behind them" {
  var knowledge = Knowledge(three_and_three)
  knowledge.follow(Swap { rear: 0, front: 4 })
  expect knowledge.view(2, [:red, :red, :blue, :blue, :blue]) == [:red, none, none, :blue, :blue]
}

test "a supply lists each of its rows once" {
  expect Supply { red: 5, blue: 0 }.rows() == [[:red, :red, :red, :red, :red]]
  expect Supply { red: 3, blue: 3 }.rows().size == 20
  expect Supply { red: 2, blue: 2, green: 2 }.rows().size == 90
  expect Set.of(Supply { red: 5, blue: 5, green: 5 }.rows()).size == 243
}

test "a deal comes from the supply" (supply: Supply, seed: u64) {
  var rng = random.new(seed)
  expect supply.allows(supply.deal(edit rng))
}

test "every row of a supply gets dealt" {
  supply = Supply { red: 3, blue: 2, green: 1 }
  var rng = random.new(1), dealt = Set<Row>()
  for _ in 0..2000 { dealt.add(supply.deal(edit rng)) }
  expect dealt == Set.of(supply.rows())
}

test "a swap trades two hats and leaves the others" {
  expect Swap { rear: 0, front: 3 }.applied_to([:red, :red, :blue, :green, :blue])
    == [:green, :red, :blue, :red, :blue]
}

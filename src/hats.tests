test "a supply lists each of its rows once" {
  expect Supply { red: 5, blue: 0 }.rows() == [[:red, :red, :red, :red, :red]]
  expect Supply { red: 3, blue: 3 }.rows().size == 20
  expect Supply { red: 2, blue: 2, green: 2 }.rows().size == 90
  expect Set.of(Supply { red: 5, blue: 5, green: 5 }.rows()).size == 243
}

test "a deal comes from the supply" (supply: Supply, seed: u64) {
  var rng = random.new(seed)
  expect supply.allows(supply.deal(edit rng))
}

test "every row of a supply gets dealt" {
  supply = Supply { red: 3, blue: 2, green: 1 }
  var rng = random.new(1), dealt = Set<Row>()
  for _ in 0..2000 { dealt.add(supply.deal(edit rng)) }
  expect dealt == Set.of(supply.rows())
}

test "a row has as many ways as there are draws of five hats that give it" {
  box: [Color; 7] = [:red, :red, :red, :red, :blue, :blue, :green]
  var draws = Map<Row, Int>()
  for n in 0..7.pow(5) {
    picks = [n % 7, n / 7 % 7, n / 49 % 7, n / 343 % 7, n / 2401]
    row: Row = [box[picks[0]], box[picks[1]], box[picks[2]], box[picks[3]], box[picks[4]]]
    if Set.of(picks).size == 5 { draws.increment(row) }
  }

  supply = Supply { red: 4, blue: 2, green: 1 }
  expect Map.of(supply.rows(), row => (row, supply.ways_to_draw(row))) == draws
}

test "a swap trades two hats and leaves the others" {
  expect Swap { rear: 0, front: 3 }.applied_to([:red, :red, :blue, :green, :blue])
    == [:green, :red, :blue, :red, :blue]
}

import ./game { Player }
import ./hats { Color, Row, Supply, Swap, seats }
import ./model { Model }
import ./replays { first_change_in_certainty, half_deaf_model, model_after, random_round }
import ./round { Step }

const lineup = Lineup { round_index: 0 }
const supply = Supply { red: 3, blue: 3 }

test "the account of a silence, a missed chance, a spoiled deduction and a guess" {
  var round = Round(supply, [:red, :blue, :red, :red, :blue], human: 2)
  round.play_computer(none)
  round.play_computer(none)
  round.play_human(:pass)
  round.play_computer(none)
  round.play_computer(none)
  round.play_computer(Swap { rear: 0, front: 2 })
  round.play_human(:name(:blue))
  round.play_computer(none)

  expect write(round, lineup, :plain) == """
    --- Who knew what ---
    Rows run from back to front, and [ ] marks the mover's own hat.
    The deal was: red blue red red blue.
    The supply allowed 20 arrangements.

       1. Ada isn't certain, and passes.
          Ada had seen: [?] blue red red blue
          It could have been red or blue.
          For an onlooker, that left 12 of 20 arrangements.
          Now certain: Basil.

       2. Basil names blue. Right! +5
          Basil had seen: ? [?] red red blue
          Not red, or Ada would have been certain at step 1.
          So it had to be blue.
          For an onlooker, that left 6 of 12 arrangements.
          Now certain: you and Cleo.

       3. You pass.
          You had seen: ? blue [?] red blue
          Not blue, or Ada would have been certain at step 1.
          So it had to be red.
          You could have named it!

       4. Cleo names red. Right! +5
          Cleo had seen: ? blue ? [?] blue
          Not blue, or Ada would have been certain at step 1.
          So it had to be red.
          For an onlooker, that left 2 of 6 arrangements.
          Now certain: Dev.

       5. Dev names blue. Right! +5
          Dev had seen: ? blue ? red [?]
          Not red, or Ada would have been certain at step 1,
            or Cleo couldn't have been certain at step 4.
          So it had to be blue.

       6. Ada isn't certain, and swaps hats 1 and 3 (Ada and you).
          Ada had seen: [?] blue red red blue
          It could have been red or blue.
          The hats became: red blue red red blue.
          Now certain: Ada.
          Spoiled! No longer certain: you.

       7. You name blue. Wrong, it's red! -5
          You had seen: ? blue [?] red blue
          It could have been red or blue, so that was a guess.
          For an onlooker, that left 1 of 2 arrangements.

       8. Ada names red. Right! +2
          Ada had seen: [red] blue red red blue
          That hat had been in sight before a swap, so it was red.
    """
}

test "the account of a hat that's known at first sight" {
  var round = Round(supply, [:blue, :red, :red, :red, :blue], human: 0)
  round.play_human(:name(:blue))
  while round.turn is not none { round.play_computer(none) }

  lines = write(round, Lineup { round_index: 2 }, :plain).lines()
  expect lines.has("Certain at first sight: you.")
  expect lines.has("      Not red: every red hat was accounted for.")
}

// What the round's account says of each step.
pub fn step_paragraphs(round: Round, standing: Lineup) -> List<Text> {
  write(round, standing, :plain).split_text("\n\n").map(text => "{text}")[1..]
}

// True if, after the swaps in `earlier`, the deal has each of these hats, where "?" may be any.
fn ends_as(dealt: Row, earlier: [Step], hats: [Str]) -> Bool {
  var row = dealt
  for step in earlier {
    if step.event is :swapped(swap) { row.swap(swap.rear, swap.front) }
  }

  seats.all(seat => hats[seat] == "?" or hats[seat] == row[seat].name)
}

// Checks the printed reasons as a player would on paper, by trying each deal that they rule out.
fn check_reasons(round: Round) {
  differences =
    Map.of(round.supply.rows(), dealt => (dealt, first_change_in_certainty(round, dealt)))
  for index, paragraph in step_paragraphs(round, lineup) {
    (_, some(seen)) = paragraph.lines()[1].cut(':') else panic("nothing was seen")
    for color in Color.all {
      (_, some(rest)) = paragraph.cut_text("Not {color.name}") else continue
      (reason, _) = rest.cut('.')
      cited = reason.words().filter_map(word => word.trim_suffix(",").to_int())

      var hats = seen.words().list()
      hats[round.steps[index].turn.seat] = color.name
      var needed = Set<Int>()
      for dealt, difference in differences {
        if not ends_as(dealt, round.steps[..index], hats) { continue }
        step = difference else panic("nothing rules out {dealt}")
        expect step <= index
        needed.add(step)
      }

      expect cited == needed.keys().sorted()
    }
  }
}

test "a reason cites just the steps at which its deals first go otherwise" (seed: u64) {
  set_time_limit(120s)
  for human in seats { check_reasons(random_round(seed +% u64(human), human)) }
}

// The rest of this file writes a second account, from the model alone.

fn join_last(words: [Text], conjunction: Str) -> Text {
  joined = words.join(", ")
  (most, some(last)) = joined.cut_last(',') else return joined
  "{most} {conjunction}{last}"
}

fn name_at(seat: Int, standing: Lineup) -> Text {
  ["Ada", "Basil", "You", "Cleo", "Dev"][(seat + standing.round_index) % 5]
}

// Lists the players who pass the test after the heading, or says nothing if there are none.
fn players_line(heading: Str, standing: Lineup, is_listed: fn(Int) -> Bool) -> List<Text> {
  found = [0, 1, 2, 3, 4].filter(is_listed).map(seat => name_at(seat, standing).replace("Y", "y"))
  if found.is_empty() { [] } else { ["{heading}: {join_last(found, "and")}."] }
}

fn Model.is_certain(self, seat: Int) -> Bool { @colors(seat).size == 1 }

fn Model.row_text(self) -> Text { @row().map(color => color.name).join(" ") }

// Why the mover at step `index` couldn't be wearing a color, when they hadn't seen their hat. A
// step is cited if hearing it leaves fewer worlds that would give them that color.
fn reason_against(color: Color, round: Round, index: Int, standing: Lineup) -> List<Text> {
  mover = round.steps[index].turn.seat
  var worlds_left = half_deaf_model(round, index, heard: 0).count_wearing(mover, color)
  if worlds_left == 0 {
    return ["Not {color.name}: every {color.name} hat was accounted for."]
  }

  var clauses = List<Text>()
  for heard in 1..=index {
    worlds = half_deaf_model(round, index, heard).count_wearing(mover, color)
    if worlds == worlds_left { continue }
    worlds_left = worlds

    clue = round.steps[heard - 1]
    would = if clue.event is :named(_, _) { "couldn't" } else { "would" }
    speaker = name_at(clue.turn.seat, standing)
    clauses.push("or {speaker} {would} have been certain at step {heard}")
    if worlds == 0 {
      return "Not {color.name}, {clauses.join(",\n  ")}.".lines().map(line => "{line}")
    }
  }

  panic("nothing rules it out")
}

fn modeled_reasoning(round: Round, index: Int, standing: Lineup) -> List<Text> {
  mover = round.steps[index].turn.seat
  is_named = round.steps[index].event is :named(_, _)
  before = model_after(round, index)
  seen = before.hats_seen(mover)
  var hats = seen.map(hat => "{hat?.name else "?"}")
  hats[mover] = "[{hats[mover]}]"
  var lines: List<Text> = ["{name_at(mover, standing)} had seen: {hats.join(" ")}"]

  possible = before.colors(mover)
  colors =
    join_last(Color.all.filter(color => possible.has(color)).map(color => "{color.name}"), "or")
  if seen[mover] is not none {
    lines.push("That hat had been in sight before a swap, so it was {colors}.")
  } else {
    for color in round.supply.colors() {
      if not possible.has(color) { lines += reason_against(color, round, index, standing) }
    }

    guess = if is_named { ", so that was a guess" } else { "" }
    lines.push(
      if possible.size == 1 {
        "So it had to be {colors}."
      } else {
        "It could have been {colors}{guess}."
      }
    )
  }

  if possible.size == 1 and not is_named { lines.push("You could have named it!") }
  lines
}

fn modeled_effects(round: Round, index: Int, standing: Lineup) -> List<Text> {
  before = model_after(round, index)
  after = model_after(round, index + 1)
  var lines = List<Text>()
  if round.steps[index].event is :swapped(_) { lines.push("The hats became: {after.row_text()}.") }
  if after.rows().size != before.rows().size {
    lines.push(
      "For an onlooker, that left {after.rows().size} of {before.rows().size} arrangements."
    )
  }

  named = round.steps[..index + 1]
    .filter(step => step.event is :named(_, _))
    .map(step => Int(step.turn.seat))
  lines += players_line("Now certain", standing, seat => {
    not named.has(seat) and not before.is_certain(seat) and after.is_certain(seat)
  })

  lines + players_line("Spoiled! No longer certain", standing, seat => {
    not named.has(seat) and before.is_certain(seat) and not after.is_certain(seat)
  })
}

test "every sentence of an account is what the model would say" (seed: u64, standing: Lineup) {
  set_time_limit(120s)
  round = random_round(seed, standing.seat(Player.you))
  start = model_after(round, 0)
  var expected: List<Text> = [
    "The deal was: {start.row_text()}.",
    "The supply allowed {start.rows().size} arrangements.",
  ]

  expected += players_line("Certain at first sight", standing, seat => start.is_certain(seat))
  for index, step in round.steps {
    expected += ["", screen.narrate(index + 1, step, standing)]
    details = modeled_reasoning(round, index, standing) + modeled_effects(round, index, standing)
    expected += details.map(detail => "      {detail}")
  }

  expect write(round, standing, :plain).lines()[2..].map(line => "{line}") == expected
}

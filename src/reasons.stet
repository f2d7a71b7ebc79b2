// Words what a player has seen, and why they can rule a color out, for a hint or for an account.
import ./clues { Exclusion }
import ./game { Lineup }
import ./hats { Seat }
import ./knowledge { View }
import ./round { Step }

pub fn view_text(view: View, mover: Seat) -> Text {
  hats = List.filled_by(view.size, seat => {
    hat = view[seat]?.name else "?"
    if seat == mover { "[{hat}]" } else { "{hat}" }
  })

  hats.join(" ")
}

// Returns no lines for a remembered hat, which needs no reasoning color by color.
pub fn explain(exclusion: Exclusion, steps: [Step], lineup: Lineup) -> List<Text> {
  color = exclusion.color.name
  match exclusion.clue {
    :remembered => []
    :counted => ["Not {color}: every {color} hat was accounted for."]
    :steps(cited) => List.filled_by(cited.size, line => {
      opening = if line == 0 { "Not {color}," } else { " " }
      ending = if line == cited.size - 1 { "." } else { "," }
      "{opening} or {otherwise(cited[line], steps, lineup)}{ending}"
    })
  }
}

// How the step at `index` would have gone with a deal that fails there.
fn otherwise(index: Size, steps: [Step], lineup: Lineup) -> Text {
  step = steps[index]
  would = if step.event is :named(_, _) { "couldn't" } else { "would" }
  "{lineup.player(step.turn.seat).title} {would} have been certain at step {index + 1}"
}

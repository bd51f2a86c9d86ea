// How a stint's time and players are written, in the list of stretches and above its plays.
import extra/term_ui as ui
import ./cells
import ./season { Stint }
import ./sheet { Member, Player, Sheet }

pub fn clock_range(stint: Stint) -> Text {
  "{sheet.clock_text(stint.stretch.start)} to {sheet.clock_text(stint.stretch.end).pad_start(4)}"
}

// Names the stretch's five, or says why it's set aside.
pub fn who_played(stint: Stint, game: Sheet) {
  match stint.stretch.lineup {
    :five(players) => ui.text(names(stint, game, players))
    :partial(players) => {
      known = if players.is_empty() { "." } else { ": " + names(stint, game, players) }
      ui.text(
        "Set aside, as the sheet shows {players.size} of the five{known}",
        style: cells.caution,
      )
    }
    :conflict(line) => ui.text(
      "Set aside, as no five players fit both line {line} of the sheet and the lines above it in this period. A substitution may be missing.",
      style: cells.caution,
    )
  }
}

// The players as this game's sheet lists them, with the jerseys that they wore that day.
fn members(stint: Stint, game: Sheet, players: Set<Player>) -> List<Member> {
  sheet.in_jersey_order(
    game.team(stint.stretch.side).roster.filter(member => players.has(member.player))
  )
}

fn names(stint: Stint, game: Sheet, players: Set<Player>) -> Text {
  members(stint, game, players).map(member => member.name).join(", ")
}

pub fn jerseys(stint: Stint, game: Sheet, players: Set<Player>) -> Text {
  var shown = members(stint, game, players).map(member => member.jersey)
  shown.grow_to(5, "?")
  shown.map(jersey => jersey.pad_start(2)).join(" ")
}

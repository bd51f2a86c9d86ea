// The page that lists stretches of play: those behind a combination, or those that are set aside.
import extra/term_ui as ui
import extra/tui { Run }
import ./app { App, Listing }
import ./cells { number_column, plain, text_column }
import ./season { Stint }
import ./sheet { Member, Player, Sheet }
import ./shortcuts { Shortcuts }

const columns = [
  text_column("Date"),
  cells.wide_column("Opponent"),
  number_column("Period"),
  number_column("Clock"),
  number_column("Score"),
  number_column("+/-"),
  text_column("On the court"),
]

pub fn show(edit app: App, edit keys: Shortcuts, listing: Listing) {
  stints = listing.source.stints
  count = listing.positions.size
  cells.tally_sentence(count.with_noun("stretch", "stretches"), listing.tally)
  ui.separator()
  app.screen.row = cells.list("stretches", columns, count, app.screen.row, at => {
    stint = stints[listing.positions[at]]
    stint_cells(stint, app.sheets[stint.game_index])
  })

  position = listing.positions.get(app.screen.row) else return
  selected = stints[position]
  cells.details(() => who_played(selected, app.sheets[selected.game_index]))
  if keys.is_pressed(:enter, "plays") { app.open(:plays(selected)) }
}

fn stint_cells(stint: Stint, game: Sheet) -> List<Run> {
  stretch = stint.stretch
  lineup = match stretch.lineup {
    :five(players) => plain(jerseys(stint, game, players))
    :partial(players) => Run { text: jerseys(stint, game, players), style: cells.caution }
    :conflict(line) => Run { text: "conflict, line {line}", style: cells.caution }
  }

  [
    plain(game.date_text()),
    plain(game.team(stretch.side.other()).name),
    plain("{stint.period_number()}"),
    plain(clock_range(stint)),
    cells.score(stint.tally),
    cells.margin(stint.tally),
    lineup,
  ]
}

pub fn clock_range(stint: Stint) -> Text {
  "{sheet.clock_text(stint.stretch.start)} to {sheet.clock_text(stint.stretch.end).pad_start(4)}"
}

// Names the stretch's five, or says why it's set aside.
pub fn who_played(stint: Stint, game: Sheet) {
  match stint.stretch.lineup {
    :five(players) => ui.text(names(stint, game, players))
    :partial(players) => {
      known = if players.is_empty() { "." } else { ": " + names(stint, game, players) }
      ui.text(
        "Set aside, as the sheet shows {players.size} of the five{known}",
        style: cells.caution,
      )
    }
    :conflict(line) => ui.text(
      "Set aside, as no five players fit both line {line} of the sheet and the lines above it in this period. A substitution may be missing.",
      style: cells.caution,
    )
  }
}

// The players as this game's sheet lists them, with the jerseys that they wore that day.
fn members(stint: Stint, game: Sheet, players: Set<Player>) -> List<Member> {
  sheet.in_jersey_order(
    game.team(stint.stretch.side).roster.filter(member => players.has(member.player))
  )
}

fn names(stint: Stint, game: Sheet, players: Set<Player>) -> Text {
  members(stint, game, players).map(member => member.name).join(", ")
}

fn jerseys(stint: Stint, game: Sheet, players: Set<Player>) -> Text {
  var shown = members(stint, game, players).map(member => member.jersey)
  shown.grow_to(5, "?")
  shown.map(jersey => jersey.pad_start(2)).join(" ")
}

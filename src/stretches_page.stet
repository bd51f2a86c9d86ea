// The page that lists stretches of play: those behind a combination, or those that are set aside.
import extra/term_ui as ui
import extra/tui { Run }
import ./app { App, Listing }
import ./cells { number_column, plain, text_column }
import ./header
import ./season { Stint }
import ./sheet { Sheet }
import ./shortcuts { Shortcuts }
import ./stint_text { clock_range, jerseys, who_played }

const columns = [
  text_column("Date"),
  cells.wide_column("Opponent"),
  number_column("Period"),
  number_column("Clock"),
  number_column("Score"),
  number_column("+/-"),
  text_column("On the court"),
]

pub fn show(edit app: App, edit keys: Shortcuts, listing: Listing) {
  header.team_title("Stretches", app)
  header.heading(subject_of(listing, app), app)
  stints = listing.source.stints
  count = listing.positions.size
  cells.tally_sentence(count.with_noun("stretch", "stretches"), listing.tally)
  ui.separator()
  app.screen.row = cells.list("stretches", columns, count, app.screen.row, at => {
    stint = stints[listing.positions[at]]
    stint_cells(stint, app.sheets[stint.game_index])
  })

  position = listing.positions.get(app.screen.row) else return
  selected = stints[position]
  cells.details(() => who_played(selected, app.sheets[selected.game_index]))
  if keys.is_pressed(:enter, "plays") { app.open(:plays(selected)) }
}

fn subject_of(listing: Listing, app: App) -> Text {
  subject = if listing.group is :set_aside {
    "Set aside, without five identifiable players"
  } else {
    header.describe(listing.choice, app.season.value)
  }

  game_index = listing.game_index else return subject
  "{subject} · only {app.sheets[game_index].date_text()}"
}

fn stint_cells(stint: Stint, game: Sheet) -> List<Run> {
  stretch = stint.stretch
  lineup = match stretch.lineup {
    :five(players) => plain(jerseys(stint, game, players))
    :partial(players) => Run { text: jerseys(stint, game, players), style: cells.caution }
    :conflict(line) => Run { text: "conflict, line {line}", style: cells.caution }
  }

  [
    plain(game.date_text()),
    plain(game.opponent_of(stretch.side).name),
    plain("{stint.period_number()}"),
    plain(clock_range(stint)),
    cells.score(stint.tally),
    cells.margin(stint.tally),
    lineup,
  ]
}

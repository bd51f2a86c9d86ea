// The page that lists the team's games.
import extra/term_ui as ui
import extra/tui { Run }
import ./app { App }
import ./cells { number_column, plain }
import ./games { Game }
import ./sheet { Sheet }
import ./shortcuts { Shortcuts }

const columns = [
  cells.text_column("Date"),
  cells.wide_column("Opponent"),
  number_column("Final"),
  number_column("    Combination"),
  number_column(" Set aside"),
]

pub fn show(edit app: App, edit keys: Shortcuts, rows: [Game]) {
  ui.separator()
  app.screen.row = cells.list("games", columns, rows.size, app.screen.row, at => {
    game_cells(rows[at], app.sheets[rows[at].position])
  })

  selected = rows.get(app.screen.row) else return
  if keys.is_pressed(:enter, "stretches") { app.open_game(selected.position) }
}

fn game_cells(row: Game, game: Sheet) -> List<Run> {
  [
    plain(game.date_text()),
    plain(game.team(row.side.other()).name),
    plain("{game.points(row.side)}-{game.points(row.side.other())}"),
    plain("{cells.time(row.matching).text} at {cells.score(row.matching).text}"),
    cells.time(row.set_aside),
  ]
}

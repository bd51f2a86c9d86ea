// The page that lists the team's games, and on which they're kept or left out.
import extra/term_ui as ui
import extra/tui { Run }
import ./app { App }
import ./cells { number_column, plain }
import ./filter { Filter }
import ./games { GameRow }
import ./header
import ./sheet { Sheet, Team }
import ./shortcuts { Shortcuts }

const left_out_mark = "left out"

const columns = [
  cells.Column { title: "", width: :fixed(left_out_mark.size) },
  cells.text_column("Date"),
  cells.wide_column("Opponent"),
  number_column("Final"),
  number_column("Combination", extra_gap: 4),
  number_column("Set aside", extra_gap: 1),
]

pub fn show(edit app: App, edit keys: Shortcuts, rows: [GameRow]) {
  header.show("Games", app)
  ui.separator()
  app.screen.row = cells.list("games", columns, rows.size, app.screen.row, at => {
    game_cells(rows[at], app.sheets.value, app.filter)
  })

  selected = rows.get(app.screen.row) else return
  ui.separator()
  ui.text(opponent(selected, app.sheets.value).name)  // The list may have cut it short.

  if keys.is_pressed(:enter, "stretches") { app.open_game(selected.game_index) }
  if keys.is_pressed(:char(' '), "leave out or keep") {
    app.set_filter(app.filter.toggling_game(selected.game_index))
  }

  if keys.is_pressed(:char('v'), "just this opponent") {
    rival = opponent(selected, app.sheets.value).id
    leave_out_just(edit app, rows.filter(row => opponent(row, app.sheets.value).id != rival))
  }

  if keys.is_pressed(:char('s'), "since this game") {
    leave_out_just(edit app, rows[..app.screen.row])
  }

  if keys.is_pressed(:char('x'), "clear filters") { app.set_filter(Filter {}) }
}

fn opponent(row: GameRow, sheets: [Sheet]) -> read Team {
  sheets[row.game_index].opponent_of(row.side)
}

fn leave_out_just(edit app: App, rows: [GameRow]) {
  app.set_filter(Filter { ..app.filter, left_out: Set.of(rows.map(row => row.game_index)) })
}

fn game_cells(row: GameRow, sheets: [Sheet], filter: Filter) -> List<Run> {
  game = sheets[row.game_index]
  [
    if filter.keeps_game(row.game_index) {
      plain("kept")
    } else {
      Run { text: left_out_mark, style: cells.caution }
    },
    plain(game.date_text()),
    plain(opponent(row, sheets).name),
    plain("{game.points(row.side)}-{game.points(row.side.other())}"),
    plain("{cells.time(row.matching).text} at {cells.score(row.matching).text}"),
    cells.time(row.set_aside),
  ]
}

// What the screen shows, and what each key does.
import extra/term_ui as ui
import extra/tui { Style }
import ./app { App }

const team_columns = [
  ui.TableColumn { title: "Team" },
  ui.TableColumn { title: "Games", width: :fit, align: :right },
]

pub fn show(edit app: App) {
  ui.label("Five on the Floor", style: Style { bold: true })
  app.team_row = ui.table_list(
    "teams",
    team_columns,
    app.teams.size,
    app.team_row,
    (row, column) => {
      team = app.teams[row]
      if column == 0 { ui.label(team.name) } else { ui.label("{team.games}", align: :right) }
    },
  )

  if ui.is_pressed(:char('q'), help: "quit") { ui.quit() }
  ui.key_help()
}

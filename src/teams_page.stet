// The page on which a team is chosen. It also names the files that were passed over.
import ./app { App }
import ./cells { plain }
import ./header
import ./shortcuts { Shortcuts }

const columns = [cells.wide_column("Team"), cells.number_column("Games")]

pub fn show(edit app: App, edit keys: Shortcuts) {
  header.title("Choose a team", app)
  list_passed_over(app.passed_over.value)
  app.screen.row = cells.list("teams", columns, app.teams.size, app.screen.row, at => [
    plain(app.teams[at].name),
    plain("{app.teams[at].games}"),
  ])
  if keys.is_pressed(:enter, "open") { app.open_team(app.teams[app.screen.row]) }
}

fn list_passed_over(names: [Text]) {
  if names.is_empty() { return }
  listed = names.join(", ").replace("\n", "?")  // A name mustn't use up the lines by breaking them.
  text = "Passed over {names.size.with_commas()}: {listed}"
  cells.paragraph(text, cells.caution, :at_most(2))
}

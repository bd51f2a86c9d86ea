// The page that compares the five-player lineups in a combination.
import extra/term_ui as ui
import ./app { App }
import ./cells { number_column }
import ./fives { FiveRow }
import ./header
import ./shortcuts { Shortcuts }

const columns = [
  cells.text_column("On the court"),
  cells.wide_column(""),
  number_column("Time", extra_gap: 2),
  number_column("Score", extra_gap: 2),
  number_column("+/-", extra_gap: 1),
  number_column("Per 40", extra_gap: 1),
]

pub fn show(edit app: App, edit keys: Shortcuts, lineups: [FiveRow]) {
  header.show("Lineups", app)
  cells.tally_sentence(lineups.size.with_noun("lineup", "lineups"), app.report.matching)
  ui.separator()
  app.screen.row = cells.list("fives", columns, lineups.size, app.screen.row, at => {
    jerseys = lineups[at].members.map(member => member.jersey.pad_start(2)).join(" ")
    first_names = lineups[at].members.map(member => member.name.cut(' ').0).join(", ")

    // The jerseys are one space apart, so the names need a second to stand apart from them.
    [cells.plain(jerseys), cells.plain(" " + first_names)] + cells.numbers(lineups[at].tally)
  })

  selected = lineups.get(app.screen.row) else return
  cells.details(() => ui.text(selected.members.map(member => member.name).join(", ")))
  if keys.is_pressed(:enter, "stretches") { app.open_stretches(selected.choice(), :matching) }
}

// The top of every page: its title, what came of `r`, and whose numbers are shown.
import extra/term_ui as ui
import extra/tui { Style }
import ./app { App }
import ./cells
import ./choice { Choice, Pick }
import ./season { Season }
import ./spacing { Spacing }

// The most rows that problems with the sheets may take from a page's list.
const problem_rows = 5

// The top of a page about the chosen combination.
pub fn show(page: Str, app: App) {
  team_title(page, app)
  heading(describe(app.report.choice, app.season.value), app)
}

pub fn team_title(page: Str, app: App) { title("{app.team.name} › {page}", app) }

// What came of `r` shares the title's row, since the players' page has none to spare.
pub fn title(text: Str, app: App) {
  ui.row(gap: 2, () => {
    ui.label("Five on the Floor › {text}", style: Style { color: :cyan, bold: true }, width: :fill)
    if app.has_old_numbers { ui.label("Old numbers", style: cells.caution) }
    if app.notice is some(:read) {
      (count, unread) = (app.sheets.size, app.passed_over.size)
      more = if unread > 0 { ", passed over {unread.with_commas()}" } else { "" }
      ui.label("Read {count.with_noun("sheet", "sheets")}{more}", style: Style { color: :green })
    }
  })

  if app.notice is some(:refused(problems)) { list_problems(problems) }
}

fn list_problems(problems: [Text]) {
  count = problems.size.with_noun("problem", "problems")
  ui.text("The sheets have {count}, so the numbers are still the old ones.", style: cells.caution)

  // As one text, it's cut off at its end. Separate ones would each be cut short.
  cells.paragraph(problems.join("\n"), cells.caution, :at_most(problem_rows))
}

// Says whose numbers are on the page, and which filters are on.
pub fn heading(subject: Str, app: App) {
  cells.paragraph(subject, cells.strong, Spacing.under(app.filter).names_height)
  if app.filter.is_on() {
    ui.text(app.filter.describe(app.team.games), style: Style { color: :magenta })
  }
}

// Names a combination, as in "On: Jun, Migs · Off: Rey".
pub fn describe(choice: Choice, season: Season) -> Text {
  var parts = List<Text>()
  for pick in Pick.all {
    picked = season.players.filter(member => choice.picks.get(member.player) == pick)
    names = picked.map(member => member.name).join(", ")
    if not picked.is_empty() {
      parts.push(if pick is :on { "On: {names}" } else { "Off: {names}" })
    }
  }

  if parts.is_empty() { "Any five players" } else { parts.join(" · ") }
}

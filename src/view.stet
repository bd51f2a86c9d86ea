// What's around every page, and the list of teams.
import extra/term_ui as ui
import extra/tui { Style }
import ./app { App }
import ./cells { plain }
import ./choice { Choice, Pick }
import ./fives_page
import ./games_page
import ./loader { Loaded, Problems }
import ./players_page
import ./plays_page
import ./reread
import ./season { Season }
import ./shortcuts { Shortcuts }
import ./stretches_page

const team_columns = [cells.wide_column("Team"), cells.number_column("Games")]

// The most rows that problems with the sheets may take from a page's list.
const problem_rows = 5

// `load` reads the sheets again.
pub fn show(edit app: App, load: fn() -> Loaded fails Problems) {
  ui.intercept_keys(_ => {
    app.dismiss_notice()
    false
  })

  var keys = Shortcuts.new()
  match app.screen.page {
    :teams => teams_page(edit app, edit keys)
    :players => {
      title("{app.team.name} › {app.team.games.with_noun("game", "games")}", app)
      heading(describe(app.report.choice, app.season.value), app)
      players_page.show(edit app, edit keys)
    }
    :games(rows) => {
      title("{app.team.name} › Games", app)
      heading(describe(app.report.choice, app.season.value), app)
      games_page.show(edit app, edit keys, rows)
    }
    :fives(lineups) => {
      title("{app.team.name} › Lineups", app)
      heading(describe(app.report.choice, app.season.value), app)
      fives_page.show(edit app, edit keys, lineups)
    }
    :stretches(listing) => {
      title("{app.team.name} › Stretches", app)
      subject = if listing.group is :set_aside {
        "Set aside, without five identifiable players"
      } else {
        describe(listing.choice, app.season.value)
      }

      only = listing.game_index.map(at => " · only {app.sheets[at].date_text()}") else ""
      heading(subject + only, app)
      stretches_page.show(edit app, edit keys, listing)
    }
    :plays(stint) => {
      title("{app.team.name} › Plays", app)
      plays_page.show(edit app, stint)
    }
  }

  // This keeps the screen waiting. `ui.hand_over` would too, and would drop the keys typed
  // meanwhile.
  if keys.is_pressed(:char('r'), "reread") { reread.read_again(edit app, load) }
  if app.can_go_back() and keys.is_pressed(:escape, "back") { app.go_back() }
  if keys.is_pressed(:char('q'), "quit") { ui.quit() }
  keys.show()
}

// What came of `r` shares the title's row, since the players' page has none to spare.
fn title(text: Str, app: App) {
  ui.row(gap: 2, () => {
    ui.label("Five on the Floor › {text}", style: Style { color: :cyan, bold: true }, width: :fill)
    if app.has_old_numbers { ui.label("Old numbers", style: cells.caution) }
    if app.notice is some(:read) {
      (count, unread) = (app.sheets.size, app.passed_over.size)
      more = if unread > 0 { ", passed over {unread.with_commas()}" } else { "" }
      ui.label("Read {count.with_noun("sheet", "sheets")}{more}", style: Style { color: :green })
    }
  })

  if app.notice is some(:refused(problems)) { list_problems(problems) }
}

fn list_problems(problems: [Text]) {
  count = problems.size.with_noun("problem", "problems")
  ui.text("The sheets have {count}, so the numbers are still the old ones.", style: cells.caution)

  // As one text, it's cut off at its end. Separate ones would each be cut short.
  ui.column(
    height: :at_most(problem_rows),
    () => ui.text(problems.join("\n"), style: cells.caution),
  )
}

// Says whose numbers are on the page, and which filters are on.
fn heading(subject: Str, app: App) {
  cells.paragraph(subject, cells.strong, app.filter)
  if app.filter.is_on() {
    ui.text(app.filter.describe(app.team.games), style: Style { color: :magenta })
  }
}

fn teams_page(edit app: App, edit keys: Shortcuts) {
  title("Choose a team", app)
  list_passed_over(app.passed_over.value)
  app.screen.row = cells.list("teams", team_columns, app.teams.size, app.screen.row, at => [
    plain(app.teams[at].name),
    plain("{app.teams[at].games}"),
  ])
  if keys.is_pressed(:enter, "open") { app.open_team(app.teams[app.screen.row]) }
}

fn list_passed_over(names: [Text]) {
  if names.is_empty() { return }
  listed = names.join(", ").replace("\n", "?")  // A name mustn't use up the lines by breaking them.
  text = "Passed over {names.size.with_commas()}: {listed}"
  ui.column(height: :at_most(2), () => ui.text(text, style: cells.caution))
}

// Names a combination, as in "On: Jun, Migs · Off: Rey".
fn describe(choice: Choice, season: Season) -> Text {
  var parts = List<Text>()
  for pick in Pick.all {
    picked = season.players.filter(member => choice.picks.get(member.player) == pick)
    names = picked.map(member => member.name).join(", ")
    if not picked.is_empty() {
      parts.push(if pick is :on { "On: {names}" } else { "Off: {names}" })
    }
  }

  if parts.is_empty() { "Any five players" } else { parts.join(" · ") }
}

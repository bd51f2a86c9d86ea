// Shows the page that's open, and handles the keys that work on every page.
import extra/term_ui as ui
import ./app { App }
import ./fives_page
import ./games_page
import ./loader { Loaded, Problems }
import ./players_page
import ./plays_page
import ./reread
import ./shortcuts { Shortcuts }
import ./stretches_page
import ./teams_page

// `load` reads the sheets again.
pub fn show(edit app: App, load: fn() -> Loaded fails Problems) {
  ui.intercept_keys(_ => {
    app.dismiss_notice()
    false
  })

  var keys = Shortcuts.new()
  match app.screen.page {
    :teams => teams_page.show(edit app, edit keys)
    :players => players_page.show(edit app, edit keys)
    :games(rows) => games_page.show(edit app, edit keys, rows)
    :fives(lineups) => fives_page.show(edit app, edit keys, lineups)
    :stretches(listing) => stretches_page.show(edit app, edit keys, listing)
    :plays(stint) => plays_page.show(edit app, stint)
  }

  // This keeps the screen waiting. `ui.hand_over` would too, and would drop the keys typed
  // meanwhile.
  if keys.is_pressed(:char('r'), "reread") { reread.read_again(edit app, load) }
  if app.can_go_back() and keys.is_pressed(:escape, "back") { app.go_back() }
  if keys.is_pressed(:char('q'), "quit") { ui.quit() }
  keys.show()
}

// Runs the view on a folder named season, which a test changes meanwhile, as an editor would.
import io
import extra/term_ui as ui
import extra/tui { Frame }
import ./app { App }
import ./loader
import ./screens

const samples = embed "../samples/"

pub type Desk { pub app: App, pub session: ui.Session, sources: List<Path> }

pub fn copy_samples() {
  io.make_folders("season")
  for (name, sheet) in samples { io.save("season/{name}", sheet) }
}

// Replaces some text in the sheet for one date.
pub fn correct(date: Str, wrong: Str, right: Str) {
  text = io.read_text("season/{date}.txt")
  if not text.contains(wrong) { panic("{date} doesn't have {wrong}") }
  io.save("season/{date}.txt", text.replace(wrong, right))
}

pub fn take_out(date: Str) { io.remove("season/{date}.txt") }

// Starts the program, and types the keys.
pub fn start(keys: Str, height: Int = 24, sources: [Path] = ["season"]) -> Desk {
  loaded = loader.load(sources)
  app = App.new(loaded.sheets, loaded.passed_over)
  var desk = Desk { app, session: ui.Session.new((80, height)), sources }
  _ = desk.press(keys)
  desk
}

// Types the keys, and returns the lines on the screen, as `screens.press` does.
pub fn Desk.press(edit self, keys: Str) -> List<Text> {
  @session.send_keys(keys, uses_alt: false)
  screens.lines_of(@render().text())
}

// Returns the row that's drawn as selected.
pub fn Desk.selected(edit self) -> Text {
  screens.lines_of(ui.highlighted_text(@render())).join(" ")
}

fn Desk.render(edit self) -> Frame {
  screens.render_with(edit @session, edit @app, () => loader.load(@sources, is_again: true))
}

// Runs the view in a Session, which needs no terminal.
import extra/term_ui as ui
import extra/tui { Frame }
import ./app { App }
import ./loader { Loaded, Problems }
import ./sheet { Sheet }
import ./view

pub const up = "\x1b[A"
pub const down = "\x1b[B"
pub const escape = "\x1b"

// If the sheets are read again, they're found as they were.
pub fn render(edit session: ui.Session, edit app: App) -> Text {
  sheets = copy app.sheets
  render_with(edit session, edit app, () => Loaded { sheets: sheets.value }).text()
}

pub fn render_with(
  edit session: ui.Session,
  edit app: App,
  load: fn() -> Loaded fails Problems,
) -> Frame {
  session.render((edit provider) => with ui.View = edit provider { view.show(edit app, load) })
}

// Types the keys, and returns the lines on the screen, with single spaces and without the blank
// ones.
pub fn press(edit session: ui.Session, edit app: App, keys: Str) -> List<Text> {
  session.send_keys(keys)
  lines_of(render(edit session, edit app))
}

pub fn lines_of(text: Str) -> List<Text> {
  text.lines().filter(line => not line.is_blank()).map(line => line.words().list().join(" "))
}

// Starts the app, types each group of keys, and returns the last screen.
pub fn after(sheets: [Sheet], groups: [Str], width: Int = 80, height: Int = 24) -> List<Text> {
  var app = App.new(copy sheets), session = ui.Session.new((width, height)), lines = List<Text>()
  for keys in groups { lines = press(edit session, edit app, keys) }
  lines
}

// Returns the time, and the points for and against, on one row of the summary.
pub fn numbers(lines: [Text], title: Str) -> Text? {
  (try lines.filter_map(line => line.strip_prefix(title)).first()).words().list()[..3].join(" ")
}

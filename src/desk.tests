// The one way that tests drive the screen. It runs the view without a terminal, on a folder named
// season, which a test fills and may change meanwhile, as an editor would. A file that uses it
// needs `with Fs, Disk, FileInfo = FakeDisk.new()`.
import io
import extra/term_ui as ui
import extra/tui { Frame }
import ./app { App }
import ./loader
import ./view

pub const up = "\x1b[A"
pub const down = "\x1b[B"
pub const escape = "\x1b"

const samples = embed "../samples/"

pub fn copy_samples() {
  io.make_folders("season")
  for (name, sheet) in samples { io.save("season/{name}", sheet) }
}

// Fills the folder with a test's own sheets, in place of the samples.
pub fn write_sheets(sheets: [Text]) {
  io.make_folders("season")
  for at, sheet in sheets { io.save("season/{at}.txt", sheet) }
}

// Replaces some text wherever it is in the sample for one date.
pub fn correct(date: Str, wrong: Str, right: Str) {
  text = io.read_text("season/{date}.txt")
  if not text.contains(wrong) { panic("{date} doesn't have {wrong}") }
  io.save("season/{date}.txt", text.replace(wrong, right))
}

pub fn take_out(date: Str) { io.remove("season/{date}.txt") }

pub type Desk { pub app: App, pub session: ui.Session, sources: List<Path> }

// Starts the program, and types the keys.
pub fn start(keys: Str, width: Int = 80, height: Int = 24, sources: [Path] = ["season"]) -> Desk {
  app = App.new(loader.load(sources))
  var desk = Desk { app, session: ui.Session.new((width, height)), sources }
  _ = desk.press(keys)
  desk
}

// The same, for a test that only needs the lines that the keys lead to.
pub fn screen_after(keys: Str, width: Int = 80, height: Int = 24) -> List<Text> {
  var desk = start("", width, height)
  desk.press(keys)
}

// Opens the Suns in a fresh copy of the samples, and then types the keys.
pub fn suns_after(keys: Str, width: Int = 80) -> List<Text> {
  copy_samples()
  screen_after("\r" + keys, width)
}

// Types the keys, and returns the lines on the screen, with single spaces and without the blank
// ones. Keys that arrive at once would turn Esc and the next into Alt and that key. A coach pauses
// between them, so here they stay two keys.
pub fn Desk.press(edit self, keys: Str) -> List<Text> {
  @session.send_keys(keys, uses_alt: false)
  lines_of(@render().text())
}

// Returns the screen's lines with their own spacing, apart from the scrollbar's column.
pub fn Desk.spaced_lines(edit self) -> List<Text> {
  frame = @render()
  frame.text().lines().map(line => {
    line.char_list().first_items(frame.columns - 1).map(char => "{char}").join("").trim_end()
  })
}

// Returns the row that's drawn as selected.
pub fn Desk.selected(edit self) -> Text { lines_of(ui.highlighted_text(@render())).join(" ") }

fn Desk.render(edit self) -> Frame {
  @session.render((edit provider) => with ui.View = edit provider {
    view.show(edit @app, () => loader.load(@sources, is_again: true))
  })
}

pub fn lines_of(text: Str) -> List<Text> {
  text.lines().filter(line => not line.is_blank()).map(line => line.words().list().join(" "))
}

// Returns the time, and the points for and against, on one row of the summary.
pub fn numbers(lines: [Text], title: Str) -> Text? {
  (try lines.filter_map(line => line.strip_prefix(title)).first()).words().list()[..3].join(" ")
}

// Types into the built program, PROGRAM, on a terminal of its own, and checks what it draws.
import exec
import net
import settings
import tasks
import extra/tui

pub type Program { child: exec.Child, screen: tui.Pane }

// Runs the program on the folder named season, and on its subfolder playoffs too if that's asked.
pub fn start(names_playoffs: Bool = false) -> Program {
  program = settings.program("PROGRAM") else panic("PROGRAM isn't set")
  options = exec.Start {
    input: :terminal,
    output: :terminal,
    rows: 24,
    columns: 80,
    input_permit: exec.any_input(),
  }

  outcome = if names_playoffs {
    exec.start("{program} season season/playoffs", options)
  } else {
    exec.start("{program} season", options)
  }

  :started(child) = take outcome else panic("it didn't start")
  Program { child, screen: tui.Pane.new(80, 24, 0) }
}

// Each step types its keys, and then waits until the screen shows its text.
pub fn Program.play(edit self, steps: [(Str, Str)]) {
  terminal = Exec.stream(@child, :input) else panic("it has no terminal")
  for (keys, text) in steps {
    terminal.add(keys.bytes)
    wait_for(terminal, edit @screen, text)
  }
}

pub fn Program.quit(take self) {
  terminal = Exec.stream(@child, :input) else panic("it has no terminal")
  terminal.add("q".bytes)

  // Read to the end, since it can't end while the terminal's buffer is full.
  while tasks.limit_waits(10s, () => terminal.next()) is not none {}
  if not exec.wait_for_end(@child) is :exited(0) { panic("it didn't end cleanly") }
}

// Plays the program's output on `screen`, which is a terminal emulator, until that shows `text`.
// Any run of whitespace on the screen counts as one space.
fn wait_for(terminal: net.Conn, edit screen: tui.Pane, text: Str) {
  while not screen.frame(0).text().words().list().join(" ").contains(text) {
    output = tasks.limit_waits(30s, () => terminal.next()) catch _ { none }
    _ = screen.push(output else panic("it didn't show {text}, but {screen.frame(0).text()}"))
  }
}

// The keys that work on a page, and their list at the foot of it. `ui.key_help` would wrap that
// list between a key and its label.
import extra/term_ui as ui
import extra/tui { Key, Keystroke, Run }
import ./cells

type Shortcut { name: Text, label: Text }

pub type Shortcuts { listed: List<Shortcut> }

const gap = "  "

pub fn Shortcuts.new() -> Shortcuts { Shortcuts { listed: [] } }

// Lists a key, and returns whether it was pressed.
pub fn Shortcuts.is_pressed(edit self, key: Key, label: Str) -> Bool {
  @listed.push(Shortcut { name: "{Keystroke { key }}", label })
  ui.is_pressed(key)
}

// Lists the keys 1 to 9 as one, and returns the number on the one that was pressed.
pub fn Shortcuts.pressed_digit(edit self, label: Str) -> Int? {
  @listed.push(Shortcut { name: "1-9", label })
  for digit in 1..=9 {
    if ui.is_pressed(:char(Char(u8('0') + u8(digit)))) { return digit }
  }

  none
}

pub fn Shortcuts.show(self) {
  ui.with_size(height: :fit, (width, _) => {
    for line in @lines_within(width) { ui.styled_text(line, wraps: false) }
  })
}

fn Shortcuts.lines_within(self, width: Size) -> List<List<Run>> {
  var lines = List<List<Run>>()
  for shortcut in @listed {
    runs = [cells.plain("{shortcut.name} "), Run { text: shortcut.label, style: cells.faint }]
    if edit lines.last() is some(line) and width_of(line) + gap.size + width_of(runs) <= width {
      line.push(cells.plain(gap))
      line.extend(runs)
    } else {
      lines.push(copy runs)
    }
  }

  lines
}

fn width_of(runs: [Run]) -> Int { runs.sum(run => run.text.char_count()) }

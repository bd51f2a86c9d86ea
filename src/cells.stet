// The tables on the screen, and how numbers are written in them.
import extra/term_ui as ui
import extra/tui { Run, Style }
import ./season { Tally }
import ./sheet

pub const strong = Style { bold: true }
pub const faint = Style { dim: true }
pub const caution = Style { color: :yellow }

pub fn plain(text: Str) -> Run { Run { text } }

pub fn time(tally: Tally) -> Run { plain(sheet.clock_text(tally.seconds)) }

pub fn score(tally: Tally) -> Run { plain("{tally.scored}-{tally.conceded}") }

pub fn margin(tally: Tally) -> Run { signed(tally.margin(), "{tally.margin().abs()}") }

pub fn rate(tally: Tally) -> Run {
  tenths = tally.rate() else return Run { text: "–", style: faint }
  signed(tenths, "{tenths.abs() / 10}.{tenths.abs() % 10}")
}

fn signed(number: Int, digits: Str) -> Run {
  if number == 0 { return plain(digits) }
  if number > 0 {
    return Run { text: "+{digits}", style: Style { color: :green } }
  }

  Run { text: "-{digits}", style: Style { color: :red } }
}

pub fn numbers(tally: Tally) -> List<Run> {
  [time(tally), score(tally), margin(tally), rate(tally)]
}

pub fn tally_sentence(subject: Str, tally: Tally) {
  points = "{tally.scored} for, {tally.conceded} against, "
  ui.styled_text([plain("{subject}: "), time(tally), plain(" played, " + points), margin(tally)])
}

// Text that wraps, and is cut off at its end if it needs more than this height.
pub fn paragraph(text: Str, style: Style, height: ui.Length) {
  ui.column(height: height, () => ui.text(text, style: style))
}

// A `ui.TableColumn` that owns its title.
pub data Column { title: Text, width: ui.Length, align: ui.Align = :left }

pub fn text_column(title: Str) -> Column { Column { title, width: :fit } }

pub fn wide_column(title: Str) -> Column { Column { title, width: :fill } }

// `extra_gap` sets a column further apart from the one before it. A table has no such setting, so
// the gap goes in the title, where a wide number can use it without moving the other columns.
pub fn number_column(title: Str, extra_gap: Size = 0) -> Column {
  Column { title: " ".repeat(extra_gap) + title, width: :fit, align: :right }
}

// A table follows each column with a gap, or the last with its scrollbar.
pub const column_gap = 1

// Draws a table whose selection the arrow keys move, and returns the selected row.
pub fn list(
  name: Str,
  columns: [Column],
  count: Size,
  selected: Size,
  cells_of: fn(Size) -> List<Run>,
) -> Size {
  headings =
    columns.map(each => ui.TableColumn { title: each.title, width: each.width, align: each.align })
  ui.table_list(name, headings, count, selected, (row, column) => {
    cell = cells_of(row)[column]
    ui.label(cell.text, style: cell.style, align: columns[column].align)
  })
}

// Says more about a list's selected row. Its height is fixed, so that the list keeps still.
pub fn details(content: fn()) {
  ui.separator()
  ui.column(height: :fixed(2), content)
}

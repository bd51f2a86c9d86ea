// The page on which players are chosen as on or off.
import extra/term_ui as ui
import extra/tui { Run, Style }
import ./alias { Aliases }
import ./app { App }
import ./cells { faint, number_column, plain, strong }
import ./choice { Choice, Pick }
import ./filter { Filter }
import ./header
import ./report { Report, PlayerRow }
import ./season { Tally }
import ./sheet { Sheet }
import ./shortcuts { Shortcuts }
import ./spacing { Spacing }
import ./teammate

const highlight = Style { color: :cyan, bold: true }

// This goes before the name of a player who may be another, where a long name can't push it out.
const alias_mark = "*"

// The columns of the list of players, in order.
table Field  | column: cells.Column {
  mark       | cells.Column { title: "", width: :fixed(4) }
  jersey     | number_column("#")
  player     | cells.wide_column("Player")
  time_on    | number_column("Time on")
  score_on   | number_column("Score")
  margin_on  | number_column("+/-")
  rate_on    | number_column("Per 40")
  time_off   | number_column("Time off", extra_gap: 1)
  score_off  | number_column("Score")
  margin_off | number_column("+/-")
  rate_off   | number_column("Per 40")
}

// On a narrow screen these are left out, in this order, until there's room for the names.
const spare_fields: List<Field> = [:margin_off, :margin_on, :rate_off, :rate_on]
const name_width = 16

pub fn show(edit app: App, edit keys: Shortcuts) {
  header.show(app.team.games.with_noun("game", "games"), app)
  rows = app.report.rows
  best = teammate.best(rows)
  spacing = Spacing.under(app.filter)
  summary(app.report, app.filter)
  suggestion(app.report, best)
  if spacing.has_line_above_players { ui.separator() }
  player_table(edit app, List.filled_by(rows.size, at => {
    has_alias = app.aliases.value.has(rows[at].member.player)
    Field.all.map(field => cell(field, rows[at], best == at, has_alias))
  }))

  if rows.get(app.screen.row) is some(row) {
    if app.aliases.value.get(row.member.player) is some(aliases) {
      alias_warning(aliases, app.sheets.value, spacing)
    }

    season_sums(app.report, row, app.filter)
    if keys.is_pressed(:char('o'), "on") { app.toggle(row.member.player, :on) }
    if keys.is_pressed(:char('f'), "off") { app.toggle(row.member.player, :off) }
  }

  if keys.is_pressed(:char('b'), "add best") and best is some(at) {
    app.toggle(rows[at].member.player, :on)
  }

  // In this order, the keys just fit on two lines of 80 columns.
  if keys.is_pressed(:char('c'), "clear") { app.choose(Choice {}) }
  if keys.is_pressed(:char('x'), "clear filters") { app.set_filter(Filter {}) }
  if keys.is_pressed(:enter, "stretches") { app.open_stretches(app.report.choice, :matching) }
  if keys.is_pressed(:char('a'), "set aside") { app.open_stretches(Choice {}, :set_aside) }
  if keys.is_pressed(:char('l'), "lineups") { app.open_fives() }
  filter_keys(edit app, edit keys)
}

fn filter_keys(edit app: App, edit keys: Shortcuts) {
  if keys.is_pressed(:char('g'), "games") { app.open_games() }
  if keys.pressed_digit("periods") is some(number) {
    app.set_filter(app.filter.toggling_period(number))
  }

  if keys.is_pressed(:char('t'), "clock") { app.set_filter(app.filter.stepping_window()) }
  if keys.is_pressed(:char('m'), "score") { app.set_filter(app.filter.stepping_gap()) }
}

fn summary(report: Report, filter: Filter) {
  summary_line(
    "",
    ["Time", "For", "Against", "+/-", "Per 40"].map(title => Run { text: title, style: faint }),
    faint,
  )
  tally_line("This combination", report.matching, strong)
  tally_line("Other lineups", report.other, Style {})
  tally_line("Set aside", report.set_aside, cells.caution)
  if filter.is_on() { tally_line("Filtered out", report.filtered_out, Style {}) }
  tally_line("Whole season", report.total, Style {})
}

fn tally_line(title: Str, tally: Tally, style: Style) {
  points = ["{tally.scored}", "{tally.conceded}"].map(text => plain(text))
  summary_line(
    title,
    [cells.time(tally)] + points + [cells.margin(tally), cells.rate(tally)],
    style,
  )
}

fn summary_line(title: Str, numbers: [Run], style: Style) {
  ui.row(() => {
    ui.label(title, style: style, width: :fixed(16))
    for number in numbers {
      ui.label(
        number.text,
        style: Style { ..number.style, bold: style.bold },
        align: :right,
        width: :fixed(9),
      )
    }
  })
}

fn suggestion(report: Report, best: Size?) {
  at = best else return ui.label(why_nobody_is_suggested(report), style: faint)
  row = report.rows[at]
  together = row.within.on
  ui.styled_text(
    [
      plain("Best to add: "),
      Run { text: row.member.name, style: highlight },
      plain(", "),
      cells.rate(together),
      plain(" per 40 over "),
      cells.time(together),
      Run {
        text: if teammate.is_small_sample(together) { " (a small sample)" } else { "" },
        style: cells.caution,
      },
    ],
    wraps: false,
  )
}

fn why_nobody_is_suggested(report: Report) -> Str {
  if report.matching.seconds == 0 { return "This combination has no time on the court." }
  "That's a full five, so there's nobody to add."
}

// Each row has a cell for every Field.
fn player_table(edit app: App, rows: [List<Run>]) {
  ui.with_size((width, _) => {
    shown = fields_within(width, rows)
    app.screen.row = cells.list(
      "players",
      shown.map(field => sized_column(field, rows)),
      rows.size,
      app.screen.row,
      at => shown.map(field => rows[at][Int(field)]),
    )
  })
}

fn fields_within(width: Size, rows: [List<Run>]) -> List<Field> {
  var shown: List<Field> = copy Field.all[..]
  for spare in spare_fields {
    if shown.sum(field => width_of(field, rows) + cells.column_gap) <= width { break }
    shown.retain(field => field != spare)
  }

  shown
}

// A column that's left to fit its cells would keep the width of whichever one had its place before.
fn sized_column(field: Field, rows: [List<Run>]) -> cells.Column {
  if field is :player { return field.column }
  cells.Column { ..field.column, width: :fixed(width_of(field, rows)) }
}

fn width_of(field: Field, rows: [List<Run>]) -> Int {
  if field is :player { return name_width }
  if field.column.width is :fixed(width) { return width }
  var widest = field.column.title.size
  for row in rows { widest = max(widest, row[Int(field)].text.char_count()) }
  widest
}

fn cell(field: Field, row: PlayerRow, is_best: Bool, has_alias: Bool) -> Run {
  match field {
    :mark => match row.pick {
      some(:on) => Run { text: "ON", style: Style { color: :green, bold: true } }
      some(:off) => Run { text: "OFF", style: Style { color: :red, bold: true } }
      none => Run { text: if is_best { "best" } else { "" }, style: highlight }
    }
    :jersey => plain(row.member.jersey)
    :player if has_alias => Run { text: "{alias_mark} {row.member.name}", style: cells.caution }
    :player => plain(row.member.name)
    :time_on => cells.time(row.within.on)
    :score_on => cells.score(row.within.on)
    :margin_on => cells.margin(row.within.on)
    :rate_on => cells.rate(row.within.on)
    :time_off => cells.time(row.within.off)
    :score_off => cells.score(row.within.off)
    :margin_off => cells.margin(row.within.off)
    :rate_off => cells.rate(row.within.off)
  }
}

fn alias_warning(aliases: Aliases, sheets: [Sheet], spacing: Spacing) {
  other = aliases.earliest.member
  debut = "first wore jersey {other.jersey} on {sheets[aliases.earliest.game_index].date_text()}"
  more = if aliases.more > 0 { ", or as {aliases.more} more" } else { "" }
  cells.paragraph(
    "{alias_mark} May be the same player as {other.name}, who {debut}{more}.",
    cells.caution,
    spacing.names_height,
  )
}

// Shows how the selected player's season adds up to the team's.
fn season_sums(report: Report, row: PlayerRow, filter: Filter) {
  sums = [
    "For:     " + sum_text(report, row, filter, tally => tally.scored),
    "Against: " + sum_text(report, row, filter, tally => tally.conceded),
  ]

  // The name gives way, so that the sums stay whole.
  ui.with_size(height: :fixed(2), (width, _) => {
    room = width - max(sums[0].size, sums[1].size) - 2
    ui.row(gap: 2, () => {
      if room > 0 {
        ui.column(width: :at_most(min(room, 20)), () => {
          ui.label(row.member.name, style: strong)
          ui.label("all season", style: faint)
        })
      }

      ui.column(() => for sum in sums { ui.label(sum) })
    })
  })
}

fn sum_text(report: Report, row: PlayerRow, filter: Filter, points: fn(Tally) -> Int) -> Text {
  known = "{points(row.overall.on)} on + {points(row.overall.off)} off"
  rest = if filter.is_on() { " + {points(report.filtered_out)} filtered out" } else { "" }
  "{known} + {points(report.set_aside)} unknown{rest} = {points(report.total)}"
}

// The page that shows the plays that count in one stretch.
import extra/term_ui as ui
import extra/tui { Run, Style }
import ./app { App }
import ./cells { number_column, plain, text_column }
import ./header
import ./season { Stint }
import ./sheet { Play, Player, Sheet, Side, Team }
import ./stint_text

const team_width = 16

const columns = [
  number_column("Line"),
  number_column("Clock"),
  cells.Column { title: "Team", width: :at_most(team_width) },
  cells.wide_column("Play"),
  text_column("Score"),
]

// What the table needs besides the teams' names. The plays give way first, and then those names.
const other_columns_width = columns.sum(column => {
  cells.column_gap + if column.width is :fit { column.title.size } else { 0 }
})

pub fn show(edit app: App, stint: Stint) {
  header.team_title("Plays", app)
  game = app.sheets[stint.game_index]
  opponent = game.opponent_of(stint.stretch.side).name
  ui.text(
    "{game.date_text()} against {opponent}, period {stint.period_number()}",
    style: cells.strong,
  )
  cells.tally_sentence(stint_text.clock_range(stint), stint.tally)
  stint_text.who_played(stint, game)
  ui.separator()
  ui.with_size((width, _) => {
    room = min(team_width, width - other_columns_width)
    rows = play_rows(stint, game, team_labels(game, stint.stretch.side, room))
    app.screen.row = cells.list("plays", columns, rows.size, app.screen.row, at => rows[at])
  })
}

// What to call our team and theirs. Two names that are cut short may look the same.
fn team_labels(game: Sheet, side: Side, room: Int) -> (Text, Text) {
  (ours, theirs) = (game.team(side).name, game.opponent_of(side).name)
  if max(tui.display_width(ours), tui.display_width(theirs)) > room { return ("Us", "Them") }
  (ours, theirs)
}

fn play_rows(stint: Stint, game: Sheet, labels: (Text, Text)) -> List<List<Run>> {
  side = stint.stretch.side

  // The substitution is looked up on the sheet, since a filter may have left it out.
  later = game.periods[stint.period_index].plays[stint.stretch.last..]
  last_line = later.first_where(play => play.changes_lineup(side))?.line
  var rows = List<List<Run>>(), scored = 0, conceded = 0
  for credit in stint.stretch.credits {
    play = credit.play
    if play.action is :start { continue }  // The five are already named above the list.
    team = game.team(play.side)
    (label, style) = if play.side == side { (labels.0, Style {}) } else { (labels.1, cells.faint) }
    has_ended = last_line is some(line) and play.line > line
    note = if has_ended { " (counts at the foul)" } else { "" }
    scored += play.points_for(side)
    conceded += play.points_for(side.other())
    rows.push([
      Run { text: "{play.line}", style: cells.faint },
      plain(sheet.clock_text(play.clock)),
      Run { text: label, style },
      Run { text: describe(play, team) + note, style },
      plain(if play.points_for(play.side) > 0 { "{scored}-{conceded}" } else { "" }),
    ])
  }

  rows
}

fn describe(play: Play, team: Team) -> Text {
  name = name_of(play.player, team)
  match play.action {
    :start => "{name} starts"
    :two => "{name} scores two"
    :three => "{name} scores three"
    :foul(:personal) => "{name} fouls"
    :foul(:technical) => "{name} gets a technical"
    :free_throw(_, true) => "{name} free throw made"
    :free_throw(_, false) => "{name} free throw missed"
    :substitution(leaving) => "{name} in for {name_of(leaving, team)}"
  }
}

fn name_of(player: Player?, team: Team) -> Text {
  known = player else return "(unknown)"
  member = team.roster.first_where(each => each.player == known)
    else panic("the reader refuses unlisted players")
  member.name
}

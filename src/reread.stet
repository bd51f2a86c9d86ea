// Carries the coach's place over to sheets that have been read again. It starts afresh and makes
// his choices again, so that no number can be left over from the old sheets.
import ./app { App }
import ./choice { Choice }
import ./filter { Filter }
import ./sheet { Member, Sheet }

pub fn resume(before: App, take sheets: List<Sheet>) -> App {
  require not sheets.is_empty()

  var app = App.new(sheets)
  team = app.teams.first_where(entry => entry.id == before.team.id) else return app
  app.set_team(team)
  app.set_filter(carried_filter(before.filter, before.sheets.value, app.sheets.value))
  app.choose(carried_choice(before.report.choice, app.season.players))
  if before.can_go_back() { app.open(:players) }
  app
}

// A game's position changes when an earlier one is added or taken out.
fn carried_filter(filter: Filter, before: [Sheet], sheets: [Sheet]) -> Filter {
  var left_out = Set<Size>()
  for at, game in sheets {
    if filter.left_out.any(was => before[was].is_same_game(game)) { left_out.add(at) }
  }

  Filter { ..copy filter, left_out }
}

// Leaves out anyone who's no longer among the players.
fn carried_choice(choice: Choice, players: [Member]) -> Choice {
  var carried = copy choice
  carried.picks.retain((player, _) => players.any(member => member.player == player))
  carried
}

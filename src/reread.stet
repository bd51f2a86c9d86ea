// Carries the coach's place over to sheets that have been read again. It starts afresh and makes
// his choices again, so that no number can be left over from the old sheets.
import ./app { App, Listing, Page, Screen }
import ./choice { Choice }
import ./filter { Filter }
import ./sheet { Member, Sheet }

pub fn resume(before: App, take sheets: List<Sheet>) -> App {
  require not sheets.is_empty()

  var app = App.new(sheets)
  screens = before.earlier + [before.screen]
  app.screen.row = carried_row(screens[0], before, app)
  team = app.teams.first_where(entry => entry.id == before.team.id) else return app
  app.set_team(team)
  app.set_filter(carried_filter(before.filter, before.sheets.value, app.sheets.value))
  app.choose(carried_choice(before.report.choice, app.season.players))
  for screen in screens[1..] {
    if not reopen(edit app, screen.page, before) { break }
    app.screen.row = carried_row(screen, before, app)
  }

  app
}

// Opens the page that takes the place of an old one. Returns false if there's none.
fn reopen(edit app: App, page: Page, before: App) -> Bool {
  match page {
    :teams => panic("the list of teams is always the first page")
    :players => app.open(:players)
    :games(_) => app.open_games()
    :fives(_) => app.open_fives()
    :stretches(listing) => return reopen_stretches(edit app, listing, before)
    :plays(_) => return false
  }

  true
}

fn reopen_stretches(edit app: App, listing: Listing, before: App) -> Bool {
  if listing.game is some(was) {
    game = app.sheets.find_where(each => before.sheets[was].is_same_game(each)) else return false
    app.open_game(game)
    return true
  }

  // A combination goes on without a player who's gone, but a lineup doesn't.
  choice = carried_choice(listing.choice, app.season.players)
  if app.screen.page is :fives(_) and choice != listing.choice { return false }
  app.open_stretches(choice, listing.group)
  true
}

// Returns the row to select on the page that has just taken the place of an old screen.
fn carried_row(screen: Screen, before: App, app: App) -> Size {
  match (screen.page, app.screen.page) {
    (:teams, :teams) =>
      follow(screen.row, before.teams, app.teams, (was, team) => was.id == team.id)
    (:players, :players) => follow(
      screen.row,
      before.season.players,
      app.season.players,
      (was, member) => was.player == member.player,
    )
    (:games(listed), :games(games)) => follow(screen.row, listed, games, (was, game) => {
      before.sheets[was.position].is_same_game(app.sheets[game.position])
    })
    (_, :fives(lineups)) => nearest_row(screen.row, lineups.size)
    (_, :stretches(listing)) => nearest_row(screen.row, listing.positions.size)
    else => panic("a page is reopened as the same kind of page")
  }
}

// Finds the selected item in the new list. If it's gone, the selection keeps its position.
fn follow<T>(row: Size, before: [T], items: [T], is_same: fn(T, T) -> Bool) -> Size {
  if before.get(row) is some(selected)
      and items.find_where(item => is_same(selected, item)) is some(at) {
    return at
  }

  nearest_row(row, items.size)
}

fn nearest_row(row: Size, count: Size) -> Size {
  if count == 0 { 0 } else { min(row, count - 1) }
}

// A game's position changes when an earlier one is added or taken out.
fn carried_filter(filter: Filter, before: [Sheet], sheets: [Sheet]) -> Filter {
  var left_out = Set<Size>()
  for at, game in sheets {
    if filter.left_out.any(was => before[was].is_same_game(game)) { left_out.add(at) }
  }

  Filter { ..copy filter, left_out }
}

// Leaves out anyone who's no longer among the players.
fn carried_choice(choice: Choice, players: [Member]) -> Choice {
  var carried = copy choice
  carried.picks.retain((player, _) => players.any(member => member.player == player))
  carried
}

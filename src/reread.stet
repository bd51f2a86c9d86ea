// Carries the coach's place over to sheets that have been read again. It starts afresh and makes
// his choices again, so that no number can be left over from the old loaded.sheets.
import ./app { App, Listing, Page, Screen }
import ./choice { Choice }
import ./filter { Filter }
import ./league
import ./loader { Loaded, Problems }
import ./sheet { GameIndex, Member, Player, Sheet }

// Takes in all the sheets that `load` reads, or none if it fails.
pub fn read_again(edit app: App, load: fn() -> Loaded fails Problems) {
  loaded = load() catch problems { return app.note_refused(problems.lines) }
  app = resume(app, loaded)
  app.note_read()
}

fn resume(before: App, take loaded: Loaded) -> App {
  require not loaded.sheets.is_empty()

  // An App's own claims tie the rest of its numbers to its sheets.
  claim identical(result.sheets.value, old loaded.sheets) and result.has_fresh_pages()
  claim if league.is_on_a_sheet(before.team.id, old loaded.sheets) {
    result.team.id == before.team.id
      and keeps_filter(result.filter, old loaded.sheets, before.filter, before.sheets.value)
      and keeps_choice(result.report.choice, before.report.choice, result.season.players)
  } else {
    result.screen.page is :teams
      and result.earlier.is_empty()
      and not result.filter.is_on()
      and result.report.choice.picks.is_empty()
  }

  var app = App.new(loaded)
  screens = before.earlier + [before.screen]
  app.screen.row = carried_row(screens[0], before, app)
  team = app.teams.first_where(each => each.id == before.team.id) else return app
  app.set_team(team)
  app.set_filter(carried_filter(before.filter, before.sheets.value, app.sheets.value))
  app.choose(carried_choice(before.report.choice, app.season.players))
  for screen in screens[1..] {
    invariant app.has_fresh_pages()

    if not reopen(edit app, screen.page, before) { break }
    app.screen.row = carried_row(screen, before, app)
  }

  app
}

// Opens the page that takes the place of an old one. Returns false if there's none.
fn reopen(edit app: App, page: Page, before: App) -> Bool {
  claim if (old app).has_fresh_pages() { app.has_fresh_pages() }
  claim app.is_set_like(old app)

  match page {
    :teams => panic("the list of teams is always the first page")
    :players => app.open(:players)
    :games(_) => app.open_games()
    :fives(_) => app.open_fives()
    :stretches(listing) => return reopen_stretches(edit app, listing, before)
    :plays(_) => return false
  }

  true
}

fn reopen_stretches(edit app: App, listing: Listing, before: App) -> Bool {
  claim if (old app).has_fresh_pages() { app.has_fresh_pages() }
  claim app.is_set_like(old app)

  if listing.game_index is some(was) {
    game_index =
      app.sheets.find_where(game => before.sheets[was].is_same_game(game)) else return false
    app.open_game(game_index)
    return true
  }

  // A combination goes on without a player who's gone, but a lineup doesn't.
  choice = carried_choice(listing.choice, app.season.players)
  if app.screen.page is :fives(_) and choice != listing.choice { return false }
  app.open_stretches(choice, listing.group)
  true
}

// Returns the row to select on the page that has just taken the place of an old screen.
fn carried_row(screen: Screen, before: App, app: App) -> Size {
  match (screen.page, app.screen.page) {
    (:teams, :teams) =>
      follow(screen.row, before.teams, app.teams, (was, team) => was.id == team.id)
    (:players, :players) => follow(
      screen.row,
      before.season.players,
      app.season.players,
      (was, member) => was.player == member.player,
    )
    (:games(listed), :games(rows)) => follow(screen.row, listed, rows, (was, row) => {
      before.sheets[was.game_index].is_same_game(app.sheets[row.game_index])
    })
    (_, :fives(lineups)) => nearest_row(screen.row, lineups.size)
    (_, :stretches(listing)) => nearest_row(screen.row, listing.positions.size)
    else => panic("a page is reopened as the same kind of page")
  }
}

// Finds the selected item in the new list. If it's gone, the selection keeps its position.
fn follow<T>(row: Size, before: [T], items: [T], is_same: fn(T, T) -> Bool) -> Size {
  if before.get(row) is some(selected)
      and items.find_where(item => is_same(selected, item)) is some(at) {
    return at
  }

  nearest_row(row, items.size)
}

fn nearest_row(row: Size, count: Size) -> Size {
  if count == 0 { 0 } else { min(row, count - 1) }
}

// A game's index changes when an earlier one is added or taken out.
fn carried_filter(filter: Filter, before: [Sheet], sheets: [Sheet]) -> Filter {
  claim keeps_filter(result, sheets, filter, before)

  var left_out = Set<GameIndex>()
  for at, game in sheets {
    if filter.left_out.any(was => before[was].is_same_game(game)) { left_out.add(at) }
  }

  Filter { ..copy filter, left_out }
}

// Leaves out anyone who's no longer among the players.
fn carried_choice(choice: Choice, players: [Member]) -> Choice {
  claim keeps_choice(result, choice, players)

  var carried = copy choice
  carried.picks.retain((player, _) => players.any(member => member.player == player))
  carried
}

// Whether just the same games are left out, and the other three filters are as they were.
spec fn keeps_filter(now: Filter, sheets: [Sheet], was: Filter, before: [Sheet]) -> Bool {
  now.period_numbers == was.period_numbers
    and now.window == was.window
    and now.gap == was.gap
    and (every at in now.left_out { at < sheets.size })
    and every at, game in sheets {
      now.left_out.has(at) == any earlier_at, earlier in before {
        was.left_out.has(earlier_at) and earlier.is_same_game(game)
      }
    }
}

// Whether each of these players is chosen as he was, and nobody else is chosen.
spec fn keeps_choice(now: Choice, was: Choice, players: [Member]) -> Bool {
  every player: Player {
    now.picks.get(player)
      == if sheet.is_listed(player, players) { was.picks.get(player) } else { none }
  }
}

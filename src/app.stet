// What the coach is looking at. This module knows nothing about how it's drawn.
import ./alias { Aliases }
import ./choice { Choice, Group, Pick, is_total }
import ./filter { Filter }
import ./fives { FiveRow }
import ./games { GameRow }
import ./league { LeagueTeam }
import ./loader { Loaded }
import ./narrow
import ./report { Report }
import ./season { Season, Stint, Tally }
import ./sheet { GameIndex, Player, Sheet }

// One group of the stints in `source`, as a combination divides them. It has a `game_index` if
// they're from just one game.
pub data Listing {
  source: Frozen<Season>,
  game_index: GameIndex?,
  choice: Choice,
  group: Group,
  positions: List<Size>,
  tally: Tally,
}

fn Listing.new(
  source: Frozen<Season>,
  choice: Choice,
  group: Group,
  game_index: GameIndex?,
) -> Listing {
  claim result.lists(source.stints, choice, group)
  claim identical(result.choice, choice)
    and result.group == group
    and result.game_index == game_index

  Listing {
    source,
    game_index,
    choice,
    group,
    positions: choice.positions(source.stints, group),
    tally: choice.tally(source.stints, group),
  }
}

// Whether the page lists just the group's stints, under their total.
spec fn Listing.lists(self, stints: [Stint], choice: Choice, group: Group) -> Bool {
  identical(@source.stints, stints)
    and @positions
      == range_list(0, stints.size).filter(at => choice.is_in(stints[at].stretch.lineup, group))
    and is_total(@tally, stints, lineup => choice.is_in(lineup, group))
}

pub type Page =
  | teams
  | players
  | games(List<GameRow>)
  | fives(List<FiveRow>)
  | stretches(Listing)
  | plays(Stint)

pub data Screen { page: Page, row: Size = 0 }

// What came of reading the sheets again.
pub type Notice = read | refused(problems: List<Text>)

// The app is copied before every key, in case the view panics, so what's large is frozen.
pub type App {
  pub readonly sheets: Frozen<List<Sheet>>,
  pub readonly passed_over: Frozen<List<Text>>,  // What was left unread in the sheets' folders.
  pub readonly teams: List<LeagueTeam>,
  pub readonly team: LeagueTeam,
  pub readonly season: Frozen<Season>,
  pub readonly filter: Filter = Filter {},
  pub readonly kept: Frozen<Season>,  // What the filter leaves of the season.
  pub readonly aliases: Frozen<Map<Player, Aliases>>,
  pub readonly report: Report,
  pub screen: Screen = Screen { page: :teams },
  pub readonly notice: Notice? = none,
  pub readonly has_old_numbers: Bool = false,  // Whether the last `r` was refused.
  pub readonly earlier: List<Screen> = [],     // The screens to go back through.
}
  // No numbers are left over from another team, filter or combination.
  claim identical(@season.value, Season.new(@sheets.value, @team.id))
  claim identical(
    @kept.value,
    if @filter.is_on() {
      narrow.kept_of(@season.value, @sheets.value, @filter)
    } else {
      @season.value
    },
  )
  claim @report.is_true_of(@season.value, @kept.value)

  // Nor are any teams or warnings.
  claim identical(@teams, league.teams(@sheets.value))
  claim identical(@aliases.value, alias.find(@sheets.value, @team.id))

  // Old numbers stay marked until a new App is made from new sheets.
  claim every method {
    if old @has_old_numbers { @has_old_numbers }
  }

pub fn App.new(take loaded: Loaded) -> App {
  require not loaded.sheets.is_empty()

  Loaded { sheets, passed_over } = take loaded
  teams = league.teams(sheets)
  season = Frozen.of(Season.new(sheets, teams[0].id))
  report = Report.new(season.value, season.value, Choice {})
  aliases = Frozen.of(alias.find(sheets, teams[0].id))
  App {
    sheets: Frozen.of(sheets),
    passed_over: Frozen.of(passed_over),
    teams,
    team: teams[0],
    season,
    kept: season,
    aliases,
    report,
  }
}

pub fn App.note_read(edit self) { @notice = :read }

pub fn App.note_refused(edit self, take problems: List<Text>) {
  @notice = :refused(problems)
  @has_old_numbers = true
}

pub fn App.dismiss_notice(edit self) { @notice = none }

pub fn App.open_team(edit self, team: LeagueTeam) {
  @set_team(team)
  @open(:players)
}

// Coming back to the same team keeps its combination and its filter.
pub fn App.set_team(edit self, team: LeagueTeam) {
  if team.id != @team.id {
    @team = team
    @season = Frozen.of(Season.new(@sheets.value, team.id))
    @aliases = Frozen.of(alias.find(@sheets.value, team.id))
    (@filter, @kept) = (Filter {}, @season)
    @report = Report.new(@season.value, @kept.value, Choice {})
  }
}

// Gives a player this pick, or takes it away if he already has it.
pub fn App.toggle(edit self, player: Player, pick: Pick) {
  var choice = copy @report.choice
  choice.set(player, if choice.picks.get(player) == pick { none } else { pick })
  @choose(choice)
}

pub fn App.choose(edit self, choice: Choice) {
  @report = Report.new(@season.value, @kept.value, choice)
}

pub fn App.set_filter(edit self, take filter: Filter) {
  claim identical(@filter, old filter) and identical(@report.choice, old @report.choice)

  @kept = if filter.is_on() {
    Frozen.of(narrow.kept_of(@season.value, @sheets.value, filter))
  } else {
    @season
  }

  @filter = filter
  @report = Report.new(@season.value, @kept.value, copy @report.choice)
  if @screen.page is :games(_) { @screen.page = :games(@games()) }
}

pub fn App.open_fives(edit self) { @open(:fives(fives.within(@kept.value, @report.choice))) }

pub fn App.open_games(edit self) { @open(:games(@games())) }

fn App.games(self) -> List<GameRow> {
  games.of_team(@team.id, @season.value, @sheets.value, @filter, @report.choice)
}

pub fn App.open_stretches(edit self, choice: Choice, group: Group) {
  claim @screen.page is :stretches(listing) and listing.lists(@kept.stints, choice, group)

  @open(:stretches(Listing.new(@kept, choice, group, none)))
}

// Opens the combination's stretches in one game, even if it's left out.
pub fn App.open_game(edit self, game_index: GameIndex) {
  claim @screen.page is :stretches(listing)
    and listing.lists(
      narrow.kept_in_game(@season.value, @sheets.value, @filter, game_index),
      @report.choice,
      :matching,
    )

  stints = narrow.kept_in_game(@season.value, @sheets.value, @filter, game_index)
  source = Frozen.of(Season { players: @season.players, stints })
  @open(:stretches(Listing.new(source, @report.choice, :matching, game_index)))
}

pub fn App.open(edit self, take page: Page) {
  @earlier.push(replace(edit @screen, Screen { page }))
}

pub fn App.can_go_back(self) -> Bool { not @earlier.is_empty() }

pub fn App.go_back(edit self) {
  if @earlier.pop() is some(screen) { @screen = screen }
}

// Whether the sheets, the team, the filter and the combination are the same.
pub spec fn App.is_set_like(self, other: App) -> Bool {
  identical(@sheets, other.sheets)
    and identical(@team, other.team)
    and identical(@filter, other.filter)
    and identical(@season, other.season)
    and identical(@kept, other.kept)
    and identical(@report, other.report)
}

// Whether every page that's open was worked out from these sheets, under this filter.
pub spec fn App.has_fresh_pages(self) -> Bool {
  @is_fresh(@screen.page) and every screen in @earlier { @is_fresh(screen.page) }
}

spec fn App.is_fresh(self, page: Page) -> Bool {
  match page {
    :teams | :players => true  // These hold no numbers of their own.
    :games(rows) => identical(
      rows,
      games.of_team(@team.id, @season.value, @sheets.value, @filter, @report.choice),
    )
    :fives(lineups) => identical(lineups, fives.within(@kept.value, @report.choice))
    :stretches(listing) => if listing.game_index is some(game_index) {
      stints = narrow.kept_in_game(@season.value, @sheets.value, @filter, game_index)
      listing.lists(stints, @report.choice, :matching)
    } else {
      listing.lists(@kept.stints, listing.choice, listing.group)
    }
    :plays(_) => false  // A stretch may be gone, so its plays are never carried over.
  }
}

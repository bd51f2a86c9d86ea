// One team's season: its players, and every stretch of every game that it played.
import ./sheet { Member, Player, Sheet, Side, TeamId }
import ./stretch { Stretch }

pub data Tally { seconds: Int = 0, scored: Int = 0, conceded: Int = 0 }

pub fn Tally.margin(self) -> Int { @scored - @conceded }

// The margin per 40 minutes, in tenths of a point. It's none if no time was played.
pub fn Tally.rate(self) -> Int? {
  // It's within half a tenth of the exact rate.
  claim if @seconds > 0 and result is some(tenths) {
    -@seconds <= 2 * (tenths * @seconds - (@scored - @conceded) * 24_000) <= @seconds
  }

  @margin().mul_div(40 * 60 * 10, @seconds, :half_even)
}

// A stretch, with its numbers and its place in the season. `game` is a position among the sheets.
pub data Stint { game: Size, period: Size, stretch: Stretch, tally: Tally }

pub fn total(stints: [Stint]) -> Tally {
  Tally {
    seconds: stints.sum(stint => stint.tally.seconds),
    scored: stints.sum(stint => stint.tally.scored),
    conceded: stints.sum(stint => stint.tally.conceded),
  }
}

pub data Season { players: List<Member>, stints: List<Stint> }

pub fn Season.new(sheets: [Sheet], team: TeamId) -> Season {
  // The stints hold all that the sheets say of this team, and nothing else.
  claim covers(result.stints, sheets, team)

  var stints = List<Stint>()
  for position, game in sheets {
    invariant covers(stints, sheets[..position], team)

    if game.side_of(team) is some(side) { stints.append(stints_in(game, position, side)) }
  }

  Season { players: players_of(sheets, team), stints }
}

fn stints_in(game: Sheet, position: Size, side: Side) -> List<Stint> {
  claim result.sum(stint => stint.tally.scored) == points_in(game, side)
  claim result.sum(stint => stint.tally.conceded) == points_in(game, side.other())
  claim result.sum(stint => stint.tally.seconds) == game.periods.sum(period => period.length)

  var stints = List<Stint>()
  for at, period in game.periods {
    stints.append(stretch.cut(period, side).map(each => Stint {
      game: position,
      period: at,
      stretch: each,
      tally: Tally {
        seconds: each.seconds(),
        scored: each.points(side),
        conceded: each.points(side.other()),
      },
    }))
  }

  stints
}

// Each player has the name and the jersey from the last sheet that lists him.
fn players_of(sheets: [Sheet], team: TeamId) -> List<Member> {
  var latest = Map<Player, Member>()
  for game in sheets {
    side = game.side_of(team) else continue
    for member in game.team(side).roster { latest[member.player] = member }
  }

  sheet.in_jersey_order(latest.values())
}

pub spec fn Season.lists_everyone(self) -> Bool {
  every stint in @stints { stint.stretch.lineup.is_from(@players) }
}

spec fn covers(stints: [Stint], sheets: [Sheet], team: TeamId) -> Bool {
  stints.sum(stint => stint.tally.scored) == sheets.sum(game => scored_in(game, team))
    and stints.sum(stint => stint.tally.conceded) == sheets.sum(game => conceded_in(game, team))
    and stints.sum(stint => stint.tally.seconds) == sheets.sum(game => seconds_in(game, team))
}

spec fn scored_in(game: Sheet, team: TeamId) -> Int {
  if game.a.id == team {
    points_in(game, :a)
  } else if game.b.id == team {
    points_in(game, :b)
  } else {
    0
  }
}

spec fn conceded_in(game: Sheet, team: TeamId) -> Int {
  if game.a.id == team {
    points_in(game, :b)
  } else if game.b.id == team {
    points_in(game, :a)
  } else {
    0
  }
}

spec fn seconds_in(game: Sheet, team: TeamId) -> Int {
  if game.a.id == team or game.b.id == team { game.periods.sum(period => period.length) } else { 0 }
}

spec fn points_in(game: Sheet, side: Side) -> Int {
  game.periods.sum(period => period.plays.sum(play => play.points_for(side)))
}

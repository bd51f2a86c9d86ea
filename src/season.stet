// One team's season: its players, and every stretch of every game that it played.
import ./sheet { Member, Period, Player, Sheet, Side, TeamId }
import ./stretch { Stretch }

pub data Tally { seconds: Int = 0, scored: Int = 0, conceded: Int = 0 }

pub fn Tally.margin(self) -> Int { @scored - @conceded }

pub fn Tally.minus(self, part: Tally) -> Tally {
  Tally {
    seconds: @seconds - part.seconds,
    scored: @scored - part.scored,
    conceded: @conceded - part.conceded,
  }
}

// The margin per 40 minutes, in tenths of a point. It's none if no time was played.
pub fn Tally.rate(self) -> Int? {
  // It's within half a tenth of the exact rate.
  claim if @seconds > 0 and result is some(tenths) {
    -@seconds <= 2 * (tenths * @seconds - (@scored - @conceded) * 24_000) <= @seconds
  }

  @margin().mul_div(40 * 60 * 10, @seconds, :half_even)
}

// A stretch, with its numbers and its place in the season. `game` is a position among the sheets.
pub data Stint { game: Size, period: Size, stretch: Stretch, tally: Tally }

pub fn tally_of(played: Stretch) -> Tally {
  Tally {
    seconds: played.seconds(),
    scored: played.points(played.side),
    conceded: played.points(played.side.other()),
  }
}

pub fn total(stints: [Stint]) -> Tally {
  Tally {
    seconds: stints.sum(stint => stint.tally.seconds),
    scored: stints.sum(stint => stint.tally.scored),
    conceded: stints.sum(stint => stint.tally.conceded),
  }
}

pub data Season { players: List<Member>, stints: List<Stint> }

pub fn Season.new(sheets: [Sheet], team: TeamId) -> Season {
  // The stints hold all that the sheets say of this team, and nothing else.
  claim covers(result.stints, sheets, team)
  claim every stint in result.stints { comes_from(stint, sheets, team) }
  claim is_in_game_order(result.stints)

  // Everyone in a five is among the players, and so has a row and can be suggested.
  claim if every game in sheets { game.is_well_formed() } { result.lists_everyone() }

  var stints = List<Stint>()
  for position, game in sheets {
    invariant covers(stints, sheets[..position], team)
    invariant every stint in stints { comes_from(stint, sheets, team) }
    invariant is_in_game_order(stints) and every stint in stints { stint.game < position }

    if game.side_of(team) is some(side) { stints.append(stints_in(game, position, side)) }
  }

  Season { players: players_of(sheets, team), stints }
}

pub fn Season.stints_of_game(self, game: Size) -> [Stint] {
  claim if is_in_game_order(@stints) {
    identical(result, @stints.filter(stint => stint.game == game))
  }

  first = @stints.partition_point(stint => stint.game < game)
  end = @stints.partition_point(stint => stint.game <= game)
  @stints[first..end]
}

fn stints_in(game: Sheet, position: Size, side: Side) -> List<Stint> {
  claim result.sum(stint => stint.tally.scored) == points_in(game, side)
  claim result.sum(stint => stint.tally.conceded) == points_in(game, side.other())
  claim result.sum(stint => stint.tally.seconds) == game.periods.sum(period => period.length)
  claim every stint in result { stint.game == position and is_cut_from(stint, game, side) }

  var stints = List<Stint>()
  for at, period in game.periods { stints.append(stints_of(period, side, position, at)) }

  stints
}

fn stints_of(period: Period, side: Side, game: Size, at: Size) -> List<Stint> {
  claim result.sum(stint => stint.tally.scored) == period.plays.sum(play => play.points_for(side))
  claim result.sum(stint => stint.tally.conceded)
    == period.plays.sum(play => play.points_for(side.other()))
  claim result.sum(stint => stint.tally.seconds) == period.length
  claim every stint in result {
    stint.game == game and stint.period == at and is_stretch_of(stint, period, side)
  }

  stretches = stretch.cut(period, side)
  prove stretches.sum(each => each.points(side)) == period.points(side) by { cases side }
  prove stretches.sum(each => each.points(side.other())) == period.points(side.other()) by {
    cases side
  }

  stretches.map(each => Stint { game, period: at, stretch: each, tally: tally_of(each) })
}

// Each player has the name and the jersey from the last sheet that lists him.
fn players_of(sheets: [Sheet], team: TeamId) -> List<Member> {
  claim every game in sheets {
    every member in roster_in(game, team) { sheet.is_listed(member.player, result) }
  }

  var latest = Map<Player, Member>()
  for at, game in sheets {
    invariant every earlier in sheets[..at] {
      every member in roster_in(earlier, team) { latest.has(member.player) }
    }

    if game.side_of(team) is some(side) { update(edit latest, game.team(side).roster) }
  }

  sheet.in_jersey_order(latest.values())
}

fn update(edit latest: Map<Player, Member>, roster: [Member]) {
  proved require every player, member in latest { member.player == player }
  claim every player, member in latest { member.player == player }
  claim every member in roster { latest.has(member.player) }
  claim every player: Player {
    if (old latest).has(player) { latest.has(player) }
  }

  for member in roster { latest[member.player] = member }
}

pub spec fn Season.lists_everyone(self) -> Bool {
  every stint in @stints { stint.stretch.lineup.is_from(@players) }
}

pub spec fn is_in_game_order(stints: [Stint]) -> Bool {
  every later in 0..stints.size {
    every earlier in 0..later { stints[earlier].game <= stints[later].game }
  }
}

spec fn roster_in(game: Sheet, team: TeamId) -> [Member] {
  if game.a.id == team { game.a.roster } else if game.b.id == team { game.b.roster } else { [] }
}

// Whether a stint is one of this team's stretches, in the game and the period that it names.
pub spec fn comes_from(stint: Stint, sheets: [Sheet], team: TeamId) -> Bool {
  stint.game < sheets.size
    and sheets[stint.game].side_of(team) is some(side)
    and is_cut_from(stint, sheets[stint.game], side)
}

spec fn is_cut_from(stint: Stint, game: Sheet, side: Side) -> Bool {
  stint.period < game.periods.size and is_stretch_of(stint, game.periods[stint.period], side)
}

spec fn is_stretch_of(stint: Stint, period: Period, side: Side) -> Bool {
  own = stint.stretch
  stretch.cut(period, side) returns _
    and (any each in stretch.cut(period, side) { identical(each, own) })
    and stint.tally.seconds == own.start - own.end
    and stint.tally.scored == own.credits.sum(each => each.play.points_for(side))
    and stint.tally.conceded == own.credits.sum(each => each.play.points_for(side.other()))
    and every roster: List<Member> {
      if every play in period.plays { play.is_from(side, roster) } { own.lineup.is_from(roster) }
    }
}

spec fn covers(stints: [Stint], sheets: [Sheet], team: TeamId) -> Bool {
  stints.sum(stint => stint.tally.scored) == sheets.sum(game => scored_in(game, team))
    and stints.sum(stint => stint.tally.conceded) == sheets.sum(game => conceded_in(game, team))
    and stints.sum(stint => stint.tally.seconds) == sheets.sum(game => seconds_in(game, team))
}

spec fn scored_in(game: Sheet, team: TeamId) -> Int {
  if game.a.id == team {
    points_in(game, :a)
  } else if game.b.id == team {
    points_in(game, :b)
  } else {
    0
  }
}

spec fn conceded_in(game: Sheet, team: TeamId) -> Int {
  if game.a.id == team {
    points_in(game, :b)
  } else if game.b.id == team {
    points_in(game, :a)
  } else {
    0
  }
}

spec fn seconds_in(game: Sheet, team: TeamId) -> Int {
  if game.a.id == team or game.b.id == team { game.periods.sum(period => period.length) } else { 0 }
}

spec fn points_in(game: Sheet, side: Side) -> Int {
  game.periods.sum(period => period.plays.sum(play => play.points_for(side)))
}

// One team's season: its players, and every stretch of every game that it played.
import ./sheet { GameIndex, Member, Period, Player, Sheet, Side, TeamId }
import ./stretch { Stretch }

pub data Tally { seconds: Int = 0, scored: Int = 0, conceded: Int = 0 }

pub fn Tally.margin(self) -> Int { @scored - @conceded }

pub fn Tally.minus(self, part: Tally) -> Tally {
  Tally {
    seconds: @seconds - part.seconds,
    scored: @scored - part.scored,
    conceded: @conceded - part.conceded,
  }
}

// The margin per 40 minutes, in tenths of a point. It's none if no time was played.
pub fn Tally.rate(self) -> Int? {
  // It's within half a tenth of the exact rate.
  claim if @seconds > 0 and result is some(tenths) {
    -@seconds <= 2 * (tenths * @seconds - (@scored - @conceded) * 24_000) <= @seconds
  }

  @margin().mul_div(40 * 60 * 10, @seconds, :half_even)
}

// A stretch, with its numbers and its place in the season. `period_index` counts from 0.
pub data Stint { game_index: GameIndex, period_index: Size, stretch: Stretch, tally: Tally }

// The number that the sheet gives its period.
pub fn Stint.period_number(self) -> Int { @period_index + 1 }

pub fn tally_of(played: Stretch) -> Tally {
  Tally {
    seconds: played.seconds(),
    scored: played.points(played.side),
    conceded: played.points(played.side.other()),
  }
}

pub fn total(stints: [Stint]) -> Tally {
  Tally {
    seconds: stints.sum(stint => stint.tally.seconds),
    scored: stints.sum(stint => stint.tally.scored),
    conceded: stints.sum(stint => stint.tally.conceded),
  }
}

pub data Season { players: List<Member>, stints: List<Stint> }

pub fn Season.new(sheets: [Sheet], team: TeamId) -> Season {
  // The stints hold all that the sheets say of this team, and nothing else.
  claim covers(result.stints, sheets, team)
  claim every stint in result.stints { comes_from(stint, sheets, team) }
  claim is_in_game_order(result.stints)

  // Everyone in a five is among the players, and so has a row and can be suggested.
  claim if every game in sheets { game.is_well_formed() } { result.lists_everyone() }

  var stints = List<Stint>()
  for game_index, game in sheets {
    invariant covers(stints, sheets[..game_index], team)
    invariant every stint in stints { comes_from(stint, sheets, team) }
    invariant is_in_game_order(stints) and every stint in stints { stint.game_index < game_index }

    if game.side_of(team) is some(side) { stints.append(stints_in(game, game_index, side)) }
  }

  Season { players: players_of(sheets, team), stints }
}

pub fn Season.stints_of_game(self, game_index: GameIndex) -> [Stint] {
  claim if is_in_game_order(@stints) {
    identical(result, @stints.filter(stint => stint.game_index == game_index))
  }

  first = @stints.partition_point(stint => stint.game_index < game_index)
  end = @stints.partition_point(stint => stint.game_index <= game_index)
  @stints[first..end]
}

fn stints_in(game: Sheet, game_index: GameIndex, side: Side) -> List<Stint> {
  claim result.sum(stint => stint.tally.scored) == points_in(game, side)
  claim result.sum(stint => stint.tally.conceded) == points_in(game, side.other())
  claim result.sum(stint => stint.tally.seconds) == game.periods.sum(period => period.length)
  claim every stint in result {
    stint.game_index == game_index and is_cut_from(stint, game, side)
  }

  var stints = List<Stint>()
  for period_index, period in game.periods {
    stints.append(stints_of(period, side, game_index, period_index))
  }

  stints
}

fn stints_of(period: Period, side: Side, game_index: GameIndex, period_index: Size) -> List<Stint> {
  claim result.sum(stint => stint.tally.scored) == period.plays.sum(play => play.points_for(side))
  claim result.sum(stint => stint.tally.conceded)
    == period.plays.sum(play => play.points_for(side.other()))
  claim result.sum(stint => stint.tally.seconds) == period.length
  claim every stint in result {
    stint.game_index == game_index
      and stint.period_index == period_index
      and is_stretch_of(stint, period, side)
  }

  stretches = stretch.cut(period, side)
  prove stretches.sum(each => each.points(side)) == period.points(side) by { cases side }
  prove stretches.sum(each => each.points(side.other())) == period.points(side.other()) by {
    cases side
  }

  stretches.map(each => Stint { game_index, period_index, stretch: each, tally: tally_of(each) })
}

// Each player has the name and the jersey from the last sheet that lists him.
fn players_of(sheets: [Sheet], team: TeamId) -> List<Member> {
  claim every game in sheets {
    every member in roster_in(game, team) { sheet.is_listed(member.player, result) }
  }

  var latest = Map<Player, Member>()
  for at, game in sheets {
    invariant every earlier in sheets[..at] {
      every member in roster_in(earlier, team) { latest.has(member.player) }
    }

    if game.side_of(team) is some(side) { update(edit latest, game.team(side).roster) }
  }

  sheet.in_jersey_order(latest.values())
}

fn update(edit latest: Map<Player, Member>, roster: [Member]) {
  proved require every player, member in latest { member.player == player }
  claim every player, member in latest { member.player == player }
  claim every member in roster { latest.has(member.player) }
  claim every player: Player {
    if (old latest).has(player) { latest.has(player) }
  }

  for member in roster { latest[member.player] = member }
}

pub spec fn Season.lists_everyone(self) -> Bool {
  every stint in @stints { stint.stretch.lineup.is_from(@players) }
}

pub spec fn is_in_game_order(stints: [Stint]) -> Bool {
  every later in 0..stints.size {
    every earlier in 0..later { stints[earlier].game_index <= stints[later].game_index }
  }
}

spec fn roster_in(game: Sheet, team: TeamId) -> [Member] {
  if game.a.id == team { game.a.roster } else if game.b.id == team { game.b.roster } else { [] }
}

// Whether a stint is one of this team's stretches, in the game and the period that it names.
pub spec fn comes_from(stint: Stint, sheets: [Sheet], team: TeamId) -> Bool {
  stint.game_index < sheets.size
    and sheets[stint.game_index].side_of(team) is some(side)
    and is_cut_from(stint, sheets[stint.game_index], side)
}

spec fn is_cut_from(stint: Stint, game: Sheet, side: Side) -> Bool {
  stint.period_index < game.periods.size
    and is_stretch_of(stint, game.periods[stint.period_index], side)
}

spec fn is_stretch_of(stint: Stint, period: Period, side: Side) -> Bool {
  own = stint.stretch
  stretch.cut(period, side) returns _
    and (any each in stretch.cut(period, side) { identical(each, own) })
    and stint.tally.seconds == own.start - own.end
    and stint.tally.scored == own.credits.sum(each => each.play.points_for(side))
    and stint.tally.conceded == own.credits.sum(each => each.play.points_for(side.other()))
    and every roster: List<Member> {
      if every play in period.plays { play.is_from(side, roster) } { own.lineup.is_from(roster) }
    }
}

spec fn covers(stints: [Stint], sheets: [Sheet], team: TeamId) -> Bool {
  stints.sum(stint => stint.tally.scored) == sheets.sum(game => scored_in(game, team))
    and stints.sum(stint => stint.tally.conceded) == sheets.sum(game => conceded_in(game, team))
    and stints.sum(stint => stint.tally.seconds) == sheets.sum(game => seconds_in(game, team))
}

spec fn scored_in(game: Sheet, team: TeamId) -> Int {
  if game.a.id == team {
    points_in(game, :a)
  } else if game.b.id == team {
    points_in(game, :b)
  } else {
    0
  }
}

spec fn conceded_in(game: Sheet, team: TeamId) -> Int {
  if game.a.id == team {
    points_in(game, :b)
  } else if game.b.id == team {
    points_in(game, :a)
  } else {
    0
  }
}

spec fn seconds_in(game: Sheet, team: TeamId) -> Int {
  if game.a.id == team or game.b.id == team { game.periods.sum(period => period.length) } else { 0 }
}

spec fn points_in(game: Sheet, side: Side) -> Int {
  game.periods.sum(period => period.plays.sum(play => play.points_for(side)))
}

// The games that have been loaded, and the teams that played them.
import ./sheet { Sheet, Team, TeamId }

// A team across all of the sheets, with how many of them it's on.
pub data LeagueTeam { id: TeamId, name: Text, games: Int }

// The team with the most games comes first, since that's usually the coach's own.
pub fn teams(sheets: [Sheet]) -> List<LeagueTeam> {
  claim every team: TeamId {
    (any each in result { each.id == team }) == is_on_a_sheet(team, sheets)
  }

  var by_id = Map<TeamId, LeagueTeam>()
  for at, game in sheets {
    invariant every id, each in by_id { each.id == id }
    invariant every team: TeamId { by_id.has(team) == is_on_a_sheet(team, sheets[..at]) }

    count_game(edit by_id, game.a)
    count_game(edit by_id, game.b)
  }

  by_id.values().sorted_by(each => (-each.games, each.id.key[..]))
}

fn count_game(edit by_id: Map<TeamId, LeagueTeam>, team: Team) {
  by_id.get_or_insert(team.id, LeagueTeam { id: team.id, name: team.name, games: 0 }).games += 1
}

pub spec fn is_on_a_sheet(team: TeamId, sheets: [Sheet]) -> Bool {
  any game in sheets { game.a.id == team or game.b.id == team }
}

// The games that have been loaded, and the teams that played them.
import ./sheet { Sheet, Team, TeamId }

pub data Entry { id: TeamId, name: Text, games: Int }

// The team with the most games comes first, since that's usually the coach's own.
pub fn teams(sheets: [Sheet]) -> List<Entry> {
  claim every team: TeamId {
    (any entry in result { entry.id == team }) == is_on_a_sheet(team, sheets)
  }

  var entries = Map<TeamId, Entry>()
  for at, game in sheets {
    invariant every id, entry in entries { entry.id == id }
    invariant every team: TeamId { entries.has(team) == is_on_a_sheet(team, sheets[..at]) }

    count_game(edit entries, game.a)
    count_game(edit entries, game.b)
  }

  entries.values().sorted_by(entry => (-entry.games, entry.id.key[..]))
}

fn count_game(edit entries: Map<TeamId, Entry>, team: Team) {
  entries.get_or_insert(team.id, Entry { id: team.id, name: team.name, games: 0 }).games += 1
}

pub spec fn is_on_a_sheet(team: TeamId, sheets: [Sheet]) -> Bool {
  any game in sheets { game.a.id == team or game.b.id == team }
}

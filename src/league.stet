// The games that have been loaded, and the teams that played them.
import ./sheet { Sheet, Side, TeamId }

pub data Entry { id: TeamId, name: Text, games: Int }

// The team with the most games comes first, since that's usually the coach's own.
pub fn teams(sheets: [Sheet]) -> List<Entry> {
  var entries = Map<TeamId, Entry>()
  for game in sheets {
    for side in Side.all {
      team = game.team(side)
      entries.get_or_insert(team.id, Entry { id: team.id, name: team.name, games: 0 }).games += 1
    }
  }

  entries.values().sorted_by(entry => (-entry.games, entry.id.key[..]))
}

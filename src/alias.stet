// Which of a team's players may be one player under two names. The sheets can't settle that, so
// this is only for a warning, and nobody is merged.
import ./sheet { GameIndex, Member, Player, Sheet, TeamId }

// The first game in which a player wore a jersey.
pub data Debut { member: Member, game_index: GameIndex }

// Of the others that a player may be, `earliest` was first in a jersey that they share, and `more`
// counts the rest.
pub data Aliases { earliest: Debut, more: Int }

// Two players may be one if they wore the same jersey, and no sheet lists both for this team. The
// sheets are in order of date. A player who can't be anyone else is left out.
pub fn find(sheets: [Sheet], team: TeamId) -> Map<Player, Aliases> {
  var debuts = List<Debut>(), careers = Map<Player, Career>()
  var wearers = Map<Text, List<Size>>()  // Each jersey's positions in `debuts`.
  for game_index, game in sheets {
    side = game.side_of(team) else continue
    for member in sheet.in_jersey_order(game.team(side).roster) {
      edit career = careers.get_or_insert(member.player, Career {})
      career.game_indexes.add(game_index)
      if career.jerseys.add(member.jersey) {
        wearers.get_or_insert(member.jersey, []).push(debuts.size)
        debuts.push(Debut { member, game_index })
      }
    }
  }

  var found = Map<Player, Aliases>()
  for player, career in careers {
    // This leaves out the player himself, who is listed in all of his own games.
    others = career.jerseys.keys()
      .flat_map(jersey => wearers[jersey])
      .filter(at => not careers[debuts[at].member.player].game_indexes.has_any(career.game_indexes))
    earliest = others.min() else continue
    count = Set.of(others.map(at => debuts[at].member.player)).size
    found[player] = Aliases { earliest: debuts[earliest], more: count - 1 }
  }

  found
}

type Career { game_indexes: Set<GameIndex> = Set(), jerseys: Set<Text> = Set() }

// How a combination did in each of its team's games.
import ./choice { Choice, is_total }
import ./filter { Filter }
import ./narrow
import ./season { Season, Tally }
import ./sheet { Sheet, Side, TeamId }

// `position` is among the sheets, and `side` is the team's own. The tallies are under the other
// three filters, even if the game is left out.
pub data Game { position: Size, side: Side, matching: Tally, set_aside: Tally }

pub fn of_team(
  team: TeamId,
  whole: Season,
  sheets: [Sheet],
  filter: Filter,
  choice: Choice,
) -> List<Game> {
  // Each of the team's games is listed, in order, with the sums of the stints that it opens into.
  claim result.map(game => game.position)
    == range_list(0, sheets.size).filter(at => sheets[at].a.id == team or sheets[at].b.id == team)
  claim every game in result {
    stints = narrow.kept_in_game(whole, sheets, filter, game.position)
    is_total(game.matching, stints, lineup => choice.is_in(lineup, :matching))
      and is_total(game.set_aside, stints, lineup => choice.is_in(lineup, :set_aside))
  }

  var games = List<Game>()
  for position, each in sheets {
    side = each.side_of(team) else continue
    stints = narrow.kept_in_game(whole, sheets, filter, position)
    games.push(Game {
      position,
      side,
      matching: choice.tally(stints, :matching),
      set_aside: choice.tally(stints, :set_aside),
    })
  }

  games
}

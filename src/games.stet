// How a combination did in each of its team's games.
import ./choice { Choice, is_total }
import ./filter { Filter }
import ./narrow
import ./season { Season, Tally }
import ./sheet { GameIndex, Sheet, Side, TeamId }

// `side` is the team's own. The tallies are under the other three filters, even if the game is left
// out.
pub data GameRow { game_index: GameIndex, side: Side, matching: Tally, set_aside: Tally }

pub fn of_team(
  team: TeamId,
  whole: Season,
  sheets: [Sheet],
  filter: Filter,
  choice: Choice,
) -> List<GameRow> {
  // Each of the team's games is listed, in order, with the sums of the stints that it opens into.
  claim result.map(row => row.game_index)
    == range_list(0, sheets.size).filter(at => sheets[at].a.id == team or sheets[at].b.id == team)
  claim every row in result {
    stints = narrow.kept_in_game(whole, sheets, filter, row.game_index)
    is_total(row.matching, stints, lineup => choice.is_in(lineup, :matching))
      and is_total(row.set_aside, stints, lineup => choice.is_in(lineup, :set_aside))
  }

  var rows = List<GameRow>()
  for game_index, game in sheets {
    side = game.side_of(team) else continue
    stints = narrow.kept_in_game(whole, sheets, filter, game_index)
    rows.push(GameRow {
      game_index,
      side,
      matching: choice.tally(stints, :matching),
      set_aside: choice.tally(stints, :set_aside),
    })
  }

  rows
}

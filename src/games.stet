// How a combination did in each of its team's games.
import ./choice { Choice, is_total }
import ./filter { Filter }
import ./narrow
import ./season { Season, Tally }
import ./sheet { Sheet, Side, TeamId }

// `position` is among the sheets, and `side` is the team's own. The tallies are under the other
// three filters, even if the game is left out.
pub data GameRow { position: Size, side: Side, matching: Tally, set_aside: Tally }

pub fn of_team(
  team: TeamId,
  whole: Season,
  sheets: [Sheet],
  filter: Filter,
  choice: Choice,
) -> List<GameRow> {
  // Each of the team's games is listed, in order, with the sums of the stints that it opens into.
  claim result.map(row => row.position)
    == range_list(0, sheets.size).filter(at => sheets[at].a.id == team or sheets[at].b.id == team)
  claim every row in result {
    stints = narrow.kept_in_game(whole, sheets, filter, row.position)
    is_total(row.matching, stints, lineup => choice.is_in(lineup, :matching))
      and is_total(row.set_aside, stints, lineup => choice.is_in(lineup, :set_aside))
  }

  var rows = List<GameRow>()
  for position, game in sheets {
    side = game.side_of(team) else continue
    stints = narrow.kept_in_game(whole, sheets, filter, position)
    rows.push(GameRow {
      position,
      side,
      matching: choice.tally(stints, :matching),
      set_aside: choice.tally(stints, :set_aside),
    })
  }

  rows
}

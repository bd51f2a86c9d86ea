// The five-player lineups that make up a combination.
import ./choice { Choice }
import ./season { Season, Tally }
import ./sheet { Member, Player }

pub data Five { members: List<Member>, tally: Tally }

// Returns the combination that has just these five on the court.
pub fn Five.choice(self) -> Choice {
  var choice = Choice {}
  for member in @members { choice.set(member.player, :on) }
  choice
}

// Returns each lineup that fits the combination, with the one that played longest first.
pub fn within(whole: Season, choice: Choice) -> List<Five> {
  var fives = Map<List<Player>, Five>()
  for at in choice.positions(whole.stints, :matching) {
    stint = whole.stints[at]
    :five(players) = stint.stretch.lineup else panic("only a full five matches a combination")
    members = whole.players.filter(member => players.has(member.player))
    edit five =
      fives.get_or_insert(members.map(member => member.player), Five { members, tally: Tally {} })
    five.tally.seconds += stint.tally.seconds
    five.tally.scored += stint.tally.scored
    five.tally.conceded += stint.tally.conceded
  }

  fives.values().sorted_by(five => -five.tally.seconds)
}

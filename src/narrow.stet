// Cuts a season down to the play that a filter keeps.
import ./filter { Filter }
import ./season { Season }

// The players are all still listed, even if none of their play is kept.
pub fn kept_of(whole: Season, filter: Filter) -> Season {
  Season {
    players: whole.players,
    stints: whole.stints.filter(stint => filter.keeps_period(stint.period)),
  }
}

// Cuts a season down to the play that a filter keeps.
import ./filter { Filter }
import ./season { Season, Stint }
import ./sheet { Sheet }
import ./sieve { Sieve }

// The players are all still listed, even if none of their play is kept.
pub fn kept_of(whole: Season, sheets: [Sheet], filter: Filter) -> Season {
  Season {
    players: whole.players,
    stints: whole.stints.flat_map(stint => {
      if filter.keeps_game(stint.game) { kept_in(stint, sheets[stint.game], filter) } else { [] }
    }),
  }
}

// Returns what the other three filters keep of one game, even if it's left out.
pub fn kept_in_game(whole: Season, sheets: [Sheet], filter: Filter, game: Size) -> List<Stint> {
  whole.stints_of_game(game).flat_map(stint => kept_in(stint, sheets[game], filter))
}

fn kept_in(stint: Stint, game: Sheet, filter: Filter) -> List<Stint> {
  if not filter.keeps_period(stint.period) { return [] }
  opening_lead = game.periods[..stint.period].sum(period => sieve.lead_from(period.plays))
  Sieve { filter, period: game.periods[stint.period], opening_lead }.parts_of(stint.stretch)
    .map(part => Stint {
      game: stint.game,
      period: stint.period,
      stretch: part,
      tally: season.tally_of(part),
    })
}

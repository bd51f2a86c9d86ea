// Cuts a season down to the play that a filter keeps.
import ./filter { Filter }
import ./season { Season, Stint }
import ./sheet { GameIndex, Period, Sheet, Side, TeamId }
import ./sieve { Sieve }
import ./stretch { Stretch }

// The players are all still listed, even if none of their play is kept.
pub fn kept_of(whole: Season, sheets: [Sheet], filter: Filter) -> Season {
  claim identical(result.stints, whole.stints.flat_map(stint => {
    if filter.left_out.has(stint.game_index) {
      []
    } else {
      kept_in(stint, sheets[stint.game_index], filter)
    }
  }))

  // No play goes to another five, or in or out of what's set aside.
  claim every part in result.stints {
    any stint in whole.stints { is_part_of(part, stint) }
  }

  claim result.players == whole.players and if whole.lists_everyone() { result.lists_everyone() }

  Season {
    players: whole.players,
    stints: whole.stints.flat_map(stint => {
      if filter.keeps_game(stint.game_index) {
        kept_in(stint, sheets[stint.game_index], filter)
      } else {
        []
      }
    }),
  }
}

// Returns what the other three filters keep of one game, even if it's left out.
pub fn kept_in_game(
  whole: Season,
  sheets: [Sheet],
  filter: Filter,
  game_index: GameIndex,
) -> List<Stint> {
  claim if season.is_in_game_order(whole.stints) {
    identical(
      result,
      whole.stints
        .filter(stint => stint.game_index == game_index)
        .flat_map(stint => kept_in(stint, sheets[game_index], filter)),
    )
  }

  whole.stints_of_game(game_index).flat_map(stint => kept_in(stint, sheets[game_index], filter))
}

fn kept_in(stint: Stint, game: Sheet, filter: Filter) -> List<Stint> {
  spec is_chosen =
    filter.period_numbers.is_empty() or filter.period_numbers.has(stint.period_index + 1)
  claim every part in result { is_part_of(part, stint) }
  claim is_chosen or result.is_empty()
  claim if is_chosen and sieve.belongs_to(stint.stretch, game.periods[stint.period_index]) {
    sieve_for(game, stint.period_index, filter)
      .keeps_just(result.map(part => part.stretch), stint.stretch, stint.stretch.last + 1)
  }

  if not filter.keeps_period(stint.period_number()) { return [] }
  sieve_for(game, stint.period_index, filter).parts_of(stint.stretch).map(part => Stint {
    game_index: stint.game_index,
    period_index: stint.period_index,
    stretch: part,
    tally: season.tally_of(part),
  })
}

fn sieve_for(game: Sheet, period_index: Size, filter: Filter) -> Sieve {
  claim identical(result.filter, filter) and result.period == game.periods[period_index]
  claim result.opening_lead
    == game.periods[..period_index].sum(earlier => earlier.plays.sum(play => sieve.swing(play)))

  opening_lead = game.periods[..period_index].sum(earlier => sieve.lead_from(earlier.plays))
  Sieve { filter, period: game.periods[period_index], opening_lead }
}

// The claims about the cutting cover every stint of a season whose sheets were read.
pub proof fn can_be_cut(stint: Stint, sheets: [Sheet], team: TeamId) {
  require every game in sheets { game.is_well_formed() }
  require season.comes_from(stint, sheets, team)
  claim sieve.belongs_to(stint.stretch, sheets[stint.game_index].periods[stint.period_index])

  if sheets[stint.game_index].side_of(team) is some(side) {
    stretches_belong(sheets[stint.game_index].periods[stint.period_index], side)
  }
}

proof fn stretches_belong(period: Period, side: Side) {
  require period.counts_down()
  claim if stretch.cut(period, side) returns all {
    every each in all { sieve.belongs_to(each, period) }
  }
}

spec fn is_part_of(part: Stint, whole: Stint) -> Bool {
  own = part.stretch
  part.game_index == whole.game_index
    and part.period_index == whole.period_index
    and sieve.is_inside(own, whole.stretch)
    and part.tally.seconds == own.start - own.end
    and part.tally.scored == own.credits.sum(each => each.play.points_for(own.side))
    and part.tally.conceded == own.credits.sum(each => each.play.points_for(own.side.other()))
}

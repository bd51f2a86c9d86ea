// Cuts a season down to the play that a filter keeps.
import ./credit
import ./filter { Filter }
import ./season { Season, Stint }
import ./sheet { Period, Seconds, Sheet }
import ./stretch { Stretch }

// The players are all still listed, even if none of their play is kept.
pub fn kept_of(whole: Season, sheets: [Sheet], filter: Filter) -> Season {
  Season {
    players: whole.players,
    stints: whole.stints.flat_map(stint => kept_in(stint, sheets[stint.game], filter)),
  }
}

fn kept_in(stint: Stint, game: Sheet, filter: Filter) -> List<Stint> {
  if not filter.keeps_period(stint.period) { return [] }
  parts_of(stint.stretch, game.periods[stint.period], filter).map(part => Stint {
    game: stint.game,
    period: stint.period,
    stretch: part,
    tally: season.tally_of(part),
  })
}

// Returns each run of a stretch's moments that no left-out second or play interrupts.
fn parts_of(whole: Stretch, period: Period, filter: Filter) -> List<Stretch> {
  var parts = List<Stretch>(), first = whole.first
  for moment in whole.first..whole.last + 2 {
    if moment <= whole.last and not is_left_out(period, moment, filter) { continue }
    if first < moment {
      part = part_of(whole, period, first, moment - 1, filter)
      if not part.is_empty() { parts.push(part) }
    }

    first = moment + 1
  }

  parts
}

// A moment that the clock's window begins in isn't left out, but is cut short by `part_of`.
fn is_left_out(period: Period, moment: Size, filter: Filter) -> Bool {
  end_of(period, moment) > filter.window.start
}

fn part_of(whole: Stretch, period: Period, first: Size, last: Size, filter: Filter) -> Stretch {
  Stretch {
    side: whole.side,
    first,
    last,
    start: min(start_of(period, first), filter.window.start),
    end: end_of(period, last),
    lineup: whole.lineup,
    credits: credit.between(whole.credits, first, last),
  }
}

fn start_of(period: Period, moment: Size) -> Seconds {
  if moment == 0 { period.length } else { period.plays[moment - 1].clock }
}

fn end_of(period: Period, moment: Size) -> Seconds {
  if moment < period.plays.size { period.plays[moment].clock } else { 0 }
}

// Cuts a season down to the play that a filter keeps.
import ./credit
import ./filter { Filter }
import ./season { Season, Stint }
import ./sheet { Period, Play, Seconds, Sheet }
import ./stretch { Stretch }

// The players are all still listed, even if none of their play is kept.
pub fn kept_of(whole: Season, sheets: [Sheet], filter: Filter) -> Season {
  Season {
    players: whole.players,
    stints: whole.stints.flat_map(stint => {
      if filter.keeps_game(stint.game) { kept_in(stint, sheets[stint.game], filter) } else { [] }
    }),
  }
}

// Returns what the other three filters keep of one game, even if it's left out.
pub fn kept_in_game(whole: Season, sheets: [Sheet], filter: Filter, game: Size) -> List<Stint> {
  whole.stints_of_game(game).flat_map(stint => kept_in(stint, sheets[game], filter))
}

fn kept_in(stint: Stint, game: Sheet, filter: Filter) -> List<Stint> {
  if not filter.keeps_period(stint.period) { return [] }
  period = game.periods[stint.period]
  earlier = game.periods[..stint.period].sum(each => lead_from(each.plays))
  lead = earlier + lead_from(period.plays[..stint.stretch.first])
  parts_of(stint.stretch, period, lead, filter).map(part => Stint {
    game: stint.game,
    period: stint.period,
    stretch: part,
    tally: season.tally_of(part),
  })
}

// How far these plays put team A ahead.
fn lead_from(plays: [Play]) -> Int { plays.sum(play => play.points_for(:a) - play.points_for(:b)) }

// Returns each run of a stretch's moments that no left-out second or play interrupts.
// `opening_lead` is team A's lead in the game as the stretch begins.
fn parts_of(whole: Stretch, period: Period, opening_lead: Int, filter: Filter) -> List<Stretch> {
  var parts = List<Stretch>(), first = whole.first, lead = opening_lead
  for moment in whole.first..whole.last + 1 {
    if is_left_out(period, moment, lead, filter) {
      if first < moment {
        add_part(edit parts, whole, period, first, moment - 1, filter)
      }

      first = moment + 1
    }

    if period.plays.get(moment) is some(play) { lead += play.points_for(:a) - play.points_for(:b) }
  }

  if first <= whole.last {
    add_part(edit parts, whole, period, first, whole.last, filter)
  }

  parts
}

// A moment's seconds and the play that ends it go by the same score. If the clock's window begins
// during the moment, it isn't left out, but its part starts late.
fn is_left_out(period: Period, moment: Size, lead: Int, filter: Filter) -> Bool {
  if end_of(period, moment) > filter.window.start { return true }

  // A free throw takes no time and counts at its foul, so its own moment has nothing to leave out.
  if period.plays.get(moment) is some(play) and play.action is :free_throw(_, _) { return false }
  not filter.keeps_lead(lead)
}

fn add_part(
  edit parts: List<Stretch>,
  whole: Stretch,
  period: Period,
  first: Size,
  last: Size,
  filter: Filter,
) {
  part = Stretch {
    side: whole.side,
    first,
    last,
    start: min(start_of(period, first), filter.window.start),
    end: end_of(period, last),
    lineup: whole.lineup,
    credits: credit.between(whole.credits, first, last),
  }

  if not part.is_empty() { parts.push(part) }
}

fn start_of(period: Period, moment: Size) -> Seconds {
  if moment == 0 { period.length } else { period.plays[moment - 1].clock }
}

fn end_of(period: Period, moment: Size) -> Seconds {
  if moment < period.plays.size { period.plays[moment].clock } else { 0 }
}

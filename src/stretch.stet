// Cuts a period into one team's stretches of play, at that team's substitutions.
import ./court { Lineup }
import ./credit { Credit }
import ./sheet { Member, Period, Play, Player, Seconds, Side }

// It covers a Period's moments from `first` to `last`. `credits` has the plays of both teams that
// count here. That includes the free throws for a foul in this stretch, even if they were shot
// after it ended. A filter cuts a stretch into parts, which are stretches too.
pub data Stretch {
  side: Side,
  first: Size,
  last: Size,
  start: Seconds,
  end: Seconds,
  lineup: Lineup,
  credits: List<Credit>,
}

pub fn Stretch.seconds(self) -> Int { @start - @end }

pub fn Stretch.points(self, side: Side) -> Int { credit.points(@credits, side) }

pub fn cut(period: Period, side: Side) -> List<Stretch> {
  // No point and no second is lost, or counted twice.
  claim result.sum(stretch => stretch.points(:a)) == period.points(:a)
  claim result.sum(stretch => stretch.points(:b)) == period.points(:b)
  claim result.sum(stretch => stretch.seconds()) == period.length
  claim if period.counts_down() { has_each_second_once(result, 0, period.length) }
  claim every stretch in result { stretch.side == side }

  // Each stretch runs from one of the team's substitutions to the next, and none is repeated.
  claim every stretch in result { runs_between_substitutions(stretch, period) }
  claim is_in_order(result)

  // Nothing that's known about its lineup is thrown away.
  claim every stretch in result {
    identical(stretch.lineup, court.reconstruct(period.plays, side)[stretch.first])
  }

  claim every roster: List<Member> {
    if every play in period.plays { play.is_from(side, roster) } {
      every stretch in result { stretch.lineup.is_from(roster) }
    }
  }

  // Whatever really happened, a stretch's players were on the court for all of it, even if it has
  // no plays. A play is only credited to those who were there at its moment. For a free throw,
  // that's the moment of the foul.
  claim every courts: List<Set<Player>> {
    if court.fits(courts, period.plays, side) {
      every stretch in result { is_true_throughout(stretch, courts) }
    }
  }

  // A stretch has every play that counts in it, once and in order, even those that score nothing.
  claim every stretch in result {
    stretch.credits
      == credit.credits(period.plays).filter(each => stretch.first <= each.moment <= stretch.last)
  }

  // A free throw takes no time, since it has the clock of a foul above it.
  claim every at, play in period.plays {
    if period.counts_down() and play.action is :free_throw(_, _) {
      period.clock_from(at) == play.clock
    }
  }

  plays = period.plays
  lineups = court.reconstruct(plays, side)
  credits = credit.credits(plays)
  var stretches = List<Stretch>(), first: Size = 0, start = period.length
  for last in 0..plays.size + 1 {
    invariant first <= last and if last > plays.size { first == last and start == 0 }
    invariant stretches.sum(stretch => stretch.points(:a))
      == credit.points_before(credits, first, :a)
    invariant stretches.sum(stretch => stretch.points(:b))
      == credit.points_before(credits, first, :b)
    invariant stretches.sum(stretch => stretch.seconds()) == period.length - start
    invariant first > plays.size or start == period.clock_from(first)
    invariant if 0 < first <= plays.size { is_substitution(plays[first - 1], side) }
    invariant if period.counts_down() { has_each_second_once(stretches, start, period.length) }
    invariant is_in_order(stretches)
    invariant every stretch in stretches {
      stretch.last < first
        and runs_between_substitutions(stretch, period)
        and identical(stretch.lineup, lineups[stretch.first])
    }

    invariant every at in first..last { at < plays.size and not plays[at].changes_lineup(side) }
    invariant every courts: List<Set<Player>> {
      if court.fits(courts, plays, side) {
        every stretch in stretches { is_true_throughout(stretch, courts) }
      }
    }

    if last < plays.size and not plays[last].changes_lineup(side) { continue }
    end = if last < plays.size { plays[last].clock } else { 0 }
    stretch = Stretch {
      side,
      first,
      last,
      start,
      end,
      lineup: lineups[first],
      credits: credit.between(credits, first, last),
    }

    prove every courts: List<Set<Player>> {
      if court.fits(courts, plays, side) { is_true_throughout(stretch, courts) }
    } by {
      stays_true(stretch.lineup, courts, plays, side, first, last)
    }

    if not stretch.is_empty() { stretches.push(stretch) }
    (first, start) = (last + 1, end)
  }

  stretches
}

// Substitutions that are made together leave lineups between them that never played.
pub fn Stretch.is_empty(self) -> Bool { @seconds() == 0 and @points(:a) == 0 and @points(:b) == 0 }

// Nobody is given a second that he spent on the bench.
pub proof fn every_second_is_true(
  period: Period,
  side: Side,
  courts: [Set<Player>],
  second: Int,
  moment: Size,
) {
  require period.counts_down(), court.fits(courts, period.plays, side)
  require moment <= period.plays.size,
    period.clock_until(moment) <= second < period.clock_from(moment)
  claim every stretch in cut(period, side) {
    if stretch.end <= second < stretch.start { court.is_true_of(stretch.lineup, courts[moment]) }
  }
}

spec fn runs_between_substitutions(stretch: Stretch, period: Period) -> Bool {
  plays = period.plays
  stretch.first <= stretch.last <= plays.size
    and (stretch.first == 0 or is_substitution(plays[stretch.first - 1], stretch.side))
    and (stretch.last == plays.size or is_substitution(plays[stretch.last], stretch.side))
    and (every at in stretch.first..stretch.last { not is_substitution(plays[at], stretch.side) })
    and stretch.start == period.clock_from(stretch.first)
    and stretch.end == period.clock_until(stretch.last)
}

spec fn is_substitution(play: Play, side: Side) -> Bool {
  play.side == side and play.action is :substitution(_)
}

spec fn has_each_second_once(stretches: [Stretch], low: Int, high: Int) -> Bool {
  every second: Seconds {
    stretches.count(stretch => stretch.end <= second < stretch.start) == Int(low <= second < high)
  }
}

pub spec fn is_in_order(stretches: [Stretch]) -> Bool {
  every later in 0..stretches.size {
    every earlier in 0..later { stretches[earlier].last < stretches[later].first }
  }
}

spec fn is_true_throughout(stretch: Stretch, courts: [Set<Player>]) -> Bool {
  stretch.last < courts.size
    and (every moment in stretch.first..stretch.last + 1 {
      court.is_true_of(stretch.lineup, courts[moment])
    })
    and every each in stretch.credits {
      each.moment < courts.size and court.is_true_of(stretch.lineup, courts[each.moment])
    }
}

// A lineup stays on the court until its own team makes a substitution.
proof fn stays_true(
  lineup: Lineup,
  courts: [Set<Player>],
  plays: [Play],
  side: Side,
  first: Int,
  last: Int,
) {
  require 0 <= first <= last <= plays.size
  require every at in first..last { not plays[at].changes_lineup(side) }
  claim if court.fits(courts, plays, side) and court.is_true_of(lineup, courts[first]) {
    every moment in first..last + 1 { court.is_true_of(lineup, courts[moment]) }
  }

  if first < last { stays_true(lineup, courts, plays, side, first, last - 1) }
}

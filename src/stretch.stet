// Cuts a period into one team's stretches of play, at that team's substitutions.
import ./court { Lineup }
import ./credit { Credit }
import ./sheet { Period, Play, Player, Seconds, Side }

// `credits` has the plays of both teams that count here. That includes the free throws for a foul
// in this stretch, even if they were shot after it ended.
pub data Stretch { side: Side, start: Seconds, end: Seconds, lineup: Lineup, credits: List<Credit> }

pub fn Stretch.seconds(self) -> Int { @start - @end }

pub fn Stretch.points(self, side: Side) -> Int { credit.points(@credits, side) }

pub fn cut(period: Period, side: Side) -> List<Stretch> {
  // No point and no second is lost, or counted twice.
  claim result.sum(stretch => stretch.points(:a)) == period.points(:a)
  claim result.sum(stretch => stretch.points(:b)) == period.points(:b)
  claim result.sum(stretch => stretch.seconds()) == period.length
  claim every stretch in result { stretch.side == side }

  // Whatever really happened, a play is only credited to players who were on the court at its
  // moment. For a free throw, that's the moment of the foul.
  claim every stretch in result {
    every each in stretch.credits { credit.credits(period.plays).has(each) }
  }

  claim every courts: List<Set<Player>> {
    if court.fits(courts, period.plays, side) {
      every stretch in result { is_true_throughout(stretch, courts) }
    }
  }

  plays = period.plays
  lineups = court.reconstruct(plays, side)
  credits = credit.credits(plays)
  var stretches = List<Stretch>(), first: Size = 0, start = period.length
  for last in 0..plays.size + 1 {
    invariant first <= last and if last > plays.size { first == last and start == 0 }
    invariant stretches.sum(stretch => stretch.points(:a))
      == credit.points_before(credits, first, :a)
    invariant stretches.sum(stretch => stretch.points(:b))
      == credit.points_before(credits, first, :b)
    invariant stretches.sum(stretch => stretch.seconds()) == period.length - start
    invariant every at in first..last { at < plays.size and not plays[at].changes_lineup(side) }
    invariant every courts: List<Set<Player>> {
      if court.fits(courts, plays, side) {
        every stretch in stretches { is_true_throughout(stretch, courts) }
      }
    }

    if last < plays.size and not plays[last].changes_lineup(side) { continue }
    end = if last < plays.size { plays[last].clock } else { 0 }
    stretch = Stretch {
      side,
      start,
      end,
      lineup: lineups[first],
      credits: credit.between(credits, first, last),
    }

    prove every courts: List<Set<Player>> {
      if court.fits(courts, plays, side) { is_true_throughout(stretch, courts) }
    } by {
      stays_true(stretch.lineup, courts, plays, side, first, last)
    }

    if not stretch.is_empty() { stretches.push(stretch) }
    (first, start) = (last + 1, end)
  }

  stretches
}

// Substitutions that are made together leave lineups between them that never played.
fn Stretch.is_empty(self) -> Bool { @seconds() == 0 and @points(:a) == 0 and @points(:b) == 0 }

spec fn is_true_throughout(stretch: Stretch, courts: [Set<Player>]) -> Bool {
  every each in stretch.credits {
    each.moment < courts.size and court.is_true_of(stretch.lineup, courts[each.moment])
  }
}

// A lineup stays on the court until its own team makes a substitution.
proof fn stays_true(
  lineup: Lineup,
  courts: [Set<Player>],
  plays: [Play],
  side: Side,
  first: Int,
  last: Int,
) {
  require 0 <= first <= last <= plays.size
  require every at in first..last { not plays[at].changes_lineup(side) }
  claim if court.fits(courts, plays, side) and court.is_true_of(lineup, courts[first]) {
    every moment in first..last + 1 { court.is_true_of(lineup, courts[moment]) }
  }

  if first < last { stays_true(lineup, courts, plays, side, first, last - 1) }
}

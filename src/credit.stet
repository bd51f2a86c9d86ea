// Which of a Period's moments each play counts at.
import ./sheet { Play, Side }

// Returns the moment whose lineups get the credit for a play, or none for a free throw that no foul
// explains. It has to have its foul's time, so that it can't be pinned on an older foul when the
// scorer forgot to write the real one.
pub fn moment_of(plays: [Play], at: Size) -> Size? {
  require at < plays.size

  // A free throw counts at the latest foul that could have led to it, and any other play counts
  // when it happens.
  claim if plays[at].action is not :free_throw(_, _) { result == at }
  claim if plays[at].action is :free_throw(_, _) {
    if result is some(foul) {
      foul < at
        and explains(plays[foul], plays[at])
        and every later in foul + 1..at { not explains(plays[later], plays[at]) }
    } else {
      every earlier in 0..at { not explains(plays[earlier], plays[at]) }
    }
  }

  shot = plays[at]
  :free_throw(kind, _) = shot.action else return at
  plays[..at].find_last_where(
    play => play.action == :foul(kind)
      and play.side == shot.side.other()
      and play.clock == shot.clock
  )
}

spec fn explains(foul: Play, shot: Play) -> Bool {
  foul.action is :foul(committed)
    and shot.action is :free_throw(awarded_for, _)
    and committed == awarded_for
    and foul.side != shot.side
    and foul.clock == shot.clock
}

pub data Credit { play: Play, moment: Size }

pub fn credits(plays: [Play]) -> List<Credit> {
  claim result.map(credit => credit.play) == plays
  claim every side: Side {
    points_before(result, plays.size + 1, side) == plays.sum(play => play.points_for(side))
  }

  claim every at, credit in result {
    credit.moment <= at and moment_of(plays, at) == credit.moment
  }

  List.filled_by(plays.size, at => Credit {
    play: plays[at],
    moment: moment_of(plays, at) else panic("the reader refuses a free throw with no foul"),
  })
}

// Returns the credits for the moments from `first` to `last`, including both.
pub fn between(all: [Credit], first: Size, last: Size) -> List<Credit> {
  require first <= last
  claim every credit in result { all.has(credit) and first <= credit.moment <= last }
  claim every side: Side {
    points(result, side) == points_before(all, last + 1, side) - points_before(all, first, side)
  }

  all.filter(credit => first <= credit.moment <= last)
}

pub fn points(counted: [Credit], side: Side) -> Int {
  counted.sum(credit => credit.play.points_for(side))
}

pub spec fn points_before(all: [Credit], moment: Int, side: Side) -> Int {
  all.sum(credit => if credit.moment < moment { credit.play.points_for(side) } else { 0 })
}

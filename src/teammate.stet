// Which player to add to a combination next.
import ./choice { Choice, is_total }
import ./report { Report, PlayerRow }
import ./season { Season, Tally }
import ./sheet { Member }

// With less time than this together, a basket or two decides the rate.
const enough_seconds = 5 * 60

pub fn is_small_sample(together: Tally) -> Bool { together.seconds < enough_seconds }

// Returns the position of the best teammate to add, or none if nobody else played with the
// combination.
pub fn best(rows: [PlayerRow]) -> Size? {
  claim (result is none) == not rows.any(row => row.pick is none and row.within.on.seconds > 0)
  claim if result is some(at) {
    at < rows.size
      and rows[at].pick is none
      and rows[at].within.on.seconds > 0
      and every row in rows {
        if row.pick is none { not did_better(row.within.on, rows[at].within.on) }
      }
  }

  var leader: Size? = none
  for at, row in rows {
    if row.pick is not none or row.within.on.seconds <= 0 { continue }
    if leader is some(so_far) and rank(row.within.on) <= rank(rows[so_far].within.on) { continue }
    leader = at
  }

  leader
}

fn rank(together: Tally) -> (Bool, Int, Int) {
  rate = together.rate() else panic("only those who have played are ranked")
  (not is_small_sample(together), rate, together.seconds)
}

// Going by the kept stretches, the suggested teammate played with the combination, and nobody
// did better with it. If there's no suggestion, nobody else played with it.
pub proof fn suggestion_is_true(shown: Report, whole: Season, kept: Season) {
  require shown.is_true_of(whole, kept)
  claim if best(shown.rows) is some(at) {
    shown.rows[at].within.on.seconds > 0
      and is_together(shown.rows[at].within.on, kept.players[at], shown.choice, kept)
  }

  claim every position, rival in kept.players {
    every his: Tally {
      if best(shown.rows) returns suggested and is_together(his, rival, shown.choice, kept) {
        if suggested is some(at) {
          not did_better(his, shown.rows[at].within.on)
        } else {
          his.seconds <= 0
        }
      }
    }
  } by {
    prove shown.rows[position].member == rival
  }
}

// Whether a tally is all that an unchosen player did on the court with the combination.
spec fn is_together(tally: Tally, member: Member, chosen: Choice, kept: Season) -> Bool {
  not chosen.picks.has(member.player)
    and is_total(tally, kept.stints, lineup => chosen.is_met_with(lineup, member.player, :on))
}

spec fn did_better(rival: Tally, chosen: Tally) -> Bool {
  if rival.seconds <= 0 { return false }
  if (rival.seconds >= 300) != (chosen.seconds >= 300) { return rival.seconds >= 300 }
  rival.rate() is some(his)
    and chosen.rate() is some(other)
    and (his > other or his == other and rival.seconds > chosen.seconds)
}

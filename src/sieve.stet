// Cuts a stretch into the parts that the filters on the clock and the score keep.
part proofs/sieve

import ./credit { Credit }
import ./filter { Filter }
import ./sheet { Period, Play, Seconds, Side }
import ./stretch { Stretch }

// A filter, as it applies to one period. `opening_lead` is team A's, from the earlier periods.
pub data Sieve { filter: read Filter, period: read Period, opening_lead: Int }

// How far these plays put team A ahead.
pub fn lead_from(plays: [Play]) -> Int {
  claim result == plays.sum(play => swing(play))

  plays.sum(play => play.points_for(:a) - play.points_for(:b))
}

// Returns each run of a stretch's moments that no left-out second or play interrupts.
pub fn Sieve.parts_of(self, whole: Stretch) -> List<Stretch> {
  claim every part in result { is_inside(part, whole) }
  claim if belongs_to(whole, @period) { @keeps_just(result, whole, whole.last + 1) }

  var parts = List<Stretch>(), first = whole.first
  var lead = @opening_lead + lead_from(@period.plays[..first])
  for moment in whole.first..whole.last + 1 {
    invariant whole.first <= first <= moment and lead == @lead_before(moment)
    invariant if belongs_to(whole, @period) { @keeps_just(parts, whole, first) }

    if @leaves_out(moment, lead) {
      if first < moment { @add_part(edit parts, whole, first, moment - 1) }
      proof skips(self, parts, whole, moment)
      first = moment + 1
    }

    if @period.plays.get(moment) is some(play) { lead += play.points_for(:a) - play.points_for(:b) }
  }

  if first <= whole.last { @add_part(edit parts, whole, first, whole.last) }
  parts
}

// A moment's seconds and the play that ends it go by the same score. If the clock's window begins
// during the moment, it isn't left out, but its part starts late.
fn Sieve.leaves_out(self, moment: Size, lead: Int) -> Bool {
  claim if lead == @lead_before(moment) { result == @is_out(moment) }

  if @end_of(moment) > @filter.window.start { return true }

  // A free throw takes no time and counts at its foul, so its own moment has nothing to leave out.
  if @period.plays.get(moment) is some(play) and play.action is :free_throw(_, _) { return false }
  not @filter.keeps_lead(lead)
}

fn Sieve.add_part(self, edit parts: List<Stretch>, whole: Stretch, first: Size, last: Size) {
  proved require whole.first <= first <= last <= whole.last
  proved require every at in first..last + 1 { not @is_out(at) }
  proved require every part in parts { is_inside(part, whole) }
  claim every part in parts { is_inside(part, whole) }
  claim if belongs_to(whole, @period) and @keeps_just(old parts, whole, first) {
    @keeps_just(parts, whole, last + 1)
  }

  part = Stretch {
    side: whole.side,
    first,
    last,
    start: min(@start_of(first), @filter.window.start),
    end: @end_of(last),
    lineup: whole.lineup,
    credits: credit.between(whole.credits, first, last),
  }

  proof if belongs_to(whole, @period) and @keeps_just(parts, whole, first) {
    adds(self, parts, part, whole)
  }

  if not part.is_empty() { parts.push(part) }
}

fn Sieve.start_of(self, moment: Size) -> Seconds {
  if moment == 0 { @period.length } else { @period.plays[moment - 1].clock }
}

fn Sieve.end_of(self, moment: Size) -> Seconds {
  if moment < @period.plays.size { @period.plays[moment].clock } else { 0 }
}

// A part has its stretch's five, and just the plays of a run of its moments.
pub spec fn is_inside(part: Stretch, whole: Stretch) -> Bool {
  part.side == whole.side
    and identical(part.lineup, whole.lineup)
    and whole.first <= part.first <= part.last <= whole.last
    and part.credits == whole.credits.filter(each => part.first <= each.moment <= part.last)
}

// Whether the parts have just what's kept of the stretch's moments before `end`, and have it once.
pub spec fn Sieve.keeps_just(self, parts: [Stretch], whole: Stretch, end: Int) -> Bool {
  stretch.is_in_order(parts)
    and (every part in parts {
      part.last < end
        and part.end <= part.start
        and every each in part.credits { @keeps_play(each) }
    })
    and (every second: Seconds {
      parts.count(part => part.end <= second < part.start) == Int(
        @period.clock_until(end - 1) <= second < whole.start
          and end > whole.first
          and @keeps_second(second)
      )
    })
    and every side: Side {
      parts.sum(part => part.credits.sum(each => each.play.points_for(side)))
        == whole.credits.sum(each => if each.moment < end and @keeps_play(each) {
          each.play.points_for(side)
        } else {
          0
        })
    }
}

// This is the second that ends as the clock shows `second`. It goes by every play before it.
spec fn Sieve.keeps_second(self, second: Int) -> Bool {
  @is_late(second + 1) and @is_close(@lead_during(second))
}

// A play goes by the score just before its moment, which for a free throw is its foul's.
spec fn Sieve.keeps_play(self, each: Credit) -> Bool {
  @is_late(each.play.clock) and @is_close(@lead_before(each.moment))
}

spec fn Sieve.is_late(self, clock: Int) -> Bool {
  match @filter.window {
    :whole => true
    :last_five => clock <= 300
    :last_two => clock <= 120
  }
}

spec fn Sieve.is_close(self, lead: Int) -> Bool {
  match @filter.gap {
    :any_score => true
    :within_15 => -15 <= lead <= 15
    :within_10 => -10 <= lead <= 10
    :within_5 => -5 <= lead <= 5
  }
}

spec fn Sieve.lead_during(self, second: Int) -> Int {
  @opening_lead + @period.plays.sum(play => if play.clock > second { swing(play) } else { 0 })
}

spec fn Sieve.lead_before(self, moment: Int) -> Int {
  @opening_lead + @period.plays[..min(max(moment, 0), @period.plays.size)].sum(play => swing(play))
}

pub spec fn swing(play: Play) -> Int { play.points_for(:a) - play.points_for(:b) }

// What the cutting relies on, of a stretch and its period.
pub spec fn belongs_to(whole: Stretch, period: Period) -> Bool {
  period.counts_down()
    and whole.first <= whole.last <= period.plays.size
    and whole.start == period.clock_from(whole.first)
    and whole.end == period.clock_until(whole.last)
    and (every at in 0..period.plays.size {
      if is_shot(at, period) { period.clock_from(at) == period.clock_until(at) }
    })
    and every each in whole.credits {
      whole.first <= each.moment <= whole.last
        and not is_shot(each.moment, period)
        and each.play.clock == period.clock_until(each.moment)
    }
}

spec fn is_shot(moment: Int, period: Period) -> Bool {
  0 <= moment < period.plays.size and period.plays[moment].action is :free_throw(_, _)
}

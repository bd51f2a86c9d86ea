// Why cutting a stretch by whole moments keeps just the right seconds and plays.
part of sieve

spec fn Sieve.is_out(self, moment: Int) -> Bool {
  not @is_late(@period.clock_until(moment))
    or not is_shot(moment, @period) and not @is_close(@lead_before(moment))
}

// A moment that's left out has no second and no play that's kept.
proof fn skips(sieve: Sieve, parts: [Stretch], whole: Stretch, moment: Int) {
  require whole.first <= moment <= whole.last, sieve.is_out(moment)
  claim if belongs_to(whole, sieve.period) and sieve.keeps_just(parts, whole, moment) {
    sieve.keeps_just(parts, whole, moment + 1)
  }

  if belongs_to(whole, sieve.period) {
    prove every second: Seconds {
      if sieve.period.clock_until(moment) <= second < sieve.period.clock_from(moment) {
        not sieve.keeps_second(second)
      }
    } by {
      same_lead(sieve, second, moment)
    }

    // A play that counts here has this moment's clock and score, even if it's a free throw.
    prove every each in whole.credits { each.moment != moment or not sieve.keeps_play(each) }
  }
}

// A run of moments that aren't left out has just what's kept of them.
proof fn adds(sieve: Sieve, parts: [Stretch], part: Stretch, whole: Stretch) {
  require belongs_to(whole, sieve.period), is_inside(part, whole)
  require sieve.keeps_just(parts, whole, part.first)
  require every at in part.first..part.last + 1 { not sieve.is_out(at) }
  require part.start == min(sieve.period.clock_from(part.first), sieve.filter.window.start)
  require part.end == sieve.period.clock_until(part.last)
  claim sieve.keeps_just(parts + [part], whole, part.last + 1)
  claim if part.start == part.end
      and every side: Side { part.credits.sum(each => each.play.points_for(side)) == 0 } {
    sieve.keeps_just(parts, whole, part.last + 1)
  }

  prove every second: Seconds {
    if part.end <= second < sieve.period.clock_from(part.first) {
      sieve.is_close(sieve.lead_during(second))
    }
  } by {
    run_is_close(sieve, second, part.first, part.last, whole)
  }

  prove every each in whole.credits {
    if part.first <= each.moment <= part.last { sieve.keeps_play(each) }
  }

  prove every side: Side {
    whole.credits.sum(each => if each.moment < part.last + 1 and sieve.keeps_play(each) {
      each.play.points_for(side)
    } else {
      0
    })
      == whole.credits.sum(each => if each.moment < part.first and sieve.keeps_play(each) {
        each.play.points_for(side)
      } else {
        0
      }) + part.credits.sum(each => each.play.points_for(side))
  }
}

proof fn run_is_close(sieve: Sieve, second: Int, first: Int, last: Int, whole: Stretch) {
  require belongs_to(whole, sieve.period), 0 <= first <= last <= sieve.period.plays.size
  require every at in first..last + 1 { not sieve.is_out(at) }
  require sieve.period.clock_until(last) <= second < sieve.period.clock_from(first)
  claim sieve.is_close(sieve.lead_during(second))

  if second < sieve.period.clock_from(last) {
    same_lead(sieve, second, last)
  } else {
    run_is_close(sieve, second, first, last - 1, whole)
  }
}

// The plays above a moment are just those whose clock is above its seconds.
proof fn same_lead(sieve: Sieve, second: Int, moment: Int) {
  require sieve.period.counts_down(), 0 <= moment <= sieve.period.plays.size
  require sieve.period.clock_until(moment) <= second < sieve.period.clock_from(moment)
  claim sieve.lead_during(second) == sieve.lead_before(moment)
}

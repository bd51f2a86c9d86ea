// Sets random filters by their keys, and compares what the pages are given with a slow model.
import random
import system { FakeDisk }
import unix { FileInfo }
import ./court { Lineup }
import ./desk { down, escape, start, write_sheets }
import ./fixtures
import ./reader
import ./replay { Part, Wish }
import ./sheet { Side }
import ./simulated { plus }

with Fs, Disk, FileInfo = FakeDisk.new()

// A kept part, with its game and the lineup that the whole period gives it.
type Placed { game: Size, part: Part, lineup: Lineup }

fn modeled(game: Sheet, position: Size, us: Side, wish: Wish) -> List<Placed> {
  replay.kept_parts(game, us, wish).map(part => {
    plays = game.periods[part.period].plays
    starts =
      [0] + List.filled_by(plays.size, at => at + 1).filter(at => plays[at - 1].changes_lineup(us))
    Placed {
      game: position,
      part,
      lineup: court.reconstruct(plays, us)[starts[part.substitutions]],
    }
  })
}

fn listed(app: App, us: Side) -> List<Placed> {
  :stretches(listing) = app.screen.page else panic("the stretches aren't open")
  listing.positions.map(at => {
    Stint { game, period, stretch, tally } = listing.source.stints[at]
    before = app.sheets[game].periods[period].plays[..stretch.first]
    part = Part {
      period,
      substitutions: before.count(play => play.changes_lineup(us)),
      start: stretch.start,
      end: stretch.end,
      tally,
      lines: stretch.credits.map(credit => credit.play.line),
    }

    Placed { game, part, lineup: stretch.lineup }
  })
}

fn sum(parts: [Placed]) -> Tally {
  var total = Tally {}
  for each in parts { total = plus(total, each.part.tally) }
  total
}

fn with_first(parts: [Placed]) -> List<Placed> {
  parts.filter(each => each.lineup is :five(players) and players.has(fixtures.player(1)))
}

fn set_aside(parts: [Placed]) -> List<Placed> { parts.filter(each => each.lineup is not :five(_)) }

test "under any filters, every page has just the play that a slow replay keeps" (seed: u64) {
  var rng = random.new(seed)
  sheets = List.filled_by(3, at => replay.draw_sheet(edit rng, at + 1))
  us = Side.all[rng.below(2)]
  periods = List.filled_by(4, at => at + 1).filter(_ => rng.below(4) == 0)
  (clock, score) = (rng.below(3), rng.below(4))
  wish = Wish {
    periods,
    last: [none, some(300), some(120)][clock],
    within: [none, some(15), some(10), some(5)][score],
  }

  is_kept = List.filled_by(3, _ => rng.below(4) > 0)

  write_sheets(sheets)
  filters = periods.map(number => "{number}").join("") + "t".repeat(clock) + "m".repeat(score)
  var coach = start("{down.repeat(Int(us))}\ro{filters}g")
  var kept = List<Placed>(), whole = Tally {}
  for at, game in sheets.map(text => reader.read(text)) {
    parts = modeled(game, at, us, wish)
    whole = plus(whole, sum(modeled(game, at, us, Wish {})))
    if is_kept[at] { kept.extend(parts) } else { _ = coach.press(" ") }
    :games(rows) = copy coach.app.screen.page else panic("the games aren't open")
    expect rows[at].matching == sum(with_first(parts))
      and rows[at].set_aside == sum(set_aside(parts))
    _ = coach.press("\r")
    expect listed(coach.app, us) == with_first(parts)
    _ = coach.press(escape + down)
  }

  for (key, parts) in [("\r", with_first(kept)), ("a", set_aside(kept))] {
    _ = coach.press(escape + key)
    expect listed(coach.app, us) == parts
  }

  report = coach.app.report
  expect report.matching == sum(with_first(kept)) and report.set_aside == sum(set_aside(kept))
  expect report.total == whole and plus(sum(kept), report.filtered_out) == whole
  for row in report.rows {
    expect plus(plus(row.overall.on, row.overall.off), report.set_aside) == sum(kept)
  }
}

test "cutting a season with no filter on changes nothing" (seed: u64) {
  var rng = random.new(seed)
  app = App.new(List.filled_by(2, at => reader.read(replay.draw_sheet(edit rng, at + 1))))
  expect narrow.kept_of(app.season.value, app.sheets.value, Filter {}) == app.season.value
}

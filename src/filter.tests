// Sets the filters by their keys, and reads the pages. The Suns are the samples' first team.
import io
import random
import system { FakeDisk }
import unix { FileInfo }
import ./app { App }
import ./court { Lineup }
import ./fixtures
import ./reader
import ./replay { Part, Wish }
import ./season { Stint, Tally }
import ./sheet { GameIndex, Sheet, Side }
import ./simulated { plus }
import ./desk { copy_samples, correct, down, escape, numbers, screen_after, suns_after, up }
import ./fixtures
import ./reader
import ./replay { Part, Wish }
import ./season { Stint, Tally }
import ./sheet { GameIndex, Sheet, Side }
import ./simulated { plus }

with Fs, Disk, FileInfo = FakeDisk.new()

// Returns the rows on a page of stretches.
fn stretches(lines: [Text]) -> List<Text> { lines.filter(line => line.starts_with("2026-")) }

test "a period is chosen by its number, and taken back the same way" {
  lines = suns_after("3")
  expect lines[1..3] == ["Any five players", "period 3"]
  expect numbers(lines, "This combination") == "20:00 40 30"
  expect numbers(lines, "Set aside") == "10:00 21 15"
  expect numbers(lines, "Filtered out") == "90:00 156 115"
  expect numbers(lines, "Whole season") == "120:00 217 160"
  expect suns_after("43")[2] == "periods 3, 4"
  expect suns_after("344") == lines and suns_after("33") == suns_after("")
}

test "a period that no game has keeps nothing" {
  lines = suns_after("9")
  expect numbers(lines, "Filtered out") == "120:00 217 160"
  expect lines.has("Nilo Peña For: 0 on + 0 off + 0 unknown + 217 filtered out = 217")
  expect lines.has("all season Against: 0 on + 0 off + 0 unknown + 160 filtered out = 160")
}

test "a tenth period only counts when no period is chosen" {
  copy_samples()
  teams = "team A Sampaloc Suns\nteam B Pasay Pilots\n"
  periods = List.filled_by(10, at => "period {at + 1} 1:00\n").join("")
  io.save("season/2026-11-28.txt", "date 2026-11-28\n{teams}{periods}0:30 A? three\nfinal 3-0")
  whole = screen_after("\r")
  expect numbers(whole, "Whole season") == "130:00 220 160"
  expect numbers(whole, "Set aside") == "23:50 26 19"
  lines = screen_after("\r123456789")
  expect numbers(lines, "Filtered out") == "1:00 3 0"
  expect numbers(lines, "Set aside") == "22:50 23 19"
}

test "the lineups and the stretches are filtered too, and say so" {
  played = "20:00 played, 40 for, 30 against"
  for keys in ["\r", "l"] {
    lines = suns_after("3{keys}")
    expect lines[2] == "period 3" and lines[3].contains(played)
  }

  expect suns_after("3l\r")[2] == "period 3"
  lines = suns_after("3a")
  expect lines[2] == "period 3" and lines[3].contains("10:00 played")
}

test "x clears just the filters, and c just the players" {
  expect suns_after("o34x") == suns_after("o")
  expect suns_after("o34c") == suns_after("34")
}

test "the filters are kept for their own team, and cleared by another" {
  expect suns_after("34{escape}\r") == suns_after("34")
  expect suns_after("34{escape}{down}\r{escape}{up}\r") == suns_after("")
}

test "t steps through the last 5:00, the last 2:00 and the whole period" {
  expect suns_after("t")[2] == "last 5:00" and suns_after("tt")[2] == "last 2:00"
  expect numbers(suns_after("t"), "Filtered out")?.cut(' ').0 == "60:00"
  expect suns_after("ttt") == suns_after("") and suns_after("tx") == suns_after("")
}

test "the last 2:00 of a period cuts its stretches, which are set aside as before" {
  lines = suns_after("3tt")
  expect lines[2] == "period 3 · last 2:00"
  expect numbers(lines, "This combination") == "4:00 4 7"
  expect lines.has("Best to add: Benjie Ocampo, +22.9 per 40 over 1:45 (a small sample)")

  listed = stretches(suns_after("3tt\r"))
  expect listed.size == 6 and listed[0] == "2026-11-07 Tondo Tides 3 2:00 to 1:45 0-1 -1 0 5 7 9 23"
  expect stretches(suns_after("3tta")) == [
    "2026-11-14 Quiapo Bakers 3 2:00 to 1:25 2-3 -1 conflict, line 116",
    "2026-11-14 Quiapo Bakers 3 1:25 to 0:00 3-4 -1 conflict, line 116",
  ]
}

test "m steps through within 15, 10 and 5 points, and any score" {
  expect ["m", "mm", "mmm"].map(keys => suns_after(keys)[2])
    == ["within 15", "within 10", "within 5"]
  expect suns_after("mmmm") == suns_after("") and suns_after("mx") == suns_after("")
}

test "within 10 points, every number comes from the close play" {
  lines = suns_after("mm{down}")
  expect numbers(lines, "This combination") == "52:44 106 63"
  expect numbers(lines, "Set aside") == "0:00 0 0"
  expect numbers(lines, "Filtered out") == "67:16 111 97"
  expect numbers(lines, "Whole season") == "120:00 217 160"
  expect lines.any(line => line.starts_with("23 Benjie Ocampo 12:47 23-11"))
  expect lines.has("Best to add: Jun Reyes, +45.9 per 40 over 31:24")
  expect lines.has("Jun Reyes For: 70 on + 36 off + 0 unknown + 111 filtered out = 217")
  expect suns_after("mm\r")[3] == "33 stretches: 52:44 played, 106 for, 63 against, +43"
}

test "if nothing is kept, everyone is listed with zeros and nobody is suggested" {
  lines = suns_after("4mmm")
  for title in ["This combination", "Other lineups", "Set aside"] {
    expect numbers(lines, title) == "0:00 0 0"
  }

  expect numbers(lines, "Filtered out") == "120:00 217 160"
  expect numbers(lines, "Whole season") == "120:00 217 160"
  expect lines.count(line => line.ends_with("0:00 0-0 0 – 0:00 0-0 0 –")) == 9
  expect lines.has("This combination has no time on the court.")
  expect suns_after("4mmmb") == lines
  expect suns_after("4mmm\r\r")[3] == "0 stretches: 0:00 played, 0 for, 0 against, 0"
}

const close_game = """
  date 2026-12-05
  team A Suns
  A1
  A2
  A3
  A4
  A5
  A6
  team B Tides
  B1
  period 1 10:00
  starters A1 A2 A3 A4 A5
  9:00 A1 three
  8:00 A2 two
  7:00 B1 foul
  7:00 A6 for A5
  7:00 A1 ft made
  7:00 A1 ft made
  6:00 A6 foul
  6:00 B1 ft made
  6:00 B1 ft made
  6:00 B1 ft made
  4:00 A2 three
  3:00 B1 two
  2:00 A6 two
  period 2 5:00
  starters A1 A2 A3 A4 A5
  4:00 B1 three
  final 12-8
  """

fn close_game_after(keys: Str) -> List<Text> {
  desk.write_sheets([close_game])
  screen_after("\r" + keys)
}

test "a stretch is cut wherever the game stops being close" {
  lines = close_game_after("mmm")
  expect numbers(lines, "This combination") == "10:00 12 0"
  expect numbers(lines, "Filtered out") == "5:00 0 8"
  expect stretches(close_game_after("mmm\r")) == [
    "2026-12-05 Tides 1 10:00 to 7:00 7-0 +7 1 2 3 4 5",
    "2026-12-05 Tides 1 6:00 to 4:00 3-0 +3 1 2 3 4 6",
    "2026-12-05 Tides 1 3:00 to 2:00 2-0 +2 1 2 3 4 6",
    "2026-12-05 Tides 2 4:00 to 0:00 0-0 0 1 2 3 4 5",
  ]
}

test "a part opens into just its own plays, and a free throw goes with its foul" {
  expect close_game_after("mmm\r\r")[6..] == [
    "13 9:00 Suns #1 scores three 3-0",
    "14 8:00 Suns #2 scores two 5-0",
    "15 7:00 Tides #1 fouls",
    "16 7:00 Suns #6 in for #5",
    "17 7:00 Suns #1 free throw made (counts at the foul) 6-0",
    "18 7:00 Suns #1 free throw made (counts at the foul) 7-0",
    "r reread escape back q quit",
  ]
  expect close_game_after("mmm\r{down}\r")[6..]
    == ["23 4:00 Suns #2 scores three 3-0", "r reread escape back q quit"]
}

test "the clock and the score apply together" {
  expect numbers(close_game_after("mmmtt"), "Filtered out") == "13:00 10 8"
  expect stretches(close_game_after("mmmtt\r")) == [
    "2026-12-05 Tides 1 2:00 to 2:00 2-0 +2 1 2 3 4 6",
    "2026-12-05 Tides 2 2:00 to 0:00 0-0 0 1 2 3 4 5",
  ]
}

test "a free throw still says that it counts at the foul, if the substitution is left out" {
  moved =
    close_game.replace("7:00 A6 for A5\n7:00 A1 ft made\n", "7:00 A1 ft made\n7:00 A6 for A5\n")
  desk.write_sheets([moved])
  expect screen_after("\rmmm\r\r")[8..11] == [
    "15 7:00 Tides #1 fouls",
    "16 7:00 Suns #1 free throw made 6-0",
    "18 7:00 Suns #1 free throw made (counts at the foul) 7-0",
  ]
}

const long_name =
  "Jose Protasio Rizal Mercado y Alonso Realonda de Quintos y Florentina Alejandro Santos"

// Gives the samples fifteen more players, and at the top of the list a long name with a warning.
fn crowd_the_roster() {
  reserves = List.filled_by(15, at => "\nB{at + 30} Reserve Player {at}").join("")
  correct("2026-11-07", "A0 Nilo Peña", "A0 {long_name}")
  correct("2026-11-14", "B0 Nilo Peña", "B0 {long_name} Jr.{reserves}")
  correct("2026-11-21", "B0 Nilo Peña", "B0 {long_name} Jr.")
}

test "at 80 by 24 with all four filters on, the sums, six players and every key show" {
  picks = each("", "{down}f".repeat(24) + up.repeat(24))
  filters = each("4tmmm", "123456789ttm")
  copy_samples()
  if each(false, true) { crowd_the_roster() }
  lines = screen_after("\rgv{escape}{filters}{picks}")
  expect lines.any(
    line => line.starts_with("2 of 3 games · period") and line.contains(" · within ")
  )
  for (label, total) in [("For: ", 217), ("Against: ", 160)] {
    sum = lines.filter_map(line => line.cut_text(label).1)[0]
    expect sum.ends_with(" filtered out = {total}")
    expect sum.words().filter_map(word => word.to_int())[..4].sum() == total
  }

  heading = lines.find_where(line => line.starts_with("# Player")) else panic("there's no list")
  expect lines[heading + 1..][..6].all(line => line.count(":") == 2 and not line.contains(" on + "))
  expect lines.last_items(2) == [
    "o on f off b add best c clear x clear filters enter stretches a set aside",
    "l lineups g games 1-9 periods t clock m score r reread escape back q quit",
  ]
}

test "at 80 by 24, the list of games has every key" {
  expect suns_after("3tmg ").last_items(2) == [
    "enter stretches space leave out or keep v just this opponent",
    "s since this game x clear filters r reread escape back q quit",
  ]
}

// A kept part, with its game and the lineup that the whole period gives it.
type Placed { game_index: GameIndex, part: Part, lineup: Lineup }

fn modeled(game: Sheet, game_index: GameIndex, us: Side, wish: Wish) -> List<Placed> {
  replay.kept_parts(game, us, wish).map(part => {
    plays = game.periods[part.period_index].plays
    starts =
      [0] + List.filled_by(plays.size, at => at + 1).filter(at => plays[at - 1].changes_lineup(us))
    Placed { game_index, part, lineup: court.reconstruct(plays, us)[starts[part.substitutions]] }
  })
}

fn listed(app: App, us: Side) -> List<Placed> {
  :stretches(listing) = app.screen.page else panic("the stretches aren't open")
  listing.positions.map(at => {
    Stint { game_index, period_index, stretch, tally } = listing.source.stints[at]
    before = app.sheets[game_index].periods[period_index].plays[..stretch.first]
    part = Part {
      period_index,
      substitutions: before.count(play => play.changes_lineup(us)),
      start: stretch.start,
      end: stretch.end,
      tally,
      lines: stretch.credits.map(credit => credit.play.line),
    }

    Placed { game_index, part, lineup: stretch.lineup }
  })
}

fn sum(parts: [Placed]) -> Tally {
  var total = Tally {}
  for each in parts { total = plus(total, each.part.tally) }
  total
}

fn with_first(parts: [Placed]) -> List<Placed> {
  parts.filter(each => each.lineup is :five(players) and players.has(fixtures.player(1)))
}

fn set_aside(parts: [Placed]) -> List<Placed> { parts.filter(each => each.lineup is not :five(_)) }

test "under any filters, every page has just the play that a slow replay keeps" (seed: u64) {
  var rng = random.new(seed)
  sheets = List.filled_by(3, at => replay.draw_sheet(edit rng, at + 1))
  us = Side.all[rng.below(2)]
  period_numbers = List.filled_by(4, at => at + 1).filter(_ => rng.below(4) == 0)
  (clock, score) = (rng.below(3), rng.below(4))
  wish = Wish {
    period_numbers,
    last: [none, some(300), some(120)][clock],
    within: [none, some(15), some(10), some(5)][score],
  }

  is_kept = List.filled_by(3, _ => rng.below(4) > 0)

  desk.write_sheets(sheets)
  filters =
    period_numbers.map(number => "{number}").join("") + "t".repeat(clock) + "m".repeat(score)
  var coach = desk.start("{down.repeat(Int(us))}\ro{filters}g")
  var kept = List<Placed>(), whole = Tally {}
  for at, game in sheets.map(text => reader.read(text)) {
    parts = modeled(game, at, us, wish)
    whole = plus(whole, sum(modeled(game, at, us, Wish {})))
    if is_kept[at] { kept.extend(parts) } else { _ = coach.press(" ") }
    :games(rows) = copy coach.app.screen.page else panic("the games aren't open")
    expect rows[at].matching == sum(with_first(parts))
      and rows[at].set_aside == sum(set_aside(parts))
    _ = coach.press("\r")
    expect listed(coach.app, us) == with_first(parts)
    _ = coach.press(escape + down)
  }

  for (key, parts) in [("\r", with_first(kept)), ("a", set_aside(kept))] {
    _ = coach.press(escape + key)
    expect listed(coach.app, us) == parts
  }

  report = coach.app.report
  expect report.matching == sum(with_first(kept)) and report.set_aside == sum(set_aside(kept))
  expect report.total == whole and plus(sum(kept), report.filtered_out) == whole
  for row in report.rows {
    expect plus(plus(row.overall.on, row.overall.off), report.set_aside) == sum(kept)
  }
}

// Runs the built program on far more than a league plays: 2,000 games for one team, and then three
// periods of 10,000 plays. The last two name no substitute, and the second ends with a conflict.
// One player has 21 spellings, and each of the 2,000 has a photo beside its sheet.
import io
import time { Date }
import ./driver

const opener: [u8] = embed "../samples/2026-11-07.txt"  // The Suns won this game 74-55.

fn main() {
  io.make_folders("season")
  text = opener.utf8() else panic("the sample isn't UTF-8")
  for day in 0..2000 {
    date = Date.from_day_number(day)
    spelled = if day % 100 == 0 { text.replace("Peña", "Pena {day}") } else { text }
    io.save("season/{date}.txt", spelled.replace("2026-11-07", "{date}"), durable: false)
    io.save("season/{date}.jpg", "", durable: false)
  }

  heading = text.cut_text("period 1").0 + "period 1 10:00\nstarters A0 A4 A5 A7 A9\n"
  plays = "5:00 B1 foul\n5:00 A11 for A9\n5:00 A4 ft made\n5:00 A9 for A11\n"
  unnamed = "5:00 A? for A?\n5:00 A9 foul\n5:00 A? for A?\n5:00 A11 foul\n"
  five_more = [0, 4, 5, 7, 9].map(jersey => "1:00 A{jersey} foul\n").join("")
  long = heading + plays.repeat(2500) + "period 2 10:00\n" + unnamed.repeat(2500) + five_more
  third = "period 3 10:00\n" + unnamed.repeat(2500) + "final 2500-0\n"
  io.save("season/long.txt", long.replace("2026-11-07", "1969-12-31") + third)

  var program = driver.start()
  program.play([
    ("", "Sampaloc Suns 2001"),
    ("", "Passed over 2,000: 1970-01-01.jpg, 1970-01-02.jpg"),
    ("\r", "Whole season 80030:00 {2000 * 74 + 2500} {2000 * 55}"),
    ("", "Nilo Pena 0, who first wore jersey 0 on 1970-01-01, or as 19 more."),
    ("a", "conflict, line {long.lines().size}"),
    ("\x1b", "Whole season"),
    ("o", "On: Nilo Peña"),
    ("l", "› Lineups"),
    ("\r", "› Stretches"),
    ("\r", "› Plays"),
    ("\x1b", "› Stretches"),
    ("\x1b", "› Lineups"),
    ("\x1b", "Whole season"),
    ("mg", "kept 1969-12-31 Tondo Tides 2500-0 5:00 at 16-0 0:00"),
    (" ", "2,000 of 2,001 games · within 15"),
    ("\r", "16 stretches: 5:00 played, 16 for"),
    ("\x1b", "› Games"),
    ("\x1b", "Whole season"),
    ("12t", "2,000 of 2,001 games · periods 1, 2 · last 5:00 · within 15"),
    ("", "filtered out = {2000 * 74 + 2500}"),
    ("", "filtered out = {2000 * 55}"),
    ("x", "unknown = {2000 * 55}"),
    ("mg\x1b[Fs", "1 of 2,001 games · within 15"),
    ("\r", "only {Date.from_day_number(1999)}"),
  ])

  // Every game moves up by one, and the 1,999 that are left out stay so.
  io.remove("season/long.txt")
  program.play([
    ("r", "Read 2,000 sheets, passed over 2,000"),
    ("", "only {Date.from_day_number(1999)} 1 of 2,000 games"),
    ("\x1b", "› Games"),
    ("\x1b", "Whole season 80000:00 {2000 * 74} {2000 * 55}"),
  ])
  program.quit()
}

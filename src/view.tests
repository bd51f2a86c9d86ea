import system { FakeDisk }
import unix { FileInfo }
import ./desk { down, escape, start, write_sheets }

with Fs, Disk, FileInfo = FakeDisk.new()

const opener = """
  date 2026-11-07
  team A Suns
  A4 Jun Reyes
  A5 Migs Santos
  A7 Paolo Cruz
  A10 Nilo Peña
  A11 Rey Garcia
  A23 Totoy Lim
  team B Tides
  B8 Boy Ramos

  period 1 10:00
  starters A4 A5 A7 A10
  9:00 A4 two
  6:00 B8 foul
  6:00 A23 for A11
  6:00 A4 ft made
  5:00 B8 three
  2:00 A23 two

  period 2 10:00
  7:00 A5 three
  1:00 B8 two
  final 8-5
  """

const rematch = """
  date 2026-11-14
  team A Bakers
  team B Suns
  B4 Jun Reyes
  B5 Migs Santos

  period 1 8:00
  4:00 B5 for B4
  3:00 B4 two
  final 0-2
  """

fn screen_after(keys: Str, width: Int = 80) -> List<Text> {
  write_sheets([opener, rematch])
  desk.screen_after(keys, width)
}

test "the teams are listed, with the one that played most first" {
  expect screen_after("")[1..5] == ["Team Games", "Suns 2", "Bakers 1", "Tides 1"]
}

test "choosing players narrows the season, and shows each one's share" {
  lines = screen_after("\ro{down.repeat(5)}f")
  expect lines[..7] == [
    "Five on the Floor › Suns › 2 games",
    "On: Jun Reyes · Off: Totoy Lim",
    "Time For Against +/- Per 40",
    "This combination 4:00 3 0 +3 +30.0",
    "Other lineups 6:00 2 3 -1 -6.7",
    "Set aside 18:00 5 2 +3 +6.7",
    "Whole season 28:00 10 5 +5 +7.1",
  ]
  expect lines.has("ON 4 Jun Reyes 4:00 3-0 +3 +30.0 0:00 0-0 0 –")
  expect lines.has("OFF 23 Totoy Lim 6:00 2-3 -1 -6.7 4:00 3-0 +3 +30.0")
  expect lines.has("Totoy Lim For: 2 on + 3 off + 5 unknown = 10")
  expect lines.has("all season Against: 3 on + 0 off + 2 unknown = 5")
}

test "a narrow screen leaves out columns before it cuts names or numbers" {
  expect screen_after("\r", width: 70).has("23 Totoy Lim 6:00 2-3 -6.7 4:00 3-0 +30.0")
  expect screen_after("\r", width: 60).has("23 Totoy Lim 6:00 2-3 4:00 3-0")
}

test "a pick can be changed, taken back or cleared" {
  expect screen_after("\rof")[1] == "Off: Jun Reyes"
  expect screen_after("\roo")[1] == "Any five players"
  expect screen_after("\ro{down}o")[1] == "On: Jun Reyes, Migs Santos"
  expect screen_after("\ro{down}fc")[1] == "Any five players"
}

test "a combination is kept for its own team, and dropped for another" {
  expect screen_after("\ro{escape}\r")[1] == "On: Jun Reyes"
  lines = screen_after("\ro{escape}{down}{down}\r")
  expect lines[..2] == ["Five on the Floor › Tides › 1 game", "Any five players"]
  expect lines.has("Whole season 20:00 5 8 -3 -6.0")
}

test "a team with no listed players has nobody to choose" {
  expect screen_after("{down}\rof").has("Set aside 8:00 0 2 -2 -10.0")
}

test "the best teammate is named, and b adds him" {
  lines = screen_after("\ro")
  expect lines.has("Best to add: Migs Santos, +8.0 per 40 over 10:00")
  expect lines.has("best 5 Migs Santos 10:00 5-3 +2 +8.0 0:00 0-0 0 –")
  expect screen_after("\rob")[1] == "On: Jun Reyes, Migs Santos"
  expect screen_after("\r{down.repeat(5)}f")
    .has("Best to add: Jun Reyes, +30.0 per 40 over 4:00 (a small sample)")
}

test "a tie goes to the lower jersey, even one that begins with a zero" {
  roster = "A5 Migs\nA00 Nilo\nA07 Paolo\nA8 Rey\nA10 Jun\n"
  plays = "period 1 10:00\nstarters A5 A00 A07 A8 A10\nfinal 0-0"
  write_sheets(["date 2026-11-07\nteam A Suns\nteam B Tides\n" + roster + plays])
  var coach = start("")
  expect coach.press("\r").any(line => line.contains("Best to add: Nilo"))
  expect coach.app.report.rows.map(row => row.member.jersey) == ["00", "5", "07", "8", "10"]
}

test "it says why there's nobody to add" {
  lines = screen_after("\rbbbbbb")
  expect lines[1] == "On: Jun Reyes, Migs Santos, Paolo Cruz, Nilo Peña, Totoy Lim"
  expect lines.has("That's a full five, so there's nobody to add.")
  expect screen_after("\rf").has("This combination has no time on the court.")
}

test "a combination opens into its stretches, and Esc comes back to the same player" {
  lines = screen_after("\r{down}o\r{down}")
  expect lines[..3] == [
    "Five on the Floor › Suns › Stretches",
    "On: Migs Santos",
    "2 stretches: 10:00 played, 5 for, 3 against, +2",
  ]
  expect lines[5..7] == [
    "2026-11-07 Tides 1 10:00 to 6:00 3-0 +3 4 5 7 10 11",
    "2026-11-07 Tides 1 6:00 to 0:00 2-3 -1 4 5 7 10 23",
  ]
  expect lines.has("Jun Reyes, Migs Santos, Paolo Cruz, Nilo Peña, Totoy Lim")
  expect screen_after("\r{down}o\r{escape}f")[1] == "Off: Migs Santos"
}

test "a combination that never played opens into no stretches" {
  expect screen_after("\rf\r\r")[2] == "0 stretches: 0:00 played, 0 for, 0 against, 0"
}

test "the stretches that are set aside are listed, each with its reason" {
  lines = screen_after("\roa")
  expect lines[2] == "3 stretches: 18:00 played, 5 for, 2 against, +3"
  expect lines[5..8] == [
    "2026-11-07 Tides 2 10:00 to 0:00 3-2 +1 5 ? ? ? ?",
    "2026-11-14 Bakers 1 8:00 to 4:00 0-0 0 conflict, line 9",
    "2026-11-14 Bakers 1 4:00 to 0:00 2-0 +2 conflict, line 9",
  ]
  expect lines.has("Set aside, as the sheet shows 1 of the five: Migs Santos")
  expect screen_after("\ra{down}").join(" ").contains("no five players fit both line 9")
}

test "a stretch opens into its plays, with the free throws that were shot after it" {
  lines = screen_after("\r\r\r")
  expect lines[1..4] == [
    "2026-11-07 against Tides, period 1",
    "10:00 to 6:00: 4:00 played, 3 for, 0 against, +3",
    "Jun Reyes, Migs Santos, Paolo Cruz, Nilo Peña, Rey Garcia",
  ]
  expect lines[6..10] == [
    "14 9:00 Suns Jun Reyes scores two 2-0",
    "15 6:00 Tides Boy Ramos fouls",
    "16 6:00 Suns Totoy Lim in for Rey Garcia",
    "17 6:00 Suns Jun Reyes free throw made (counts at the foul) 3-0",
  ]
  expect not screen_after("\r\r{down}\r").join(" ").contains("free throw")
}

test "a combination's lineups are compared, and each opens into its stretches" {
  lines = screen_after("\rol")
  expect lines[2] == "2 lineups: 10:00 played, 5 for, 3 against, +2"
  expect lines[5..7] == [
    "4 5 7 10 23 Jun, Migs, Paolo, Nilo, Totoy 6:00 2-3 -1 -6.7",
    "4 5 7 10 11 Jun, Migs, Paolo, Nilo, Rey 4:00 3-0 +3 +30.0",
  ]
  expect screen_after("\rol{down}\r")[1..3] == [
    "On: Jun Reyes, Migs Santos, Paolo Cruz, Nilo Peña, Rey Garcia",
    "1 stretch: 4:00 played, 3 for, 0 against, +3",
  ]
  expect screen_after("\rol\r{escape}{escape}")[1] == "On: Jun Reyes"
}

test "no keys can break the screen, whatever its size" (choices: List<u8>, columns: u8, rows: u8) {
  write_sheets([opener, rematch])
  var coach = start("", columns % 120, rows % 40)
  for choice in choices.first_items(60) {
    events = coach.session.active_events()
    coach.session.send_event(events[choice % events.size])
    _ = coach.press("")
    expect coach.app.can_go_back() == (coach.app.screen.page is not :teams)
  }
}

test "a key is never parted from its label, whatever the width" {
  lines = screen_after("\r", width: each(20..100))
  first = lines.find_where(line => line.starts_with("o on")) else panic("no keys are listed")
  keys = [
    "o on", "f off", "b add best", "c clear", "x clear filters", "enter stretches", "a set aside",
    "l lineups", "g games", "1-9 periods", "t clock", "m score", "r reread", "escape back",
    "q quit",
  ]
  expect lines[first..].join(" ") == keys.join(" ")
  expect keys.all(key => lines[first..].any(line => line.contains(key)))
}

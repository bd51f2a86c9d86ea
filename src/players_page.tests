import system { FakeDisk }
import unix { FileInfo }
import ./desk { down, screen_after, start, write_sheets }
import ./fixtures { two_games }

with Fs, Disk, FileInfo = FakeDisk.new()

test "choosing players narrows the season, and shows each one's share" {
  write_sheets(two_games)
  lines = screen_after("\ro{down.repeat(5)}f")
  expect lines[..7] == [
    "Five on the Floor › Suns › 2 games",
    "On: Jun Reyes · Off: Totoy Lim",
    "Time For Against +/- Per 40",
    "This combination 4:00 3 0 +3 +30.0",
    "Other lineups 6:00 2 3 -1 -6.7",
    "Set aside 18:00 5 2 +3 +6.7",
    "Whole season 28:00 10 5 +5 +7.1",
  ]
  expect lines.has("ON 4 Jun Reyes 4:00 3-0 +3 +30.0 0:00 0-0 0 –")
  expect lines.has("OFF 23 Totoy Lim 6:00 2-3 -1 -6.7 4:00 3-0 +3 +30.0")
  expect lines.has("Totoy Lim For: 2 on + 3 off + 5 unknown = 10")
  expect lines.has("all season Against: 3 on + 0 off + 2 unknown = 5")
}

test "a narrow screen leaves out columns before it cuts names or numbers" {
  write_sheets(two_games)
  expect screen_after("\r", width: 70).has("23 Totoy Lim 6:00 2-3 -6.7 4:00 3-0 +30.0")
  expect screen_after("\r", width: 60).has("23 Totoy Lim 6:00 2-3 4:00 3-0")
}

test "a pick can be changed, taken back or cleared" {
  write_sheets(two_games)
  expect screen_after("\rof")[1] == "Off: Jun Reyes"
  expect screen_after("\roo")[1] == "Any five players"
  expect screen_after("\ro{down}o")[1] == "On: Jun Reyes, Migs Santos"
  expect screen_after("\ro{down}fc")[1] == "Any five players"
}

test "a team with no listed players has nobody to choose" {
  write_sheets(two_games)
  expect screen_after("{down}\rof").has("Set aside 8:00 0 2 -2 -10.0")
}

test "the best teammate is named, and b adds him" {
  write_sheets(two_games)
  lines = screen_after("\ro")
  expect lines.has("Best to add: Migs Santos, +8.0 per 40 over 10:00")
  expect lines.has("best 5 Migs Santos 10:00 5-3 +2 +8.0 0:00 0-0 0 –")
  expect screen_after("\rob")[1] == "On: Jun Reyes, Migs Santos"
  expect screen_after("\r{down.repeat(5)}f")
    .has("Best to add: Jun Reyes, +30.0 per 40 over 4:00 (a small sample)")
}

test "a tie goes to the lower jersey, even one that begins with a zero" {
  roster = "A5 Migs\nA00 Nilo\nA07 Paolo\nA8 Rey\nA10 Jun\n"
  plays = "period 1 10:00\nstarters A5 A00 A07 A8 A10\nfinal 0-0"
  write_sheets(["date 2026-11-07\nteam A Suns\nteam B Tides\n" + roster + plays])
  var coach = start("")
  expect coach.press("\r").any(line => line.contains("Best to add: Nilo"))
  expect coach.app.report.rows.map(row => row.member.jersey) == ["00", "5", "07", "8", "10"]
}

test "it says why there's nobody to add" {
  write_sheets(two_games)
  lines = screen_after("\rbbbbbb")
  expect lines[1] == "On: Jun Reyes, Migs Santos, Paolo Cruz, Nilo Peña, Totoy Lim"
  expect lines.has("That's a full five, so there's nobody to add.")
  expect screen_after("\rf").has("This combination has no time on the court.")
}

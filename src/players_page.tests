import system { FakeDisk }
import unix { FileInfo }
import ./desk { copy_samples, correct, down, escape, screen_after, start, suns_after, write_sheets }
import ./fixtures { two_games }

with Fs, Disk, FileInfo = FakeDisk.new()

test "choosing players narrows the season, and shows each one's share" {
  write_sheets(two_games)
  lines = screen_after("\ro{down.repeat(5)}f")
  expect lines[..7] == [
    "Five on the Floor › Suns › 2 games",
    "On: Jun Reyes · Off: Totoy Lim",
    "Time For Against +/- Per 40",
    "This combination 4:00 3 0 +3 +30.0",
    "Other lineups 6:00 2 3 -1 -6.7",
    "Set aside 18:00 5 2 +3 +6.7",
    "Whole season 28:00 10 5 +5 +7.1",
  ]
  expect lines.has("ON 4 Jun Reyes 4:00 3-0 +3 +30.0 0:00 0-0 0 –")
  expect lines.has("OFF 23 Totoy Lim 6:00 2-3 -1 -6.7 4:00 3-0 +3 +30.0")
  expect lines.has("Totoy Lim For: 2 on + 3 off + 5 unknown = 10")
  expect lines.has("all season Against: 3 on + 0 off + 2 unknown = 5")
}

test "a narrow screen leaves out columns before it cuts names or numbers" {
  write_sheets(two_games)
  expect screen_after("\r", width: 70).has("23 Totoy Lim 6:00 2-3 -6.7 4:00 3-0 +30.0")
  expect screen_after("\r", width: 60).has("23 Totoy Lim 6:00 2-3 4:00 3-0")
}

test "the margins are left out first and then the rates, each for off before on" {
  (width, kept) = each(
    (81, "71:02 124-95 +29 +16.3 35:08 70-46 +24 +27.3"),
    (80, "71:02 124-95 +29 +16.3 35:08 70-46 +27.3"),
    (77, "71:02 124-95 +29 +16.3 35:08 70-46 +27.3"),
    (76, "71:02 124-95 +16.3 35:08 70-46 +27.3"),
    (70, "71:02 124-95 +16.3 35:08 70-46"),
    (64, "71:02 124-95 35:08 70-46"),
  )
  expect suns_after("", width).has("0 Nilo Peña {kept}")
}

test "a pick can be changed, taken back or cleared" {
  write_sheets(two_games)
  expect screen_after("\rof")[1] == "Off: Jun Reyes"
  expect screen_after("\roo")[1] == "Any five players"
  expect screen_after("\ro{down}o")[1] == "On: Jun Reyes, Migs Santos"
  expect screen_after("\ro{down}fc")[1] == "Any five players"
}

test "a team with no listed players has nobody to choose" {
  write_sheets(two_games)
  expect screen_after("{down}\rof").has("Set aside 8:00 0 2 -2 -10.0")
}

test "the best teammate is named, and b adds him" {
  write_sheets(two_games)
  lines = screen_after("\ro")
  expect lines.has("Best to add: Migs Santos, +8.0 per 40 over 10:00")
  expect lines.has("best 5 Migs Santos 10:00 5-3 +2 +8.0 0:00 0-0 0 –")
  expect screen_after("\rob")[1] == "On: Jun Reyes, Migs Santos"
  expect screen_after("\r{down.repeat(5)}f")
    .has("Best to add: Jun Reyes, +30.0 per 40 over 4:00 (a small sample)")
}

test "a tie goes to the lower jersey, even one that begins with a zero" {
  roster = "A5 Migs\nA00 Nilo\nA07 Paolo\nA8 Rey\nA10 Jun\n"
  plays = "period 1 10:00\nstarters A5 A00 A07 A8 A10\nfinal 0-0"
  write_sheets(["date 2026-11-07\nteam A Suns\nteam B Tides\n" + roster + plays])
  var coach = start("")
  expect coach.press("\r").any(line => line.contains("Best to add: Nilo"))
  expect coach.app.report.rows.map(row => row.member.jersey) == ["00", "5", "07", "8", "10"]
}

test "it says why there's nobody to add" {
  write_sheets(two_games)
  lines = screen_after("\rbbbbbb")
  expect lines[1] == "On: Jun Reyes, Migs Santos, Paolo Cruz, Nilo Peña, Totoy Lim"
  expect lines.has("That's a full five, so there's nobody to add.")
  expect screen_after("\rf").has("This combination has no time on the court.")
}

test "a player has his latest jersey, except in a stretch, which has that day's" {
  copy_samples()
  correct("2026-11-21", "B4", "B44")
  var coach = start("\r{down.repeat(8)}")
  expect coach.app.report.rows.size == 9 and not coach.press("").join(" ").contains("*")
  expect coach.selected().starts_with("best 44 Jun Reyes 67:52 135-83 ")

  _ = coach.press("ol")
  expect coach.selected().starts_with("5 7 11 14 44 ")
    and coach.selected().contains(" 12:23 35-12 ")

  expect coach.press("{escape}\r")[2].starts_with("41 stretches: ")
  expect coach.selected().starts_with("2026-11-07 ") and coach.selected().ends_with(" 0 4 5 9 14")
  _ = coach.press(down.repeat(40))
  expect coach.selected().starts_with("2026-11-21 ") and coach.selected().ends_with(" 0 5 9 11 44")
}

const readme: [u8] = embed "../README.md"

test "the first example in README.md is what its keys lead to" {
  copy_samples()
  example = readme.utf8_lossy().split_text("```").list()[1].trim_prefix("text\n")
  expect screen_after("\ro{down}{down}f") == desk.lines_of(example)
}

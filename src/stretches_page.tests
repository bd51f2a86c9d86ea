import system { FakeDisk }
import unix { FileInfo }
import ./desk { copy_samples, correct, down, escape, numbers, screen_after, write_sheets }
import ./fixtures { two_games }

with Fs, Disk, FileInfo = FakeDisk.new()

test "a combination opens into its stretches, and Esc comes back to the same player" {
  write_sheets(two_games)
  lines = screen_after("\r{down}o\r{down}")
  expect lines[..3] == [
    "Five on the Floor › Suns › Stretches",
    "On: Migs Santos",
    "2 stretches: 10:00 played, 5 for, 3 against, +2",
  ]
  expect lines[5..7] == [
    "2026-11-07 Tides 1 10:00 to 6:00 3-0 +3 4 5 7 10 11",
    "2026-11-07 Tides 1 6:00 to 0:00 2-3 -1 4 5 7 10 23",
  ]
  expect lines.has("Jun Reyes, Migs Santos, Paolo Cruz, Nilo Peña, Totoy Lim")
  expect screen_after("\r{down}o\r{escape}f")[1] == "Off: Migs Santos"
}

test "a combination that never played opens into no stretches" {
  write_sheets(two_games)
  expect screen_after("\rf\r\r")[2] == "0 stretches: 0:00 played, 0 for, 0 against, 0"
}

test "the stretches that are set aside are listed, each with its reason" {
  write_sheets(two_games)
  lines = screen_after("\roa")
  expect lines[2] == "3 stretches: 18:00 played, 5 for, 2 against, +3"
  expect lines[5..8] == [
    "2026-11-07 Tides 2 10:00 to 0:00 3-2 +1 5 ? ? ? ?",
    "2026-11-14 Bakers 1 8:00 to 4:00 0-0 0 conflict, line 9",
    "2026-11-14 Bakers 1 4:00 to 0:00 2-0 +2 conflict, line 9",
  ]
  expect lines.has("Set aside, as the sheet shows 1 of the five: Migs Santos")
  expect screen_after("\ra{down}").join(" ").contains("no five players fit both line 9")
}

const starters = "starters A0 A5 A7 A9 A11"

test "a sixth starter sets the period aside" {
  copy_samples()
  correct("2026-11-07", starters, "{starters} A4")
  players = screen_after("\r")
  expect numbers(players, "This combination") == "96:10 180 123"
  expect numbers(players, "Set aside") == "23:50 37 37"
  lines = screen_after("\ra")
  expect lines[2].starts_with("8 stretches: ")
  expect lines[5..7].all(line => line.ends_with(" conflict, line 24"))
}

test "a ? beside five named starters sets nothing aside" {
  copy_samples()
  correct("2026-11-07", starters, "{starters} A?")
  expect numbers(screen_after("\r"), "This combination") == "106:10 194 141"
}

import system { FakeDisk }
import unix { FileInfo }
import ./desk { down, escape, screen_after, write_sheets }
import ./fixtures { two_games }

with Fs, Disk, FileInfo = FakeDisk.new()

test "the teams are listed, with the one that played most first" {
  write_sheets(two_games)
  expect screen_after("")[1..5] == ["Team Games", "Suns 2", "Bakers 1", "Tides 1"]
}

test "a combination is kept for its own team, and dropped for another" {
  write_sheets(two_games)
  expect screen_after("\ro{escape}\r")[1] == "On: Jun Reyes"
  lines = screen_after("\ro{escape}{down}{down}\r")
  expect lines[..2] == ["Five on the Floor › Tides › 1 game", "Any five players"]
  expect lines.has("Whole season 20:00 5 8 -3 -6.0")
}

import system { FakeDisk }
import unix { FileInfo }
import ./desk { screen_after, write_sheets }
import ./fixtures { two_games }

with Fs, Disk, FileInfo = FakeDisk.new()

test "a key is never parted from its label, whatever the width" {
  write_sheets(two_games)
  lines = screen_after("\r", width: each(20..100))
  first = lines.find_where(line => line.starts_with("o on")) else panic("no keys are listed")
  keys = [
    "o on", "f off", "b add best", "c clear", "x clear filters", "enter stretches", "a set aside",
    "l lineups", "g games", "1-9 periods", "t clock", "m score", "r reread", "escape back",
    "q quit",
  ]
  expect lines[first..].join(" ") == keys.join(" ")
  expect keys.all(key => lines[first..].any(line => line.contains(key)))
}

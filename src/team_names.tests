// Teams whose names are too long for a column can still be told apart.
import system { FakeDisk }
import unix { FileInfo }
import ./desk { copy_samples, correct, start }
import ./screens { down, up }

with Fs, Disk, FileInfo = FakeDisk.new()

fn copy_samples_with_long_opponents() {
  copy_samples()
  correct("2026-11-07", "Tondo Tides", "Barangay San Antonio Tides")
  correct("2026-11-14", "Quiapo Bakers", "Barangay San Antonio Bakers")
  correct("2026-11-21", "Tondo Tides", "Barangay San Antonio Tides")
  correct("2026-11-21", "date 2026-11-21", "date 2026-11-21 game 2")
}

test "the selected game's opponent is named in full under the list" {
  copy_samples_with_long_opponents()
  var coach = start("\rg")
  expect coach.press("")[8] == "Barangay San Antonio Tides"
  expect coach.press(down)[8] == "Barangay San Antonio Bakers"
}

test "plays are by Us and Them if a team's name would be cut" {
  copy_samples_with_long_opponents()
  var coach = start("\rg{down}{up}\r\r")
  lines = coach.press("")
  expect lines.has("26 9:17 Us Migs Santos scores three 3-0")
  expect lines.has("28 8:51 Them Lito Navarro fouls")
}

test "plays are by the teams' names if both fit" {
  copy_samples()
  var coach = start("\rg\r\r")
  lines = coach.press("")
  expect lines.has("26 9:17 Sampaloc Suns Migs Santos scores three 3-0")
  expect lines.has("28 8:51 Tondo Tides Lito Navarro fouls")
}

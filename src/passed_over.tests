// What the pages say of the files and subfolders that aren't read.
import io
import system { FakeDisk }
import unix { FileControl, FileInfo }
import ./desk { copy_samples, correct, start }
import ./screens { escape, numbers }

with Fs, Disk, FileInfo, FileControl = FakeDisk.new()

// Returns the lines between the title and the list of teams.
fn note(lines: [Text]) -> List<Text> {
  copy lines[1..(lines.find("Team Games") else panic("the teams aren't listed"))]
}

fn move_last_game_to_playoffs() {
  io.make_folders("season/playoffs")
  io.rename("season/2026-11-21.txt", "season/playoffs/2026-11-21.txt")
}

test "the list of teams names what was passed over, and r brings it up to date" {
  copy_samples()
  io.rename("season/2026-11-14.txt", "season/2026-11-14")
  move_last_game_to_playoffs()
  io.save("season/.DS_Store", "")
  var coach = start("")
  expect note(coach.press("")) == ["Passed over 2: 2026-11-14, playoffs"]
  expect numbers(coach.press("\r"), "Whole season") == "40:00 74 55"

  io.rename("season/2026-11-14", "season/2026-11-14.txt")
  lines = coach.press("r")
  expect lines[0].ends_with("› 2 games Read 2 sheets, passed over 1")
  expect numbers(lines, "Whole season") == "80:00 153 113"
  expect note(coach.press(escape)) == ["Passed over 1: playoffs"]
}

test "a subfolder that's named too isn't passed over" {
  copy_samples()
  move_last_game_to_playoffs()
  var coach = start("", sources: ["season", "season/playoffs"])
  expect note(coach.press("")).is_empty()
  last: Path = "season/playoffs/2026-11-21.txt"
  io.save(last, io.read_text(last).replace("3:50 B? for B14", "3:50 B21 for B14"))
  lines = coach.press("\rr")
  expect lines[0].ends_with("› 3 games Read 3 sheets")
  expect numbers(lines, "This combination") == "110:00 196 145"
}

test "a refused r leaves the list as it was" {
  copy_samples()
  move_last_game_to_playoffs()
  var coach = start("")
  io.save("season/photo.jpg", "")
  correct("2026-11-14", "final 58-79", "")
  expect note(coach.press("rz")) == ["Passed over 1: playoffs"]
}

test "a long list is cut off after two lines, and still has its count" {
  copy_samples()
  for number in 10..50 { io.save("season/photo{number}.jpg", "") }
  var coach = start("")
  [first, second] = note(coach.press("")) else panic("expected two lines")
  expect first.starts_with("Passed over 40: photo10.jpg, photo11.jpg,") and second.ends_with("…")
}

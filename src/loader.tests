import file_details
import io
import random
import system { FakeDisk }
import unix { FileControl, FileInfo }
import ./desk { copy_samples, numbers, start }
import ./fixtures { sheet_text }

with Fs, Disk, FileInfo, FileControl = FakeDisk.new()

fn problems_in(sources: [Path]) -> List<Text> {
  _ = load(sources) catch e { return e.lines }
  []
}

test "files and folders are loaded in order of date" {
  Fs.write_file("season/a.txt", sheet_text("", day: 9))
  Fs.write_file("season/b.TXT", "\u{feff}" + sheet_text("", day: 2))
  Fs.write_file("season/._a.txt", "junk")
  Fs.write_file("season/photo.jpg", "junk")
  Fs.write_file("extra", sheet_text("", day: 5))
  expect load(["season", "extra"]).sheets.map(game => game.date.day) == [2, 5, 9]
}

test "a subfolder is left alone, even if it's named like a sheet" {
  Fs.write_file("season/a.txt", sheet_text("", day: 9))
  Fs.write_file("season/old/b.txt", sheet_text("", day: 2))
  Fs.write_file("season/old.txt/c.txt", sheet_text("", day: 3))
  expect problems_in(["season"]).is_empty()
  expect load(["season"]).sheets.map(game => game.date.day) == [9]
}

test "every sheet that can't be used is reported" {
  Fs.write_file("season/1.txt", sheet_text("period 1 10:00\n9:00 A9 two"))
  Fs.write_file("season/2.txt", "final 0-0")
  Fs.write_file("season/3.txt", [0xff])
  Fs.write_file("season/4.txt", sheet_text(""))
  Fs.write_file("photos/1.jpg", "")
  expect problems_in(["season", "photos", "gone.txt"]) == [
    "season/1.txt:21: A9 isn't listed on team A",
    "season/2.txt: there's no line such as \"date 2026-11-07\"",
    "season/3.txt: it isn't UTF-8 text",
    "photos: there are no .txt sheets in this folder",
    "gone.txt: no such file or folder",
  ]
}

test "a game isn't counted twice, even from the other team's copy" {
  Fs.write_file("ours.txt", "date 2026-11-07\nteam A Suns\nteam B Tides\nfinal 0-0")
  Fs.write_file("theirs.txt", "date 2026-11-07\nteam A TIDES\nteam B Suns\nfinal 0-0")
  expect problems_in(["ours.txt", "ours.txt"]) == ["ours.txt: this sheet is named twice"]
  [problem] = problems_in(["ours.txt", "theirs.txt"]) else panic("expected one problem")
  expect problem
    == "theirs.txt: TIDES already has a game on 2026-11-07, in ours.txt. If that team really played twice, give one sheet another game number, as in \"game 2\" after the date."
}

test "a sheet that's named in two ways isn't taken for a second game" {
  Fs.write_file("season/a.txt", sheet_text(""))
  expect problems_in([each("season", "season/", "./season"), "season/a.txt"])
    == ["season/a.txt: this sheet is named twice"]
}

test "nor is a sheet that a link leads to" {
  Fs.write_file("season/a.txt", sheet_text(""))
  file_details.make_symlink("a.txt", "season/b.txt")
  expect problems_in(["season"]) == ["season/b.txt: this sheet is named twice"]
}

test "a team can play more than once in a day" {
  Fs.write_file("day/1.txt", "date 2026-11-07 game 2\nteam A Suns\nteam B Tides\nfinal 0-0")
  Fs.write_file("day/2.txt", "date 2026-11-07\nteam A Suns\nteam B Tides\nfinal 0-0")
  Fs.write_file("day/3.txt", "date 2026-11-07 game 3\nteam A Suns\nteam B Bakers\nfinal 0-0")
  expect load(["day"]).sheets.map(game => game.date_text())
    == ["2026-11-07", "2026-11-07 game 2", "2026-11-07 game 3"]
}

test "a team's second game of a day counts, and so does a game between two other teams" {
  copy_samples()
  other = io.read_text("season/2026-11-07.txt").replace("Tondo Tides", "Pasay Pilots")
  io.save("season/copy.txt", other.replace("date 2026-11-07", "date 2026-11-07 game 2"))
  var coach = start("\r")
  lines = coach.press("")
  expect lines[0].ends_with("› 4 games") and numbers(lines, "Whole season") == "160:00 291 215"

  io.save("season/copy.txt", other.replace("Sampaloc Suns", "Malate Kings"))
  coach = start("")
  expect coach.press("").has("Sampaloc Suns 3") and coach.press("").has("Malate Kings 1")
}

const teams = ["Suns", "Tides", "Bakers", "Aces", "Kings"]
const dates = ["2026-11-07", "2026-11-07 game 2", "2026-11-14"]

test "a league is loaded whole, unless a team has two games with one date and number" (seed: u64) {
  var rng = random.new(seed), booked = Set<(Text, Text)>(), has_clash = false
  count = 1 + rng.below(5)
  for at in 0..count {
    var drawn = teams.map(team => "{team}")
    rng.shuffle(edit drawn)
    date = dates[rng.below(dates.size)]
    for team in drawn[..2] {
      if not booked.add((date, team)) { has_clash = true }
    }

    away = if rng.below(2) == 0 { drawn[1].upper_ascii() } else { drawn[1] }
    Fs.write_file("season/{at}.txt", "date {date}\nteam A {drawn[0]}\nteam B {away}\nfinal 0-0")
  }

  expect problems_in(["season"]).is_empty() == not has_clash
  if not has_clash { expect load(["season"]).sheets.size == count }
}

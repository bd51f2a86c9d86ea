// What the pages say of the files and subfolders that aren't read.
import file_details
import io
import random
import system { FakeDisk }
import unix { FileControl, FileInfo }
import ./desk { copy_samples, correct, escape, numbers, start }

with Fs, Disk, FileInfo, FileControl = FakeDisk.new()

// Returns the lines between the title and the list of teams.
fn note(lines: [Text]) -> List<Text> {
  copy lines[1..(lines.find("Team Games") else panic("the teams aren't listed"))]
}

fn move_last_game_to_playoffs() {
  io.make_folders("season/playoffs")
  io.rename("season/2026-11-21.txt", "season/playoffs/2026-11-21.txt")
}

test "the list of teams names what was passed over, and r brings it up to date" {
  copy_samples()
  io.rename("season/2026-11-14.txt", "season/2026-11-14")
  move_last_game_to_playoffs()
  io.save("season/.DS_Store", "")
  var coach = start("")
  expect note(coach.press("")) == ["Passed over 2: 2026-11-14, playoffs"]
  expect numbers(coach.press("\r"), "Whole season") == "40:00 74 55"

  io.rename("season/2026-11-14", "season/2026-11-14.txt")
  lines = coach.press("r")
  expect lines[0].ends_with("› 2 games Read 2 sheets, passed over 1")
  expect numbers(lines, "Whole season") == "80:00 153 113"
  expect note(coach.press(escape)) == ["Passed over 1: playoffs"]
}

test "a subfolder that's named too isn't passed over" {
  copy_samples()
  move_last_game_to_playoffs()
  var coach = start("", sources: ["season", "season/playoffs"])
  expect note(coach.press("")).is_empty()
  last: Path = "season/playoffs/2026-11-21.txt"
  io.save(last, io.read_text(last).replace("3:50 B? for B14", "3:50 B21 for B14"))
  lines = coach.press("\rr")
  expect lines[0].ends_with("› 3 games Read 3 sheets")
  expect numbers(lines, "This combination") == "110:00 196 145"
}

test "links that lead nowhere or out are passed over, unless they're named too" {
  copy_samples()
  move_last_game_to_playoffs()
  io.rename("season/playoffs", "elsewhere")
  file_details.make_symlink("../elsewhere", "season/playoffs")
  file_details.make_symlink("gone", "season/broken")
  file_details.make_symlink("loop", "season/loop")
  var coach = start("")
  expect note(coach.press("")) == ["Passed over 3: broken, loop, playoffs"]

  coach =
    start("", sources: [each("season", "./season/"), each("season/playoffs", "season/playoffs/")])
  expect note(coach.press("")) == ["Passed over 2: broken, loop"]
  expect coach.press("").has("Sampaloc Suns 3")
}

test "a name with line breaks in it doesn't hide the others" {
  copy_samples()
  for name in ["a\n\nb", "c"] { Fs.write_file("season/{name}", "") }
  var coach = start("")
  expect note(coach.press("")) == ["Passed over 2: a??b, c"]
}

test "a refused r leaves the list as it was" {
  copy_samples()
  move_last_game_to_playoffs()
  var coach = start("")
  io.save("season/photo.jpg", "")
  correct("2026-11-14", "final 58-79", "")
  expect note(coach.press("rz")) == ["Passed over 1: playoffs"]
}

test "a long list is cut off after two lines, and still has its count" {
  copy_samples()
  for number in 10..50 { io.save("season/photo{number}.jpg", "") }
  var coach = start("")
  [first, second] = note(coach.press("")) else panic("expected two lines")
  expect first.starts_with("Passed over 40: photo10.jpg, photo11.jpg,") and second.ends_with("…")
}

// What a folder may hold. Each is a sheet, or a subfolder with one in it.
table Item      | prefix: Str | suffix: Str | is_folder: Bool | fate: Fate {
  sheet         | ""          | ".txt"      | false           | :read
  capitals      | ""          | ".TXT"      | false           | :read
  bare          | ""          | ""          | false           | :passed_over
  backup        | ""          | ".txt~"     | false           | :passed_over
  subfolder     | ""          | ""          | true            | :passed_over
  like_a_sheet  | ""          | ".txt"      | true            | :passed_over
  hidden        | "."         | ".txt"      | false           | :hidden
  hidden_folder | "."         | ""          | true            | :hidden
}

// What becomes of an item, unless it's named too.
type Fate = read | passed_over | hidden

test "all that's in the folders is read or is said to be passed over, unless it's hidden" (
  seed: u64,
) {
  var rng = random.new(seed), sources: List<Path> = ["season", "cup"]
  var games = 0, unread = List<Text>()
  for month, folder in ["season", "cup"] {
    for day, letter in ["a", "B", "c", "D", "e", "F"] {
      item = if day == 2 { Item.sheet } else { Item.all[rng.below(Item.all.size)] }
      name = "{item.prefix}{letter}{item.suffix}"
      Fs.write_file(
        "{folder}/{name}" + if item.is_folder { "/game.txt" } else { "" },
        "date 2026-0{month + 1}-0{day + 1}\nteam A Suns\nteam B Tides\nfinal 0-0",
      )
      is_named = item.fate is not :read and rng.below(3) == 0
      if is_named { sources.push("/here/{folder}/{name}") }
      if is_named or item.fate is :read {
        games += 1
      } else if item.fate is :passed_over {
        unread.push(name)
      }
    }
  }

  rng.shuffle(edit sources)
  var coach = start("", sources: sources)
  names = unread.sorted_by(name => name.lower_ascii()).join(", ")
  said = if unread.is_empty() { "" } else { "Passed over {unread.size}: {names}" }
  expect note(coach.press("")).join(" ") == said and coach.press("").has("Suns {games}")

  more = if unread.is_empty() { "" } else { ", passed over {unread.size}" }
  lines = coach.press("r")
  expect lines[0].ends_with(" Read {games} sheets{more}") and note(lines).join(" ") == said
}

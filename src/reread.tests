// Changes the samples while the program runs, and presses r.
import io
import system { FakeDisk }
import unix { FileInfo }
import ./desk { copy_samples, correct, start, take_out }
import ./screens { down, escape, numbers, up }

with Fs, Disk, FileInfo = FakeDisk.new()

// The keys that lead to each page, and to each kind of list of stretches.
const tours = ["", "\r", "\rg", "\rl", "\r\r", "\ra", "\rg\r", "\rl\r", "\r\r\r"]

test "r is listed on every page, and says how many sheets it read until the next key" {
  copy_samples()
  var coach = start(each(tours))
  expect coach.press("").last_items(2).join(" ").contains("r reread")
  expect coach.press("r")[0].ends_with(" Read 3 sheets")
  expect coach.press("r")[0].ends_with(" Read 3 sheets")
  coach.session.resize((100, 30))
  coach.session.advance(1h)
  expect coach.press("")[0].ends_with(" Read 3 sheets")
  expect not coach.press(each(down, "z", "\r", escape)).join(" ").contains("Read")
}

test "sheets that are put in or taken out are only noticed at r" {
  copy_samples()
  var coach = start("")
  take_out("2026-11-07")
  take_out("2026-11-21")
  expect coach.press("\r{escape}").has("Sampaloc Suns 3")
  expect coach.press("r")[..4] == [
    "Five on the Floor › Choose a team Read 1 sheet",
    "Team Games",
    "Quiapo Bakers 1",
    "Sampaloc Suns 1",
  ]

  copy_samples()
  expect coach.press("r").has("Sampaloc Suns 3")
}

test "if a sheet can't be used, r says why, and changes nothing" {
  copy_samples()
  var coach = start(each(tours))
  before = coach.press("")
  take_out("2026-11-07")
  correct("2026-11-14", "final 58-79", "")
  correct("2026-11-21", "9:22 B11 foul", "9:22 B12 foul")
  lines = coach.press("r")
  expect lines[..5] == [
    before[0],
    "The sheets have 2 problems, so the numbers are still the old ones.",
    "season/2026-11-14.txt: this sheet may be cut short, and needs a \"final\" line, as",
    "in \"final 61-58\"",
    "season/2026-11-21.txt:29: B12 isn't listed on team B",
  ]
  expect coach.press("z") == before

  copy_samples()
  expect coach.press("r")[0].ends_with(" Read 3 sheets")
}

test "r refuses a game that's there twice, and a folder that's empty or gone" {
  copy_samples()
  var coach = start("\r")
  io.save("season/copy.txt", io.read("season/2026-11-07.txt"))
  expect coach.press("r")[2].starts_with("season/copy.txt: this is the same game as season/2026-11")
  for name in io.list_names("season") { io.remove("season/{name}") }
  expect coach.press("r")[2] == "season: there are no .txt sheets in this folder"
  io.remove("season")
  lines = coach.press("r")
  expect lines[2] == "season: no such file or folder"
  expect numbers(lines, "Whole season") == "120:00 217 160"
}

test "many problems are counted, and leave room for the page and its keys" {
  copy_samples()
  var coach = start("\r3")
  for number in 10..50 { io.save("season/{number}.txt", "oops") }
  lines = coach.press("r")
  expect lines[1].starts_with("The sheets have 40 problems")
  expect lines[2] == "season/10.txt:1: a line can't begin with \"oops\""
  expect lines[7] == "Any five players" and lines.any(line => line.contains(" For: "))
  expect lines[23].ends_with("r reread escape back q quit")
}

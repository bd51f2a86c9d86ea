// Changes the samples while the program runs, and presses r.
import io
import random
import system { FakeDisk }
import unix { FileInfo }
import ./desk { copy_samples, correct, down, escape, numbers, start, take_out, up }

with Fs, Disk, FileInfo = FakeDisk.new()

// The keys that lead to each page, and to each kind of list of stretches.
const tours = ["", "\r", "\rg", "\rl", "\r\r", "\ra", "\rg\r", "\rl\r", "\r\r\r"]

test "r is listed on every page, and says how many sheets it read until the next key" {
  copy_samples()
  var coach = start(each(tours))
  expect coach.press("").last_items(2).join(" ").contains("r reread")
  expect coach.press("r")[0].ends_with(" Read 3 sheets")
  expect coach.press("r")[0].ends_with(" Read 3 sheets")
  coach.session.resize((100, 30))
  coach.session.advance(1h)
  expect coach.press("")[0].ends_with(" Read 3 sheets")
  expect not coach.press(each(down, "z", "\r", escape)).join(" ").contains("Read")
}

test "sheets that are put in or taken out are only noticed at r" {
  copy_samples()
  var coach = start("")
  take_out("2026-11-07")
  take_out("2026-11-21")
  expect coach.press("\r{escape}").has("Sampaloc Suns 3")
  expect coach.press("r")[..4] == [
    "Five on the Floor › Choose a team Read 1 sheet",
    "Team Games",
    "Quiapo Bakers 1",
    "Sampaloc Suns 1",
  ]

  copy_samples()
  expect coach.press("r").has("Sampaloc Suns 3")
}

test "if a sheet can't be used, r says why, and changes nothing" {
  copy_samples()
  var coach = start(each(tours))
  before = coach.press("")
  title = "{before[0]} Old numbers"
  take_out("2026-11-07")
  correct("2026-11-14", "final 58-79", "")
  correct("2026-11-21", "9:22 B11 foul", "9:22 B12 foul")
  lines = coach.press("r")
  expect lines[..5] == [
    title,
    "The sheets have 2 problems, so the numbers are still the old ones.",
    "season/2026-11-14.txt: this sheet may be cut short, and needs a \"final\" line, as",
    "in \"final 61-58\"",
    "season/2026-11-21.txt:29: B12 isn't listed on team B",
  ]
  after = coach.press("z")
  expect after[0] == title and after[1..] == before[1..]

  copy_samples()
  expect coach.press("r")[0].ends_with(" Read 3 sheets")
}

test "after a refused r, every page says that its numbers are old, until one succeeds" {
  copy_samples()
  var coach = start("\r")
  correct("2026-11-21", "3:50 B? for B14", "3:50 B21 for B41")
  lines = coach.press("r{down}")
  expect lines[..2]
    == ["Five on the Floor › Sampaloc Suns › 3 games Old numbers", "Any five players"]
  expect numbers(lines, "This combination") == "106:10 194 141"
  expect coach.press("r")[2].ends_with("B41 isn't listed on team B")
  for (keys, page) in [
    ("l", "Lineups"),
    ("\r", "Stretches"),
    ("\r", "Plays"),
    (escape.repeat(3) + "g", "Games"),
    (escape.repeat(2), "Choose a team"),
  ] {
    expect coach.press(keys)[0].ends_with("› {page} Old numbers")
  }

  correct("2026-11-21", "B21 for B41", "B21 for B14")
  mended = coach.press("\rr")
  expect mended[0] == "Five on the Floor › Sampaloc Suns › 3 games Read 3 sheets"
  expect numbers(mended, "This combination") == "110:00 196 145"
  expect coach.press(down)[0] == "Five on the Floor › Sampaloc Suns › 3 games"
}

test "r refuses a game that's there twice, and a folder that's empty or gone" {
  copy_samples()
  var coach = start("\r")
  io.save("season/copy.txt", io.read("season/2026-11-07.txt"))
  expect coach.press("r")[2..4]
    .join(" ")
    .starts_with(
      "season/copy.txt: Sampaloc Suns already has a game on 2026-11-07, in season/2026-11-07.txt."
    )
  for name in io.list_names("season") { io.remove("season/{name}") }
  expect coach.press("r")[2] == "season: there are no .txt sheets in this folder"
  io.remove("season")
  lines = coach.press("r")
  expect lines[2] == "season: no such file or folder"
  expect numbers(lines, "Whole season") == "120:00 217 160"
}

fn opener() -> Text { io.read_text("season/2026-11-07.txt") }

test "r refuses a game that's entered again with one team misspelled" {
  copy_samples()
  var coach = start("\r")
  (misspelled, on_both) = each(("Tondo Tides", "Sampaloc Suns"), ("Sampaloc Suns", "Tondo Tides"))
  io.save("season/copy.txt", opener().replace(misspelled, misspelled.trim_suffix("s")))
  lines = coach.press("r")
  expect numbers(lines, "Whole season") == "120:00 217 160"
  expect lines[2].starts_with("season/copy.txt: {on_both} ")
}

test "the first of many problems are shown whole, and leave room for the page and its keys" {
  copy_samples()
  var coach = start("\r3")
  for number in 10..50 { io.save("season/{number}.txt", "") }
  lines = coach.press("r")
  expect lines[1].starts_with("The sheets have 40 problems")
  expect lines[2..4].join(" ")
    == "season/10.txt: this sheet may be cut short, and needs a \"final\" line, as in \"final 61-58\""
  expect lines[6].starts_with("season/12.txt: ") and lines[6].ends_with("…")
  expect lines[7] == "Any five players" and lines.any(line => line.contains(" For: "))
  expect lines[23].ends_with("r reread escape back q quit")
}

test "the chosen players and the filters stay" {
  copy_samples()
  var coach = start("\r{down}o{down}fm")
  lines = coach.press("r")
  expect lines[..3] == [
    "Five on the Floor › Sampaloc Suns › 3 games Read 3 sheets",
    "On: Jun Reyes · Off: Migs Santos",
    "within 15",
  ]
  expect numbers(lines, "This combination") == "9:30 19 16"
  expect numbers(lines, "Set aside") == "0:41 5 0"
  expect numbers(lines, "Filtered out") == "46:59 68 73"
  expect coach.press(down)[0] == "Five on the Floor › Sampaloc Suns › 3 games"
}

test "they stay behind the list of teams too, for a team that isn't the first" {
  copy_samples()
  var coach = start("{down}\ro34tm")
  before = coach.press("")
  expect coach.press("{escape}r")[0] == "Five on the Floor › Choose a team Read 3 sheets"
  expect coach.press("{up}{down}\r") == before
}

test "a chosen player who's on no roster now is no longer chosen" {
  copy_samples()
  correct("2026-11-21", "Nilo Peña", "Nilo Pena")
  var coach = start("\r{down}o{down}o")
  expect coach.press("")[1] == "On: Nilo Pena, Jun Reyes"
  expect numbers(coach.press(""), "This combination") == "7:17 15 6"
  correct("2026-11-21", "Nilo Pena", "Nilo Peña")
  lines = coach.press("r")
  heading = lines.find_where(line => line.starts_with("# Player")) else panic("there's no list")
  expect lines[heading + 1..].find_where(line => line.contains(" For: ")) == 9
  expect not lines.join(" ").contains("*") and lines[1] == "On: Jun Reyes"
  expect numbers(lines, "This combination") == "67:52 135 83"

  correct("2026-11-21", "Nilo Peña", "Nilo Pena")
  expect coach.press("r")[1] == "On: Jun Reyes"
}

test "if my team is on no sheet, I'm at the list of teams, with nothing chosen" {
  copy_samples()
  var coach = start("{down}{down}\r3" + each("", "o", "g ", "l\r", "\r\r", escape))
  take_out("2026-11-14")
  expect coach.press("r") == [
    "Five on the Floor › Choose a team Read 2 sheets",
    "Team Games",
    "Sampaloc Suns 2",
    "Tondo Tides 2",
    "enter open r reread q quit",
  ]
  lines = coach.press("{up}\r")
  expect lines[1..3] == ["Any five players", "Time For Against +/- Per 40"]
  expect numbers(lines, "Whole season") == "80:00 138 102"
}

test "a game stays left out when earlier ones go, and the filter is off once it's gone too" {
  copy_samples()
  var coach = start("\rg{down} {escape}")
  take_out("2026-11-07")
  lines = coach.press("r")
  expect lines[2] == "1 of 2 games" and numbers(lines, "Filtered out") == "40:00 79 58"
  take_out("2026-11-14")
  expect numbers(coach.press("r"), "Filtered out") is none
  copy_samples()
  expect numbers(coach.press("r"), "Filtered out") is none
}

test "a game is known by its date, number and teams, and not by its file" {
  copy_samples()
  var coach = start("\rg{down} {escape}")
  take_out("2026-11-14")
  io.save("season/a.txt", "date 2026-11-14\nteam A SAMPALOC SUNS\nteam B Quiapo Bakers\nfinal 0-0")
  io.save(
    "season/2026-11-14.txt",
    "date 2026-11-14 game 2\nteam A Quiapo Bakers\nteam B Sampaloc Suns\nfinal 0-0",
  )
  lines = coach.press("rg")
  expect lines[2] == "3 of 4 games"
  expect lines.has("left out 2026-11-14 Quiapo Bakers 0-0 0:00 at 0-0 0:00")
}

test "a game that's left out is a new one, and is kept, once its date or opponent is corrected" {
  copy_samples()
  var coach = start("\rg{down} ")
  (wrong, right) = each(("date 2026-11-14", "date 2026-11-15"), ("Quiapo Bakers", "Aces"))
  correct("2026-11-14", wrong, right)
  expect coach.press("r").count(line => line.starts_with("kept")) == 3
}

test "with nothing changed, every page stays as it is, and Esc leads back as it did" {
  copy_samples()
  keys = each(tours[..8]).replace("\r", "{down}{down}\r").replace("g", "o3g{down} ") + down
  var coach = start(keys + "r"), twin = start(keys)
  expect coach.press("")[1..] == twin.press("")[1..]
  for _ in 0..4 {
    expect coach.selected() == twin.selected()
    expect coach.press(escape) == twin.press(escape)
  }
}

test "a corrected sheet changes the numbers at r, and no sooner" {
  copy_samples()
  var coach = start("\r{down.repeat(7)}o4")
  expect numbers(coach.press(""), "This combination") == "0:11 0 0"
  correct("2026-11-21", "3:50 B? for B14", "3:50 B21 for B14")
  expect numbers(coach.press(up + down), "This combination") == "0:11 0 0"
  lines = coach.press("r")
  expect coach.selected().starts_with("ON 21 Kiko dela Rosa")
  expect numbers(lines, "This combination") == "4:01 2 4"
  expect numbers(lines, "Set aside") == "0:00 0 0"
  expect lines.has("Best to add: Totoy Lim, 0.0 per 40 over 2:16 (a small sample)")
}

test "a stretch's plays go back to their list, and to its last row if it's now too short" {
  copy_samples()
  var coach = start("\ra")
  expect coach.press(down.repeat(5))[2].starts_with("6 stretches")
  expect coach.press("\r")[0].ends_with("› Plays")
  correct("2026-11-21", "3:50 B? for B14", "3:50 B21 for B14")
  expect coach.press("r")[1..3] == [
    "Set aside, without five identifiable players",
    "4 stretches: 10:00 played, 21 for, 15 against, +6",
  ]
  expect coach.selected().starts_with("2026-11-14 Quiapo Bakers 3 1:25 to 0:00")
  expect numbers(coach.press(escape), "This combination") == "110:00 196 145"
}

const new_game = """
  date 2026-11-10
  team A Sampaloc Suns
  A2 Lito Tan
  A4 Jun Reyes
  A5 Migs Santos
  A7 Paolo Cruz
  A9 Totoy Lim
  team B Pasay Pilots
  B1
  period 1 10:00
  starters A2 A4 A5 A7 A9
  6:00 A4 three
  2:00 B1 two
  final 3-2
  """

test "a new game is kept, and the same game and player stay selected below it" {
  copy_samples()
  var coach = start("\r{down}og{down} ")
  io.save("season/new.txt", new_game)
  games = coach.press("r")
  expect games[0].ends_with("› Games Read 4 sheets") and games[2] == "3 of 4 games"
  expect games[6].starts_with("kept 2026-11-10 Pasay Pilots")
  expect games[7].starts_with("left out 2026-11-14") and coach.selected() == games[7]

  lines = coach.press(escape)
  expect coach.selected().starts_with("ON 4 Jun Reyes")
  expect numbers(lines, "This combination") == "56:31 92 53"
  expect numbers(lines, "Filtered out") == "40:00 79 58"
  expect numbers(lines, "Whole season") == "130:00 220 162"
  _ = coach.press(up)
  expect coach.selected().contains("2 Lito Tan")
}

test "a new game is kept even after v or s" {
  copy_samples()
  var coach = start("\rg{down}{down}" + each("v", "s"))
  io.save("season/new.txt", new_game)
  expect coach.press("r")[6].starts_with("kept 2026-11-10")
}

test "the selected team stays selected, even if it's not the one that was open" {
  copy_samples()
  var coach = start(each("{down}{down}", "{down}\r{escape}{down}"))
  io.save("season/new.txt", new_game)
  expect coach.press("r")[4] == "Pasay Pilots 1" and coach.selected() == "Quiapo Bakers 1"
  take_out("2026-11-07")
  take_out("2026-11-21")
  expect coach.press("r")[4] == "Quiapo Bakers 1" and coach.selected() == "Quiapo Bakers 1"
  take_out("2026-11-14")
  expect coach.press("r")[3] == "Sampaloc Suns 1" and coach.selected() == "Sampaloc Suns 1"
}

test "a game's stretches follow it, and go back to the games once it's gone" {
  copy_samples()
  var coach = start("\r{down}og{down}\r")
  before = coach.press("")
  io.save("season/new.txt", new_game)
  expect coach.press("r")[1..] == before[1..]
  take_out("2026-11-14")
  expect coach.press(each("r", "\rr"))[0].ends_with("› Games Read 3 sheets")
  expect coach.selected().starts_with("kept 2026-11-21")
  expect coach.press(escape)[0].ends_with("› 3 games")
}

test "a lineup's stretches go back to the lineups if any of its five is gone" {
  copy_samples()
  correct("2026-11-21", "Nilo Peña", "Nilo Pena")

  // Either Nilo Pena is chosen, or he's just in the second lineup of the last game.
  var coach = start(each("\r{down}o", "\rg{down}{down}s{escape}") + "l{down}\r")
  expect coach.press("")[1].starts_with("On: Nilo Pena, ")
  correct("2026-11-21", "Nilo Pena", "Nilo Peña")
  expect coach.press(each("r", "\rr"))[0].ends_with("› Lineups Read 3 sheets")
  expect coach.press(escape)[1] == "Any five players"
}

test "other lists of stretches stay open without a chosen player who's gone" {
  copy_samples()
  correct("2026-11-21", "Nilo Peña", "Nilo Pena")
  path = each("\r", "g{down}{down}\r")
  var coach = start("\r{down}o{down}o{path}")
  correct("2026-11-21", "Nilo Pena", "Nilo Peña")
  var afresh = start("\r{down}o{path}")
  expect coach.press("r")[1..] == afresh.press("")[1..]
}

test "a lineup that no longer played stays open, with no stretches" {
  copy_samples()
  io.save("season/new.txt", new_game)
  var coach = start("\r{down}ol\r")
  io.save("season/new.txt", new_game.replace("starters A2", "starters"))
  expect coach.press("r")[1..3] == [
    "On: Lito Tan, Jun Reyes, Migs Santos, Paolo Cruz, Totoy Lim",
    "0 stretches: 0:00 played, 0 for, 0 against, 0",
  ]
  expect coach.press(escape)[2].starts_with("0 lineups")
}

test "the selection stays in sight when many rows come or go above it" {
  copy_samples()
  var coach = start("\rg{down}")
  days = List.filled_by(30, at => "2026-10-{(at + 1).zero_pad(2)}")
  for day in days {
    io.save("season/{day}.txt", new_game.replace("2026-11-10", day))
  }

  expect coach.press("r").has(coach.selected()) and coach.selected().starts_with("kept 2026-11-14")
  for day in days { take_out(day) }
  expect coach.press("r")[4].starts_with("kept 2026-11-07")
  expect coach.selected().starts_with("kept 2026-11-14")
}

const any_keys = ["r", "r", "r", "\r", "\r", escape, down, "g", "l", "a", "o", "3", "x", " ", "v"]

test "whatever is pressed, the title's row says so just if the last r was refused" (seed: u64) {
  var rng = random.new(seed), was_refused = false
  copy_samples()
  for date in ["2026-11-07", "2026-11-14", "2026-11-21"] {
    correct(date, "Sampaloc Suns", "Sampaloc Suns" + " of Manila".repeat(8))
  }

  var coach = start("")
  for _ in 0..30 {
    is_broken = rng.below(2) == 0
    if is_broken { io.save("season/bad.txt", "") } else { io.remove("season/bad.txt") }
    coach.session.resize((20 + rng.below(100), 2 + rng.below(40)))
    key = any_keys[rng.below(any_keys.size)]
    if key == "r" { was_refused = is_broken }
    expect coach.press(key)[0].ends_with(" Old numbers") == was_refused
  }
}

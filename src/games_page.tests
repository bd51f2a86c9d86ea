import system { FakeDisk }
import unix { FileInfo }
import ./desk {
  copy_samples, correct, down, escape, numbers, screen_after, start, suns_after, up, write_sheets,
}

with Fs, Disk, FileInfo = FakeDisk.new()

// Starts with Jun Reyes on.
fn jun_after(keys: Str) -> List<Text> { suns_after("{down}o" + keys) }

fn kept(lines: [Text]) -> List<Bool> { rows(lines).map(row => row.starts_with("kept")) }

fn rows(lines: [Text]) -> List<Text> { lines.filter(line => line.contains(" at ")) }

test "each game has its final score, the combination's numbers and the time set aside" {
  lines = jun_after("g")
  expect lines[..2] == ["Five on the Floor › Sampaloc Suns › Games", "On: Jun Reyes"]
  expect rows(lines) == [
    "kept 2026-11-07 Tondo Tides 74-55 22:58 at 47-27 0:00",
    "kept 2026-11-14 Quiapo Bakers 79-58 21:21 at 46-32 10:00",
    "kept 2026-11-21 Tondo Tides 64-47 23:33 at 42-24 3:50",
  ]
  expect jun_after("g{escape}") == jun_after("")
}

test "the columns of the games are spaced apart" {
  copy_samples()
  var coach = start("\rl")
  _ = coach.press("{escape}g")
  expect coach.spaced_lines()[3..5] == [
    "         Date       Opponent                   Final     Combination  Set aside",
    "kept     2026-11-07 Tondo Tides                74-55  40:00 at 74-55       0:00",
  ]
}

test "a game opens into just the combination's stretches in it" {
  lines = jun_after("g{down}\r")
  expect lines[1..3]
    == ["On: Jun Reyes · only 2026-11-14", "12 stretches: 21:21 played, 46 for, 32 against, +14"]
  expect lines[5..17].all(line => line.starts_with("2026-11-14 Quiapo Bakers"))
  expect jun_after("g{down}\r\r")[1] == "2026-11-14 against Quiapo Bakers, period 1"
}

test "a game's numbers are filtered, but not its final score" {
  lines = jun_after("3ttg")
  expect lines[2] == "period 3 · last 2:00"
  expect rows(lines)[1] == "kept 2026-11-14 Quiapo Bakers 79-58 0:00 at 0-0 2:00"
}

test "just the team's own games are listed, even one with no periods" {
  write_sheets([
    "date 2026-11-01\nteam A Suns\nteam B Tides\nfinal 0-0",
    "date 2026-11-02\nteam A Bakers\nteam B Tides\nperiod 1 8:00\n1:00 A? two\nfinal 2-0",
    "date 2026-11-03\nteam A Aces\nteam B Suns\nperiod 1 8:00\n1:00 B? three\nfinal 0-3",
  ])
  expect rows(screen_after("\rg"))
    == ["kept 2026-11-01 Tides 0-0 0:00 at 0-0 0:00", "kept 2026-11-03 Aces 3-0 0:00 at 0-0 8:00"]
}

test "a game that's left out keeps its row and its stretches, but counts for nothing" {
  lines = jun_after("g{down} ")
  expect lines[2] == "2 of 3 games"
  expect rows(lines)[1] == "left out 2026-11-14 Quiapo Bakers 79-58 21:21 at 46-32 10:00"
  expect jun_after("g{down} \r")[2..4]
    == ["2 of 3 games", "12 stretches: 21:21 played, 46 for, 32 against, +14"]
  expect jun_after("g{down}  ") == jun_after("g{down}")

  players = jun_after("g{down} {escape}")
  expect numbers(players, "This combination") == "46:31 89 51"
  expect numbers(players, "Filtered out") == "40:00 79 58"
  expect numbers(players, "Whole season") == "120:00 217 160"

  cleared = jun_after("g{down} {escape}x")
  expect cleared[1] == "On: Jun Reyes" and numbers(cleared, "This combination") == "67:52 135 83"
}

test "v keeps the games against one opponent, for as long as the team is open" {
  keys = "gv{escape}34"
  lines = suns_after(keys)
  expect lines[2] == "2 of 3 games · periods 3, 4"
  expect numbers(lines, "This combination") == "36:10 70 51"
  expect numbers(lines, "Set aside") == "3:50 2 4"
  expect numbers(lines, "Filtered out") == "80:00 145 105"
  expect lines.has("Best to add: Rey Garcia, +55.2 per 40 over 18:07")
  expect suns_after("{keys}{escape}\r") == lines
  expect suns_after("{keys}{escape}{down}\r{escape}{up}\r") == suns_after("")
}

test "s keeps a game and those after it" {
  expect numbers(suns_after("g{down}s{escape}"), "This combination") == "66:10 120 86"
  expect suns_after("gs") == suns_after("g")
}

test "v and s replace the choice of games, and leave the other filters on" {
  expect kept(suns_after("g v")) == [true, false, true]
  expect kept(suns_after("gv{down}v")) == [false, true, false]
  expect kept(suns_after("gv{down}s")) == [false, true, true]
  expect suns_after("3tmgv{down}{down}s")[2] == "1 of 3 games · period 3 · last 5:00 · within 15"
}

test "x in the list of games clears all four filters, and the rows follow" {
  expect jun_after("3tmg x") == jun_after("g")
  expect jun_after("3tmg x{escape}") == jun_after("")
}

test "an opponent is one team, however it's capitalized, and other teams' games aren't counted" {
  write_sheets([
    "date 2026-11-01\nteam A Bakers\nteam B Tides\nfinal 0-0",
    "date 2026-11-02\nteam A Suns\nteam B Tides\nfinal 0-0",
    "date 2026-11-03\nteam A Aces\nteam B Suns\nfinal 0-0",
    "date 2026-11-04\nteam A TIDES\nteam B Suns\nfinal 0-0",
  ])
  lines = screen_after("\rgv")
  expect lines[2] == "2 of 3 games" and kept(lines) == [true, false, true]
}

test "a team's ? is a name, so two opponents that are written that way are one team" {
  copy_samples()
  correct("2026-11-07", "Tondo Tides", "?")
  correct("2026-11-14", "Quiapo Bakers", "?")
  expect screen_after("")[2..5] == ["Sampaloc Suns 3", "? 2", "Tondo Tides 1"]
  lines = screen_after("\rgv{escape}")
  expect lines[2] == "2 of 3 games"
  expect numbers(lines, "This combination") == "70:00 132 98"
  expect numbers(lines, "Filtered out") == "40:00 64 47"
}

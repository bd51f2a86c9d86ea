import ./fixtures { samples }
import ./reader
import ./screens { down, escape }

// Starts with Jun Reyes on.
fn jun_after(groups: [Str]) -> List<Text> { screens.after(samples(), ["\r{down}o"] + groups) }

fn rows(lines: [Text]) -> List<Text> { lines.filter(line => line.contains(" at ")) }

test "each game has its final score, the combination's numbers and the time set aside" {
  lines = jun_after(["g"])
  expect lines[..2] == ["Five on the Floor › Sampaloc Suns › Games", "On: Jun Reyes"]
  expect rows(lines) == [
    "2026-11-07 Tondo Tides 74-55 22:58 at 47-27 0:00",
    "2026-11-14 Quiapo Bakers 79-58 21:21 at 46-32 10:00",
    "2026-11-21 Tondo Tides 64-47 23:33 at 42-24 3:50",
  ]
  expect jun_after(["g", escape]) == jun_after([])
}

test "a game opens into just the combination's stretches in it" {
  lines = jun_after(["g{down}\r"])
  expect lines[1..3]
    == ["On: Jun Reyes · only 2026-11-14", "12 stretches: 21:21 played, 46 for, 32 against, +14"]
  expect lines[5..17].all(line => line.starts_with("2026-11-14 Quiapo Bakers"))
  expect jun_after(["g{down}\r\r"])[1] == "2026-11-14 against Quiapo Bakers, period 1"
}

test "a game's numbers are filtered, but not its final score" {
  lines = jun_after(["3ttg"])
  expect lines[2] == "period 3 · last 2:00"
  expect rows(lines)[1] == "2026-11-14 Quiapo Bakers 79-58 0:00 at 0-0 2:00"
}

test "just the team's own games are listed, even one with no periods" {
  sheets = [
    "date 2026-11-01\nteam A Suns\nteam B Tides\nfinal 0-0",
    "date 2026-11-02\nteam A Bakers\nteam B Tides\nperiod 1 8:00\n1:00 A? two\nfinal 2-0",
    "date 2026-11-03\nteam A Aces\nteam B Suns\nperiod 1 8:00\n1:00 B? three\nfinal 0-3",
  ].map(text => reader.read(text))
  expect rows(screens.after(sheets, ["\rg"]))
    == ["2026-11-01 Tides 0-0 0:00 at 0-0 0:00", "2026-11-03 Aces 3-0 0:00 at 0-0 8:00"]
}

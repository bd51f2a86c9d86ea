import random
import ./fixtures
import ./reader

test "a season has the team's own games, on whichever side of the sheet it was" {
  sheets = [
    fixtures.game("period 1 10:00\n9:00 A1 two\n8:00 A6 for A1\nperiod 2 5:00\n1:00 B1 three"),
    reader.read(
      "date 2026-11-02\nteam A Bakers\nteam B Tides\nperiod 1 8:00\n1:00 A? two\nfinal 2-0"
    ),
    reader.read(
      "date 2026-11-03\nteam A Bakers\nteam B SUNS\nperiod 1 8:00\n1:00 B? three\nfinal 0-3"
    ),
  ]
  suns = Season.new(sheets, TeamId.named("Suns"))
  expect total(suns.stints) == Tally { seconds: 23 * 60, scored: 5, conceded: 3 }
  expect suns.stints.map(stint => (stint.game_index, stint.period_index))
    == [(0, 0), (0, 0), (0, 1), (2, 0)]
}

test "a player who changes jerseys is still one player" {
  sheets = [
    reader.read(
      "date 2026-11-01\nteam A Suns\nA4 jun peña\nA10 Migs\nteam B Tides\nB1 Boy\nfinal 0-0"
    ),
    reader.read("date 2026-11-02\nteam A Tides\nteam B Suns\nB23 Jun PEÑA\nB4 Rey\nfinal 0-0"),
  ]
  players = Season.new(sheets, TeamId.named("Suns")).players
  expect players.map(member => "{member.jersey} {member.name}")
    == ["4 Rey", "10 Migs", "23 Jun PEÑA"]
}

test "a rate is the margin per 40 minutes, in tenths" {
  expect Tally { seconds: 600, scored: 20, conceded: 17 }.rate() == 120
  expect Tally { seconds: 420, scored: 0, conceded: 2 }.rate() == -114
  expect Tally { seconds: 0, scored: 1, conceded: 0 }.rate() is none
}

test "five new players after one substitution count for no five" {
  game = fixtures.game("""
    A9
    A10
    period 1 10:00
    starters A1 A2 A3 A4 A5
    8:00 A? for A?
    7:00 A6 two
    6:00 A7 two
    5:00 A8 two
    4:00 A9 two
    3:00 A10 two
    """)
  stints = Season.new([game], TeamId.named("Suns")).stints
  expect stints.map(stint => stint.stretch.lineup) == [:conflict(26), :conflict(26)]
}

const name_parts = ["?", "?", " ", "Jun", "."]

test "two jerseys are one player only if the rosters give both the same real name" (seed: u64) {
  var rng = random.new(seed), sheets = List<Sheet>(), expected = Set<Text>()
  for day in 1..=9 {
    jersey = rng.below(4)
    name = List.filled_by(rng.below(4), _ => name_parts[rng.below(name_parts.size)]).join("")
    is_real = name.contains("Jun") or name.contains(".")
    expected.add(if is_real { name.words().list().join(" ") } else { "#{jersey}" })
    roster = "team A Suns\nA{jersey} {name}\nteam B Tides"
    sheets.push(reader.read("date 2026-11-0{day}\n{roster}\nfinal 0-0"))
  }

  players = Season.new(sheets, TeamId.named("Suns")).players
  expect players.map(member => member.name).sorted() == expected.keys().sorted()
}

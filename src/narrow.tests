import ./fixtures
import ./sheet { TeamId }

const tip_off = "period 1 10:00, starters A1 A2 A3 A4 A5,"

// Describes each kept part of a game as its times, its lineup and its score.
fn parts(lines: Str, filter: Filter) -> List<Text> {
  sheets = [fixtures.game(lines.replace(",", "\n"))]
  kept_of(Season.new(sheets, TeamId.named("Suns")), sheets, filter).stints.map(stint => {
    times = "{sheet.clock_text(stint.stretch.start)}-{sheet.clock_text(stint.stretch.end)}"
    "{times} {fixtures.describe(stint.stretch.lineup)} {stint.tally.scored}-{stint.tally.conceded}"
  })
}

const last_five = Filter { window: :last_five }

test "a play at exactly 5:00 is in the last 5:00" {
  expect parts(tip_off + "5:01 A1 three, 5:00 A1 two", last_five) == ["5:00-0:00 12345 2-0"]
  expect parts(tip_off + "5:00 A1 two, 5:00 A6 for A1", last_five)
    == ["5:00-5:00 12345 2-0", "5:00-0:00 23456 0-0"]
}

test "a part with no time and no points isn't listed" {
  expect parts(tip_off + "5:00 A1 foul, 5:00 A6 for A1", last_five) == ["5:00-0:00 23456 0-0"]
}

test "a period that's shorter than the window is kept whole" {
  expect parts("period 1 3:00, 3:00 B1 two", last_five) == ["3:00-0:00 ? 0-2"]
}

test "the five are still inferred from the plays that are left out" {
  early = "period 1 10:00, 9:00 A1 two, 9:00 A2 foul, 8:00 A3 foul, 7:00 A4 foul, 6:00 A5 two"
  expect parts(early, last_five) == ["5:00-0:00 12345 0-0"]
}

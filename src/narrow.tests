import random
import ./fixtures
import ./reader
import ./replay
import ./sheet { TeamId }

const tip_off = "period 1 10:00, starters A1 A2 A3 A4 A5,"

// Describes each kept part of a game as its times, its lineup and its score.
fn parts(lines: Str, filter: Filter) -> List<Text> {
  sheets = [fixtures.game(lines.replace(",", "\n"))]
  kept_of(Season.new(sheets, TeamId.named("Suns")), sheets, filter).stints.map(stint => {
    times = "{sheet.clock_text(stint.stretch.start)}-{sheet.clock_text(stint.stretch.end)}"
    "{times} {fixtures.describe(stint.stretch.lineup)} {stint.tally.scored}-{stint.tally.conceded}"
  })
}

const last_five = Filter { window: :last_five }

test "a play at exactly 5:00 is in the last 5:00" {
  expect parts(tip_off + "5:01 A1 three, 5:00 A1 two", last_five) == ["5:00-0:00 12345 2-0"]
  expect parts(tip_off + "5:00 A1 two, 5:00 A6 for A1", last_five)
    == ["5:00-5:00 12345 2-0", "5:00-0:00 23456 0-0"]
}

test "a part with no time and no points isn't listed" {
  expect parts(tip_off + "5:00 A1 foul, 5:00 A6 for A1", last_five) == ["5:00-0:00 23456 0-0"]
}

test "a period that's shorter than the window is kept whole" {
  expect parts("period 1 3:00, 3:00 B1 two", last_five) == ["3:00-0:00 ? 0-2"]
}

test "the five are still inferred from the plays that are left out" {
  early = "period 1 10:00, 9:00 A1 two, 9:00 A2 foul, 8:00 A3 foul, 7:00 A4 foul, 6:00 A5 two"
  expect parts(early, last_five) == ["5:00-0:00 12345 0-0"]
}

const within_5 = Filter { gap: :within_5 }

test "ahead or behind, exactly 5 is within 5" {
  expect parts(tip_off + "9:00 A1 three, 8:00 A1 two, 7:00 A1 two", within_5)
    == ["10:00-7:00 12345 7-0"]
  expect parts(tip_off + "9:00 B1 three, 8:00 B1 two, 7:00 B1 two", within_5)
    == ["10:00-7:00 12345 0-7"]
}

test "the score runs on through play that's set aside or filtered out" {
  game = "period 1 10:00, 9:00 A1 three, 8:00 A1 three, period 2 10:00, starters A1 A2 A3 A4 A5, 4:00 B1 two"
  expect parts(game, Filter { ..within_5, period_numbers: Set.of([2]) }) == ["4:00-0:00 12345 0-0"]
}

test "a play that's left out ends a part, even if no second is" {
  expect parts(tip_off + "9:00 A1 three, 8:00 A1 three, 8:00 B1 two", within_5)
    == ["10:00-8:00 12345 6-0", "8:00-0:00 12345 0-0"]
}

test "a score that's only reached between free throws ends no part" {
  fouls = "7:00 B1 foul, 7:00 A1 technical, 7:00 A1 ft made, 7:00 B1 technical ft made"
  expect parts(tip_off + "9:00 A1 three, 8:00 A1 two," + fouls, within_5)
    == ["10:00-0:00 12345 6-1"]
}

test "a free throw is in its foul's part, whatever is left out between them" {
  foul = "7:00 B1 foul, 7:00 A1 ft made, 7:00 B6 for B1, 7:00 A1 ft made"
  expect parts(tip_off + "9:00 A1 three, 8:00 A1 two," + foul, within_5) == ["10:00-7:00 12345 7-0"]
}

test "cutting a season with no filter on changes nothing" (seed: u64) {
  var rng = random.new(seed)
  sheets = List.filled_by(2, at => reader.read(replay.draw_sheet(edit rng, at + 1)))
  whole = Season.new(sheets, TeamId.named("Suns"))
  expect kept_of(whole, sheets, Filter {}) == whole
}

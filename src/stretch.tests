import ./fixtures

const starters = "starters A1 A2 A3 A4 A5,"

// Describes each of a team's stretches as its times, its lineup and its score.
fn stretches(plays: Str, side: Side = :a) -> List<Text> {
  cut(fixtures.period(plays), side).map(stretch => {
    times = "{sheet.clock_text(stretch.start)}-{sheet.clock_text(stretch.end)}"
    score = "{stretch.points(side)}-{stretch.points(side.other())}"
    "{times} {fixtures.describe(stretch.lineup)} {score}"
  })
}

test "a period is cut at the team's own substitutions" {
  plays = starters + "9:00 A1 two, 8:00 B6 for B1, 7:00 B6 three, 6:00 A6 for A1, 1:00 A6 three"
  expect stretches(plays) == ["10:00-6:00 12345 2-3", "6:00-0:00 23456 3-0"]
  expect stretches(plays, :b) == ["10:00-8:00 1? 0-2", "8:00-0:00 6? 3-3"]
}

test "a period with no plays is one stretch that nobody is known for" {
  expect stretches("") == ["10:00-0:00 ? 0-0"]
}

test "free throws go to the five who were there at the foul, even if a substitute shoots" {
  expect stretches(starters + "6:00 B1 foul, 6:00 A1 ft made, 6:00 A6 for A1, 6:00 A6 ft made")
    == ["10:00-6:00 12345 2-0", "6:00-0:00 23456 0-0"]
}

test "a substitute isn't charged for the free throws of the foul that he came in after" {
  expect stretches(starters + "6:00 A1 foul, 6:00 A6 for A1, 6:00 B1 ft made, 6:00 B1 ft made")
    == ["10:00-6:00 12345 0-2", "6:00-0:00 23456 0-0"]
}

test "free throws for a foul in an unknown stretch stay with it" {
  expect stretches(
    starters
      + "8:00 A? for A1, 6:00 B1 foul, 6:00 A6 for A?, 6:00 A6 ft made, 5:00 A2 two,"
      + "4:00 A3 foul, 3:00 A4 foul, 2:00 A5 foul"
  ) == ["10:00-8:00 12345 0-0", "8:00-6:00 2345? 1-0", "6:00-0:00 23456 2-0"]
}

test "the order of the lines settles a basket at the time of a substitution" {
  expect stretches(starters + "6:00 A2 two, 6:00 A6 for A1, 6:00 A2 three")
    == ["10:00-6:00 12345 2-0", "6:00-0:00 23456 3-0"]
}

test "a lineup that lasts no time is kept only if there were points" {
  expect stretches(starters + "6:00 A6 for A1, 6:00 A7 for A2, 0:00 A8 for A3")
    == ["10:00-6:00 12345 0-0", "6:00-0:00 34567 0-0"]
  expect stretches(starters + "6:00 A6 for A1, 6:00 A6 foul, 6:00 A7 for A2, 6:00 B1 ft made")
    == ["10:00-6:00 12345 0-0", "6:00-6:00 23456 0-1", "6:00-0:00 34567 0-0"]
}

test "a five that did nothing still has its own time" {
  expect stretches(starters + "9:00 A6 for A1, 7:30 A7 for A2, 2:00 A1 for A6")
    == ["10:00-9:00 12345 0-0", "9:00-7:30 23456 0-0", "7:30-2:00 34567 0-0", "2:00-0:00 13457 0-0"]
}

const heading = "date 2026-11-07\nteam A Suns\nA4 Jun\nA5 Migs\nteam B Tides\nB4 Boy\nB9\n"

// Returns the mistake that's found in this text, after its line number if it has one.
fn mistake_in(text: Str) -> Text {
  _ = read(text) catch e {
    return if e.line is some(line) { "{line}: {e.message}" } else { e.message }
  }

  "no mistake"
}

test "a heading gives the date, the teams and their players" {
  game = read(heading)
  expect "{game.date}" == "2026-11-07" and game.number == 1
  expect game.a.name == "Suns" and game.b.name == "Tides"
  expect game.a.roster.map(member => "{member.jersey} {member.name}") == ["4 Jun", "5 Migs"]
  expect game.b.roster.map(member => "{member.jersey} {member.name}") == ["4 Boy", "9 #9"]
}

test "case, spacing, comments and Windows line endings don't matter" {
  game =
    read("# Finals\r\n\r\n DATE 2026-11-07 Game 2\r\nTeam b Barangay  #143\r\nteam A\tSuns\r\n")
  expect game.number == 2 and game.b.name == "Barangay #143" and game.a.id == TeamId.named("SUNS")
}

test "0 and 00 are different jerseys" {
  expect read(heading + "A0 Nilo\nA00 Rey").a.roster.size == 4
}

test "a mistake in the heading is reported with its line" {
  expect mistake_in("") == "there's no line such as \"date 2026-11-07\""
  expect mistake_in("date 2026-11-07\nteam A Suns") == "there's no \"team B\" line"
  expect mistake_in(each("date", "date 2026-02-30", "date 2026-11-07 2", "date 2026-11-07 game 0"))
    == "1: expected \"date 2026-11-07\", or \"date 2026-11-07 game 2\""
  expect mistake_in("team A Suns\nteam B SUNS") == "2: SUNS can't play against itself"
  expect mistake_in("A4 Jun") == "1: \"team A\" has to come before its players"
  expect mistake_in(heading + heading) == "8: the date is given twice, and a sheet holds one game"
  expect mistake_in(heading + "team A Moons") == "8: team A is given twice"
  expect mistake_in(heading + "A4 Rey") == "8: A4 is listed twice"
  expect mistake_in(heading + "A6 jun") == "8: two players on team A are named jun"
  expect mistake_in(heading + "Ñ6 Rey") == "8: a line can't begin with \"Ñ6\""
}

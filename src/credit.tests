import ./fixtures

fn moments(plays: Str) -> List<Int> {
  written = fixtures.period(plays).plays
  List.filled_by(written.size, at => moment_of(written, at) else -1)
}

test "free throws count at the foul, before and after a substitution" {
  expect moments("9:00 A1 two, 9:00 B1 foul, 9:00 A1 ft made, 9:00 A6 for A2, 9:00 A1 ft made")
    == [0, 1, 1, 3, 1]
}

test "a second foul at the same time takes the free throws that follow it" {
  expect moments("9:00 B1 foul, 9:00 A1 ft made, 9:00 A6 for A2, 9:00 B2 foul, 9:00 A6 ft made")
    == [0, 0, 2, 3, 3]
}

test "a foul by the shooter's own team doesn't take them" {
  expect moments("9:00 B1 foul, 9:00 A2 foul, 9:00 A1 ft made, 9:00 B3 ft made") == [0, 1, 0, 1]
}

test "a technical in between takes only its own free throw" {
  expect moments(
    "9:00 B1 foul, 9:00 A6 for A2, 9:00 B? technical, 9:00 A6 technical ft made, 9:00 A1 ft made"
  ) == [0, 1, 2, 2, 0]
}

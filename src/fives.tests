import ./fixtures
import ./sheet { TeamId }

test "the same five are one lineup, in whatever order they came in" {
  game = fixtures.game("""
    period 1 10:00
    starters A1 A2 A3 A4 A5
    9:00 A1 two
    8:00 A6 for A1
    7:00 B1 three
    1:00 A1 for A6
    0:30 A1 three
    period 2 10:00
    5:00 A1 two
    """)
  suns = Season.new([game], TeamId.named("Suns"))
  found = within(suns, Choice {})
  expect found.map(row => row.members.map(member => member.jersey).join("")) == ["23456", "12345"]
  expect found[1].tally == Tally { seconds: 180, scored: 5, conceded: 0 }
  expect found[1].choice().positions(suns.stints, :matching) == [0, 2]
  expect within(suns, found[0].choice()) == [found[0]]
}

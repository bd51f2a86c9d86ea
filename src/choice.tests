import ./fixtures { player }
import ./season { Season }
import ./sheet { TeamId }

// The stretches are 12345 (2-0), 23456 (3-2), 13456 (0-3), and then one with four known (2-0).
fn stints() -> List<Stint> {
  game = fixtures.game("""
    period 1 10:00
    starters A1 A2 A3 A4 A5
    9:00 A1 two
    8:00 A6 for A1
    7:00 A6 three
    6:00 B1 two
    5:00 A1 for A2
    4:00 B1 three
    1:00 A? for A3
    0:30 A1 two
    """)
  Season.new([game], TeamId.named("Suns")).stints
}

fn choose(on: [Int], off: [Int]) -> Choice {
  var choice = Choice {}
  for jersey in on { choice.set(player(jersey), :on) }
  for jersey in off { choice.set(player(jersey), :off) }
  choice
}

test "each choice narrows the season further" {
  expect choose([], []).positions(stints(), :matching) == [0, 1, 2]
  expect choose([6], []).positions(stints(), :matching) == [1, 2]
  expect choose([6], [2]).positions(stints(), :matching) == [2]
  expect choose([6], [2, 3]).positions(stints(), :matching) == []
  expect choose([1, 2, 3, 4, 5, 6], []).positions(stints(), :matching) == []
  expect choose([6], []).tally(stints(), :matching)
    == Tally { seconds: 420, scored: 3, conceded: 5 }
}

test "a stretch with four known players is set aside even for those four" {
  choice = choose([1], [])
  expect choice.positions(stints(), :set_aside) == [3]
  expect choice.tally(stints(), :set_aside) == Tally { seconds: 60, scored: 2, conceded: 0 }
}

test "a player's own pick doesn't hide how the others did without him" {
  var choice = choose([6], [])
  choice.set(player(1), each(none, Pick.on, Pick.off))
  expect choice.on_and_off(stints(), player(1)) == OnOff {
    on: Tally { seconds: 240, scored: 0, conceded: 3 },
    off: Tally { seconds: 180, scored: 3, conceded: 2 },
  }
}

test "a player who never played is off for all of the known play" {
  split = Choice {}.on_and_off(stints(), player(8))
  expect split.on == Tally {} and split.off == Tally { seconds: 540, scored: 5, conceded: 5 }
}

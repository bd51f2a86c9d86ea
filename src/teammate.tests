import ./choice { OnOff, Pick }
import ./fixtures
import ./sheet { Member }

fn row(minutes: Int, margin: Int, pick: Pick? = none) -> PlayerRow {
  on = Tally { seconds: minutes * 60, scored: 50 + margin, conceded: 50 }
  split = OnOff { on, off: Tally {} }
  member = Member { player: fixtures.player(1), jersey: "1", name: "#1" }
  PlayerRow { member, pick, within: split, overall: split }
}

test "the best rate wins, and not the largest margin" {
  expect best([row(40, 10), row(10, 5), row(20, -3)]) == 1
  expect best([row(10, -5), row(40, -10)]) == 1
}

test "a lucky minute only wins if nobody has five" {
  expect best([row(1, 3), row(5, -2)]) == 1
  expect best([row(4, 3), row(1, 3)]) == 1
}

test "a tie goes to the longer time, and then to the first in the list" {
  expect best([row(10, 2), row(20, 4), row(20, 4)]) == 1
}

test "nobody is suggested who is already chosen, or who had no time with the combination" {
  expect best([]) is none
  expect best([row(10, 9, :on), row(10, 9, :off), row(0, 2)]) is none
}

// Plays out games in which the true lineups are known, writes their sheets, and compares the
// report with what really happened.
import ./fixtures
import ./sheet { TeamId }

type Slot = Int where 0 <= it < 5
type Seat = Int where 0 <= it < 3
type Wait = Int where 0 <= it <= 40

type Event =
  | pass(Wait)
  | we_score(Slot)
  | they_score
  | swap(Slot, Seat)
  | they_foul(Slot, swaps: List<(Slot, Seat)>)
  | we_foul(Slot, swaps: List<(Slot, Seat)>)
  | next_period(Slot, Seat)

// `history` has the five who were on the court for each second and each point.
type Game {
  text: Text = "",
  periods: Int = 0,
  clock: Int = 0,
  court: List<Int> = [1, 2, 3, 4, 5],
  bench: List<Int> = [6, 7, 8],
  history: List<(List<Int>, Tally)> = [],
}

fn Game.write(edit self, play: Str) {
  @text.add("{@clock / 60}:{(@clock % 60).zero_pad(2)} {play}\n")
}

fn Game.count(edit self, tally: Tally) { @history.push((@court, tally)) }

fn Game.pass(edit self, seconds: Int) {
  @count(Tally { seconds })
  @clock -= seconds
}

fn Game.substitute(edit self, slot: Slot, seat: Seat) {
  @write("A{@bench[seat]} for A{@court[slot]}")
  swap(edit @court[slot], edit @bench[seat])
}

fn Game.start_period(edit self, lists_starters: Bool) {
  @pass(@clock)
  @periods += 1
  @clock = 600
  @text.add("period {@periods} 10:00\n")
  if lists_starters {
    @text.add("starters {@court.map(jersey => "A{jersey}").join(" ")}\n")
  }
}

fn play_out(events: [Event], lists_starters: Bool) -> Game {
  var game = Game {}
  game.start_period(lists_starters)
  for event in events {
    match event {
      :pass(seconds) => game.pass(min(seconds, game.clock))
      :we_score(slot) => {
        game.write("A{game.court[slot]} two")
        game.count(Tally { scored: 2 })
      }
      :they_score => {
        game.write("B1 three")
        game.count(Tally { conceded: 3 })
      }
      :swap(slot, seat) => game.substitute(slot, seat)
      :they_foul(shooter, swaps) => {
        game.write("B2 foul")
        game.count(Tally { scored: 1 })
        game.write("A{game.court[shooter]} ft missed")
        for (slot, seat) in swaps.first_items(2) { game.substitute(slot, seat) }
        game.write("A{game.court[shooter]} ft made")
      }
      :we_foul(fouler, swaps) => {
        game.write("A{game.court[fouler]} foul")
        game.count(Tally { conceded: 1 })
        for (slot, seat) in swaps.first_items(2) { game.substitute(slot, seat) }
        game.write("B3 ft made")
      }
      :next_period(slot, seat) => {
        game.pass(game.clock)
        swap(edit game.court[slot], edit game.bench[seat])  // Nobody writes this one down.
        game.start_period(lists_starters)
      }
    }
  }

  game.pass(game.clock)
  game
}

fn Game.truth(self, on: [Int], off: [Int]) -> Tally {
  var sum = Tally {}
  for (court, tally) in @history {
    if on.all(jersey => court.has(jersey)) and not off.any(jersey => court.has(jersey)) {
      sum = plus(sum, tally)
    }
  }

  sum
}

fn plus(a: Tally, b: Tally) -> Tally {
  Tally {
    seconds: a.seconds + b.seconds,
    scored: a.scored + b.scored,
    conceded: a.conceded + b.conceded,
  }
}

fn Game.report(self, choice: Choice) -> Report {
  Report.new(Season.new([fixtures.game(@text)], TeamId.named("Suns")), choice)
}

test "with the starters listed, every number is the true one" (events: List<Event>) {
  game = play_out(events.first_items(60), lists_starters: true)
  var choice = Choice {}
  choice.set(fixtures.player(1), :on)
  choice.set(fixtures.player(2), :off)
  report = game.report(choice)
  expect report.set_aside == Tally {} and report.total == game.truth([], [])
  expect report.matching == game.truth([1], [2])
  expect plus(report.matching, report.other) == report.total
  for jersey in 3..=8 {
    row = report.rows[jersey - 1]
    expect row.within
      == OnOff { on: game.truth([1, jersey], [2]), off: game.truth([1], [2, jersey]) }
    expect row.overall == OnOff { on: game.truth([jersey], []), off: game.truth([], [jersey]) }
  }
}

test "without them, nobody gets more than is true, and the rest is unknown" (events: List<Event>) {
  game = play_out(events.first_items(60), lists_starters: false)
  report = game.report(Choice {})
  for jersey in 1..=8 {
    found = report.rows[jersey - 1].overall
    expect is_at_most(found.on, game.truth([jersey], []))
    expect is_at_most(found.off, game.truth([], [jersey]))
    expect plus(plus(found.on, found.off), report.set_aside) == game.truth([], [])
  }
}

fn is_at_most(part: Tally, whole: Tally) -> Bool {
  part.seconds <= whole.seconds and part.scored <= whole.scored and part.conceded <= whole.conceded
}

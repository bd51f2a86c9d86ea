import ./fixtures
import ./sheet { Action }

// Describes team A's lineup at each moment, leaving out repeats.
fn lineups(plays: Str) -> List<Text> {
  var described = reconstruct(fixtures.period(plays).plays, :a).map(fixtures.describe)
  described.dedup()
  described
}

const starters = "starters A1 A2 A3 A4 A5,"

test "starters are inferred from baskets, fouls, free throws and going out" {
  expect lineups(
    "9:00 A1 two, 8:00 A2 foul, 7:00 A6 for A3, 6:00 B1 foul, 6:00 A4 ft missed, 0:01 A5 three"
  ) == ["12345", "12456"]
}

test "a player who leaves and comes back was a starter" {
  expect lineups("starters A1 A2 A3 A4, 7:00 A6 for A5, 3:00 A5 for A1")
    == ["12345", "12346", "23456"]
}

test "a player who never shows on the sheet stays unknown" {
  expect lineups("") == ["?"]
  expect lineups("starters A1 A2 A3 A4, 7:00 A6 for A4, 6:00 B5 two, 5:00 A? two")
    == ["1234?", "1236?"]
}

test "a technical foul doesn't put a player on the court" {
  expect lineups(starters + "5:00 A8 technical") == ["12345"]
}

test "an unnamed substitute is identified by what he does next" {
  expect lineups(starters + "7:00 A? for A5") == ["12345", "1234?"]
  expect lineups(starters + "7:00 A? for A5, 1:00 A7 foul") == ["12345", "12347"]
}

test "when nobody wrote who left, the others are unknown until a line shows they stayed" {
  expect lineups(starters + "7:00 A6 for A?, 6:00 A1 two") == ["12345", "16?"]
}

test "starters are inferred from what they do after an unnamed substitute is identified" {
  // A6 had gone out, so he's the one who came in at 8:00, and the other three were there all along.
  expect lineups(
    "9:00 A7 for A6, 8:00 A? for A5, 7:00 A6 two, 6:00 A1 two, 5:00 A2 two, 4:00 A3 two"
  ) == ["12356", "12357", "12367"]
}

test "a player who comes back in was the one who left, so the others stayed" {
  expect lineups(starters + "8:00 A6 for A?, 5:00 A1 for A6") == ["12345", "23456", "12345"]
}

test "a conflict names the first line that can't be true" {
  line = each("5:00 A6 two", "5:00 A1 for A2", "5:00 A7 for A6")
  expect lineups(starters + "6:00 A1 two, {line}, 4:00 A8 two") == ["conflict at 23"]
  expect lineups("9:00 A2 for A1, 8:00 A1 two") == ["conflict at 22"]
}

test "one unnamed substitution can't bring in a second new player" {
  expect lineups(starters + "8:00 A? for A?, 7:00 A6 two, 6:00 A7 two") == ["conflict at 24"]
  expect lineups(starters + "8:00 A6 for A?, 7:00 A7 two") == ["conflict at 23"]
}

test "one unnamed substitution can't send a second player to the bench" {
  expect lineups(starters + "8:00 A6 for A?, 7:00 A1 for A6, 6:00 A2 for A3") == ["conflict at 24"]
}

test "a player who went out needs a substitution to come back" {
  expect lineups("9:00 A6 for A1, 8:00 A7 for A?, 7:00 A1 two") == ["conflict at 23"]
  expect lineups("9:00 A6 for A1, 8:00 A? for A?, 7:00 A1 two") == ["1?", "6?", "1?"]
}

test "a substitution changes the five, and a second can change it back" {
  all_five = "5:00 A1 two, 4:00 A2 two, 3:00 A3 two, 2:00 A4 two, 1:00 A5 two"
  expect lineups(starters + "8:00 A? for A?," + all_five) == ["conflict at 27"]
  expect lineups(starters + "8:00 A? for A?, 7:00 A? for A?," + all_five) == ["12345", "?", "12345"]
}

// The model tries every five out of twelve players. Plays only name the first seven, so the others
// stand for players that the sheet never shows, and there are enough of them to fill the court.
type Jersey = Int where 1 <= it <= 7
type Step = acts(Jersey) | replaces(Jersey, Jersey)

fn on_court(court: u16, jersey: Int) -> Bool { ((court >> (jersey - 1)) & 1) == 1 }

// Returns the court at each moment, or none if the steps are impossible from this start.
fn play_out(start: u16, steps: [Step]) -> List<u16>? {
  var courts: List<u16> = [start], court = start
  for step in steps {
    match step {
      :acts(jersey) => if not on_court(court, jersey) { return none }
      :replaces(came, went) => {
        if on_court(court, came) or not on_court(court, went) { return none }
        court = court ^ (u16(1) << (came - 1)) ^ (u16(1) << (went - 1))
      }
    }

    courts.push(court)
  }

  courts
}

fn histories(steps: [Step]) -> List<List<u16>> {
  List
    .filled_by(4096, bits => u16(bits))
    .filter(start => start.count_ones() == 5)
    .filter_map(start => play_out(start, steps))
}

fn as_play(line: Int, step: Step) -> Play {
  (jersey, action) = match step {
    :acts(actor) => (actor, Action.two)
    :replaces(came, went) => (came, Action.substitution(fixtures.player(went)))
  }

  Play { line, clock: 0, side: :a, player: fixtures.player(jersey), action }
}

test "it finds just the players who are there in every history that fits" (drawn: List<Step>) {
  expect_same_as_model(drawn)
}

test "six players can take turns beside four that the sheet never shows" {
  turns: List<(Jersey, Jersey)> = [(3, 6), (4, 3), (7, 4), (5, 7), (1, 5), (2, 1)]
  expect_same_as_model(turns.map(((came, went)) => Step.replaces(came, went)))
}

fn expect_same_as_model(drawn: [Step]) {
  // Most random steps are impossible, so each is checked as a conflict and then left out.
  var steps = List<Step>(), plays = List<Play>()
  for step in drawn.first_items(25) {
    steps.push(step)
    plays.push(as_play(steps.size, step))
    if histories(steps).is_empty() {
      expect reconstruct(plays, :a).all(lineup => lineup == :conflict(steps.size))
      _ = (steps.pop(), plays.pop())
    }
  }

  possible = histories(steps)
  for at, lineup in reconstruct(plays, :a) {
    var certain = Set<Player>()
    for jersey in 1..=7 {
      if possible.all(courts => on_court(courts[at], jersey)) {
        certain.add(fixtures.player(jersey))
      }
    }

    expect lineup == if certain.size == 5 { :five(certain) } else { :partial(certain) }
  }
}

// Which of a season's play the coach wants to look at.
import ./sheet { Seconds }

// The end of each period, from when the clock shows `start`. No period is longer than 99:59.
pub table Window | start: Seconds {
  whole          | 99 * 60 + 59
  last_five      | 5 * 60
  last_two       | 2 * 60
}

// How far apart the teams may be.
pub table Gap | points: Int? {
  any_score   | none
  within_15   | 15
  within_10   | 10
  within_5    | 5
}

// `left_out` has the positions among the sheets of some of the team's games. `periods` has the
// numbers that the sheets give, which start at 1.
pub data Filter {
  left_out: Set<Size> = Set(),
  periods: Set<Int> = Set(),
  window: Window = :whole,
  gap: Gap = :any_score,
}

pub fn Filter.is_on(self) -> Bool { self != Filter {} }

pub fn Filter.keeps_game(self, game: Size) -> Bool { not @left_out.has(game) }

// `period` is a position in its game.
pub fn Filter.keeps_period(self, period: Size) -> Bool {
  @periods.is_empty() or @periods.has(period + 1)
}

// `lead` is how far either team is ahead, and is negative if it's behind.
pub fn Filter.keeps_lead(self, lead: Int) -> Bool {
  points = @gap.points else return true
  -points <= lead <= points
}

// Leaves out a game, or keeps it again.
pub fn Filter.toggling_game(take self, game: Size) -> Filter {
  if not @left_out.swap_remove(game) { @left_out.add(game) }
  self
}

// Chooses a period, or takes it back.
pub fn Filter.toggling_period(take self, number: Int) -> Filter {
  if not @periods.swap_remove(number) { @periods.add(number) }
  self
}

pub fn Filter.stepping_window(self) -> Filter {
  Filter { ..self, window: Window.all[(Int(@window) + 1) % Window.all.size] }
}

pub fn Filter.stepping_gap(self) -> Filter {
  Filter { ..self, gap: Gap.all[(Int(@gap) + 1) % Gap.all.size] }
}

// Names the filters that are on, as in "2 of 3 games · periods 3, 4 · last 5:00 · within 10".
// `games` is how many the team played.
pub fn Filter.describe(self, games: Int) -> Text {
  var names = List<Text>()
  if not @left_out.is_empty() {
    names.push("{(games - @left_out.size).with_commas()} of {games.with_noun("game", "games")}")
  }

  if not @periods.is_empty() {
    numbers = @periods.keys().sorted().map(number => "{number}").join(", ")
    names.push(if @periods.size == 1 { "period {numbers}" } else { "periods {numbers}" })
  }

  if @window is not :whole { names.push("last {sheet.clock_text(@window.start)}") }
  if @gap.points is some(points) { names.push("within {points}") }
  names.join(" · ")
}

// Which of a season's play the coach wants to look at.
import ./sheet { GameIndex, Seconds }

// The end of each period, from when the clock shows `start`. No period is longer than 99:59.
pub table Window | start: Seconds {
  whole          | 99 * 60 + 59
  last_five      | 5 * 60
  last_two       | 2 * 60
}

// How far apart the teams may be.
pub table Gap | points: Int? {
  any_score   | none
  within_15   | 15
  within_10   | 10
  within_5    | 5
}

// `left_out` has some of the team's games. Periods are numbered as on the sheets, from 1.
pub data Filter {
  left_out: Set<GameIndex> = Set(),
  period_numbers: Set<Int> = Set(),
  window: Window = :whole,
  gap: Gap = :any_score,
}

pub fn Filter.is_on(self) -> Bool { self != Filter {} }

pub fn Filter.keeps_game(self, game_index: GameIndex) -> Bool { not @left_out.has(game_index) }

pub fn Filter.keeps_period(self, number: Int) -> Bool {
  @period_numbers.is_empty() or @period_numbers.has(number)
}

// `lead` is how far either team is ahead, and is negative if it's behind.
pub fn Filter.keeps_lead(self, lead: Int) -> Bool {
  points = @gap.points else return true
  -points <= lead <= points
}

// Leaves out a game, or keeps it again.
pub fn Filter.toggling_game(take self, game_index: GameIndex) -> Filter {
  if not @left_out.swap_remove(game_index) { @left_out.add(game_index) }
  self
}

// Chooses a period, or takes it back.
pub fn Filter.toggling_period(take self, number: Int) -> Filter {
  if not @period_numbers.swap_remove(number) { @period_numbers.add(number) }
  self
}

pub fn Filter.stepping_window(self) -> Filter {
  Filter { ..self, window: Window.all[(Int(@window) + 1) % Window.all.size] }
}

pub fn Filter.stepping_gap(self) -> Filter {
  Filter { ..self, gap: Gap.all[(Int(@gap) + 1) % Gap.all.size] }
}

// Names the filters that are on, as in "2 of 3 games · periods 3, 4 · last 5:00 · within 10".
// `games` is how many the team played.
pub fn Filter.describe(self, games: Int) -> Text {
  var names = List<Text>()
  if not @left_out.is_empty() {
    names.push("{(games - @left_out.size).with_commas()} of {games.with_noun("game", "games")}")
  }

  if not @period_numbers.is_empty() {
    numbers = @period_numbers.keys().sorted().map(number => "{number}").join(", ")
    names.push(if @period_numbers.size == 1 { "period {numbers}" } else { "periods {numbers}" })
  }

  if @window is not :whole { names.push("last {sheet.clock_text(@window.start)}") }
  if @gap.points is some(points) { names.push("within {points}") }
  names.join(" · ")
}

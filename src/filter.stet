// Which of a season's play the coach wants to look at.

// `periods` has the numbers that the sheets give, which start at 1.
pub data Filter { periods: Set<Int> = Set() }

pub fn Filter.is_on(self) -> Bool { self != Filter {} }

// `period` is a position in its game.
pub fn Filter.keeps_period(self, period: Size) -> Bool {
  @periods.is_empty() or @periods.has(period + 1)
}

// Chooses a period, or takes it back.
pub fn Filter.toggling_period(take self, number: Int) -> Filter {
  if not @periods.swap_remove(number) { @periods.add(number) }
  self
}

// Names the filters that are on, as in "periods 3, 4".
pub fn Filter.describe(self) -> Text {
  numbers = @periods.keys().sorted().map(number => "{number}")
  "{if numbers.size == 1 { "period" } else { "periods" }} {numbers.join(", ")}"
}

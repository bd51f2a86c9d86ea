// How freely a page may spend its rows. A filter takes up two more, so while one is on, the page
// saves rows elsewhere, and six players still fit on a screen of 80 by 24.
import extra/term_ui as ui
import ./filter { Filter }

// `names_height` is for a paragraph that names players, and so can be any length.
pub table Spacing | names_height: ui.Length | has_line_above_players: Bool {
  roomy           | :auto                   | true
  tight           | :at_most(2)             | false
}

pub fn Spacing.under(filter: Filter) -> Spacing {
  if filter.is_on() { :tight } else { :roomy }
}

// What the coach is looking at. This module knows nothing about how it's drawn.
import ./league { Entry }
import ./sheet { Sheet }

pub type App { pub readonly teams: List<Entry>, pub team_row: Size = 0 }

pub fn App.new(sheets: [Sheet]) -> App { App { teams: league.teams(sheets) } }

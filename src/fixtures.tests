// Short ways to write the games that tests need.
import ./court { Lineup }
import ./reader
import ./sheet { Period, Player, Sheet }

// The Suns are team A and the Tides are team B. Each has jerseys 1 to 8, named "#1" to "#8".
pub fn sheet_text(body: Str, day: Int = 1) -> Text {
  var text = "date 2026-11-{day.zero_pad(2)}\nteam A Suns\nteam B Tides\n"
  for jersey in 1..=8 { text.add("A{jersey}\nB{jersey}\n") }
  with_final(text + body)
}

// Ends a sheet with the score that its plays add up to.
pub fn with_final(text: Str) -> Text {
  "{text}\nfinal {points_in(text, "A")}-{points_in(text, "B")}\n"
}

fn points_in(text: Str, letter: Str) -> Int {
  text.lines().sum(line => match line.words().list() {
    [_, tag, ..] if not tag.starts_with(letter) => 0
    [_, _, "two"] => 2
    [_, _, "three"] => 3
    [_, _, "ft", "made"] | [_, _, "technical", "ft", "made"] => 1
    else => 0
  })
}

pub fn game(body: Str, day: Int = 1) -> Sheet {
  reader.read(sheet_text(body, day)) catch e { panic("{e.message}") }
}

// A ten-minute period, whose plays are separated by commas. The first is on line 21.
pub fn period(plays: Str) -> Period {
  game("period 1 10:00\n" + plays.replace(",", "\n")).periods[0]
}

pub fn player(jersey: Int) -> Player { Player.named("#{jersey}") }

// Gives the known jerseys, as in "12345", with a "?" if there are fewer than five.
pub fn describe(lineup: Lineup) -> Text {
  match lineup {
    :five(players) => jerseys(players)
    :partial(players) => jerseys(players) + "?"
    :conflict(line) => "conflict at {line}"
  }
}

pub fn jerseys(players: Set<Player>) -> Text {
  players.map(each => each.key.replace("#", "")).sorted().join("")
}

// A season that's small enough to work out by hand. Only its first period has five known players.
pub const two_games: List<Text> = [opener, rematch]

const opener = """
  date 2026-11-07
  team A Suns
  A4 Jun Reyes
  A5 Migs Santos
  A7 Paolo Cruz
  A10 Nilo Peña
  A11 Rey Garcia
  A23 Totoy Lim
  team B Tides
  B8 Boy Ramos

  period 1 10:00
  starters A4 A5 A7 A10
  9:00 A4 two
  6:00 B8 foul
  6:00 A23 for A11
  6:00 A4 ft made
  5:00 B8 three
  2:00 A23 two

  period 2 10:00
  7:00 A5 three
  1:00 B8 two
  final 8-5
  """

const rematch = """
  date 2026-11-14
  team A Bakers
  team B Suns
  B4 Jun Reyes
  B5 Migs Santos

  period 1 8:00
  4:00 B5 for B4
  3:00 B4 two
  final 0-2
  """

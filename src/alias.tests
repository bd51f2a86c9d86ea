// The warning on the page of players, when one player may be listed under two names.
import random
import system { FakeDisk }
import unix { FileInfo }
import ./desk { copy_samples, correct, down, escape, screen_after, start, write_sheets }

with Fs, Disk, FileInfo = FakeDisk.new()

// Returns the jersey and the name on each row that's marked.
fn marked(lines: [Text]) -> List<Text> {
  lines.filter_map(line => {
    (before, after) = line.cut_text(" * ")
    name = (try after).words().filter(word => word[0].is_letter() or word[0] == '#').join(" ")
    "{try before.words().last()} {name}"
  })
}

// Returns the warning about the selected player, which is between the list and his season's sums.
fn warning(lines: [Text]) -> Text? {
  first = try lines.find_where(line => line.starts_with("* "))
  lines[first..try lines.find_where(line => line.contains(" For: "))].join(" ")
}

fn has_row(lines: [Text], start: Str) -> Bool { lines.any(line => line.starts_with(start)) }

test "remarks leave the season as it was, with nobody marked" {
  copy_samples()
  correct("2026-11-07", "team A Sampaloc Suns", "team A Sampaloc Suns #home")
  correct("2026-11-07", "A4 Jun Reyes", "A4 Jun Reyes # captain")
  lines = screen_after("\r")
  expect lines[0] == "Five on the Floor › Sampaloc Suns › 3 games"
  expect has_row(lines, "best 4 Jun Reyes 67:52 135-83")
  expect marked(lines).is_empty() and warning(lines) is none
}

test "two spellings under one jersey are marked, and each names the other" {
  copy_samples()
  correct("2026-11-07", "A0 Nilo Peña", "A0 Nilo Pena")
  lines = screen_after("\r")
  expect marked(lines) == ["0 Nilo Pena", "0 Nilo Peña"]
  expect has_row(lines, "0 * Nilo Pena 37:14 68-55") and has_row(lines, "0 * Nilo Peña 33:48 56-40")
  expect warning(lines)
    == "* May be the same player as Nilo Peña, who first wore jersey 0 on 2026-11-14."
  expect warning(screen_after("\r{down}"))
    == "* May be the same player as Nilo Pena, who first wore jersey 0 on 2026-11-07."
  expect warning(screen_after("\r{down}{down}")) is none
}

test "nobody is marked once a sheet lists both" {
  copy_samples()
  correct("2026-11-07", "A0 Nilo Peña", "A0 Nilo Pena")
  correct("2026-11-21", "B0 Nilo Peña", "B0 Nilo Peña\nB99 Nilo Pena")
  lines = screen_after("\r")
  expect has_row(lines, "99 Nilo Pena 37:14 68-55")
  expect marked(lines).is_empty() and warning(lines) is none
}

test "a player with no name is marked too, even when he's the best to add or is chosen" {
  copy_samples()
  correct("2026-11-07", "A4 Jun Reyes", "A4 # name smudged")
  lines = screen_after("\r")
  expect marked(lines) == ["4 #4", "4 Jun Reyes"]
  expect has_row(lines, "Best to add: #4,") and has_row(lines, "best 4 * #4 22:58 47-27")
  expect has_row(lines, "4 * Jun Reyes 44:54 88-56")

  chosen = screen_after("\r{down}o{down}f")
  expect has_row(chosen, "ON 4 * #4 ") and has_row(chosen, "OFF 4 * Jun Reyes ")
  expect warning(chosen) == "* May be the same player as #4, who first wore jersey 4 on 2026-11-07."
}

test "two players whose names are just question marks are known by their jerseys" {
  copy_samples()
  correct("2026-11-07", "A21 Kiko dela Rosa", "A21 ?")
  correct("2026-11-14", "B23 Benjie Ocampo", "B23 ??")
  lines = screen_after("\r{down.repeat(7)}")
  expect start("").app.season.players.size == 11
  expect has_row(lines, "21 * #21 0:11 0-0 ")
  expect warning(lines)
    == "* May be the same player as Kiko dela Rosa, who first wore jersey 21 on 2026-11-14."

  last = screen_after("\r{down.repeat(10)}")
  expect has_row(last, "23 * #23 10:22 13-16 ")
  expect marked(last).sorted() == ["21 #21", "21 Kiko dela Rosa", "23 #23", "23 Benjie Ocampo"]
}

test "any other name with a question mark is a name" {
  copy_samples()
  correct("2026-11-07", "A21 Kiko dela Rosa", "A21 Kiko?")
  expect has_row(screen_after("\r{down.repeat(7)}"), "21 * Kiko? 0:11 0-0 ")
}

test "another player counts once, however many jerseys they shared" {
  rosters = ["A10 Ben\nA4 Caloy", "A4 Ben", "A4 Ana", "A10 Ana"]
  write_sheets(List.filled_by(rosters.size, at => {
    "date 2026-11-0{at + 1}\nteam A Suns\n{rosters[at]}\nteam B Tides\nfinal 0-0"
  }))

  // Ben and Caloy have the same first game, so the lower jersey is named.
  expect warning(screen_after("\r{down}{down}"))
    == "* May be the same player as Caloy, who first wore jersey 4 on 2026-11-01, or as 1 more."
  expect warning(screen_after("\r"))
    == "* May be the same player as Ana, who first wore jersey 4 on 2026-11-03."
}

test "at 80 by 24, long names and a long list hide neither the warning nor its row" {
  long = "Jose Protasio Rizal Mercado y Alonso Realonda"
  reserves = List.filled_by(15, at => "B{at + 30} Reserve {at}\n").join("")
  copy_samples()
  correct("2026-11-07", "A0 Nilo Peña", "A0 Nilo Peña\nA99 {long} Jr.")
  correct("2026-11-14", "B0 Nilo Peña", "B0 Nilo Peña\n{reserves}B99 {long}")
  correct("2026-11-21", "B0 Nilo Peña", "B0 Nilo Peña\nB99 Pepe")
  lines = screen_after("\r{down.repeat(26)}")
  expect has_row(lines, "99 * Pepe ") and has_row(lines, "99 * Jose Protasio")
  expect warning(lines)
    == "* May be the same player as {long} Jr., who first wore jersey 99 on 2026-11-07, or as 1 more."
  expect has_row(lines, "Pepe For: ") and lines[lines.size - 1].ends_with("q quit")
}

const names = ["Ana", "Ben", "Caloy", "Dodong", "Erap", "Fe"]
const jerseys = ["0", "00", "4", "10"]  // These are in order.

// Who wore each of the jerseys, if anyone did.
type Roster = List<Text?>

fn draw_roster(edit rng: random.Rng) -> Roster {
  var drawn = names.map(name => "{name}")
  rng.shuffle(edit drawn)
  List.filled_by(jerseys.size, at => if rng.below(2) == 0 { drawn[at] } else { none })
}

fn team_text(letter: Str, name: Str, roster: Roster) -> Text {
  var text = "team {letter} {name}\n"
  for at, wearer in reverse roster {
    if wearer is some(player) { text.add("{letter}{jerseys[at]} {player}\n") }
  }

  text
}

// Two players may be one if they wore the same jersey, and no sheet lists both. This works out the
// warning from that rule, by trying every game and jersey in order.
fn true_warning(name: Text, games: [(Text, Roster)]) -> Text? {
  var others = Map<Text, Text>()
  for (date, roster) in games {
    for at, wearer in roster {
      other = wearer else continue
      if not games.any(game => game.1[at] == name) { continue }
      if games.any(game => game.1.has(name) and game.1.has(other)) { continue }
      _ = others.get_or_insert(other, "{other}, who first wore jersey {jerseys[at]} on {date}")
    }
  }

  more = if others.size > 1 { ", or as {others.size - 1} more" } else { "" }
  "* May be the same player as {try others.values().first()}{more}."
}

test "each team's players are marked and warned of just as the rule says" (seed: u64) {
  var rng = random.new(seed), teams = ["Bakers", "Suns", "Tides"]
  var sheets = List<Text>(), games = Map<Text, List<(Text, Roster)>>()
  for at in 0..1 + rng.below(9) {
    date = "2026-11-0{at / 2 + 1}" + if at % 2 == 1 { " game 2" } else { "" }
    rng.shuffle(edit teams)
    var text = "date {date}\n"
    for position, letter in ["A", "B"] {
      roster = draw_roster(edit rng)
      text.add(team_text(letter, teams[position], roster))
      games.get_or_insert(teams[position], []).push((date, roster))
    }

    sheets.push(text + "final 0-0")
  }

  write_sheets(sheets)
  var coach = start("")
  for team in copy coach.app.teams {
    played = games[team.name]
    var lines = coach.press("\r")
    members = copy coach.app.season.players
    doubtful = members.filter(member => true_warning(member.name, played) is not none)
    for member in members {
      expect marked(lines) == doubtful.map(each => "{each.jersey} {each.name}")
      expect warning(lines) == true_warning(member.name, played)
      lines = coach.press(["", "o", "f"][rng.below(3)] + down)
    }

    _ = coach.press(escape + down)
  }
}

// Compares r with quitting, starting afresh and making the same choices again by their names.
import io
import random
import system { FakeDisk }
import unix { FileControl, FileInfo }
import ./desk { Desk, down, escape }

with Fs, Disk, FileInfo, FileControl = FakeDisk.new()

const samples = embed "../samples/"
const home = "\x1b[H"
const height = 120  // No list has to scroll.

// Fills the folder with some of five games, in which a few names may be misspelled.
fn write_league(edit rng: random.Rng) {
  io.remove_tree("season")
  io.make_folders("season")
  certain = rng.below(5)
  for day in 0..5 {
    if day != certain and rng.below(3) == 0 { continue }
    (name, bytes) = samples[day % 3]
    var text = bytes.utf8_lossy().replace(name.trim_suffix(".txt"), "2026-12-0{day + 1}")
    for word in ["Peña", "Reyes", "Garcia", "Ramos", "Tides"] {
      if rng.below(6) == 0 { text = text.replace(word, "{word}z") }
    }

    io.save("season/{rng.below(10)}{day}.txt", text)
  }
}

// Names each row of a list of teams, players or games.
fn names(coach: Desk) -> List<Text> {
  app = coach.app
  match app.screen.page {
    :teams => app.teams.map(team => team.name)
    :games(rows) => rows.map(row => {
      game = app.sheets[row.game_index]
      "{game.date} {game.a.name} {game.b.name}"
    })
    else => app.report.rows.map(row => row.member.name)
  }
}

// Selects the row with this name, and types the keys. Returns false if there's none.
fn press_on(edit coach: Desk, name: Text, keys: Str) -> Bool {
  row = names(coach).find(name) else return false
  _ = coach.press(home + down.repeat(row) + keys)
  true
}

// A selected row. It has no name in a list of lineups or stretches.
type Spot { row: Size, name: Text? }

fn select_any(edit coach: Desk, edit rng: random.Rng) -> Spot {
  _ = coach.press(home + down.repeat(rng.below(if coach.app.can_go_back() { 9 } else { 3 })))
  row = coach.app.screen.row
  is_named = coach.app.screen.page is :teams | :players | :games(_)
  Spot { row, name: if is_named { names(coach)[row] } else { none } }
}

// Returns whether the row was found by its name.
fn select_again(edit coach: Desk, spot: Spot) -> Bool {
  if spot.name is some(name) and press_on(edit coach, name, "") { return true }
  _ = coach.press(home + down.repeat(spot.row))
  false
}

// What a page shows, and which row is selected.
type Sight { lines: List<Text>, row: Size }

fn sight(edit coach: Desk) -> Sight { Sight { lines: coach.press("z"), row: coach.app.screen.row } }

type Choices { picks: List<(Text, Text)>, filters: Text, left_out: List<Text> }

fn draw_choices(edit coach: Desk, edit rng: random.Rng) -> Choices {
  picks =
    names(coach).filter(_ => rng.below(6) == 0).map(name => (name, "{["o", "f"][rng.below(2)]}"))
  filters = ["1", "3", "4", "t", "m"].filter(_ => rng.below(4) == 0).join("")
  _ = coach.press("g")
  left_out = names(coach).filter(_ => rng.below(4) == 0)
  _ = coach.press(escape)
  Choices { picks, filters, left_out }
}

fn make(edit coach: Desk, choices: Choices) {
  for (name, key) in choices.picks { _ = press_on(edit coach, name, key) }
  _ = coach.press(choices.filters + "g")
  for name in choices.left_out { _ = press_on(edit coach, name, " ") }
  _ = coach.press(escape)
}

// Each key of `route` opens a page, beyond the players. `spots` has the selection on every page.
type Visit { choices: Choices, route: Text, spots: List<Spot>, five: List<Text> }

fn draw_visit(edit coach: Desk, edit rng: random.Rng, route: Str) -> Visit {
  var spots = [select_any(edit coach, edit rng)].map(spot => spot), five = List<Text>()
  _ = coach.press("\r")
  choices = draw_choices(edit coach, edit rng)
  make(edit coach, choices)
  spots.push(select_any(edit coach, edit rng))
  for key in route.chars {
    if coach.app.screen.page is :fives(lineups)
        and lineups.get(coach.app.screen.row) is some(lineup) {
      five = lineup.members.map(member => member.name)
    }

    _ = coach.press("{key}")
    if coach.app.earlier.size < spots.size { break }  // The list was empty.
    if coach.app.screen.page is not :plays(_) { spots.push(select_any(edit coach, edit rng)) }
  }

  Visit { choices, route: route[..spots.size - 2], spots, five }
}

// Starts afresh, and goes as far along the visit as the sheets allow. Returns each page on the way.
fn revisit(visit: Visit) -> List<Sight> {
  var coach = desk.start("", height: height)
  var is_found = select_again(edit coach, visit.spots[0])
  var sights = List.filled(1, sight(edit coach))
  if not is_found { return sights }
  _ = coach.press("\r")
  make(edit coach, visit.choices)
  players = names(coach)
  _ = select_again(edit coach, visit.spots[1])
  sights.push(sight(edit coach))
  for at, key in visit.route.char_list() {
    if coach.app.screen.page is :games(_) and not is_found { break }
    if coach.app.screen.page is :fives(_) {
      // The lineup may no longer be listed, so its five are chosen one by one.
      if not visit.five.all(name => players.has(name)) { break }
      _ = coach.press("{escape}c")
      for name in visit.five { _ = press_on(edit coach, name, "o") }
    }

    _ = coach.press("{key}")
    is_found = select_again(edit coach, visit.spots[at + 2])
    sights.push(sight(edit coach))
  }

  sights
}

test "after r, each page back to the teams is what starting afresh would give" (seed: u64) {
  set_time_limit(120s)
  var rng = random.new(seed)
  for route in ["", "\r\r", "a", "g", "g\r\r", "l", "l\r\r"] {
    write_league(edit rng)
    var coach = desk.start("", height: height)
    visit = draw_visit(edit coach, edit rng, route)
    write_league(edit rng)
    _ = coach.press("r")
    expected = revisit(visit)
    for page in reverse expected {
      expect sight(edit coach) == page
      _ = coach.press(escape)
    }
  }
}

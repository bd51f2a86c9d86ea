import random
import system { FakeDisk }
import unix { FileInfo }
import ./desk { down, escape, screen_after, start, write_sheets }
import ./fixtures { two_games }
import ./sheet { Side }

with Fs, Disk, FileInfo = FakeDisk.new()

// This is the sheet in README.md.
const example = """
  date 2026-11-28

  team A Sampaloc Suns
  A4 Jun Reyes
  A5 Migs Santos
  A7 Paolo Cruz
  A9 Totoy Lim
  A11 Rey Garcia
  A14 Dodong Abad

  team B Tondo Tides
  B1 Boy Ramos
  B3

  period 1 10:00
  starters A4 A5
  9:41 A7 two
  8:50 B1 foul
  8:50 A14 for A9
  8:50 A4 ft made
  8:50 A4 ft missed
  # The scorer didn't catch this number.
  6:15 B? three
  2:30 A11 two

  final 5-3
  """

// Returns the lines between the table's heading and the keys.
fn listed(lines: [Text]) -> List<Text> {
  heading = lines.find_where(line => line == "Line Clock Team Play Score")
    else panic("the plays aren't open")
  copy lines[heading + 1..lines.size - 1]
}

test "a stretch opens into its plays, with the free throws that were shot after it" {
  write_sheets(two_games)
  lines = screen_after("\r\r\r")
  expect lines[1..4] == [
    "2026-11-07 against Tides, period 1",
    "10:00 to 6:00: 4:00 played, 3 for, 0 against, +3",
    "Jun Reyes, Migs Santos, Paolo Cruz, Nilo Peña, Rey Garcia",
  ]
  expect lines[6..10] == [
    "14 9:00 Suns Jun Reyes scores two 2-0",
    "15 6:00 Tides Boy Ramos fouls",
    "16 6:00 Suns Totoy Lim in for Rey Garcia",
    "17 6:00 Suns Jun Reyes free throw made (counts at the foul) 3-0",
  ]
  expect not screen_after("\r\r{down}\r").join(" ").contains("free throw")
}

test "team B's plays are told from its own side" {
  write_sheets([example])
  lines = screen_after("{down}\ra\r")
  expect lines[..4] == [
    "Five on the Floor › Tondo Tides › Plays",
    "2026-11-28 against Sampaloc Suns, period 1",
    "10:00 to 0:00: 10:00 played, 3 for, 5 against, -2",
    "Set aside, as the sheet shows 1 of the five: Boy Ramos",
  ]
  expect listed(lines) == [
    "17 9:41 Sampaloc Suns Paolo Cruz scores two 0-2",
    "18 8:50 Tondo Tides Boy Ramos fouls",
    "19 8:50 Sampaloc Suns Dodong Abad in for Totoy Lim",
    "20 8:50 Sampaloc Suns Jun Reyes free throw made 0-3",
    "21 8:50 Sampaloc Suns Jun Reyes free throw missed",
    "23 6:15 Tondo Tides (unknown) scores three 3-3",
    "24 2:30 Sampaloc Suns Rey Garcia scores two 3-5",
  ]
}

test "a technical and a three are listed for what they are" {
  text =
    example.replace("ft missed\n", "ft missed\n7:00 B1 technical\n7:00 A4 technical ft missed\n")
  write_sheets([text])
  lines = screen_after("\r\r{down}\r")
  expect lines[2].starts_with("8:50 to 0:00:")
  expect listed(lines) == [
    "22 7:00 Tondo Tides Boy Ramos gets a technical",
    "23 7:00 Sampaloc Suns Jun Reyes free throw missed",
    "25 6:15 Tondo Tides (unknown) scores three 0-3",
    "26 2:30 Sampaloc Suns Rey Garcia scores two 2-3",
  ]
}

// Each kind of play, as a scorer writes it and as the page tells it. `after` is the foul that a
// free throw needs.
table Kind         | written: Str          | told: Str           | points: Int | after: Str? {
  two              | "two"                 | "scores two"        | 2           | none
  three            | "three"               | "scores three"      | 3           | none
  foul             | "foul"                | "fouls"             | 0           | none
  technical        | "technical"           | "gets a technical"  | 0           | none
  made             | "ft made"             | "free throw made"   | 1           | "foul"
  missed           | "ft missed"           | "free throw missed" | 0           | "foul"
  technical_made   | "technical ft made"   | "free throw made"   | 1           | "technical"
  technical_missed | "technical ft missed" | "free throw missed" | 0           | "technical"
  substitution     | "for"                 | "in for"            | 0           | none
}

// What one of the Suns' stretches should open into.
type Page {
  title: Text,
  start: Int,
  end: Int = 0,
  scored: Int = 0,
  conceded: Int = 0,
  rows: List<Text> = [],
}

fn clock(seconds: Int) -> Text { "{seconds / 60}:{(seconds % 60).zero_pad(2)}" }

fn Page.lines(self) -> List<Text> {
  margin = "{if @scored > @conceded { "+" } else { "" }}{@scored - @conceded}"
  played = "{clock(@start)} to {clock(@end)}: {clock(@start - @end)} played"
  [@title, "{played}, {@scored} for, {@conceded} against, {margin}"] + @rows
}

// Writes a random sheet, and works out its pages as it goes.
type Scribe {
  rng: random.Rng,
  day: Int,
  us: Side,
  lines: List<Text> = [],
  pages: List<Page> = [],
  clock: Int = 0,
  // The first five are on.
  squads: [List<Int>; 2] = [[1, 2, 3, 4, 5, 6, 7], [1, 2, 3, 4, 5, 6, 7]],
  fouls: Map<(Side, Text), Size> = Map(),  // The page of each kind of foul, until the clock moves.
}

fn Scribe.team(self, side: Side) -> Text {
  if side == @us { "Suns" } else { "Rivals {@day}" }
}

// A jersey has a different wearer on each team, and on each day.
fn Scribe.name(self, side: Side, jersey: Int) -> Text {
  "{if side == @us { "Sun" } else { "Rival" }}{(jersey + @day) % 7}"
}

// Returns a player as he's written and as he's told.
fn Scribe.mention(edit self, side: Side, slot: Int) -> (Text, Text) {
  if @rng.below(8) == 0 { return ("{side.letter}?", "(unknown)") }
  jersey = @squads[Int(side)][slot]
  ("{side.letter}{jersey}", @name(side, jersey))
}

fn Scribe.write_game(edit self) {
  @lines.push("date 2026-11-0{@day}")
  for side in Side.all {
    @lines.push("team {side.letter} {@team(side)}")
    for jersey in 1..=7 { @lines.push("{side.letter}{jersey} {@name(side, jersey)}") }
  }

  for number in 1..=2 { @write_period(number) }
  (ours, theirs) = (@pages.sum(page => page.scored), @pages.sum(page => page.conceded))
  @lines.push(if @us is :a { "final {ours}-{theirs}" } else { "final {theirs}-{ours}" })
}

fn Scribe.write_period(edit self, number: Int) {
  (@clock, @fouls) = (600, Map())
  @lines.push("period {number} 10:00")
  if @rng.below(2) == 0 {
    @lines.push(
      "starters " + @squads[Int(@us)][..5].map(jersey => "{@us.letter}{jersey}").join(" ")
    )
  }

  title = "2026-11-0{@day} against {@team(@us.other())}, period {number}"
  @pages.push(Page { title, start: @clock })
  for _ in 0..@rng.below(50) {
    if @rng.below(6) == 0 {
      (@clock, @fouls) = (max(@clock - 1 - @rng.below(150), 0), Map())
    }

    side = Side.all[@rng.below(2)]
    @write_play(side, Kind.all[@rng.below(Kind.all.size)])
  }
}

fn Scribe.write_play(edit self, side: Side, kind: Kind) {
  current = @pages.size - 1
  counts_on = match kind.after {
    some(foul) => @fouls.get((side.other(), foul)) else return
    none => current
  }

  slot = @rng.below(5)
  (tag, name) = @mention(side, slot)
  var written = "{tag} {kind.written}", told = "{name} {kind.told}"
  if kind is :substitution {
    @squads[Int(side)].swap(slot, 5 + @rng.below(2))
    (new_tag, new_name) = @mention(side, slot)
    (written, told) = ("{new_tag} {kind.written} {tag}", "{new_name} {kind.told} {name}")
  }

  @lines.push("{clock(@clock)} {written}")
  if kind is :foul | :technical { @fouls[(side, kind.written)] = current }

  var row = "{@lines.size} {clock(@clock)} {@team(side)} {told}"
  edit page = @pages[counts_on]
  if side == @us { page.scored += kind.points } else { page.conceded += kind.points }
  if counts_on != current { row.add(" (counts at the foul)") }
  if kind.points > 0 { row.add(" {page.scored}-{page.conceded}") }
  page.rows.push(row)

  if kind is :substitution and side == @us {
    page.end = @clock
    @pages.push(Page { title: page.title, start: @clock })
  }
}

// Opens every stretch that's behind a key on the page of players.
fn pages_behind(key: Str) -> List<List<Text>> {
  var coach = start("\r{key}", width: 120, height: 60)
  :stretches(listing) = copy coach.app.screen.page else panic("the stretches aren't open")
  var pages = List<List<Text>>()
  for _ in listing.positions {
    lines = coach.press("\r")
    pages.push(lines[1..3] + listed(lines))
    _ = coach.press(escape + down)
  }

  pages
}

test "each stretch opens into just its plays, as they're written, from the team's side" (
  seed: u64,
) {
  var rng = random.new(seed), sheets = List<Text>(), expected = List<List<Text>>()
  for at, us in Side.all {
    var scribe = Scribe { rng: random.new(u64(rng.below(1_000_000))), day: at + 1, us }
    scribe.write_game()
    sheets.push(scribe.lines.join("\n"))
    for page in scribe.pages {
      if page.start > page.end or page.scored + page.conceded > 0 { expected.push(page.lines()) }
    }
  }

  write_sheets(sheets)
  expect (pages_behind("\r") + pages_behind("a")).sorted() == expected.sorted()
}

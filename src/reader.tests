import random
import system { FakeDisk }
import unix { FileInfo }
import ./desk { copy_samples, correct }
import ./league
import ./loader

with Fs, Disk, FileInfo = FakeDisk.new()

const heading = "date 2026-11-07\nteam A Suns\nA4 Jun\nA5 Migs\nteam B Tides\nB4 Boy\nB9\n"

// Returns the mistake that's found in this text, after its line number if it has one.
fn mistake_in(text: Str) -> Text {
  _ = read(text) catch e {
    return if e.line is some(line) { "{line}: {e.message}" } else { e.message }
  }

  "no mistake"
}

test "a heading gives the date, the teams and their players" {
  game = read(heading + "final 0-0")
  expect "{game.date}" == "2026-11-07" and game.number == 1
  expect game.a.name == "Suns" and game.b.name == "Tides"
  expect game.a.roster.map(member => "{member.jersey} {member.name}") == ["4 Jun", "5 Migs"]
  expect game.b.roster.map(member => "{member.jersey} {member.name}") == ["4 Boy", "9 #9"]
}

test "case, spacing, comments and Windows line endings don't matter" {
  teams = "Team b Barangay  #143\r\nteam A\tSuns\r\n"
  game = read("# Finals\r\n\r\n DATE 2026-11-07 Game 2\r\n{teams}FINAL 0-0\r\n")
  expect game.number == 2 and game.b.name == "Barangay #143" and game.a.id == TeamId.named("SUNS")
}

test "several players on one roster can have question marks for a name" {
  roster = read(heading + "B5 ?\nB6 ? # smudged\nB7 ?? ?\nB8 ? Ramos\nfinal 0-0").b.roster
  expect roster[2..].map(member => member.name) == ["#5", "#6", "#7", "? Ramos"]
}

test "0 and 00 are different jerseys" {
  expect read(heading + "A0 Nilo\nA00 Rey\nfinal 0-0").a.roster.size == 4
}

test "a mistake in the heading is reported with its line" {
  expect mistake_in("final 0-0") == "there's no line such as \"date 2026-11-07\""
  expect mistake_in("date 2026-11-07\nteam A Suns\nfinal 0-0") == "there's no \"team B\" line"
  expect mistake_in(each("date", "date 2026-02-30", "date 2026-11-07 2", "date 2026-11-07 game 0"))
    == "1: expected \"date 2026-11-07\", or \"date 2026-11-07 game 2\""
  expect mistake_in("team A Suns\nteam B SUNS") == "2: SUNS can't play against itself"
  expect mistake_in("A4 Jun") == "1: \"team A\" has to come before its players"
  expect mistake_in(heading + heading) == "8: the date is given twice, and a sheet holds one game"
  expect mistake_in(heading + "team A Moons") == "8: team A is given twice"
  expect mistake_in(heading + "A4 Rey") == "8: A4 is listed twice"
  expect mistake_in(heading + "A6 jun") == "8: two players on team A are named jun"
  expect mistake_in(heading + "Ñ6 Rey") == "8: a line can't begin with \"Ñ6\""
}

const first_period = heading + "period 1 10:00\n"

test "each kind of play is read" {
  game = read(
    first_period + """
      starters A4 B4
      9:41 A4 two
      9:20 b9 Three
      9:00 B4 foul
      9:00 A5 for A4
      9:00 A? ft made
      9:00 A5 ft missed
      8:00 A? technical
      8:00 B4 technical ft made
      0:00 B9 for B?
      final 3-4
      """
  )
  plays = game.periods[0].plays
  expect plays.map(play => play.action) == [
    :start,
    :start,
    :two,
    :three,
    :foul(:personal),
    :substitution(Player.named("Jun")),
    :free_throw(:personal, true),
    :free_throw(:personal, false),
    :foul(:technical),
    :free_throw(:technical, true),
    :substitution(none),
  ]
  expect plays[2]
    == Play { line: 10, clock: 581, side: :a, player: Player.named("Jun"), action: :two }
  expect plays[6].player is none and game.points(:a) == 3 and game.points(:b) == 4
}

test "a comment or a name ends with its line, even if that isn't a line feed" {
  end = each("\r", "\u{2028}")
  expect read(first_period + "# Timeout{end}9:00 A4 three\nfinal 3-0").points(:a) == 3
  expect read(heading + "B5 Lito{end}period 1 10:00{end}9:00 A4 three\nfinal 3-0").points(:a) == 3
}

// These are the mandatory breaks in Unicode's rules for lines.
const endings = ["\n", "\r\n", "\r", "\u{b}", "\u{c}", "\u{85}", "\u{2028}", "\u{2029}"]
const opener: [u8] = embed "../samples/2026-11-07.txt"

test "a sheet and its line numbers are the same however each line ends" (seed: u64) {
  var rng = random.new(seed), plain = "", mixed = ""
  for line in opener.utf8_lossy().lines() {
    // A blank line is written as a comment, since CR and then LF would be one ending.
    written = if line.is_empty() { "# A comment" } else { line }
    plain.add("{written}\n")
    mixed.add(written + endings[rng.below(endings.size)])
  }

  expect read(mixed) == read(plain)
}

test "a remark after a name or a play changes nothing" {
  lines = [
    ("team A Sampaloc Suns", "#home"),
    ("A4 Jun Reyes", "# captain"),
    ("period 1 10:00", "# late start"),
    ("9:17 A5 three", "# from the corner"),
    ("final 74-55", "# signed"),
  ]
  copy_samples()
  plain = loader.load(["season"]).sheets
  for (line, remark) in lines {
    correct("2026-11-07", line, "{line} {remark}")
    expect loader.load(["season"]).sheets == plain
  }
}

const spaces = [" ", "   ", "\t", "\u{a0}"]
const remark_starts = ["#", "##", "##4", "#home", "#é", "#?", "#-1", "#A4"]
const remark_words = ["#", "#4", "5", "game 2", "A4", "two", "for A5", "made", "final 0-0", "Jr."]

fn one_of(edit rng: random.Rng, choices: [Str]) -> Text { choices[rng.below(choices.size)] }

test "a sheet is the same whatever remarks its lines have" (seed: u64) {
  plain =
    opener.utf8_lossy().replace("A4 Jun Reyes", "A4").replace("Tondo Tides", "#1 Barangay #628 C#")
  var rng = random.new(seed), remarked = ""
  for line in plain.lines() {
    remarked.add(line + one_of(edit rng, spaces))
    remarked.add(one_of(edit rng, if line.is_empty() { ["#", "#4"] } else { remark_starts }))
    for _ in 0..rng.below(3) { remarked.add(" " + one_of(edit rng, remark_words)) }
    remarked.add("\n")
  }

  expect read(plain).b.name == "#1 Barangay #628 C#"
  expect read(remarked) == read(plain)
}

test "a # before a digit is part of a name" {
  copy_samples()
  correct("2026-11-07", "team B Tondo Tides", "team B Barangay #628 # visitors")
  sheets = loader.load(["season"]).sheets
  expect league.teams(sheets).map(team => "{team.name} {team.games}")
    == ["Sampaloc Suns 3", "Barangay #628 1", "Quiapo Bakers 1", "Tondo Tides 1"]
}

test "a sheet that's cut off anywhere is refused" {
  whole = opener.utf8_lossy().trim_end()
  for size in 0..whole.size { expect read(whole.first_bytes(size)) fails Mistake { .. } }
  expect read(whole) succeeds
}

test "if it's cut off after a whole line, the message says what may have happened" {
  lines = opener.utf8_lossy().lines()
  for count in 0..lines.size {
    expect mistake_in(lines[..count].join("\n"))
      == "this sheet may be cut short, and needs a \"final\" line, as in \"final 61-58\""
  }
}

test "the clock starts again in each period" {
  game = read(first_period + "0:01 A4 two\nperiod 2 5:00\n5:00 B4 three\nfinal 2 - 3")
  expect game.periods.map(period => period.length) == [600, 300]
}

test "a mistake in a play is reported with its line" {
  expect mistake_in(heading + "9:00 A4 two") == "8: a play has to come after a \"period\" line"
  expect mistake_in(first_period + each("period 3 10:00", "period 1 10:00", "period 2"))
    == "9: expected \"period 2\" and its length, as in \"period 2 10:00\""
  expect mistake_in(first_period + "10:01 A4 two")
    == "9: the clock counts down, and it was already at 10:00"
  expect mistake_in(first_period + "5:00 A4 two\n5:01 B4 two")
    == "10: the clock counts down, and it was already at 5:00"
  expect mistake_in(first_period + "9:00 A6 two") == "9: A6 isn't listed on team A"
  expect mistake_in(first_period + "9:00 A4 for B4")
    == "9: a player can only come in for a teammate"
  expect mistake_in(first_period + "9:00 A4 for A4") == "9: a player can't come in for himself"
  expect mistake_in(first_period + "9:00 A4 dunk").starts_with("9: expected two, three, foul")
  expect mistake_in(first_period + "A4 two").starts_with("9: a play begins with its time")
  expect mistake_in(first_period + "9:00 A4 two\nstarters A5")
    == "10: starters go straight after a \"period\" line"
}

test "a free throw needs a foul of its kind, by the other team, at its time and in its period" {
  before = each(
    "\n",
    "9:01 B4 foul\n",
    "9:00 A5 foul\n",
    "9:00 B4 technical\n",
    "9:00 B4 foul\nperiod 2 10:00",
  )
  expect mistake_in(first_period + before + "\n9:00 A4 ft missed")
    == "11: a free throw needs its foul above it, with the same time, as in \"9:00 B? foul\""
}

test "a time is minutes and two digits of seconds" {
  clock = each("9:60", "9:5", ":30", "-1:00", "100:00", "9:+5", "1:00:00")
  expect mistake_in(first_period + "{clock} A4 two")
    == "9: expected a time such as 9:05, and not \"{clock}\""
}

test "a final score has to agree with the plays, and end the sheet" {
  expect mistake_in(first_period + "9:00 A4 two\nfinal 0-2")
    == "10: the plays add up to 2-0, and not 0-2"
  expect mistake_in(first_period + "final 0-0\n9:00 A4 two")
    == "10: the final score has to be the last line"
}

const vocabulary = [
  "\n", "\n", "\n9:00", "\n0:00", "date", "team", "period", "starters", "final", "2", "0-0", "A4",
  "A5", "B?", "A", "for", "two", "foul", "ft made", "99999999999999999999", "é", ":",
]

test "any jumble of words is either read or reported" (choices: List<u8>) {
  words = choices.map(choice => vocabulary[choice % vocabulary.size])
  expect not mistake_in(each("", heading, first_period) + words.join(" ")).is_empty()
}

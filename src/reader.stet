// Reads the text of a score sheet, in the format that README.md describes.
import time { Date }
import unicode
import ./credit
import ./sheet { Action, Member, Period, Play, Player, Seconds, Sheet, Side, Team, TeamId }

// `line` is none if the mistake is in the sheet as a whole.
pub data Mistake { line: Int?, message: Text }

type BadLine { message: Text }

// A side and a jersey, written as in "A7". The jersey is "?" if the sheet doesn't give it.
type Tag { side: Side, jersey: Text }

// The lines that have been read so far.
type Draft {
  date: Date? = none,
  number: Int = 1,
  a: Team? = none,
  b: Team? = none,
  periods: List<Period> = [],
  is_over: Bool = false,
}
  claim every period in @periods { period.is_well_formed(roster_of(@a), roster_of(@b)) }
  claim every period in @periods {
    every play in period.plays { play.action is not :start or play.clock == period.length }
  }

const byte_order_mark = "\u{feff}"

// Editors may show any of these as a new line. CR LF comes first, so that it counts as one.
const line_endings = ["\r\n", "\r", "\u{b}", "\u{c}", "\u{85}", "\u{2028}", "\u{2029}"]

pub fn read(text: Str) -> Sheet {
  claim if succeeds { result.is_well_formed() }

  var draft = Draft {}
  for index, line in with_line_feeds(text.trim_prefix(byte_order_mark)).lines() {
    words = words_before_remark(line)
    if words.is_empty() { continue }
    draft.read_line(index + 1, words) catch e {
      fail Mistake { line: index + 1, message: e.message }
    }
  }

  draft.finish() catch e { fail Mistake { line: none, message: e.message } }
}

fn with_line_feeds(text: Str) -> Text {
  var uniform: Text = text
  for ending in line_endings { uniform = uniform.replace(ending, "\n") }
  uniform
}

fn words_before_remark(line: Str) -> List<Str> {
  var words = unicode.words(line)
  if words.first() is some(first) and first.starts_with("#") { return [] }
  if words.find_where(starts_remark) is some(at) { words.truncate(at) }
  words
}

// A # that's followed by a digit is part of a name, as in "Barangay #628".
fn starts_remark(word: Str) -> Bool { word.starts_with("#") and word.get(1) is not some('0'..='9') }

fn bad(message: Str) -> BadLine { BadLine { message } }

fn Draft.read_line(edit self, line: Int, words: [Str]) {
  if @is_over { fail bad("the final score has to be the last line") }
  rest = words[1..]
  match words[0].lower_ascii() {
    "date" => @read_date(rest)
    "team" => @read_team(rest)
    "period" => @read_period(rest)
    "starters" => @read_starters(line, rest)
    "final" => @read_final(rest)
    _ if words[0].has(':') => @read_play(line, read_clock(words[0]), rest)
    else => {
      tag = parse_tag(words[0]) else fail bad("a line can't begin with \"{words[0]}\"")
      @read_member(tag, rest)
    }
  }
}

fn Draft.finish(take self) -> Sheet {
  // This comes first, since it would explain anything else that's missing.
  if not @is_over {
    fail bad("this sheet may be cut short, and needs a \"final\" line, as in \"final 61-58\"")
  }

  Sheet {
    date: @date else fail bad("there's no line such as \"date 2026-11-07\""),
    number: @number,
    a: @a else fail bad("there's no \"team A\" line"),
    b: @b else fail bad("there's no \"team B\" line"),
    periods: take @periods,
  }
}

fn Draft.team(self, side: Side) -> edit Team? {
  if side is :a { @a } else { @b }
}

fn Draft.read_date(edit self, words: [Str]) {
  if @date is not none {
    fail bad("the date is given twice, and a sheet holds one game")
  }

  usage = "expected \"date 2026-11-07\", or \"date 2026-11-07 game 2\""
  @date = Date.parse(words.first() else "") else fail bad(usage)
  if words.size == 1 { return }

  if words.size != 3 or words[1].lower_ascii() != "game" { fail bad(usage) }
  @number = parse_count(words[2]) else fail bad(usage)
  if @number == 0 { fail bad(usage) }
}

fn Draft.read_team(edit self, words: [Str]) {
  usage = "expected \"team A\" or \"team B\", and then the team's name"
  if words.size < 2 { fail bad(usage) }
  side = parse_side(words[0]) else fail bad(usage)
  name = words[1..].join(" ")
  team = Team { id: TeamId.named(name), name }
  if @team(side) is not none { fail bad("team {side.letter} is given twice") }
  if @team(side.other())?.id == team.id { fail bad("{name} can't play against itself") }
  if side is :a { @a = team } else { @b = team }
}

fn Draft.read_member(edit self, tag: Tag, words: [Str]) {
  if not @periods.is_empty() {
    fail bad("a play begins with its time, and players are listed before the first period")
  }

  if tag.jersey == "?" { fail bad("a listed player needs a jersey number") }
  letter = tag.side.letter
  edit team = @team(tag.side) else fail bad("\"team {letter}\" has to come before its players")
  name = if gives_name(words) { words.join(" ") } else { "#{tag.jersey}" }
  player = Player.named(name)
  for member in team.roster {
    if member.jersey == tag.jersey { fail bad("{letter}{tag.jersey} is listed twice") }
    if member.player == player { fail bad("two players on team {letter} are named {name}") }
  }

  team.roster.push(Member { player, jersey: tag.jersey, name })
}

// Question marks alone say that the name isn't known.
fn gives_name(words: [Str]) -> Bool { words.any(word => word.bytes.any(byte => byte != '?')) }

fn Draft.read_period(edit self, words: [Str]) {
  number = @periods.size + 1
  usage = "expected \"period {number}\" and its length, as in \"period {number} 10:00\""
  [written, length] = words else fail bad(usage)
  if parse_count(written) != number { fail bad(usage) }
  @periods.push(Period { length: read_clock(length) })
}

fn Draft.read_starters(edit self, line: Int, words: [Str]) {
  misplaced = "starters go straight after a \"period\" line"
  if words.is_empty() { fail bad("expected players, as in \"starters A4 A5 B7\"") }
  for word in words {
    (side, player) = @find_player(word)
    edit period = @periods.last() else fail bad(misplaced)
    if period.plays.last() is some(last) and last.action is not :start { fail bad(misplaced) }
    period.plays.push(Play { line, clock: period.length, side, player, action: :start })
  }
}

fn Draft.read_play(edit self, line: Int, clock: Seconds, words: [Str]) {
  if words.is_empty() {
    fail bad("expected a player and a play, as in \"9:41 A7 two\"")
  }

  (side, player) = @find_player(words[0])
  action = @read_action(side, player, words[1..])
  edit period = @periods.last() else fail bad("a play has to come after a \"period\" line")
  latest = period.plays.last()?.clock else period.length
  if clock > latest {
    fail bad("the clock counts down, and it was already at {sheet.clock_text(latest)}")
  }

  period.plays.push(Play { line, clock, side, player, action })
  if action is :free_throw(kind, _)
      and credit.moment_of(period.plays, period.plays.size - 1) is none {
    word = if kind is :technical { "technical" } else { "foul" }
    foul = "{sheet.clock_text(clock)} {side.other().letter}? {word}"
    fail bad("a free throw needs its foul above it, with the same time, as in \"{foul}\"")
  }
}

fn Draft.read_action(self, side: Side, player: Player?, words: [Str]) -> Action {
  claim if succeeds and result is :substitution(some(leaving)) { @lists(side, leaving) }
  claim if succeeds { result is not :start }

  if words.size == 2 and words[0].lower_ascii() == "for" {
    (leaving_side, leaving) = @find_player(words[1])
    if leaving_side != side { fail bad("a player can only come in for a teammate") }
    if player is not none and leaving == player { fail bad("a player can't come in for himself") }
    return :substitution(leaving)
  }

  match words.join(" ").lower_ascii() {
    "two" => :two
    "three" => :three
    "foul" => :foul(:personal)
    "technical" => :foul(:technical)
    "ft made" => :free_throw(:personal, true)
    "ft missed" => :free_throw(:personal, false)
    "technical ft made" => :free_throw(:technical, true)
    "technical ft missed" => :free_throw(:technical, false)
    else => fail bad("expected two, three, foul, technical, ft made, ft missed or \"for A4\"")
  }
}

fn Draft.read_final(edit self, words: [Str]) {
  usage = "expected team A's score and then team B's, as in \"final 61-58\""
  joined = words.join("")
  (left, some(right)) = joined.cut('-') else fail bad(usage)
  written = (parse_count(left) else fail bad(usage), parse_count(right) else fail bad(usage))
  a = @periods.sum(period => period.points(:a))
  b = @periods.sum(period => period.points(:b))
  if written != (a, b) { fail bad("the plays add up to {a}-{b}, and not {joined}") }
  @is_over = true
}

fn Draft.find_player(self, word: Str) -> (Side, Player?) {
  claim if succeeds and result.1 is some(player) { @lists(result.0, player) }

  tag = parse_tag(word) else fail bad("expected a player such as A7 or B?, and not \"{word}\"")
  if tag.jersey == "?" { return (tag.side, none) }
  unlisted = "{word} isn't listed on team {tag.side.letter}"
  team = @team(tag.side) else fail bad(unlisted)
  member = team.roster.first_where(each => each.jersey == tag.jersey) else fail bad(unlisted)
  (tag.side, member.player)
}

fn read_clock(word: Str) -> Seconds {
  parse_clock(word) else fail bad("expected a time such as 9:05, and not \"{word}\"")
}

fn parse_clock(word: Str) -> Seconds? {
  (left, some(right)) = word.cut(':') else return none
  if left.size > 2 or right.size != 2 { return none }
  (minutes, seconds) = (try parse_count(left), try parse_count(right))
  if seconds >= 60 { return none }
  Seconds.of(minutes * 60 + seconds)
}

fn parse_side(word: Str) -> Side? { Side.from_name(word.lower_ascii()) }

fn parse_tag(word: Str) -> Tag? {
  letter = word.first_bytes(1)
  side = try parse_side(letter)
  jersey = try word.strip_prefix(letter)
  is_number = not jersey.is_empty() and jersey.bytes.all(byte => byte.is_digit())
  if is_number or jersey == "?" { Tag { side, jersey } } else { none }
}

fn parse_count(word: Str) -> Int? { Int.of(try word.parse_digits(10)) }

spec fn Draft.lists(self, side: Side, player: Player) -> Bool {
  sheet.is_listed(player, roster_of(if side is :a { @a } else { @b }))
}

spec fn roster_of(team: Team?) -> [Member] {
  if team is some(given) { given.roster } else { [] }
}

// Reads the text of a score sheet, in the format that README.md describes.
import time { Date }
import unicode
import ./sheet { Member, Player, Sheet, Side, Team, TeamId }

// `line` is none if the mistake is in the sheet as a whole.
pub data Mistake { line: Int?, message: Text }

type BadLine { message: Text }

// A side and a jersey, written as in "A7".
type Tag { side: Side, jersey: Text }

// The lines that have been read so far.
type Draft { date: Date? = none, number: Int = 1, a: Team? = none, b: Team? = none }

pub fn read(text: Str) -> Sheet {
  var draft = Draft {}
  for index, line in text.lines() {
    words = unicode.words(line)
    if words.is_empty() or words[0].starts_with("#") { continue }
    draft.read_line(words) catch e { fail Mistake { line: index + 1, message: e.message } }
  }

  draft.finish() catch e { fail Mistake { line: none, message: e.message } }
}

fn bad(message: Str) -> BadLine { BadLine { message } }

fn Draft.read_line(edit self, words: [Str]) {
  rest = words[1..]
  match words[0].lower_ascii() {
    "date" => @read_date(rest)
    "team" => @read_team(rest)
    else => {
      tag = parse_tag(words[0]) else fail bad("a line can't begin with \"{words[0]}\"")
      @read_member(tag, rest)
    }
  }
}

fn Draft.finish(take self) -> Sheet {
  Sheet {
    date: @date else fail bad("there's no line such as \"date 2026-11-07\""),
    number: @number,
    a: @a else fail bad("there's no \"team A\" line"),
    b: @b else fail bad("there's no \"team B\" line"),
  }
}

fn Draft.team(self, side: Side) -> edit Team? {
  if side is :a { @a } else { @b }
}

fn Draft.read_date(edit self, words: [Str]) {
  if @date is not none {
    fail bad("the date is given twice, and a sheet holds one game")
  }

  usage = "expected \"date 2026-11-07\", or \"date 2026-11-07 game 2\""
  @date = Date.parse(words.first() else "") else fail bad(usage)
  if words.size == 1 { return }

  if words.size != 3 or words[1].lower_ascii() != "game" { fail bad(usage) }
  @number = parse_count(words[2]) else fail bad(usage)
  if @number == 0 { fail bad(usage) }
}

fn Draft.read_team(edit self, words: [Str]) {
  usage = "expected \"team A\" or \"team B\", and then the team's name"
  if words.size < 2 { fail bad(usage) }
  side = parse_side(words[0]) else fail bad(usage)
  name = words[1..].join(" ")
  team = Team { id: TeamId.named(name), name }
  if @team(side) is not none { fail bad("team {side.letter} is given twice") }
  if @team(side.other())?.id == team.id { fail bad("{name} can't play against itself") }
  if side is :a { @a = team } else { @b = team }
}

fn Draft.read_member(edit self, tag: Tag, words: [Str]) {
  letter = tag.side.letter
  edit team = @team(tag.side) else fail bad("\"team {letter}\" has to come before its players")
  name = if words.is_empty() { "#{tag.jersey}" } else { words.join(" ") }
  player = Player.named(name)
  for member in team.roster {
    if member.jersey == tag.jersey { fail bad("{letter}{tag.jersey} is listed twice") }
    if member.player == player { fail bad("two players on team {letter} are named {name}") }
  }

  team.roster.push(Member { player, jersey: tag.jersey, name })
}

fn parse_side(word: Str) -> Side? { Side.from_name(word.lower_ascii()) }

fn parse_tag(word: Str) -> Tag? {
  letter = word.first_bytes(1)
  side = try parse_side(letter)
  jersey = try word.strip_prefix(letter)
  if jersey.is_empty() or not jersey.bytes.all(byte => byte.is_digit()) { return none }
  Tag { side, jersey }
}

fn parse_count(word: Str) -> Int? { Int.of(try word.parse_digits(10)) }

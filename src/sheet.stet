// What a score sheet says about one game.
import time { Date }
import unicode

// Teams and players are known by name from one sheet to the next, since jersey numbers change.
pub data TeamId { key: Text }
pub data Player { key: Text }

pub fn TeamId.named(name: Str) -> TeamId { TeamId { key: unicode.name_key(name) } }

pub fn Player.named(name: Str) -> Player { Player { key: unicode.name_key(name) } }

pub table Side | letter: Str {
  a            | "A"
  b            | "B"
}

pub fn Side.other(self) -> Side {
  if self is :a { :b } else { :a }
}

// The jersey is text because 0 and 00 are different jerseys.
pub data Member { player: Player, jersey: Text, name: Text }

pub spec fn is_listed(player: Player, roster: [Member]) -> Bool {
  any member in roster { member.player == player }
}

pub fn in_jersey_order(members: [Member]) -> List<Member> {
  claim every player: Player { is_listed(player, result) == is_listed(player, members) }

  // The digits are compared as text, since a jersey may have more than an Int holds.
  members.sorted_by(member => {
    digits = member.jersey[member.jersey.skip(0, "0")..]
    (digits.size, digits, member.jersey.size)
  })
}

pub data Team { id: TeamId, name: Text, roster: List<Member> = [] }

// A reading of the game clock, which counts down from at most 99:59.
pub type Seconds = Int where 0 <= it < 100 * 60

pub fn clock_text(seconds: Int) -> Text { "{seconds / 60}:{(seconds % 60).zero_pad(2)}" }

pub type FoulKind = personal | technical

pub type Action =
  | start
  | two
  | three
  | foul(FoulKind)
  | free_throw(awarded_for: FoulKind, is_made: Bool)
  | substitution(leaving: Player?)  // The play's own player is the one who comes in.

// A player is none wherever the sheet doesn't say who it was.
pub data Play { line: Int, clock: Seconds, side: Side, player: Player?, action: Action }

pub type Points = Int where 0 <= it <= 3

pub fn Play.points_for(self, side: Side) -> Points {
  if @side != side { return 0 }
  match @action {
    :two => 2
    :three => 3
    :free_throw(_, is_made) => if is_made { 1 } else { 0 }
    :start | :foul(_) | :substitution(_) => 0
  }
}

pub fn Play.changes_lineup(self, side: Side) -> Bool {
  @side == side and @action is :substitution(_)
}

// Whether everyone on one team whom the play names is on this roster.
pub spec fn Play.is_from(self, side: Side, roster: [Member]) -> Bool {
  if @side != side { return true }
  (if @player is some(named) { is_listed(named, roster) })
    and if @action is :substitution(some(leaving)) { is_listed(leaving, roster) }
}

// The plays are in the order that they happened, which also settles those at the same time.
//
// They divide the period into moments. Moment n is the one just before play n, and there's one more
// after the last play. It lasts from the clock of the play before it until that of play n.
pub data Period { length: Seconds, plays: List<Play> = [] }

pub fn Period.points(self, side: Side) -> Int { @plays.sum(play => play.points_for(side)) }

pub spec fn Period.clock_from(self, moment: Int) -> Int {
  if 0 < moment <= @plays.size { @plays[moment - 1].clock } else { @length }
}

pub spec fn Period.clock_until(self, moment: Int) -> Int {
  if 0 <= moment < @plays.size { @plays[moment].clock } else { 0 }
}

pub spec fn Period.counts_down(self) -> Bool {
  every later, play in @plays {
    play.clock <= @length and every earlier in 0..later { play.clock <= @plays[earlier].clock }
  }
}

// `number` tells apart the games that a team plays on one day.
pub data Sheet { date: Date, number: Int, a: Team, b: Team, periods: List<Period> }

// A game's place among the loaded sheets, which are in order of date. It counts from 0.
pub type GameIndex = Size

pub fn Sheet.date_text(self) -> Text {
  if @number == 1 { "{@date}" } else { "{@date} game {@number}" }
}

pub fn Sheet.points(self, side: Side) -> Int { @periods.sum(period => period.points(side)) }

pub fn Sheet.team(self, side: Side) -> edit Team {
  if side is :a { @a } else { @b }
}

pub fn Sheet.opponent_of(self, side: Side) -> read Team { @team(side.other()) }

pub fn Sheet.side_of(self, team: TeamId) -> Side? {
  if @a.id == team { :a } else if @b.id == team { :b } else { none }
}

pub fn Sheet.is_same_game(self, other: Sheet) -> Bool {
  // The reader refuses a team that plays itself.
  claim if other.a.id != other.b.id {
    teams = (@a.id, @b.id)
    result
      == ((@date, @number) == (other.date, other.number)
        and (teams == (other.a.id, other.b.id) or teams == (other.b.id, other.a.id)))
  }

  @date == other.date
    and @number == other.number
    and @side_of(other.a.id) is not none
    and @side_of(other.b.id) is not none
}

// Returns a team that's on the other sheet too, if that has the same date and game number.
pub fn Sheet.team_also_playing(self, other: Sheet) -> read Team? {
  if @date != other.date or @number != other.number { return none }
  if other.side_of(@a.id) is not none {
    @a
  } else if other.side_of(@b.id) is not none {
    @b
  } else {
    none
  }
}

// What the reader makes sure of.
pub spec fn Sheet.is_well_formed(self) -> Bool {
  every period in @periods { period.is_well_formed(@a.roster, @b.roster) }
}

pub spec fn Period.is_well_formed(self, a: [Member], b: [Member]) -> Bool {
  @counts_down() and every play in @plays { play.is_from(:a, a) and play.is_from(:b, b) }
}

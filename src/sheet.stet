// What a score sheet says about one game.
import time { Date }
import unicode

// Teams and players are known by name from one sheet to the next, since jersey numbers change.
pub data TeamId { key: Text }
pub data Player { key: Text }

pub fn TeamId.named(name: Str) -> TeamId { TeamId { key: unicode.name_key(name) } }

pub fn Player.named(name: Str) -> Player { Player { key: unicode.name_key(name) } }

pub table Side | letter: Str {
  a            | "A"
  b            | "B"
}

pub fn Side.other(self) -> Side {
  if self is :a { :b } else { :a }
}

// The jersey is text because 0 and 00 are different jerseys.
pub data Member { player: Player, jersey: Text, name: Text }

pub data Team { id: TeamId, name: Text, roster: List<Member> = [] }

// `number` tells apart the games that the same teams play on one day.
pub data Sheet { date: Date, number: Int, a: Team, b: Team }

pub fn Sheet.team(self, side: Side) -> edit Team {
  if side is :a { @a } else { @b }
}

pub fn Sheet.side_of(self, team: TeamId) -> Side? {
  if @a.id == team { :a } else if @b.id == team { :b } else { none }
}

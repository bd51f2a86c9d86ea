// A combination of players who are on or off the court, and how it divides a season.
import ./court { Lineup }
import ./season { Stint, Tally }
import ./sheet { Player }

pub type Pick = on | off

// A player who isn't in `picks` may be either.
pub data Choice { picks: Map<Player, Pick> = Map() }

pub fn Choice.set(edit self, player: Player, pick: Pick?) {
  claim @picks.get(player) == pick
  claim every other: Player {
    other == player or @picks.get(other) == (old @picks).get(other)
  }

  if pick is some(chosen) { @picks[player] = chosen } else { _ = @picks.swap_remove(player) }
}

pub type Group = matching | other | set_aside

pub fn Choice.group_of(self, lineup: Lineup) -> Group {
  claim (result is :set_aside) == (lineup is not :five(_))
  claim if lineup is :five(players) {
    (result is :matching) == every player, pick in @picks {
      if pick is :on { players.has(player) } else { not players.has(player) }
    }
  }

  :five(players) = lineup else return :set_aside
  if @picks.all((player, pick) => players.has(player) == (pick is :on)) {
    :matching
  } else {
    :other
  }
}

fn Choice.puts(self, stint: Stint, group: Group) -> Bool {
  @group_of(stint.stretch.lineup) == group
}

// Returns the positions of the stints in one group, in order.
pub fn Choice.positions(self, stints: [Stint], group: Group) -> List<Size> {
  claim result == range_list(0, stints.size).filter(at => @puts(stints[at], group))
  claim adds_up(@tally(stints, group), stints, result)

  var found = List<Size>()
  for at, stint in stints {
    if @puts(stint, group) { found.push(at) }
  }

  found
}

pub fn Choice.tally(self, stints: [Stint], group: Group) -> Tally {
  Tally {
    seconds: stints.sum(stint => if @puts(stint, group) { stint.tally.seconds } else { 0 }),
    scored: stints.sum(stint => if @puts(stint, group) { stint.tally.scored } else { 0 }),
    conceded: stints.sum(stint => if @puts(stint, group) { stint.tally.conceded } else { 0 }),
  }
}

pub data OnOff { on: Tally, off: Tally }

// Divides the play of the rest of the combination by whether this player was on the court.
pub fn Choice.on_and_off(self, stints: [Stint], player: Player) -> OnOff {
  var with_him = copy self, without_him = copy self
  with_him.set(player, :on)
  without_him.set(player, :off)
  OnOff { on: with_him.tally(stints, :matching), off: without_him.tally(stints, :matching) }
}

pub proof fn groups_add_up(choice: Choice, stints: [Stint]) {
  claim is_sum(
    season.total(stints),
    choice.tally(stints, :matching),
    choice.tally(stints, :other),
    choice.tally(stints, :set_aside),
  )
}

// With nobody else chosen, a player's numbers on, off and unknown add up to the team's.
pub proof fn on_off_and_unknown_add_up(anyone: Choice, stints: [Stint], player: Player) {
  require anyone.picks.is_empty()
  claim is_sum(
    season.total(stints),
    anyone.on_and_off(stints, player).on,
    anyone.on_and_off(stints, player).off,
    anyone.tally(stints, :set_aside),
  )
}

spec fn is_sum(whole: Tally, a: Tally, b: Tally, c: Tally) -> Bool {
  whole.scored == a.scored + b.scored + c.scored
    and whole.conceded == a.conceded + b.conceded + c.conceded
    and whole.seconds == a.seconds + b.seconds + c.seconds
}

spec fn adds_up(whole: Tally, stints: [Stint], positions: [Size]) -> Bool {
  whole.scored == positions.sum(at => stints.get(at)?.tally.scored else 0)
    and whole.conceded == positions.sum(at => stints.get(at)?.tally.conceded else 0)
    and whole.seconds == positions.sum(at => stints.get(at)?.tally.seconds else 0)
}

// A combination of players who are on or off the court, and how it divides a season.
import ./court { Lineup }
import ./season { Stint, Tally }
import ./sheet { Player }

pub type Pick = on | off

// A player who isn't in `picks` may be either.
pub data Choice { picks: Map<Player, Pick> = Map() }

pub fn Choice.set(edit self, player: Player, pick: Pick?) {
  claim @picks.get(player) == pick
  claim every other: Player {
    other == player or @picks.get(other) == (old @picks).get(other)
  }

  if pick is some(chosen) { @picks[player] = chosen } else { _ = @picks.swap_remove(player) }
}

pub type Group = matching | other | set_aside

pub fn Choice.group_of(self, lineup: Lineup) -> Group {
  claim every group: Group { (result == group) == @is_in(lineup, group) }

  :five(players) = lineup else return :set_aside
  if @picks.all((player, pick) => players.has(player) == (pick is :on)) {
    :matching
  } else {
    :other
  }
}

fn Choice.puts(self, stint: Stint, group: Group) -> Bool {
  @group_of(stint.stretch.lineup) == group
}

// Returns the positions of the stints in one group, in order.
pub fn Choice.positions(self, stints: [Stint], group: Group) -> List<Size> {
  claim result == range_list(0, stints.size).filter(at => @puts(stints[at], group))
  claim is_total_at(@tally(stints, group), stints, result)

  var found = List<Size>()
  for at, stint in stints {
    if @puts(stint, group) { found.push(at) }
  }

  found
}

pub fn Choice.tally(self, stints: [Stint], group: Group) -> Tally {
  claim is_total(result, stints, lineup => @is_in(lineup, group))

  Tally {
    seconds: stints.sum(stint => if @puts(stint, group) { stint.tally.seconds } else { 0 }),
    scored: stints.sum(stint => if @puts(stint, group) { stint.tally.scored } else { 0 }),
    conceded: stints.sum(stint => if @puts(stint, group) { stint.tally.conceded } else { 0 }),
  }
}

pub data OnOff { on: Tally, off: Tally }

// Divides the play of the rest of the combination by whether this player was on the court.
pub fn Choice.on_and_off(self, stints: [Stint], player: Player) -> OnOff {
  claim @divides(result, stints, player)

  var with_him = copy self, without_him = copy self
  with_him.set(player, :on)
  without_him.set(player, :off)
  prove every lineup: Lineup {
    with_him.is_met_by(lineup) == @is_met_with(lineup, player, :on)
  }

  prove every lineup: Lineup {
    without_him.is_met_by(lineup) == @is_met_with(lineup, player, :off)
  }

  OnOff { on: with_him.tally(stints, :matching), off: without_him.tally(stints, :matching) }
}

pub spec fn Choice.is_met_by(self, lineup: Lineup) -> Bool {
  lineup is :five(players)
    and every player: Player { suits(@picks.get(player), players.has(player)) }
}

// The same, with `pick` in place of whatever was chosen for one player.
pub spec fn Choice.is_met_with(self, lineup: Lineup, player: Player, pick: Pick) -> Bool {
  lineup is :five(players) and suits(pick, players.has(player)) and every other: Player {
    other == player or suits(@picks.get(other), players.has(other))
  }
}

spec fn suits(pick: Pick?, is_on_court: Bool) -> Bool {
  match pick {
    some(:on) => is_on_court
    some(:off) => not is_on_court
    none => true
  }
}

pub spec fn Choice.is_in(self, lineup: Lineup, group: Group) -> Bool {
  match group {
    :matching => @is_met_by(lineup)
    :other => lineup is :five(_) and not @is_met_by(lineup)
    :set_aside => lineup is not :five(_)
  }
}

pub spec fn Choice.divides(self, split: OnOff, stints: [Stint], player: Player) -> Bool {
  is_total(split.on, stints, lineup => @is_met_with(lineup, player, :on))
    and is_total(split.off, stints, lineup => @is_met_with(lineup, player, :off))
}

// Whether a tally is the sum of just the stints whose lineups count.
pub spec fn is_total(whole: Tally, stints: [Stint], counts: fn(Lineup) -> Bool) -> Bool {
  whole.seconds
      == stints.sum(stint => if counts(stint.stretch.lineup) { stint.tally.seconds } else { 0 })
    and whole.scored
      == stints.sum(stint => if counts(stint.stretch.lineup) { stint.tally.scored } else { 0 })
    and whole.conceded
      == stints.sum(stint => if counts(stint.stretch.lineup) { stint.tally.conceded } else { 0 })
}

spec fn is_total_at(whole: Tally, stints: [Stint], positions: [Size]) -> Bool {
  whole.scored == positions.sum(at => stints.get(at)?.tally.scored else 0)
    and whole.conceded == positions.sum(at => stints.get(at)?.tally.conceded else 0)
    and whole.seconds == positions.sum(at => stints.get(at)?.tally.seconds else 0)
}

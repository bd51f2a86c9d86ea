// Works out who was on the court for one team at each of a Period's moments.
//
// Each period stands alone, because scorers don't write down the changes that are made in a break.
import ./conflict
import ./evidence { Clue, agrees, all_agree, is_within, leads_to, no_more_than }
import ./headcount { Headcount }
import ./sheet { Member, Play, Player, Side }

pub type Five = Set<Player> where it.size == 5

pub type Lineup =
  | five(Five)
  | partial(Set<Player>)  // Fewer than five players are known.
  | conflict(line: Int)   // No five players fit the period's plays, from this line on.

// Returns the lineup at each moment. If the plays contradict each other, a substitution is probably
// missing. Nothing says when it was made, so the whole period is in doubt.
pub fn reconstruct(plays: [Play], side: Side) -> List<Lineup> {
  claim result.size == plays.size + 1

  // Whatever really happened, nobody is put on the court who wasn't there, and a sheet that could
  // be true is never called a conflict.
  claim every courts: List<Set<Player>> {
    if fits(courts, plays, side) {
      every at, lineup in result { is_true_of(lineup, courts[at]) }
    }
  }

  claim every roster: List<Member> {
    if every play in plays { play.is_from(side, roster) } {
      every lineup in result { lineup.is_from(roster) }
    }
  }

  clues = plays.map(play => clue_in(play, side))
  if not conflict.exists(clues) { return lineups_of(known_players(clues)) }
  List.filled(plays.size + 1, Lineup.conflict(plays[conflict.first(clues)].line))
}

// This moves each set into its lineup, where `map` would copy it.
fn lineups_of(take known: List<Set<Player>>) -> List<Lineup> {
  claim result.size == (old known).size
  claim every at, lineup in result { identical(lineup, lineup_of((old known)[at])) }

  var lineups = List<Lineup>()
  for players in take known { lineups.push(lineup_of(players)) }
  lineups
}

fn lineup_of(take players: Set<Player>) -> Lineup {
  claim every court: Set<Player> {
    if court.size == 5 and is_within(old players, court) { is_true_of(result, court) }
  } by {
    no_more_than(old players, court)
  }

  if players.size == 5 { :five(players) } else { :partial(players) }
}

// Returns the players who must have been on the court at each moment.
fn known_players(clues: [Clue]) -> List<Set<Player>> {
  claim result.size == clues.size + 1
  claim every courts: List<Set<Player>> {
    if all_agree(clues, courts) { all_within(result, courts) }
  }

  claim only_from(clues, result)

  // Running the period backward finds the starters from what they did later.
  var known = known_to_stay(clues)
  backward = evidence.backward(clues)
  from_later = known_to_stay(backward)
  prove every courts: List<Set<Player>> {
    if all_agree(clues, courts) { all_within(from_later, courts.reversed()) }
  }

  for at in 0..clues.size + 1 {
    invariant only_from(clues, known)

    known[at].add_all(from_later[clues.size - at])
  }

  known
}

// Returns the players at each moment who have shown up by then, and can't have left since.
fn known_to_stay(clues: [Clue]) -> List<Set<Player>> {
  claim result.size == clues.size + 1
  claim every courts: List<Set<Player>> {
    if all_agree(clues, courts) { all_within(result, courts) }
  }

  claim only_from(clues, result)

  var known = List.filled(clues.size + 1, Set<Player>())
  var count = Headcount.new(), in_doubt = Set<Player>()
  for at, clue in clues {
    invariant only_from(clues, known) and are_named_by(clues, in_doubt)
    invariant every courts: List<Set<Player>> {
      if all_agree(clues, courts) { all_within(known, courts) and count.is_true_of(courts[at]) }
    }

    _ = count.follow(clue)
    known[at + 1] = carry(known[at], clue)

    // Anyone may be the unnamed player who left, unless the rest of the period rules that out.
    if clue is :swap(_, none) {
      in_doubt.add_all(known[at])
      known[at + 1].add_all(in_doubt.filter(player => count.needs(player, clues, at + 1)))
    }
  }

  known
}

fn clue_in(play: Play, side: Side) -> Clue {
  claim every before: Set<Player>, after: Set<Player> {
    if allows(play, side, before, after) { agrees(result, before, after) }
  }

  if play.side != side { return :nothing }
  match play.action {
    :substitution(leaving) => :swap(play.player, leaving)
    :foul(:technical) => :nothing  // A player on the bench can be given one.
    :start | :two | :three | :foul(:personal) | :free_throw(_, _) => if play.player
        is some(player) {
      :seen(player)
    } else {
      :nothing
    }
  }
}

// Returns who is certain to be on the court after a clue, given who was before it.
fn carry(take known: Set<Player>, clue: Clue) -> Set<Player> {
  claim every before: Set<Player>, after: Set<Player> {
    if is_within(old known, before) and leads_to(clue, before, after) { is_within(result, after) }
  }

  claim every roster: List<Member> {
    if clue.is_from(roster) and all_listed(old known, roster) { all_listed(result, roster) }
  }

  match clue {
    :nothing => {}
    :seen(player) => known.add(player)
    :swap(joins, leaves) => {
      // If the sheet doesn't say who left, it could have been any of them.
      if leaves is some(player) { known.swap_remove(player) } else { known.clear() }
      if joins is some(player) { known.add(player) }
    }
  }

  known
}

// Whether a team that had these players on the court at each moment could have made these plays.
pub spec fn fits(courts: [Set<Player>], plays: [Play], side: Side) -> Bool {
  courts.size == plays.size + 1
    and every court in courts { court.size == 5 }
    and every at, play in plays { allows(play, side, courts[at], courts[at + 1]) }
}

spec fn allows(play: Play, side: Side, before: Set<Player>, after: Set<Player>) -> Bool {
  if play.side == side and play.action is :substitution(leaving) {
    return any went in before {
      any came in after {
        not before.has(came)
          and (leaving is none or leaving == went)
          and (play.player is none or play.player == came)
          and every player: Player {
            after.has(player) == (player == came or before.has(player) and player != went)
          }
      }
    }
  }

  is_on_court = play.side == side and play.action is not :foul(:technical)
  (every player: Player { after.has(player) == before.has(player) })
    and if is_on_court and play.player is some(actor) { before.has(actor) }
}

pub spec fn is_true_of(lineup: Lineup, court: Set<Player>) -> Bool {
  match lineup {
    :five(players) => is_within(players, court) and is_within(court, players)
    :partial(players) => is_within(players, court)
    :conflict(_) => false
  }
}

pub spec fn Lineup.is_from(self, roster: [Member]) -> Bool {
  if self is :five(players) { all_listed(players, roster) }
}

spec fn all_listed(players: Set<Player>, roster: [Member]) -> Bool {
  every player in players { sheet.is_listed(player, roster) }
}

// Any roster that has everyone in the clues has these players too.
spec fn are_named_by(clues: [Clue], players: Set<Player>) -> Bool {
  every roster: List<Member> {
    if every clue in clues { clue.is_from(roster) } { all_listed(players, roster) }
  }
}

spec fn only_from(clues: [Clue], known: [Set<Player>]) -> Bool {
  every players in known { are_named_by(clues, players) }
}

spec fn all_within(known: [Set<Player>], courts: [Set<Player>]) -> Bool {
  known.size == courts.size and every at, players in known { is_within(players, courts[at]) }
}

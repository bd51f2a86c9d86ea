// What a play shows about who is on the court for one team.
import ./sheet { Member, Player, is_listed }

pub type Clue = nothing | seen(Player) | swap(joins: Player?, leaves: Player?)

pub fn Clue.reversed(self) -> Clue {
  if self is :swap(joins, leaves) { :swap(leaves, joins) } else { self }
}

// Returns the clues of the same period, played from its end to its start.
pub fn backward(clues: [Clue]) -> List<Clue> { clues.reversed().map(clue => clue.reversed()) }

pub spec fn Clue.is_from(self, roster: [Member]) -> Bool {
  match self {
    :nothing => true
    :seen(player) => is_listed(player, roster)
    :swap(joins, leaves) => (if joins is some(came) { is_listed(came, roster) })
      and if leaves is some(went) { is_listed(went, roster) }
  }
}

pub spec fn is_within(players: Set<Player>, court: Set<Player>) -> Bool {
  every player in players { court.has(player) }
}

pub spec fn all_agree(clues: [Clue], courts: [Set<Player>]) -> Bool {
  courts.size == clues.size + 1
    and every court in courts { court.size == 5 }
    and every at, clue in clues { agrees(clue, courts[at], courts[at + 1]) }
}

pub spec fn agrees(clue: Clue, before: Set<Player>, after: Set<Player>) -> Bool {
  leads_to(clue, before, after) and leads_to(clue.reversed(), after, before)
}

pub spec fn leads_to(clue: Clue, before: Set<Player>, after: Set<Player>) -> Bool {
  match clue {
    :nothing => is_within(before, after)
    :seen(player) => is_within(before, after) and before.has(player)
    :swap(joins, leaves) => any went in before {
      any came in after {
        is_swap(before, after, went, came)
          and (leaves is none or leaves == went)
          and (joins is none or joins == came)
      }
    }
  }
}

pub spec fn is_swap(before: Set<Player>, after: Set<Player>, went: Player, came: Player) -> Bool {
  not before.has(came) and every player: Player {
    after.has(player) == (player == came or before.has(player) and player != went)
  }
}

pub proof fn no_more_than(players: Set<Player>, court: Set<Player>) {
  claim if is_within(players, court) {
    players.size <= court.size and if players.size == court.size { is_within(court, players) }
  }

  if is_within(players, court) { pigeonhole(players.keys(), player => player, court.keys()) }
}

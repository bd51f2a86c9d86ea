// The five-player lineups that make up a combination.
part proofs/fives

import ./choice { Choice, Pick, is_total }
import ./court { Lineup }
import ./evidence { is_within, no_more_than }
import ./season { Season, Stint, Tally }
import ./sheet { Member, Player }

// One lineup in the list, with its numbers.
pub data FiveRow { members: List<Member>, tally: Tally }

// Returns the combination that has just these five on the court.
pub fn FiveRow.choice(self) -> Choice {
  claim every lineup: Lineup { result.is_met_by(lineup) == are_on_court(@members, lineup) }

  var choice = Choice {}
  for at, member in @members {
    invariant every player: Player {
      choice.picks.get(player)
        == if sheet.is_listed(player, @members[..at]) { some(Pick.on) } else { none }
    }

    choice.set(member.player, :on)
  }

  choice
}

// Returns each lineup that fits the combination, with the one that played longest first.
pub fn within(whole: Season, choice: Choice) -> List<FiveRow> {
  // The lineups add up to the combination.
  claim make_up_combination(result.map(row => row.tally), whole.stints, choice)

  // Each has the numbers of just the stints that it opens into.
  claim if whole.lists_everyone() {
    every row in result {
      is_total(row.tally, whole.stints, lineup => are_on_court(row.members, lineup))
    }
  }

  // Each of the combination's stints is under one lineup, and no other stint is under any.
  claim if whole.lists_everyone() {
    every stint in whole.stints {
      result.count(row => are_on_court(row.members, stint.stretch.lineup))
        == Int(choice.is_met_by(stint.stretch.lineup))
    }
  }

  tallies = tallies_by_members(whole, choice)
  proof keys_are_lineups(tallies, whole, choice)
  tallies.entry_list()
    .map(entry => FiveRow { members: entry.key, tally: entry.value })
    .sorted_by(row => -row.tally.seconds)
}

fn tallies_by_members(whole: Season, choice: Choice) -> Map<List<Member>, Tally> {
  claim make_up_combination(result.values(), whole.stints, choice)
  claim is_grouping(result, whole.stints, whole.players, choice)

  var tallies = Map<List<Member>, Tally>()
  for at, stint in whole.stints {
    invariant make_up_combination(tallies.values(), whole.stints[..at], choice)
    invariant is_grouping(tallies, whole.stints[..at], whole.players, choice)

    if choice.group_of(stint.stretch.lineup) is :matching {
      add_to(edit tallies, members_of(stint.stretch.lineup, whole.players), stint.tally)
    }
  }

  tallies
}

fn members_of(lineup: Lineup, roster: [Member]) -> List<Member> {
  claim result == listed(lineup, roster)

  :five(players) = lineup else panic("only a full five matches a combination")
  roster.filter(member => players.has(member.player))
}

fn add_to(edit tallies: Map<List<Member>, Tally>, members: List<Member>, more: Tally) {
  claim tallies.values().sum(tally => tally.seconds)
    == (old tallies).values().sum(tally => tally.seconds) + more.seconds
  claim tallies.values().sum(tally => tally.scored)
    == (old tallies).values().sum(tally => tally.scored) + more.scored
  claim tallies.values().sum(tally => tally.conceded)
    == (old tallies).values().sum(tally => tally.conceded) + more.conceded
  claim tallies.has(members)
    and is_sum(tallies[members], (old tallies).get(members) else Tally {}, more)
  claim every other: List<Member> {
    other == members or tallies.get(other) == (old tallies).get(other)
  }

  edit sum = tallies.get_or_insert(members, Tally {})
  sum.seconds += more.seconds
  sum.scored += more.scored
  sum.conceded += more.conceded
}

pub spec fn are_on_court(members: [Member], lineup: Lineup) -> Bool {
  lineup is :five(players) and every member in members { players.has(member.player) }
}

spec fn is_sum(whole: Tally, a: Tally, b: Tally) -> Bool {
  whole.seconds == a.seconds + b.seconds
    and whole.scored == a.scored + b.scored
    and whole.conceded == a.conceded + b.conceded
}

spec fn make_up_combination(parts: [Tally], stints: [Stint], choice: Choice) -> Bool {
  parts.sum(part => part.seconds) == stints.sum(stint => if choice.is_met_by(stint.stretch.lineup) {
    stint.tally.seconds
  } else {
    0
  })
    and parts.sum(part => part.scored)
      == stints.sum(stint => if choice.is_met_by(stint.stretch.lineup) {
        stint.tally.scored
      } else {
        0
      })
    and parts.sum(part => part.conceded)
      == stints.sum(stint => if choice.is_met_by(stint.stretch.lineup) {
        stint.tally.conceded
      } else {
        0
      })
}

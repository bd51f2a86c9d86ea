// Why grouping stints by their members gives each lineup just the stints that it opens into.
part of fives

spec fn listed(lineup: Lineup, roster: [Member]) -> [Member] {
  :five(players) = lineup else return []
  roster.filter(member => players.has(member.player))
}

spec fn is_under(members: [Member], lineup: Lineup, roster: [Member], choice: Choice) -> Bool {
  choice.is_met_by(lineup) and listed(lineup, roster) == members
}

spec fn is_grouping(
  tallies: Map<List<Member>, Tally>,
  stints: [Stint],
  roster: [Member],
  choice: Choice,
) -> Bool {
  every members: List<Member> {
    tallies.has(members)
        == (stints.count(stint => is_under(members, stint.stretch.lineup, roster, choice)) > 0)
      and is_total(
        tallies.get(members) else Tally {},
        stints,
        lineup => is_under(members, lineup, roster, choice),
      )
  }
}

proof fn keys_are_lineups(tallies: Map<List<Member>, Tally>, whole: Season, choice: Choice) {
  require is_grouping(tallies, whole.stints, whole.players, choice)
  claim every entry in tallies.entry_list() {
    if whole.lists_everyone() {
      is_total(entry.value, whole.stints, lineup => are_on_court(entry.key, lineup))
    }
  } by {
    opens_into_its_own(entry.key, whole, choice)
  }

  claim every stint in whole.stints {
    if whole.lists_everyone() {
      tallies.entry_list().count(entry => are_on_court(entry.key, stint.stretch.lineup))
        == Int(choice.is_met_by(stint.stretch.lineup))
    }
  } by {
    under_one_key(tallies, whole, choice, stint)
  }
}

proof fn under_one_key(
  tallies: Map<List<Member>, Tally>,
  whole: Season,
  choice: Choice,
  stint: Stint,
) {
  require is_grouping(tallies, whole.stints, whole.players, choice), whole.lists_everyone()
  require any each in whole.stints { identical(each, stint) }

  spec lineup = stint.stretch.lineup
  claim tallies.entry_list().count(entry => are_on_court(entry.key, lineup))
    == Int(choice.is_met_by(lineup))

  prove every entry in tallies.entry_list() {
    are_on_court(entry.key, lineup) == is_under(entry.key, lineup, whole.players, choice)
  } by {
    opens_into_its_own(entry.key, whole, choice)
  }

  if choice.is_met_by(lineup) {
    own = listed(lineup, whole.players)
    prove tallies.has(own)
  }
}

proof fn opens_into_its_own(members: [Member], whole: Season, choice: Choice) {
  require whole.lists_everyone()
  require any stint in whole.stints {
    is_under(members, stint.stretch.lineup, whole.players, choice)
  }

  claim every stint in whole.stints {
    are_on_court(members, stint.stretch.lineup)
      == is_under(members, stint.stretch.lineup, whole.players, choice)
  }

  if whole.stints.first_where(
    stint => is_under(members, stint.stretch.lineup, whole.players, choice)
  ) is some(first) {
    prove every stint in whole.stints {
      are_on_court(members, stint.stretch.lineup)
        == is_under(members, stint.stretch.lineup, whole.players, choice)
    } by {
      no_room_for_another(first.stretch.lineup, stint.stretch.lineup, whole.players, choice)
    }
  }
}

// If all of one five are on the court, nobody else is.
proof fn no_room_for_another(own: Lineup, other: Lineup, roster: [Member], choice: Choice) {
  require choice.is_met_by(own), own.is_from(roster)
  claim are_on_court(listed(own, roster), other)
    == is_under(listed(own, roster), other, roster, choice)

  if own is :five(these) and other is :five(those) and are_on_court(listed(own, roster), other) {
    no_more_than(these, those)
    filter_same(roster, member => these.has(member.player), member => those.has(member.player))
  }
}

// The numbers for one combination. They're worked out when it's chosen, and not for every frame.
import ./choice { Choice, OnOff, Pick, is_total }
import ./season { Season, Tally }
import ./sheet { Member }

// `within` divides the rest of the combination by this player, and `overall` the whole season.
pub data Row { member: Member, pick: Pick?, within: OnOff, overall: OnOff }

pub data Report {
  choice: Choice,
  matching: Tally,
  other: Tally,
  set_aside: Tally,
  total: Tally,
  rows: List<Row>,
}

pub fn Report.new(whole: Season, choice: Choice) -> Report {
  claim identical(result.choice, choice) and result.is_true_of(whole)

  stints = whole.stints
  Report {
    choice,
    matching: choice.tally(stints, :matching),
    other: choice.tally(stints, :other),
    set_aside: choice.tally(stints, :set_aside),
    total: season.total(stints),
    rows: whole.players.map(member => row_of(member, whole, choice)),
  }
}

fn row_of(member: Member, whole: Season, choice: Choice) -> Row {
  claim result.member == member and result.is_true_of(whole, choice)

  Row {
    member,
    pick: choice.picks.get(member.player),
    within: choice.on_and_off(whole.stints, member.player),
    overall: Choice {}.on_and_off(whole.stints, member.player),
  }
}

// Whether each number is the sum of the stints that it stands for, and each player has his row.
pub spec fn Report.is_true_of(self, whole: Season) -> Bool {
  is_total(@matching, whole.stints, lineup => @choice.is_in(lineup, :matching))
    and is_total(@other, whole.stints, lineup => @choice.is_in(lineup, :other))
    and is_total(@set_aside, whole.stints, lineup => @choice.is_in(lineup, :set_aside))
    and is_total(@total, whole.stints, _ => true)
    and @rows.size == whole.players.size
    and every at, row in @rows {
      row.member == whole.players[at] and row.is_true_of(whole, @choice)
    }
}

spec fn Row.is_true_of(self, whole: Season, choice: Choice) -> Bool {
  player = @member.player
  @pick == choice.picks.get(player)
    and choice.divides(@within, whole.stints, player)
    and is_total(@overall.on, whole.stints, lineup => lineup is :five(five) and five.has(player))
    and is_total(
      @overall.off,
      whole.stints,
      lineup => lineup is :five(five) and not five.has(player),
    )
}

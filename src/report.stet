// The numbers for one combination. They're worked out when it's chosen, and not for every frame.
import ./choice { Choice, OnOff, Pick, is_total }
import ./season { Season, Stint, Tally }
import ./sheet { Member, Player }

// `within` divides the rest of the combination by this player, and `overall` all that's kept.
pub data PlayerRow { member: Member, pick: Pick?, within: OnOff, overall: OnOff }

pub data Report {
  choice: Choice,
  matching: Tally,
  other: Tally,
  set_aside: Tally,
  filtered_out: Tally,
  total: Tally,
  rows: List<PlayerRow>,
}

// `kept` is what the filters leave of the whole season.
pub fn Report.new(whole: Season, kept: Season, choice: Choice) -> Report {
  claim identical(result.choice, choice) and result.is_true_of(whole, kept)

  stints = kept.stints
  total = season.total(whole.stints)
  Report {
    choice,
    matching: choice.tally(stints, :matching),
    other: choice.tally(stints, :other),
    set_aside: choice.tally(stints, :set_aside),
    filtered_out: total.minus(season.total(stints)),
    total,
    rows: kept.players.map(member => row_of(member, kept, choice)),
  }
}

fn row_of(member: Member, kept: Season, choice: Choice) -> PlayerRow {
  claim result.member == member and result.is_true_of(kept, choice)

  PlayerRow {
    member,
    pick: choice.picks.get(member.player),
    within: choice.on_and_off(kept.stints, member.player),
    overall: Choice {}.on_and_off(kept.stints, member.player),
  }
}

// Whatever is kept, the summary's rows and each player's sums end in the team's totals.
pub proof fn everything_adds_up(shown: Report, whole: Season, kept: Season) {
  require shown.is_true_of(whole, kept)
  claim shown.makes_total_with(shown.matching, shown.other)
  claim every row in shown.rows { shown.makes_total_with(row.overall.on, row.overall.off) } by {
    on_off_and_unknown_make_all(
      row.overall, shown.set_aside, kept.stints, row.member.player, shown.choice,
    )
  }
}

// A step of that proof: each stint is just one of on, off and unknown.
proof fn on_off_and_unknown_make_all(
  split: OnOff,
  unknown: Tally,
  stints: [Stint],
  player: Player,
  choice: Choice,
) {
  require is_total(split.on, stints, lineup => lineup is :five(five) and five.has(player))
  require is_total(split.off, stints, lineup => lineup is :five(five) and not five.has(player))
  require is_total(unknown, stints, lineup => choice.is_in(lineup, :set_aside))
  claim split.on.seconds + split.off.seconds + unknown.seconds
    == stints.sum(stint => stint.tally.seconds)
  claim split.on.scored + split.off.scored + unknown.scored
    == stints.sum(stint => stint.tally.scored)
  claim split.on.conceded + split.off.conceded + unknown.conceded
    == stints.sum(stint => stint.tally.conceded)
}

spec fn Report.makes_total_with(self, a: Tally, b: Tally) -> Bool {
  a.seconds + b.seconds + @set_aside.seconds + @filtered_out.seconds == @total.seconds
    and a.scored + b.scored + @set_aside.scored + @filtered_out.scored == @total.scored
    and a.conceded + b.conceded + @set_aside.conceded + @filtered_out.conceded == @total.conceded
}

// Whether each number is the sum of the stints that it stands for, and each player has his row.
pub spec fn Report.is_true_of(self, whole: Season, kept: Season) -> Bool {
  is_total(@matching, kept.stints, lineup => @choice.is_in(lineup, :matching))
    and is_total(@other, kept.stints, lineup => @choice.is_in(lineup, :other))
    and is_total(@set_aside, kept.stints, lineup => @choice.is_in(lineup, :set_aside))
    and is_total(@total, whole.stints, _ => true)
    and @filtered_out.seconds == @total.seconds - kept.stints.sum(stint => stint.tally.seconds)
    and @filtered_out.scored == @total.scored - kept.stints.sum(stint => stint.tally.scored)
    and @filtered_out.conceded == @total.conceded - kept.stints.sum(stint => stint.tally.conceded)
    and @rows.size == kept.players.size
    and every at, row in @rows {
      row.member == kept.players[at] and row.is_true_of(kept, @choice)
    }
}

spec fn PlayerRow.is_true_of(self, kept: Season, choice: Choice) -> Bool {
  player = @member.player
  @pick == choice.picks.get(player)
    and choice.divides(@within, kept.stints, player)
    and is_total(@overall.on, kept.stints, lineup => lineup is :five(five) and five.has(player))
    and is_total(
      @overall.off,
      kept.stints,
      lineup => lineup is :five(five) and not five.has(player),
    )
}

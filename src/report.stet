// The numbers for one combination. They're worked out when it's chosen, and not for every frame.
import ./choice { Choice, OnOff, Pick }
import ./season { Season, Tally }
import ./sheet { Member }

// `within` divides the rest of the combination by this player, and `overall` the whole season.
pub data Row { member: Member, pick: Pick?, within: OnOff, overall: OnOff }

pub data Report {
  choice: Choice,
  matching: Tally,
  other: Tally,
  set_aside: Tally,
  total: Tally,
  rows: List<Row>,
}

pub fn Report.new(whole: Season, choice: Choice) -> Report {
  stints = whole.stints
  Report {
    choice,
    matching: choice.tally(stints, :matching),
    other: choice.tally(stints, :other),
    set_aside: choice.tally(stints, :set_aside),
    total: season.total(stints),
    rows: whole.players.map(member => Row {
      member,
      pick: choice.picks.get(member.player),
      within: choice.on_and_off(stints, member.player),
      overall: Choice {}.on_and_off(stints, member.player),
    }),
  }
}

// A slow model of the filters that README.md describes. It replays a game a second and a play at a
// time, and shares no code with the program's own cutting.
import random
import ./fixtures
import ./season { Tally }
import ./sheet { Period, Sheet, Side }
import ./simulated { plus }

// The filters on periods, the clock and the score.
pub data Wish { period_numbers: List<Int> = [], last: Int? = none, within: Int? = none }

// `substitutions` counts the team's earlier ones in the period, and `lines` are those of its plays.
pub data Part {
  period_index: Int,
  substitutions: Int,
  start: Int,
  end: Int,
  tally: Tally = Tally {},
  lines: List<Int> = [],
}

// One second, or one play with its free throws. `lead` is the score that it goes by.
type Step { part: Part, lead: Int }

pub fn kept_parts(game: Sheet, us: Side, wish: Wish) -> List<Part> {
  var parts = List<Part>(), lead = 0
  for at, period in game.periods {
    var is_open = false
    for step in steps_of(period, at, us, edit lead) {
      is_kept = (wish.period_numbers.is_empty() or wish.period_numbers.has(at + 1))
        and (wish.last is not some(seconds) or step.part.start <= seconds)
        and (wish.within is not some(points) or step.lead.abs() <= points)
      if is_kept
          and is_open
          and edit parts.last() is some(part)
          and part.substitutions == step.part.substitutions {
        part.end = step.part.end
        part.tally = plus(part.tally, step.part.tally)
        part.lines = (part.lines + step.part.lines).sorted()
      } else if is_kept {
        parts.push(step.part)
      }

      is_open = is_kept
    }
  }

  parts.filter(part => part.tally != Tally {})
}

fn steps_of(period: Period, at: Int, us: Side, edit lead: Int) -> List<Step> {
  var steps = List<Step>()
  var now = Part { period_index: at, substitutions: 0, start: period.length, end: period.length }
  var fouls = Map<(Side, sheet.FoulKind), Size>()  // The step of each team's latest.
  for play in period.plays {
    run_clock(edit steps, edit now, play.clock, lead)
    tally = Tally { scored: play.points_for(us), conceded: play.points_for(us.other()) }
    if play.action is :free_throw(kind, _) {
      edit foul = steps[fouls[(play.side.other(), kind)]].part
      foul.tally = plus(foul.tally, tally)
      foul.lines.push(play.line)
    } else {
      if play.action is :foul(kind) { fouls[(play.side, kind)] = steps.size }
      steps.push(Step { part: Part { ..now, tally, lines: [play.line] }, lead })
    }

    if play.side == us and play.action is :substitution(_) { now.substitutions += 1 }
    lead += tally.scored - tally.conceded
  }

  run_clock(edit steps, edit now, 0, lead)
  steps
}

fn run_clock(edit steps: List<Step>, edit now: Part, until: Int, lead: Int) {
  while now.start > until {
    now.end -= 1
    steps.push(Step { part: Part { ..now, tally: Tally { seconds: 1 } }, lead })
    now.start = now.end
  }
}

// Writes a game whose lead wanders across the limits. Many plays share a time, often 5:00, 2:00 or
// 0:00.
pub fn draw_sheet(edit rng: random.Rng, day: Int) -> Text {
  var text = ""
  for number in 1..=1 + rng.below(4) {
    var clock = [600, 300, 90][rng.below(3)], fouls = List<Text>()
    var squads = [[1, 2, 3, 4, 5, 6, 7, 8], [1, 2, 3, 4, 5, 6, 7, 8]]  // The first five are on.
    text.add("period {number} {sheet.clock_text(clock)}\n")
    if rng.below(4) > 0 { text.add("starters A1 A2 A3 A4 A5 B1 B2 B3 B4 B5\n") }
    for _ in 0..rng.below(60) {
      if rng.below(5) == 0 {
        (clock, fouls) = (max(clock - [1, 29, 30, 60, 60][rng.below(5)], 0), [])
      }

      side = Side.all[rng.below(2)]
      slot = rng.below(5)
      actor = "{side.letter}{squads[Int(side)][slot]}"
      play = match rng.below(10) {
        0 => "{actor} two"
        1 => "{actor} three"
        2 | 3 => {
          is_technical = rng.below(2) == 0
          fouls.push("{side.other().letter}? {if is_technical { "technical " } else { "" }}ft")
          "{actor} {if is_technical { "technical" } else { "foul" }}"
        }
        4 | 5 => {
          squads[Int(side)].swap(slot, 5 + rng.below(3))
          if rng.below(30) == 0 { continue }  // The scorer missed it.
          "{side.letter}{squads[Int(side)][slot]} for {actor}"
        }
        else => {
          shot = rng.choice(fouls) else continue
          "{shot} {if rng.below(4) == 0 { "missed" } else { "made" }}"
        }
      }

      text.add("{sheet.clock_text(clock)} {play}\n")
    }
  }

  fixtures.sheet_text(text, day)
}

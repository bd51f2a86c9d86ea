// Compares conflicts, and the players found when there's none, with a search of every lineup, on
// periods that leave players unnamed.
import random
import ./court
import ./fixtures
import ./sheet { Action, Play, Player }

type Jersey = Int where 1 <= it <= 7
type Step = acts(Jersey) | replaces(came: Jersey?, went: Jersey?)

// A lineup has a bit for each jersey. If it has fewer than five, the rest are players that the
// sheet never names, and 0 stands for one of those.
const anyone: List<u8> = [0, 1, 2, 4, 8, 16, 32, 64]

fn bit(jersey: Jersey) -> u8 { u8(1) << (jersey - 1) }

fn could_be(jersey: Jersey?) -> [u8] {
  if jersey is some(named) { anyone[named..named + 1] } else { anyone[..] }
}

fn every_lineup() -> Set<u8> {
  Set.of(List.filled_by(128, bits => u8(bits)).filter(lineup => lineup.count_ones() <= 5))
}

fn lineups_after(step: Step, possible: Set<u8>) -> Set<u8> {
  match step {
    :acts(jersey) => possible.filter(lineup => (lineup & bit(jersey)) != 0)
    :replaces(came, went) => {
      var after = Set<u8>()
      for lineup in possible {
        for leaves in could_be(went) {
          is_there = if leaves == 0 { lineup.count_ones() < 5 } else { (lineup & leaves) != 0 }
          if not is_there { continue }
          for joins in could_be(came) {
            if (lineup & joins) == 0 { after.add(lineup ^ leaves ^ joins) }
          }
        }
      }

      after
    }
  }
}

fn as_play(line: Int, step: Step) -> Play {
  (jersey, action) = match step {
    :acts(actor) => (some(actor), Action.two)
    :replaces(came, went) => (came, Action.substitution(went.map(named => fixtures.player(named))))
  }

  Play { line, clock: 0, side: :a, player: jersey.map(named => fixtures.player(named)), action }
}

// Some conflicts need long runs of baskets, and others many substitutions of one kind, so each
// period has its own odds, in tenths.
data Scorer { baskets: Int, names_who_came: Int, names_who_went: Int }

fn draw_scorer(edit rng: random.Rng) -> Scorer {
  Scorer { baskets: 4 + rng.below(6), names_who_came: rng.below(11), names_who_went: rng.below(11) }
}

fn Scorer.draw(self, edit rng: random.Rng) -> Step {
  first = Jersey(1 + rng.below(7))
  if rng.below(10) < @baskets { return :acts(first) }
  second = Jersey(1 + (first + rng.below(6)) % 7)
  :replaces(
    if rng.below(10) < @names_who_came { first } else { none },
    if rng.below(10) < @names_who_went { second } else { none },
  )
}

test "a period is a conflict from just the line at which no lineup is left" (seed: u64) {
  var rng = random.new(seed)
  for _ in 0..3 {
    scorer = draw_scorer(edit rng)
    var plays = List<Play>(), possible = every_lineup()
    for line in 0..60 {
      step = scorer.draw(edit rng)
      plays.push(as_play(line, step))
      left = lineups_after(step, possible)
      found = court.reconstruct(plays, :a)
      if left.is_empty() {
        expect found.all(lineup => lineup == :conflict(line))
        _ = plays.pop()
      } else {
        expect found.all(lineup => lineup is not :conflict(_))
        possible = left
      }
    }
  }
}

// Returns a period that could be true.
fn draw_period(edit rng: random.Rng) -> List<Step> {
  scorer = draw_scorer(edit rng)
  var steps = List<Step>(), possible = every_lineup()
  for _ in 0..rng.below(60) {
    step = scorer.draw(edit rng)
    left = lineups_after(step, possible)
    if left.is_empty() { continue }
    steps.push(step)
    possible = left
  }

  steps
}

// Returns the lineups that are possible at each moment, given the steps before it. As NOTES.md
// says, nobody is inferred from "A? for A?" having to change the five, so here it may leave them.
fn lineups_along(steps: [Step]) -> List<Set<u8>> {
  var along: List<Set<u8>> = [every_lineup()]
  for at, step in steps {
    var after = lineups_after(step, along[at])
    if step is :replaces(none, none) { after.add_all(along[at]) }
    along.push(after)
  }

  along
}

fn backward(step: Step) -> Step {
  if step is :replaces(came, went) { :replaces(went, came) } else { step }
}

test "it finds just the players who are in every lineup that's left" (seed: u64) {
  var rng = random.new(seed)
  for _ in 0..5 {
    steps = draw_period(edit rng)
    by_earlier = lineups_along(steps)
    by_later = lineups_along(steps.reversed().map(backward)).reversed()
    plays = List.filled_by(steps.size, at => as_play(at, steps[at]))
    for at, found in court.reconstruct(plays, :a) {
      possible = by_earlier[at].intersection(by_later[at])
      var certain = Set<Player>()
      for jersey in 1..=7 {
        if possible.all(lineup => (lineup & bit(jersey)) != 0) {
          certain.add(fixtures.player(jersey))
        }
      }

      expect found == if certain.size == 5 { :five(certain) } else { :partial(certain) }
    }
  }
}

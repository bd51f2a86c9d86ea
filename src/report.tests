// Compares reports with what really happened in simulated games.
import ./fives
import ./fixtures
import ./reader
import ./season { Stint }
import ./sheet { Side, TeamId }
import ./simulated { Event, Game, Scorer, Spell, plus }
import ./teammate

fn truth(games: [Game], on: [Int], off: [Int]) -> Tally {
  var sum = Tally {}
  for game in games {
    for spell in game.spells {
      if on.all(player => spell.court.has(player))
          and not off.any(player => spell.court.has(player)) {
        sum = plus(sum, spell.tally)
      }
    }
  }

  sum
}

const without_us =
  "date 2026-12-01\nteam A Bakers\nteam B Tides\nperiod 1 8:00\n1:00 A? two\nfinal 2-0"

fn season_of(games: [Game]) -> Season {
  Season.new(games.map(game => game.sheet()) + [reader.read(without_us)], TeamId.named("Suns"))
}

fn unfiltered(whole: Season, choice: Choice) -> Report { Report.new(whole, whole, choice) }

fn Report.row(self, player: Int) -> PlayerRow {
  @rows.first_where(row => row.member.name == "#{player}") else panic("he has no row")
}

test "with the starters listed, every number is the true one" (events: List<Event>) {
  games = [simulated.game(events.first_items(60), Scorer {}, each(Side.all))]
  var choice = Choice {}
  choice.set(fixtures.player(1), :on)
  choice.set(fixtures.player(2), :off)
  report = unfiltered(season_of(games), choice)
  expect report.set_aside == Tally {} and report.total == truth(games, [], [])
  expect report.matching == truth(games, [1], [2])
  expect plus(report.matching, report.other) == report.total
  for player in 3..=8 {
    row = report.row(player)
    expect row.within
      == OnOff { on: truth(games, [1, player], [2]), off: truth(games, [1], [2, player]) }
    expect row.overall == OnOff { on: truth(games, [player], []), off: truth(games, [], [player]) }
  }
}

test "without them, nobody gets more than is true, and the rest is unknown" (events: List<Event>) {
  games = [simulated.game(events.first_items(60), Scorer { lists_starters: false }, each(Side.all))]
  report = unfiltered(season_of(games), Choice {})
  for player in 1..=8 {
    found = report.row(player).overall
    expect is_at_most(found.on, truth(games, [player], []))
    expect is_at_most(found.off, truth(games, [], [player]))
    expect plus(plus(found.on, found.off), report.set_aside) == truth(games, [], [])
  }
}

fn is_at_most(part: Tally, whole: Tally) -> Bool {
  part.seconds <= whole.seconds and part.scored <= whole.scored and part.conceded <= whole.conceded
}

type Number = Int where 1 <= it <= 8

test "any combination has its true lineups and best teammate" (seed: u64, picks: [(Number, Pick)]) {
  games = simulated.games(seed, Scorer {})
  whole = season_of(games)
  chosen = Map.of_pairs(picks.first_items(4))
  on = chosen.keys().filter(player => chosen[player] is :on).map(player => Int(player))
  off = chosen.keys().filter(player => chosen[player] is :off).map(player => Int(player))
  var choice = Choice {}
  for player, pick in chosen { choice.set(fixtures.player(player), pick) }
  report = unfiltered(whole, choice)
  expect report.matching == truth(games, on, off) and report.total == truth(games, [], [])

  var sum = Tally {}
  lineups = fives.within(whole, choice)
  for row in lineups {
    players = row.members.filter_map(member => member.name.trim_prefix("#").to_int())
    expect players.size == 5 and row.tally == truth(games, players, [])
    sum = plus(sum, row.tally)
  }

  expect sum == report.matching and lineups.map(row => -row.tally.seconds).is_sorted()

  rivals = List
    .filled_by(8, at => at + 1)
    .filter(player => not on.has(player))
    .map(player => truth(games, on + [player], off))
    .filter(together => together.seconds > 0)
  expect teammate.best(report.rows).map(at => merit(report.rows[at].within.on))
    == rivals.map(merit).max()
}

fn merit(together: Tally) -> (Bool, Int, Int) {
  (together.seconds >= 300, together.rate() else panic("he didn't play"), together.seconds)
}

test "with jerseys left out, each stretch is still a true one" (seed: u64, lists_starters: Bool) {
  games = simulated.games(seed, Scorer { lists_starters, unnamed: each(10, 50) })
  stints = season_of(games).stints
  for at, game in games {
    expect_true(stints.filter(stint => stint.game_index == at), game.spells)
  }
}

test "a missing substitution sets aside its own period, once a line shows it" (seed: u64) {
  games = simulated.games(seed, Scorer { missed: 10 })
  for stint in season_of(games).stints {
    if games[stint.game_index].contradicted.has(stint.period_index) {
      expect stint.stretch.lineup is :conflict(_)
    } else {
      expect stint.stretch.lineup is :five(_)
    }
  }
}

test "the worst sheets still add up, and spoil no other period" (seed: u64, lists_starters: Bool) {
  games = simulated.games(seed, Scorer { lists_starters, unnamed: 20, missed: 10 })
  whole = season_of(games)
  report = unfiltered(whole, Choice {})
  for row in report.rows {
    expect plus(plus(row.overall.on, row.overall.off), report.set_aside) == truth(games, [], [])
  }

  for at, game in games {
    expect_true(
      whole.stints.filter(
        stint => stint.game_index == at and not game.incomplete.has(stint.period_index)
      ),
      game.spells.filter(spell => not game.incomplete.has(spell.period_index)),
    )
  }
}

// Each spell with time or points has to be one stint, which names nobody who wasn't there.
fn expect_true(stints: [Stint], spells: [Spell]) {
  played = spells.filter(spell => spell.tally != Tally {})
  expect stints.size == played.size
  for at, spell in played {
    stint = stints[at]
    expect stint.period_index == spell.period_index and stint.stretch.start == spell.start
    expect stint.tally == spell.tally
    expect match stint.stretch.lineup {
      :five(known) => Set.of(spell.court.map(fixtures.player)) == known
      :partial(known) => Set.of(spell.court.map(fixtures.player)).has_all(known)
      :conflict(_) => false
    }
  }
}

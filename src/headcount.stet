// Follows a period's clues, and counts how many players have to be on the court. Names alone can't
// do that: after "A6 for A?" none of the starters is certain to be there, but four of them are.
import ./evidence { Clue, all_agree, is_swap, is_within, leads_to, no_more_than }
import ./sheet { Player }

// The players who have shown up since some moment. At least `on_court` of them are still there.
type Cohort { players: Set<Player> = Set(), on_court: Int = 0 }

// A cohort starts with the period, and whenever an unnamed player leaves. The newest is first.
pub type Headcount { cohorts: List<Cohort> }

pub fn Headcount.new() -> Headcount {
  claim every court: Set<Player> { result.is_true_of(court) }

  Headcount { cohorts: [Cohort {}] }
}

// Returns false if this clue can't be true along with the earlier ones.
pub fn Headcount.follow(edit self, clue: Clue) -> Bool {
  claim every before: Set<Player>, after: Set<Player> {
    if before.size == 5 and (old self).is_true_of(before) and leads_to(clue, before, after) {
      result and @is_true_of(after)
    }
  }

  spec earlier = self
  for at in 0..@cohorts.size {
    invariant every before: Set<Player>, after: Set<Player> {
      if before.size == 5 and earlier.is_true_of(before) and leads_to(clue, before, after) {
        (every i in 0..at { holds(@cohorts[i], after) })
          and every i in at..@cohorts.size { holds(@cohorts[i], before) }
      }
    }

    if not @cohorts[at].follow(clue) { return false }
  }

  if clue is :swap(joins, none) {
    var newest = Cohort {}
    newest.see(joins)
    @cohorts = without_needless([newest] + @cohorts)
  }

  true
}

// Returns the five on the court, if the count leaves no doubt about them.
pub fn Headcount.five(self) -> Set<Player>? {
  claim every court: Set<Player> {
    if court.size == 5 and @is_true_of(court) and result is some(five) {
      is_within(five, court) and is_within(court, five)
    }
  }

  cohort = try @cohorts.first_where(each => each.on_court == 5 and each.players.size == 5)
  prove every court: Set<Player> {
    if court.size == 5 and @is_true_of(court) {
      is_within(cohort.players, court) and is_within(court, cohort.players)
    }
  } by {
    no_more_than(cohort.players, court)
  }

  cohort.players
}

// Whether a player has to be on the court now, because with him on the bench the clues from `next`
// on couldn't be true. The count has followed those before `next`.
pub fn Headcount.needs(self, player: Player, clues: [Clue], next: Size) -> Bool {
  require next <= clues.size
  claim every courts: List<Set<Player>> {
    if result and all_agree(clues, courts) and @is_true_of(courts[next]) {
      courts[next].has(player)
    }
  }

  var usual = copy self, without_him = copy self
  for edit cohort in without_him.cohorts { cohort.rule_out(player) }
  if not without_him.cohorts.all(cohort => cohort.is_possible()) { return true }
  for at in next..clues.size {
    invariant every courts: List<Set<Player>> {
      if all_agree(clues, courts) and @is_true_of(courts[next]) and not courts[next].has(player) {
        without_him.is_true_of(courts[at])
      }
    }

    // Once it makes no difference, it never will, and stopping keeps a long period quick.
    if without_him == usual { return false }
    _ = usual.follow(clues[at])
    if not without_him.follow(clues[at]) { return true }
  }

  false
}

// An older cohort has all of a newer one's players, so it only matters if it has more on the court.
// That leaves at most six cohorts, however long the period is.
fn without_needless(cohorts: [Cohort]) -> List<Cohort> {
  claim every court: Set<Player> {
    if every cohort in cohorts { holds(cohort, court) } {
      every cohort in result { holds(cohort, court) }
    }
  }

  var kept = List<Cohort>()
  for cohort in cohorts {
    if kept.all(newer => newer.on_court < cohort.on_court) { kept.push(cohort) }
  }

  kept
}

fn Cohort.follow(edit self, clue: Clue) -> Bool {
  claim every before: Set<Player>, after: Set<Player> {
    if before.size == 5 and holds(old self, before) and leads_to(clue, before, after) {
      result and holds(self, after)
    }
  }

  match clue {
    :nothing => true
    :seen(player) => {
      @see(player)
      @is_possible()
    }
    :swap(joins, leaves) => {
      @see(leaves)
      @rule_out(joins)
      if not @is_possible() { return false }
      @substitute(joins, leaves)
      true
    }
  }
}

// Notes that a player is on the court.
fn Cohort.see(edit self, player: Player?) {
  claim if player is some(named) { @players.has(named) }
  claim every court: Set<Player> {
    if holds(old self, court) and (if player is some(named) { court.has(named) }) {
      holds(self, court)
    }
  }

  if player is some(named) and @players.add(named) { @on_court += 1 }
}

// Notes that a player is on the bench, so that those on the court are among the others.
fn Cohort.rule_out(edit self, player: Player?) {
  claim every court: Set<Player> {
    if holds(old self, court) and (if player is some(named) { not court.has(named) }) {
      holds(self, court)
    }
  }

  if player is some(named) { @players.swap_remove(named) }
}

fn Cohort.substitute(edit self, joins: Player?, leaves: Player?) {
  claim every before: Set<Player>, after: Set<Player> {
    if holds(old self, before) and leads_to(:swap(joins, leaves), before, after) {
      holds(self, after)
    }
  }

  @on_court -= 1
  prove every before: Set<Player>, after: Set<Player> {
    if holds(old self, before) and leads_to(:swap(joins, leaves), before, after) {
      holds(self, after)
    }
  } by {
    overlap_loses_one(@players, before, after)
  }

  @rule_out(leaves)
  @see(joins)
}

fn Cohort.is_possible(self) -> Bool {
  claim every court: Set<Player> {
    if court.size == 5 and holds(self, court) { result }
  } by {
    overlap_limits(@players, court)
  }

  @on_court <= min(5, @players.size)
}

pub spec fn Headcount.is_true_of(self, court: Set<Player>) -> Bool {
  every cohort in @cohorts { holds(cohort, court) }
}

spec fn holds(cohort: Cohort, court: Set<Player>) -> Bool {
  cohort.on_court <= overlap(cohort.players, court)
}

spec fn overlap(players: Set<Player>, court: Set<Player>) -> Int {
  players.keys().count(player => court.has(player))
}

proof fn overlap_limits(players: Set<Player>, court: Set<Player>) {
  claim overlap(players, court) <= court.size and overlap(players, court) <= players.size
  claim if overlap(players, court) == players.size { is_within(players, court) }

  pigeonhole(players.keys().filter(player => court.has(player)), player => player, court.keys())
}

proof fn overlap_loses_one(players: Set<Player>, before: Set<Player>, after: Set<Player>) {
  claim every went: Player, came: Player {
    if is_swap(before, after, went, came) {
      overlap(players, before) - 1 <= overlap(players, after)
    }
  } by {
    pigeonhole(players.keys().filter(player => player == went), player => player, [went])
    prove overlap(players, before)
      <= overlap(players, after) + players.keys().count(player => player == went)
  }
}

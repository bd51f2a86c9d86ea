// Follows a period's clues, and counts how many players have to be on the court. Names alone can't
// do that: after "A6 for A?" none of the starters is certain to be there, but four of them are.
import ./evidence { Clue, all_agree, is_swap, is_within, leads_to, no_more_than }
import ./sheet { Player }

// The players who have shown up since some moment. At least `on_court` of them are still there.
type Group { players: Set<Player> = Set(), on_court: Int = 0 }

// A group starts with the period, and whenever an unnamed player leaves. The newest is first.
pub type Headcount { groups: List<Group> }

pub fn Headcount.new() -> Headcount {
  claim every court: Set<Player> { result.is_true_of(court) }

  Headcount { groups: [Group {}] }
}

// Returns false if this clue can't be true along with the earlier ones.
pub fn Headcount.follow(edit self, clue: Clue) -> Bool {
  claim every before: Set<Player>, after: Set<Player> {
    if before.size == 5 and (old self).is_true_of(before) and leads_to(clue, before, after) {
      result and @is_true_of(after)
    }
  }

  spec earlier = self
  for at in 0..@groups.size {
    invariant every before: Set<Player>, after: Set<Player> {
      if before.size == 5 and earlier.is_true_of(before) and leads_to(clue, before, after) {
        (every i in 0..at { holds(@groups[i], after) })
          and every i in at..@groups.size { holds(@groups[i], before) }
      }
    }

    if not @groups[at].follow(clue) { return false }
  }

  if clue is :swap(joins, none) {
    var newest = Group {}
    newest.see(joins)
    @groups = without_needless([newest] + @groups)
  }

  true
}

// Returns the five on the court, if the count leaves no doubt about them.
pub fn Headcount.five(self) -> Set<Player>? {
  claim every court: Set<Player> {
    if court.size == 5 and @is_true_of(court) and result is some(five) {
      is_within(five, court) and is_within(court, five)
    }
  }

  group = try @groups.first_where(each => each.on_court == 5 and each.players.size == 5)
  prove every court: Set<Player> {
    if court.size == 5 and @is_true_of(court) {
      is_within(group.players, court) and is_within(court, group.players)
    }
  } by {
    no_more_than(group.players, court)
  }

  group.players
}

// Whether a player has to be on the court now, because with him on the bench the clues from `next`
// on couldn't be true. The count has followed those before `next`.
pub fn Headcount.needs(self, player: Player, clues: [Clue], next: Size) -> Bool {
  require next <= clues.size
  claim every courts: List<Set<Player>> {
    if result and all_agree(clues, courts) and @is_true_of(courts[next]) {
      courts[next].has(player)
    }
  }

  var usual = copy self, without_him = copy self
  for edit group in without_him.groups { group.rule_out(player) }
  if not without_him.groups.all(group => group.is_possible()) { return true }
  for at in next..clues.size {
    invariant every courts: List<Set<Player>> {
      if all_agree(clues, courts) and @is_true_of(courts[next]) and not courts[next].has(player) {
        without_him.is_true_of(courts[at])
      }
    }

    // Once it makes no difference, it never will, and stopping keeps a long period quick.
    if without_him == usual { return false }
    _ = usual.follow(clues[at])
    if not without_him.follow(clues[at]) { return true }
  }

  false
}

// An older group has all of a newer one's players, so it only matters if it has more on the court.
// That leaves at most six groups, however long the period is.
fn without_needless(groups: [Group]) -> List<Group> {
  claim every court: Set<Player> {
    if every group in groups { holds(group, court) } {
      every group in result { holds(group, court) }
    }
  }

  var kept = List<Group>()
  for group in groups {
    if kept.all(newer => newer.on_court < group.on_court) { kept.push(group) }
  }

  kept
}

fn Group.follow(edit self, clue: Clue) -> Bool {
  claim every before: Set<Player>, after: Set<Player> {
    if before.size == 5 and holds(old self, before) and leads_to(clue, before, after) {
      result and holds(self, after)
    }
  }

  match clue {
    :nothing => true
    :seen(player) => {
      @see(player)
      @is_possible()
    }
    :swap(joins, leaves) => {
      @see(leaves)
      @rule_out(joins)
      if not @is_possible() { return false }
      @substitute(joins, leaves)
      true
    }
  }
}

// Notes that a player is on the court.
fn Group.see(edit self, player: Player?) {
  claim if player is some(named) { @players.has(named) }
  claim every court: Set<Player> {
    if holds(old self, court) and (if player is some(named) { court.has(named) }) {
      holds(self, court)
    }
  }

  if player is some(named) and @players.add(named) { @on_court += 1 }
}

// Notes that a player is on the bench, so that those on the court are among the others.
fn Group.rule_out(edit self, player: Player?) {
  claim every court: Set<Player> {
    if holds(old self, court) and (if player is some(named) { not court.has(named) }) {
      holds(self, court)
    }
  }

  if player is some(named) { @players.swap_remove(named) }
}

fn Group.substitute(edit self, joins: Player?, leaves: Player?) {
  claim every before: Set<Player>, after: Set<Player> {
    if holds(old self, before) and leads_to(:swap(joins, leaves), before, after) {
      holds(self, after)
    }
  }

  @on_court -= 1
  prove every before: Set<Player>, after: Set<Player> {
    if holds(old self, before) and leads_to(:swap(joins, leaves), before, after) {
      holds(self, after)
    }
  } by {
    overlap_loses_one(@players, before, after)
  }

  @rule_out(leaves)
  @see(joins)
}

fn Group.is_possible(self) -> Bool {
  claim every court: Set<Player> {
    if court.size == 5 and holds(self, court) { result }
  } by {
    overlap_limits(@players, court)
  }

  @on_court <= min(5, @players.size)
}

pub spec fn Headcount.is_true_of(self, court: Set<Player>) -> Bool {
  every group in @groups { holds(group, court) }
}

spec fn holds(group: Group, court: Set<Player>) -> Bool {
  group.on_court <= overlap(group.players, court)
}

spec fn overlap(players: Set<Player>, court: Set<Player>) -> Int {
  players.keys().count(player => court.has(player))
}

proof fn overlap_limits(players: Set<Player>, court: Set<Player>) {
  claim overlap(players, court) <= court.size and overlap(players, court) <= players.size
  claim if overlap(players, court) == players.size { is_within(players, court) }

  pigeonhole(players.keys().filter(player => court.has(player)), player => player, court.keys())
}

proof fn overlap_loses_one(players: Set<Player>, before: Set<Player>, after: Set<Player>) {
  claim every went: Player, came: Player {
    if is_swap(before, after, went, came) {
      overlap(players, before) - 1 <= overlap(players, after)
    }
  } by {
    pigeonhole(players.keys().filter(player => player == went), player => player, [went])
    prove overlap(players, before)
      <= overlap(players, after) + players.keys().count(player => player == went)
  }
}

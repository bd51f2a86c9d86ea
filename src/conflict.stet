// Whether any five players could have made a period's plays, whoever the unnamed ones were.
import ./evidence { Clue, agrees, all_agree, is_within }
import ./headcount { Headcount }
import ./sheet { Player }

pub fn exists(clues: [Clue]) -> Bool {
  claim every courts: List<Set<Player>> {
    if all_agree(clues, courts) { not result }
  }

  // Counting forward shows whether enough players went out.
  var forward = Headcount.new(), fives_before = List<Set<Player>?>()
  for at, clue in clues {
    invariant fives_before.size == at
    invariant every courts: List<Set<Player>> {
      if all_agree(clues, courts) {
        forward.is_true_of(courts[at]) and all_true(fives_before, courts)
      }
    }

    fives_before.push(if clue is :swap(none, none) { forward.five() } else { none })
    if not forward.follow(clue) { return true }
  }

  // Counting backward shows whether enough came in.
  var backward = Headcount.new()
  for at, clue in reverse clues {
    invariant every courts: List<Set<Player>> {
      if all_agree(clues, courts) { backward.is_true_of(courts[at]) }
    }

    if fives_before[at] is some(before) and changes_nobody(clue, before, backward) { return true }
    if not backward.follow(clue.reversed()) { return true }
  }

  false
}

// Even a substitution that names nobody has to change the five.
fn changes_nobody(clue: Clue, five: Set<Player>, later: Headcount) -> Bool {
  claim every before: Set<Player>, after: Set<Player> {
    if agrees(clue, before, after)
        and is_within(before, five)
        and after.size == 5
        and later.is_true_of(after) {
      not result
    }
  }

  clue is :swap(_, _) and later.five() is some(next) and next.has_all(five)
}

// More clues can't mend a conflict, so a binary search finds the one that starts it.
pub fn first(clues: [Clue]) -> Int {
  List.filled_by(clues.size, at => at).partition_point(at => not exists(clues[..at + 1]))
}

spec fn all_true(fives: [Set<Player>?], courts: [Set<Player>]) -> Bool {
  fives.size <= courts.size and every at, known in fives {
    if known is some(five) { is_within(five, courts[at]) and is_within(courts[at], five) }
  }
}

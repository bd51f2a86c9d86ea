// Plays out games in which the Suns' true lineups are known, and writes their sheets.
import random
import ./reader
import ./season { Tally }
import ./sheet { FoulKind, Sheet, Side }

pub type Slot = Int where 0 <= it < 5
pub type Seat = Int where 0 <= it < 3
pub type Wait = Int where 0 <= it <= 40

pub type Event =
  | pass(Wait)
  | we_score(Slot)
  | they_score
  | swap(Slot, Seat)
  | they_swap
  | they_foul(FoulKind, Slot, swaps: List<(Slot, Seat)>)
  | we_foul(Slot, swaps: List<(Slot, Seat)>)
  | bench_technical(Seat, swaps: List<(Slot, Seat)>)
  | foul_and_technical(Slot, Seat)  // We substitute between their two fouls.
  | next_period(Slot, Seat)

// How a sheet is kept. The numbers are the percent of jerseys that are written as "?", and of
// substitutions that aren't written at all.
pub data Scorer { lists_starters: Bool = true, unnamed: Int = 0, missed: Int = 0 }

// What really happened between two of our substitutions.
pub data Spell { period_index: Int, start: Int, court: List<Int>, tally: Tally = Tally {} }

// Our players are named "#1" to "#8", and wear different jerseys each day.
pub type Game {
  day: Int,
  us: Side,
  scorer: Scorer,
  rng: random.Rng,
  text: Text = "",
  period_index: Int = -1,
  clock: Int = 0,
  court: List<Int> = [1, 2, 3, 4, 5],
  bench: List<Int> = [6, 7, 8],
  on_paper: List<Int> = [],  // Who the written substitutions leave on.
  pub readonly spells: List<Spell> = [],
  pub readonly incomplete: Set<Int> = Set(),    // The periods that lack a substitution.
  pub readonly contradicted: Set<Int> = Set(),  // Those where a later line gives that away.
}

pub fn game(events: [Event], scorer: Scorer, us: Side, day: Int = 1, seed: u64 = 0) -> Game {
  var played = Game { day, us, scorer, rng: random.new(seed) }
  played.write_heading()
  played.start_period()
  for event in events { played.play(event) }
  played.pass(played.clock)
  played.write_final()
  played
}

// Three games, which are longer than a generated list of events would make them.
pub fn games(seed: u64, scorer: Scorer) -> List<Game> {
  var rng = random.new(seed)
  List.filled_by(3, at => {
    count = rng.below(150)
    events = List.filled_by(count, _ => draw_event(edit rng))
    us = Side.all[rng.below(2)]
    game(events, scorer, us, at + 1, u64(rng.below(1_000_000)))
  })
}

pub fn Game.sheet(self) -> Sheet {
  reader.read(@text) catch e { panic("{e.message}") }
}

pub fn plus(a: Tally, b: Tally) -> Tally {
  Tally {
    seconds: a.seconds + b.seconds,
    scored: a.scored + b.scored,
    conceded: a.conceded + b.conceded,
  }
}

fn draw_swap(edit rng: random.Rng) -> (Slot, Seat) {
  slot = Slot(rng.below(5))
  (slot, Seat(rng.below(3)))
}

fn draw_event(edit rng: random.Rng) -> Event {
  (slot, seat) = draw_swap(edit rng)
  count = rng.below(3)
  swaps = List.filled_by(count, _ => draw_swap(edit rng))
  match rng.below(30) {
    0..=7 => :pass(Wait(rng.below(41)))
    8..=9 => :they_score
    10..=11 => :swap(slot, seat)
    12 => :they_swap
    13..=14 => :they_foul(FoulKind.all[rng.below(2)], slot, swaps)
    15 => :we_foul(slot, swaps)
    16 => :bench_technical(seat, swaps)
    17 => :foul_and_technical(slot, seat)
    18 => :next_period(slot, seat)
    else => :we_score(slot)
  }
}

// A free throw is counted as its foul happens, before anyone comes in.
fn Game.play(edit self, event: Event) {
  match event {
    :pass(seconds) => @pass(min(seconds, @clock))
    :we_score(slot) => {
      @write_ours(slot, "two")
      @count(Tally { scored: 2 })
    }
    :they_score => {
      @write_theirs("1 three")
      @count(Tally { conceded: 3 })
    }
    :swap(slot, seat) => @substitute(slot, seat)
    :they_swap => @write_theirs("6 for {@us.other().letter}1")
    :they_foul(kind, shooter, swaps) => {
      (foul, shot) = if kind is :personal { ("foul", "ft") } else { ("technical", "technical ft") }
      @write_theirs("2 {foul}")
      @count(Tally { scored: 1 })
      @write_ours(shooter, "{shot} missed")
      @substitute_all(swaps)
      @write_ours(shooter, "{shot} made")
    }
    :we_foul(fouler, swaps) => {
      @write_ours(fouler, "foul")
      @count(Tally { conceded: 1 })
      @substitute_all(swaps)
      @write_theirs("3 ft made")
    }
    :bench_technical(seat, swaps) => {
      offender = @tag(@bench[seat])
      @write("{offender} technical")
      @count(Tally { conceded: 1 })
      @substitute_all(swaps)
      @write_theirs("3 technical ft made")
    }
    :foul_and_technical(slot, seat) => {
      @write_theirs("2 foul")
      @count(Tally { scored: 2 })
      @substitute(slot, seat)
      @write_theirs("? technical")
      @count(Tally { scored: 1 })
      for shot in ["technical ft made", "ft made", "ft made"] { @write_ours(slot, shot) }
    }
    :next_period(slot, seat) => {
      @pass(@clock)
      swap(edit @court[slot], edit @bench[seat])  // Nobody writes this one down.
      @start_period()
    }
  }
}

fn Game.start_period(edit self) {
  @period_index += 1
  @clock = 600
  @on_paper = @court
  @start_spell()
  @text.add("period {@period_index + 1} 10:00\n")
  if @scorer.lists_starters {
    @text.add("starters {@court.map(player => @jersey(player)).join(" ")}\n")
  }
}

fn Game.start_spell(edit self) {
  @spells.push(Spell { period_index: @period_index, start: @clock, court: @court.sorted() })
}

fn Game.count(edit self, tally: Tally) {
  edit spell = @spells[@spells.size - 1]
  spell.tally = plus(spell.tally, tally)
}

fn Game.pass(edit self, seconds: Int) {
  @count(Tally { seconds })
  @clock -= seconds
}

fn Game.substitute_all(edit self, swaps: [(Slot, Seat)]) {
  for (slot, seat) in swaps.first_items(2) { @substitute(slot, seat) }
}

fn Game.substitute(edit self, slot: Slot, seat: Seat) {
  (came, went) = (@bench[seat], @court[slot])
  swap(edit @court[slot], edit @bench[seat])
  @start_spell()
  if @rng.below(100) < @scorer.missed {
    @incomplete.add(@period_index)
    return
  }

  joins = @tag(came)
  leaves = @tag(went)
  @write("{joins} for {leaves}")
  if @on_paper.has(came) or not @on_paper.has(went) { @contradicted.add(@period_index) }
  @on_paper = @on_paper.map(player => if player == went { came } else { player })
}

fn Game.write_heading(edit self) {
  them = @us.other().letter
  @text.add("date 2026-11-{@day.zero_pad(2)}\nteam {@us.letter} Suns\nteam {them} Tides\n")
  for player in 1..=8 { @text.add("{@jersey(player)} #{player}\n{them}{player}\n") }
}

fn Game.write_final(edit self) {
  ours = @spells.sum(spell => spell.tally.scored)
  theirs = @spells.sum(spell => spell.tally.conceded)
  @text.add(if @us is :a { "final {ours}-{theirs}\n" } else { "final {theirs}-{ours}\n" })
}

fn Game.write_ours(edit self, slot: Slot, action: Str) {
  actor = @tag(@court[slot])
  @write("{actor} {action}")
  if not @on_paper.has(@court[slot]) { @contradicted.add(@period_index) }
}

fn Game.write_theirs(edit self, play: Str) { @write("{@us.other().letter}{play}") }

fn Game.write(edit self, play: Str) {
  @text.add("{@clock / 60}:{(@clock % 60).zero_pad(2)} {play}\n")
}

fn Game.jersey(self, player: Int) -> Text { "{@us.letter}{(player + @day) % 8}" }

fn Game.tag(edit self, player: Int) -> Text {
  if @rng.below(100) < @scorer.unnamed { "{@us.letter}?" } else { @jersey(player) }
}

// Teams whose names are too long for a column can still be told apart.
import random
import system { FakeDisk }
import unix { FileInfo }
import ./desk { copy_samples, correct, down, screen_after, start, up, write_sheets }
import ./fixtures

with Fs, Disk, FileInfo = FakeDisk.new()

fn copy_samples_with_long_opponents() {
  copy_samples()
  correct("2026-11-07", "Tondo Tides", "Barangay San Antonio Tides")
  correct("2026-11-14", "Quiapo Bakers", "Barangay San Antonio Bakers")
  correct("2026-11-21", "Tondo Tides", "Barangay San Antonio Tides")
  correct("2026-11-21", "date 2026-11-21", "date 2026-11-21 game 2")
}

test "the selected game's opponent is named in full under the list" {
  copy_samples_with_long_opponents()
  var coach = start("\rg")
  expect coach.press("")[8] == "Barangay San Antonio Tides"
  expect coach.press(down)[8] == "Barangay San Antonio Bakers"
}

test "plays are by Us and Them if a team's name would be cut" {
  copy_samples_with_long_opponents()
  var coach = start("\rg{down}{up}\r\r")
  lines = coach.press("")
  expect lines.has("26 9:17 Us Migs Santos scores three 3-0")
  expect lines.has("28 8:51 Them Lito Navarro fouls")
}

test "plays are by the teams' names if both fit" {
  copy_samples()
  var coach = start("\rg\r\r")
  lines = coach.press("")
  expect lines.has("26 9:17 Sampaloc Suns Migs Santos scores three 3-0")
  expect lines.has("28 8:51 Tondo Tides Lito Navarro fouls")
}

// Each has the columns that it takes up, which aren't its bytes or its characters.
const name_parts = [("a", 1), ("ñ", 1), ("n\u{303}", 1), ("隊", 2), (" San", 4)]

// Returns a name and its width. Names begin alike, and differ at the very end.
fn draw_name(edit rng: random.Rng, last: Str) -> (Text, Int) {
  count = rng.below([6, 6, 100][rng.below(3)])
  parts = List.filled_by(count, _ => name_parts[rng.below(name_parts.size)])
  ("Barangay" + parts.map(part => part.0).join("") + last, 9 + parts.sum(part => part.1))
}

test "whatever the names and the width, a game's opponent and a play's team can be told" (
  seed: u64,
) {
  var rng = random.new(seed)
  (ours, our_width) = draw_name(edit rng, "1")
  rivals = [draw_name(edit rng, "2"), draw_name(edit rng, "3")]
  plays = "period 1 10:00\nstarters A1 A2 A3 A4 A5 B1 B2 B3 B4 B5\n9:00 A1 two\n8:00 B1 two"
  write_sheets(List.filled_by(2, at => {
    (a, b) = if at == 0 { (ours, rivals[0].0) } else { (rivals[1].0, ours) }
    fixtures.sheet_text(plays, at + 1).replace("Suns", a).replace("Tides", b)
  }))

  width = [28 + rng.below(10), 28 + rng.below(100)][rng.below(2)]
  for at, (theirs, their_width) in rivals {
    keys = "\rg{down.repeat(at)}"
    games = screen_after(keys, width, height: 60)
    last_row = games.find_last_where(line => line.starts_with("k")) else panic("no game is listed")
    expect games[last_row + 1..].join("").replace(" ", "").contains(theirs.replace(" ", ""))

    // The column has 16 at most, and the others need 19.
    fit = max(our_width, their_width) <= min(16, width - 19)
    (us, them) = if fit { (ours, theirs) } else { ("Us", "Them") }
    (a, b) = if at == 0 { (us, them) } else { (them, us) }
    lines = screen_after(keys + "\r\r", width, height: 60)
    expect lines.any(line => line.starts_with("22 9:00 {a} "))
    expect lines.any(line => line.starts_with("23 8:00 {b} "))
  }
}

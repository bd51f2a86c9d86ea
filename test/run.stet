// Tours every page of the built program, with the sample season.
import io
import ./driver

const samples = embed "../samples/"
const escape = "\x1b"

fn main() {
  io.make_folders("season")
  for (name, sheet) in samples { io.save("season/{name}", sheet) }
  driver.play([
    ("", "Sampaloc Suns 3"),
    ("\r", "Whole season 120:00 217 160"),  // These are the sums of the sheets' final scores.
    ("a", "conflict, line"),
    (escape, "Best to add: Jun Reyes"),
    ("b", "On: Jun Reyes"),
    ("l", "› Lineups"),
    ("\r", "› Stretches"),
    ("\r", "› Plays"),
    (escape, "› Stretches"),
    (escape, "› Lineups"),
    (escape, "Whole season"),
    ("cmm", "Filtered out 67:16 111 97"),
    ("g", "kept 2026-11-07 Tondo Tides 74-55"),
    ("v", "left out 2026-11-14 Quiapo Bakers"),
    (escape, "Whole season"),

    // This is how README.md finds a five to close with.
    ("t", "2 of 3 games · last 5:00 · within 10"),
    ("", "Best to add: Paolo Cruz, +59.7 per 40 over 6:42"),
    ("l", "12 lineups: 17:49 played, 28 for, 15 against"),
    ("", "Nilo, Paolo, Totoy, Dodong, Benjie 2:31 7-2 +5 +79.5"),
  ])
}

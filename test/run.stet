// Tours every page of the built program, with the sample season.
import io
import ./driver

const samples = embed "../samples/"
const escape = "\x1b"

fn main() {
  io.make_folders("season")
  for (name, sheet) in samples { io.save("season/{name}", sheet) }
  var program = driver.start()
  program.play([
    ("", "Sampaloc Suns 3"),
    ("\r", "Whole season 120:00 217 160"),  // These are the sums of the sheets' final scores.
    ("a", "conflict, line"),
    (escape, "Best to add: Jun Reyes"),
    ("b", "On: Jun Reyes"),
    ("l", "› Lineups"),
    ("\r", "› Stretches"),
    ("\r", "› Plays"),
    (escape, "› Stretches"),
    (escape, "› Lineups"),
    (escape, "Whole season"),
    ("cmm", "Filtered out 67:16 111 97"),
    ("g", "kept 2026-11-07 Tondo Tides 74-55"),
    ("v", "left out 2026-11-14 Quiapo Bakers"),
    (escape, "Whole season"),

    // This is how README.md finds a five to close with.
    ("t", "2 of 3 games · last 5:00 · within 10"),
    ("", "Best to add: Paolo Cruz, +59.7 per 40 over 6:42"),
    ("l", "12 lineups: 17:49 played, 28 for, 15 against"),
    ("", "Nilo, Paolo, Totoy, Dodong, Benjie 2:31 7-2 +5 +79.5"),
  ])

  // As an editor does, `io.save` puts a new file in the old one's place.
  last: Path = "season/2026-11-21.txt"
  corrected = io.read_text(last).replace("3:50 B? for B14", "3:50 B21 for B14")
  io.save(last, corrected.replace("final", "# final"))
  program.play([
    (escape, "Whole season"),
    ("xa", "6 stretches: 13:50 played"),
    ("r", "2026-11-21.txt: this sheet may be cut short"),
    ("", "6 stretches: 13:50 played"),
    ("\r", "Plays Old numbers"),
    (escape, "Stretches Old numbers"),
  ])

  io.save(last, corrected)
  program.play([("r", "Stretches Read 3 sheets"), ("", "4 stretches: 10:00 played")])
  io.remove("season/2026-11-14.txt")
  program.play([("r{escape}", "Whole season 80:00 138 102")])
  program.quit()
}

// Tours every page of the built program, with the sample season.
import io
import ./driver

const samples = embed "../samples/"
const escape = "\x1b"

fn main() {
  io.make_folders("season")
  for (name, sheet) in samples { io.save("season/{name}", sheet) }
  driver.play([
    ("", "Sampaloc Suns 3"),
    ("\r", "Whole season 120:00 217 160"),  // These are the sums of the sheets' final scores.
    ("a", "conflict, line"),
    (escape, "Best to add: Jun Reyes"),
    ("b", "On: Jun Reyes"),
    ("l", "› Lineups"),
    ("\r", "› Stretches"),
    ("\r", "› Plays"),
  ])
}

// Runs the built program on a folder with a subfolder, which is passed over until it's named too.
import io
import ./driver

const samples = embed "../samples/"

fn main() {
  io.make_folders("season/playoffs")
  for (name, sheet) in samples { io.save("season/{name}", sheet) }
  last: Path = "season/playoffs/2026-11-21.txt"
  io.rename("season/2026-11-21.txt", last)

  var alone = driver.start()
  alone.play([
    ("", "Choose a team Passed over 1: playoffs Team Games Sampaloc Suns 2"),
    ("r", "Read 2 sheets, passed over 1"),
  ])
  alone.quit()

  var both = driver.start(names_playoffs: true)
  both.play([
    ("", "Choose a team Team Games Sampaloc Suns 3"),
    ("\r", "combination 106:10 194 141"),
  ])
  io.save(last, io.read_text(last).replace("3:50 B? for B14", "3:50 B21 for B14"))
  both.play([("r", "Read 3 sheets Any five players"), ("", "combination 110:00 196 145")])
  both.quit()
}

// These tests run the real main on a fake terminal. Time is simulated, so waiting takes no time.
import sockets { FakeSignals }
import system { FakeDisk, FakeEnv, FakeLog, FakeStdin, FakeStdout }
import unix { FakeTerminal, FileInfo }
import ./desk

const opener: [u8] = embed "../samples/2026-11-07.txt"
const heading = "date 2026-11-07\nteam A Suns\nteam B Tides\n"

fn disk_with_a_sheet() -> FakeDisk {
  var disk = FakeDisk.new()
  disk.write_file("season/1.txt", heading + "final 0-0")
  disk
}

with Env = FakeEnv { vars: Map(), arguments: ["season/1.txt"] },
  Fs, Disk, FileInfo = disk_with_a_sheet(),
  Log = FakeLog.new(),
  Signals = FakeSignals.new(),
  Stdin = FakeStdin { input: [], stays_open: true },
  Stdout, Console = FakeStdout.new(),
  Terminal = FakeTerminal.new()

test "q quits, and the terminal is put back" {
  // If the q were lost, the program would rightly keep running.
  run_as_written()
  Stdin.after(2s, "q")
  expect main() == 0 and Terminal.mode is :normal
  expect Stdout.out.contains("Suns")
}

test "r reads the sheets that were named, changes none, and loses no key behind it" {
  run_as_written()
  Stdin.after(1s, "r")
  Stdin.after(2s, "rq")
  expect main() == 0 and Stdout.out.contains("Read 1 sheet")
  expect Fs.changes_tried == 0
}

test "r doesn't wait on a device that gave a sheet at the start" {
  run_as_written()
  Fs.write_file("/dev/feed", heading + "final 0-0")
  Env.arguments = ["/dev/feed"]
  Stdin.after(1s, "r")
  Stdin.after(2s, "q")
  expect main() == 0 and Stdout.out.contains("/dev/feed: a pipe or a device can't be read again")
}

test "Ctrl-C isn't a success" {
  run_as_written()
  Stdin.after(1s, "\x03")
  expect main() == 130
}

test "the terminal is put back after SIGTERM" {
  run_as_written()  // If the signal were lost, the program would rightly keep running.
  Signals.after(1s, :term)
  _ = main()
  expect Terminal.mode is :normal and Signals.exit_signal == :term
}

test "it says so if there's no terminal" {
  Terminal.attached = false
  expect main() == 1 and Log.lines.any(line => line.contains("can't use the terminal"))
}

test "a bad sheet is reported before the screen is taken over" {
  run_as_written()
  Fs.write_file("season/1.txt", heading + "period one")
  expect main() == 1
  expect Stdout.out.is_empty()
  expect Log.lines.any(line => line.contains("five: season/1.txt:4: expected \"period 1\""))
}

test "it doesn't start with a sheet that's cut short" {
  run_as_written()
  whole = opener.utf8_lossy()
  cut_short = each(
    whole.cut_text("8:28 A5 foul").0,
    whole.replace("final 74-55", ""),
    whole.replace("final 74-55", "# final 74-55"),
  )
  Fs.write_file("season/1.txt", cut_short)
  Stdin.after(2s, "q")
  expect main() == 1
  expect Stdout.out.is_empty()
  message = "five: season/1.txt: this sheet may be cut short, and needs a \"final\" line"
  expect Log.lines.any(line => line.contains(message))
}

test "it doesn't start with a game that's entered again with one team misspelled" {
  run_as_written()
  (misspelled, on_both) = each(("Tondo Tides", "Sampaloc Suns"), ("Sampaloc Suns", "Tondo Tides"))
  Fs.write_file("season/1.txt", opener)
  copied = opener.utf8_lossy().replace(misspelled, misspelled.trim_suffix("s"))
  Fs.write_file("season/copy.txt", copied)
  Env.arguments = ["season"]
  Stdin.after(2s, "q")
  expect main() == 1
  expect Stdout.out.is_empty()
  [line] = Log.lines else panic("expected one problem")
  for part in ["season/1.txt", "season/copy.txt", on_both, "another game number"] {
    expect line.contains(part)
  }
}

fn use_samples() {
  io.remove("season/1.txt")
  desk.copy_samples()
}

test "problems are given in the order that the sheets are read, and a copy names the first" {
  run_as_written()
  use_samples()
  for name in ["a", "z"] { Fs.write_file("season/{name}.txt", opener) }
  forfeit = "date 2026-11-28\nteam A Sampaloc Suns\nteam B Pasay Pilots\nfinal 20-0\n"
  Fs.write_file("season/forfeit.txt", forfeit)
  Env.arguments = ["season", "season/2026-11-21.txt"]
  expect main() == 1

  clash = "Sampaloc Suns already has a game on 2026-11-07, in season/2026-11-07.txt"
  advice = "give one sheet another game number, as in \"game 2\" after the date"
  expect Log.lines == [
    "five: season/a.txt: {clash}. If that team really played twice, {advice}.",
    "five: season/forfeit.txt:4: the plays add up to 0-0, and not 20-0",
    "five: season/z.txt: {clash}. If that team really played twice, {advice}.",
    "five: season/2026-11-21.txt: this sheet is named twice",
  ]
}

test "a folder with no sheet of its own is refused, even if its subfolder is named too" {
  run_as_written()
  use_samples()
  names = io.list_names("season")
  io.make_folders("season/playoffs")
  for name in names { io.rename("season/{name}", "season/playoffs/{name}") }
  Env.arguments = ["season", "season/playoffs"]
  expect main() == 1
  expect Log.lines == ["five: season: there are no .txt sheets in this folder"]
}

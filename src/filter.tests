// Sets the filters by their keys, and reads the pages. The Suns are the samples' first team.
import ./fixtures { samples }
import ./screens { down, escape }

fn suns_after(groups: [Str]) -> List<Text> { screens.after(samples(), ["\r"] + groups) }

// Returns the time, and the points for and against, on one row of the summary.
fn numbers(lines: [Text], title: Str) -> Text? {
  (try lines.filter_map(line => line.strip_prefix(title)).first()).words().list()[..3].join(" ")
}

test "a period is chosen by its number, and taken back the same way" {
  lines = suns_after(["3"])
  expect lines[1..3] == ["Any five players", "period 3"]
  expect numbers(lines, "This combination") == "20:00 40 30"
  expect numbers(lines, "Set aside") == "10:00 21 15"
  expect numbers(lines, "Filtered out") == "90:00 156 115"
  expect numbers(lines, "Whole season") == "120:00 217 160"
  expect suns_after(["43"])[2] == "periods 3, 4"
  expect suns_after(["344"]) == lines and suns_after(["33"]) == suns_after([])
}

test "a period that no game has keeps nothing" {
  lines = suns_after(["9"])
  expect numbers(lines, "Filtered out") == "120:00 217 160"
  expect lines.has("Nilo Peña For: 0 on + 0 off + 0 unknown + 217 filtered out = 217")
  expect lines.has("all season Against: 0 on + 0 off + 0 unknown + 160 filtered out = 160")
}

test "the lineups and the stretches are filtered too, and say so" {
  played = "20:00 played, 40 for, 30 against"
  for keys in ["\r", "l"] {
    lines = suns_after(["3", keys])
    expect lines[2] == "period 3" and lines[3].contains(played)
  }

  expect suns_after(["3l\r"])[2] == "period 3"
  lines = suns_after(["3a"])
  expect lines[2] == "period 3" and lines[3].contains("10:00 played")
}

test "x clears just the filters, and c just the players" {
  expect suns_after(["o34x"]) == suns_after(["o"])
  expect suns_after(["o34c"]) == suns_after(["34"])
}

test "the filters are kept for their own team, and cleared by another" {
  expect suns_after(["34", escape, "\r"]) == suns_after(["34"])
  expect suns_after(["34", escape, down + "\r", escape, screens.up + "\r"]) == suns_after([])
}

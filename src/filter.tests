// Sets the filters by their keys, and reads the pages. The Suns are the samples' first team.
import ./fixtures { samples }
import ./screens { down, escape }

fn suns_after(groups: [Str]) -> List<Text> { screens.after(samples(), ["\r"] + groups) }

// Returns the time, and the points for and against, on one row of the summary.
fn numbers(lines: [Text], title: Str) -> Text? {
  (try lines.filter_map(line => line.strip_prefix(title)).first()).words().list()[..3].join(" ")
}

// Returns the rows on a page of stretches.
fn stretches(lines: [Text]) -> List<Text> { lines.filter(line => line.starts_with("2026-")) }

test "a period is chosen by its number, and taken back the same way" {
  lines = suns_after(["3"])
  expect lines[1..3] == ["Any five players", "period 3"]
  expect numbers(lines, "This combination") == "20:00 40 30"
  expect numbers(lines, "Set aside") == "10:00 21 15"
  expect numbers(lines, "Filtered out") == "90:00 156 115"
  expect numbers(lines, "Whole season") == "120:00 217 160"
  expect suns_after(["43"])[2] == "periods 3, 4"
  expect suns_after(["344"]) == lines and suns_after(["33"]) == suns_after([])
}

test "a period that no game has keeps nothing" {
  lines = suns_after(["9"])
  expect numbers(lines, "Filtered out") == "120:00 217 160"
  expect lines.has("Nilo Peña For: 0 on + 0 off + 0 unknown + 217 filtered out = 217")
  expect lines.has("all season Against: 0 on + 0 off + 0 unknown + 160 filtered out = 160")
}

test "the lineups and the stretches are filtered too, and say so" {
  played = "20:00 played, 40 for, 30 against"
  for keys in ["\r", "l"] {
    lines = suns_after(["3", keys])
    expect lines[2] == "period 3" and lines[3].contains(played)
  }

  expect suns_after(["3l\r"])[2] == "period 3"
  lines = suns_after(["3a"])
  expect lines[2] == "period 3" and lines[3].contains("10:00 played")
}

test "x clears just the filters, and c just the players" {
  expect suns_after(["o34x"]) == suns_after(["o"])
  expect suns_after(["o34c"]) == suns_after(["34"])
}

test "the filters are kept for their own team, and cleared by another" {
  expect suns_after(["34", escape, "\r"]) == suns_after(["34"])
  expect suns_after(["34", escape, down + "\r", escape, screens.up + "\r"]) == suns_after([])
}

test "t steps through the last 5:00, the last 2:00 and the whole period" {
  expect suns_after(["t"])[2] == "last 5:00" and suns_after(["tt"])[2] == "last 2:00"
  expect numbers(suns_after(["t"]), "Filtered out")?.cut(' ').0 == "60:00"
  expect suns_after(["ttt"]) == suns_after([]) and suns_after(["tx"]) == suns_after([])
}

test "the last 2:00 of a period cuts its stretches, which are set aside as before" {
  lines = suns_after(["3tt"])
  expect lines[2] == "period 3 · last 2:00"
  expect numbers(lines, "This combination") == "4:00 4 7"
  expect lines.has("Best to add: Benjie Ocampo, +22.9 per 40 over 1:45 (a small sample)")

  listed = stretches(suns_after(["3tt\r"]))
  expect listed.size == 6 and listed[0] == "2026-11-07 Tondo Tides 3 2:00 to 1:45 0-1 -1 0 5 7 9 23"
  expect stretches(suns_after(["3tta"])) == [
    "2026-11-14 Quiapo Bakers 3 2:00 to 1:25 2-3 -1 conflict, line 116",
    "2026-11-14 Quiapo Bakers 3 1:25 to 0:00 3-4 -1 conflict, line 116",
  ]
}

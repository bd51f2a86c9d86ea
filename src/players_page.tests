import ./fixtures { samples }
import ./screens { down }

// Returns the jersey and the name on each row that's marked.
fn marked(lines: [Text]) -> List<Text> {
  lines.filter_map(line => {
    (before, after) = line.cut_text(" * ")
    name = (try after).words().filter(word => word[0].is_letter() or word[0] == '#').join(" ")
    "{try before.words().last()} {name}"
  })
}

// Returns the warning about the selected player, which is between the list and his season's sums.
fn warning(lines: [Text]) -> Text? {
  first = try lines.find_where(line => line.starts_with("* "))
  lines[first..try lines.find_where(line => line.contains(" For: "))].join(" ")
}

fn has_row(lines: [Text], start: Str) -> Bool { lines.any(line => line.starts_with(start)) }

test "remarks leave the season as it was, with nobody marked" {
  sheets = samples([
    ("2026-11-07", "team A Sampaloc Suns", "team A Sampaloc Suns #home"),
    ("2026-11-07", "A4 Jun Reyes", "A4 Jun Reyes # captain"),
  ])
  lines = screens.after(sheets, ["\r"])
  expect lines[0] == "Five on the Floor › Sampaloc Suns › 3 games"
  expect has_row(lines, "best 4 Jun Reyes 67:52 135-83")
  expect marked(lines).is_empty() and warning(lines) is none
}

test "two spellings under one jersey are marked, and each names the other" {
  sheets = samples([("2026-11-07", "A0 Nilo Peña", "A0 Nilo Pena")])
  lines = screens.after(sheets, ["\r"])
  expect marked(lines) == ["0 Nilo Pena", "0 Nilo Peña"]
  expect has_row(lines, "0 * Nilo Pena 37:14 68-55") and has_row(lines, "0 * Nilo Peña 33:48 56-40")
  expect warning(lines)
    == "* May be the same player as Nilo Peña, who first wore jersey 0 on 2026-11-14."
  expect warning(screens.after(sheets, ["\r{down}"]))
    == "* May be the same player as Nilo Pena, who first wore jersey 0 on 2026-11-07."
  expect warning(screens.after(sheets, ["\r{down}{down}"])) is none
}

test "nobody is marked once a sheet lists both" {
  sheets = samples([
    ("2026-11-07", "A0 Nilo Peña", "A0 Nilo Pena"),
    ("2026-11-21", "B0 Nilo Peña", "B0 Nilo Peña\nB99 Nilo Pena"),
  ])
  lines = screens.after(sheets, ["\r"])
  expect has_row(lines, "99 Nilo Pena 37:14 68-55")
  expect marked(lines).is_empty() and warning(lines) is none
}

test "a player with no name is marked too, even when he's the best to add or is chosen" {
  sheets = samples([("2026-11-07", "A4 Jun Reyes", "A4 # name smudged")])
  lines = screens.after(sheets, ["\r"])
  expect marked(lines) == ["4 #4", "4 Jun Reyes"]
  expect has_row(lines, "Best to add: #4,") and has_row(lines, "best 4 * #4 22:58 47-27")
  expect has_row(lines, "4 * Jun Reyes 44:54 88-56")

  chosen = screens.after(sheets, ["\r{down}o{down}f"])
  expect has_row(chosen, "ON 4 * #4 ") and has_row(chosen, "OFF 4 * Jun Reyes ")
  expect warning(chosen) == "* May be the same player as #4, who first wore jersey 4 on 2026-11-07."
}

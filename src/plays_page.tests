import ./reader
import ./screens { down }

// This is the sheet in README.md.
const example = """
  date 2026-11-28

  team A Sampaloc Suns
  A4 Jun Reyes
  A5 Migs Santos
  A7 Paolo Cruz
  A9 Totoy Lim
  A11 Rey Garcia
  A14 Dodong Abad

  team B Tondo Tides
  B1 Boy Ramos
  B3

  period 1 10:00
  starters A4 A5
  9:41 A7 two
  8:50 B1 foul
  8:50 A14 for A9
  8:50 A4 ft made
  8:50 A4 ft missed
  # The scorer didn't catch this number.
  6:15 B? three
  2:30 A11 two

  final 5-3
  """

// Returns the lines between the table's heading and the keys.
fn listed(lines: [Text]) -> List<Text> {
  heading = lines.find_where(line => line == "Line Clock Team Play Score")
    else panic("the plays aren't open")
  copy lines[heading + 1..lines.size - 1]
}

test "team B's plays are told from its own side" {
  lines = screens.after([reader.read(example)], ["{down}\ra\r"])
  expect lines[..4] == [
    "Five on the Floor › Tondo Tides › Plays",
    "2026-11-28 against Sampaloc Suns, period 1",
    "10:00 to 0:00: 10:00 played, 3 for, 5 against, -2",
    "Set aside, as the sheet shows 1 of the five: Boy Ramos",
  ]
  expect listed(lines) == [
    "17 9:41 Sampaloc Suns Paolo Cruz scores two 0-2",
    "18 8:50 Tondo Tides Boy Ramos fouls",
    "19 8:50 Sampaloc Suns Dodong Abad in for Totoy Lim",
    "20 8:50 Sampaloc Suns Jun Reyes free throw made 0-3",
    "21 8:50 Sampaloc Suns Jun Reyes free throw missed",
    "23 6:15 Tondo Tides (unknown) scores three 3-3",
    "24 2:30 Sampaloc Suns Rey Garcia scores two 3-5",
  ]
}

test "a technical and a three are listed for what they are" {
  text =
    example.replace("ft missed\n", "ft missed\n7:00 B1 technical\n7:00 A4 technical ft missed\n")
  lines = screens.after([reader.read(text)], ["\r\r{down}\r"])
  expect lines[2].starts_with("8:50 to 0:00:")
  expect listed(lines) == [
    "22 7:00 Tondo Tides Boy Ramos gets a technical",
    "23 7:00 Sampaloc Suns Jun Reyes free throw missed",
    "25 6:15 Tondo Tides (unknown) scores three 0-3",
    "26 2:30 Sampaloc Suns Rey Garcia scores two 2-3",
  ]
}

import system { FakeDisk }
import unix { FileInfo }
import ./desk { copy_samples, down, escape, screen_after, start, write_sheets }
import ./fixtures { two_games }

with Fs, Disk, FileInfo = FakeDisk.new()

test "a combination's lineups are compared, and each opens into its stretches" {
  write_sheets(two_games)
  lines = screen_after("\rol")
  expect lines[2] == "2 lineups: 10:00 played, 5 for, 3 against, +2"
  expect lines[5..7] == [
    "4 5 7 10 23 Jun, Migs, Paolo, Nilo, Totoy 6:00 2-3 -1 -6.7",
    "4 5 7 10 11 Jun, Migs, Paolo, Nilo, Rey 4:00 3-0 +3 +30.0",
  ]
  expect screen_after("\rol{down}\r")[1..3] == [
    "On: Jun Reyes, Migs Santos, Paolo Cruz, Nilo Peña, Rey Garcia",
    "1 stretch: 4:00 played, 3 for, 0 against, +3",
  ]
  expect screen_after("\rol\r{escape}{escape}")[1] == "On: Jun Reyes"
}

test "the columns of the lineups are spaced apart" {
  copy_samples()
  var coach = start("\rl")
  expect coach.spaced_lines()[4..6] == [
    "On the court                                          Time   Score  +/-  Per 40",
    " 4  5  7 11 14  Jun, Migs, Paolo, Rey, Dodong        12:23   35-12  +23   +74.3",
  ]
}

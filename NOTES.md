# Notes

## Rules that must always hold
1. Each second and point on my team's sheets is either kept or filtered out, exactly once. A
   player's points on, off, unknown and filtered out add up exactly to my team's total, and so do
   the points against and the minutes.
2. Free throws count for the five who were on the court at the foul, whoever came in afterward.
3. The program never guesses. It only puts a player on the court when the sheet shows he was there.
4. A stretch without five identifiable players counts for no combination, and I can see it and why.
5. A combination's numbers come from just the stretches that it opens into: the kept parts of those
   with everyone I chose as on, and nobody I chose as off.
6. The suggested teammate really played with my combination in kept play, and nobody did better with
   it there.
7. No game is counted twice or in part, or goes missing without a word. No team has two games
   counted with the same date and game number. A sheet that stops before its final score is never
   counted, and no sheet or line is skipped because it couldn't be read. Everything in a folder that
   I named is read, refused or counted as passed over, unless it's hidden.
8. A remark never changes a name or a number.
9. A warning about names changes no number and no suggestion.
10. A filter never changes which five a second or a point counts for, or whether it's set aside.
11. Once the sheets have been read again, every number on every page is what I'd get by starting
    afresh and making the same choices. If my last `r` was refused, every page says so.
12. The program never changes a sheet.

## Other rules
### Files and lines
- In a folder, a name that begins with a dot is hidden. A `.txt` link that leads out of the folder
  is refused. Any other link that leads out is passed over, unless I name it too, with its folder
  written the same way.
- What's passed over is in order of name, whatever its case, and is cut off after two lines. A name
  that's in two folders is listed twice. A subfolder counts as one, even if it's empty, or if I
  named sheets inside it. The list only changes when `r` succeeds.
- A folder with no `.txt` sheet of its own is refused, whatever else it holds.
- A line ends at any of Unicode's line breaks, such as a carriage return on its own.
- Only the first mistake in each sheet is reported. A missing `final` comes after a mistake on any
  line, but before a missing date or team, so an empty sheet is said to be cut short.

### Who was on the court
- Each period's starters are inferred afresh. Nobody is carried over a break, and being on the
  roster doesn't put anyone on the court. A player who missed a game is off for it.
- Five named starters and an `A?` are accepted, since a second `starters` line may fill in the first
  one's `?`. Six named starters set the period aside.
- A basket, a personal foul, a free throw or a substitution shows that a player was on the court. A
  technical foul doesn't, since the bench can get one.
- Every substitution swaps one player for a different one, even `A? for A?`. A `?` may be someone
  who isn't on the roster.
- Around a substitution with a `?`, a player is known to be on the court if the period's lines can't
  all be true without him there. So after `A9 for A?`, a later `A4 for A9` shows that A4 was the one
  who left, and that the others stayed. Nobody is inferred from being the only one left on the
  roster, or from `A? for A?` having to change the five.
- If a team's plays contradict each other, its whole period is set aside, since nothing says when
  the missing substitution was made. They do if no choice of players for each `?` makes them all
  true.
- A stretch that's set aside is unknown for everyone, even for a player who's known to be in it, so
  every combination is judged on the same play. Only a team's own five has to be known.
- A team that plays short-handed has no five, so write `A? for A4` and that play is set aside.
- Plays at the same time count in the order of their lines.
- A stretch, or a kept part of one, isn't listed if it has no time and no points.

### Names
- The names of players and of teams match whatever their case.
- A player with no name is known by his jersey, as "#3", so two nameless players who wore one jersey
  are one. Question marks with spaces between them, as in `A21 ? ?`, are no name either, but a
  team's `?` is a name.
- The stretches show the jerseys worn that day, and the other pages each player's latest.
- For the warning about names, a player wore a jersey if a roster lists him with it, even if he
  didn't play. Jerseys match as they're written, so 0 and 00 differ, and so do 7 and 07.
- That warning names the other player with the earliest game in a shared jersey, and counts each
  further player once. If two have the same first game, it names the one with the lower jersey.
- The selected game's opponent is named in full under the list of games. In a stretch's plays, the
  teams are "Us" and "Them" if either name would be cut. A name has 16 columns there, or fewer on a
  screen of under 35.

### The best teammate
- He has the best margin per 40 minutes alongside the chosen players, as it's shown, to a tenth.
  Anyone with five minutes of that ranks ahead of anyone with less, so that one lucky basket doesn't
  win. A tie goes to more time together, and then to the lower jersey. Jerseys go by their number,
  so 0 and then 00 come before 1.
- `b` is always listed among the keys, and does nothing when nobody is suggested.

### Filters
- A play at exactly 5:00 is in the last 5:00. Ahead or behind, exactly 5 is within 5.
- The filter on the score goes by the game's running score, from every play. A play goes by the
  score just before it, the time between two lines by the score after the upper one, and a free
  throw wherever its foul does.
- The list of games gives my combination's time and score in each, under the other three filters.
- Under a filter, the list of players and the warnings about names still come from every sheet.
- A part of a stretch ends wherever one of the stretch's seconds or plays is left out. A foul or a
  substitution is such a play too. A free throw is in its foul's part, whatever is written between
  them, so one that's left out ends a part at its foul, and not at its own line.
- `v` and `s` replace the choice of games, so they can keep a game that was left out. Games on one
  day go by their number.
- The filter on games is on only while a game is left out. The one on periods is on while any is
  chosen, even one that no game has. A tenth or later period only counts when none is chosen.
- While a filter is on, the list of chosen players and a warning about names are each cut off after
  two lines, so that six players still fit. The name beside the sums gives way to them.

### Reading the sheets again
- `r` takes in all the sheets or none, by rule 7. Whatever would stop the program from starting,
  even a folder that's now empty, leaves my numbers and my place as they were. So does a sheet that
  came from a pipe or a device, since it can't be read twice. Until my next key, the page says how
  many problems there are, and gives up to five lines to them.
- Nothing is read again unless I press `r`. Until my next key, the page then says how many sheets
  were read, and how many files and subfolders were passed over.
- After `r` I'm on the same page, except that a stretch's plays go back to their list. The same
  team, player or game stays selected. If it's gone, and among lineups and stretches, the selection
  keeps its position, or goes to the last row. The pages that Esc leads back to do the same.
- `r` knows a game by its date, its number and both teams, whatever its file is called and whichever
  team is A. A new game is kept, even after `v` or `s`.
- `r` forgets a chosen player who's on none of my rosters, and a left-out game that's gone, so one
  that comes back later is new.
- After `r`, a game's stretches go back to the games if it's gone. A lineup's go back to the lineups
  if any of its five is on no roster, whether or not I chose him. If they just no longer played
  together, I stay, with no stretches.
- If my team is on no sheet after `r`, I go to the list of teams, with nothing chosen and no filter.

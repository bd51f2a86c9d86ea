# Five on the Floor
Narrows a basketball season by who was playing and who was resting. It reads a league's score
sheets, works out who was on the court at every moment, and shows how each combination scored, the
best teammate to add, and the stretches of play behind the numbers. Filters narrow it further, by
game, period, clock and score.

    stet build
    tmp/main samples

Name any number of sheets, or folders of `.txt` sheets. It only reads them. `samples` is a made-up
season. Choose a team with Enter, and then choose players:

```text
Five on the Floor › Sampaloc Suns › 3 games
On: Nilo Peña · Off: Migs Santos
                     Time      For  Against      +/-   Per 40
This combination     8:55       18       15       +3    +13.5
Other lineups       97:15      176      126      +50    +20.6
Set aside           13:50       23       19       +4    +11.6
Whole season       120:00      217      160      +57    +19.0
Best to add: Dodong Abad, +27.1 per 40 over 7:23
────────────────────────────────────────────────────────────────────────────────
      # Player             Time on  Score +/- Per 40  Time off Score +/- Per 40
ON    0 Nilo Peña             8:55  18-15  +3  +13.5      5:41  10-6  +4  +28.2
      4 Jun Reyes             5:24  11-13  -2  -14.8      3:31   7-2  +5  +56.9
OFF   5 Migs Santos          62:07 106-80 +26  +16.7      8:55 18-15  +3  +13.5
      7 Paolo Cruz            8:55  18-15  +3  +13.5      0:00   0-0   0      –
      9 Totoy Lim             7:40  16-14  +2  +10.4      1:15   2-1  +1  +32.0
     11 Rey Garcia            0:37    0-0   0    0.0      8:18 18-15  +3  +14.5
best 14 Dodong Abad           7:23  18-13  +5  +27.1      1:32   0-2  -2  -52.2
     21 Kiko dela Rosa        0:56    0-0   0    0.0      7:59 18-15  +3  +15.0
     23 Benjie Ocampo         4:45    9-5  +4  +33.7      4:10  9-10  -1   -9.6

Migs Santos  For:     166 on + 28 off + 23 unknown = 217
all season   Against: 120 on + 21 off + 19 unknown = 160
o on  f off  b add best  c clear  x clear filters  enter stretches  a set aside
l lineups  g games  1-9 periods  t clock  m score  r reread  escape back  q quit
```

Each player's row shows how the rest of your combination did with him on, and then with him off.
"Per 40" is the margin per 40 minutes.

| Key | What it does |
|-|-|
| Up, Down | Select a row |
| `o`, `f` | Choose the player as on or off. Press it again to take that back |
| `b`, `c` | Add the best teammate, or clear the chosen players |
| Enter | Open the combination's stretches, and then a stretch's plays |
| `l` | Compare the five-player lineups in the combination |
| `a` | List the stretches that are set aside, and why |
| `g`, `1` to `9`, `t`, `m` | Filter by game, period, clock or score |
| `x` | Clear the filters |
| `r` | Read the sheets again, and keep your place |
| Esc, `q` | Go back, or quit |

In a stretch's plays, the teams are called "Us" and "Them" if either name would be cut.

### Files that aren't read
A folder's other files and its subfolders are left unread, and the list of teams names them, as in
"Passed over 2: 2026-11-14, playoffs". The names are cut off after two lines. Hidden ones don't
count, nor does one that's read because you named it too, as in `tmp/main season season/playoffs`.

### Filters
The four filters apply together, and with the players that you've chosen.

- **Games.** `g` lists your games, with your combination's time and score in each, under the other
  three filters. Space leaves out a game or keeps it again, `v` keeps just those against its
  opponent, and `s` just it and those after it. Enter opens your combination's stretches in it.
  The selected game's opponent is named in full under the list.
- **Periods.** `1` to `9` each choose a period, or take it back. With none chosen, all count.
- **Clock.** `t` steps through the last 5:00 of each period, the last 2:00 and the whole period. A
  play at exactly 5:00 is in the last 5:00.
- **Score.** `m` steps through within 15 points, within 10, within 5 and any score. Ahead or behind,
  exactly 5 is within 5. That's the game's running score, from every play. A play goes by the score
  just before it, the time between two lines by the score after the upper one, and a free throw
  wherever its foul does.

A stretch is cut down to its kept parts, and each is listed as a stretch. "Whole season" stays
whole, and "Filtered out" gives what isn't kept. The filters stay on until you press `x` or open
another team.

### Finding a five to close with
Before a rematch with the Tondo Tides, open the Suns in the samples, and then:

1. Press `g`, `v` on a game against the Tides, and Esc.
2. Press `t` for the last 5:00 of each period, and `m` twice for within 10 points. The Suns were
   never close that late in a fourth period against them, but in your own season, press `4` too.
3. Press `l` to compare the fives that played those minutes, and Enter to see one's stretches.

```text
Five on the Floor › Sampaloc Suns › Lineups
Any five players
2 of 3 games · last 5:00 · within 10
12 lineups: 17:49 played, 28 for, 15 against, +13
────────────────────────────────────────────────────────────────────────────────
On the court                                          Time   Score  +/-  Per 40
 0  5  9 11 14  Nilo, Migs, Totoy, Rey, Dodong        5:00     2-4   -2   -16.0
 0  5 11 14 23  Nilo, Migs, Rey, Dodong, Benjie       3:14     7-4   +3   +37.1
 0  7  9 14 23  Nilo, Paolo, Totoy, Dodong, Benjie    2:31     7-2   +5   +79.5
```

Or go back and build a five with `b`, which adds the best teammate in that play, starting here with
Paolo Cruz. Watch the time, since a basket or two decides the rate over a few minutes.

### Correcting sheets as you go
Keep the program open beside your editor. `r`, on any page, reads the sheets and folders that you
named again, with any sheet that was corrected, put in a folder or taken out. The page says, as in
"Read 3 sheets" or "Read 2 sheets, passed over 1", until your next key. Nothing is read again unless
you press `r`, and the list of what's passed over only changes when `r` succeeds.

- You stay on the same page, except that a stretch's plays go back to their list. Esc leads back as
  it did before.
- The same team, player or game stays selected. If it's gone, and among lineups and stretches, the
  selection keeps its position, or goes to the last row.
- Your chosen players and your filters stay. A game that you left out is still left out, and a new
  one is kept, even after `v` or `s`. To correct a game's date or a team's name makes it a new game.
- A player who's no longer on any of your rosters is no longer chosen. The stretches of a lineup
  that had him, or of a game that's gone, go back to the list of lineups or games.
- If your team is on no sheet now, you go to the list of teams, with nothing chosen and no filter.

If any sheet can't be used, such as one that you haven't finished typing, none is taken in. The page
keeps its old numbers, and names the file and the line until your next key. The title's row of every
page then says "Old numbers" until an `r` succeeds. Press `r` to see the problems again, and once
more when you've mended the sheet.

### One player under two names
A misspelled or missing name makes a second player, who's counted as off for the first one's games.
So a `*` marks two of a team's players if they wore the same jersey, and no sheet lists both for
that team. Select either row to see where to look:

```text
* May be the same player as Nilo Pena, who first wore jersey 0 on 2026-11-07.
```

If there are several others, it names the one who wore a shared jersey first, and says how many more
there are. Nobody is merged and no number changes, so correct the sheet if they're one player. A
jersey that really changed hands is marked too, until a sheet lists both players. A misspelling
under a different jersey isn't marked.

## Score sheets
A sheet is a UTF-8 text file for one game, with the plays in the order that they happened.

```text
date 2026-11-28

team A Sampaloc Suns
A4 Jun Reyes
A5 Migs Santos
A7 Paolo Cruz
A9 Totoy Lim
A11 Rey Garcia
A14 Dodong Abad

team B Tondo Tides
B1 Boy Ramos
B3

period 1 10:00
starters A4 A5
9:41 A7 two
8:50 B1 foul
8:50 A14 for A9
8:50 A4 ft made
8:50 A4 ft missed
# The scorer didn't catch this number.
6:15 B? three
2:30 A11 two

final 5-3
```

Here Cruz, Lim and Garcia are inferred to have started, and the free throw counts for Lim's five.

- A player is a team's letter and a jersey. Write `A?` when the sheet doesn't say who it was. A name
  is optional, but spell it the same way on every sheet, since that's how a player is recognized.
  A name that's nothing but question marks means that none is given, so `A21 ?` is listed as "#21".
- `period` gives a period's number and length, and the clock counts down from there. Overtime is
  just the next period.
- `starters` is optional, and can list just those that you know.
- The plays are `two`, `three`, `foul`, `ft made`, `ft missed`, `technical`, `technical ft made`,
  `technical ft missed`, and `A14 for A9` when 14 comes in for 9.
- Give a free throw the time of its foul, even if the clock was running.
- Every sheet ends with `final`, and one without it is refused, as it may be cut short. It has team
  A's score first, and is checked against the plays.
- A word that begins with `#` starts a remark, which runs to the end of its line, as in
  `A4 Jun Reyes # captain`. A `#` directly followed by a digit doesn't, so `Barangay #628` is a
  name, and so is `Jun Reyes #1 scorer`. A line that begins with `#` is always all remark.
- If a team plays twice in a day, write `date 2026-11-28 game 2` on the second sheet. Two sheets
  with the same date and game number are refused if any team is on both, so that a game isn't
  counted twice. A copy with another date or game number, or with both teams misspelled, isn't
  noticed.

If a sheet can't be read, the program names its file and any line at fault, and doesn't start. If
its plays don't show five players for a stretch, or contradict each other, that play is set aside as
unknown.

### What a scorer has to watch for
- Write every substitution. A sheet is trusted when no line contradicts it, even after a fifth foul.
  If a substitution is missing and nothing gives that away, the wrong five get the play with no
  warning, and a `?` may be worked out wrongly too.
- After two fouls at one time, a free throw goes to the latest foul above it: the other team's
  latest `foul` for an `ft`, or its latest `technical` for a `technical ft`. So if a substitution
  comes between the fouls, write the first foul's free throws before the second foul, or the wrong
  five get them.
- Spell each team the same way on every sheet. A misspelled team is another team, so if a game is
  missing from your season, look in the list of teams.
- Leave out the sheet of a forfeit. One with a score and no plays is refused.

## What's proved
The proofs start from the plays as they were read, and stop at the numbers that the pages are given.
They take each name to be one player or team, so a game that's entered again with both teams
misspelled counts for two other teams. They don't rule out a crash, or a program that refuses every
sheet or sets every stretch aside.

### The totals
- A player's points on, off, unknown and filtered out add up to the team's total from the sheets'
  plays. So do the points against, and the time.
- A combination, the other lineups, what's set aside and what's filtered out add up to that total
  too. In both sums, "filtered out" is worked out as the total less what's kept.
- No team is on two loaded sheets with the same date and game number. In each sheet, the clock
  counts down and every named player is on his team's roster.

### Stretches, before any filter
- A stretch runs from one of its team's substitutions to the next, or to either end of the period.
  Each second of a period is in just one stretch.
- A play counts in the stretch where it happened. A free throw counts with the other team's latest
  foul of its kind at that time.
- A stretch holds just the plays that count in it, each once and in the sheet's order, even those
  that score nothing. A lineup with no time and no points may be left out, and its fouls with it.
- If a period's lines are true and no substitution is missing, a stretch's players really were on
  the court for all of it, and the period isn't called a conflict. Any line may have a `?`.

### Filters
Cutting the season down is proved. That it's done whenever a filter is on is only tested.
- Nothing is kept of a game that's left out, or of a period that isn't chosen when others are.
- Any other stretch is cut into parts. Each second that passes the filters on clock and score is in
  just one part, and no other second is in any. The parts hold only plays that pass, none twice, and
  all the points of those plays.
- A part has its stretch's five, or is set aside for the same reason.

### Combinations
Under a filter, a stretch here means a kept part.
- A stretch matches a combination just when it has five known players, with everyone chosen as on
  and nobody chosen as off. The combination's numbers are the sums of the stretches that match, and
  those are the ones that it opens into.
- Everyone in a five has a row. His "on" is the sum of the stretches that have him and fit the rest
  of the combination, and his "off" of those that fit without him.
- A teammate is suggested just when someone you haven't chosen has time with the combination. The
  suggested one has such time, and nobody ranks higher on minutes and rate by the rule in NOTES.md.
  A rate is the margin per 40 minutes, to the nearest tenth.
- The lineups in a combination add up to it. Each of its stretches is under just one lineup, and a
  lineup's numbers are the sums of just the stretches that it opens into.
- The list of games has each of the team's games once. The combination's numbers in a game are the
  sums of the stretches that it opens into there, under the other three filters.
- The players' rows are never left over from another team, filter or combination.
- A warning about names changes none of the above, and is never left over from another team.

### Reading the sheets again
- Once `r` has taken in the sheets, the times and points on your page, and on any that Esc leads
  back to, are worked out from the new sheets, as after a fresh start. That your team's count of
  games follows too is only tested.
- If your team is still on a sheet, `r` keeps it, and your filters on periods, clock and score. It
  keeps each chosen player who's still listed, and chooses nobody else. A game is left out just if
  one with its date, number and teams was before.
- If your team is on no sheet, you're at the list of teams, with nothing chosen and no filter on.

## What's only tested
- That every contradiction is noticed, at the right line. It's compared with a search of every
  possible lineup, with and without `?` in the substitutions.
- That the players who can be inferred are found. It's compared with such a search too.
- Everything from a sheet's text to the numbers, on simulated seasons whose true lineups are known.
  They have `?`, technicals, missing substitutions, changing jerseys and the team on either side.
- That a sheet is read as it's written, that none is skipped, and what each play is worth.
- That all that's in a folder is read, refused or said to be passed over, unless it's hidden. Random
  folders get every kind of file and subfolder, and some of those are named too.
- That a sheet that's cut short is refused. A sample is cut at every byte.
- That a remark changes nothing. A sample is read with a random one on every line.
- Who is marked as maybe one player, and what the warning says. It's compared with a plain search of
  random leagues.
- That the plays page lists its stretch's plays, with the right words, names and running score.
  Every stretch of random games is opened, with every kind of play and the team on either side.
- That a part ends only where something is left out, and that it lists all its plays that score
  nothing. Random games under random filters are compared with a replay of every second and play.
- That the keys set the right filters, that each applies whenever it's on, and that the list of
  games follows when they're cleared.
- That `r` takes in the files as they are now, which page it leaves you on, whose stretches it
  lists, which row is selected, and the count of games. Random changes to random leagues are
  compared with starting afresh and making the same choices.
- That `r` changes nothing if a sheet can't be used, and that no other key reads the sheets.
- That every page says "Old numbers" just while your last `r` was refused. Random keys are pressed
  at random sizes, while a sheet breaks and is mended.
- The order of the lists, the tie that goes to the lower jersey, the keys and all that's drawn.
- The built program, on the samples and on a season of 2,000 games.

That each free throw has a foul is checked as a sheet is read, and again as its period is cut up.
The program can't change a sheet: package.stet only lets it read, which the build and the runtime
both check.

## Where the code is
In src/, `loader` and `reader` turn files into a `sheet`. `court` infers the lineups from each play's
`evidence` and a `headcount`, unless `conflict` finds that no five fit. `credit` ties free throws to
fouls, `stretch` cuts up a period and `season` gathers a team's stretches. `narrow` keeps those
that a `filter` asks for, and `sieve` cuts each into parts. `choice`, `report`, `teammate`, `fives`
and `games` work out the numbers, and `alias` finds the names that may be one player's. `app` holds
what's open, `reread` carries that over to new sheets, and `view`, `shortcuts` and the `_page` files
draw it.

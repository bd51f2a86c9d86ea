# Five on the Floor
Five on the Floor shows a basketball coach how the team scored with chosen players on or off the
court. It reads a league's score sheets, works out who was playing at every moment, suggests the
best teammate to add, and opens any combination into the stretches of play behind its numbers.

## Trying it
Build the program, and run it on the made-up season in `samples`:

    stet build
    tmp/main samples

Press Enter to open the Sampaloc Suns, and `o` to choose Nilo Peña as on. Then press Down twice, and
`f` to choose Migs Santos as off. A terminal of 80 by 24 now shows this:

```text
Five on the Floor › Sampaloc Suns › 3 games
On: Nilo Peña · Off: Migs Santos
                     Time      For  Against      +/-   Per 40
This combination     8:55       18       15       +3    +13.5
Other lineups       97:15      176      126      +50    +20.6
Set aside           13:50       23       19       +4    +11.6
Whole season       120:00      217      160      +57    +19.0
Best to add: Dodong Abad, +27.1 per 40 over 7:23
────────────────────────────────────────────────────────────────────────────────
      # Player             Time on  Score +/- Per 40  Time off Score +/- Per 40
ON    0 Nilo Peña             8:55  18-15  +3  +13.5      5:41  10-6  +4  +28.2
      4 Jun Reyes             5:24  11-13  -2  -14.8      3:31   7-2  +5  +56.9
OFF   5 Migs Santos          62:07 106-80 +26  +16.7      8:55 18-15  +3  +13.5
      7 Paolo Cruz            8:55  18-15  +3  +13.5      0:00   0-0   0      –
      9 Totoy Lim             7:40  16-14  +2  +10.4      1:15   2-1  +1  +32.0
     11 Rey Garcia            0:37    0-0   0    0.0      8:18 18-15  +3  +14.5
best 14 Dodong Abad           7:23  18-13  +5  +27.1      1:32   0-2  -2  -52.2
     21 Kiko dela Rosa        0:56    0-0   0    0.0      7:59 18-15  +3  +15.0
     23 Benjie Ocampo         4:45    9-5  +4  +33.7      4:10  9-10  -1   -9.6

Migs Santos  For:     166 on + 28 off + 23 unknown = 217
all season   Against: 120 on + 21 off + 19 unknown = 160
o on  f off  b add best  c clear  x clear filters  enter stretches  a set aside
l lineups  g games  1-9 periods  t clock  m score  r reread  escape back  q quit
```

Each player's row shows how the rest of your combination did with him on, and then with him off.
"Per 40" is the margin per 40 minutes. "Set aside" is the play for which the sheets don't show five
players, and it counts for no combination.

| Key | What it does |
|-|-|
| Up, Down | Select a row |
| `o`, `f` | Choose the player as on or off. Press it again to take that back |
| `b`, `c` | Add the best teammate, or clear the chosen players |
| Enter | Open the combination's stretches, and then a stretch's plays |
| `l` | Compare the five-player lineups in the combination |
| `a` | List the stretches that are set aside, and why |
| `g`, `1` to `9`, `t`, `m` | Filter by game, period, clock or score |
| `x` | Clear the filters |
| `r` | Read the sheets again, and keep your place |
| Esc, `q` | Go back, or quit |

For your own season, name any number of sheets, or folders of `.txt` sheets, in place of `samples`.
The program only reads them.

## Score sheets
A sheet is a UTF-8 text file for one game, with the plays in the order that they happened.

```text
date 2026-11-28

team A Sampaloc Suns
A4 Jun Reyes
A5 Migs Santos
A7 Paolo Cruz
A9 Totoy Lim
A11 Rey Garcia
A14 Dodong Abad

team B Tondo Tides
B1 Boy Ramos
B3

period 1 10:00
starters A4 A5
9:41 A7 two
8:50 B1 foul
8:50 A14 for A9
8:50 A4 ft made
8:50 A4 ft missed
# The scorer didn't catch this number.
6:15 B? three
2:30 A11 two

final 5-3
```

Here Cruz, Lim and Garcia are inferred to have started, and the free throw counts for Lim's five.

- A player is a team's letter and a jersey. Write `A?` when the sheet doesn't say who it was. A name
  is optional, but spell it the same way on every sheet, since that's how a player is recognized.
  A name that's nothing but question marks means that none is given, so `A21 ?` is listed as "#21".
- `period` gives a period's number and length, and the clock counts down from there. Overtime is
  just the next period.
- `starters` is optional, and can list just those that you know.
- The plays are `two`, `three`, `foul`, `ft made`, `ft missed`, `technical`, `technical ft made`,
  `technical ft missed`, and `A14 for A9` when 14 comes in for 9.
- Give a free throw the time of its foul, even if the clock was running.
- Every sheet ends with `final`, and one without it is refused, as it may be cut short. It has team
  A's score first, and is checked against the plays.
- A word that begins with `#` starts a remark, which runs to the end of its line, as in
  `A4 Jun Reyes # captain`. A `#` directly followed by a digit doesn't, so `Barangay #628` is a
  name, and so is `Jun Reyes #1 scorer`. A line that begins with `#` is always all remark.
- If a team plays twice in a day, write `date 2026-11-28 game 2` on the second sheet. Two sheets
  with the same date and game number are refused if any team is on both, so that a game isn't
  counted twice. A copy with another date or game number, or with both teams misspelled, isn't
  noticed.

If a sheet can't be read, the program names its file and any line at fault, and doesn't start. If
its plays don't show five players for a stretch, or contradict each other, that play is set aside as
unknown.

### What a scorer has to watch for
- Write every substitution. A sheet is trusted when no line contradicts it, even after a fifth foul.
  If a substitution is missing and nothing gives that away, the wrong five get the play with no
  warning, and a `?` may be worked out wrongly too.
- After two fouls at one time, a free throw goes to the latest foul above it: the other team's
  latest `foul` for an `ft`, or its latest `technical` for a `technical ft`. So if a substitution
  comes between the fouls, write the first foul's free throws before the second foul, or the wrong
  five get them.
- Spell each team the same way on every sheet. A misspelled team is another team, so if a game is
  missing from your season, look in the list of teams.
- Spell each player the same way too. A misspelled or missing name makes a second player, who's
  counted as off for the first one's games. A `*` marks two players who wore the same jersey and are
  never on one sheet for their team, and selecting either says where to look. Nobody is merged, so
  correct the sheet if they're one player. A jersey that really changed hands is marked too, and a
  misspelling under a different jersey isn't.
- Leave out the sheet of a forfeit. One with a score and no plays is refused.
- Keep the sheets directly in the folder, with names that end in `.txt`. Other files and subfolders
  aren't read unless you name them too, and the list of teams says which were passed over.

### Correcting sheets as you go
Keep the program open beside your editor, and press `r` to read the sheets and folders again. It
keeps your page, your chosen players and your filters. A game is new once you correct its date or a
team's name, so it counts again even if you had left it out.

If any sheet can't be used, none is taken in. The page names the file and the line, and its title
says "Old numbers" until an `r` succeeds. Press `r` to see the problems again, and once more when
you've mended the sheet.

## Filters
Four filters narrow the season further. They apply together, and with your chosen players.

- **Games.** `g` lists your games. Space leaves out a game or keeps it again, `v` keeps just those
  against its opponent, and `s` keeps just it and those after it. Enter opens its stretches.
- **Periods.** `1` to `9` each choose a period, or take it back. With none chosen, all count.
- **Clock.** `t` steps through the last 5:00 of each period, the last 2:00 and the whole period.
- **Score.** `m` steps through within 15 points, within 10, within 5 and any score.

A stretch is cut down to its kept parts, and each is listed as a stretch. "Whole season" stays
whole, and "Filtered out" gives what isn't kept. The filters stay on until you press `x` or open
another team. NOTES.md has the finer rules, for the filters and for the rest of the program.

### Finding a five to close with
Before a rematch with the Tondo Tides, start again on the samples, open the Suns, and then:

1. Press `g`, `v` on a game against the Tides, and Esc.
2. Press `t` for the last 5:00 of each period, and `m` twice for within 10 points. The Suns were
   never close that late in a fourth period against them, but in your own season, press `4` too.
3. Press `l` to compare the fives that played those minutes, and Enter to see one's stretches.

```text
Five on the Floor › Sampaloc Suns › Lineups
Any five players
2 of 3 games · last 5:00 · within 10
12 lineups: 17:49 played, 28 for, 15 against, +13
────────────────────────────────────────────────────────────────────────────────
On the court                                          Time   Score  +/-  Per 40
 0  5  9 11 14  Nilo, Migs, Totoy, Rey, Dodong        5:00     2-4   -2   -16.0
 0  5 11 14 23  Nilo, Migs, Rey, Dodong, Benjie       3:14     7-4   +3   +37.1
 0  7  9 14 23  Nilo, Paolo, Totoy, Dodong, Benjie    2:31     7-2   +5   +79.5
```

Or go back and build a five with `b`, which adds the best teammate in that play, starting here with
Paolo Cruz. Watch the time, since a basket or two decides the rate over a few minutes.

## What's proved, and what's only tested
The proofs start from the plays as they were read, and stop at the numbers that the pages are given.
They take each name to be one player or team. They don't rule out a crash, or a program that refuses
every sheet or sets every stretch aside. Within those limits, these hold for every season:

- **The totals add up.** A player's points on, off, unknown and filtered out add up to the team's
  total from the sheets' plays, and so do the points against and the time. So do the rows above
  "Whole season". "Filtered out" is worked out as the total less what's kept.
- **No team is on two loaded sheets with the same date and game number.**
- **Nobody is put on the court who wasn't there,** provided that the period's lines are true and no
  substitution is missing. Each second and point is in just one stretch, and a free throw counts
  with the other team's latest foul of its kind at that time.
- **Cutting a season down keeps just the seconds and points that pass the filters,** each once, and
  with the same five. That the cutting is done whenever a filter is on is only tested.
- **A combination's numbers are the sums of just the stretches that it opens into.** So are those of
  each of its lineups and games, and a player's row is the sum of the stretches that fit it.
- **The suggested teammate played with the combination,** and nobody ranks higher on minutes and
  rate by the rule in NOTES.md.
- **No old times or points are left once `r` has taken in the sheets.** If your team is still on a
  sheet, `r` keeps it, your filters, and each chosen player who's still listed.

The rest is only tested, much of it on random games that are compared with a slow, plain model:

- A sheet is read as it's written, each play is worth the right points, and a sheet that's cut short
  is refused. All that's in a folder is read, refused or said to be passed over, unless it's hidden.
- Every contradiction is noticed at the right line, and the players who can be inferred are found.
- The right players get a `*`, and a stretch's page lists its own plays.
- A part of a stretch ends only where something is left out.
- `r` takes in the files as they are now, keeps your page and selection, and counts your games
  again. If it's refused, the numbers stay as they were and every page says so.
- The keys, the order of the lists, the tie that goes to the lower jersey and all that's drawn are
  right. The built program is run on the samples, and on a season of 2,000 games.

That each free throw has a foul is checked every time that a sheet is read. The program can't change
a sheet, since package.stet only lets it read, which the build and the runtime both check.

## Where the code is
The program is in src/, and goes from the files to the screen in this order:

- `loader` and `reader` turn each file into a `sheet`, and `league` lists the teams.
- `court` infers the lineups from each play's `evidence` and a `headcount`, unless `conflict` finds
  that no five fit. `credit` ties free throws to fouls, `stretch` cuts up a period, and `season`
  gathers a team's stretches.
- `narrow` keeps the stretches that a `filter` asks for, and `sieve` cuts each into parts.
- `choice`, `report`, `teammate`, `fives` and `games` work out the numbers, and `alias` finds the
  names that may be one player's.
- `app` holds what's open, and `reread` carries that over to new sheets.
- `view` shows the open page, which one of the `_page` files draws. The pages share `header`,
  `shortcuts`, `cells`, `spacing` and `stint_text`.

Claims sit with the code that they're about, and the longer proofs are in src/proofs/. A module's
tests are in the `.tests` file of the same name, while `afresh`, `passed_over` and `team_names` test
rules that span several. Tests drive the screen through `desk`, and get their games from `fixtures`,
`simulated` and `replay`. The scripts in test/ run the built program. To check a change, run
`stet prove --thorough` and then `stet test --thorough --scripts`.

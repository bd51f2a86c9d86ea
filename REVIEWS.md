# Reviews
The owner has since settled every question below. README.md and NOTES.md have today's rules.

## 2027-01-09, at bb0e240
**No bug found.** This looked where the review below didn't, in the built program on a terminal.

- **The pages behind a combination.** 15,000 random keys in 100 leagues, a quarter of them with
  about 40 games, against a separate replay of every second and play. Every row shown of the
  lineups, stretches, set-aside stretches, plays and games agreed at 80 by 24, and so did the
  selection. No number was cut off. The sheets had `?` in plays, but not in substitutions.
- **`r` on those pages.** 1,200 of the keys were `r`, mostly after sheets were added, rewritten or
  removed. The page, the row and the way back agreed. Another 1,200 in a row, with 45 games, didn't
  grow the memory or the open files.
- **The terminal.** Clicks, the wheel, paging, a paste, resizing, no color, signals, input or output
  that's a pipe, and Ctrl-Z to correct a sheet, followed by `fg` and `r`.
- **Games and names.** A short-handed team, a late arrival, two games on one day, long names that
  begin alike, and six bad sheets listed on an already full page.

### For the owner to decide
Each of these follows README.md or NOTES.md, and could still mislead a coach. The three questions in
the review below are still open.

1. **Should a roster's `?` mean that the name isn't known?** It means that in a play, but on a
   roster it's a name. In the samples, write `A21 ?` for Kiko on 2026-11-07, and `B23 ?` for Benjie
   on 2026-11-14. The two become one player, "?", with 10:33 at 13-16, and nobody has a `*`. Two
   nameless players who each wore 21 become one in the same way, as NOTES.md says.
2. **Should the page keep saying that its numbers are old?** On 2026-11-21, mistype a correction as
   `3:50 B21 for B41`, and press `r` and then Down. The problem goes at that key, and nothing then
   shows that the sheets weren't taken in.
3. **Should a folder's other files be mentioned?** Save the sheet for 2026-11-14 without `.txt`, and
   the Suns' season is 2 games at 138-102. A sheet in a subfolder, such as `playoffs`, is passed
   over too. Only the counts of games and sheets show it.
4. **Should the selected game's opponent be named in full?** At 80 columns, once any game is a
   "game 2", the list of games shows both Barangay San Antonio Tides and Barangay San Antonio Bakers
   as "Barangay San Anton…". That's where `v` picks an opponent. A stretch's plays cut both teams to
   "Barangay San An…" at any width, and only the dimming tells them apart.
5. **Should a forfeit be allowed?** A sheet with no plays and `final 20-0` is refused, so the
   program doesn't start until it's taken out of the folder.

## 2027-01-09, at 0789aa9
**No bug found.** All of this was tried in the built program, on a terminal.

- **Who was on the court.** 5,000 random periods with `?`, technicals and missing substitutions,
  against a separate search of every lineup. All 35,354 stretches agreed on the players, the
  conflicts and the points.
- **Filters, choices and `r`.** 1,600 random steps in 40 leagues, with sheets added, removed and
  renamed, against a separate count of every second and point. The summary, each player's row, the
  best teammate and the list of games agreed.
- **Files changed while it runs.** A sheet saved by renaming, a folder replaced, emptied or removed,
  links that move, break, loop or lead out, pipes, editors' leftovers, odd file names, and seven bad
  sheets at once.
- **Odd sheets.** Other encodings, control and wide characters, accents typed in two ways, a sheet
  pasted or named twice, no periods, no roster, a period of 0:00, and huge numbers.
- **The screen.** Sizes down to 1 by 1, and keys sent all at once.
- **Size.** With 2,000 games and 240 players on one team, it starts in 7 s, choosing a player takes
  5 s, and `r` 3 s. That's far beyond a real season.

### For the owner to decide
Each of these follows README.md or NOTES.md, and could still mislead a coach.

1. **Should a team with two games on one date get a warning?** Copy the sample for 2026-11-07 within
   its folder, and spell the opponent "Tondo Tide" in the copy. The game counts twice with no
   warning, and the Suns' season is 291-215 in place of 217-160.
2. **Should a misspelled team be marked, as a player is?** Write "Sampaloc Sun" on 2026-11-14, and
   press `r`. The page says "Read 3 sheets", and the season falls to 2 games at 138-102. Only the
   list of teams shows why.
3. **Should `r` say when a left-out game counts again?** Leave out 2026-11-14, correct its date to
   2026-11-15, and press `r`. It's kept, and the page says only "Read 3 sheets". This is the open
   question in NOTES.md. The same happens if its sheet is out of the folder for just one `r`.

These were tried too, and do as README.md warns. They're listed since they give no sign on screen.

- A player who's misspelled under another jersey becomes two, with no `*`. With "Jun Reyez" as 44 on
  2026-11-21, Jun Reyes is on for 44:19 in place of 67:52.
- A player with five fouls stays on the court if his substitution wasn't written.
- After `8:50 B1 foul`, `8:50 A14 for A9` and `8:50 B3 foul`, every free throw counts for A14's
  five, even if it was for the first foul.

### What's called proved
Two slips, each planted in a copy, left all 150 claims proved. The tests caught both, and README.md
now lists both jobs as only tested.

- `r` kept the team's old count of games, as in "3 games" in the title.
- The filters on games, periods and score did nothing unless the clock's was on too.
